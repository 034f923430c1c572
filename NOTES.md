# Notes

## Open questions
- **Which file formats?** SPEC.md names none. Descriptions are Tripos MOL2, which states elements
  and bonds outright, and recordings are DCD.
- **Is a bond's order part of the bond?** Taken as no, since programs disagree about aromatic and
  double bonds. Two atoms are bonded or they aren't.
- **Do mirror images count as different molecules?** Names and bonds can't tell them apart, so they
  are one kind. Give them different residue names, and each is paired with its namesake.
- **May part of a molecule be omitted without being asked for?** Taken as no, or methanol could be
  cut out of ethanol. Only whole molecules are omitted unasked.

## Rules that must always hold
1. Every retained atom has exactly its own coordinates, bit for bit, in every frame, as a plain
   indexed copy would give.
2. Each target atom gets one source atom of the same element, and no source atom is used twice.
3. Two target atoms are bonded exactly when their source atoms are. No molecule loses an atom that
   I didn't ask to omit.
4. If the descriptions can be matched, they are, whatever their atoms' names and order.
5. Interchangeable atoms and molecules are assigned once for the whole recording, and the table
   tells me about every such choice and every omitted atom.
6. A damaged input or a failed run never leaves a recording that looks complete, or a table beside
   a recording that it doesn't describe. My inputs are never overwritten.
