# Notes

## Open questions
None.

## Rules that must always hold
1. Every retained atom has exactly its own coordinates, bit for bit, in every frame, as a plain
   indexed copy would give.
2. Each target atom gets one source atom of the same element, and no source atom is used twice.
3. Two target atoms are bonded exactly when their source atoms are. No molecule loses an atom that
   I didn't ask to omit.
4. If the descriptions can be matched, they are, whatever their atoms' names and order. That's so
   whenever some whole source molecules, less the atoms that I named, give just the target's. With
   `--stereo`, it's so whenever such a match also keeps hands.
5. Interchangeable atoms and molecules are assigned once for the whole recording, and the table
   tells me about every such choice and every omitted atom.
6. A damaged input or a failed run never leaves a recording that looks complete, or a table beside
   a recording that it doesn't describe. My inputs are never overwritten.
7. Names and numbers only choose among matches that preserve elements and bonds, and the table
   truthfully says how each copy was chosen.
8. With `--stereo`, a run that succeeds never gives a center its mirror image. Names and numbers
   only choose among matches that keep hands, and the table truthfully says which atoms hands chose.
9. With `--append`, the frames that were there stay bit for bit, and those that are added are
   exactly what a run without it would write.
10. A part is added whole or not at all.
11. A part is added to a recording that has frames only if its table shows the same two atoms for
    each target atom as this run's.
12. A run that succeeds loses no part, mine or another run's. On one machine, runs that share an
    output end as if they ran one after another, and one that's killed blocks no later one.

## Other rules
- A bond's order is no part of it, since programs disagree about aromatic and double bonds. Two
  atoms are bonded or they aren't.
- Without `--stereo`, mirror images are one kind, since elements and bonds can't tell them apart. If
  they have different residue names, each is paired with its namesake.
- With `--stereo`, a match in the rules below is one that keeps hands, and molecules are one kind
  only if they have such a match. Each copy's own coordinates count.
- A center is a C, N, P or S with just four bonds, or a C, P or S with just three, none to hydrogen,
  that isn't flat. Bonds are counted after the `--omit` options, and those to `LP` and `Du` count.
- Every target molecule is examined for centers, and so is every source molecule whose elements and
  bonds the target has, even a copy that's omitted. A flat center with four bonds is refused, and so
  is a bond whose length isn't from 0.1 to 3, on an atom whose volume is needed. The source's first
  such atom is named, or else the target's.
- If the source has a molecule only with other hands, the refusal names a center that differs. If
  changing just one atom's hand would give a match with some source molecule, it names such an atom.
  If the target's atom is flat, and only the source's is a center, that flat atom is named.
- With `--stereo`, if elements and bonds allow no match, the run exits with 1, and no coordinates
  are examined. Bad coordinates, with 2, come next, and then hands.
- If some match of two paired molecules gives every atom a source atom of the same residue name,
  such a match is used. Names are read as for pairing copies, below, and all those that only one of
  the two molecules has count as one name. If no match keeps them all, residue names play no part.
- Among the interchangeable atoms that this leaves, one of the same name is preferred, then one at
  the same place in the molecule's residue numbering, and then the first listed. Other atoms' names
  aren't used. So without `--stereo` a prochiral pair follows its names, which is the wrong hand if
  two programs use `HB2` for different hydrogens.
- If every target copy of a kind has a namesake in the source, its residue names are compared as
  written. Otherwise they're compared without their numbers, in each description where all of that
  kind's names end in their own residue number and have something before it. That's so even if it
  parts two namesakes, as when only one description's names lose their numbers.
- A copy has a namesake even if another copy takes it. So a target with `GLC1` twice, where the
  source has it once, keeps the numbers in its names, and its second `GLC1` gets a copy that's left.
- A kind's copies are paired by names and number if each target copy could have a different source
  copy with both, counting those that are passed over. Each then takes the next such copy that's
  free, if there is one. The target's copies that are still unpaired take the next of the same
  names.
- Those that are left go by number alone in the same way, among the source copies that are left.
  The rest go in order, so a target with fewer keeps the first ones. A molecule's number is that of
  its lowest residue.
- An atom with no bonds is a molecule of its own, and its own name counts among its residue names.
- The `--omit` options apply only to the source, and before matching. One that names no atom is
  harmless.
- The pieces that the `--omit` options cut a molecule into are matched, and listed, as molecules. If
  the usual pairing loses no atom, it stands. Otherwise whole molecules are chosen, the same on
  every run, and the target's are paired with their pieces by the usual rules. Those that the usual
  pairing kept whole stay, if others can make up the rest. If no choice will do, the refusal names
  the first atom that the usual pairing would lose.
- A copy that's passed over for that reason still counts against `only_copy`, `residue_number` and
  `number_only`, which each say that there's no other.
- An element's case matters, so a force field's type such as `ca` or `CA` is refused, and never read
  as calcium. A bond that's listed twice counts once, and one of type `nc` doesn't count.
- A description that lists other numbers of atoms or bonds than it declares is refused. One that
  declares no number of bonds is taken to list them all, even if it was cut short.
- A recording with a partial frame or fewer frames than it declares is refused, and so is one that
  changes while it's read, as told by its size and time. If it declares too few, all are converted
  and the count is corrected.
- A recording that's rewritten in place, with its size and time put back, isn't refused, so the
  output can mix old and new frames.
- If several frames are damaged, the first is the one that's reported.
- The converted recording keeps the byte order, title, settings and unit cells of the original. With
  `--append`, an existing one keeps its whole header but for the count of frames, so its number of
  steps isn't updated, and the part's time step isn't compared with it.
- With `--append`, an existing `--out` is held to the rules for `--in`, in every frame, even if the
  part has none. So an empty file is refused, and frames that it doesn't declare are kept. It's also
  refused if another file takes its place during the run, or if the total is more frames than a
  header can count. A link that leads to nothing is an `--out` that doesn't exist yet.
- With `--append`, a table's rows for the target are its lines that begin with a number, and only
  their first seven cells are compared. One with more such rows than the target has atoms is
  refused. Other lines play no part, so the heading and the omitted atoms' rows may be missing.
- Existing outputs are replaced, and with `--append` the recording is replaced by a longer copy.
  With `--append`, if `--out` is new, or if the old table has the same atoms, the table is saved
  first, so a run that fails can leave it without its frames. A run that replaces another match can
  leave no table if it fails or is killed just then. Parts are then refused until it's run again,
  since nothing shows which match the recording has.
- With `--append` too, a failed write exits with 3. One that fails once the part may be in says so,
  and gives the count of frames that would show it.
- A run waits for as long as another has one of its outputs, even one that's suspended, and says so
  on standard error after 10 s. It matches the descriptions first, and reads the recordings and the
  table only once it has its turn. Two hard links are separate outputs, since a save parts them.
- If an output can't be written, and a recording or the table would be refused too, it exits with 2.
- The two outputs may not lead to one file, even through links, even if it doesn't exist yet, and
  even as `OUT` and `out` on a disk that ignores case. If that only shows once the table is saved,
  the table stays, and the run fails without a recording.
- A run that's killed can leave a hidden draft beside each output, which the next run to write that
  output removes. The recording's draft has no DCD signature until all of its frames are on the
  disk. The table's draft has no such mark.
- A killed run's draft has to be removed by hand on a disk that has no locks, where the next run
  waits, or if the next run's user may not open it, where that run exits with 3. So does an earlier
  version's second draft, such as `.out.dcd.*-2.saving~`, though it holds up nothing.
