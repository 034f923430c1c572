# Notes

## Rules that must always hold
1. Every retained atom has exactly its own coordinates, bit for bit, in every frame, as a plain
   indexed copy would give.
2. Each target atom gets one source atom of the same element, and no source atom is used twice.
3. Two target atoms are bonded exactly when their source atoms are. No molecule loses an atom that
   I didn't ask to omit.
4. If the descriptions can be matched, they are, whatever their atoms' names and order. That's so
   whenever some whole source molecules, less the atoms that I named, give just the target's. With
   `--stereo`, it's so whenever such a match also keeps hands.
5. Names and numbers only choose among matches that preserve elements and bonds. With `--stereo`,
   they only choose among those that keep hands too, and no center is ever given its mirror image.
6. Interchangeable atoms and molecules are assigned once for the whole recording. The table tells me
   about every such choice and every omitted atom, and truthfully says how each copy was chosen and
   which atoms hands chose.
7. A damaged input or a failed run never leaves a recording that looks complete, or a table beside
   a recording that it doesn't describe. My inputs are never overwritten.
8. With `--append`, the frames that were there stay bit for bit. A part is added whole or not at
   all, and its frames are exactly what a run without `--append` would write.
9. A part is added to a recording that has frames only if its table shows the same two atoms for
   each target atom as this run's.
10. A run that succeeds loses no part, mine or another run's. On one machine, runs that share an
    output end as if they ran one after another, and one that's killed blocks no later one.

## Other rules

### Reading
- **Elements and bonds.** An element's case matters, so a force field's type such as `ca` or `CA` is
  refused, and never read as calcium. A bond's order plays no part, since programs disagree about
  it. A bond that's listed twice counts once, and one of type `nc` doesn't count.
- **A description's counts.** One that lists other numbers of atoms or bonds than it declares is
  refused. One that declares no number of bonds is taken to list them all, even if it was cut short.
- **A damaged recording.** One with a partial frame or fewer frames than it declares is refused, and
  its first damaged frame is named. If it declares too few, all are converted and the count is
  corrected. One that's rewritten during the run, with its size and time put back, isn't refused, so
  the output can mix old and new frames.

### Matching
- **Omitting.** The `--omit` options apply only to the source, and before matching. One that names
  no atom is harmless.
- **Comparing residue names.** Many programs end a name with its number, as in `GLC1`, and the table
  always shows it as written. If every target copy of a kind has a namesake in the source, even one
  that another copy takes, its names are compared as written. Otherwise they lose their numbers, in
  each description where all of that kind's names end in their own residue number and have something
  before it. That's so even if it parts two namesakes. An atom with no bonds counts its own name
  among its residue names.
- **Pairing copies.** A kind's copies are paired in four steps, and each takes those that are left.
  1. They go by names and number, if each target copy could have a different source copy with both.
     Each then takes the next such copy that's free. A molecule's number is its lowest residue's.
  2. Each takes the next copy of the same names.
  3. They go by number alone, as in step 1.
  4. They go in order, so a target with fewer keeps the first ones.
- **Cut molecules.** The pieces that the `--omit` options leave are matched, and listed, as
  molecules. If the usual pairing loses no atom, it stands. Otherwise whole molecules are chosen,
  and those that it kept whole stay if others can make up the rest. The choice is the same on every
  run and mustn't change, since recordings that have been begun depend on it. The other copies are
  passed over: they're never taken, but still count for the conditions of steps 1 and 3, and against
  `only_copy`, `residue_number` and `number_only`. If no choice will do, the refusal names the first
  atom that the usual pairing would lose.
- **Pairing atoms.** If some match of two paired molecules gives every atom a source atom of the
  same residue name, such a match is used. All the names that only one of the two has count as one
  name. If no match keeps them all, they play no part. Among the interchangeable atoms that this
  leaves, one of the same name is preferred, then one at the same place in the molecule's residue
  numbering, and then the first listed. Other atoms' names aren't used. Atoms that only residue
  names tell apart are still listed as interchangeable.
- **Centers.** With `--stereo`, a center is a C, N, P or S with just four bonds, or a C, P or S with
  just three, none to hydrogen, that isn't flat. Bonds are counted after the `--omit` options, and
  those to `LP` and `Du` count. The points one unit along each bond, and with three bonds the atom
  itself, make a tetrahedron. The atom is flat if its volume is under 0.06, and otherwise that
  volume's sign is its hand. Every target molecule is examined, and so is every source molecule
  whose elements and bonds the target has, even a copy that's omitted. Each copy's own coordinates
  count, and a match in the rules above is then one that keeps hands.
- **Refusals with `--stereo`.** They come in this order.
  1. If elements and bonds allow no match, no coordinates are examined.
  2. A center with four bonds may not be flat, and an atom whose volume is needed may not have a
     bond whose length isn't from 0.1 to 3. The source's first such atom is named, or else the
     target's.
  3. If the source has a molecule only with other hands, and changing just one atom's hand would
     give a match with some source molecule, such an atom is named. It may be a flat atom of the
     target that's a center in the source.

### Saving
- **The header.** A converted recording keeps the original's byte order, title and settings. With
  `--append`, the existing one's number of steps isn't updated, and the part's time step isn't
  compared with its own.
- **An existing `--out`.** With `--append`, every frame of it is checked, even if the part has none,
  and frames that it doesn't declare are kept. An empty file is refused, and so is one that another
  program replaces during the run, or a total of more frames than a header can count. A link that
  leads to nothing is an `--out` that doesn't exist yet.
- **An existing table.** Its rows for the target are its lines that begin with a number, and it may
  not have more of them than the target has atoms. Other lines play no part, so the heading and the
  omitted atoms' rows may be missing.
- **The order of saving.** With `--append`, if `--out` is new, or if the old table has the same
  atoms, the table is saved first, so a run that fails can leave it without its frames. A run that
  replaces another match can leave no table if it fails or is killed just then, and parts are
  refused until it's run again. If an output can't be written, and a recording or the table would be
  refused too, the exit code is 2.
- **Two names for one file.** An output may not lead to an input, or to the other output. That holds
  through links, even if the file doesn't exist yet, and even as `OUT` and `out` on a disk that
  ignores case. If that only shows once the table is saved, the table stays, and the run fails
  without a recording.
- **Taking turns.** A run waits for as long as another has one of its outputs, even one that's
  suspended, and says so on standard error after 10 s. It matches the descriptions first, and reads
  the recordings and the table only once it has its turn. Two hard links are separate outputs, since
  a save parts them.
- **Drafts.** A killed run's draft of a recording has no DCD signature until all of its frames are
  on the disk, but its draft of a table has no such mark. A draft has to be removed by hand on a
  disk that has no locks, where the next run waits, or if the next run's user may not open it, where
  that run exits with 3. So does an earlier version's second draft, such as `.out.dcd.*-2.saving~`,
  though it holds up nothing.
