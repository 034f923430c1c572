# reorder

Converts a molecular recording from one program's atom order to another's. It matches the atoms of
two MOL2 descriptions by their elements and bonds, compiles a SIMD shuffle for each kind of
molecule, and applies those to every frame of a DCD recording. A table explains the match.

    stet build -o tmp/reorder
    tmp/reorder example/source.mol2 example/target.mol2 --table tmp/match.tsv \
      --in example/source.dcd --out tmp/target.dcd

That prints:

    kind  molecule    copies  kept  omitted  interchangeable sets in each
       1  HOH (H2O)        2     0        2                             -
       2  MOH (CH4O)       1     1        0                             1
       3  NA (Na)          1     1        0                             0
       4  CL (Cl)          1     1        0                             0
    Kept 8 of 14 atoms.

- Leave out `--in` and `--out` to get just the table. With `--table /dev/null` no table is saved, so
  no part can be added to that recording until you make one.
- Molecules that the target lacks, such as water, are omitted. To omit atoms from molecules that are
  kept, name them: `--omit-element H`, or `--omit-atom MW`. Both can be repeated. Name every atom
  that's to go, since omitting one doesn't omit those that hang from it.
- If that cuts a molecule into pieces, as omitting a bonded zinc can, they're all kept or all
  omitted. Where the usual pairing would keep only some, other whole molecules are chosen if any
  will do. Those needn't be the ones that the target names, and the table says how each was paired.
- Add `--stereo` to keep left and right apart, as described below. Without it, mirror images are one
  kind, and prochiral atoms such as `HB2` and `HB3` follow their names.
- Add `--append` to convert a recording onto the end of `--out`, as described below. A run takes one
  part, and a second `--in`, `--out` or `--table` is refused.
- A description has the whole system in one MOLECULE record, with atom types that begin with an
  element (`C.3`, `Cl`, or `LP` and `Du` for massless sites).
- A recording is a file, not a pipe, in either byte order, with or without a unit cell. One with
  fixed atoms, a fourth axis or charges is refused.
- On one machine, runs that share an output take turns, even through links, in no set order. So
  parts that are started together are all added, but perhaps out of order. Runs with separate
  outputs don't wait. A run that's killed holds up no other, and the next run with its outputs
  removes its hidden drafts.
- The exit code is 1 if there's no match, 2 for a bad option or input, and 3 if a write failed.

## A simulation in parts
With `--append`, the converted frames follow those that `--out` already has. It keeps its own title
and settings, and its count of frames covers them all. If it doesn't exist yet, it's written as
usual. The summary gains a last line, such as `Frames added: 2. Frames in all: 5.`

- It exits with 2, and leaves both outputs as they were, if `--out` would be refused as an `--in`,
  or differs from the new frames in its number of atoms, byte order or whether it has a unit cell.
- **Use the same descriptions, options and `--table` for every part.** Atoms are assigned once for a
  whole recording, and only its table says how. So if `--out` has frames, the file at `--table` must
  have each target atom's row, in order, with the same two atoms as this run's: their numbers,
  names, residues and element. Otherwise the part is refused, with 2, as it can be after adding
  `--stereo`. Tables from earlier versions count.
- **A run for the table alone replaces this record, and is taken at its word.** That's how to make a
  lost table again, but one made with other descriptions or options lets in a part that doesn't fit.
  To look at another match, give it another `--table`. Give each recording its own, too.
- A part that's given twice is added twice. A run that's killed has added all of its part or none,
  so look at the count of frames before you repeat it. One that exits with 3 says if it may have.
- The recording is copied, and the copy takes its place. That takes about as long as `cp` and a
  sync, and needs room for both.

## Left and right
With `--stereo`, a match has to keep hands too. They're read from the descriptions' coordinates, and
the two may differ in position and conformation. **The source's hands are taken to be the
recording's,** whose frames aren't examined. **Double bonds' cis and trans aren't compared.**

- Bonds are counted after the `--omit` options. A C, N, P or S with just four is a center. So is a
  C, P or S with just three, none to hydrogen, unless it's flat.
- The points one unit along each bond, and with three bonds the atom itself, make a tetrahedron. The
  atom is flat if its volume is under 0.06, and otherwise that volume's sign is its hand.
- Centers are paired only with centers of the same hand. Names choose among the matches that are
  left. Stereoisomers are different kinds, and each copy's own coordinates count.
- The summary gains a last line, such as `Centers kept: 2. Atoms chosen by stereo: 2.`
- If only hands prevent a match, the run says so and exits with 1. If the source has a molecule only
  with other hands, it names a target atom that differs.
- A match is refused if an atom with three bonds is flat in one description and a center in the
  other, as a strained snapshot can make it.
- It exits with 2, naming the file and the atom, if a center with four bonds is flat, or an atom
  whose volume is needed has a bond whose length isn't from 0.1 to 3. So molecules can't be at zero,
  or broken across the periodic box. Source molecules whose elements and bonds the target lacks
  aren't examined.

## The table
It's tab-separated, with a row for each target atom and then for each omitted source atom. Atoms
are numbered from 1 in the order of their lines. A row names both atoms, their element and their
kind of molecule, and then says why they were paired:

| Column | Value | Meaning |
|-|-|-|
| `status` | `unique` | Elements and bonds leave no choice within the molecule |
| | `chosen_same_name`, `chosen_other_name` | The atom is interchangeable with others, and this is the choice for every frame |
| | `chosen_by_stereo` | It's interchangeable by elements and bonds, but every match of the two molecules that keeps hands gives it this source atom |
| | `omitted_molecule` | The target has no place for its molecule |
| | `omitted_on_request` | An `--omit` option names it |
| `interchangeable_set` | a number | The first target atom of those that it's interchangeable with, by elements and bonds alone |
| `molecule_chosen_by` | `only_copy` | The source has one molecule of this kind |
| | `residue_number` | It's the one with the same residue names and number |
| | `name_and_order` | It's the next one that was left with the same residue names |
| | `number_only` | Of those that were left, it's the one with the same residue number |
| | `number_and_order` | Several have the same names and number, or the same number when pairing by that alone, and it's the next that was free |
| | `order` | It's the next one that was left |

**A repeated number makes the choice a guess.** If the source's numbers wrap after 9999, a target's
HOH:500 gets the first HOH:500, marked `number_and_order`, though you may have meant another.

If copies are passed over to keep cut molecules whole, "next" counts only those that are kept. A
target copy whose own is passed over gets one that's left, and the others keep their own.

Many programs end a residue's name with its number, as in `GLC1`. Unless every target copy of a
molecule has a namesake as written, such names are compared without the number. They're always shown
as written. Within a molecule, every atom keeps its residue name if some match allows that. Atoms
that only residue names tell apart are still listed as interchangeable.

Two programs' residue numbers can agree by chance. So a target that was renumbered, and has fewer
copies of a molecule than the source, can get the wrong ones, marked `residue_number`,
`number_only` or `number_and_order`.

## Speed
These are for a membrane simulation with a 4.8 GB recording in the page cache, on four cores of an
AMD EPYC. They include writing the table and syncing both files. bench/ has the scripts.

| Kept | 100,000 atoms, 4,000 frames | 1,000,000 atoms, 400 frames |
|-|-|-|
| Protein and drug | 0.07 s, 11 MB | 0.09 s, 17 MB |
| All but the water | 0.20 s, 12 MB | 0.26 s, 18 MB |
| Everything | 0.7 to 2 s, 12 MB | 0.7 to 2 s, 20 MB |

Most of that time is the system's writing of the output, and the last row varies with the disk.
Omitted water isn't even read. Frames are streamed, so length costs no memory.

It runs on several threads, and `STET_CORES=1` makes it compute on one. Matching is quick because a
system repeats itself: a million atoms that all have different names, or are listed in a random
order, take 1 to 2 s and 300 to 850 MB.

With `--stereo`, each copy that names its hydrogens in its own way is matched on its own, and gets
its own shuffle. On four cores, a membrane of a million atoms with 3,000 such lipids matches in
about 1.5 s and 250 MB, and its frames convert about as fast as without it. test/hands.py builds it.

On a 2.1 GHz Xeon with AVX2, the shuffles take 0.2 to 0.4 ns a coordinate, where a plain indexed
copy takes 0.5 to 0.6. If a large molecule's atoms are in wholly unrelated orders, they take about
2 ns. Matching is a search, and can take minutes if a large molecule's atoms all look alike but
aren't. A periodic graphene sheet of 20,000 atoms with one turned bond takes 40 s.

Choosing other whole molecules, when the usual pairing would lose a piece of one, is a search too.
Many copies of a few molecules are quick: 100,000 complexes of ten sorts, each cut into six ligands
of four kinds, take under a second. So is a membrane whose bonded ions are omitted. With 2,000
lipids of five kinds, 10,000 waters and 400 ions, a target of 1,500 lipids and 200 waters typically
takes 0.3 s and 50 MB. **Harder inputs, and refusals, may still be slow and take gigabytes,** above
all when many copies of unlike molecules are each cut into many like pieces. With 1,000 copies each
of twelve sorts, cut into twelve ligands of eight kinds, most runs were stopped after 15 s, at up to
2 GB.

## What's proved, checked and tested
The proofs cover the middle of a run. **Reading the options, the descriptions and a recording's
header is only tested, and so is saving the outputs.** The proofs assume that no recording changes
while it's read. They don't rule out a crash, or the refusal of a good input.

**Checked on every run, by checks that are proved right.** The search for a match and the shuffles'
compiler aren't proved. If either broke one of these rules, the run would stop before it replaced
anything.
- Each target atom gets a source atom of the same element, and none is used twice. Two atoms are
  bonded in the target exactly when they are in the source (src/faithful.stet).
- A kept molecule loses only atoms that you asked to omit, even if those cut it into pieces. That
  every atom you named is left out is only tested.
- With `--stereo`, centers are paired only with centers of the same hand. Working out the centers
  and their hands from each description's coordinates (src/geometry.stet) is only tested.
- The shuffles move every coordinate as a plain indexed copy would (src/shuffle.stet). They're tried
  once before any frame is read, and it's proved that they're then right for every frame.
- The table's rows for the target come in order, with no atom skipped or repeated.

**Proved:**
- Every converted frame has each kept atom's coordinates and the unit cell, bit for bit, as a plain
  indexed copy would (src/plain_copy.stet). The header changes only in its counts of atoms and
  frames. The conversion produces every byte of the file, but that all of them go on to be saved is
  only tested.
- With `--append`, the earlier frames' coordinates and cells are copied bit for bit, and the added
  frames follow with the bytes that a run without it produces. The earlier header changes only in
  its count of frames, which is the sum. That covers just the bytes that are copied or added.
  **That the run starts from the existing `--out` at all, and leaves no frame out, is only tested.**
- The check of a frame's markers, which give the sizes of its records, passes exactly when they're
  right. That every marker is checked is only tested. DCD has no checksum, so a damaged coordinate
  is copied as it is.
- The table has a row for each target atom with its source atom, and then a row for each other
  source atom, once and in order. Each row has its atoms' own numbers, names, residues and element.
  Its `kind`, `status`, `interchangeable_set` and `molecule_chosen_by` are only tested.
- Atoms are matched once in a run, and the table and the converted frames both come from that match.
  That doesn't cover frames from earlier runs, which `--append` can only compare through the table.
- No frames are saved after earlier ones unless a comparison with the table found no difference. The
  comparison itself is only tested.
- Storing a description loses or changes no bond, element or name that was read (src/topology.stet).
- No file is changed until the check against overwriting has passed. That check is only tested.

**Only tested:**
- A match is found whenever there is one, even if an `--omit` option cuts molecules into pieces.
  Atoms keep their residue names if a match allows it. The table's interchangeable sets and statuses
  are exact. These are compared with trying every assignment, or every choice of whole molecules, on
  small random systems. test/complexes.py chooses among 200,000 cut molecules, and test/membranes.py
  holds three membranes to 10 s and 1 GB. The search's shortcuts are compared with doing without
  them.
- With `--stereo`, a match that keeps hands is found whenever there is one, `chosen_by_stereo` is
  exact, and a refusal names a center that differs. These are compared with trying every assignment
  on small random molecules. test/hands.py checks every center of a large membrane. Bad coordinates
  are refused in chosen examples.
- Descriptions are read, and tables, summaries and refusals come out, exactly as from the plain
  versions in src/plain_*.tests, on generated and damaged inputs. That covers which copy is chosen,
  and the reason that's given. Where any whole molecules will do, the plain version is told which
  were kept.
- A target that lists some of the source's copies by number gets its own wherever they're free, and
  each reason is true of the copy that was chosen. These are tried on random labels that repeat.
- A recording's header is read or refused, and a recording whose size or modification time changes
  while it's read is refused.
- Every byte is saved at its place in the file. However the cores take turns, the recording is the
  same, and so is the damaged frame that's named. Whole recordings are compared with a plain indexed
  copy on random layouts and on a million atoms (test/large.py). The tests write their own MOL2 and
  DCD files, and none came from a simulator.
- Under simulated kills, power cuts and disk faults, the recording is the old one or the new one,
  and the table either describes it or is gone. No other file in the folder begins as a DCD does
  unless it's whole, which test/killed.py also tries with a real kill.
- With `--append`, an `--out` that's damaged or of another shape is refused. A part is added
  exactly when the table shows the same atoms, which is tried on random changes to the descriptions
  and the table. Under the same simulated faults, a part is added whole or not at all. test/large.py
  adds frames of a million atoms.
- Two runs that share an output end as if they ran one after another, wherever the first has got to
  when the second starts. Wherever a run is killed, the next with the same match and outputs
  succeeds and leaves no draft. test/overlapping.py starts and kills real runs together.
- With `--append`, a run is refused if another program replaced `--out` while it was converting.
- No output may overwrite an input or the other output, even through links.
