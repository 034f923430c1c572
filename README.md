# reorder

Two simulation programs often list the same atoms in different orders, so one can't read the other's
recordings. `reorder` converts a DCD recording from one order to the other. You give it a MOL2
description in each order: the *source*, which the recording has, and the *target*, which you want.
It matches their atoms by elements and bonds, and leaves out the molecules that the target lacks,
such as water. Every atom that's kept has exactly its own coordinates in every frame.

## Converting a recording
Run these commands in the project's folder. They build the program, and convert three frames of
methanol in salt water.

    stet build -o tmp/reorder
    tmp/reorder example/source.mol2 example/target.mol2 --table tmp/match.tsv \
      --in example/source.dcd --out tmp/target.dcd

The second command saves the converted recording, and a table that explains the match. It then
prints a line for each kind of molecule:

    kind  molecule    copies  kept  omitted  interchangeable sets in each
       1  HOH (H2O)        2     0        2                             -
       2  MOH (CH4O)       1     1        0                             1
       3  NA (Na)          1     1        0                             0
       4  CL (Cl)          1     1        0                             0
    Kept 8 of 14 atoms.

Existing outputs are replaced. Leave out `--in` and `--out` to get just the table, or give
`--table /dev/null` to do without it if you won't add to the recording later. The exit code is 1 if
there's no match, 2 for a bad option or input, and 3 if a write failed.

## Reading the table
The table is tab-separated, with a row for each target atom and then for each omitted source atom.
Atoms are numbered from 1 in the order of their lines. A row names both atoms, their element and
their kind of molecule. Its last three columns say why they were paired, since some atoms, such as a
methyl group's hydrogens, are interchangeable, and so are the copies of a molecule.

| Column | Value | Meaning |
|-|-|-|
| `status` | `unique` | Elements and bonds leave no choice within the molecule. |
| | `chosen_same_name`, `chosen_other_name` | The atom is interchangeable with others, and this is the choice for every frame. |
| | `chosen_by_stereo` | It's interchangeable by elements and bonds, but every match of the two molecules that keeps hands gives it this source atom. |
| | `omitted_molecule` | The target has no place for its molecule. |
| | `omitted_on_request` | An `--omit` option names it. |
| `interchangeable_set` | a number | This is the first target atom of those that it's interchangeable with, by elements and bonds alone. |
| `molecule_chosen_by` | `only_copy` | The source has one molecule of this kind. |
| | `residue_number` | It's the one with the same residue names and number. |
| | `name_and_order` | It's the next one that was left with the same residue names. |
| | `number_only` | Of those that were left, it's the one with the same residue number. |
| | `number_and_order` | Several have the same names and number, or the same number when pairing by that alone, and it's the next that was free. |
| | `order` | It's the next one that was left. |

Look at the last column if it matters which copies you get.
- **A repeated number makes the choice a guess.** If the source's numbers wrap after 9999, a
  target's HOH:500 gets the first HOH:500, though you may have meant another.
- **Numbers can agree by chance.** So a target that was renumbered, and has fewer copies than the
  source, can get the wrong ones, marked `residue_number`, `number_only` or `number_and_order`.
- A site with no bonds, such as an unbonded `MW`, counts as a molecule of its own. It can come from
  another residue than the atoms around it do.

## What's proved and what's only tested
The proofs cover the middle of a run, after the inputs have been parsed and before the outputs are
saved. They assume that no recording changes while it's read, and they don't rule out a crash or the
refusal of a good input.

**These are proved.**
- Every converted frame has each kept atom's coordinates and the unit cell, bit for bit, as a plain
  indexed copy would. The header changes only in its counts of atoms and frames.
- With `--append`, the earlier frames that are copied keep their coordinates and cells bit for bit,
  and the added ones have the bytes that a run without it gives. The earlier header changes only in
  its count of frames.
- The table has each target atom with its source atom, and then each other source atom, once and in
  order. Each row has its atoms' own numbers, names, residues and element.
- Atoms are matched once in a run, and its table and its converted frames both come from that match.
- Storing a description loses or changes no bond, element or name that was read.
- The check of a frame's markers, which give the sizes of its records, passes exactly when they're
  right.
- No file is changed until the check against overwriting has passed. No part is added to earlier
  frames unless the comparison with their table found no difference.

**These are checked on every run, by checks that are proved right.** If the search for a match or
the compiler of the SIMD shuffles broke one, the run would stop before it replaced anything.
- Each target atom gets a source atom of the same element, and none is used twice. Two atoms are
  bonded in the target exactly when they are in the source.
- A kept molecule loses only atoms that you asked to omit.
- With `--stereo`, centers are paired only with centers of the same hand.
- The shuffles move every coordinate as a plain indexed copy would.
- The table's rows for the target come in order, with no atom skipped or repeated.

**Everything else is only tested.** The tests write their own files, and none came from a simulator.
- Reading the options, the descriptions and a recording's header is only tested. So is passing the
  right omissions and coordinates to the search, leaving out every atom that you named, and working
  out centers and their hands.
- That a match is found whenever there is one, and the table's last four columns, are compared with
  trying every choice on small random systems, or with slow plain versions of the code.
- Saving is only tested: that every byte reaches the file, that every marker is checked, and that
  `--append` starts from the existing `--out` and leaves no frame out. So are the check against
  overwriting and the comparison with the table themselves.
- Simulated kills, power cuts and disk faults leave the old recording or the new one, and a table
  that describes it or none. Runs that overlap are tried at every file operation.
- The scripts in test/ try the built program on a million atoms, and with real kills.

## Omitting atoms
To omit atoms from molecules that are kept, name them with `--omit-element H` or `--omit-atom MW`.
Both options can be repeated. Name every atom that's to go, since omitting one doesn't omit those
that hang from it.

If that cuts a molecule into pieces, as omitting a bonded zinc can, they're all kept or all omitted.
Where the usual pairing would keep only some, other whole molecules are chosen if any will do. Those
needn't be the ones that the target names.

## Keeping left and right apart
Ordinarily, mirror images are one kind, and prochiral atoms such as `HB2` and `HB3` follow their
names. That gives the wrong hand if two programs use a name for different hydrogens. With
`--stereo`, each center, such as a carbon with four bonds, is paired only with one of the same hand,
and stereoisomers are different kinds. The summary then counts the centers and the atoms that hands
chose.

- Hands are read from the descriptions' coordinates, which may differ in position and conformation.
  **The source's hands are taken to be the recording's,** whose frames aren't examined.
- **Double bonds' cis and trans aren't compared.**
- If only hands prevent a match, the run says so and exits with 1. If the source has a molecule only
  with other hands, it names a target atom that differs.
- A match is refused if an atom with three bonds is flat in one description and a center in the
  other, as a strained snapshot can make it.
- Molecules can't be at zero, or broken across the periodic box. If a hand can't be told, the run
  names the file and the atom, and exits with 2.

## Adding a part to a recording
If a simulation comes in parts, such as one each night, convert each with `--append`. Its frames
follow those that `--out` already has, and the summary counts both. That recording keeps its own
title and settings, and is written as usual if it doesn't exist yet. A run takes one part, so a
second `--in`, `--out` or `--table` is refused.

- **Use the same descriptions, options and `--table` for every part.** Only the table says how a
  recording's atoms were assigned. So if `--out` has frames, the table must have each target atom's
  row, in order, with the same numbers, names, residues and element as this run's. Tables from
  earlier versions count.
- **A run for the table alone replaces this record, and is taken at its word.** That's how to make a
  lost table again, but one for another match lets in a part that doesn't fit. Give each recording,
  and each match that you only want to look at, its own `--table`.
- A part is also refused if `--out` would be refused as an `--in`, or differs from the new frames in
  its number of atoms, its byte order or whether it has a unit cell. A refusal exits with 2, and
  leaves both outputs as they were.
- A part that's given twice is added twice. A run that's killed has added all of its part or none,
  so look at the count of frames before you repeat it. One that exits with 3 says if it may have.
- Adding a part copies the recording, which needs room for both. It takes about as long as `cp` and
  a sync, or two or three times that with 50 atoms or fewer.

## Limits
- A description has the whole system in one MOLECULE record, with atom types that begin with an
  element (`C.3`, `Cl`, or `LP` and `Du` for massless sites). It's refused if it begins with a
  byte-order mark, or if its title begins with `#`.
- A description may come through a named pipe or /dev/stdin, but not as `<(command)`.
- A recording is a file in either byte order, with or without a unit cell. A pipe is refused, and so
  is a recording that has fixed atoms, a fourth axis or charges, or whose size or time changes while
  it's read. DCD has no checksum, so a damaged coordinate is copied as it is.
- On one machine, runs that share an output take turns, even through links. So parts that are
  started together are all added, but perhaps out of order. Runs with separate outputs don't wait.
- An output is first written as a hidden draft beside it. If a run is killed, the next run with the
  same outputs removes its drafts.

NOTES.md has the exact rules for pairing, for centers and for saving.

## Speed
These times are for a membrane simulation with a 4.8 GB recording in the page cache, on four cores
of an AMD EPYC, and include syncing both outputs. The scripts are in bench/.

| Kept | 100,000 atoms, 4,000 frames | 1,000,000 atoms, 400 frames |
|-|-|-|
| Protein and drug | 0.07 s, 11 MB | 0.09 s, 17 MB |
| All but the water | 0.20 s, 12 MB | 0.26 s, 18 MB |
| Everything | 0.7 to 2 s, 12 MB | 0.7 to 2 s, 20 MB |

A longer recording takes no more memory. `STET_CORES=1` makes the program compute on one thread.
Some inputs take longer:
- A million atoms that all have different names, or are listed in a random order, take 1 to 2 s and
  up to 850 MB. If a large molecule's atoms are in wholly unrelated orders, its shuffle is slower
  than a plain copy.
- With `--stereo`, a membrane of a million atoms matches in about 1.5 s and 250 MB. On atactic
  polymers of about that size, the slowest refusal took 14 s.
- **Matching can take minutes if a large molecule's atoms all look alike.** A periodic graphene
  sheet of 20,000 atoms with one turned bond takes 40 s, and a perfect quartz crystal of 100,000
  takes 200 s.
- Choosing other whole molecules is quick for many copies of a few, and takes about 0.3 s for a
  membrane of 2,000 lipids whose 400 bonded ions are omitted. **Harder inputs, and refusals, may be
  slow and take gigabytes,** above all when many unlike molecules are each cut into many like
  pieces. With 1,000 copies each of twelve sorts, cut into twelve ligands, most runs were stopped
  after 15 s, at up to 2 GB.
