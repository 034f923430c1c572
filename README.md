# reorder

Converts a molecular recording from one program's atom order to another's. It matches the atoms of
two MOL2 descriptions by their elements and bonds, compiles a SIMD shuffle for each kind of
molecule, and applies those to every frame of a DCD recording. A table explains the match.

    stet build -o tmp/reorder
    tmp/reorder example/source.mol2 example/target.mol2 --table tmp/match.tsv \
      --in example/source.dcd --out tmp/target.dcd

That prints:

    kind  molecule    copies  kept  omitted  interchangeable sets in each
       1  HOH (H2O)        2     0        2                             -
       2  MOH (CH4O)       1     1        0                             1
       3  NA (Na)          1     1        0                             0
       4  CL (Cl)          1     1        0                             0
    Kept 8 of 14 atoms.

- Leave out `--in` and `--out` to get just the table.
- Molecules that the target lacks, such as water, are omitted. To omit atoms from molecules that are
  kept, name them: `--omit-element H`, or `--omit-atom MW`. Both can be repeated.
- A description has the whole system in one MOLECULE record, with atom types that begin with an
  element (`C.3`, `Cl`, or `LP` and `Du` for massless sites).
- A recording is a file, not a pipe, in either byte order, with or without a unit cell. One with
  fixed atoms, a fourth axis or charges is refused.
- The exit code is 1 if there's no match, 2 for a bad option or input, and 3 if a write failed.

## The table
It's tab-separated, with a row for each target atom and then for each omitted source atom. Atoms
are numbered from 1 in the order of their lines. A row names both atoms, their element and their
kind of molecule, and then says why they were paired:

| Column | Value | Meaning |
|-|-|-|
| `status` | `unique` | Elements and bonds leave no choice within the molecule |
| | `chosen_same_name`, `chosen_other_name` | The atom is interchangeable with others, and this is the choice for every frame |
| | `omitted_molecule` | The target has no place for its molecule |
| | `omitted_on_request` | An `--omit` option names it |
| `interchangeable_set` | a number | The first target atom of those that it's interchangeable with |
| `molecule_chosen_by` | `only_copy` | The source has one molecule of this kind |
| | `residue_number` | It's the one with the same residue names and number |
| | `name_and_order` | It's the next one with the same residue names |
| | `order` | It's the next one that was left |

## Speed
On a 2.1 GHz Xeon with the input in the page cache, a 4.9 GB recording of 100,000 atoms takes 0.6 s
without its water, which isn't even read, and 3.3 s with it, which is as fast as that disk writes.
Matching a million atoms takes 2 to 3 s and 450 MB. Frames are streamed, so length costs no memory.

With AVX2 the shuffles take 0.2 to 0.4 ns a coordinate, where a plain indexed copy takes 0.5 to 0.6.
If a large molecule's atoms are in wholly unrelated orders, they take about 2 ns. Matching is a
search, and bond graphs that are far more symmetric than any molecule's can take it minutes.

## What's proved, checked and tested
**Checked on every run, by a check that's proved right** (src/faithful.stet): each target atom gets
a source atom of the same element, none is used twice, two atoms are bonded in the target exactly
when they are in the source, and a kept molecule loses only atoms that you asked to omit. This is
about the atoms and bonds as they were read. Reading them is only tested.

**Checked on every conversion:** before any frame is read, the shuffles are run on coordinates that
all differ, and have to agree with a plain indexed copy. Each frame's record markers are checked
too, but DCD has no checksum, so a damaged coordinate is copied as it is.

**Only tested:**
- A match is found whenever there is one, and the table's interchangeable sets are exact. Both are
  compared with trying every assignment on small random molecules.
- Whole recordings equal a plain indexed copy, bit for bit, on random layouts and on a million atoms
  (test/large.py). The tests write their own MOL2 and DCD files, and none came from a simulator.
- Under simulated kills, power cuts and disk faults, the recording is the old one or the new one,
  and the table either describes it or is empty. No output may overwrite an input.
