# Reviews

## 2027-01-09, at 54b7cf8
**No bug was found.** The gaps below follow README.md or NOTES.md, but each gave lost data or wrong
coordinates with exit 0 in the built program. They're for the owner to decide, worst first.

1. **Two appends at once can lose a part, and both report success.** Two `--append` runs were
   started together, each adding 3,000 frames of 3,000 atoms to a recording with 3,000 frames. In 7
   of 20 tries, both exited with 0 and the recording had 6,000 frames, not 9,000. With three frames
   each, that happened in 4 of 20. In the other tries one run was refused. So converting a backlog
   in parallel is likely to meet it. Should one run always wait, or be refused?
2. **One ambiguous residue number gives every copy another molecule's coordinates.** The source has
   12,000 waters whose numbers wrap after 9999, as in a PDB file. The target has HOH:500 and
   HOH:7000. They get HOH:1 and HOH:2, marked `name_and_order`, though just one source water is
   HOH:7000 and two are HOH:500. Likewise, from HOH:1 to HOH:4, a target of HOH:3 and HOH:9 gets
   HOH:1 and HOH:2. The summary says nothing. Should it warn, or use the numbers that
   agree?
3. **`--append` can change what an atom is partway through a recording.** CH2FCl was converted with
   H1 and H2 named the other way round in the target. Each of these was then accepted:
   - A run with `--stereo` and no `--in`, to look at the match, and then `--append --stereo`, which
     had been refused before that. The look replaced the table, so the hydrogens change places.
   - A target in another order, with no file at `--table`, as when each night has its own. Atom 1 is
     carbon in the first frame and chlorine in the second.
   - After CH2FCl was converted to its own order, a part of CH2BrCl in its own order, with the table
     there. Only atoms' numbers are compared, and the table then calls the earlier fluorine bromine.

   Should a part be refused when its match can't be compared, or the table shows other elements?
4. **A site with no bonds can come from another molecule than its own.** The source has four-site
   waters HOH:11 and SOL:12, each with an unbonded `MW`. The target has SOL:1, and calls its site
   `EPW`. Its O and H come from SOL:12, but its `EPW` comes from HOH:11, marked `order`. Should such
   a site follow its residue?
5. **A recording that's rewritten in place, with its size and time put back, gives mixed frames.**
   Done during a run, it gave an output that begins with old coordinates and ends with new ones.

Smaller things:
- The summary writes two counts in two ways: `Kept 999999 of 999,999 atoms.`
- A description given as `<(cat source.mol2)` is refused with `"/dev/fd/63": access is denied`,
  though a pipe at /dev/stdin is read.
- A description that begins with a byte-order mark, or whose title begins with `#`, is refused.

What else was tried, with nothing wrong:
- The 16 examples and the ticket's 8 cases.
- About 10,000 small random systems, many of them symmetric, with and without `--stereo` and
  `--omit-element`. A separate brute-force matcher agreed on the exit code, the match, each status
  and set, `only_copy`, and that molecules stay whole.
- About 1,000 random layouts of 1 to 70,000 atoms, each appended three times and compared with a
  plain indexed copy. They had both byte orders, cells, empty parts, long titles and linked outputs.
  A damaged marker in either recording was refused, with both outputs unchanged.
- Appends that were killed, met a limit on file size, or had the part grow, the part replaced or the
  recording cut meanwhile. Pipes, devices, hard links, and long or non-UTF-8 names as paths.
- Descriptions that were cut short, doubled, or had CR LF or extreme residue numbers.
- Dendrimers, ring polymers, spiro chains, nanotubes, a periodic framework, 333,333 numbered waters
  in a random order, a chain of a million atoms, and up to 100,000 cut complexes. The slowest
  took about 6 s.

No file from a real simulator was tried.

**What's called proved.** In a scratch copy, all 174 claims were still proved after four slips:
`--append` ignored the existing recording, an atom name was omitted unasked, `--omit` options were
ignored in large systems, and the two descriptions' coordinates were exchanged. So only tests stand
between those slips and a user.

## 2027-01-09, at 2849e10
A second review, of what the first didn't try. **One bug was found, of time and memory.** No
coordinate was copied wrongly.

### The bug
**Omitting a membrane's bonded ions takes 157 s and 16 GB, for 34,660 atoms and no recording.** The
source has 600 lipids of four kinds, 10,000 waters and 150 calcium ions. Each ion is bonded to five
to seven lipids and waters, as when a program infers bonds from distances. The target has 450 of the
lipids and 100 waters. The script below writes both. Then run, **with 17 GB free**:

    tmp/main source.mol2 target.mol2 --table match.tsv --omit-element Ca

- **The right answer** is a match within seconds, since there is one (NOTES.md, rule 4). A greedy
  script found 46 complexes that will do in 0.05 s. With the target renumbered to that choice, the
  program accepts the same counts of molecules in 0.02 s and 22 MB.
- **The program** exited with 0 after 157 s, at a peak of 16.4 GB, and printed nothing meanwhile.
  With 50 waters in the target, it took 128 s and 12 GB to refuse. With 150, it took 1 s.
- A membrane of 106,437 atoms had 2,000 lipids of five kinds and 400 ions, and its target had 1,500
  lipids and 200 waters. It has a match, found in the same way in 0.08 s. The program had none after
  203 s, when it was stopped at 18 GB.

README.md warns that this search can be slow, above all if no choice will do, and its largest figure
is 1.7 GB. It's counted as a bug because these systems are small and do have a match, and a machine
with less memory couldn't convert them at all.

```python
import random
random.seed(2)
def write(path, chains, ions=()):
    atoms, bonds, heads = [], [], []
    for number, size in chains:  # Size 0 is water. A lipid is O and that many C.
        heads.append(len(atoms) + 1)
        for n, element in enumerate("O" + "C" * size if size else "OHH"):
            atoms.append(f"{element}{n} 0 0 0 {element} {number} R{size}X")
            if n: bonds.append((len(atoms) - 1 if size else heads[-1], len(atoms)))
    for ligands in ions:
        atoms.append("CA 0 0 0 Ca 0 CA")
        bonds += [(len(atoms), heads[n]) for n in ligands]
    with open(path, "w") as file:
        print(f"@<TRIPOS>MOLECULE\nx\n{len(atoms)} {len(bonds)}\n@<TRIPOS>ATOM", file=file)
        for n, atom in enumerate(atoms, 1): print(n, atom, file=file)
        print("@<TRIPOS>BOND", file=file)
        for n, bond in enumerate(bonds, 1): print(n, *bond, 1, file=file)
chains = list(enumerate([random.choice([5, 6, 7, 8]) for _ in range(600)] + [0] * 10000, 1))
lipids, waters = random.sample(range(600), 600), random.sample(range(600, 10600), 10000)
ions = []
for _ in range(150):
    bound = [lipids.pop() for _ in range(random.randint(0, 4))]
    ions.append(bound + [waters.pop() for _ in range(random.randint(5, 7) - len(bound))])
write("source.mol2", chains, ions)
write("target.mol2", chains[:450] + chains[600:700])
```

### For the owner to decide
README.md or NOTES.md names each of these but the second. Worst first:

1. **Passing over one cut molecule gives the other copies their neighbors' coordinates.** The source
   has HOH:1 to HOH:5, and a zinc that's bonded to HOH:1 and a chlorine. With `--omit-element Zn`, a
   target of HOH:1, HOH:2 and HOH:3 gets HOH:2, HOH:3 and HOH:4, though two could have had their
   own. In a membrane with bonded ions, a target of lipids 1 to 150 got 149 under another's number,
   50 of them from beyond 150, which would be the other leaflet. It exits with 0, the summary looks
   as usual, and the rows say `name_and_order`. Should it warn, or keep the numbers that it can?
2. **A second `--in` silently replaces the first.** `--append --in a.dcd --in b.dcd`, with three
   frames and two, exits with 0 and adds only b.dcd's two. Only the summary's count shows it. Should
   that be refused, now that recordings come in parts?
3. **A description that's cut short can give another molecule's coordinates,** if it declares no
   number of bonds. The source has HOH:1 and HOH:2, and has lost its last line, a bond. A target of
   HOH:2 gets HOH:1, marked `only_copy`, with exit 0. Should the number of bonds be required?
4. **Without `--append` too, overlapping runs often go wrong.** Two were started together, with
   different targets and the same outputs. In 66 of 200 tries, both exited with 0 and the table
   didn't describe the recording. It's the first review's first question again.
5. **A perfect crystal takes minutes.** Periodic quartz in a rectangular box, given as both source
   and target, took 1.4 s for 9,720 atoms, 7 s for 22,464 and 204 s for 102,960. Two omitted copies
   of the largest, one in a random order, are seen to be one kind in 0.6 s. README.md's example of a
   slow match has a defect, and this has none. Does the group keep such solids in its recordings?

### What else was tried, with nothing wrong
- About 1,000 systems of proteins, symmetric dimers, lipids, water and ions, with a known answer.
  Atoms were shuffled or sorted by element, and 1 to 7 cores were used. The descriptions mixed
  comments, tabs, long lines, exponents, `nc` bonds, non-ASCII names, odd ids, and other records
  that look like atoms and bonds. Each table's pairs and each recording were as expected.
- 240 appends that got SIGINT, SIGTERM or SIGHUP at a random time, some through links. Appends that
  were suspended for two minutes, short of file descriptors, or had their standard streams closed.
- A 4.8 GB recording on 1 to 64 cores, and appended to make 9.6 GB. Appending to 1 GB takes as long
  as `cp` and a sync with 4,096 to 20,000 atoms, and two or three times as long with 50 or fewer.
- Descriptions from pipes that were silent for up to 200 s, and a recording given as a description.
  Outputs that reach an input or each other through /dev/stdin or a linked folder's `..`.
- `--stereo` on atactic chains and rings, up to 1.2 million atoms. Matches took under 3 s, and the
  slowest refusal took 14 s.

Still, no file from a real simulator has been tried. What's called proved wasn't checked again.
