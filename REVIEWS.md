# Reviews

## 2027-01-09, at 54b7cf8
**No bug was found.** The gaps below follow README.md or NOTES.md, but each gave lost data or wrong
coordinates with exit 0 in the built program. They're for the owner to decide, worst first.

1. **Two appends at once can lose a part, and both report success.** Two `--append` runs were
   started together, each adding 3,000 frames of 3,000 atoms to a recording with 3,000 frames. In 7
   of 20 tries, both exited with 0 and the recording had 6,000 frames, not 9,000. With three frames
   each, that happened in 4 of 20. In the other tries one run was refused. So converting a backlog
   in parallel is likely to meet it. Should one run always wait, or be refused?
2. **One ambiguous residue number gives every copy another molecule's coordinates.** The source has
   12,000 waters whose numbers wrap after 9999, as in a PDB file. The target has HOH:500 and
   HOH:7000. They get HOH:1 and HOH:2, marked `name_and_order`, though just one source water is
   HOH:7000 and two are HOH:500. Likewise, from HOH:1 to HOH:4, a target of HOH:3 and HOH:9 gets
   HOH:1 and HOH:2. The summary says nothing. Should it warn, or use the numbers that
   agree?
3. **`--append` can change what an atom is partway through a recording.** CH2FCl was converted with
   H1 and H2 named the other way round in the target. Each of these was then accepted:
   - A run with `--stereo` and no `--in`, to look at the match, and then `--append --stereo`, which
     had been refused before that. The look replaced the table, so the hydrogens change places.
   - A target in another order, with no file at `--table`, as when each night has its own. Atom 1 is
     carbon in the first frame and chlorine in the second.
   - After CH2FCl was converted to its own order, a part of CH2BrCl in its own order, with the table
     there. Only atoms' numbers are compared, and the table then calls the earlier fluorine bromine.

   Should a part be refused when its match can't be compared, or the table shows other elements?
4. **A site with no bonds can come from another molecule than its own.** The source has four-site
   waters HOH:11 and SOL:12, each with an unbonded `MW`. The target has SOL:1, and calls its site
   `EPW`. Its O and H come from SOL:12, but its `EPW` comes from HOH:11, marked `order`. Should such
   a site follow its residue?
5. **A recording that's rewritten in place, with its size and time put back, gives mixed frames.**
   Done during a run, it gave an output that begins with old coordinates and ends with new ones.

Smaller things:
- The summary writes two counts in two ways: `Kept 999999 of 999,999 atoms.`
- A description given as `<(cat source.mol2)` is refused with `"/dev/fd/63": access is denied`,
  though a pipe at /dev/stdin is read.
- A description that begins with a byte-order mark, or whose title begins with `#`, is refused.

What else was tried, with nothing wrong:
- The 16 examples and the ticket's 8 cases.
- About 10,000 small random systems, many of them symmetric, with and without `--stereo` and
  `--omit-element`. A separate brute-force matcher agreed on the exit code, the match, each status
  and set, `only_copy`, and that molecules stay whole.
- About 1,000 random layouts of 1 to 70,000 atoms, each appended three times and compared with a
  plain indexed copy. They had both byte orders, cells, empty parts, long titles and linked outputs.
  A damaged marker in either recording was refused, with both outputs unchanged.
- Appends that were killed, met a limit on file size, or had the part grow, the part replaced or the
  recording cut meanwhile. Pipes, devices, hard links, and long or non-UTF-8 names as paths.
- Descriptions that were cut short, doubled, or had CR LF or extreme residue numbers.
- Dendrimers, ring polymers, spiro chains, nanotubes, a periodic framework, 333,333 numbered waters
  in a random order, a chain of a million atoms, and up to 100,000 cut complexes. The slowest
  took about 6 s.

No file from a real simulator was tried.

**What's called proved.** In a scratch copy, all 174 claims were still proved after four slips:
`--append` ignored the existing recording, an atom name was omitted unasked, `--omit` options were
ignored in large systems, and the two descriptions' coordinates were exchanged. So only tests stand
between those slips and a user.
