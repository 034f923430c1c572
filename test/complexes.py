#!/usr/bin/env python3
"""Matches the ligands of 200,000 zinc complexes with the built program, $PROGRAM. There are five
sorts, which share their kinds of ligand, and the zinc is omitted. It runs in an empty folder."""
import collections
import os
import subprocess

COPIES = 40_000
SORTS = [["O", "O", "Cl"], ["Cl", "Cl", "N"], ["O", "N", "N"], ["O", "Cl", "N"], ["O", "Cl", "Cl"]]


def write_mol2(path, atoms, bonds):
    with open(path, "w") as file:
        file.write(f"@<TRIPOS>MOLECULE\ncomplexes\n{len(atoms)} {len(bonds)}\n@<TRIPOS>ATOM\n")
        file.writelines(f"{n} {atom} 0 0 0 {atom} {n} LIG\n" for n, atom in enumerate(atoms, 1))
        file.write("@<TRIPOS>BOND\n")
        file.writelines(f"{n + 1} {a + 1} {b + 1} 1\n" for n, (a, b) in enumerate(bonds))


def match(target):
    """This takes under a second. Trying the numbers of copies one by one would take years."""
    write_mol2("target.mol2", target, [])
    return subprocess.run(
        [os.environ["PROGRAM"], "source.mol2", "target.mol2", "--table", "match.tsv",
         "--omit-element", "Zn"], capture_output=True, text=True, timeout=30)


source = [atom for ligands in SORTS for atom in (["Zn"] + ligands) * COPIES]
write_mol2("source.mol2", source, [(n - n % 4, n) for n in range(len(source)) if n % 4])
target = sorted(atom for ligands, kept in zip(SORTS, [3, 39_999, 12_345, 0, 20_001])
                for atom in ligands * kept)

assert match(target).returncode == 0
with open("match.tsv") as table:
    source_of = [int(row.split("\t")[3]) - 1 for row in list(table)[1:len(target) + 1]]
assert [source[origin] for origin in source_of] == target
assert set(collections.Counter(origin // 4 for origin in set(source_of)).values()) == {3}
assert len(set(source_of)) == len(target)

# Every complex has three ligands, so no choice of them gives one more.
refusal = match(target + ["O"])
assert refusal.returncode == 1 and "pieces" in refusal.stderr, refusal
