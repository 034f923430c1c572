#!/usr/bin/env python3
"""Matches thousands of different polymer chains with the built program, $PROGRAM. They all have one
formula, and differ only in where their few side groups are. It runs in an empty folder."""
import itertools
import os
import random
import subprocess

CHAINS, LENGTH = 3000, 150
SIZE = LENGTH + 3


def write_mol2(path, chains):
    atoms, bonds = [], []
    for sites in chains:
        first = len(atoms) + 1
        atoms += ["N"] + ["C"] * (LENGTH - 1) + ["O"] * len(sites)
        bonds += [(first + n, first + n + 1) for n in range(LENGTH - 1)]
        bonds += [(first + site, first + LENGTH + n) for n, site in enumerate(sites)]
    with open(path, "w") as file:
        file.write(f"@<TRIPOS>MOLECULE\nisomers\n{len(atoms)} {len(bonds)}\n@<TRIPOS>ATOM\n")
        file.writelines(f"{n + 1} {atom} 0 0 0 {atom} 1 POL\n" for n, atom in enumerate(atoms))
        file.write("@<TRIPOS>BOND\n")
        file.writelines(f"{n + 1} {a} {b} 1\n" for n, (a, b) in enumerate(bonds))


places = itertools.product(range(15, 45), range(60, 90), range(105, 135))
chains = random.Random(1).sample(list(places), CHAINS)
write_mol2("source.mol2", chains)
write_mol2("target.mol2", reversed(chains))

# This takes under a second. Trying each chain against all the others takes minutes.
subprocess.run([os.environ["PROGRAM"], "source.mol2", "target.mol2", "--table", "match.tsv"],
               stdout=subprocess.DEVNULL, check=True, timeout=20)

with open("match.tsv") as table:
    source_of = [int(row.split("\t")[3]) - 1 for row in list(table)[1:]]
assert source_of == [chain * SIZE + n for chain in reversed(range(CHAINS)) for n in range(SIZE)]
