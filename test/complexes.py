#!/usr/bin/env python3
"""Whole molecules are chosen quickly among 200,000 zinc complexes whose zinc is omitted. There are
five sorts, which share their kinds of ligand."""
import collections

from common import read_table, run, write_mol2

COPIES = 40_000
SORTS = [["O", "O", "Cl"], ["Cl", "Cl", "N"], ["O", "N", "N"], ["O", "Cl", "N"], ["O", "Cl", "Cl"]]


def as_atoms(elements):
    return [(element, element, "LIG", n) for n, element in enumerate(elements, 1)]


def match(target, exit_code):
    """This takes under a second. Trying the numbers of copies one by one would take years."""
    write_mol2("target.mol2", as_atoms(target))
    return run("--omit-element", "Zn", exit_code=exit_code, timeout=30)


source = [atom for ligands in SORTS for atom in (["Zn"] + ligands) * COPIES]
write_mol2("source.mol2", as_atoms(source), [(n - n % 4, n) for n in range(len(source)) if n % 4])
target = sorted(atom for ligands, kept in zip(SORTS, [3, 39_999, 12_345, 0, 20_001])
                for atom in ligands * kept)

match(target, exit_code=0)
source_of, _ = read_table()
assert [source[origin] for origin in source_of] == target
assert set(collections.Counter(origin // 4 for origin in set(source_of)).values()) == {3}
assert len(set(source_of)) == len(target)

# Every complex has three ligands, so no choice of them gives one more.
assert "pieces" in match(target + ["O"], exit_code=1).stderr
