#!/usr/bin/env python3
"""Thousands of different polymer chains are matched quickly. They all have one formula, and differ
only in where their few side groups are."""
import itertools
import random

from common import read_table, run, write_mol2

CHAINS, LENGTH = 3000, 150
SIZE = LENGTH + 3


def write_chains(path, chains):
    elements, bonds = [], []
    for sites in chains:
        first = len(elements)
        elements += ["N"] + ["C"] * (LENGTH - 1) + ["O"] * len(sites)
        bonds += [(first + n, first + n + 1) for n in range(LENGTH - 1)]
        bonds += [(first + site, first + LENGTH + n) for n, site in enumerate(sites)]
    write_mol2(path, [(element, element, "POL", 1) for element in elements], bonds)


places = itertools.product(range(15, 45), range(60, 90), range(105, 135))
chains = random.Random(1).sample(list(places), CHAINS)
write_chains("source.mol2", chains)
write_chains("target.mol2", reversed(chains))

# This takes under a second. Trying each chain against all the others takes minutes.
run(timeout=20)

source_of, omitted = read_table()
assert source_of == [chain * SIZE + n for chain in reversed(range(CHAINS)) for n in range(SIZE)]
assert not omitted
