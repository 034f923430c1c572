#!/usr/bin/env python3
"""Membranes whose calcium ions are bonded to lipids and waters are matched within 10 s and 1 GB,
when the ions are omitted. An ion's molecules have to be all kept or all omitted."""
import random
import resource

import reported_membrane as reported
from common import read_table, run, write_mol2


def write_membrane(path, molecules, ions=()):
    """A molecule is a number and a chain of elements. Returns each atom's molecule."""
    atoms, bonds, heads, molecule_of = [], [], [], []
    for molecule, (number, chain) in enumerate(molecules):
        heads.append(len(atoms))
        bonds += [(len(atoms) + n - 1, len(atoms) + n) for n in range(1, len(chain))]
        atoms += [(f"{element}{n}", element, chain, number) for n, element in enumerate(chain)]
        molecule_of += [molecule] * len(chain)
    for ligands in ions:
        bonds += [(len(atoms), heads[ligand]) for ligand in ligands]
        atoms.append(("CA", "Ca", "CA", 0))
    write_mol2(path, atoms, bonds)
    return molecule_of


def match(lipids, waters, ions, kept_lipids, kept_waters):
    source = list(enumerate(lipids + waters, 1))
    target = source[:kept_lipids] + source[len(lipids):][:kept_waters]
    molecule_of = write_membrane("source.mol2", source, ions)
    write_membrane("target.mol2", target)
    run("--omit-element", "Ca", timeout=10)
    assert resource.getrusage(resource.RUSAGE_CHILDREN).ru_maxrss < 1_000_000

    source_of, _ = read_table()
    kept = {molecule_of[atom] for atom in source_of}
    assert sorted(source[n][1] for n in kept) == sorted(chain for _, chain in target)
    assert all(kept.issuperset(ligands) or kept.isdisjoint(ligands) for ligands in ions)


def match_random(seed, lipid_count, kinds, ion_count, kept_lipids, kept_waters):
    rng = random.Random(seed)
    lipids = ["O" + "C" * rng.choice(range(5, 5 + kinds)) for _ in range(lipid_count)]
    free_lipids = rng.sample(range(lipid_count), lipid_count)
    free_waters = rng.sample(range(lipid_count, lipid_count + 10_000), 10_000)
    ions = []
    for _ in range(ion_count):
        bound = [free_lipids.pop() for _ in range(rng.randint(0, 4))]
        ions.append(bound + [free_waters.pop() for _ in range(rng.randint(5, 7) - len(bound))])
    match(lipids, ["HOH"] * 10_000, ions, kept_lipids, kept_waters)


match(reported.LIPIDS, reported.WATERS, reported.IONS, kept_lipids=450, kept_waters=100)
match_random(seed=2, lipid_count=600, kinds=4, ion_count=150, kept_lipids=450, kept_waters=100)
match_random(seed=2, lipid_count=2000, kinds=5, ion_count=400, kept_lipids=1500, kept_waters=200)
