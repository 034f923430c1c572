#!/usr/bin/env python3
"""A system of a million atoms is converted, and its table and every coordinate are checked. Then
the same frames are added again, with --append. An argument sets the number of frames."""
import random
import struct
import sys
from array import array

from common import is_dcd, read_table, run, write_dcd, write_mol2

FRAMES = int(sys.argv[1]) if len(sys.argv) > 1 else 6
rng = random.Random(1)


class Molecule:
    def __init__(self):
        self.atoms = []  # (name, element, residue name, residue number)
        self.bonds = []

    def add(self, element, residue, parent=None, hydrogens=0):
        atom = len(self.atoms)
        self.atoms.append((f"{element}{atom % 97}", element, *residue))
        if parent is not None:
            self.bonds.append((parent, atom))
        for _ in range(hydrogens):
            self.add("H", residue, atom)
        return atom


def protein(residues):
    """Two equal chains that a disulfide joins, so every atom is interchangeable with another."""
    made, sulfurs = Molecule(), []
    sequence = rng.choices(["GLY", "VAL", "PHE"], k=residues)
    for chain in range(2):
        last = None
        for number, name in enumerate(sequence):
            residue = (name, chain * residues + number)
            alpha = made.add("C", residue, made.add("N", residue, last, 1), 1 + (name == "GLY"))
            if name == "VAL":
                beta = made.add("C", residue, alpha, 1)
                for _ in range(2):
                    made.add("C", residue, beta, 3)
            if name == "PHE":
                ring = first = made.add("C", residue, made.add("C", residue, alpha, 2))
                for _ in range(5):
                    ring = made.add("C", residue, ring, 1)
                made.bonds.append((ring, first))
            last = made.add("C", residue, alpha)
            made.add("O", residue, last)
        sulfurs.append(made.add("S", residue, last))
    made.bonds.append(tuple(sulfurs))
    return made


def chain(name, head, head_hydrogens, carbons):
    made = Molecule()
    last = made.add(head, (name, 0), None, head_hydrogens)
    for left in reversed(range(carbons)):
        last = made.add("C", (name, 0), last, 2 if left else 3)
    return made


def periodic_sheet(side):
    """Graphene with no edges, in which every atom looks the same."""
    made = Molecule()
    for _ in range(side * side):
        made.add("C", ("GRA", 0))
    for y in range(side):
        for x in range(side):
            made.bonds.append((y * side + x, y * side + (x + 1) % side))
            if (x + y) % 2 == 0:
                made.bonds.append((y * side + x, (y + 1) % side * side + x))
    return made


def relisted(molecule):
    """The molecule as another program has it: other names, and each few atoms in another order."""
    order = sorted(range(len(molecule.atoms)), key=lambda atom: atom + 10 * rng.random())
    position = {atom: new for new, atom in enumerate(order)}
    made = Molecule()
    made.atoms = [(f"X{new % 89}", *molecule.atoms[atom][1:]) for new, atom in enumerate(order)]
    made.bonds = [(position[a], position[b]) for a, b in molecule.bonds]
    return made


def write_system(path, molecules):
    """Takes each molecule with its number of copies, and returns the elements and the bonds."""
    atoms, bonds, residues = [], [], 1
    for molecule, copies in molecules:
        for _ in range(copies):
            bonds += [(len(atoms) + a, len(atoms) + b) for a, b in molecule.bonds]
            atoms += [(*labels, residues + number) for *labels, number in molecule.atoms]
            residues += 1 + max(atom[3] for atom in molecule.atoms)
    write_mol2(path, atoms, bonds)
    return [element for _, element, _, _ in atoms], bonds


def frames_of(axes):
    """Each frame has a unit cell of its own, and takes the next three of the axes."""
    axes = [axis.tobytes() for axis in axes]
    return [[struct.pack("<6d", *[frame] * 6),
             *(axes[(3 * frame + n) % len(axes)] for n in range(3))]
            for frame in range(FRAMES)]


def check(target, molecules):
    elements, bonds = write_system(target, molecules)
    run("--in", "source.dcd", "--out", "out.dcd", target=target)

    source_of, omitted = read_table()
    assert sorted(source_of + omitted) == list(range(len(source_elements)))
    assert [source_elements[atom] for atom in source_of] == elements
    retained = set(source_of)
    assert {frozenset((source_of[a], source_of[b])) for a, b in bonds} == {
        frozenset(bond) for bond in source_bonds if not retained.isdisjoint(bond)}

    frames = frames_of([array("I", [axis[atom] for atom in source_of]) for axis in axes])
    assert is_dcd("out.dcd", len(elements), frames, has_cell=True)
    run("--in", "source.dcd", "--out", "out.dcd", "--append", target=target)
    assert is_dcd("out.dcd", len(elements), frames * 2, has_cell=True)


solutes = [(protein(3000), 1), (periodic_sheet(220), 1), (chain("LIP", "O", 1, 40), 500)]
water, ions = (chain("HOH", "O", 2, 0), 270_000), (chain("NA", "Na", 0, 0), 600)
source_elements, source_bonds = write_system("source.mol2", [*solutes, water, ions])
axes = [array("I", rng.randbytes(4 * len(source_elements))) for _ in range(5)]
write_dcd("source.dcd", len(source_elements), frames_of(axes), has_cell=True)

wet = [(relisted(molecule), copies) for molecule, copies in [water, ions, *reversed(solutes)]]
check("dry.mol2", wet[1:])
check("wet.mol2", wet)
