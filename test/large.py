#!/usr/bin/env python3
"""Converts a system of a million atoms with the built program, $PROGRAM, and checks its table and
every coordinate. Then it adds the same frames again, with --append. It runs in an empty folder. An
argument sets the number of frames."""
import os
import random
import struct
import subprocess
import sys
import time
from array import array

FRAMES = int(sys.argv[1]) if len(sys.argv) > 1 else 6
rng = random.Random(1)


class Molecule:
    def __init__(self):
        self.atoms = []  # (name, element, residue name, residue number)
        self.bonds = []

    def add(self, element, residue, parent=None, hydrogens=0):
        atom = len(self.atoms)
        self.atoms.append((f"{element}{atom % 97}", element, *residue))
        if parent is not None:
            self.bonds.append((parent, atom))
        for _ in range(hydrogens):
            self.add("H", residue, atom)
        return atom


def protein(residues):
    """Two equal chains that a disulfide joins, so every atom is interchangeable with another."""
    made, sulfurs = Molecule(), []
    sequence = rng.choices(["GLY", "VAL", "PHE"], k=residues)
    for chain in range(2):
        last = None
        for number, name in enumerate(sequence):
            residue = (name, chain * residues + number)
            alpha = made.add("C", residue, made.add("N", residue, last, 1), 1 + (name == "GLY"))
            if name == "VAL":
                beta = made.add("C", residue, alpha, 1)
                for _ in range(2):
                    made.add("C", residue, beta, 3)
            if name == "PHE":
                ring = first = made.add("C", residue, made.add("C", residue, alpha, 2))
                for _ in range(5):
                    ring = made.add("C", residue, ring, 1)
                made.bonds.append((ring, first))
            last = made.add("C", residue, alpha)
            made.add("O", residue, last)
        sulfurs.append(made.add("S", residue, last))
    made.bonds.append(tuple(sulfurs))
    return made


def chain(name, head, head_hydrogens, carbons):
    made = Molecule()
    last = made.add(head, (name, 0), None, head_hydrogens)
    for left in reversed(range(carbons)):
        last = made.add("C", (name, 0), last, 2 if left else 3)
    return made


def periodic_sheet(side):
    """Graphene with no edges, in which every atom looks the same."""
    made = Molecule()
    for _ in range(side * side):
        made.add("C", ("GRA", 0))
    for y in range(side):
        for x in range(side):
            made.bonds.append((y * side + x, y * side + (x + 1) % side))
            if (x + y) % 2 == 0:
                made.bonds.append((y * side + x, (y + 1) % side * side + x))
    return made


def relisted(molecule):
    """The molecule as another program has it: other names, and each few atoms in another order."""
    order = sorted(range(len(molecule.atoms)), key=lambda atom: atom + 10 * rng.random())
    position = {atom: new for new, atom in enumerate(order)}
    made = Molecule()
    made.atoms = [(f"X{new % 89}", *molecule.atoms[atom][1:]) for new, atom in enumerate(order)]
    made.bonds = [(position[a], position[b]) for a, b in molecule.bonds]
    return made


def write_mol2(path, parts):
    """Returns the system's elements and bonds."""
    elements, bonds, lines, residues = [], [], [], 1
    for molecule, copies in parts:
        for _ in range(copies):
            first = len(elements)
            bonds += [(first + a, first + b) for a, b in molecule.bonds]
            for name, element, residue, number in molecule.atoms:
                elements.append(element)
                lines.append(f"{len(elements)} {name} 0 0 0 {element} {residues + number} {residue}\n")
            residues += 1 + max(atom[3] for atom in molecule.atoms)
    with open(path, "w") as file:
        file.write(f"@<TRIPOS>MOLECULE\nlarge\n{len(elements)} {len(bonds)}\n@<TRIPOS>ATOM\n")
        file.writelines(lines)
        file.write("@<TRIPOS>BOND\n")
        file.writelines(f"{n + 1} {a + 1} {b + 1} 1\n" for n, (a, b) in enumerate(bonds))
    return elements, bonds


def record(body):
    return struct.pack("<i", len(body)) + body + struct.pack("<i", len(body))


def dcd_pieces(axes, times=1):
    """Yields a recording whose frames take their three axes from `axes` in turn."""
    yield record(b"CORD" + struct.pack("<20i", times * FRAMES, *[0] * 9, 1, *[0] * 8, 24))
    yield record(struct.pack("<i", 0)) + record(struct.pack("<i", len(axes[0])))
    records = [record(axis.tobytes()) for axis in axes]
    for frame in times * list(range(FRAMES)):
        yield record(struct.pack("<6d", *[frame] * 6))
        for axis in range(3):
            yield records[(3 * frame + axis) % len(records)]


def convert(name, *options):
    start = time.time()
    subprocess.run([os.environ["PROGRAM"], "source.mol2", f"{name}.mol2", "--table", "match.tsv",
                    "--in", "source.dcd", "--out", "out.dcd", *options], check=True)
    print(name, *options, f"took {time.time() - start:.1f} s")


def check_output(pieces):
    with open("out.dcd", "rb") as converted:
        for piece in pieces:
            assert converted.read(len(piece)) == piece
        assert converted.read() == b""


def check(name, parts):
    elements, bonds = write_mol2(f"{name}.mol2", parts)
    convert(name)

    with open("match.tsv") as table:
        listed = [int(row.split("\t")[3]) - 1 for row in list(table)[1:]]
    assert sorted(listed) == list(range(len(source_elements)))
    source_of = listed[:len(elements)]
    assert [source_elements[atom] for atom in source_of] == elements
    retained = set(source_of)
    assert {frozenset((source_of[a], source_of[b])) for a, b in bonds} == {
        frozenset(bond) for bond in source_bonds if not retained.isdisjoint(bond)}

    converted_axes = [array("I", [axis[atom] for atom in source_of]) for axis in axes]
    check_output(dcd_pieces(converted_axes))
    convert(name, "--append")
    check_output(dcd_pieces(converted_axes, times=2))


solutes = [(protein(3000), 1), (periodic_sheet(220), 1), (chain("LIP", "O", 1, 40), 500)]
water, ions = (chain("HOH", "O", 2, 0), 270_000), (chain("NA", "Na", 0, 0), 600)
source_elements, source_bonds = write_mol2("source.mol2", [*solutes, water, ions])
axes = [array("I", rng.randbytes(4 * len(source_elements))) for _ in range(5)]
with open("source.dcd", "wb") as recording:
    recording.writelines(dcd_pieces(axes))

wet = [(relisted(molecule), copies) for molecule, copies in [water, ions, *reversed(solutes)]]
check("dry", wet[1:])
check("wet", wet)
