#!/usr/bin/env python3
"""With --stereo, every center keeps its hand in a membrane of a million atoms, and among thousands
of stereoisomers. An argument sets the number of frames."""
import random
import sys
from array import array

from common import is_dcd, read_table, run, write_dcd, write_mol2

FRAMES = int(sys.argv[1]) if len(sys.argv) > 1 else 2
DIRECTIONS = [(0.8, 0.8, 0.8), (0.8, -0.8, -0.8), (-0.8, 0.8, -0.8), (-0.8, -0.8, 0.8)]
rng = random.Random(1)


class Molecule:
    """A tree, in which each atom comes after its parent."""

    def __init__(self):
        self.atoms = []  # (name, element, residue name, residue number)
        self.children = []
        self.stereocenters = set()

    def add(self, name, residue, parent=None, hydrogens=0):
        atom = len(self.atoms)
        self.atoms.append((name, name[0], *residue))
        self.children.append([])
        if parent is not None:
            self.children[parent].append(atom)
        for n in range(hydrogens):
            self.add(f"H{name[1:]}{n + 1}", residue, atom)
        return atom

    def place(self, mirrored=()):
        """A random conformation. Any center that can be mended by renaming has a random hand."""
        points = [[rng.uniform(-99, 99) for _ in range(3)]] + [None] * (len(self.atoms) - 1)
        frames = [DIRECTIONS] + [None] * (len(self.atoms) - 1)  # The first leads to the parent.
        for atom, children in enumerate(self.children):
            if not children:
                continue
            back, *ahead = frames[atom]
            turn = rng.randrange(3)
            ahead = ahead[turn:] + ahead[:turn]
            if atom in mirrored if atom in self.stereocenters else rng.random() < 0.5:
                ahead.reverse()
            if self.atoms[atom][0] == "C":  # A peptide's carbonyl is flat.
                ahead[0] = [-a - b for a, b in zip(back, ahead[1])]
            for child, step in zip(children, ahead):
                points[child] = [a + b for a, b in zip(points[atom], step)]
                if self.children[child]:
                    frame = [step, *(other for other in frames[atom] if other != step)]
                    frame = [tuple(-length for length in other) for other in frame]
                    if volume(frame[1:]) < 0:
                        frame[2], frame[3] = frame[3], frame[2]
                    frames[child] = frame
        return points


def volume(edges):
    (a, b, c), (d, e, f), (g, h, i) = edges
    return a * (e * i - f * h) - b * (d * i - f * g) + c * (d * h - e * g)


def protein(residues):
    made, last = Molecule(), None
    for number, name in enumerate(rng.choices(["GLY", "ALA", "VAL", "LEU"], k=residues)):
        residue = (name, number)
        alpha = made.add("CA", residue, made.add("N", residue, last, 1), 1 + (name == "GLY"))
        if name != "GLY":
            made.stereocenters.add(alpha)
            fork = made.add("CB", residue, alpha, {"ALA": 3, "VAL": 1, "LEU": 2}[name])
            if name == "LEU":
                fork = made.add("CG", residue, fork, 1)
            for n in range(2 * (name != "ALA")):
                made.add(f"CD{n + 1}", residue, fork, 3)
        last = made.add("C", residue, alpha)
        made.add("O", residue, last)
    return made


def lipid():
    made, residue = Molecule(), ("LIP", 0)
    middle = made.add("C2", residue, made.add("O2", residue), 1)
    made.stereocenters.add(middle)
    for tail, carbons in [("A", 18), ("B", 20)]:
        last = middle
        for n in range(carbons):
            last = made.add(f"C{tail}{n}", residue, last, 2)
        head = made.add(f"N{tail}", residue, last) if tail == "A" else last
        for n in range(3 if tail == "A" else 1):
            made.add(f"C{tail}M{n}", residue, head, 3)
    return made


def water():
    made = Molecule()
    made.add("OW", ("HOH", 0), None, 2)
    return made


def polymer(units):
    made, residue = Molecule(), ("POL", 0)
    last = made.add("O", residue)
    for n in range(units):
        last = made.add(f"CB{n}", residue, made.add(f"CA{n}", residue, last, 2), 1)
        made.add(f"F{n}", residue, last)
        made.stereocenters.add(last)
    made.add("N", residue, last)
    return made


def write_system(path, copies):
    """Takes each copy's molecule and mirrored atoms, and returns the points and the neighbors."""
    atoms, bonds, points, residues = [], [], [], 1
    for molecule, mirrored in copies:
        bonds += [(len(atoms) + atom, len(atoms) + child)
                  for atom, children in enumerate(molecule.children) for child in children]
        atoms += [(*labels, residues + number) for *labels, number in molecule.atoms]
        points += molecule.place(mirrored)
        residues += 1 + molecule.atoms[-1][3]
    write_mol2(path, atoms, bonds, points)

    neighbors = [[] for _ in atoms]
    for a, b in bonds:
        neighbors[a].append(b)
        neighbors[b].append(a)
    return points, neighbors


def run_stereo(*options, exit_code=0):
    return run("--stereo", *options, exit_code=exit_code, timeout=30)


def is_right_handed(points, corners):
    last = points[corners[3]]
    return volume([[a - b for a, b in zip(points[atom], last)] for atom in corners[:3]]) > 0


def check_hands(result, target, source):
    """Returns each target atom's source atom."""
    (points, neighbors), (source_points, _) = target, source
    source_of, _ = read_table()
    centers = [corners for corners in neighbors if len(corners) == 4]
    assert f"Centers kept: {len(centers)}. " in result.stdout
    for corners in centers:
        paired = [source_of[atom] for atom in corners]
        assert is_right_handed(points, corners) == is_right_handed(source_points, paired)
    return source_of


# Every lipid names its hydrogens in its own way, so no two have the same shuffle.
chain = protein(3000)
solutes = [(chain, ())] + [(lipid(), ())] * 3000
source = write_system("source.mol2", solutes + [(water(), ())] * 190_000)
target = write_system("target.mol2", solutes[::-1])
axis = array("I", rng.randbytes(4 * len(source[0])))
write_dcd("source.dcd", len(axis), [[axis.tobytes()] * 3] * FRAMES)
source_of = check_hands(run_stereo("--in", "source.dcd", "--out", "out.dcd"), target, source)
converted = array("I", [axis[atom] for atom in source_of])
assert is_dcd("out.dcd", len(converted), [[converted.tobytes()] * 3] * FRAMES)

# One mirrored alpha carbon in a whole protein is the atom that's named.
alpha = sorted(chain.stereocenters)[1500]
write_system("target.mol2", [(chain, {alpha})])
refusal = run_stereo(exit_code=1)
_, _, residue, number = chain.atoms[alpha]
assert refusal.stderr.endswith(f"target atom {alpha + 1} ({residue}:{number + 1} CA)\n")

# Trying each of these atactic chains against all the others would take minutes.
chain = polymer(24)
isomers = [(chain, {atom for n, atom in enumerate(sorted(chain.stereocenters)) if pattern >> n & 1})
           for pattern in rng.sample(range(1 << 24), 3000)]
source = write_system("source.mol2", isomers)
target = write_system("target.mol2", isomers[::-1])
source_of = check_hands(run_stereo(), target, source)
assert [atom // len(chain.atoms) for atom in source_of[::len(chain.atoms)]] == [*range(3000)][::-1]

write_system("target.mol2", [(chain, ())])
assert "only with other hands" in run_stereo(exit_code=1).stderr
