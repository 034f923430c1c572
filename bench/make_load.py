"""Writes the membrane simulation that the program is tuned on.

usage: python3 bench/make_load.py FOLDER SCALE FRAMES

SCALE 1 has about 100,000 atoms. The folder gets source.mol2, source.dcd and three targets:
solute.mol2 (protein and drug), dry.mol2 (all but the water) and all.mol2."""
import os
import random
import struct
import sys

rng = random.Random(1)

# Each heavy atom is NAME/PARENT/HYDROGENS, and A-B closes a ring.
SIDE_CHAINS = {
    "GLY": "",
    "ALA": "CB/CA/3",
    "SER": "CB/CA/2 OG/CB/1",
    "CYS": "CB/CA/2 SG/CB/1",
    "THR": "CB/CA/1 OG1/CB/1 CG2/CB/3",
    "VAL": "CB/CA/1 CG1/CB/3 CG2/CB/3",
    "LEU": "CB/CA/2 CG/CB/1 CD1/CG/3 CD2/CG/3",
    "ILE": "CB/CA/1 CG2/CB/3 CG1/CB/2 CD/CG1/3",
    "MET": "CB/CA/2 CG/CB/2 SD/CG/0 CE/SD/3",
    "PRO": "CB/CA/2 CG/CB/2 CD/CG/2 CD-N",
    "ASP": "CB/CA/2 CG/CB/0 OD1/CG/0 OD2/CG/0",
    "ASN": "CB/CA/2 CG/CB/0 OD1/CG/0 ND2/CG/2",
    "GLU": "CB/CA/2 CG/CB/2 CD/CG/0 OE1/CD/0 OE2/CD/0",
    "GLN": "CB/CA/2 CG/CB/2 CD/CG/0 OE1/CD/0 NE2/CD/2",
    "LYS": "CB/CA/2 CG/CB/2 CD/CG/2 CE/CD/2 NZ/CE/3",
    "ARG": "CB/CA/2 CG/CB/2 CD/CG/2 NE/CD/1 CZ/NE/0 NH1/CZ/2 NH2/CZ/2",
    "HIS": "CB/CA/2 CG/CB/0 ND1/CG/1 CE1/ND1/1 NE2/CE1/0 CD2/NE2/1 CD2-CG",
    "PHE": "CB/CA/2 CG/CB/0 CD1/CG/1 CE1/CD1/1 CZ/CE1/1 CD2/CG/1 CE2/CD2/1 CE2-CZ",
    "TYR": "CB/CA/2 CG/CB/0 CD1/CG/1 CE1/CD1/1 CZ/CE1/0 OH/CZ/1 CD2/CG/1 CE2/CD2/1 CE2-CZ",
    "TRP": "CB/CA/2 CG/CB/0 CD1/CG/1 NE1/CD1/1 CE2/NE1/0 CD2/CG/0 CE3/CD2/1 CZ3/CE3/1 CZ2/CE2/1 "
           "CH2/CZ2/1 CD2-CE2 CH2-CZ3",
}
DRUG = ("C1//3 N1/C1/0 C2/N1/2 C3/C2/2 N2/C3/0 C4/N2/2 C5/C4/2 C5-N1 C6/N2/2 C7/C6/0 C8/C7/1 "
        "C9/C8/1 C10/C9/0 C11/C10/1 C12/C11/1 C12-C7 C13/C10/0 O1/C13/0 N3/C13/1 C14/N3/0 "
        "F1/C14/0 F2/C14/0 F3/C14/0")


def tail(prefix, carbons, double_bond=()):
    return " ".join(
        f"{prefix}{n}/{prefix}{n - 1}/{3 if n == carbons else 1 if n in double_bond else 2}"
        for n in range(2, carbons + 1))


POPC = ("N//0 C12/N/2 C13/N/3 C14/N/3 C15/N/3 C11/C12/2 O12/C11/0 P/O12/0 O13/P/0 O14/P/0 O11/P/0 "
        "C1/O11/2 C2/C1/1 O21/C2/0 C21/O21/0 O22/C21/0 C3/C2/2 O31/C3/0 C31/O31/0 O32/C31/0 "
        f"{tail('C2', 18, (9, 10))} {tail('C3', 16)}")


class Molecule:
    def __init__(self):
        self.atoms = []  # (name, type, residue name, residue number)
        self.bonds = []

    def add_residue(self, residue_name, sketch):
        """Lists each atom's hydrogens right after it, and returns the heavy atoms by name."""
        residue = (residue_name, self.atoms[-1][3] + 1 if self.atoms else 0)
        heavy = {}
        for word in sketch.split():
            if "-" in word:
                self.bonds.append(tuple(heavy[name] for name in word.split("-")))
                continue
            name, parent, hydrogens = word.split("/")
            heavy[name] = len(self.atoms)
            self.atoms.append((name, f"{name[0]}.3", *residue))
            if parent:
                self.bonds.append((heavy[parent], heavy[name]))
            for n in range(1, int(hydrogens) + 1):
                self.bonds.append((heavy[name], len(self.atoms)))
                suffix = n if hydrogens != "1" else ""
                self.atoms.append((f"H{name[1:] or name}{suffix}", "H", *residue))
        return heavy


def protein(size):
    made, last = Molecule(), None
    while len(made.atoms) < size - 8:
        name = rng.choice(list(SIDE_CHAINS))
        backbone = f"N//{int(name != 'PRO')} CA/N/{1 + (name == 'GLY')}"
        heavy = made.add_residue(name, f"{backbone} {SIDE_CHAINS[name]} C/CA/0 O/C/0")
        if last is not None:
            made.bonds.append((last, heavy["N"]))
        last = heavy["C"]
    return made


def small(name, sketch):
    made = Molecule()
    made.add_residue(name, sketch)
    return made


def ion(name, element):
    made = Molecule()
    made.atoms.append((name, element, name, 0))
    return made


def relisted(molecule):
    """As the target has it: a residue's hydrogens last, or first in water, and some renamed."""
    def place(atom):
        _, atom_type, residue_name, residue = molecule.atoms[atom]
        return residue, (atom_type == "H") != (residue_name == "HOH")

    order = sorted(range(len(molecule.atoms)), key=place)
    position = {atom: new for new, atom in enumerate(order)}
    made = Molecule()
    for name, atom_type, *residue in (molecule.atoms[atom] for atom in order):
        if atom_type == "H" and name[-1] == "1":
            name = name[:-1] + "4"
        made.atoms.append((name, atom_type, *residue))
    made.bonds = sorted((position[a], position[b]) for a, b in molecule.bonds)
    return made


def write_mol2(path, parts):
    lines, bonds, residues = [], [], 1
    for molecule, copies in parts:
        for _ in range(copies):
            bonds += [(len(lines) + a + 1, len(lines) + b + 1) for a, b in molecule.bonds]
            for name, atom_type, residue_name, residue in molecule.atoms:
                place = "".join(f"{rng.uniform(-99, 99):10.4f}" for _ in range(3))
                lines.append(
                    f"{len(lines) + 1:7} {name:<8}{place} {atom_type:<5} "
                    f"{residues + residue:6} {residue_name:<8}{rng.uniform(-1, 1):10.4f}\n")
            residues += molecule.atoms[-1][3] + 1
    with open(path, "w") as file:
        file.write(f"@<TRIPOS>MOLECULE\nmembrane\n{len(lines)} {len(bonds)} {residues - 1}\n")
        file.write("BIOPOLYMER\nUSER_CHARGES\n\n@<TRIPOS>ATOM\n")
        file.writelines(lines)
        file.write("@<TRIPOS>BOND\n")
        file.writelines(f"{n + 1:7} {a:7} {b:7} 1\n" for n, (a, b) in enumerate(bonds))
    return len(lines)


def record(body):
    return struct.pack("<i", len(body)) + body + struct.pack("<i", len(body))


def write_dcd(path, atoms, frames):
    axes = [record(rng.randbytes(4 * atoms)) for _ in range(7)]
    with open(path, "wb") as file:
        file.write(record(b"CORD" + struct.pack("<20i", frames, *[0] * 9, 1, *[0] * 8, 24)))
        file.write(record(struct.pack("<i", 0)) + record(struct.pack("<i", atoms)))
        for frame in range(frames):
            file.write(record(struct.pack("<6d", *[frame] * 6)))
            file.writelines(axes[(3 * frame + axis) % 7] for axis in range(3))


folder, scale, frames = sys.argv[1], int(sys.argv[2]), int(sys.argv[3])
os.makedirs(folder, exist_ok=True)
chains = [(protein(5000), scale), (protein(5000), scale)]
drug = [(small("LIG", DRUG), 2 * scale)]
lipids = [(small("POPC", POPC), 200 * scale)]
water = [(small("HOH", "OW//2"), 21_000 * scale)]
ions = [(ion("NA", "Na"), 60 * scale), (ion("CL", "Cl"), 60 * scale)]

atoms = write_mol2(f"{folder}/source.mol2", chains + drug + lipids + water + ions)
write_dcd(f"{folder}/source.dcd", atoms, frames)
for name, parts in [("solute", drug + chains), ("dry", lipids + ions + drug + chains),
                    ("all", lipids + ions + water + drug + chains)]:
    write_mol2(f"{folder}/{name}.mol2", [(relisted(molecule), n) for molecule, n in parts])
print(f"{atoms} atoms, {len(lipids[0][0].atoms)} in a lipid")
