"""What the scripts in this folder share. Each starts in an empty folder, writes its own inputs,
runs the built program, $PROGRAM, and reads what that saved. Atoms are numbered from 0 here."""
import os
import struct
import subprocess
import time


def write_mol2(path, atoms, bonds=(), points=None):
    """An atom is (name, element, residue name, residue number), and a bond is two atoms. Without
    points, every atom is at zero."""
    with open(path, "w") as file:
        file.write(f"@<TRIPOS>MOLECULE\ntest\n{len(atoms)} {len(bonds)}\n@<TRIPOS>ATOM\n")
        for n, (name, element, residue, number) in enumerate(atoms):
            place = "%.3f %.3f %.3f" % tuple(points[n]) if points else "0 0 0"
            file.write(f"{n + 1} {name} {place} {element} {number} {residue}\n")
        file.write("@<TRIPOS>BOND\n")
        file.writelines(f"{n + 1} {a + 1} {b + 1} 1\n" for n, (a, b) in enumerate(bonds))


def dcd_records(atoms, frames, has_cell=False):
    """Yields a little-endian recording of this many atoms, a record at a time. A frame is a list of
    bytes: its unit cell if it has one, and then its x, y and z."""
    def record(body):
        marker = struct.pack("<i", len(body))
        return marker + body + marker

    settings = [0] * 20
    settings[0], settings[10], settings[19] = len(frames), has_cell, 24  # The last is the version.
    yield record(b"CORD" + struct.pack("<20i", *settings))
    yield record(struct.pack("<i", 0))  # The title has no lines.
    yield record(struct.pack("<i", atoms))
    for frame in frames:
        yield from map(record, frame)


def write_dcd(path, atoms, frames, has_cell=False):
    with open(path, "wb") as file:
        file.writelines(dcd_records(atoms, frames, has_cell))


def is_dcd(path, atoms, frames, has_cell=False):
    """Whether the file has just the bytes that `write_dcd` would give it."""
    with open(path, "rb") as file:
        records = dcd_records(atoms, frames, has_cell)
        return all(file.read(len(record)) == record for record in records) and not file.read()


def command(options, source="source.mol2", target="target.mol2", table="match.tsv"):
    return [os.environ["PROGRAM"], source, target, "--table", table, *options]


def start(*options, **files):
    """Starts a run, and doesn't wait for it."""
    return subprocess.Popen(command(options, **files), stdout=subprocess.DEVNULL)


def run(*options, exit_code=0, timeout=None, **files):
    """Waits for a run, prints how long it took, and checks its exit code."""
    arguments, began = command(options, **files), time.time()
    result = subprocess.run(arguments, capture_output=True, text=True, timeout=timeout)
    print(*arguments[1:], f"took {time.time() - began:.1f} s")
    assert result.returncode == exit_code, result
    return result


def read_table(path="match.tsv"):
    """Returns each target atom's source atom, and then the source atoms that were omitted."""
    source_of, omitted = [], []
    with open(path) as table:
        columns = next(table).split("\t")
        target, source = columns.index("target_atom"), columns.index("source_atom")
        for cells in (row.split("\t") for row in table):
            if cells[target] == "-":
                omitted.append(int(cells[source]) - 1)
            else:
                assert not omitted, "the target's rows come first"
                source_of.append(int(cells[source]) - 1)
    return source_of, omitted
