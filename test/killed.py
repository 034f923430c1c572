#!/usr/bin/env python3
"""Kills the built program, $PROGRAM, partway through a conversion, and looks at all that it left in
the output's folder. It runs in an empty folder."""
import filecmp
import os
import signal
import struct
import subprocess

ATOMS, FRAMES = 5000, 4000


def record(body):
    return struct.pack("<i", len(body)) + body + struct.pack("<i", len(body))


with open("ions.mol2", "w") as description:
    description.write(f"@<TRIPOS>MOLECULE\nions\n{ATOMS} 0\n@<TRIPOS>ATOM\n")
    description.writelines(f"{n + 1} NA 0 0 0 Na {n + 1} NA\n" for n in range(ATOMS))
with open("in.dcd", "wb") as recording:
    recording.write(record(b"CORD" + struct.pack("<20i", FRAMES, *[0] * 18, 24)))
    recording.write(record(struct.pack("<i", 0)) + record(struct.pack("<i", ATOMS)))
    recording.writelines([record(b"\x3f" * 4 * ATOMS)] * 3 * FRAMES)


def command(folder):
    return [os.environ["PROGRAM"], "ions.mol2", "ions.mol2", "--table", "match.tsv",
            "--in", "in.dcd", "--out", f"{folder}/out.dcd"]


def files_in(folder):
    return [entry.path for entry in os.scandir(folder) if entry.is_file(follow_symlinks=False)]


def first_bytes(path):
    try:
        with open(path, "rb") as file:
            return file.read(1000)
    except FileNotFoundError:  # It has just been renamed.
        return b""


def kill_partway(folder):
    """Returns whether an unfinished file was left. On a busy machine the run may finish first."""
    child = subprocess.Popen(command(folder), stdout=subprocess.DEVNULL)
    while child.poll() is None and not any(any(first_bytes(path)) for path in files_in(folder)):
        pass
    child.kill()
    assert child.wait() in (0, -signal.SIGKILL)

    # The order is unchanged, so a whole recording is the same as the input.
    unfinished = [path for path in files_in(folder) if not filecmp.cmp(path, "in.dcd", False)]
    for path in unfinished:
        assert b"CORD" not in first_bytes(path), f"{path} looks like a recording"
    if not unfinished:
        for path in files_in(folder):
            os.remove(path)
    return bool(unfinished)


for folder, name in [("plain", "out.dcd"), ("link", "linked.dcd")]:
    os.mkdir(folder)
    if name != "out.dcd":
        os.symlink(name, f"{folder}/out.dcd")
    assert any(kill_partway(folder) for _ in range(20)), "every run finished before it was killed"

    # The next run clears up.
    subprocess.run(command(folder), stdout=subprocess.DEVNULL, check=True)
    assert files_in(folder) == [f"{folder}/{name}"], files_in(folder)
    assert filecmp.cmp(f"{folder}/{name}", "in.dcd", False)
    os.remove(f"{folder}/{name}")
