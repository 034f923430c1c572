#!/usr/bin/env python3
"""A run that's killed partway leaves nothing that looks like a recording unless it's whole, and the
next run clears up."""
import filecmp
import os
import signal

from common import run, start, write_dcd, write_mol2

ATOMS, FRAMES = 5000, 4000


def files_in(folder):
    return [entry.path for entry in os.scandir(folder) if entry.is_file(follow_symlinks=False)]


def first_bytes(path):
    try:
        with open(path, "rb") as file:
            return file.read(1000)
    except FileNotFoundError:  # It has just been renamed.
        return b""


def kill_partway(folder):
    """Returns whether an unfinished file was left. On a busy machine the run may finish first."""
    child = start("--in", "in.dcd", "--out", f"{folder}/out.dcd")
    while child.poll() is None and not any(any(first_bytes(path)) for path in files_in(folder)):
        pass
    child.kill()
    assert child.wait() in (0, -signal.SIGKILL)

    # The order is unchanged, so a whole recording is the same as the input.
    unfinished = [path for path in files_in(folder) if not filecmp.cmp(path, "in.dcd", False)]
    for path in unfinished:
        assert b"CORD" not in first_bytes(path), f"{path} looks like a recording"
    if not unfinished:
        for path in files_in(folder):
            os.remove(path)
    return bool(unfinished)


for description in ["source.mol2", "target.mol2"]:
    write_mol2(description, [("NA", "Na", "NA", n + 1) for n in range(ATOMS)])
write_dcd("in.dcd", ATOMS, [[b"\x3f" * 4 * ATOMS] * 3] * FRAMES)

for folder, name in [("plain", "out.dcd"), ("link", "linked.dcd")]:
    os.mkdir(folder)
    if name != "out.dcd":
        os.symlink(name, f"{folder}/out.dcd")
    assert any(kill_partway(folder) for _ in range(20)), "every run finished before it was killed"

    # The next run clears up.
    run("--in", "in.dcd", "--out", f"{folder}/out.dcd")
    assert files_in(folder) == [f"{folder}/{name}"], files_in(folder)
    assert filecmp.cmp(f"{folder}/{name}", "in.dcd", False)
    os.remove(f"{folder}/{name}")
