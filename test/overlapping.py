#!/usr/bin/env python3
"""Runs that are started together on the same outputs end as if they ran one after another, and one
that's suspended or killed holds up no run that it shouldn't."""
import os
import shutil
import signal
import struct

from common import read_table, start, write_dcd, write_mol2

ATOMS = 1000
HEADER_BYTES, FRAME_BYTES = 116, 3 * (4 + 4 * ATOMS + 4)  # A record has a marker at each end.


def write_ions(path, numbers):
    write_mol2(path, [("NA", "Na", "NA", number) for number in numbers])


def write_part(path, mark, frames):
    """Each coordinate has the part's mark and its atom's number, from 1."""
    axis = b"".join(struct.pack("<HH", mark, atom + 1) for atom in range(ATOMS))
    write_dcd(path, ATOMS, [[axis] * 3] * frames)


def first_coordinates(path):
    """The mark and the source atom of each frame's first atom."""
    with open(path, "rb") as file:
        contents = file.read()
    return [struct.unpack_from("<HH", contents, at + 4)
            for at in range(HEADER_BYTES, len(contents), FRAME_BYTES)]


def convert(target, part, table, out, *options):
    return start("--in", part, "--out", f"saved/{out}", *options,
                 source="ions.mol2", target=target, table=f"saved/{table}")


def finish(*children):
    exit_codes = [child.wait(timeout=60) for child in children]
    assert not any(exit_codes), exit_codes


def empty_folder():
    shutil.rmtree("saved", ignore_errors=True)
    os.mkdir("saved")
    os.symlink("table", "saved/table_link")
    os.symlink("out", "saved/out_link")


def drafts():
    return [name for name in os.listdir("saved") if name.startswith(".")]


write_ions("ions.mol2", range(1, ATOMS + 1))
write_ions("turned.mol2", range(ATOMS, 0, -1))
for mark in range(4):
    write_part(f"{mark}.dcd", mark, 3)
write_part("long.dcd", 9, 4000)

for attempt in range(20):
    link = "_link" * (attempt % 2)
    empty_folder()
    finish(*[convert("ions.mol2", f"{mark}.dcd", "table" + link * (mark % 2),
                     "out" + link * (mark // 2), "--append") for mark in range(4)])
    marks = [mark for mark, _ in first_coordinates("saved/out")]
    assert sorted(marks) == sorted([0, 1, 2, 3] * 3), f"a part was lost: {marks}"

    finish(convert("ions.mol2", "0.dcd", "table", "out"),
           convert("turned.mol2", "0.dcd", "table" + link, "out" + link))
    source_of, _ = read_table("saved/table")
    assert first_coordinates("saved/out")[0] == (0, source_of[0] + 1), "the table is the other's"
    assert not drafts(), drafts()


def stop_partway():
    """Returns a run that's suspended, with a draft of each output."""
    for _ in range(20):
        child = convert("ions.mol2", "long.dcd", "table", "out")
        while child.poll() is None and len(drafts()) < 2:
            pass
        child.send_signal(signal.SIGSTOP)
        if child.returncode is None:
            os.waitid(os.P_PID, child.pid, os.WSTOPPED | os.WEXITED | os.WNOWAIT)
        if len(drafts()) >= 2:
            return child
        child.kill()
        child.wait()
    raise AssertionError("every run finished before it was stopped")


empty_folder()
children = [stop_partway()]
try:
    children.append(convert("ions.mol2", "long.dcd", "table", "out"))
    finish(convert("ions.mol2", "0.dcd", "other_table", "other_out"))
finally:
    for child in reversed(children):
        child.kill()
        child.wait()
finish(convert("ions.mol2", "1.dcd", "table", "out"))
assert first_coordinates("saved/out") == [(1, 1)] * 3
assert not drafts(), drafts()
