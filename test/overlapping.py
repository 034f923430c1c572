#!/usr/bin/env python3
"""Starts several runs of the built program, $PROGRAM, together on the same outputs, and kills some.
It runs in an empty folder."""
import os
import shutil
import signal
import struct
import subprocess

ATOMS = 1000


def record(body):
    return struct.pack("<i", len(body)) + body + struct.pack("<i", len(body))


def write_ions(path, numbers):
    with open(path, "w") as file:
        file.write(f"@<TRIPOS>MOLECULE\nions\n{ATOMS} 0\n@<TRIPOS>ATOM\n")
        file.writelines(f"{n} NA 0 0 0 Na {number} NA\n" for n, number in enumerate(numbers, 1))


def write_part(path, mark, frames):
    """Each coordinate has the part's mark and its atom's number."""
    axis = record(b"".join(struct.pack("<HH", mark, atom + 1) for atom in range(ATOMS)))
    with open(path, "wb") as file:
        file.write(record(b"CORD" + struct.pack("<20i", frames, *[0] * 18, 24)))
        file.write(record(struct.pack("<i", 0)) + record(struct.pack("<i", ATOMS)))
        file.writelines([axis] * 3 * frames)


def first_coordinates(path):
    """The mark and the source atom of each frame's first atom."""
    with open(path, "rb") as file:
        contents = file.read()
    return [struct.unpack_from("<HH", contents, at)
            for at in range(120, len(contents), 3 * (4 * ATOMS + 8))]


def start(target, part, table, out, *options):
    return subprocess.Popen(
        [os.environ["PROGRAM"], "ions.mol2", target, "--table", f"saved/{table}", "--in", part,
         "--out", f"saved/{out}", *options], stdout=subprocess.DEVNULL)


def finish(*children):
    exit_codes = [child.wait(timeout=60) for child in children]
    assert not any(exit_codes), exit_codes


def empty_folder():
    shutil.rmtree("saved", ignore_errors=True)
    os.mkdir("saved")
    os.symlink("table", "saved/table_link")
    os.symlink("out", "saved/out_link")


def drafts():
    return [name for name in os.listdir("saved") if name.startswith(".")]


write_ions("ions.mol2", range(1, ATOMS + 1))
write_ions("turned.mol2", range(ATOMS, 0, -1))
for mark in range(4):
    write_part(f"{mark}.dcd", mark, 3)
write_part("long.dcd", 9, 4000)

for attempt in range(20):
    link = "_link" * (attempt % 2)
    empty_folder()
    finish(*[start("ions.mol2", f"{mark}.dcd", "table" + link * (mark % 2),
                   "out" + link * (mark // 2), "--append") for mark in range(4)])
    marks = [mark for mark, _ in first_coordinates("saved/out")]
    assert sorted(marks) == sorted([0, 1, 2, 3] * 3), f"a part was lost: {marks}"

    finish(start("ions.mol2", "0.dcd", "table", "out"),
           start("turned.mol2", "0.dcd", "table" + link, "out" + link))
    with open("saved/table") as table:
        origin = int(table.readlines()[1].split("\t")[3])
    assert first_coordinates("saved/out")[0] == (0, origin), "the table is the other run's"
    assert not drafts(), drafts()


def stop_partway():
    """Returns a run that's suspended, with a draft of each output."""
    for _ in range(20):
        child = start("ions.mol2", "long.dcd", "table", "out")
        while child.poll() is None and len(drafts()) < 2:
            pass
        child.send_signal(signal.SIGSTOP)
        if child.returncode is None:
            os.waitid(os.P_PID, child.pid, os.WSTOPPED | os.WEXITED | os.WNOWAIT)
        if len(drafts()) >= 2:
            return child
        child.kill()
        child.wait()
    raise AssertionError("every run finished before it was stopped")


empty_folder()
children = [stop_partway()]
try:
    children.append(start("ions.mol2", "long.dcd", "table", "out"))
    finish(start("ions.mol2", "0.dcd", "other_table", "other_out"))
finally:
    for child in reversed(children):
        child.kill()
        child.wait()
finish(start("ions.mol2", "1.dcd", "table", "out"))
assert first_coordinates("saved/out") == [(1, 1)] * 3
assert not drafts(), drafts()
