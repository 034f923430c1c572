"""Times builds of the program on folders that make_load.py wrote, taking turns among the builds.

usage: python3 bench/time_load.py ROUNDS FOLDER... -- PROGRAM...

Prints the median time, CPU time and peak memory of each conversion, and checks that all the builds
write the same bytes. The input is in the page cache, and the outputs don't exist yet."""
import os
import statistics
import subprocess
import sys
import time
import zlib

split = sys.argv.index("--")
rounds, folders, programs = int(sys.argv[1]), sys.argv[2:split], sys.argv[split + 1:]


def checksum(path):
    total = 0
    with open(path, "rb") as file:
        while chunk := file.read(1 << 20):
            total = zlib.crc32(chunk, total)
    return total


def run(program, folder, target, written):
    """Adds the outputs' checksums to `written`, unless that's None."""
    outputs = [f"{folder}/match.tsv", f"{folder}/out.dcd"]
    start = time.time()

    # GNU time is asked, since a child of Python's would start with Python's peak memory.
    child = subprocess.run(
        ["time", "-f", "%U %S %M", program, f"{folder}/source.mol2", f"{folder}/{target}.mol2",
         "--table", outputs[0], "--in", f"{folder}/source.dcd", "--out", outputs[1]],
        capture_output=True, check=True)
    seconds = time.time() - start
    user, system, kilobytes = map(float, child.stderr.split())
    if written is not None:
        written.add((child.stdout, *map(checksum, outputs)))
    for output in outputs:
        os.remove(output)
    os.sync()
    return seconds, user + system, kilobytes / 1024


for folder in folders:
    for target in ["solute", "dry", "all"]:
        results, written = {program: [] for program in programs}, set()
        for n in range(rounds):
            for program in programs:
                results[program].append(run(program, folder, target, None if n else written))
        for program, runs in results.items():
            seconds, cpu, megabytes = map(statistics.median, zip(*runs))
            print(f"{folder} {target:6} {program}: {seconds:.3f} s (best {min(runs)[0]:.3f}), "
                  f"{cpu:.2f} s of CPU, {megabytes:.0f} MB", flush=True)
        assert len(written) == 1, "the builds' outputs differ"
