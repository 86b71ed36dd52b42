"""Times builds of the program on the four concert loads, and checks that their files agree.

    python3 bench/run.py [--runs N] PROGRAM...

Prints each build's median time, its processor time and its peak memory.
"""
import argparse
import filecmp
import os
import shutil
import subprocess
import sys
import tempfile
import time
from pathlib import Path
from statistics import median

HERE = Path(__file__).resolve().parent
SIX, TWELVE = HERE.parent / "examples" / "marimba.txt", HERE / "twelve_arms.txt"
LOADS = [(SIX, 60, 128), (TWELVE, 60, 128), (SIX, 10, 512), (TWELVE, 10, 512)]
FILES = ["sound.wav", "motion.svg", "omitted.txt"]


def measure(program, machine, score, folder, beam):
    shutil.rmtree(folder, ignore_errors=True)
    os.sync()
    start = time.monotonic()
    command = [program, machine, score, folder, "--beam", str(beam)]
    # A child of Python would count Python's own memory in its peak, so GNU time starts it.
    timed = subprocess.run(["time", "-f", "%U %S %M", *command], capture_output=True, check=True)
    user, system, kilobytes = map(float, timed.stderr.split())
    return time.monotonic() - start, user + system, kilobytes / 1024


parser = argparse.ArgumentParser()
parser.add_argument("--runs", type=int, default=5)
parser.add_argument("programs", nargs="+")
options = parser.parse_args()

with tempfile.TemporaryDirectory() as scratch:
    score = Path(scratch, "score")
    for machine, minutes, beam in LOADS:
        with score.open("w") as out:
            subprocess.run([sys.executable, HERE / "concert.py", str(minutes)], stdout=out)
        for index, program in enumerate(options.programs):
            folder = Path(scratch, str(index))
            runs = [measure(program, machine, score, folder, beam) for _ in range(options.runs)]
            seconds, busy, megabytes = map(median, zip(*runs))
            print(f"{machine.stem:12} {minutes} min, beam {beam}: {seconds:.3f} s, "
                  f"{busy:.3f} s busy, {megabytes:.1f} MB  {program}")
            assert filecmp.cmpfiles(Path(scratch, "0"), folder, FILES, shallow=False)[0] == FILES
