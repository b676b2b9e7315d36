#!/usr/bin/env python3
"""Times builds on large made-up surveys, and checks that they all write the same bytes.

usage: slow/load.py FOLDER PROGRAM...
The surveys are made in FOLDER the first time. The outputs need 1 GB there.
"""
import hashlib
import os
import statistics
import subprocess
import sys
import time

sys.dont_write_bytecode = True
TESTS = os.path.join(os.path.dirname(os.path.abspath(__file__)), "..", "test")

# Wings, districts, colonies in each, the shift in pixels, and decimal places.
SURVEYS = {
    "national": "60000 20 150 2.5 0",
    "districts": "30000 40 50 2.5 0",
    "regional": "6000 10 40 2.5 0",
    "alike": "30000 10 150 0 2",
    "two": "4000 2 2000 0.2 0",
    "tiny": "40 2 6 20 0",
}

RUNS = [
    "national",
    "national --skip-flagged --picture out",
    "districts --skip-flagged --shuffles 99999",
    "regional --distances out",
    "alike",
    "two --skip-flagged",
    "tiny",
]


def run(program, arguments):
    """Returns the seconds, the peak MB and a hash of all that was written."""
    with open("report", "wb") as report:
        start = time.perf_counter()
        child = subprocess.Popen(["/usr/bin/time", "-f%M", "-opeak", program, *arguments], stdout=report)
        assert child.wait() == 0
        seconds = time.perf_counter() - start
    written = hashlib.sha1()
    for name in filter(os.path.exists, ["report", "out"]):
        with open(name, "rb") as file:
            while piece := file.read(1 << 20):
                written.update(piece)
        os.remove(name)
    with open("peak") as peak:
        return seconds, int(peak.read()) / 1024, written.digest()


programs = [os.path.abspath(program) for program in sys.argv[2:]]
os.makedirs(sys.argv[1], exist_ok=True)
os.chdir(sys.argv[1])
for name, sizes in SURVEYS.items():
    if not os.path.exists(name):
        made = subprocess.check_output([sys.executable, "-B", f"{TESTS}/made_up.py", *sizes.split()])
        with open(name, "wb") as file:
            file.write(made)

for line in RUNS:
    rounds = [[run(program, line.split()) for program in programs] for _ in range(3)]
    assert len({result[2] for results in rounds for result in results}) == 1, f"{line}: they differ"
    print(f"{line:42}", end="")
    for seconds, peaks, _ in (zip(*results) for results in zip(*rounds)):
        print(f"{statistics.median(seconds):9.3f} s {max(peaks):4.0f} MB", end="")
    print(flush=True)
