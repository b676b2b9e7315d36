#!/usr/bin/env python3
"""Checks the built program's vector code against plain Python, on the example file."""
import cmath
import csv
import itertools
import os
import random
import subprocess
import sys
import xml.etree.ElementTree

sys.dont_write_bytecode = True
import made_up

EXAMPLE = os.path.join(os.path.dirname(os.path.abspath(__file__)), "..", "examples", "uganda.csv")


def run(*arguments):
    return subprocess.check_output([os.environ["PROGRAM"], *arguments], text=True)


def normalized(marks):
    centered = [mark - sum(marks) / len(marks) for mark in marks]
    size = sum(abs(mark) ** 2 for mark in centered) ** 0.5
    return [mark / size for mark in centered]


def fit(a, b):
    return sum(p.conjugate() * q for p, q in zip(a, b))


def distance(a, b):
    turn = fit(a, b)
    return sum(abs(p * turn - q) ** 2 for p, q in zip(a, b)) ** 0.5


def sized(shape, target):
    """Undoes the turn and scale that fit the target to the shape."""
    return [point / fit(target, shape) for point in shape]


def average(vectors):
    return [sum(column) / len(vectors) for column in zip(*vectors)]


def mean_shape(wings):
    target = wings[-1]
    for _ in range(9):
        target = normalized(average([[p * fit(wing, target) for p in wing] for wing in wings]))
    return target


def squared(a, b):
    return sum(abs(p - q) ** 2 for p, q in zip(a, b))


def welch(first, second):
    means = [average(first), average(second)]
    noise = sum(
        squared(colony, mean) / (len(group) - 1) / len(group)
        for group, mean in zip((first, second), means)
        for colony in group
    )
    return squared(*means) / noise


with open(EXAMPLE) as file:
    rows = [
        [*row[:3], [complex(float(x), float(y)) for x, y in zip(row[3::2], row[4::2])]]
        for row in list(csv.reader(file))[1:]
    ]
shapes = {(wing, colony): normalized(marks) for wing, colony, _, marks in rows}

# Every pair is listed once, with the plain distance.
run(EXAMPLE, "--distances", "distances.csv")
with open("distances.csv") as file:
    listed = {
        frozenset([(row[0], row[1]), (row[3], row[4])]): float(row[6])
        for row in list(csv.reader(file))[1:]
    }
assert len(listed) == len(shapes) * (len(shapes) - 1) // 2
for a, b in itertools.combinations(shapes, 2):
    assert abs(listed[frozenset([a, b])] - distance(shapes[a], shapes[b])) < 1e-9, (a, b)

# What was planted in the example is found, and nothing else.
report = run(EXAMPLE, "--skip-flagged", "--picture", "wings.svg")
xml.etree.ElementTree.parse("wings.svg")
assert report.count("differ at junctions 2, 13\n") == 2, report
assert report.count("no clear difference") == 1 and "No verdict for Kalangala" in report, report
assert [line.split()[0] for line in report.splitlines()[-4:]] == ["Line", "8", "72", "103"], report

# Five colonies against five can be split in only 252 ways, so the exact p is known.
names = [f"{district}-{n}" for district in ("Masaka", "Wakiso") for n in (1, 2, 4, 5, 6)]
with open("ten.csv", "w") as file:
    file.write(made_up.as_csv([row for row in rows if row[1] in names]))
colonies = [mean_shape([s for key, s in shapes.items() if key[1] == name]) for name in names]
colonies = [sized(colony, mean_shape(colonies)) for colony in colonies]
scores = [
    welch([colonies[i] for i in split], [colonies[i] for i in range(10) if i not in split])
    for split in itertools.combinations(range(10), 5)
]
exact = sum(score >= scores[0] * (1 - 1e-9) for score in scores) / len(scores)
printed = float(run("ten.csv", "--shuffles", "1000000").split("p = ")[1].split(",")[0])
assert abs(printed - exact) < 0.002, (printed, exact)

# Moving, turning and enlarging each photograph in the file changes neither a distance nor the report.
rng = random.Random(1)
moved = []
for *names, marks in rows:
    camera = cmath.rect(10 ** rng.uniform(-2, 4), rng.uniform(0, 7))
    corner = complex(rng.gauss(0, 1e5), rng.gauss(0, 1e5))
    moved.append([*names, [camera * (corner + mark) for mark in marks]])
with open("moved.csv", "w") as file:
    file.write(made_up.as_csv(moved, places=12))
assert run("moved.csv", "--distances", "again.csv") == run(EXAMPLE)
with open("distances.csv") as first, open("again.csv") as second:
    for before, after in list(zip(csv.reader(first), csv.reader(second), strict=True))[1:]:
        assert before[:6] == after[:6] and abs(float(before[6]) - float(after[6])) < 1.5e-9, before
