#!/usr/bin/env python3
"""Checks the built program's vector code against plain Python, on the example file and on zones."""
import cmath
import csv
import itertools
import math
import os
import random
import subprocess
import sys
import xml.etree.ElementTree
from fractions import Fraction

sys.dont_write_bytecode = True
import made_up

EXAMPLE = os.path.join(os.path.dirname(os.path.abspath(__file__)), "..", "examples", "uganda.csv")


def run(*arguments):
    return subprocess.check_output([os.environ["PROGRAM"], *arguments], text=True)


def normalized(marks):
    centered = [mark - sum(marks) / len(marks) for mark in marks]
    size = sum(abs(mark) ** 2 for mark in centered) ** 0.5
    return [mark / size for mark in centered]


def fit(a, b):
    return sum(p.conjugate() * q for p, q in zip(a, b))


def distance(a, b):
    turn = fit(a, b)
    return sum(abs(p * turn - q) ** 2 for p, q in zip(a, b)) ** 0.5


def sized(shape, target):
    """Undoes the turn and scale that fit the target to the shape."""
    return [point / fit(target, shape) for point in shape]


def average(vectors):
    return [sum(column) / len(vectors) for column in zip(*vectors)]


def mean_shape(wings):
    target = wings[-1]
    for _ in range(9):
        target = normalized(average([[p * fit(wing, target) for p in wing] for wing in wings]))
    return target


def squared(a, b):
    return sum(abs(p - q) ** 2 for p, q in zip(a, b))


def welch(first, second):
    means = [average(first), average(second)]
    noise = sum(
        squared(colony, mean) / (len(group) - 1) / len(group)
        for group, mean in zip((first, second), means)
        for colony in group
    )
    return squared(*means) / noise


with open(EXAMPLE) as file:
    rows = [
        [*row[:3], [complex(float(x), float(y)) for x, y in zip(row[3::2], row[4::2])]]
        for row in list(csv.reader(file))[1:]
    ]
shapes = {(wing, colony): normalized(marks) for wing, colony, _, marks in rows}

# Every pair is listed once, with the plain distance.
run(EXAMPLE, "--distances", "distances.csv")
with open("distances.csv") as file:
    listed = {
        frozenset([(row[0], row[1]), (row[3], row[4])]): float(row[6])
        for row in list(csv.reader(file))[1:]
    }
assert len(listed) == len(shapes) * (len(shapes) - 1) // 2
for a, b in itertools.combinations(shapes, 2):
    assert abs(listed[frozenset([a, b])] - distance(shapes[a], shapes[b])) < 1e-9, (a, b)

# What was planted in the example is found, and nothing else.
report = run(EXAMPLE, "--skip-flagged", "--picture", "wings.svg")
xml.etree.ElementTree.parse("wings.svg")
assert report.count("differ at junctions 2, 13\n") == 2, report
assert report.count("no clear difference") == 1 and "No verdict for Kalangala" in report, report
assert [line.split()[0] for line in report.splitlines()[-4:]] == ["Line", "8", "72", "103"], report

# Five colonies against five can be split in only 252 ways, so the exact p is known.
names = [f"{district}-{n}" for district in ("Masaka", "Wakiso") for n in (1, 2, 4, 5, 6)]
with open("ten.csv", "w") as file:
    file.write(made_up.as_csv([row for row in rows if row[1] in names]))
colonies = [mean_shape([s for key, s in shapes.items() if key[1] == name]) for name in names]
colonies = [sized(colony, mean_shape(colonies)) for colony in colonies]
scores = [
    welch([colonies[i] for i in split], [colonies[i] for i in range(10) if i not in split])
    for split in itertools.combinations(range(10), 5)
]
exact = sum(score >= scores[0] * (1 - 1e-9) for score in scores) / len(scores)
printed = float(run("ten.csv", "--shuffles", "1000000").split("p = ")[1].split(",")[0])
assert abs(printed - exact) < 0.002, (printed, exact)

# Moving, turning and enlarging each photograph in the file changes neither a distance nor the report.
rng = random.Random(1)
moved = []
for *names, marks in rows:
    camera = cmath.rect(10 ** rng.uniform(-2, 4), rng.uniform(0, 7))
    corner = complex(rng.gauss(0, 1e5), rng.gauss(0, 1e5))
    moved.append([*names, [camera * (corner + mark) for mark in marks]])
with open("moved.csv", "w") as file:
    file.write(made_up.as_csv(moved, places=12))
assert run("moved.csv", "--distances", "again.csv") == run(EXAMPLE)
with open("distances.csv") as first, open("again.csv") as second:
    for before, after in list(zip(csv.reader(first), csv.reader(second), strict=True))[1:]:
        assert before[:6] == after[:6] and abs(float(before[6]) - float(after[6])) < 1.5e-9, before


def welch_of_all(*groups):
    means = [average(group) for group in groups]
    weights = [
        len(group) * (len(group) - 1) / sum(squared(one, mean) for one in group)
        for group, mean in zip(groups, means)
    ]
    center = [sum(w * point for w, point in zip(weights, column)) / sum(weights) for column in zip(*means)]
    return sum(weight * squared(mean, center) for weight, mean in zip(weights, means))


def splits(items, counts):
    """Yields every way to deal the items into groups of these sizes, beginning with their own order."""
    if not counts:
        yield []
        return
    for chosen in itertools.combinations(range(len(items)), counts[0]):
        for rest in splits([item for at, item in enumerate(items) if at not in chosen], counts[1:]):
            yield [[items[at] for at in chosen], *rest]


def splits_of(*zones):
    """Each zone is a list of districts, each of those of colonies, and each of those of wings."""
    districts = [mean_shape([mean_shape(colony) for colony in own]) for zone in zones for own in zone]
    target = mean_shape(districts)
    return list(splits([sized(own, target) for own in districts], [len(zone) for zone in zones]))


def share(scores, observed):
    return Fraction(sum(score >= observed * (1 - 1e-9) for score in scores), len(scores))


def chance(score, *zones):
    scores = [score(*split) for split in splits_of(*zones)]
    return share(scores, scores[0])


def differing(first, second):
    every = splits_of(first, second)
    junctions = range(len(every[0][0][0]))
    scores = [[welch(*([own[at : at + 1] for own in zone] for zone in split)) for at in junctions] for split in every]
    beyond = [at for at in junctions if 20 * share([max(each) for each in scores], scores[0][at]) <= 1]
    shifts = [abs(a - b) for a, b in zip(*map(average, every[0]))]
    return [at + 1 for at in beyond if 3 * shifts[at] >= max(shifts[other] for other in beyond)]


def matrix(group):
    """Returns the matrix that projects onto a shape, or the average of those of a group's members."""
    if isinstance(group[0], complex):
        return [p * q.conjugate() for p in group for q in group]
    return average([matrix(member) for member in group])


def gap(first, second):
    return (squared(matrix(first), matrix(second)) / 2) ** 0.5


def shown(p):
    return f"{math.ceil(p * 10_000) / 10_000:.4f}"


def check_zones(counts, pixels, seed):
    """Zone n has junction n shifted. Districts have 1 to 3 colonies, which have 1 or 2 wings."""
    rng = random.Random(seed)
    rows = [
        [*names, [complex(round(mark.real), round(mark.imag)) for mark in marks[2:7]]]
        for at, count in enumerate(counts)
        for own in range(count)
        for *names, marks in made_up.zone(
            f"Z{at}", [f"D{at}{own}"], 1 + own % 3, 1 + own % 2, rng, shifts=[(at + 3, pixels)]
        )
    ]
    with open("zones.csv", "w") as file:
        file.write(made_up.as_csv(rows))
    report = run("zones.csv", "--zones", "zone", "--shuffles", "99999")
    lines = [" ".join(line.split()) for line in report.splitlines()]

    def grouped(rows, column):
        if column == 0:
            return [normalized(row[-1]) for row in rows]
        return [grouped(list(own), column - 1) for _, own in itertools.groupby(rows, lambda row: row[column])]

    zones = grouped(rows, 3)
    for at, zone in enumerate(zones):
        squares = [gap(a, b) ** 2 for a, b in itertools.combinations(zone, 2)]
        sizes = f"{len(zone)} {sum(map(len, zone))} {sum(len(colony) for own in zone for colony in own)}"
        assert f"Z{at} {sizes} {(sum(squares) / len(squares)) ** 0.5:.4f}" in lines, report

    overall = chance(welch_of_all, *zones)
    assert f"(p = {shown(overall)}, all " in report, (overall, report)
    pairs = list(itertools.combinations(range(len(zones)), 2))
    p = overall
    for rank, (own, a, b) in enumerate(sorted((chance(welch, zones[a], zones[b]), a, b) for a, b in pairs)):
        p = max(p, min(own * (len(pairs) - rank), 1))
        start = f"Z{a} Z{b} {gap(zones[a], zones[b]):.4f} {shown(p)} "
        verdicts = [line.removeprefix(start) for line in lines if line.startswith(start)]
        assert len(verdicts) == 1 and verdicts[0].startswith("differ") == (20 * p <= 1), (start, report)
        named = [int(word) for word in verdicts[0].replace(",", "").split() if word.isdigit()]
        assert named == (differing(zones[a], zones[b]) if 20 * p <= 1 else []), report


# With few districts, each p of the zones is known exactly, and so are their junctions.
for seed in range(24):
    check_zones([4 + seed % 2, 4 + seed % 3], seed // 2, seed)
check_zones([4, 4, 4], 4, 1)
check_zones([4, 5, 4], 12, 2)
