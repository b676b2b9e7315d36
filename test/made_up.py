"""Made-up markings for the scripts.

Run by itself, it prints examples/uganda.csv, and given "zones" it prints examples/zones.csv. Given
WINGS DISTRICTS COLONIES PIXELS PLACES, it prints a survey of that size.
"""
import cmath
import random
import sys

# Laid out roughly as on a honey bee's forewing, in pixels.
WING = [complex(x, y) for x, y in [
    (1010, 335), (945, 340), (880, 195), (815, 290), (850, 480), (700, 180), (600, 115),
    (590, 170), (530, 235), (450, 190), (445, 300), (455, 400), (470, 450), (130, 260),
    (140, 345), (115, 300), (250, 185), (990, 200), (1330, 165),
]]


def junctions(*numbers):
    """Returns a wing that has just these of WING's junctions, which are counted from 1."""
    return [WING[number - 1] for number in numbers]


# With 3 junctions, a shape can only vary in two ways, and false alarms are commonest.
TRIANGLE = junctions(3, 4, 5)
NEARLY_IN_LINE = junctions(6, 10, 17)


def jittered(marks, pixels, rng):
    return [mark + complex(rng.gauss(0, pixels), rng.gauss(0, pixels)) for mark in marks]


def district(name, colonies, wings, rng, shifts=(), marking=2.5, variation=2.5, marks=WING):
    """Returns a row of [wing, colony, district, marks] for each wing.

    Its bees have these `marks`, but for the `shifts`, whose junctions are counted from 1. Colonies
    vary by `variation` pixels, and each wing is marked to `marking` pixels.
    """
    usual = list(marks)
    for junction, shift in shifts:
        usual[junction - 1] += shift
    rows = []
    for colony in range(1, colonies + 1):
        family = jittered(usual, variation, rng)
        for wing in range(1, wings + 1):
            camera = cmath.rect(rng.uniform(0.8, 1.3), rng.uniform(-0.3, 0.3))
            corner = complex(rng.uniform(200, 500), rng.uniform(500, 800))
            marked = [corner + camera * mark for mark in jittered(family, marking, rng)]
            rows.append([str(wing), f"{name}-{colony}", name, marked])
    return rows


def zone(name, districts, colonies, wings, rng, local=1.0, shifts=(), marks=WING, **options):
    """Returns a row of [wing, colony, district, zone, marks] for each wing.

    `districts` are their names. Each varies by `local` pixels, and the options are `district`'s.
    """
    rows = []
    for own in districts:
        offsets = list(enumerate(jittered([0] * len(marks), local, rng), start=1))
        rows += district(own, colonies, wings, rng, offsets + list(shifts), marks=marks, **options)
    return [[*names, name, marked] for *names, marked in rows]


def as_csv(rows, places=0):
    numbers = range(1, len(rows[0][-1]) + 1)
    columns = ["wing", "colony", "district", "zone"][: len(rows[0]) - 1]
    lines = [",".join(columns) + "," + ",".join(f"x{n},y{n}" for n in numbers)]
    for *names, marks in rows:
        lines.append(",".join(names + [f"{m.real:.{places}f},{m.imag:.{places}f}" for m in marks]))
    return "\n".join(lines) + "\n"


def uganda():
    rng = random.Random(1)
    rows = (
        district("Kabale", 9, 4, rng, [(2, -12), (13, 11j)])
        + district("Kalangala", 3, 8, rng)
        + district("Masaka", 8, 4, rng)
        + district("Wakiso", 8, 4, rng)
    )
    swapped, slipped, mirrored = rows[6][3], rows[70][3], rows[101][3]
    swapped[7], swapped[8] = swapped[8], swapped[7]
    slipped[4] += 70 - 40j
    mirrored[:] = [2400 - mark.conjugate() for mark in mirrored]
    return rows


def hills_and_lake():
    rng = random.Random(1)
    return (
        zone("Forest", ["Kibaale", "Masindi"], 3, 2, rng)
        + zone("Hills", ["Kabale", "Kisoro", "Rubanda", "Rukiga"], 6, 2, rng, shifts=[(2, -12), (13, 11j)])
        + zone("Lake", ["Jinja", "Kalangala", "Masaka", "Mukono", "Wakiso"], 4, 2, rng)
    )


def survey(wings, districts, colonies, pixels):
    """Every other district is shifted at three junctions, and 1 wing in 200 has a mistake."""
    rng = random.Random(wings)
    rows = []
    for number in range(districts):
        usual = list(WING)
        for junction in rng.sample(range(len(WING)), 3 * (number % 2)):
            usual[junction] += cmath.rect(pixels * rng.uniform(0.6, 1.4), rng.uniform(0, 7))
        for colony in range(round(colonies * rng.uniform(0.85, 1.15))):
            family = jittered(usual, 2.5, rng)
            for wing in range(round(wings / districts / colonies * rng.uniform(0.7, 1.3))):
                marks = jittered(family, 2.5, rng)
                camera = cmath.rect(rng.uniform(0.7, 1.5), rng.uniform(0, 7))
                corner = complex(rng.uniform(2200, 2600), rng.uniform(2200, 2900))
                marks = [corner + camera * mark for mark in marks]
                if rows and rng.random() < 1 / 200:
                    marks = mistaken(marks, rng.choice(rows)[3], rng)
                rows.append([str(wing + 1), f"D{number}-{colony + 1}", f"District{number}", marks])
    return rows


def mistaken(marks, earlier, rng):
    a, b = rng.sample(range(len(marks)), 2)
    swapped, slipped = list(marks), list(marks)
    swapped[a], swapped[b] = marks[b], marks[a]
    slipped[a] += cmath.rect(rng.uniform(40, 120), rng.uniform(0, 7))
    return rng.choice([swapped, slipped, [5000 - mark.conjugate() for mark in marks], earlier])


if __name__ == "__main__":
    if len(sys.argv) == 1:
        print(as_csv(uganda()), end="")
    elif sys.argv[1:] == ["zones"]:
        print(as_csv(hills_and_lake()), end="")
    else:
        wings, districts, colonies, pixels, places = sys.argv[1:]
        rows = survey(int(wings), int(districts), int(colonies), float(pixels))
        print(as_csv(rows, int(places)), end="")
