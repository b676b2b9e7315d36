"""Made-up markings for the scripts. Run by itself, it prints examples/uganda.csv."""
import cmath
import random

# Laid out roughly as on a honey bee's forewing, in pixels.
WING = [complex(x, y) for x, y in [
    (1010, 335), (945, 340), (880, 195), (815, 290), (850, 480), (700, 180), (600, 115),
    (590, 170), (530, 235), (450, 190), (445, 300), (455, 400), (470, 450), (130, 260),
    (140, 345), (115, 300), (250, 185), (990, 200), (1330, 165),
]]


def jittered(marks, pixels, rng):
    return [mark + complex(rng.gauss(0, pixels), rng.gauss(0, pixels)) for mark in marks]


def district(name, colonies, wings, rng, shifts=()):
    """Returns a row of [wing, colony, district, marks] for each wing."""
    usual = list(WING)
    for junction, shift in shifts:
        usual[junction - 1] += shift
    rows = []
    for colony in range(1, colonies + 1):
        family = jittered(usual, 2.5, rng)
        for wing in range(1, wings + 1):
            camera = cmath.rect(rng.uniform(0.8, 1.3), rng.uniform(-0.3, 0.3))
            corner = complex(rng.uniform(200, 500), rng.uniform(500, 800))
            marks = [corner + camera * mark for mark in jittered(family, 2.5, rng)]
            rows.append([str(wing), f"{name}-{colony}", name, marks])
    return rows


def as_csv(rows, places=0):
    numbers = range(1, len(rows[0][3]) + 1)
    lines = ["wing,colony,district," + ",".join(f"x{n},y{n}" for n in numbers)]
    for *names, marks in rows:
        lines.append(",".join(names + [f"{m.real:.{places}f},{m.imag:.{places}f}" for m in marks]))
    return "\n".join(lines) + "\n"


def uganda():
    rng = random.Random(1)
    rows = (
        district("Kabale", 9, 4, rng, [(2, -12), (13, 11j)])
        + district("Kalangala", 3, 8, rng)
        + district("Masaka", 8, 4, rng)
        + district("Wakiso", 8, 4, rng)
    )
    swapped, slipped, mirrored = rows[6][3], rows[70][3], rows[101][3]
    swapped[7], swapped[8] = swapped[8], swapped[7]
    slipped[4] += 70 - 40j
    mirrored[:] = [2400 - mark.conjugate() for mark in mirrored]
    return rows


if __name__ == "__main__":
    print(as_csv(uganda()), end="")
