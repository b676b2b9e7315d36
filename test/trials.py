"""Runs the built program on many made-up studies, and counts what it says."""
import multiprocessing
import os
import random
import subprocess
from collections import namedtuple

import made_up

# The numbers of studies in which the sites were said to differ as a whole, in which two that are alike
# were, and in which two that have different shifts were.
Counts = namedtuple("Counts", "whole alike_pair unlike_pair")


def site(colonies, wings, **options):
    """A district to sample. The options are those of `made_up.district`."""
    return {"colonies": colonies, "wings": wings, **options}


def zone(districts, colonies, wings, **options):
    """A zone to sample, in place of a district. The options are those of `made_up.zone`."""
    return {"districts": districts, **site(colonies, wings, **options)}


def scattered_site(colonies, times=1, **options):
    """A district with one wing per colony, which scatter so many times as much as is usual."""
    return site(colonies, 1, marking=2.5 * times, variation=2.5 * times, **options)


def scattered_zone(districts, times=1, **options):
    """A zone with one wing per district, which scatter so many times as much as is usual."""
    return zone(districts, 1, 1, local=times, marking=2.5 * times, variation=2.5 * times, **options)


def sample(name, rng, districts=None, **own):
    if districts is None:
        return made_up.district(name, rng=rng, **own)
    return made_up.zone(name, [f"{name}.{at}" for at in range(districts)], rng=rng, **own)


def report_on(seed, sites, shuffles, options, marks):
    """For zones, returns just their part of the report."""
    rng = random.Random(seed)
    rows = [row for at, own in enumerate(sites) for row in sample(f"D{at}", rng, marks=marks, **own)]
    zones = ["--zones", "zone"] if "districts" in sites[0] else []
    name = f"{os.getpid()}.csv"
    with open(name, "w") as file:
        file.write(made_up.as_csv(rows))
    command = [os.environ["PROGRAM"], name, "--shuffles", str(shuffles), *zones, *options]
    report = subprocess.check_output(command, text=True, env={**os.environ, "STET_CORES": "1"})
    return report.split("Distance between its districts")[-1]


def count_differing(sites, studies, shuffles, options=(), marks=made_up.WING):
    """Returns the Counts for so many studies of these sites, whose wings have these marks."""
    with multiprocessing.get_context("fork").Pool(4) as pool:
        reports = pool.starmap(report_on, [(seed, sites, shuffles, options, marks) for seed in range(studies)])
    shifts = {f"D{at}": own.get("shifts") for at, own in enumerate(sites)}
    whole = alike_pair = unlike_pair = 0
    for report in reports:
        pairs = [line.split()[:2] for line in report.splitlines() if "  differ" in line]
        whole += "differ by more than chance" in report
        alike_pair += any(shifts[first] == shifts[second] for first, second in pairs)
        unlike_pair += any(shifts[first] != shifts[second] for first, second in pairs)
    return Counts(whole, alike_pair, unlike_pair)


def check_differing(sites, studies, least, most, shuffles, marks=made_up.WING):
    """Expects the sites to differ as a whole in `least` to `most` studies, and alike pairs in no more."""
    counts = count_differing(sites, studies, shuffles, marks=marks)
    assert least <= counts.whole <= most and counts.alike_pair <= counts.whole, (counts, studies, sites)
