"""Runs the built program on many made-up studies, and counts what it says."""
import multiprocessing
import os
import random
import subprocess

import made_up


def site(colonies, wings, **options):
    """A district to sample. The options are those of `made_up.district`."""
    return {"colonies": colonies, "wings": wings, **options}


def zone(districts, colonies, wings, **options):
    """A zone to sample, in place of a district. The options are those of `made_up.zone`."""
    return {"districts": districts, **site(colonies, wings, **options)}


def sample(name, rng, districts=None, **own):
    if districts is None:
        return made_up.district(name, rng=rng, **own)
    return made_up.zone(name, [f"{name}.{at}" for at in range(districts)], rng=rng, **own)


def report_on(seed, sites, shuffles, options, marks):
    """For zones, returns just their part of the report."""
    rng = random.Random(seed)
    rows = [row for at, own in enumerate(sites) for row in sample(f"D{at}", rng, marks=marks, **own)]
    zones = ["--zones", "zone"] if "districts" in sites[0] else []
    name = f"{os.getpid()}.csv"
    with open(name, "w") as file:
        file.write(made_up.as_csv(rows))
    command = [os.environ["PROGRAM"], name, "--shuffles", str(shuffles), *zones, *options]
    report = subprocess.check_output(command, text=True, env={**os.environ, "STET_CORES": "1"})
    return report.split("Distance between its districts")[-1]


def count_differing(sites, studies, shuffles, options=(), marks=made_up.WING):
    """Returns in how many studies the sites differ as a whole, and in how many two alike ones do."""
    with multiprocessing.get_context("fork").Pool(4) as pool:
        reports = pool.starmap(report_on, [(seed, sites, shuffles, options, marks) for seed in range(studies)])
    shifts = {f"D{at}": own.get("shifts") for at, own in enumerate(sites)}

    def has_false_alarm(report):
        pairs = [line.split()[:2] for line in report.splitlines() if "  differ" in line]
        return any(shifts[first] == shifts[second] for first, second in pairs)

    return sum("differ by more than chance" in report for report in reports), sum(map(has_false_alarm, reports))
