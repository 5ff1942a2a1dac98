#!/usr/bin/env python3
"""Compares the built program, $PROGRAM, with a plain model of README.md on generated plates.

The model uses exact fractions, and shares no code with the program or the old module.
Pass a number to choose how many 96-well plates there are.
"""

import csv
import os
import random
import subprocess
import sys
from collections import Counter, namedtuple
from fractions import Fraction
from math import floor
from statistics import median, median_high

GENOTYPES = ["AA", "AB", "BB"]
NEW_CALLS = GENOTYPES + ["faint", "between", "bad plate"]
LINES = {"Alba": "AA", "F1": "AB", "Bruna": "BB", "Wild": ""}

Well = namedtuple("Well", "plate well role sample fam hex mother father")


def generate_plate(name, rng):
    """Makes a plate with its own gains and background, and sometimes a fault."""
    gain, hex_gain = rng.choice([20, 900, 4000, 4000]), rng.uniform(0.3, 1.5)
    background, noise = rng.choice([0, 300, 800]), rng.choice([0.01, 0.04, 0.15])
    contamination = rng.choice([0, 0, 0, 0.2, 0.6])
    roles = [role for role in ["blank"] + GENOTYPES for _ in range(rng.choice([0] + [1, 2, 3] * 6))]
    roles += ["sample"] * (96 - len(roles))
    for number, role in enumerate(roles):
        share = {"AA": 0.05, "AB": 0.5, "BB": 0.95}.get(role, rng.random())
        amount = contamination if role == "blank" else rng.choice([1] * 8 + [rng.random(), 0])
        fam = background + gain * (amount * (1 - share) + rng.gauss(0, noise))
        hex_ = background + gain * hex_gain * (amount * share + rng.gauss(0, noise))
        mother, father = rng.choices([*LINES, ""], k=2)
        yield Well(name, f"W{number}", role, f"s{number}", round(fam), round(hex_), mother, father)


def corrected_signals(wells):
    blanks = [well for well in wells if well.role == "blank"]
    fam = median([Fraction(blank.fam) for blank in blanks] or [0])
    hex_ = median([Fraction(blank.hex) for blank in blanks] or [0])
    return {well: (max(well.fam - fam, 0), max(well.hex - hex_, 0)) for well in wells}


def old_call(signal):
    if sum(signal) < 1000:
        return "uncalled"
    percent = Fraction(100 * signal[1], sum(signal))
    for genotype, low, high in [("AA", 0, 25), ("AB", 35, 65), ("BB", 75, 100)]:
        if low <= percent <= high:
            return genotype
    return "uncalled"


def hex_share(signal):
    return floor(Fraction(10000 * signal[1], sum(signal)))


def calibrate(wells, signals):
    """Returns the faint limit and each genotype's control shares, or None for a bad plate."""
    blanks = [well for well in wells if well.role == "blank"]
    controls = [well for well in wells if well.role in GENOTYPES]
    if not blanks or not controls:
        return None

    typical = median_high(sum(signals[well]) for well in controls)
    background = min(blank.fam + blank.hex for blank in blanks)
    limit = max(Fraction(typical, 4), Fraction(background, 10), Fraction(1, 1000))
    bright = [well for well in controls if sum(signals[well]) >= limit]
    dark = min(well.fam for well in blanks + bright) + min(well.hex for well in blanks + bright)
    if any(blank.fam + blank.hex - dark >= limit for blank in blanks):
        return None

    aa, ab, bb = ([hex_share(signals[well]) for well in bright if well.role == g] for g in GENOTYPES)
    if not (aa and ab and bb) or min(ab) - max(aa) < 500 or min(bb) - max(ab) < 500:
        return None
    if {well.role for well in controls if sum(signals[well]) > 4 * typical} == set(GENOTYPES):
        return None
    return limit, [aa, ab, bb]


def new_call(signal, calibration):
    if calibration is None:
        return "bad plate"
    limit, shares = calibration
    if sum(signal) < limit:
        return "faint"

    share = hex_share(signal)
    for lower in (0, 1):
        past_lower, short_of_upper = share - max(shares[lower]), min(shares[lower + 1]) - share
        if 2 * past_lower <= short_of_upper:
            return GENOTYPES[lower]
        if 2 * short_of_upper > past_lower:
            return "between"
    return "BB"


def contradicts(well, call):
    mother, father = (LINES.get(name) or "AB" for name in (well.mother, well.father))
    return call in GENOTYPES and call not in {"".join(sorted(m + f)) for m in mother for f in father}


def model(plates):
    calls = {}
    for wells in plates:
        signals = corrected_signals(wells)
        calibration = calibrate(wells, signals)
        for well in wells:
            if well.role == "sample":
                calls[well] = old_call(signals[well]), new_call(signals[well], calibration)
    return calls


def run(*options):
    command = [os.environ["PROGRAM"], *options, "wells.csv", "parents.csv"]
    return subprocess.run(command, check=True, stdout=subprocess.PIPE, text=True).stdout


def numbers(section):
    """Returns the numbers in each row of a table, below its title and its header."""
    return [[int(word) for word in row.split() if word.isdigit()] for row in section.splitlines()[2:]]


def check_report(calls):
    _, table, scores, changes = run().split("\n\n")
    counts = Counter(calls.values())
    rows = [[counts[old, new] for new in NEW_CALLS] for old in GENOTYPES + ["uncalled"]]
    rows.append([sum(column) for column in zip(*rows)])
    assert all(rows[-1]), "the generated plates should give every kind of new call"
    assert numbers(table) == [row + [sum(row)] for row in rows], table

    expected = []
    for wells in calls, [well for well in calls if set(calls[well]) <= set(GENOTYPES)]:
        expected.append([sum(calls[well][m] in GENOTYPES for well in wells) for m in (0, 1)])
        expected.append([sum(contradicts(well, calls[well][m]) for well in wells) for m in (0, 1)])
    assert numbers(scores) == expected, scores

    changed = [
        [well.plate, well.well]
        for well, (old, new) in calls.items()
        if old != (new if new in GENOTYPES else "uncalled")
    ]
    title, _, *listed = changes.splitlines()
    assert title == f"Changed calls: {len(changed)}", title
    assert sorted(row.split()[:2] for row in listed) == sorted(changed)


def check_every_sample(calls):
    rows = list(csv.DictReader(run("--csv").splitlines()))
    by_well = {(row["plate"], row["well"]): row for row in rows}
    assert len(rows) == len(calls)
    for well, (old, new) in calls.items():
        row = by_well[well.plate, well.well]
        blamed = ["neither", "old", "new", "both"][contradicts(well, old) + 2 * contradicts(well, new)]
        assert (row["old"], row["new"], row["contradicts"]) == (old, new, blamed), (well, row)


def write_csv(name, header, rows):
    with open(name, "w", newline="") as file:
        csv.writer(file).writerows([header, *rows])


def main():
    rng = random.Random(1)
    plate_count = int(sys.argv[1]) if len(sys.argv) > 1 else 1000
    plates = [list(generate_plate(f"P{number}", rng)) for number in range(plate_count)]
    wells = [well for plate in plates for well in plate]
    rng.shuffle(wells)
    write_csv("wells.csv", Well._fields, wells)
    write_csv("parents.csv", ["line", "genotype"], LINES.items())

    calls = model(plates)
    check_report(calls)
    check_every_sample(calls)


if __name__ == "__main__":
    main()
