#!/usr/bin/env python3
"""Checks that $PROGRAM names every row that it needs and the file of parents lacks, in each output.

Pass a number to choose how many wells there are.
"""

import random
import sys

sys.dont_write_bytecode = True

import model
from compare import output_with
from lab import GENOTYPES, Well
from runner import write_files

LINES = [f"line {number}" for number in range(60)]
MARKERS = [f"M{number}" for number in range(40)]


def generate_wells(count, rng):
    """Mixes the plates' rows. Blanks and controls name parents too, which have to be ignored."""
    for number in range(count):
        role = rng.choice(["sample"] * 4 + ["blank"] + GENOTYPES)
        fam = rng.choice([300, 2300, 4100, "", "OVER"])
        parents = rng.choices(LINES + [""] * 10, k=2)
        plate, marker = f"P{rng.randrange(3)}", rng.choice(MARKERS)
        yield Well(plate, f"W{number}", role, f"s{number}", fam, 400, *parents, marker)


def generate_parents(rng):
    """Leaves out or misspells about half of the rows."""
    parents = {}
    for marker in MARKERS:
        for line in LINES:
            slip = rng.choice([(marker.lower(), line), (marker, line.upper()), None])
            if row := rng.choice([(marker, line), slip]):
                parents.setdefault(row[0], {})[row[1]] = rng.choice(GENOTYPES + [""])
    return parents


def main():
    rng = random.Random(1)
    wells = list(generate_wells(int(sys.argv[1]) if len(sys.argv) > 1 else 4000, rng))
    parents = generate_parents(rng)
    write_files(wells, parents)

    refusals = model.refusal_warnings(model.call_plates(wells)[0])
    unlisted = model.parent_warnings(wells, parents)
    assert refusals and unlisted, "the files should give both kinds of warning"
    output_with(unlisted)
    for options in ["--csv"], ["--seeds"], ["--seeds", "--csv"]:
        output_with(refusals + unlisted, *options)


if __name__ == "__main__":
    main()
