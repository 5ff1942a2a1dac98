#!/usr/bin/env python3
"""Compares the built program, $PROGRAM, with model_test.py's model on plates with several markers.

Pass a number to choose how many plates there are. Each has 96 wells for each of its markers.
"""

import csv
import random
import sys

sys.dont_write_bytecode = True

import model_test as model
from model_test import MARKERS


def generate_wells(plate_count, rng):
    """Gives each marker on a plate its own gains, background and faults."""
    wells = [
        well._replace(well=f"{marker}/{well.well}", marker=marker)
        for number in range(plate_count)
        for marker in rng.sample(MARKERS, rng.randint(1, len(MARKERS)))
        for well in model.generate_plate(f"P{number}", number % 3, rng)
    ]
    rng.shuffle(wells)
    return wells


def printed_samples(wells):
    model.write_files(wells)
    return list(csv.DictReader(model.run("--csv").stdout.splitlines()))


def check_markers_are_independent(wells):
    """Needs no model: a marker's rows are the same when the other markers' wells are removed."""
    together = printed_samples(wells)
    for marker in MARKERS:
        alone = printed_samples([well for well in wells if well.marker == marker])
        assert alone == [row for row in together if row["marker"] == marker], marker


def main():
    wells = generate_wells(int(sys.argv[1]) if len(sys.argv) > 1 else 120, random.Random(1))
    model.check_program(wells)
    check_markers_are_independent(wells)


if __name__ == "__main__":
    main()
