"""Writes the two files in the current folder, and runs the built program, $PROGRAM, on them."""

import csv
import os
import subprocess

from lab import Well


def write_csv(name, header, rows):
    with open(name, "w", newline="") as file:
        csv.writer(file).writerows([header, *rows])


def write_files(wells, parents):
    """`parents` has the lines' genotypes at each marker, as lab.PARENTS does."""
    if wells[0].marker:
        write_csv("wells.csv", Well._fields, wells)
        markers = sorted(marker for marker in parents if marker)
        rows = [(marker, *line) for marker in markers for line in parents[marker].items()]
        write_csv("parents.csv", ["marker", "line", "genotype"], rows)
    else:
        write_csv("wells.csv", Well._fields[:-1], [well[:-1] for well in wells])
        write_csv("parents.csv", ["line", "genotype"], parents[None].items())


def run(*options):
    command = [os.environ["PROGRAM"], *options, "wells.csv", "parents.csv"]
    result = subprocess.run(command, capture_output=True, text=True)
    assert result.returncode == 0, (result.returncode, result.stderr)
    return result


def printed_samples(wells, parents):
    write_files(wells, parents)
    return list(csv.DictReader(run("--csv").stdout.splitlines()))
