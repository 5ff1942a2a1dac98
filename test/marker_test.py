#!/usr/bin/env python3
"""Compares the built program, $PROGRAM, with model.py on plates with several markers.

Pass a number to choose how many plates there are. Each has 96 wells for each of its markers.
"""

import random
import sys

sys.dont_write_bytecode = True

from compare import check_markers_are_independent, check_plates
from generators import generate_marked_plates


def main():
    plate_count = int(sys.argv[1]) if len(sys.argv) > 1 else 120
    wells = generate_marked_plates(plate_count, random.Random(1))
    check_plates(wells)
    check_markers_are_independent(wells)


if __name__ == "__main__":
    main()
