#!/usr/bin/env python3
"""Compares the built program, $PROGRAM, with model.py on generated plates.

Pass a number to choose how many 96-well plates have whole readings. Half as many have decimals.
"""

import random
import sys

sys.dont_write_bytecode = True

from compare import check_plates
from generators import generate_plate


def main():
    rng = random.Random(1)
    plate_count = int(sys.argv[1]) if len(sys.argv) > 1 else 1000
    plates = [generate_plate(f"P{number}", 0, rng) for number in range(plate_count)]
    plates += [generate_plate(f"D{n}", 1 + n % 4, rng) for n in range(plate_count // 2)]
    wells = [well for plate in plates for well in plate]
    rng.shuffle(wells)
    check_plates(wells)


if __name__ == "__main__":
    main()
