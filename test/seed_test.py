#!/usr/bin/env python3
"""Compares every cell that $PROGRAM prints for --seeds with seed_model.py.

Pass a number to choose how many seeds there are.
"""

import random
import sys

sys.dont_write_bytecode = True

from compare import check_seeds
from generators import generate_seeds
from lab import MARKERS


def main():
    seed_count = int(sys.argv[1]) if len(sys.argv) > 1 else 10_000
    for markers in MARKERS, [None]:
        check_seeds(generate_seeds(seed_count, markers, random.Random(1)))


if __name__ == "__main__":
    main()
