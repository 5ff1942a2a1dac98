#!/usr/bin/env python3
"""Tests the old Python module by itself."""

import sys
import unittest
from pathlib import Path

sys.dont_write_bytecode = True
sys.path.insert(0, str(Path(__file__).resolve().parent.parent / "legacy"))

from fixed_cutoffs import call, remove_background


class Background(unittest.TestCase):
    def test_the_median_blank_is_subtracted_in_each_dye(self):
        blanks = [(100, 900), (110, 200), (5000, 210)]
        self.assertEqual(remove_background([(1110, 710)], blanks), [(1000, 500)])

    def test_two_blanks_are_averaged(self):
        self.assertEqual(remove_background([(200, 300)], [(100, 200), (101, 220)]), [(99.5, 90)])

    def test_a_signal_stops_at_zero(self):
        self.assertEqual(remove_background([(50, 300)], [(100, 200)]), [(0, 100)])

    def test_nothing_is_subtracted_without_blanks(self):
        self.assertEqual(remove_background([(50, 300)], []), [(50, 300)])


class Cutoffs(unittest.TestCase):
    def test_each_side_of_each_cutoff(self):
        expected = {
            0: "AA", 250: "AA", 251: None, 349: None, 350: "AB",
            650: "AB", 651: None, 749: None, 750: "BB", 1000: "BB",
        }
        self.assertEqual({hex_: call(1000 - hex_, hex_) for hex_ in expected}, expected)

    def test_a_faint_well_is_not_called(self):
        self.assertIsNone(call(999.9, 0))
        self.assertIsNone(call(0, 0))


if __name__ == "__main__":
    unittest.main()
