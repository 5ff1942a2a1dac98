"""The lab's older way of reading a two-dye plate: remove the background, then apply fixed cutoffs.

A reading is a (fam, hex) pair in relative fluorescence units. FAM reports variant A, and HEX
reports variant B.
"""

from statistics import median

MIN_BRIGHTNESS = 1000.0

# Cutoffs on HEX's share of a well's brightness.
AA_MAX = 0.25
AB_MIN = 0.35
AB_MAX = 0.65
BB_MIN = 0.75


def background(blanks):
    """Returns the median of the blanks in each dye, or zero if there are none."""
    if not blanks:
        return 0.0, 0.0
    return median(fam for fam, _ in blanks), median(hex_ for _, hex_ in blanks)


def remove_background(readings, blanks):
    """Subtracts a plate's background from each of its readings, stopping at zero."""
    fam_background, hex_background = background(blanks)
    return [
        (max(fam - fam_background, 0.0), max(hex_ - hex_background, 0.0))
        for fam, hex_ in readings
    ]


def call(fam, hex_):
    """Returns "AA", "AB", "BB" or None for a reading whose background has been removed."""
    brightness = fam + hex_
    if brightness < MIN_BRIGHTNESS:
        return None

    share = hex_ / brightness
    if share <= AA_MAX:
        return "AA"
    if AB_MIN <= share <= AB_MAX:
        return "AB"
    if share >= BB_MIN:
        return "BB"
    return None
