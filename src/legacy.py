"""The Python side of legacy.stet. It only converts types, and fixed_cutoffs does the work."""

import fixed_cutoffs
from stet import Answer, Dyes, Genotype

CALLS = {"AA": Genotype.aa, "AB": Genotype.ab, "BB": Genotype.bb, None: None}


def pairs(wells):
    return [(well.fam, well.hex) for well in wells]


def read_wells(readings, blanks):
    corrected = fixed_cutoffs.remove_background(pairs(readings), pairs(blanks))
    return [Answer(Dyes(fam, hex_), CALLS[fixed_cutoffs.call(fam, hex_)]) for fam, hex_ in corrected]
