"""What the lab records, for the models and the tests: its wells and its parent lines."""

from collections import namedtuple

GENOTYPES = ["AA", "AB", "BB"]
LINES = {"Alba": "AA", "F1": "AB", "Bruna": "BB", "Wild": ""}

# The lines' genotypes at each marker. The marker is None in files that have no such column.
PARENTS = {
    None: LINES,
    "snp9": LINES,
    "snp10": {"Alba": "BB", "F1": "AB", "Bruna": "AA"},
    "Rht": {"Alba": "AA", "F1": "AA", "Bruna": "AA", "Wild": "BB"},
    "Lr 34": {"Bruna": "BB", "Wild": "AB", "F1": ""},
}
MARKERS = [marker for marker in PARENTS if marker]

Well = namedtuple("Well", "plate well role sample fam hex mother father marker", defaults=[None])


def is_missing(cell):
    return str(cell).strip().upper() in ("", "OVER")


def is_over(cell):
    return str(cell).strip().upper() == "OVER"


def is_unread(well):
    return is_missing(well.fam) or is_missing(well.hex)
