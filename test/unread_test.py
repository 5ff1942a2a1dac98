#!/usr/bin/env python3
"""Compares the built program, $PROGRAM, with the models on files that have unread wells.

Pass a number to choose how many plates there are.
"""

import random
import sys

sys.dont_write_bytecode = True

import model
from compare import check_markers_are_independent, check_plates, check_rows, check_seeds
from generators import generate_marked_plates, generate_seeds
from lab import GENOTYPES, MARKERS, PARENTS, Well, is_unread
from runner import printed_samples

MISSING = ["", "", " ", "OVER", " over", "oVeR"]


def with_unread(wells, rng):
    """Takes one dye or both from a tenth of the wells."""

    def damaged(well):
        dyes = rng.choice([["fam"], ["hex"], ["fam", "hex"]])
        return well._replace(**{dye: rng.choice(MISSING) for dye in dyes})

    return [damaged(well) if rng.random() < 0.1 else well for well in wells]


def with_bright_controls(wells, rng):
    """Makes some controls that lack HEX far brighter in FAM than the rest of their plate."""
    return [
        well._replace(fam=str(rng.randrange(100_000)))
        if well.role in GENOTYPES and well.hex == "" and rng.random() < 0.5
        else well
        for well in wells
    ]


def with_bright_blanks(wells, rng):
    """Makes some blanks about as bright as a control, or brighter."""
    return [
        well._replace(fam=str(rng.randrange(10_000)))
        if well.role == "blank" and rng.random() < 0.03
        else well
        for well in wells
    ]


def check_every_objection_was_made(wells, decisions):
    """Fails if the generator no longer reaches one of the checks on unread blanks and controls."""
    skipped, _ = model.call_plates([well for well in wells if not is_unread(well)])
    reasons = [decisions[at] for at, decision in skipped.items() if decision != decisions[at]]
    for words in "glows", "AA and AB", "AB and BB", "failed", "too bright to read":
        assert any(words in reason for reason in reasons), words
    assert any("brighter than every" in decision for decision in decisions.values())


def check_unread_samples_change_nothing(wells):
    """Needs no model: the other samples' rows are the same when the unread ones are deleted."""
    kept = [well for well in wells if well.role != "sample" or not is_unread(well)]
    before, after = (
        {(row["plate"], row["well"]): row for row in printed_samples(some, PARENTS)}
        for some in (wells, kept)
    )
    assert len(after) < len(before)
    assert after == {at: row for at, row in before.items() if row["new"] != "unread"}


def generate_good_plate(name, rng):
    """Makes a plate where no well is over sixteen times as bright as one that can be called."""
    background = rng.randrange(500), rng.randrange(500)
    wells = [("blank", 0, 0), ("AA", 3800, 200), ("AB", 2000, 2000), ("BB", 200, 3800)]
    for _ in range(rng.randrange(1, 8)):
        brightness = rng.choice([1000, 16_000, rng.randint(1000, 16_000)])
        hex_ = rng.choice([0, brightness, rng.randint(0, brightness)])
        wells.append(("sample", brightness - hex_, hex_))
    return [
        Well(name, f"W{at}", role, "", background[0] + fam, background[1] + hex_, "", "")
        for at, (role, fam, hex_) in enumerate(wells)
    ]


def check_saturated_controls_change_nothing(rng):
    """Needs no model: a good plate's rows are the same with a control that only saturates."""
    wells, saturated = [], []
    for name in map(str, range(1000)):
        plate = generate_good_plate(name, rng)
        top_fam, top_hex = max(well.fam for well in plate), max(well.hex for well in plate)
        choices = [(genotype, "OVER", "OVER") for genotype in GENOTYPES]
        choices += [("AA", "OVER", rng.randint(0, top_hex)), ("BB", rng.randint(0, top_fam), "OVER")]
        role, fam, hex_ = rng.choice(choices)
        wells += plate
        saturated.append(Well(name, "H1", role, "", fam, hex_, "", ""))

    without, with_them = (printed_samples(some, PARENTS) for some in (wells, wells + saturated))
    assert all(row["new"] != "bad plate" for row in without)
    check_rows((list(row.values()) for row in with_them), (row.values() for row in without))


def main():
    rng = random.Random(1)
    wells = generate_marked_plates(int(sys.argv[1]) if len(sys.argv) > 1 else 300, rng)
    wells = with_bright_blanks(with_bright_controls(with_unread(wells, rng), rng), rng)
    decisions, _ = check_plates(wells)
    check_every_objection_was_made(wells, decisions)
    check_unread_samples_change_nothing(wells)
    check_markers_are_independent(wells)
    check_seeds(with_unread(generate_seeds(2000, MARKERS, rng), rng))
    check_saturated_controls_change_nothing(rng)


if __name__ == "__main__":
    main()
