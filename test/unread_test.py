#!/usr/bin/env python3
"""Compares the built program, $PROGRAM, with the models on files that have unread wells.

Pass a number to choose how many plates there are.
"""

import random
import sys

sys.dont_write_bytecode = True

import marker_test
import model_test as model
import seed_test
from model_test import GENOTYPES, MARKERS, is_unread

MISSING = ["", "", " ", "OVER", " over", "oVeR"]


def with_unread(wells, rng):
    """Takes one dye or both from a tenth of the wells."""

    def damaged(well):
        dyes = rng.choice([["fam"], ["hex"], ["fam", "hex"]])
        return well._replace(**{dye: rng.choice(MISSING) for dye in dyes})

    return [damaged(well) if rng.random() < 0.1 else well for well in wells]


def with_bright_controls(wells, rng):
    """Makes some controls that lack HEX far brighter in FAM than the rest of their plate."""
    return [
        well._replace(fam=str(rng.randrange(100_000)))
        if well.role in GENOTYPES and well.hex == "" and rng.random() < 0.5
        else well
        for well in wells
    ]


def check_every_objection_was_made(wells, verdicts):
    """Fails if the generator no longer reaches one of the checks on unread blanks and controls."""
    skipped, _ = model.model([well for well in wells if not is_unread(well)])
    reasons = [verdicts[at] for at, verdict in skipped.items() if verdict != verdicts[at]]
    for words in "glows", "AA and AB", "AB and BB", "failed":
        assert any(words in reason for reason in reasons), words


def check_unread_samples_change_nothing(wells):
    """Needs no model: the other samples' rows are the same when the unread ones are deleted."""
    kept = [well for well in wells if well.role != "sample" or not is_unread(well)]
    before, after = (
        {(row["plate"], row["well"]): row for row in marker_test.printed_samples(some)}
        for some in (wells, kept)
    )
    assert len(after) < len(before)
    assert after == {at: row for at, row in before.items() if row["new"] != "unread"}


def main():
    rng = random.Random(1)
    wells = marker_test.generate_wells(int(sys.argv[1]) if len(sys.argv) > 1 else 300, rng)
    wells = with_bright_controls(with_unread(wells, rng), rng)
    verdicts, _ = model.check_program(wells)
    check_every_objection_was_made(wells, verdicts)
    check_unread_samples_change_nothing(wells)
    marker_test.check_markers_are_independent(wells)
    seed_test.check_program(with_unread(seed_test.generate_wells(2000, MARKERS, rng), rng))


if __name__ == "__main__":
    main()
