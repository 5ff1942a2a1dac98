#!/usr/bin/env python3
"""Compares the built program, $PROGRAM, with model.py on each rule's boundary.

Every plate is made three times: on a boundary, and a step to each side. So is every sample. A step
is a thousandth of a unit, or for a gap between controls, a hundredth of a percent.
Pass a number to choose how many such threes there are for each kind of plate.
"""

import random
import sys
from collections import defaultdict

sys.dont_write_bytecode = True

import model
from compare import check_plates
from lab import GENOTYPES, LINES, Well, is_unread

STEPS = [-1, 0, 1]


def signal_at(share, brightness, step=0):
    """Returns the signal with the least HEX that has this share, or one that's a step from it."""
    hex_ = min(max(-(-share * brightness // 10000) + step, 0), brightness)
    return brightness - hex_, hex_


class Plate:
    """A plate with three like blanks, so that a fourth can't move its background."""

    def __init__(self, name, rng):
        self.name, self.rng, self.wells = name, rng, []
        self.brightness = rng.choice([3, 40_000, 900_000, 4_000_000, 10**11]) + rng.randrange(4)
        level = rng.choice([0, -50_000, 300_000, self.brightness * 2])
        self.background = level + rng.randrange(10), level + rng.randrange(10)
        for _ in range(3):
            self.add("blank", (0, 0))

    def add(self, role, signal, sample=""):
        levels = [model.level_text(sum(parts)) for parts in zip(self.background, signal)]
        parents = self.rng.choices([*LINES, ""], k=2)
        self.wells.append(Well(self.name, f"W{len(self.wells)}", role, sample, *levels, *parents))

    def add_controls(self, gaps=None, genotypes=GENOTYPES):
        """Adds two controls of each genotype, and returns the share in the middle of each pair."""
        gaps = gaps or [self.rng.randrange(600, 3000) for _ in range(2)]
        low, middles = self.rng.randrange(800), {}
        for genotype, gap in zip(GENOTYPES, [*gaps, 0]):
            high = low + self.rng.randrange(800)
            middles[genotype] = (low + high) // 2
            if genotype in genotypes:
                self.add(genotype, signal_at(low, self.brightness))
                self.add(genotype, signal_at(high, self.brightness))
            low = high + gap
        return middles

    def read(self):
        return [well for well in self.wells if not is_unread(well)]

    def signals(self):
        return model.old_method(self.read())[0]

    def faint_limit(self):
        return model.faint_limit(self.read(), self.signals())

    def add_samples(self):
        """Adds three samples on each boundary, which are named after it."""
        [decision] = model.call_plates(self.wells)[0].values()
        for step in STEPS:
            self.add("sample", (1_000_000 + step, 0), "old limit")
            for cutoff in 2500, 3500, 6500, 7500:
                self.add("sample", signal_at(cutoff, 2_000_000, step), f"old {cutoff}")
            if isinstance(decision, str):
                continue

            self.add("sample", signal_at(self.rng.randrange(10001), decision.limit + step), "limit")
            (_, aa_high), (ab_low, ab_high), (bb_low, _) = model.regions(decision)
            for number, share in enumerate([aa_high + 1, ab_low, ab_high + 1, bb_low]):
                self.add("sample", signal_at(share, self.brightness, step), f"edge {number}")


def lower_gap(plate, step):
    plate.add_controls(gaps=[500 + step, 2000])


def upper_gap(plate, step):
    plate.add_controls(gaps=[2000, 500 + step])


def one_blank_glows(plate, step):
    plate.add_controls()
    plate.add("blank", signal_at(plate.rng.randrange(10001), plate.faint_limit() + step))


def blanks_glow_alike(plate, step):
    """Only the dye that a control lacks shows how far the blanks are above the background."""
    plate.add_controls()
    fam, hex_ = signal_at(plate.rng.randrange(10001), plate.faint_limit() + step)
    plate.add("AA", (plate.brightness, -hex_))
    plate.add("BB", (-fam, plate.brightness))


def half_read_blank_is_dark(plate, step):
    plate.add_controls()
    depth = plate.faint_limit() + step
    plate.add("blank", (-depth, -depth))
    plate.wells[-1] = plate.wells[-1]._replace(**{plate.rng.choice(["fam", "hex"]): ""})


def only_control_is_dim(plate, step):
    genotype = plate.rng.choice(GENOTYPES)
    shares = plate.add_controls(genotypes=set(GENOTYPES) - {genotype})
    plate.add(genotype, signal_at(shares[genotype], plate.faint_limit() + step))


def stray_control_is_dim(plate, step):
    shares = plate.add_controls()
    plate.add("BB", signal_at(shares["AA"], plate.faint_limit() + step))


def most_controls_are_weak(plate, step):
    weak = plate.brightness
    plate.brightness = 4 * weak + step
    plate.add_controls()
    for _ in range(7):
        plate.add("AA", (weak, 0))


def one_control_outshines(plate, step):
    shares = plate.add_controls()
    genotype = plate.rng.choice(GENOTYPES)
    plate.add(genotype, signal_at(shares[genotype], 4 * plate.brightness + step))


def half_the_controls_are_dead(plate, step):
    """Here a step is one more dead control."""
    plate.add_controls()
    for _ in range(6 + step):
        plate.add("AB", (0, 0))


KINDS = [
    lower_gap,
    upper_gap,
    one_blank_glows,
    blanks_glow_alike,
    half_read_blank_is_dark,
    only_control_is_dim,
    stray_control_is_dim,
    most_controls_are_weak,
    one_control_outshines,
    half_the_controls_are_dead,
]


def check_boundaries_were_crossed(decisions, outcomes):
    """Fails if the generators drift off a boundary, so that a step no longer changes the answer."""
    answers = defaultdict(set)
    for (name,), decision in decisions.items():
        kind, seed, _ = name.split("/")
        answers[kind, seed].add(isinstance(decision, str))
    for well, _, old, new in outcomes:
        answers[well.sample, well.plate].add(old if well.sample.startswith("old") else new)

    crossed = defaultdict(list)
    for (boundary, _), different in answers.items():
        crossed[boundary].append(len(different) > 1)
    for boundary, tries in crossed.items():
        assert 2 * sum(tries) > len(tries), f"most tries should cross the boundary: {boundary}"


def main():
    wells = []
    for kind in KINDS:
        for seed in range(int(sys.argv[1]) if len(sys.argv) > 1 else 60):
            for step in STEPS:
                plate = Plate(f"{kind.__name__}/{seed}/{step}", random.Random(seed))
                kind(plate, step)
                plate.add_samples()
                wells += plate.wells
    random.Random(1).shuffle(wells)
    check_boundaries_were_crossed(*check_plates(wells))


if __name__ == "__main__":
    main()
