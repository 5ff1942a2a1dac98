#!/usr/bin/env python3
"""Compares every cell that $PROGRAM prints for --seeds with a plain model of README.md.

Pass a number to choose how many seeds there are.
"""

import csv
import random
import sys
from collections import defaultdict

sys.dont_write_bytecode = True

import model_test as model
from model_test import GENOTYPES, LINES, MARKERS, PARENTS, Well

VERDICTS = ["hybrid", "selfed", "off-type", "unproven", "retest"]
SHARES = {"AA": 0.05, "AB": 0.5, "BB": 0.95}


def generate_wells(seed_count, markers, rng):
    """Spreads seeds over plates. Where HEX is weak the methods differ, and P0 has no blanks."""
    hex_gains = {f"P{number}": rng.choice([1, 1, 0.3]) for number in range(20)}
    wells = []

    def add(plate, marker, role, genotype, amount, sample="", parents=("", "")):
        fam = 300 + round(amount * (1 - SHARES[genotype]))
        hex_ = 200 + round(amount * SHARES[genotype] * hex_gains[plate])
        wells.append(Well(plate, f"W{len(wells)}", role, sample, fam, hex_, *parents, marker))

    for plate in hex_gains:
        for marker in markers:
            if plate != "P0":
                add(plate, marker, "blank", "AA", 0)
            for genotype in GENOTYPES:
                add(plate, marker, genotype, genotype, 4000, sample="s1")

    for number in range(seed_count):
        mother, father = rng.choices([*LINES, ""], k=2)
        pollen = rng.choice([father, father, mother, ""])
        for marker in markers:
            copies = [rng.choice(PARENTS[marker].get(name) or "AB") for name in (mother, pollen)]
            for _ in range(rng.choice([0, 1, 1, 2, 3])):
                genotype = rng.choice(["".join(sorted(copies))] * 20 + GENOTYPES)
                plate, amount = rng.choice(list(hex_gains)), rng.choice([4000] * 6 + [0])
                add(plate, marker, "sample", genotype, amount, f"s{number}", (mother, father))

    rng.shuffle(wells)
    return wells


def result(calls):
    genotypes = set(calls) & set(GENOTYPES)
    if not genotypes:
        return "uncalled" if calls else "untested"
    return genotypes.pop() if len(genotypes) == 1 else "conflict"


def mismatches(seed, results):
    """The seed is any of its wells, which gives its parents."""
    return [at for at, call in results.items() if model.contradicts(seed._replace(marker=at), call)]


def verdict(seed, results):
    if "conflict" in results.values() or not set(results.values()) & set(GENOTYPES):
        return "retest"
    found, if_selfed = mismatches(seed, results), mismatches(seed._replace(father=seed.mother), results)
    if any(PARENTS[marker].get(seed.mother) for marker in found) and not if_selfed:
        return "selfed"
    if found:
        return "off-type"
    return "hybrid" if if_selfed else "unproven"


def seed_table(wells, outcomes):
    markers = list(dict.fromkeys(well.marker for well in wells))
    old_calls, new_calls, seeds = defaultdict(list), defaultdict(list), {}
    for well, _, old, new in outcomes:
        old_calls[well.sample, well.marker].append(old)
        new_calls[well.sample, well.marker].append(new)
    for well in wells:
        if well.role == "sample":
            seeds.setdefault(well.sample, well)

    rows = []
    for name, seed in seeds.items():
        old, new = ({at: result(calls[name, at]) for at in markers} for calls in (old_calls, new_calls))
        listed = " ".join(marker or "marker" for marker in mismatches(seed, new)) or "none"
        cross = seed.mother or "?", seed.father or "?"
        rows.append([name, *cross, verdict(seed, new), verdict(seed, old), listed, *new.values()])

    header = ["sample", "mother", "father", "verdict", "old_verdict", "mismatches"]
    return [header + [marker or "marker" for marker in markers], *rows]


def cross_table(seeds):
    crosses = defaultdict(list)
    for _, mother, father, new_verdict, *_ in seeds[1:]:
        crosses[mother, father].append(new_verdict)

    rows = []
    for cross, verdicts in crosses.items():
        settled = [verdict for verdict in verdicts if verdict != "retest"]
        rate = f"{1000 * settled.count('hybrid') // len(settled) / 10:.1f}" if settled else "-"
        rows.append([*cross, len(verdicts), *map(verdicts.count, VERDICTS), rate])
    return [["mother", "father", "seeds", *VERDICTS, "hybrid%"], *rows]


def check_program(wells):
    model.write_files(wells)
    verdicts, outcomes = model.model(wells)
    seeds = seed_table(wells, outcomes)
    warnings = model.refusal_warnings(verdicts) + model.parent_warnings(wells)
    assert {row[3] for row in seeds[1:]} == set(VERDICTS), "the seeds should get every verdict"
    sheet = model.output_with(warnings, "--seeds", "--csv")
    model.check_rows(csv.reader(sheet.splitlines()), seeds)

    tables = {"Crosses": cross_table(seeds), "Seeds": seeds}
    sections = model.output_with(warnings, "--seeds").split("\n\n")
    for printed, title in zip(sections, tables, strict=True):
        assert printed.startswith(f"{title}: {len(tables[title]) - 1}\n"), printed.splitlines()[0]
        model.check_rows(model.cells(printed), tables[title])


def main():
    seed_count = int(sys.argv[1]) if len(sys.argv) > 1 else 10_000
    for markers in MARKERS, [None]:
        check_program(generate_wells(seed_count, markers, random.Random(1)))


if __name__ == "__main__":
    main()
