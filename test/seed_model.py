"""A plain model of README.md's rules for seeds and crosses, which takes its calls from model.py."""

from collections import defaultdict

import model
from lab import GENOTYPES, PARENTS

VERDICTS = ["hybrid", "selfed", "off-type", "unproven", "retest"]


def result(calls):
    genotypes = set(calls) & set(GENOTYPES)
    if not genotypes:
        return "uncalled" if calls else "untested"
    return genotypes.pop() if len(genotypes) == 1 else "conflict"


def mismatches(seed, results):
    """The seed is any of its wells, which gives its parents."""
    return [at for at, call in results.items() if model.contradicts(seed._replace(marker=at), call)]


def verdict(seed, results):
    if "conflict" in results.values() or not set(results.values()) & set(GENOTYPES):
        return "retest"
    found, if_selfed = mismatches(seed, results), mismatches(seed._replace(father=seed.mother), results)
    if any(PARENTS[marker].get(seed.mother) for marker in found) and not if_selfed:
        return "selfed"
    if found:
        return "off-type"
    return "hybrid" if if_selfed else "unproven"


def seed_table(wells, outcomes):
    markers = list(dict.fromkeys(well.marker for well in wells))
    old_calls, new_calls, seeds = defaultdict(list), defaultdict(list), {}
    for well, _, old, new in outcomes:
        old_calls[well.sample, well.marker].append(old)
        new_calls[well.sample, well.marker].append(new)
    for well in wells:
        if well.role == "sample":
            seeds.setdefault(well.sample, well)

    rows = []
    for name, seed in seeds.items():
        old, new = ({at: result(calls[name, at]) for at in markers} for calls in (old_calls, new_calls))
        listed = " ".join(marker or "marker" for marker in mismatches(seed, new)) or "none"
        cross = seed.mother or "?", seed.father or "?"
        rows.append([name, *cross, verdict(seed, new), verdict(seed, old), listed, *new.values()])

    header = ["sample", "mother", "father", "verdict", "old_verdict", "mismatches"]
    return [header + [marker or "marker" for marker in markers], *rows]


def cross_table(seeds):
    crosses = defaultdict(list)
    for _, mother, father, new_verdict, *_ in seeds[1:]:
        crosses[mother, father].append(new_verdict)

    rows = []
    for cross, verdicts in crosses.items():
        settled = [verdict for verdict in verdicts if verdict != "retest"]
        rate = f"{1000 * settled.count('hybrid') // len(settled) / 10:.1f}" if settled else "-"
        rows.append([*cross, len(verdicts), *map(verdicts.count, VERDICTS), rate])
    return [["mother", "father", "seeds", *VERDICTS, "hybrid%"], *rows]
