"""A plain model of README.md's two methods, and of the rows and warnings that report them.

It shares no code with the program or the old module.
"""

from collections import namedtuple
from decimal import Decimal
from fractions import Fraction
from itertools import product
from math import ceil
from statistics import median, median_high

from lab import GENOTYPES, PARENTS, is_missing, is_over, is_unread

NEW_CALLS = GENOTYPES + ["faint", "between", "bad plate"]
SAMPLE_HEADER = ["well", "sample", "old", "new", "parents", "contradicts"]

Calibration = namedtuple("Calibration", "limit shares")
Outcome = namedtuple("Outcome", "well signal old new")


def thousandths(text):
    """Rounds a level as it's written, with a tie going to the even side."""
    return round(Decimal(text) * 1000)


def raw(well):
    return thousandths(well.fam), thousandths(well.hex)


def corrected(wells, number):
    """Returns each well's signal in whole units, as a float or a Fraction."""
    readings = [[number(level) / 1000 for level in raw(well)] for well in wells]
    blanks = [reading for well, reading in zip(wells, readings) if well.role == "blank"]
    background = [median([blank[dye] for blank in blanks] or [0]) for dye in (0, 1)]
    return [[max(reading[dye] - background[dye], 0) for dye in (0, 1)] for reading in readings]


def old_call(signal, number):
    if sum(signal) < 1000:
        return "uncalled"
    share = signal[1] / sum(signal)
    for genotype, low, high in [("AA", 0, 25), ("AB", 35, 65), ("BB", 75, 100)]:
        if number(low) / 100 <= share <= number(high) / 100:
            return genotype
    return "uncalled"


def old_method(wells):
    """Returns each well's signal in thousandths, and its old call.

    The old module works in floats, so they decide a tie. Anything else has to be the exact answer.
    """
    signals, calls = {}, {}
    for well, floats, exact in zip(wells, corrected(wells, float), corrected(wells, Fraction)):
        signals[well] = [thousandths(repr(level)) for level in floats]
        calls[well] = old_call(floats, float)
        for rounded, level in zip(signals[well], exact):
            assert 2 * abs(rounded - level * 1000) <= 1, well
        if calls[well] != old_call(exact, Fraction):
            assert sum(exact) == 1000 or 100 * exact[1] / sum(exact) in (25, 35, 65, 75), well
    return signals, calls


def hex_share(signal):
    return 10000 * signal[1] // sum(signal)


def faint_limit(wells, signals):
    typical = median_high(sum(signals[well]) for well in wells if well.role in GENOTYPES)
    background = min(sum(raw(well)) for well in wells if well.role == "blank")
    return ceil(max(Fraction(typical, 4), Fraction(background, 10), 1))


def dark_level(wells, unread, signals, limit):
    blanks = [well for well in wells + unread if well.role == "blank"]
    bright = [well for well in wells if well.role in GENOTYPES and sum(signals[well]) >= limit]
    dyes = zip(*((well.fam, well.hex) for well in blanks + bright))
    return [min(thousandths(cell) for cell in dye if not is_missing(cell)) for dye in dyes]


def calibrate(wells, unread, signals):
    """Returns the faint limit and each genotype's control shares, or why the plate is refused."""
    blanks = [well for well in wells if well.role == "blank"]
    controls = [well for well in wells if well.role in GENOTYPES]
    saturated = [well for well in unread if is_over(well.fam) or is_over(well.hex)]

    def too_bright(genotypes):
        for well in saturated:
            if well.role in genotypes:
                return f"the control in {well.well} is too bright to read"
        for blank in blanks:
            if controls and all(sum(raw(blank)) > sum(raw(control)) for control in controls):
                return f"the blank in {blank.well} is brighter than every read control"
        return None

    for well in saturated:
        if well.role == "blank":
            return f"the blank in {well.well} glows"
    if not blanks:
        return "it has no blanks"
    if not controls:
        return too_bright(GENOTYPES) or "it has no controls"

    limit = faint_limit(wells, signals)
    bright = [well for well in controls if sum(signals[well]) >= limit]
    dark = sum(dark_level(wells, unread, signals, limit))
    for blank in blanks:
        if sum(raw(blank)) - dark >= limit:
            return f"the blank in {blank.well} glows"

    shares = [[hex_share(signals[well]) for well in bright if well.role == g] for g in GENOTYPES]
    for genotype, own in zip(GENOTYPES, shares):
        if not own:
            return too_bright([genotype]) or f"it has no {genotype} control that's bright enough"
    for lower in (0, 1):
        if min(shares[lower + 1]) - max(shares[lower]) < 500:
            pair = " and ".join(GENOTYPES[lower : lower + 2])
            return f"the {pair} controls overlap or are out of order"
    typical = median_high(sum(signals[well]) for well in controls)
    if max(sum(signals[well]) for well in controls) > 4 * typical:
        return "most of its controls failed"
    return Calibration(limit, shares)


def regions(calibration):
    aa, ab, bb = calibration.shares
    lower, upper = (min(ab) - max(aa)) // 3, (min(bb) - max(ab)) // 3
    return [(0, max(aa) + lower), (min(ab) - lower, max(ab) + upper), (min(bb) - upper, 10000)]


def new_call(signal, calibration):
    if isinstance(calibration, str):
        return "bad plate"
    limit, shares = calibration
    if sum(signal) < limit:
        return "faint"

    share = hex_share(signal)
    for lower in (0, 1):
        past_lower, short_of_upper = share - max(shares[lower]), min(shares[lower + 1]) - share
        if 2 * past_lower <= short_of_upper:
            return GENOTYPES[lower]
        if 2 * short_of_upper > past_lower:
            return "between"
    return "BB"


def possible_signals(control, read):
    """Returns an unread control's signal with each missing dye at either end of its range."""
    ends = []
    for dye, cell in enumerate((control.fam, control.hex)):
        top = level_text(max(raw(well)[dye] for well in read))
        ends.append([top if is_over(cell) else "-1e9", "1e12"] if is_missing(cell) else [cell])
    tries = [control._replace(fam=fam, hex=hex_) for fam, hex_ in product(*ends)]
    blanks = [well for well in read if well.role == "blank"]
    signals = corrected(tries + blanks, float)[: len(tries)]
    return [[thousandths(repr(level)) for level in signal] for signal in signals]


def objection(unread, read, signals, calibration):
    """Returns what an accepted plate's unread wells show against it, whatever they really read."""
    limit, shares = calibration
    dark = dark_level(read, unread, signals, limit)
    for blank in (well for well in unread if well.role == "blank"):
        for cell, level in zip((blank.fam, blank.hex), dark):
            if not is_missing(cell) and thousandths(cell) - level >= limit:
                return f"the blank in {blank.well} glows"

    controls = [(w.role, possible_signals(w, read)) for w in unread if w.role in GENOTYPES]
    for (role, possible), lower in product(controls, (0, 1)):
        if all(sum(signal) >= limit for signal in possible):
            own = [hex_share(signal) for signal in possible]
            is_too_high = role == GENOTYPES[lower] and min(shares[lower + 1]) - min(own) < 500
            is_too_low = role == GENOTYPES[lower + 1] and max(own) - max(shares[lower]) < 500
            if is_too_high or is_too_low:
                pair = " and ".join(GENOTYPES[lower : lower + 2])
                return f"the {pair} controls overlap or are out of order"

    for (_, possible), well in product(controls, read):
        if well.role == "sample" and new_call(signals[well], calibration) in GENOTYPES:
            if all(max(signal) > 16 * sum(signals[well]) for signal in possible):
                return "most of its controls failed"
    return None


def contradicts(well, call):
    mother, father = (PARENTS[well.marker].get(name) or "AB" for name in (well.mother, well.father))
    return call in GENOTYPES and call not in {"".join(sorted(m + f)) for m in mother for f in father}


def place(well):
    """Returns the cells that name the plate that a well is called with."""
    return (well.plate, well.marker) if well.marker else (well.plate,)


def call_plates(wells):
    """Returns each plate's decision and each sample's outcome, in their printed order."""
    plates = {}
    for well in wells:
        plates.setdefault(place(well), []).append(well)

    decisions, outcomes = {}, []
    for name, plate in plates.items():
        read = [well for well in plate if not is_unread(well)]
        unread = [well for well in plate if is_unread(well)]
        signals, old_calls = old_method(read)
        decision = calibrate(read, unread, signals)
        if isinstance(decision, Calibration):
            decision = objection(unread, read, signals, decision) or decision
        decisions[name] = decision
        outcomes += [
            Outcome(well, [None, None], "uncalled", "unread")
            if is_unread(well)
            else Outcome(well, signals[well], old_calls[well], new_call(signals[well], decision))
            for well in plate
            if well.role == "sample"
        ]
    return decisions, outcomes


def level_text(level):
    return "" if level is None else f"{Decimal(level) / 1000:f}"


def decision_text(decision):
    if isinstance(decision, str):
        return f"no new calls: {decision}"
    spans = zip(GENOTYPES, regions(decision))
    parts = [f"{genotype} {low / 100:.2f}-{high / 100:.2f}%" for genotype, (low, high) in spans]
    return ", ".join(parts + [f"too faint below {level_text(decision.limit)}"])


def sample_row(outcome):
    well, _, old, new = outcome
    parents = " x ".join(PARENTS[well.marker].get(n) or "?" for n in (well.mother, well.father))
    blamed = ["neither", "old", "new", "both"][contradicts(well, old) + 2 * contradicts(well, new)]
    return [*place(well), well.well, well.sample, old, new, parents, blamed]


def sample_header(outcomes):
    return (["plate", "marker"] if outcomes[0].well.marker else ["plate"]) + SAMPLE_HEADER


def refusal_warnings(decisions):
    return [
        f"plate {', marker '.join(at)}: no new calls: {decision}"
        for at, decision in decisions.items()
        if isinstance(decision, str)
    ]


def parent_warnings(wells, parents):
    samples = [well for well in wells if well.role == "sample"]
    named = dict.fromkeys((name, w.marker) for w in samples for name in (w.mother, w.father) if name)
    return [
        f"{name} isn't listed at marker {marker}, so is unknown there"
        for name, marker in named
        if name not in parents[marker]
    ]


def plate_rows(wells, decisions):
    rows = {at: [*at, decision_text(decision)] for at, decision in decisions.items()}
    for well in filter(is_unread, wells):
        row = rows[place(well)]
        row[-1] += f" {well.well}" if "; unread:" in row[-1] else f"; unread: {well.well}"
    return rows.values()
