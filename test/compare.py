"""Compares every cell that the program prints, and its warnings, with what they should be."""

import csv
import re
from collections import Counter
from itertools import zip_longest

import model
import seed_model
from lab import GENOTYPES, MARKERS, PARENTS, is_unread
from runner import printed_samples, run, write_files


def output_with(warnings, *options):
    """Returns what the program prints, once standard error is known to have just these lines."""
    result = run(*options)
    for line, warning in zip_longest(result.stderr.splitlines(), warnings):
        assert line == f"seedcalls: {warning}", (options, line, warning)
    return result.stdout


def cells(section):
    """Returns the cells in each row of a table, below its title."""
    return [re.split("  +", row.strip()) for row in section.splitlines()[1:]]


def check_rows(printed, expected):
    for row, expected_row in zip(printed, expected, strict=True):
        assert row == [str(cell) for cell in expected_row], (row, expected_row)


def check_report(wells, decisions, outcomes):
    report = output_with(model.parent_warnings(wells, PARENTS))
    plates, table, scores, changes = report.split("\n\n")
    check_rows(cells(plates), model.plate_rows(wells, decisions))

    counts = Counter((outcome.old, outcome.new) for outcome in outcomes)
    has_unread = any(is_unread(outcome.well) for outcome in outcomes)
    columns = model.NEW_CALLS + ["unread"] if has_unread else model.NEW_CALLS
    rows = {old: [counts[old, new] for new in columns] for old in GENOTYPES + ["uncalled"]}
    rows["total"] = [sum(column) for column in zip(*rows.values())]
    assert all(rows["total"]), "the generated plates should give every kind of new call"
    expected = [[label, *row, sum(row)] for label, row in rows.items()]
    check_rows(cells(table), [columns + ["total"], *expected])

    expected = [["old", "new"]]
    both = [outcome for outcome in outcomes if {outcome.old, outcome.new} <= set(GENOTYPES)]
    for label, scored in ("called", outcomes), ("called by both methods", both):
        methods = [(o.well, o.old) for o in scored], [(o.well, o.new) for o in scored]
        called = [sum(call in GENOTYPES for _, call in calls) for calls in methods]
        wrong = [sum(model.contradicts(well, call) for well, call in calls) for calls in methods]
        expected += [[label, *called], ["and contradict the parents", *wrong]]
    check_rows(cells(scores), expected)

    changed = [o for o in outcomes if o.old != (o.new if o.new in GENOTYPES else "uncalled")]
    assert changes.startswith(f"Changed calls: {len(changed)}\n"), changes.splitlines()[0]
    check_rows(cells(changes), [model.sample_header(outcomes), *map(model.sample_row, changed)])


def check_every_sample(wells, decisions, outcomes):
    header = model.sample_header(outcomes) + ["corrected_fam", "corrected_hex"]
    rows = [[*model.sample_row(o), *map(model.level_text, o.signal)] for o in outcomes]
    warnings = model.refusal_warnings(decisions) + model.parent_warnings(wells, PARENTS)
    sheet = output_with(warnings, "--csv")
    check_rows(csv.reader(sheet.splitlines()), [header, *rows])


def check_plates(wells):
    """Runs the program on the wells, and returns the decisions and outcomes that it agreed with."""
    write_files(wells, PARENTS)
    decisions, outcomes = model.call_plates(wells)
    check_report(wells, decisions, outcomes)
    check_every_sample(wells, decisions, outcomes)
    return decisions, outcomes


def check_seeds(wells):
    write_files(wells, PARENTS)
    decisions, outcomes = model.call_plates(wells)
    seeds = seed_model.seed_table(wells, outcomes)
    warnings = model.refusal_warnings(decisions) + model.parent_warnings(wells, PARENTS)
    verdicts = {row[3] for row in seeds[1:]}
    assert verdicts == set(seed_model.VERDICTS), "the seeds should get every verdict"
    sheet = output_with(warnings, "--seeds", "--csv")
    check_rows(csv.reader(sheet.splitlines()), seeds)

    tables = {"Crosses": seed_model.cross_table(seeds), "Seeds": seeds}
    sections = output_with(warnings, "--seeds").split("\n\n")
    for printed, title in zip(sections, tables, strict=True):
        assert printed.startswith(f"{title}: {len(tables[title]) - 1}\n"), printed.splitlines()[0]
        check_rows(cells(printed), tables[title])


def check_markers_are_independent(wells):
    """Needs no model: a marker's rows are the same when the other markers' wells are removed."""
    together = printed_samples(wells, PARENTS)
    for marker in MARKERS:
        alone = printed_samples([well for well in wells if well.marker == marker], PARENTS)
        assert alone == [row for row in together if row["marker"] == marker], marker
