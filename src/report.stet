// Writes the comparison as a summary, or as a spreadsheet of every sample.
import csv
import ./calibration { Call, Fault }
import ./checks { Decision }
import ./comparison { Method, new_calls, old_calls }
import ./dyes { Rfu, Share, Signal }
import ./genotype { Genotype }
import ./methods { CalledPlate, Outcome }
import ./plate { Marker }
import ./reasons { Refusal }
import ./text_table

pub fn summary(plates: [CalledPlate], markers: [Marker]) -> Text {
  // The table counts every plate's samples, once each.
  claim comparison.tabulate.calls.size == 1
  claim before comparison.tabulate(counted) { counted == plates.flat_map(plate => plate.outcomes) }

  outcomes = plates.flat_map(plate => plate.outcomes)
  parts = [
    plate_list(plates),
    comparison_table(outcomes),
    scores(outcomes),
    changes(plates, markers),
  ]
  parts.join("\n")
}

pub fn every_sample(plates: [CalledPlate], markers: [Marker]) -> Text {
  var sheet = csv.Writer.for_people(',', line_ending: :lf)
  sheet.write_row(sample_header(markers) + ["corrected_fam", "corrected_hex"])
  for plate in plates {
    for outcome in plate.outcomes {
      sheet.write_row(sample_row(plate, outcome) + levels(outcome.signal))
    }
  }

  sheet.take_text()
}

fn levels(signal: Signal?) -> List<Text> {
  if signal is some(known) { [rfu(known.fam), rfu(known.hex)] } else { ["", ""] }
}

fn plate_list(plates: [CalledPlate]) -> Text {
  rows = plates.map(plate => {
    wells = plate.unread_wells
    note = if wells.is_empty() { "" } else { "; unread: {wells.join(" ")}" }
    with_marker([plate.name, describe(plate.decision) + note], plate.marker)
  })

  text_table.titled("Plates, with each region as HEX's share of the brightness", rows)
}

fn describe(decision: Decision) -> Text {
  match decision {
    :refused(refusal) => describe_refusal(refusal)
    :accepted(accepted) => {
      regions = Genotype.all.map(genotype => {
        span = accepted.regions.of(genotype)
        "{genotype.label} {percent(span.low)}-{percent(span.high)}%"
      })

      "{regions.join(", ")}, too faint below {rfu(accepted.faint_limit)}"
    }
  }
}

pub fn describe_refusal(refusal: Refusal) -> Text {
  reason: Text = match refusal {
    :fault(fault) => describe_fault(fault)
    :control_too_bright(well) => "the control in {well} is too bright to read"
    :blank_outshines_controls(well) => "the blank in {well} is brighter than every read control"
  }

  "no new calls: {reason}"
}

fn describe_fault(fault: Fault) -> Text {
  match fault {
    :no_blanks => "it has no blanks"
    :no_controls => "it has no controls"
    :blank_glows(well) => "the blank in {well} glows"
    :no_bright_control(genotype) => "it has no {genotype.label} control that's bright enough"
    :controls_overlap(pair) =>
      "the {pair.lower.label} and {pair.upper.label} controls overlap or are out of order"
    :most_controls_failed => "most of its controls failed"
  }
}

fn comparison_table(outcomes: [Outcome]) -> Text {
  cells = comparison.tabulate(outcomes)

  // The last column is for unread samples, and is left out if there are none.
  has_unread = outcomes.any(outcome => outcome.new_call is :unread)
  width = if has_unread { new_calls.size } else { new_calls.size - 1 }
  headings = new_calls[..width].map(call => new_label(call))
  var rows: List<List<Text>> = [row_of("", headings + ["total"])]
  for at, call in old_calls {
    rows.push(counts_with_total(old_label(call), cells[at][..width]))
  }

  totals = List.filled_by(width, column => cells.sum(row => row[column]))
  rows.push(counts_with_total("total", totals))
  text_table.titled("Old calls (rows) against new calls (columns)", rows, numbers_from: 1)
}

fn counts_with_total(label: Str, counts: [Int]) -> List<Text> {
  row_of(label, counts.map(count => "{count}") + ["{counts.sum()}"])
}

fn scores(outcomes: [Outcome]) -> Text {
  overall = Method.all.map(method => method.score(outcomes))
  called_by_both = comparison.called_by_both(outcomes)
  shared = Method.all.map(method => method.score(called_by_both))
  rows = [
    row_of("", Method.all.map(method => method.label)),
    row_of("called", overall.map(score => "{score.called}")),
    row_of("  and contradict the parents", overall.map(score => "{score.contradictions}")),
    row_of("called by both methods", shared.map(score => "{score.called}")),
    row_of("  and contradict the parents", shared.map(score => "{score.contradictions}")),
  ]

  text_table.titled("Calls against the recorded parents", rows, numbers_from: 1)
}

fn changes(plates: [CalledPlate], markers: [Marker]) -> Text {
  var rows: List<List<Text>> = [sample_header(markers)]
  for plate in plates {
    for outcome in plate.outcomes {
      if outcome.is_changed() { rows.push(sample_row(plate, outcome)) }
    }
  }

  text_table.counted("Changed calls", rows)
}

fn sample_header(markers: [Marker]) -> List<Text> {
  place: List<Text> = if markers is [:unnamed] { ["plate"] } else { ["plate", "marker"] }
  place + ["well", "sample", "old", "new", "parents", "contradicts"]
}

fn sample_row(plate: CalledPlate, outcome: Outcome) -> List<Text> {
  sample = outcome.sample
  parents = "{sample.parents.mother?.label else "?"} x {sample.parents.father?.label else "?"}"
  cells: List<Text> = [
    plate.name,
    sample.well,
    sample.name,
    old_label(outcome.old_call),
    new_label(outcome.new_call),
    parents,
    contradicting_methods(outcome),
  ]

  with_marker(cells, plate.marker)
}

// A marker that has a name comes after the first cell, which is the plate's.
fn with_marker(take cells: List<Text>, marker: Marker) -> List<Text> {
  if marker is :named(name) { cells.insert(1, name) }
  cells
}

fn contradicting_methods(outcome: Outcome) -> Text {
  match Method.all.filter(method => method.contradicts_parents(outcome)) {
    [] => "neither"
    [method] => method.label
    else => "both"
  }
}

fn old_label(call: Genotype?) -> Text { call?.label else "uncalled" }

fn new_label(call: Call) -> Text {
  match call {
    :called(genotype) => genotype.label
    :too_faint => "faint"
    :between_regions => "between"
    :plate_refused => "bad plate"
    :unread => "unread"
  }
}

fn rfu(level: Rfu) -> Text { level.text().without_trailing_zeros() }
fn percent(share: Share) -> Text { "{share / 100}.{(share % 100).zero_pad(2)}" }

fn row_of(label: Str, take cells: List<Text>) -> List<Text> {
  cells.insert(0, label)
  cells
}
