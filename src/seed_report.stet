// Writes what --seeds prints, as tables or as a spreadsheet.
import csv
import ./lot { Seed, Tally }
import ./plate { Cross, Marker }
import ./seed { Result, Verdict }
import ./text_table

pub fn tables(seeds: [Seed], markers: [Marker]) -> Text {
  // The table of crosses counts just the seeds that are listed.
  claim lot.tally.calls.size == 1
  claim before lot.tally(counted) { counted == seeds }

  cross_table(seeds) + "\n" + text_table.counted("Seeds", seed_rows(seeds, markers))
}

pub fn sheet(seeds: [Seed], markers: [Marker]) -> Text {
  var writer = csv.Writer.for_people(',', line_ending: :lf)
  for row in seed_rows(seeds, markers) { writer.write_row(row) }
  writer.take_text()
}

fn cross_table(seeds: [Seed]) -> Text {
  var header: List<Text> = ["mother", "father", "seeds"]
  for verdict in Verdict.all { header.push(verdict.label) }
  header.push("hybrid%")

  var rows: List<List<Text>> = [header]
  for cross, counts in lot.tally(seeds) { rows.push(cross_row(cross, counts)) }
  text_table.counted("Crosses", rows, numbers_from: 2)
}

fn cross_row(cross: Cross, counts: Tally) -> List<Text> {
  var cells: List<Text> = [parent_label(cross.mother), parent_label(cross.father), "{counts.sum()}"]
  for count in counts { cells.push("{count}") }
  cells.push(if lot.hybrid_rate(counts) is some(rate) { "{rate / 10}.{rate % 10}" } else { "-" })
  cells
}

fn seed_rows(seeds: [Seed], markers: [Marker]) -> List<List<Text>> {
  header: List<Text> = ["sample", "mother", "father", "verdict", "old_verdict", "mismatches"]
  var rows: List<List<Text>> = [header + markers.map(marker => marker_label(marker))]
  for judged in seeds { rows.push(seed_row(judged, markers)) }
  rows
}

fn seed_row(judged: Seed, markers: [Marker]) -> List<Text> {
  var mismatches = List<Text>()
  for at, finding in judged.findings {
    if finding.is_mismatch { mismatches.push(marker_label(markers[at])) }
  }

  cells: List<Text> = [
    judged.name,
    parent_label(judged.cross.mother),
    parent_label(judged.cross.father),
    judged.verdict.label,
    judged.old_verdict.label,
    if mismatches.is_empty() { "none" } else { mismatches.join(" ") },
  ]

  cells + judged.findings.map(finding => result_label(finding.result))
}

fn marker_label(marker: Marker) -> Text {
  if marker is :named(name) { name } else { "marker" }
}

fn parent_label(name: Str) -> Text {
  if name.is_empty() { "?" } else { name }
}

fn result_label(result: Result) -> Text {
  match result {
    :agreed(genotype) => genotype.label
    :conflict => "conflict"
    :uncalled => "uncalled"
    :untested => "untested"
  }
}
