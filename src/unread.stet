// An unread blank or control is skipped, but what's left of its row can still show that its plate
// is bad. These are the checks for that, which checks.decide makes once the read wells have passed.
import ./calibration { Calibration }
import ./dyes { Dye, RawLevel, Reading, Signal, min_raw_level }
import ./legacy { Corrected }
import ./plate { Plate, UnreadBlank, UnreadControl }
import ./regions { Overlap, min_gap }
import ./unread_rules

// A read blank glows if its two dyes together are a faint limit above the dark level. An unread one
// has at most one measured dye, and glows if that's so far above on its own. The missing dye can't
// make up for it: had it been measured, it would have counted toward the dark level, and so
// couldn't be below that.
pub fn glows(blank: UnreadBlank, accepted: Calibration) -> Bool {
  match (blank.cells.fam, blank.cells.hex) {
    (:measured(fam), _) => fam - accepted.dark.fam >= accepted.faint_limit
    (_, :measured(hex)) => hex - accepted.dark.hex >= accepted.faint_limit
    else => false
  }
}

// Returns the least signal that each unread control can have had.
pub fn least_signals(plate: Plate) -> List<Signal> {
  require not plate.blanks.is_empty()
  claim if fails { legacy.correct failed _ }
  claim if succeeds { result.size == plate.unread_controls.size }
  claim if succeeds and not plate.unread_controls.is_empty() {
    any legacy.correct(readings, blanks) returned answers {
      unread_rules.are_least(readings, plate)
        and blanks == plate.blanks.map(blank => blank.reading)
        and result == answers.map(answer => answer.signal)
    }
  }

  if plate.unread_controls.is_empty() { return [] }
  blanks = plate.blanks.map(blank => blank.reading)
  legacy.correct(least_readings(plate), blanks).map(answer => answer.signal)
}

// Returns the least that each unread control can have read.
fn least_readings(plate: Plate) -> List<Reading> {
  claim unread_rules.are_least(result, plate)

  readings = plate.blanks.map(blank => blank.reading)
    + plate.controls.map(control => control.reading)
    + plate.samples.filter_map(sample => sample.reading)

  top_fam = readings.map(reading => reading.fam).max() else panic("there's a blank")
  top_hex = readings.map(reading => reading.hex).max() else panic("there's a blank")
  plate.unread_controls.map(control => Reading {
    fam: least_level(control.cells.fam, top_fam),
    hex: least_level(control.cells.hex, top_hex),
  })
}

// A dye that was too bright to measure is no dimmer than the brightest that was measured. An empty
// one could be anything, so it's the lowest level there is, which any background corrects to zero.
fn least_level(dye: Dye, top: RawLevel) -> RawLevel {
  match dye {
    :measured(level) => level
    :over => top
    :empty => min_raw_level
  }
}

pub fn first_overlap(
  controls: [UnreadControl],
  least: [Signal],
  accepted: Calibration,
) -> Overlap? {
  require least.size == controls.size
  claim if result is some(pair) {
    any at, control in controls { unread_rules.overlaps(pair, control, least[at], accepted) }
  } else {
    not unread_rules.has_overlap(controls, least, accepted)
  }

  for at, control in controls {
    if overlap(control, least[at], accepted) is some(pair) { return pair }
  }

  none
}

const neighbors = [Overlap { lower: :aa, upper: :ab }, Overlap { lower: :ab, upper: :bb }]

// If a control's FAM is known, its true share can only be higher than that of its least signal. If
// its HEX is known, it can only be lower.
fn overlap(control: UnreadControl, least: Signal, accepted: Calibration) -> Overlap? {
  claim if result is some(pair) {
    unread_rules.overlaps(pair, control, least, accepted)
  } else {
    every pair: Overlap { not unread_rules.overlaps(pair, control, least, accepted) }
  }

  if least.brightness() < accepted.faint_limit { return none }
  share = least.hex_share()
  spans = accepted.regions.controls
  neighbors.first_where(pair => match (control.cells.fam, control.cells.hex) {
    (:measured(_), _) =>
      control.genotype == pair.lower and spans.of(pair.upper).low - share < min_gap
    (_, :measured(_)) =>
      control.genotype == pair.upper and share - spans.of(pair.lower).high < min_gap
    else => false
  })
}

// Whether an unread control is over sixteen times as bright as a sample that would be called. Just
// its brighter dye counts, since two OVERs may take their levels from different wells.
pub fn outshine_a_call(least: [Signal], samples: [Corrected], accepted: Calibration) -> Bool {
  claim result == unread_rules.outshine_a_call(least, samples, accepted)

  brightest = least.map(signal => max(signal.fam, signal.hex)).max() else return false
  samples.any(sample => {
    accepted.call(sample.signal) is :called(_) and brightest > sample.signal.brightness() * 16
  })
}
