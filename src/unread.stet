// An unread blank or control is skipped, but what's left of its row can still show that its plate
// is bad. These are the checks for that, on a plate whose other wells were accepted.
import ./calibration { Calibration, Fault }
import ./dyes { Cells, Dye, RawLevel, Reading, Signal }
import ./legacy { Corrected }
import ./plate { Plate, UnreadControl }
import ./regions { Overlap, min_gap }
import ./unread_rules

// Returns why the plate can't be called after all, if there's a reason.
pub fn objection(plate: Plate, accepted: Calibration, samples: [Corrected]) -> Fault? {
  claim if fails { legacy.correct failed _ }
  claim if succeeds {
    if plate.unread_controls.is_empty() or unread_rules.has_glow(plate, accepted) {
      unread_rules.is_objection(result, plate, accepted, samples, [])
    } else {
      any legacy.correct(readings, blanks) returned least {
        unread_rules.are_least(readings, plate)
          and blanks == plate.blanks.map(blank => blank.reading)
          and least.size == plate.unread_controls.size
          and unread_rules.is_objection(result, plate, accepted, samples, least)
      }
    }
  }

  if plate.unread_blanks.first_where(blank => glows(blank.cells, accepted)) is some(blank) {
    return :blank_glows(blank.well)
  }

  if plate.unread_controls.is_empty() { return none }
  least = legacy.correct(least_readings(plate), plate.blanks.map(blank => blank.reading))
  for at, control in plate.unread_controls {
    if overlap(control, least[at].signal, accepted) is some(pair) { return :controls_overlap(pair) }
  }

  // Just the brighter dye counts, since two OVERs may take their levels from different wells.
  brightest = try least.map(control => max(control.signal.fam, control.signal.hex)).max()
  is_outshone = samples.any(sample => {
    accepted.call(sample.signal) is :called(_) and brightest > sample.signal.brightness() * 16
  })

  if is_outshone { :most_controls_failed } else { none }
}

// An empty dye is never below the dark level, since that's the lowest among all the blanks. So it
// can't make up for glow in the other.
fn glows(blank: Cells, accepted: Calibration) -> Bool {
  match (blank.fam, blank.hex) {
    (:over, _) | (_, :over) => true
    (:measured(fam), _) => fam - accepted.dark.fam >= accepted.faint_limit
    (_, :measured(hex)) => hex - accepted.dark.hex >= accepted.faint_limit
    (:empty, :empty) => false
  }
}

// Returns the least that each unread control can have read.
fn least_readings(plate: Plate) -> List<Reading> {
  claim unread_rules.are_least(result, plate)

  readings = plate.blanks.map(blank => blank.reading)
    + plate.controls.map(control => control.reading)
    + plate.samples.filter_map(sample => sample.reading)

  top_fam = readings.map(reading => reading.fam).max() else panic("an accepted plate has wells")
  top_hex = readings.map(reading => reading.hex).max() else panic("an accepted plate has wells")
  plate.unread_controls.map(control => Reading {
    fam: least_level(control.cells.fam, top_fam),
    hex: least_level(control.cells.hex, top_hex),
  })
}

// A dye that was too bright to measure is no dimmer than the brightest that was measured.
fn least_level(dye: Dye, top: RawLevel) -> RawLevel {
  match dye {
    :measured(level) => level
    :over => top
    :empty => -1_000_000_000
  }
}

const neighbors = [Overlap { lower: :aa, upper: :ab }, Overlap { lower: :ab, upper: :bb }]

// If a control's FAM is known, its true share can only be higher than that of its least signal. If
// its HEX is known, it can only be lower.
fn overlap(control: UnreadControl, least: Signal, accepted: Calibration) -> Overlap? {
  claim if result is some(pair) {
    unread_rules.overlaps(pair, control, least, accepted)
  } else {
    every pair: Overlap { not unread_rules.overlaps(pair, control, least, accepted) }
  }

  if least.brightness() < accepted.faint_limit { return none }
  share = least.hex_share()
  spans = accepted.regions.controls
  neighbors.first_where(pair => match (control.cells.fam, control.cells.hex) {
    (:measured(_), _) =>
      control.genotype == pair.lower and spans.of(pair.upper).low - share < min_gap
    (_, :measured(_)) =>
      control.genotype == pair.upper and share - spans.of(pair.lower).high < min_gap
    else => false
  })
}
