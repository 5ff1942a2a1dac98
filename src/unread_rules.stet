// README.md's rules for unread blanks and controls, stated for use in claims. An unread sample has
// no part in them.
//
// Of the code that they judge, they call only Calibration.call, which has its own claims.
import ./calibration { Calibration }
import ./checks { Decision }
import ./dyes { Cells, Dye, RawLevel, Reading, Signal }
import ./legacy { Corrected }
import ./plate { Plate, UnreadBlank, UnreadControl }
import ./regions { Overlap }
import ./rules
import ./unread

// The decision on a plate whose read wells were accepted, and whose blanks have no OVER.
pub spec fn is_decision(
  decision: Decision,
  plate: Plate,
  accepted: Calibration,
  samples: [Corrected],
) -> Bool {
  if has_glow(plate, accepted) {
    any blank in plate.unread_blanks {
      glows(blank, accepted) and decision == :refused(:fault(:blank_glows(blank.well)))
    }
  } else {
    any unread.least_signals(given) returned least {
      given == plate
        and is_decision_on_controls(decision, plate.unread_controls, least, accepted, samples)
    }
  }
}

// `least` has the least signal that each unread control can have had.
spec fn is_decision_on_controls(
  decision: Decision,
  controls: [UnreadControl],
  least: [Signal],
  accepted: Calibration,
  samples: [Corrected],
) -> Bool {
  if least.size != controls.size { return false }
  if has_overlap(controls, least, accepted) {
    decision is :refused(:fault(:controls_overlap(pair)))
      and any at, control in controls { overlaps(pair, control, least[at], accepted) }
  } else if outshine_a_call(least, samples, accepted) {
    decision == :refused(:fault(:most_controls_failed))
  } else {
    decision == :accepted(accepted)
  }
}

pub spec fn has_glow(plate: Plate, accepted: Calibration) -> Bool {
  any blank in plate.unread_blanks { glows(blank, accepted) }
}

spec fn glows(blank: UnreadBlank, accepted: Calibration) -> Bool {
  fam = blank.cells.fam
  hex = blank.cells.hex
  limit = accepted.faint_limit.units
  (fam is :measured(level) and level.units >= accepted.dark.fam.units + limit)
    or (hex is :measured(other) and other.units >= accepted.dark.hex.units + limit)
}

// Whether every two blanks, read or unread, are less than this far apart in each dye that both
// have.
pub spec fn are_blanks_within(limit: Int, plate: Plate) -> Bool {
  blanks = blank_cells(plate)
  every one in blanks {
    every other in blanks {
      is_within(limit, one.fam, other.fam) and is_within(limit, one.hex, other.hex)
    }
  }
}

spec fn blank_cells(plate: Plate) -> [Cells] {
  plate.unread_blanks.map(blank => blank.cells) + plate.blanks.map(blank => Cells {
    fam: :measured(blank.reading.fam),
    hex: :measured(blank.reading.hex),
  })
}

spec fn is_within(limit: Int, one: Dye, other: Dye) -> Bool {
  :measured(high) = one else return true
  :measured(low) = other else return true
  high.units - low.units < limit
}

pub spec fn has_overlap(controls: [UnreadControl], least: [Signal], accepted: Calibration) -> Bool {
  require least.size == controls.size

  any at, control in controls {
    any pair: Overlap { overlaps(pair, control, least[at], accepted) }
  }
}

pub spec fn overlaps(
  pair: Overlap,
  control: UnreadControl,
  least: Signal,
  accepted: Calibration,
) -> Bool {
  spans = accepted.regions.controls
  pair.lower.b_copies + 1 == pair.upper.b_copies
    and rules.brightness(least) >= accepted.faint_limit.units
    and if control.cells.fam is :measured(_) {
      control.genotype == pair.lower and rules.share(least) + 500 > spans.of(pair.upper).low
    } else {
      control.cells.hex is :measured(_)
        and control.genotype == pair.upper
        and spans.of(pair.lower).high + 500 > rules.share(least)
    }
}

pub spec fn outshine_a_call(least: [Signal], samples: [Corrected], accepted: Calibration) -> Bool {
  any signal in least {
    any sample in samples {
      accepted.call(sample.signal) is :called(_)
        and max(signal.fam.units, signal.hex.units) > 16 * rules.brightness(sample.signal)
    }
  }
}

pub spec fn are_least(readings: [Reading], plate: Plate) -> Bool {
  wells = plate.blanks.map(blank => blank.reading)
    + plate.controls.map(control => control.reading)
    + plate.samples.filter_map(sample => sample.reading)

  readings.size == plate.unread_controls.size and every at, control in plate.unread_controls {
    is_least(readings[at].fam, control.cells.fam, wells.map(well => well.fam))
      and is_least(readings[at].hex, control.cells.hex, wells.map(well => well.hex))
  }
}

spec fn is_least(least: RawLevel, dye: Dye, levels: [RawLevel]) -> Bool {
  match dye {
    :measured(level) => least == level
    :over => levels.has(least) and every level in levels { level <= least }
    :empty => every level: RawLevel { least <= level }
  }
}
