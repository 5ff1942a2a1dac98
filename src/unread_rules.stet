// README.md's rules for unread blanks and controls, stated for use in claims. An unread sample has
// no part in them.
//
// Of the code that they judge, they call only Calibration.call, which has its own claims.
import ./calibration { Calibration, Fault }
import ./dyes { Cells, Dye, RawLevel, Reading, Signal }
import ./legacy { Corrected }
import ./plate { Plate, UnreadBlank, UnreadControl }
import ./regions { Overlap }
import ./rules

// `least` has the least signal that each unread control can have had.
pub spec fn is_objection(
  reason: Fault?,
  plate: Plate,
  accepted: Calibration,
  samples: [Corrected],
  least: [Corrected],
) -> Bool {
  require least.size <= plate.unread_controls.size

  is_dark = not has_glow(plate, accepted)
  are_apart = is_dark and every at, control in least {
    every pair: Overlap {
      not overlaps(pair, plate.unread_controls[at], control.signal, accepted)
    }
  }

  match reason {
    some(:blank_glows(well)) => any blank in plate.unread_blanks {
      blank.well == well and glows(blank, accepted)
    }
    some(:controls_overlap(pair)) => is_dark and any at, control in least {
      overlaps(pair, plate.unread_controls[at], control.signal, accepted)
    }
    some(:most_controls_failed) => are_apart and outshine_a_call(least, samples, accepted)
    some(_) => false
    none => are_apart and not outshine_a_call(least, samples, accepted)
  }
}

pub spec fn has_glow(plate: Plate, accepted: Calibration) -> Bool {
  any blank in plate.unread_blanks { glows(blank, accepted) }
}

spec fn glows(blank: UnreadBlank, accepted: Calibration) -> Bool {
  fam = blank.cells.fam
  hex = blank.cells.hex
  limit = accepted.faint_limit.units
  fam is :over
    or hex is :over
    or (fam is :measured(level) and level.units >= accepted.dark.fam.units + limit)
    or (fam is :empty
      and hex is :measured(other)
      and other.units >= accepted.dark.hex.units + limit)
}

// Whether every two blanks, read or unread, are less than this far apart in each dye that both
// have.
pub spec fn are_blanks_within(limit: Int, plate: Plate) -> Bool {
  blanks = blank_cells(plate)
  every one in blanks {
    every other in blanks {
      is_within(limit, one.fam, other.fam) and is_within(limit, one.hex, other.hex)
    }
  }
}

spec fn blank_cells(plate: Plate) -> [Cells] {
  plate.unread_blanks.map(blank => blank.cells) + plate.blanks.map(blank => Cells {
    fam: :measured(blank.reading.fam),
    hex: :measured(blank.reading.hex),
  })
}

spec fn is_within(limit: Int, one: Dye, other: Dye) -> Bool {
  :measured(high) = one else return true
  :measured(low) = other else return true
  high.units - low.units < limit
}

pub spec fn overlaps(
  pair: Overlap,
  control: UnreadControl,
  least: Signal,
  accepted: Calibration,
) -> Bool {
  spans = accepted.regions.controls
  pair.lower.b_copies + 1 == pair.upper.b_copies
    and rules.brightness(least) >= accepted.faint_limit.units
    and if control.cells.fam is :measured(_) {
      control.genotype == pair.lower and rules.share(least) + 500 > spans.of(pair.upper).low
    } else {
      control.cells.hex is :measured(_)
        and control.genotype == pair.upper
        and spans.of(pair.lower).high + 500 > rules.share(least)
    }
}

spec fn outshine_a_call(least: [Corrected], samples: [Corrected], accepted: Calibration) -> Bool {
  any control in least {
    any sample in samples {
      accepted.call(sample.signal) is :called(_)
        and max(control.signal.fam.units, control.signal.hex.units)
          > 16 * rules.brightness(sample.signal)
    }
  }
}

pub spec fn are_least(readings: [Reading], plate: Plate) -> Bool {
  wells = plate.blanks.map(blank => blank.reading)
    + plate.controls.map(control => control.reading)
    + plate.samples.filter_map(sample => sample.reading)

  readings.size == plate.unread_controls.size and every at, control in plate.unread_controls {
    is_least(readings[at].fam, control.cells.fam, wells.map(well => well.fam))
      and is_least(readings[at].hex, control.cells.hex, wells.map(well => well.hex))
  }
}

spec fn is_least(least: RawLevel, dye: Dye, levels: [RawLevel]) -> Bool {
  match dye {
    :measured(level) => least == level
    :over => levels.has(least) and every level in levels { level <= least }
    :empty => every level: RawLevel { least <= level }
  }
}
