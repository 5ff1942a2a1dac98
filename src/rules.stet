// README.md's rules for the new method, stated well by well for use in claims.
//
// They name no faint limit or dark level, and call none of the code that they judge, so a slip
// there can't change them too. Levels are in thousandths of a unit.
import ./calibration { Calibration, CorrectedControl, Fault }
import ./dyes { Dye, RawLevel, Reading, Signal }
import ./genotype { Genotype }
import ./plate { Blank, UnreadBlank }
import ./regions { Span }

pub spec fn brightness(signal: Signal) -> Int { signal.fam.units + signal.hex.units }
pub spec fn raw_sum(reading: Reading) -> Int { reading.fam.units + reading.hex.units }

pub spec fn share(signal: Signal) -> Int {
  if brightness(signal) > 0 { signal.hex.units * 10_000 / brightness(signal) } else { 0 }
}

pub spec fn distance(a: Signal, b: Signal) -> Int { max(share(a) - share(b), share(b) - share(a)) }

// A level is too faint if it's nothing, if it's under a tenth of every blank, or if at least half
// of the controls are more than four times as bright.
pub spec fn is_too_faint(level: Int, blanks: [Blank], controls: [CorrectedControl]) -> Bool {
  level <= 0
    or (every blank in blanks { 10 * level < raw_sum(blank.reading) })
    or 2 * controls.count(control => brightness(control.signal) > 4 * level) >= controls.size
}

pub spec fn bright_controls(blanks: [Blank], controls: [CorrectedControl]) -> [CorrectedControl] {
  controls.filter(control => not is_too_faint(brightness(control.signal), blanks, controls))
}

// The raw readings that a blank is compared with.
pub spec fn references(
  blanks: [Blank],
  bright: [CorrectedControl],
  unread_blanks: [UnreadBlank],
) -> [Reading] {
  blanks.map(blank => blank.reading)
    + bright.map(control => control.reading)
    + unread_blanks.map(blank => Reading {
      fam: at_most(blank.cells.fam),
      hex: at_most(blank.cells.hex),
    })
}

// A dye that wasn't measured could be as high as any, so no blank is above it.
spec fn at_most(dye: Dye) -> RawLevel {
  if dye is :measured(level) { level } else { 1_000_000_000 }
}

pub spec fn is_dark_level(
  dark: Reading,
  blanks: [Blank],
  controls: [CorrectedControl],
  unread_blanks: [UnreadBlank],
) -> Bool {
  wells = references(blanks, bright_controls(blanks, controls), unread_blanks)
  (every well in wells { dark.fam <= well.fam and dark.hex <= well.hex })
    and (any well in wells { well.fam == dark.fam })
    and any well in wells { well.hex == dark.hex }
}

// A blank glows if what it has above one well's FAM and another's HEX would be enough to call.
pub spec fn glows(
  blank: Blank,
  blanks: [Blank],
  controls: [CorrectedControl],
  unread_blanks: [UnreadBlank],
) -> Bool {
  wells = references(blanks, bright_controls(blanks, controls), unread_blanks)
  any one in wells {
    any other in wells {
      not is_too_faint(raw_sum(blank.reading) - one.fam.units - other.hex.units, blanks, controls)
    }
  }
}

pub spec fn has_genotype(controls: [CorrectedControl], genotype: Genotype) -> Bool {
  any control in controls { control.genotype == genotype }
}

pub spec fn are_apart(controls: [CorrectedControl]) -> Bool {
  every lower in controls {
    every upper in controls {
      if lower.genotype.b_copies < upper.genotype.b_copies {
        share(lower.signal) + 500 <= share(upper.signal)
      }
    }
  }
}

pub spec fn outshines_most(control: CorrectedControl, controls: [CorrectedControl]) -> Bool {
  2 * controls.count(other => 4 * brightness(other.signal) < brightness(control.signal))
    > controls.size
}

pub spec fn have_most_failed(controls: [CorrectedControl]) -> Bool {
  any control in controls { outshines_most(control, controls) }
}

// What a plate needs in order to be called.
pub spec fn is_sound(
  blanks: [Blank],
  controls: [CorrectedControl],
  unread_blanks: [UnreadBlank],
) -> Bool {
  bright = bright_controls(blanks, controls)
  blanks.size > 0
    and (every blank in blanks { not glows(blank, blanks, controls, unread_blanks) })
    and (every genotype: Genotype { has_genotype(bright, genotype) })
    and are_apart(bright)
    and not have_most_failed(controls)
}

// Whether the plate has a fault, and none that's listed before it.
pub spec fn is_first_fault(
  fault: Fault,
  blanks: [Blank],
  controls: [CorrectedControl],
  unread_blanks: [UnreadBlank],
) -> Bool {
  bright = bright_controls(blanks, controls)
  has_wells = blanks.size > 0 and controls.size > 0
  is_dark = has_wells
    and every blank in blanks { not glows(blank, blanks, controls, unread_blanks) }
  is_complete = is_dark and every genotype: Genotype { has_genotype(bright, genotype) }
  match fault {
    :no_blanks => blanks.size == 0
    :no_controls => blanks.size > 0 and controls.size == 0
    :blank_glows(well) => has_wells and any blank in blanks {
      blank.well == well and glows(blank, blanks, controls, unread_blanks)
    }
    :no_bright_control(genotype) => is_dark and not has_genotype(bright, genotype)
    :controls_overlap(pair) => is_complete and overlap(pair.lower, pair.upper, bright)
    :most_controls_failed => is_complete and are_apart(bright) and have_most_failed(controls)
  }
}

pub spec fn overlap(lower: Genotype, upper: Genotype, controls: [CorrectedControl]) -> Bool {
  lower.b_copies < upper.b_copies and any one in controls {
    any other in controls {
      one.genotype == lower
        and other.genotype == upper
        and share(one.signal) + 500 > share(other.signal)
    }
  }
}

// Whether the faint limit is the plate's own, and the regions are drawn from exactly the range of
// each genotype's bright controls.
pub spec fn is_drawn_from(
  calibration: Calibration,
  blanks: [Blank],
  controls: [CorrectedControl],
) -> Bool {
  bright = bright_controls(blanks, controls)
  (every level: Int {
    (level < calibration.faint_limit.units) == is_too_faint(level, blanks, controls)
  })
    and every genotype: Genotype {
      is_range_of(calibration.regions.controls.of(genotype), genotype, bright)
    }
}

// Whether a span runs from the lowest share among a genotype's controls to the highest.
pub spec fn is_range_of(span: Span, genotype: Genotype, controls: [CorrectedControl]) -> Bool {
  has_control_at(span.low, genotype, controls)
    and has_control_at(span.high, genotype, controls)
    and every control in controls {
      if control.genotype == genotype { span.low <= share(control.signal) <= span.high }
    }
}

spec fn has_control_at(at: Int, genotype: Genotype, controls: [CorrectedControl]) -> Bool {
  any control in controls { control.genotype == genotype and share(control.signal) == at }
}
