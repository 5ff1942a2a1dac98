// The new method: checks a plate's blanks and controls, and calls its samples by them.
import ./dyes { Reading, Rfu, Share, Signal }
import ./genotype { Genotype }
import ./plate { Blank }
import ./regions { Overlap, Regions, Span, Spans }

pub data Control { genotype: Genotype, reading: Reading, signal: Signal }

// Why a plate gets no new calls.
pub type Refusal =
  | no_blanks
  | no_controls
  | blank_glows(well: Text)
  | no_bright_control(Genotype)
  | controls_overlap(Overlap)

pub type Call = called(Genotype) | too_faint | between_regions | plate_refused

pub fn Call.genotype(self) -> Genotype? {
  if self is :called(genotype) { genotype } else { none }
}

pub type FaintLimit = Rfu where it > 0

// Only a plate that passed its checks has one of these.
pub type Calibration { pub readonly faint_limit: FaintLimit, pub readonly regions: Regions }

pub fn calibrate(blanks: [Blank], controls: [Control]) -> Calibration {
  claim succeeds == is_sound(blanks, controls)
  claim if succeeds { result.faint_limit == faint_limit(blanks, controls) }

  // The regions are drawn from exactly the range of each genotype's bright controls.
  claim if succeeds {
    every genotype: Genotype {
      is_range_of(result.regions.controls.of(genotype), genotype, controls, result.faint_limit)
    }
  }

  // Each control that's bright enough would itself be called as what it is.
  claim if succeeds {
    every control in controls {
      result.call(control.signal) == :called(control.genotype)
        or control.signal.brightness() < result.faint_limit
    }
  }

  if blanks.is_empty() { fail Refusal.no_blanks }
  if controls.is_empty() { fail Refusal.no_controls }

  limit = faint_limit(blanks, controls)

  // This uses raw readings. The correction subtracts the blanks themselves, so blanks that all
  // glow alike would look dark after it.
  dark = darkest(blanks, controls, limit)
  if blanks.first_where(blank => total(blank.reading) - total(dark) >= limit) is some(blank) {
    fail Refusal.blank_glows(blank.well)
  }

  spans = Spans {
    aa: span_of(:aa, controls, limit),
    ab: span_of(:ab, controls, limit),
    bb: span_of(:bb, controls, limit),
  }

  regions = Regions.draw(spans) catch overlap { fail Refusal.controls_overlap(overlap) }
  Calibration { faint_limit: limit, regions }
}

pub fn Calibration.call(self, signal: Signal) -> Call {
  claim (result == :too_faint) == (signal.fam + signal.hex < @faint_limit)
  claim result != :plate_refused
  claim result == :too_faint or every genotype: Genotype {
    (result == :called(genotype)) == @regions.of(genotype).has(signal.hex_share())
  }

  if signal.brightness() < @faint_limit { return :too_faint }
  :called(@regions.genotype_at(signal.hex_share()) else return :between_regions)
}

// Returns the least brightness that can be called: a quarter of the median control's. So that a
// plate on which nothing amplified isn't called from its noise, it's at least a tenth of the
// dimmest blank's raw reading.
fn faint_limit(blanks: [Blank], controls: [Control]) -> FaintLimit {
  require not blanks.is_empty() and not controls.is_empty()

  // Of two in the middle this takes the brighter, since a control that fails is dim.
  median = controls.map(control => control.signal.brightness()).sorted()[controls.size / 2]
  background = blanks.map(blank => total(blank.reading)).min() else panic("there's a blank")
  max(max(median.div(4, :up), background.div(10, :up)), 0.001)
}

// Returns the lowest raw level of each dye. An AA control makes no HEX and a BB control no FAM, so
// this is near the true background even if every blank is contaminated. A faint control is left
// out, since a well that was never filled reads far below the background.
fn darkest(blanks: [Blank], controls: [Control], limit: FaintLimit) -> Reading {
  require not blanks.is_empty()
  claim every blank in blanks { is_at_most(result, blank.reading) }
  claim every control in controls {
    if is_bright(control, limit) { is_at_most(result, control.reading) }
  }

  var dark = blanks[0].reading
  for blank in blanks { dark = darker(dark, blank.reading) }
  for control in controls {
    if control.signal.brightness() >= limit { dark = darker(dark, control.reading) }
  }

  dark
}

fn darker(a: Reading, b: Reading) -> Reading {
  Reading { fam: min(a.fam, b.fam), hex: min(a.hex, b.hex) }
}

fn total(reading: Reading) -> Rfu { reading.fam + reading.hex }

// A control that's too faint says nothing about where its genotype lies, so it's left out.
fn span_of(genotype: Genotype, controls: [Control], limit: FaintLimit) -> Span {
  claim succeeds == any control in controls { speaks_for(genotype, control, limit) }
  claim if succeeds { is_range_of(result, genotype, controls, limit) }

  var shares = List<Share>()
  for at, control in controls {
    invariant every share in shares { has_control_at(share, genotype, controls, limit) }
    invariant every seen in controls[..at] {
      if speaks_for(genotype, seen, limit) { shares.has(seen.signal.hex_share()) }
    }

    if control.genotype == genotype and control.signal.brightness() >= limit {
      shares.push(control.signal.hex_share())
    }
  }

  Span.around(shares) else fail Refusal.no_bright_control(genotype)
}

// What a plate needs in order to be called, well by well.
spec fn is_sound(blanks: [Blank], controls: [Control]) -> Bool {
  if blanks.is_empty() or controls.is_empty() { return false }
  limit = faint_limit(blanks, controls)
  dark = darkest(blanks, controls, limit)
  blanks_are_dark = every blank in blanks {
    (blank.reading.fam - dark.fam) + (blank.reading.hex - dark.hex) < limit
  }

  has_each_genotype = every genotype: Genotype {
    any control in controls { speaks_for(genotype, control, limit) }
  }

  are_apart = every lower in controls {
    every upper in controls {
      if is_bright(lower, limit)
          and is_bright(upper, limit)
          and lower.genotype.b_copies < upper.genotype.b_copies {
        lower.signal.hex_share() + 500 <= upper.signal.hex_share()
      }
    }
  }

  blanks_are_dark and has_each_genotype and are_apart
}

spec fn is_bright(control: Control, limit: FaintLimit) -> Bool {
  control.signal.fam + control.signal.hex >= limit
}

spec fn speaks_for(genotype: Genotype, control: Control, limit: FaintLimit) -> Bool {
  control.genotype == genotype and is_bright(control, limit)
}

spec fn is_range_of(
  span: Span,
  genotype: Genotype,
  controls: [Control],
  limit: FaintLimit,
) -> Bool {
  has_control_at(span.low, genotype, controls, limit)
    and has_control_at(span.high, genotype, controls, limit)
    and every control in controls {
      if speaks_for(genotype, control, limit) { span.has(control.signal.hex_share()) }
    }
}

spec fn has_control_at(
  share: Int,
  genotype: Genotype,
  controls: [Control],
  limit: FaintLimit,
) -> Bool {
  any control in controls {
    speaks_for(genotype, control, limit) and control.signal.hex_share() == share
  }
}

spec fn is_at_most(a: Reading, b: Reading) -> Bool { a.fam <= b.fam and a.hex <= b.hex }
