// The new method: checks a plate's blanks and controls, and calls its samples by them.
import ./dyes { Reading, Rfu, Share, Signal }
import ./genotype { Genotype }
import ./plate { Blank, UnreadBlank }
import ./regions { Overlap, Regions, Span, Spans }
import ./rules

// A read control, with what's left of it once the background is removed.
pub data CorrectedControl { genotype: Genotype, reading: Reading, signal: Signal }

// The checks that a plate can fail, in the order in which calibrate makes them.
pub type Fault =
  | no_blanks
  | no_controls
  | blank_glows(well: Text)
  | no_bright_control(Genotype)
  | controls_overlap(Overlap)
  | most_controls_failed

pub type Call = called(Genotype) | too_faint | between_regions | plate_refused | unread

pub fn Call.genotype(self) -> Genotype? {
  if self is :called(genotype) { genotype } else { none }
}

pub type FaintLimit = Rfu where it > 0

// Only a plate that passed its checks has one of these.
pub type Calibration {
  pub readonly faint_limit: FaintLimit,
  pub readonly dark: Reading,
  pub readonly regions: Regions,
}

// The unread blanks count only toward the dark level.
pub fn calibrate(
  blanks: [Blank],
  controls: [CorrectedControl],
  unread_blanks: [UnreadBlank],
) -> Calibration {
  claim succeeds == rules.is_sound(blanks, controls, unread_blanks)
  claim if succeeds { rules.is_drawn_from(result, blanks, controls) }
  claim if succeeds {
    rules.is_dark_level(result.dark, blanks, controls, unread_blanks)
  }

  claim if fails fault { rules.is_first_fault(fault, blanks, controls, unread_blanks) }

  // Each control that's bright enough would itself be called as what it is.
  claim if succeeds {
    every control in rules.bright_controls(blanks, controls) {
      result.call(control.signal) == :called(control.genotype)
    }
  }

  if blanks.is_empty() { fail Fault.no_blanks }
  if controls.is_empty() { fail Fault.no_controls }

  // A faint control says nothing about where its genotype lies. Nor does it show the background,
  // since a well that was never filled reads far below that.
  limit = faint_limit(blanks, controls)
  bright = controls.filter(control => control.signal.brightness() >= limit)
  prove bright == rules.bright_controls(blanks, controls)

  // This uses raw readings. The correction subtracts the blanks themselves, so blanks that all
  // glow alike would look dark after it.
  dark = darkest(blanks, bright, unread_blanks)
  prove every blank in blanks {
    rules.glows(blank, blanks, controls, unread_blanks)
      == (blank.reading.total() - dark.total() >= limit)
  }

  if blanks.first_where(blank => blank.reading.total() - dark.total() >= limit) is some(blank) {
    fail Fault.blank_glows(blank.well)
  }

  spans = Spans { aa: span_of(:aa, bright), ab: span_of(:ab, bright), bb: span_of(:bb, bright) }
  prove every genotype: Genotype { rules.has_genotype(bright, genotype) }
  regions = Regions.draw(spans) catch overlap {
    prove rules.overlap(overlap.lower, overlap.upper, bright)
    fail Fault.controls_overlap(overlap)
  }

  prove rules.are_apart(bright)
  if have_most_failed(controls) { fail Fault.most_controls_failed }
  Calibration { faint_limit: limit, dark, regions }
}

pub fn Calibration.call(self, signal: Signal) -> Call {
  claim (result == :too_faint) == (signal.fam + signal.hex < @faint_limit)
  claim result != :plate_refused and result != :unread
  claim result == :too_faint or every genotype: Genotype {
    (result == :called(genotype)) == @regions.of(genotype).has(signal.hex_share())
  }

  if signal.brightness() < @faint_limit { return :too_faint }
  :called(@regions.genotype_at(signal.hex_share()) else return :between_regions)
}

// Returns the least brightness that can be called: a quarter of the median control's. So that a
// plate on which nothing amplified isn't called from its noise, it's at least a tenth of the
// dimmest blank's raw reading. That's no help where the reader has subtracted a baseline.
fn faint_limit(blanks: [Blank], controls: [CorrectedControl]) -> FaintLimit {
  require not blanks.is_empty() and not controls.is_empty()
  claim every level: Int {
    (level < result.units) == rules.is_too_faint(level, blanks, controls)
  }

  median = median_brightness(controls)
  prove every level: Int {
    (median.units > 4 * level)
      == (2 * controls.count(each => rules.brightness(each.signal) > 4 * level) >= controls.size)
  }

  background = blanks.map(blank => blank.reading.total()).min() else panic("there's a blank")
  max(max(median.div(4, :up), background.div(10, :up)), 0.001)
}

// If most controls failed, the median is one of those, and a limit that's drawn from it would let
// an empty well be called. One bright control is enough to show it, as it may be all that worked.
fn have_most_failed(controls: [CorrectedControl]) -> Bool {
  require not controls.is_empty()
  claim result == rules.have_most_failed(controls)

  median = median_brightness(controls)
  controls.any(control => control.signal.brightness() > median * 4)
}

// Of two in the middle this takes the brighter, since a control that fails is dim.
fn median_brightness(controls: [CorrectedControl]) -> Rfu {
  require not controls.is_empty()
  claim 2 * controls.count(each => rules.brightness(each.signal) >= result.units) >= controls.size
  claim 2 * controls.count(each => rules.brightness(each.signal) <= result.units) > controls.size

  levels = controls.map(control => control.signal.brightness()).sorted()
  median = levels[controls.size / 2]
  proof middle_is_above(levels, median.units)
  proof middle_is_above(levels, median.units - 1)
  prove levels.count(each => each.units > median.units)
    == controls.count(each => rules.brightness(each.signal) > median.units)
  prove levels.count(each => each.units > median.units - 1)
    == controls.count(each => rules.brightness(each.signal) >= median.units)
  prove controls.count(each => rules.brightness(each.signal) > median.units)
      + controls.count(each => rules.brightness(each.signal) <= median.units)
    == controls.size
  median
}

// Returns the lowest raw level of each dye. An AA control makes little HEX and a BB control little
// FAM, so this is near the true background even if every blank is contaminated.
fn darkest(blanks: [Blank], bright: [CorrectedControl], unread_blanks: [UnreadBlank]) -> Reading {
  require not blanks.is_empty()
  claim every well in rules.references(blanks, bright, unread_blanks) {
    result.fam <= well.fam and result.hex <= well.hex
  }

  claim any well in rules.references(blanks, bright, unread_blanks) { well.fam == result.fam }
  claim any well in rules.references(blanks, bright, unread_blanks) { well.hex == result.hex }

  var dark = blanks[0].reading
  for blank in blanks { dark = darker(dark, blank.reading) }
  for control in bright { dark = darker(dark, control.reading) }
  for blank in unread_blanks {
    if blank.cells.fam is :measured(fam) { dark.fam = min(dark.fam, fam) }
    if blank.cells.hex is :measured(hex) { dark.hex = min(dark.hex, hex) }
  }

  dark
}

fn darker(a: Reading, b: Reading) -> Reading {
  Reading { fam: min(a.fam, b.fam), hex: min(a.hex, b.hex) }
}

fn span_of(genotype: Genotype, bright: [CorrectedControl]) -> Span {
  require bright.all(control => control.signal.brightness() > 0)
  claim succeeds == rules.has_genotype(bright, genotype)
  claim if succeeds { rules.is_range_of(result, genotype, bright) }

  own = bright.filter(control => control.genotype == genotype)
  Span.around(own.map(control => control.signal.hex_share()))
    else fail Fault.no_bright_control(genotype)
}

// Whichever controls failed, a well isn't called if any control is over sixteen times as bright.
pub proof fn a_dim_well_is_too_faint(
  blanks: [Blank],
  controls: [CorrectedControl],
  unread_blanks: [UnreadBlank],
  level: Int,
) {
  require rules.is_sound(blanks, controls, unread_blanks)
  require any control in controls { rules.brightness(control.signal) > 16 * level }
  claim rules.is_too_faint(level, blanks, controls)

  // Otherwise most controls are at most four times as bright as the well.
  prove controls.count(each => rules.brightness(each.signal) > 4 * level)
      + controls.count(each => rules.brightness(each.signal) <= 4 * level)
    == controls.size

  // The bright control would then outshine most of them, and the plate would have been refused.
  prove rules.is_too_faint(level, blanks, controls) or every control in controls {
    rules.brightness(control.signal) <= 16 * level or rules.outshines_most(control, controls)
  }
}

// How much glow can go unnoticed, whatever the plate's true background is: less than the faint
// limit, plus the FAM that any one bright control has above that background, and the HEX that
// another has.
pub proof fn unnoticed_glow_is_limited(
  blanks: [Blank],
  controls: [CorrectedControl],
  unread_blanks: [UnreadBlank],
  background: Reading,
) {
  spec bright = rules.bright_controls(blanks, controls)
  claim if calibrate(blanks, controls, unread_blanks) returns accepted {
    every blank in blanks {
      every one in bright {
        every other in bright {
          rules.raw_sum(blank.reading) - rules.raw_sum(background)
            < accepted.faint_limit.units
              + (one.reading.fam.units - background.fam.units)
              + (other.reading.hex.units - background.hex.units)
        }
      }
    }
  }

  wells = rules.references(blanks, bright, unread_blanks)
  prove every at, control in bright { wells[blanks.size + at] == control.reading }
}

// Beside a blank that's clean, no glow that would be enough to call goes unnoticed.
pub proof fn a_clean_blank_shows_glow(
  blanks: [Blank],
  controls: [CorrectedControl],
  unread_blanks: [UnreadBlank],
) {
  claim if calibrate(blanks, controls, unread_blanks) returns accepted {
    every blank in blanks {
      every clean in blanks {
        rules.raw_sum(blank.reading) - rules.raw_sum(clean.reading) < accepted.faint_limit.units
      }
    }
  }
}

// A blank that's said to glow really does, unless a blank, read or not, or a bright control reads
// below the background.
pub proof fn reported_glow_is_real(
  blanks: [Blank],
  controls: [CorrectedControl],
  unread_blanks: [UnreadBlank],
  background: Reading,
) {
  require every well in rules.references(
    blanks,
    rules.bright_controls(blanks, controls),
    unread_blanks,
  ) {
    well.fam >= background.fam and well.hex >= background.hex
  }

  claim if calibrate(blanks, controls, unread_blanks) fails :blank_glows(well) {
    any blank in blanks {
      blank.well == well
        and not rules.is_too_faint(
          rules.raw_sum(blank.reading) - rules.raw_sum(background),
          blanks,
          controls,
        )
    }
  }
}

// The control that's nearest to a called sample has the genotype that it's called.
pub proof fn call_matches_nearest_control(
  accepted: Calibration,
  blanks: [Blank],
  controls: [CorrectedControl],
  signal: Signal,
  genotype: Genotype,
) {
  require rules.is_drawn_from(accepted, blanks, controls),
    accepted.call(signal) == :called(genotype)

  spec bright = rules.bright_controls(blanks, controls)
  claim every other in bright {
    other.genotype == genotype or any own in bright {
      own.genotype == genotype
        and rules.distance(own.signal, signal) < rules.distance(other.signal, signal)
    }
  }

  spans = accepted.regions.controls
  span = spans.of(genotype)
  prove rules.is_range_of(span, genotype, bright)
}

// The middle of a sorted list is above a level just when at least half of the list is.
proof fn middle_is_above(levels: [Rfu], level: Int) {
  require levels.size > 0, levels.is_sorted()
  claim (levels[levels.size / 2].units > level)
    == (2 * levels.count(each => each.units > level) >= levels.size)

  // All of the list on one side of the cut is above the level, or none of it is.
  middle = levels.size / 2
  cut = if levels[middle].units > level { middle } else { middle + 1 }
  count_range(levels[..cut], each => each.units > level)
  count_range(levels[cut..], each => each.units > level)
}
