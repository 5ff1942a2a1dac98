import ./dyes { Level, RawLevel }

fn blank(well: Str, fam: RawLevel, hex: RawLevel) -> Blank {
  Blank { well, reading: Reading { fam, hex } }
}

// A control whose signal stands above a background of 200 in each dye.
fn control(genotype: Genotype, fam: Level, hex: Level) -> Control {
  Control {
    genotype,
    reading: Reading { fam: fam + 200, hex: hex + 200 },
    signal: Signal { fam, hex },
  }
}

fn dark_blanks() -> List<Blank> { [blank("H11", 200, 200), blank("H12", 200, 200)] }

// These are at 10%, 40% and 85%, and each has a brightness of 2000.
fn good_controls() -> List<Control> {
  [control(:aa, 1800, 200), control(:ab, 1200, 800), control(:bb, 300, 1700)]
}

test "samples are called by the plate's controls" {
  calibration = calibrate(dark_blanks(), good_controls())
  expect calibration.call(Signal { fam: 900, hex: 0 }) == :called(:aa)
  expect calibration.call(Signal { fam: 700, hex: 300 }) == :called(:ab)
  expect calibration.call(Signal { fam: 300, hex: 700 }) == :called(:bb)
  expect calibration.call(Signal { fam: 750, hex: 250 }) == :between_regions
  expect calibration.call(Signal { fam: 400, hex: 600 }) == :between_regions
}

test "a sample under a quarter of the median control is too faint" {
  calibration = calibrate(dark_blanks(), good_controls())
  expect calibration.call(Signal { fam: 500, hex: 0 }) == :called(:aa)
  expect calibration.call(Signal { fam: each(0, 499.999), hex: 0 }) == :too_faint
}

test "one blank that's bright enough to be called refuses the plate" {
  _ = calibrate(dark_blanks() + [blank("A1", 450, 449.999)], good_controls())
  expect calibrate(dark_blanks() + [blank("A1", 450, 450)], good_controls()) fails :blank_glows(
    "A1"
  )
}

test "blanks that all glow alike refuse the plate" {
  blanks = [blank("H11", 800, 800), blank("H12", 800, 800)]
  expect calibrate(blanks, good_controls()) fails :blank_glows("H11")
}

test "one control among another genotype's refuses the plate" {
  expect calibrate(
    dark_blanks(),
    good_controls() + [control(:bb, 1200, 800)],
  ) fails :controls_overlap(Overlap { lower: :ab, upper: :bb })
}

test "failed controls are left out, even if half of them failed" {
  failed = [control(:aa, 0, 9), control(:ab, 0, 0), control(:bb, 9, 0)]
  calibration = calibrate(dark_blanks(), failed + good_controls())
  expect calibration == calibrate(dark_blanks(), good_controls())
}

test "a plate is refused if most controls failed, even if their noise is in the right order" {
  noise = each(Level.units(0), 60)
  failed = [
    control(:aa, noise, 0),
    control(:aa, noise, 0),
    control(:bb, 0, noise),
    control(:bb, 0, noise),
  ]
  expect calibrate(dark_blanks(), failed + good_controls()) fails :most_controls_failed
}

test "most controls have failed if any is over four times as bright" {
  weak = List.filled(4, control(:aa, 500, 0))
  expect calibrate(dark_blanks(), weak + good_controls()).faint_limit == 125

  weaker = List.filled(4, control(:aa, 499.999, 0))
  expect calibrate(dark_blanks(), weaker + good_controls()) fails :most_controls_failed
}

test "one very bright control changes nothing, until it could be the only one that worked" {
  expect calibrate(dark_blanks(), good_controls() + [control(:aa, 7200, 800)])
    == calibrate(dark_blanks(), good_controls())

  brighter = each(control(:aa, 7200.001, 800), control(:aa, 90_000, 10_000))
  expect calibrate(dark_blanks(), good_controls() + [brighter]) fails :most_controls_failed
}

test "a plate needs a blank, and a bright control of each genotype" {
  expect calibrate([], good_controls()) fails :no_blanks
  expect calibrate(dark_blanks(), []) fails :no_controls

  var controls = good_controls()
  controls[1] = control(:ab, 300, 199)
  expect calibrate(dark_blanks(), controls) fails :no_bright_control(:ab)
  expect calibrate(dark_blanks(), controls[..1]) fails :no_bright_control(:ab)
}

test "a plate where nothing amplified is refused, though its noise is in the right order" {
  noise = [control(:aa, 20, 0), control(:ab, 10, 10), control(:bb, 0, 20)]
  expect calibrate(dark_blanks(), noise) fails :no_bright_control(:aa)
}

test "a plate that reads zero everywhere is refused" {
  zero = Reading { fam: 0, hex: 0 }
  controls = Genotype.all.map(genotype => {
    Control { genotype, reading: zero, signal: Signal { fam: 0, hex: 0 } }
  })

  expect calibrate([blank("A1", 0, 0)], controls) fails :no_bright_control(:aa)
}

test "a control well that was never filled doesn't make the blanks look as if they glow" {
  unfilled = Control {
    genotype: :aa,
    reading: Reading { fam: 0, hex: 0 },
    signal: Signal { fam: 0, hex: 0 },
  }

  blanks = [blank("H12", 300, 300)]
  expect calibrate(blanks, good_controls() + [unfilled]) == calibrate(blanks, good_controls())
}
