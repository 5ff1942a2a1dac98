// Some tests give calibrate its signals. Those that need the correction call a whole plate.
import ./checks { Decision }
import ./dyes { Level, RawLevel }
import ./fixtures { usual_plate }
import ./methods { called, calls_on, weak_hex_wells }

fn blank(well: Str, fam: RawLevel, hex: RawLevel) -> Blank {
  Blank { well, reading: Reading { fam, hex } }
}

// A control whose signal stands above a background of 200 in each dye.
fn control(genotype: Genotype, fam: Level, hex: Level) -> CorrectedControl {
  CorrectedControl {
    genotype,
    reading: Reading { fam: fam + 200, hex: hex + 200 },
    signal: Signal { fam, hex },
  }
}

fn dark_blanks() -> List<Blank> { [blank("H11", 200, 200), blank("H12", 200, 200)] }

// These are at 10%, 40% and 85%, and each has a brightness of 2000.
fn good_controls() -> List<CorrectedControl> {
  [control(:aa, 1800, 200), control(:ab, 1200, 800), control(:bb, 300, 1700)]
}

// Calling a sample

test "samples are called by the plate's controls" {
  calibration = calibrate(dark_blanks(), good_controls(), [])
  expect calibration.call(Signal { fam: 900, hex: 0 }) == :called(:aa)
  expect calibration.call(Signal { fam: 700, hex: 300 }) == :called(:ab)
  expect calibration.call(Signal { fam: 300, hex: 700 }) == :called(:bb)
  expect calibration.call(Signal { fam: 750, hex: 250 }) == :between_regions
  expect calibration.call(Signal { fam: 400, hex: 600 }) == :between_regions
}

test "a sample under a quarter of the median control is too faint" {
  calibration = calibrate(dark_blanks(), good_controls(), [])
  expect calibration.call(Signal { fam: 500, hex: 0 }) == :called(:aa)
  expect calibration.call(Signal { fam: each(0, 499.999), hex: 0 }) == :too_faint
}

// README.md lists this among the limits.
test "no sample is too bright to call" {
  plate = called("{usual_plate("P")}\nP,B1,sample,dust,900000,900000,,")
  expect calls_on(plate) == [(:ab, :called(:ab))]
}

// Missing and faint wells

test "a plate needs a blank, and a bright control of each genotype" {
  expect calibrate([], good_controls(), []) fails :no_blanks
  expect calibrate(dark_blanks(), [], []) fails :no_controls

  var controls = good_controls()
  controls[1] = control(:ab, 300, 199)
  expect calibrate(dark_blanks(), controls, []) fails :no_bright_control(:ab)
  expect calibrate(dark_blanks(), controls[..1], []) fails :no_bright_control(:ab)
}

test "a plate where nothing amplified is refused, though its noise is in the right order" {
  noise = [control(:aa, 20, 0), control(:ab, 10, 10), control(:bb, 0, 20)]
  expect calibrate(dark_blanks(), noise, []) fails :no_bright_control(:aa)
}

test "a plate that reads zero everywhere is refused" {
  zero = Reading { fam: 0, hex: 0 }
  controls = Genotype.all.map(genotype => {
    CorrectedControl { genotype, reading: zero, signal: Signal { fam: 0, hex: 0 } }
  })

  expect calibrate([blank("A1", 0, 0)], controls, []) fails :no_bright_control(:aa)
}

// Glow

// These read 700 in the dye that they lack. That could all be background, or be partly a leak from
// the other dye.
pub const leaky_controls = "P,A1,AA,,4200,700,,\nP,A2,AB,,2400,2400,,\nP,A3,BB,,700,4200,,"

fn decision_with_blanks(first: Str, second: Str) -> Decision {
  called(
    "P,H11,blank,,{first},{first},,\nP,H12,blank,,{second},{second},,\n{leaky_controls}"
  ).decision
}

test "one blank that's bright enough to be called refuses the plate" {
  _ = calibrate(dark_blanks() + [blank("A1", 450, 449.999)], good_controls(), [])
  expect calibrate(dark_blanks() + [blank("A1", 450, 450)], good_controls(), []) fails :blank_glows(
    "A1"
  )
}

test "blanks that all glow alike refuse the plate" {
  blanks = [blank("H11", 800, 800), blank("H12", 800, 800)]
  expect calibrate(blanks, good_controls(), []) fails :blank_glows("H11")
}

test "blanks that glow alike are caught, though the correction subtracts them" {
  plate = called("P,H11,blank,,900,700,,\nP,H12,blank,,900,700,,\n{weak_hex_wells}")
  expect plate.decision == :refused(:fault(:blank_glows("H11")))
  expect plate.outcomes.map(outcome => outcome.new_call) == List.filled(5, Call.plate_refused)
}

test "blanks that glow alike are caught only once they're a faint limit above the controls" {
  expect decision_with_blanks("900", "900") is :accepted(accepted) and accepted.faint_limit == 825
  expect decision_with_blanks("1088.888", "1088.888") is :accepted(_)
  expect decision_with_blanks("1088.889", "1088.889") == :refused(:fault(:blank_glows("H11")))
}

test "one clean blank shows glow that the controls can't" {
  expect decision_with_blanks("300", "900") == :refused(:fault(:blank_glows("H12")))
}

test "a blank that was never filled makes a clean one seem to glow" {
  expect decision_with_blanks("700", "700") is :accepted(_)
  expect decision_with_blanks("0", "700") == :refused(:fault(:blank_glows("H12")))
}

test "a control well that was never filled doesn't make the blanks look as if they glow" {
  unfilled = CorrectedControl {
    genotype: :aa,
    reading: Reading { fam: 0, hex: 0 },
    signal: Signal { fam: 0, hex: 0 },
  }

  blanks = [blank("H12", 300, 300)]
  expect calibrate(blanks, good_controls() + [unfilled], [])
    == calibrate(blanks, good_controls(), [])
}

// README.md lists this wrong call among the limits, and the lab has accepted it.
test "if no blank was filled, a well with only background can be called" {
  plate = called("P,H12,blank,,0,0,,\n{leaky_controls}\nP,B1,sample,no DNA,700,700,,")
  expect calls_on(plate) == [(:ab, :called(:ab))]
}

// README.md lists this wrong call among the limits, and the lab has accepted it.
test "glow in one dye that's under the faint limit can change a dim sample's call" {
  rows = "P,A1,AA,,4300,300,,\nP,A2,AB,,2300,2300,,\nP,A3,BB,,300,4300,,\nP,B1,sample,,1100,1100,,"
  expect calls_on(called("P,H12,blank,,300,300,,\n{rows}")) == [(:ab, :called(:ab))]
  expect calls_on(called("P,H12,blank,,1000,300,,\n{rows}")) == [(none, :called(:bb))]
}

// Overlap

test "one control among another genotype's refuses the plate" {
  expect calibrate(
    dark_blanks(),
    good_controls() + [control(:bb, 1200, 800)],
    [],
  ) fails :controls_overlap(Overlap { lower: :ab, upper: :bb })
}

// README.md lists this wrong call among the limits, and the lab has accepted it.
test "a genotype's only control is believed, even if it's nearly the same as another's" {
  plate = called("""
    P,A1,blank,,300,300,,
    P,A2,AA,,4300,400,,
    P,A3,AB,really AA,4000,650,,
    P,A4,BB,,400,4300,,
    P,B1,sample,pure,4100,600,,
    """)

  expect calls_on(plate) == [(:aa, :called(:ab))]
}

// README.md lists this among the limits.
test "three controls that are all really AB can pass" {
  plate = called("""
    P,A1,blank,,300,200,,
    P,A2,AA,,2540,1960,,
    P,A3,AB,,2300,2200,,
    P,A4,BB,,2060,2440,,
    P,B1,sample,hybrid,2500,2000,,
    """)

  expect calls_on(plate) == [(:ab, :called(:aa))]
}

// Failed controls

test "failed controls are left out, even if half of them failed" {
  failed = [control(:aa, 0, 9), control(:ab, 0, 0), control(:bb, 9, 0)]
  calibration = calibrate(dark_blanks(), failed + good_controls(), [])
  expect calibration == calibrate(dark_blanks(), good_controls(), [])
}

test "a plate is refused if most controls failed, even if their noise is in the right order" {
  noise = each(Level.units(0), 60)
  failed = [
    control(:aa, noise, 0),
    control(:aa, noise, 0),
    control(:bb, 0, noise),
    control(:bb, 0, noise),
  ]
  expect calibrate(dark_blanks(), failed + good_controls(), []) fails :most_controls_failed
}

test "most controls have failed if any is over four times as bright" {
  weak = List.filled(4, control(:aa, 500, 0))
  expect calibrate(dark_blanks(), weak + good_controls(), []).faint_limit == 125

  weaker = List.filled(4, control(:aa, 499.999, 0))
  expect calibrate(dark_blanks(), weaker + good_controls(), []) fails :most_controls_failed
}

test "one very bright control changes nothing, until it could be the only one that worked" {
  expect calibrate(dark_blanks(), good_controls() + [control(:aa, 7200, 800)], [])
    == calibrate(dark_blanks(), good_controls(), [])

  brighter = each(control(:aa, 7200.001, 800), control(:aa, 90_000, 10_000))
  expect calibrate(dark_blanks(), good_controls() + [brighter], []) fails :most_controls_failed
}

// The faint limit here would be 0.001, and the empty well would be called BB.
test "an empty well isn't called on a plate where most controls failed" {
  plate = called("""
    P,A1,blank,,0,0,,
    P,A2,AA,,4000,200,,
    P,A3,AB,,2000,2000,,
    P,A4,BB,,200,4000,,
    P,A5,AA,,0,0,,
    P,A6,AB,,0,0,,
    P,A7,BB,,0,0,,
    P,A8,BB,,0,0,,
    P,B1,sample,empty,0,1,,
    """)

  expect plate.decision == :refused(:fault(:most_controls_failed))
  expect calls_on(plate) == [(none, :plate_refused)]
}

// The noise in the AB and BB controls happens to be in the right order. By regions drawn from it,
// both the empty well and the hybrid would be called BB.
test "nothing is called on a plate where just one of three controls worked" {
  plate = called("""
    P,A1,blank,,300,200,,
    P,A2,AA,,4100,400,,
    P,A3,AB,,345,215,,
    P,A4,BB,,325,235,,
    P,B1,sample,empty,310,255,,
    P,B2,sample,hybrid,2200,2250,,
    """)

  expect calls_on(plate) == [(none, :plate_refused), (:ab, :plate_refused)]
  expect plate.decision == :refused(:fault(:most_controls_failed))
}

// README.md lists this wrong call among the limits, and the lab has accepted it.
test "a plate whose controls all failed is called if their noise is in the right order" {
  plate = called("""
    P,A1,blank,,0,0,,
    P,A2,AA,,3,0,,
    P,A3,AB,,3,1,,
    P,A4,BB,,2,2,,
    P,B1,sample,empty,0,1,,
    P,B2,sample,hybrid,2000,2000,,
    """)

  expect calls_on(plate) == [(none, :called(:bb)), (:ab, :called(:bb))]
}
