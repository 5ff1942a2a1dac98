import ./input
import ./regions { Overlap }

fn called(rows: Str) -> CalledPlate {
  text = "plate,well,role,sample,fam,hex,mother,father\n{rows}"
  call_plate(input.read_wells(text, input.ParentLines {}).plates[0])
}

fn CalledPlate.calls(self) -> List<(Genotype?, Call)> {
  @outcomes.map(outcome => (outcome.old_call, outcome.new_call))
}

// HEX is weak on this plate, so its AB control falls below the old cutoff for AA.
const weak_hex = """
  P,A1,AA,,4200,300,,
  P,A2,AB,,2600,900,,
  P,A3,BB,,300,1700,,
  P,B1,sample,pure,4000,320,,
  P,B2,sample,hybrid,2500,880,,
  P,B3,sample,dim,250,1050,,
  P,B4,sample,empty,210,290,,
  P,B5,sample,doubtful,1200,1300,,
  """

test "the new method follows a plate's controls where the old one can't" {
  plate = called("P,H12,blank,,200,300,,\n{weak_hex}")
  expect plate.calls() == [
    (:aa, :called(:aa)),
    (:aa, :called(:ab)),
    (none, :called(:bb)),
    (none, :too_faint),
    (:ab, :between_regions),
  ]
  expect plate.outcomes.map(outcome => outcome.is_changed()) == [false, true, true, false, true]
  expect plate.outcomes[1].signal == Signal { fam: 2300, hex: 580 }
}

test "blanks that glow alike are caught, though the correction subtracts them" {
  plate = called("P,H11,blank,,900,700,,\nP,H12,blank,,900,700,,\n{weak_hex}")
  expect plate.verdict == :refused(:blank_glows("H11"))
  expect plate.outcomes.map(outcome => outcome.new_call) == List.filled(5, Call.plate_refused)
}

// These read 700 in the dye that they lack. That could all be background, or be partly a leak from
// the other dye.
const leaky_controls = "P,A1,AA,,4200,700,,\nP,A2,AB,,2400,2400,,\nP,A3,BB,,700,4200,,"

fn verdict_with_blanks(first: Str, second: Str) -> Verdict {
  called(
    "P,H11,blank,,{first},{first},,\nP,H12,blank,,{second},{second},,\n{leaky_controls}"
  ).verdict
}

test "blanks that glow alike are caught only once they're a faint limit above the controls" {
  expect verdict_with_blanks("900", "900") is :accepted(accepted) and accepted.faint_limit == 825
  expect verdict_with_blanks("1088.888", "1088.888") is :accepted(_)
  expect verdict_with_blanks("1088.889", "1088.889") == :refused(:blank_glows("H11"))
}

test "one clean blank shows glow that the controls can't" {
  expect verdict_with_blanks("300", "900") == :refused(:blank_glows("H12"))
}

test "a blank that was never filled makes a clean one seem to glow" {
  expect verdict_with_blanks("700", "700") is :accepted(_)
  expect verdict_with_blanks("0", "700") == :refused(:blank_glows("H12"))
}

// The faint limit here would be 0.001, and the empty well would be called BB.
test "an empty well isn't called on a plate where most controls failed" {
  plate = called("""
    P,A1,blank,,0,0,,
    P,A2,AA,,4000,200,,
    P,A3,AB,,2000,2000,,
    P,A4,BB,,200,4000,,
    P,A5,AA,,0,0,,
    P,A6,AB,,0,0,,
    P,A7,BB,,0,0,,
    P,A8,BB,,0,0,,
    P,B1,sample,empty,0,1,,
    """)

  expect plate.verdict == :refused(:most_controls_failed)
  expect plate.calls() == [(none, :plate_refused)]
}

// The noise in the AB and BB controls happens to be in the right order. By regions drawn from it,
// both the empty well and the hybrid would be called BB.
test "nothing is called on a plate where just one of three controls worked" {
  plate = called("""
    P,A1,blank,,300,200,,
    P,A2,AA,,4100,400,,
    P,A3,AB,,345,215,,
    P,A4,BB,,325,235,,
    P,B1,sample,empty,310,255,,
    P,B2,sample,hybrid,2200,2250,,
    """)

  expect plate.calls() == [(none, :plate_refused), (:ab, :plate_refused)]
  expect plate.verdict == :refused(:most_controls_failed)
}

// The next four are wrong calls that README.md warns of, and that the lab has accepted.
test "a plate whose controls all failed is called if their noise is in the right order" {
  plate = called("""
    P,A1,blank,,0,0,,
    P,A2,AA,,3,0,,
    P,A3,AB,,3,1,,
    P,A4,BB,,2,2,,
    P,B1,sample,empty,0,1,,
    P,B2,sample,hybrid,2000,2000,,
    """)

  expect plate.calls() == [(none, :called(:bb)), (:ab, :called(:bb))]
}

test "if no blank was filled, a well with only background can be called" {
  plate = called("P,H12,blank,,0,0,,\n{leaky_controls}\nP,B1,sample,no DNA,700,700,,")
  expect plate.calls() == [(:ab, :called(:ab))]
}

test "glow in one dye that's under the faint limit can change a dim sample's call" {
  rows = "P,A1,AA,,4300,300,,\nP,A2,AB,,2300,2300,,\nP,A3,BB,,300,4300,,\nP,B1,sample,,1100,1100,,"
  expect called("P,H12,blank,,300,300,,\n{rows}").calls() == [(:ab, :called(:ab))]
  expect called("P,H12,blank,,1000,300,,\n{rows}").calls() == [(none, :called(:bb))]
}

test "a genotype's only control is believed, even if it's nearly the same as another's" {
  plate = called("""
    P,A1,blank,,300,300,,
    P,A2,AA,,4300,400,,
    P,A3,AB,really AA,4000,650,,
    P,A4,BB,,400,4300,,
    P,B1,sample,pure,4100,600,,
    """)

  expect plate.calls() == [(:aa, :called(:ab))]
}

test "a plate with nothing but samples keeps its old calls" {
  plate = called("P,A1,sample,,2000,0,,")
  expect plate.verdict == :refused(:no_blanks)
  expect plate.calls() == [(:aa, :plate_refused)]
}

// The dark level is 300/200, and the faint limit is 1000.
const sound_plate =
  "P,A1,blank,,300,200,,\nP,A2,AA,,4100,400,,\nP,A3,AB,,2300,2200,,\nP,A4,BB,,500,4000,,"

test "an unread blank that shows glow still costs its plate" {
  levels = each("OVER,OVER", "OVER,", ",OVER", "OVER,200", "300,OVER", "1300,", ",1200")
  plate = called("{sound_plate}\nP,H1,blank,,{levels},,\nP,B1,sample,,2200,2250,,")
  expect plate.verdict == :refused(:blank_glows("H1"))
  expect plate.calls() == [(:ab, :plate_refused)]
}

test "an unread blank that neither glows nor lowers the dark level is skipped" {
  levels = each(",", "1299.999,", ",1199.999")
  rows = "{sound_plate}\nP,B1,sample,,2200,2250,,"
  expect called("P,H1,blank,,{levels},,\n{rows}") == CalledPlate { ..called(rows), unread: ["H1"] }
}

test "a very dark unread blank costs its plate only if it makes another seem to glow" {
  rows = "{sound_plate}\nP,B1,sample,,2200,2250,,"
  expect called("P,H1,blank,,{each(",0", "-699.999,")},,\n{rows}").outcomes == called(rows).outcomes
  expect called("P,H1,blank,,{each("-700,", "-5000,")},,\n{rows}").verdict
    == :refused(:blank_glows("A1"))
}

test "a plate that its other wells refuse keeps their reason, unless a blank has an OVER" {
  expect called("P,H1,blank,,9000,,,\n{leaky_controls}").verdict == :refused(:no_blanks)
  expect called("P,H1,blank,,OVER,OVER,,\n{leaky_controls}").verdict == :refused(:blank_glows("H1"))
}

test "an unread control that could be sound is skipped" {
  control = each(
    "AA,,OVER,400",
    "AB,,OVER,2200",
    "AB,,2300,OVER",
    "BB,,500,OVER",
    "AA,,OVER,OVER",
    "AA,,,4000",
    "BB,,4100,",
    "AB,,,",
  )
  rows = "{sound_plate}\nP,B1,sample,,2200,2250,,\nP,B2,sample,,310,200,,"
  expect called("P,H1,{control},,\n{rows}") == CalledPlate { ..called(rows), unread: ["H1"] }
}

fn verdict_with_control(cells: Str) -> Verdict { called("{sound_plate}\nP,H1,{cells},,").verdict }

// The read controls' shares are 5%, 50% and 95%, and an OVER is at least 3800 once it's corrected.
test "an unread control that overlaps whatever it read still costs its plate" {
  lower = Verdict.refused(:controls_overlap(Overlap { lower: :aa, upper: :ab }))
  upper = Verdict.refused(:controls_overlap(Overlap { lower: :ab, upper: :bb }))
  expect verdict_with_control("AA,,400,OVER") == lower
  expect verdict_with_control("AB,,OVER,400") == lower
  expect verdict_with_control("AB,,500,OVER") == upper
  expect verdict_with_control("BB,,OVER,4844") == upper
  expect verdict_with_control("BB,,OVER,4845") is :accepted(_)
}

// As in the test where just one of three controls worked, but there's a second AA that failed.
test "an empty well isn't called because the one control that worked is unread" {
  plate = called("""
    P,A1,blank,,300,200,,
    P,A2,AA,,{each("OVER,400", "4100,", "OVER,OVER", "OVER,")},,
    P,A3,AA,,360,200,,
    P,A4,AB,,345,215,,
    P,A5,BB,,325,235,,
    P,B1,sample,empty,310,255,,
    P,B2,sample,hybrid,2200,2250,,
    """)

  expect plate.calls() == [(none, :plate_refused), (:ab, :plate_refused)]
  expect plate.verdict == :refused(:most_controls_failed)
}

test "a bright unread control costs its plate only if it outshines a call sixteen times" {
  rows = "{sound_plate}\nP,B1,sample,,1300,1200,,\nP,B2,sample,,310,200,,\nP,B3,sample,,1100,500,,"
  expect called("{rows}\nP,H1,AA,,32300,,,").calls()
    == [(:ab, :called(:ab)), (none, :too_faint), (none, :between_regions)]
  expect called("{rows}\nP,H1,AA,,32300.001,,,").verdict == :refused(:most_controls_failed)
}

const sound_controls = "P,A2,AA,,4100,400,,\nP,A3,AB,,2300,2200,,\nP,A4,BB,,500,4000,,"

fn called_with_blanks(first: Str, second: Str, sample: Str) -> CalledPlate {
  called("P,A1,blank,,{first},,\n{sound_controls}\nP,A5,blank,,{second},,\nP,B1,sample,,{sample},,")
}

test "a half-read blank shows another's glow" {
  (clean, glowing) = each(("300,", "1200,200"), (",200", "300,1100"))
  plate = called_with_blanks(clean, glowing, sample: "1100,1000")
  expect plate.verdict == :refused(:blank_glows("A5"))
  expect plate.calls() == [(none, :plate_refused)]
}

test "a half-read blank has no part in the background or the faint limit" {
  expect called_with_blanks("425,", "1200,200", sample: "2300,2200").verdict
    == :refused(:blank_glows("A5"))

  plate = called_with_blanks("426,", "1200,200", sample: "2300,2200")
  expect plate.verdict is :accepted(accepted) and accepted.faint_limit == 775
  expect plate.outcomes[0].signal == Signal { fam: 1100, hex: 2000 }
  expect plate.calls() == [(:ab, :called(:ab))]
}

test "one half-read blank shows the glow in another" {
  plate = called("{sound_plate}\nP,H1,blank,,299,,,\nP,H2,blank,,1299,,,")
  expect plate.verdict == :refused(:blank_glows("H2"))
}

test "a control that only saturates doesn't cost a good plate" {
  samples = "P,B1,sample,,9500,600,,\nP,B2,sample,,700,9400,,\nP,B3,sample,,850,750,,"
  plate = called("{sound_plate}\nP,A5,AB,,{each("OVER,OVER", "OVER,9400")},,\n{samples}")
  expect plate.calls() == [(:aa, :called(:aa)), (:bb, :called(:bb)), (:ab, :called(:ab))]
}

// The dim sample's brightness is 1100, and sixteen times that is 17600.
test "an unread control is only as bright as its brighter dye" {
  rows = "{sound_plate}\nP,A5,AB,,OVER,OVER,,\nP,B2,sample,,850,750,,"
  (level, above) = each(("17900,600", "17901,600"), ("600,17800", "600,17800.001"))
  expect called("{rows}\nP,B1,sample,,{level},,").calls()[0] == (:ab, :called(:ab))
  expect called("{rows}\nP,B1,sample,,{above},,").verdict == :refused(:most_controls_failed)
}

test "the first blank with an OVER is named, even after another that glows" {
  rows = "P,H1,blank,,{each("1500,", "1500,200")},,\nP,H3,blank,,,OVER,,\nP,H2,blank,,OVER,200,,"
  expect called("{sound_plate}\n{rows}").verdict == :refused(:blank_glows("H3"))
}

test "a saturated control is named only in place of a lack of its own genotype" {
  blank = "P,A1,blank,,300,200,,"
  saturated = "P,H3,BB,,500,OVER,,\nP,H2,AB,,OVER,,,\nP,H1,AB,,OVER,OVER,,"
  expect called(saturated).verdict == :refused(:no_blanks)
  expect called("{blank}\n{saturated}").verdict == :refused(:control_too_bright("H3"))
  expect called("{blank}\nP,A2,AA,,4100,400,,\n{saturated}").verdict
    == :refused(:control_too_bright("H2"))
  expect called("{blank}\nP,A4,BB,,500,4000,,\n{saturated}").verdict
    == :refused(:no_bright_control(:aa))
}

test "the first blank whose raw sum is above every read control's is named" {
  rows = "P,A2,AA,,300,200,,\nP,H1,blank,,300,200,,"
  expect called(rows).verdict == :refused(:no_bright_control(:aa))
  expect called("{rows}\nP,H3,blank,,300,200.001,,\nP,H2,blank,,310,210,,").verdict
    == :refused(:blank_outshines_controls("H3"))
  expect called("P,A1,blank,,4100,4000,,").verdict == :refused(:no_controls)
}
