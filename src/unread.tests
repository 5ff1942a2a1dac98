import ./checks { Decision }
import ./fixtures { usual_controls, usual_plate }
import ./methods { CalledPlate, called, calls_on }

// Unread blanks

fn called_with_blanks(first: Str, second: Str, sample: Str) -> CalledPlate {
  called(
    "P,A1,blank,,{first},,\n{usual_controls("P")}\nP,A5,blank,,{second},,\nP,B1,sample,,{sample},,"
  )
}

test "an unread blank that neither glows nor lowers the dark level is skipped" {
  levels = each(",", "1299.999,", ",1199.999")
  rows = "{usual_plate("P")}\nP,B1,sample,,2200,2250,,"
  expect called("P,H1,blank,,{levels},,\n{rows}")
    == CalledPlate { ..called(rows), unread_wells: ["H1"] }
}

test "an unread blank that shows glow still costs its plate" {
  levels = each("OVER,OVER", "OVER,", ",OVER", "OVER,200", "300,OVER", "1300,", ",1200")
  plate = called("{usual_plate("P")}\nP,H1,blank,,{levels},,\nP,B1,sample,,2200,2250,,")
  expect plate.decision == :refused(:fault(:blank_glows("H1")))
  expect calls_on(plate) == [(:ab, :plate_refused)]
}

test "a very dark unread blank costs its plate only if it makes another seem to glow" {
  rows = "{usual_plate("P")}\nP,B1,sample,,2200,2250,,"
  expect called("P,H1,blank,,{each(",0", "-699.999,")},,\n{rows}").outcomes == called(rows).outcomes
  expect called("P,H1,blank,,{each("-700,", "-5000,")},,\n{rows}").decision
    == :refused(:fault(:blank_glows("A1")))
}

test "a half-read blank shows another's glow" {
  (clean, glowing) = each(("300,", "1200,200"), (",200", "300,1100"))
  plate = called_with_blanks(clean, glowing, sample: "1100,1000")
  expect plate.decision == :refused(:fault(:blank_glows("A5")))
  expect calls_on(plate) == [(none, :plate_refused)]
}

test "one half-read blank shows the glow in another" {
  plate = called("{usual_plate("P")}\nP,H1,blank,,299,,,\nP,H2,blank,,1299,,,")
  expect plate.decision == :refused(:fault(:blank_glows("H2")))
}

test "a half-read blank has no part in the background or the faint limit" {
  expect called_with_blanks("425,", "1200,200", sample: "2300,2200").decision
    == :refused(:fault(:blank_glows("A5")))

  plate = called_with_blanks("426,", "1200,200", sample: "2300,2200")
  expect plate.decision is :accepted(accepted) and accepted.faint_limit == 775
  expect plate.outcomes[0].signal == Signal { fam: 1100, hex: 2000 }
  expect calls_on(plate) == [(:ab, :called(:ab))]
}

// Unread controls

fn decision_with_control(cells: Str) -> Decision {
  called("{usual_plate("P")}\nP,H1,{cells},,").decision
}

test "an unread control that could be sound is skipped" {
  control = each(
    "AA,,OVER,400",
    "AB,,OVER,2200",
    "AB,,2300,OVER",
    "BB,,500,OVER",
    "AA,,OVER,OVER",
    "AA,,,4000",
    "BB,,4100,",
    "AB,,,",
  )
  rows = "{usual_plate("P")}\nP,B1,sample,,2200,2250,,\nP,B2,sample,,310,200,,"
  expect called("P,H1,{control},,\n{rows}") == CalledPlate { ..called(rows), unread_wells: ["H1"] }
}

test "a control that only saturates doesn't cost a good plate" {
  samples = "P,B1,sample,,9500,600,,\nP,B2,sample,,700,9400,,\nP,B3,sample,,850,750,,"
  plate = called("{usual_plate("P")}\nP,A5,AB,,{each("OVER,OVER", "OVER,9400")},,\n{samples}")
  expect calls_on(plate) == [(:aa, :called(:aa)), (:bb, :called(:bb)), (:ab, :called(:ab))]
}

// The read controls' shares are 5%, 50% and 95%, and an OVER is at least 3800 once it's corrected.
test "an unread control that overlaps whatever it read still costs its plate" {
  lower = Decision.refused(:fault(:controls_overlap(Overlap { lower: :aa, upper: :ab })))
  upper = Decision.refused(:fault(:controls_overlap(Overlap { lower: :ab, upper: :bb })))
  expect decision_with_control("AA,,400,OVER") == lower
  expect decision_with_control("AB,,OVER,400") == lower
  expect decision_with_control("AB,,500,OVER") == upper
  expect decision_with_control("BB,,OVER,4844") == upper
  expect decision_with_control("BB,,OVER,4845") is :accepted(_)
}

// README.md lists this among the limits.
test "two unread controls aren't compared with each other" {
  rows = "{usual_plate("P")}\nP,H1,AA,,9000,OVER,,\nP,H2,AB,,OVER,2200,,"
  expect called(rows).decision is :accepted(_)
}

// README.md lists this among the limits.
test "one very bright sample can make a control with an OVER overlap" {
  rows = "{usual_plate("P")}\nP,H1,AB,,OVER,2300,,"
  expect called(rows).decision is :accepted(_)
  expect called("{rows}\nP,B1,sample,,30000,500,,").decision
    == :refused(:fault(:controls_overlap(Overlap { lower: :aa, upper: :ab })))
}

test "a bright unread control costs its plate only if it outshines a call sixteen times" {
  rows =
    "{usual_plate("P")}\nP,B1,sample,,1300,1200,,\nP,B2,sample,,310,200,,\nP,B3,sample,,1100,500,,"
  expect calls_on(called("{rows}\nP,H1,AA,,32300,,,"))
    == [(:ab, :called(:ab)), (none, :too_faint), (none, :between_regions)]
  expect called("{rows}\nP,H1,AA,,32300.001,,,").decision == :refused(:fault(:most_controls_failed))
}

// The dim sample's brightness is 1100, and sixteen times that is 17600.
test "an unread control is only as bright as its brighter dye" {
  rows = "{usual_plate("P")}\nP,A5,AB,,OVER,OVER,,\nP,B2,sample,,850,750,,"
  (level, above) = each(("17900,600", "17901,600"), ("600,17800", "600,17800.001"))
  expect calls_on(called("{rows}\nP,B1,sample,,{level},,"))[0] == (:ab, :called(:ab))
  expect called("{rows}\nP,B1,sample,,{above},,").decision
    == :refused(:fault(:most_controls_failed))
}

// As in the test in calibration.tests where just one of three controls worked, but there's a
// second AA that failed.
test "an empty well isn't called because the one control that worked is unread" {
  plate = called("""
    P,A1,blank,,300,200,,
    P,A2,AA,,{each("OVER,400", "4100,", "OVER,OVER", "OVER,")},,
    P,A3,AA,,360,200,,
    P,A4,AB,,345,215,,
    P,A5,BB,,325,235,,
    P,B1,sample,empty,310,255,,
    P,B2,sample,hybrid,2200,2250,,
    """)

  expect calls_on(plate) == [(none, :plate_refused), (:ab, :plate_refused)]
  expect plate.decision == :refused(:fault(:most_controls_failed))
}
