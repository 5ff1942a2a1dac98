import server/scenarios { run_command }
import ./fixtures { usual_controls }
import ./main { printed, with_wells }
import ./methods { called }

test "a saturated control is named only in place of a lack of its own genotype" {
  blank = "P,A1,blank,,300,200,,"
  saturated = "P,H3,BB,,500,OVER,,\nP,H2,AB,,OVER,,,\nP,H1,AB,,OVER,OVER,,"
  expect called(saturated).decision == :refused(:fault(:no_blanks))
  expect called("{blank}\n{saturated}").decision == :refused(:control_too_bright("H3"))
  expect called("{blank}\nP,A2,AA,,4100,400,,\n{saturated}").decision
    == :refused(:control_too_bright("H2"))
  expect called("{blank}\nP,A4,BB,,500,4000,,\n{saturated}").decision
    == :refused(:fault(:no_bright_control(:aa)))
}

test "the first blank whose raw sum is above every read control's is named" {
  rows = "P,A2,AA,,300,200,,\nP,H1,blank,,300,200,,"
  expect called(rows).decision == :refused(:fault(:no_bright_control(:aa)))
  expect called("{rows}\nP,H3,blank,,300,200.001,,\nP,H2,blank,,310,210,,").decision
    == :refused(:blank_outshines_controls("H3"))
  expect called("P,A1,blank,,4100,4000,,").decision == :refused(:fault(:no_controls))
}

test "a reason names the well that's too bright, and not one that seems to be missing"
    with scenarios {
  rows = """
    P1,A1,blank,,4100,4000,,
    {usual_controls("P1")}
    P2,A1,blank,,OVER,OVER,,
    {usual_controls("P2")}
    P3,A1,blank,,300,200,,
    P3,A2,AA,,OVER,400,,
    P3,A3,AB,,2300,2200,,
    P3,A4,BB,,500,4000,,
    P4,A1,blank,,300,200,,
    P4,A2,AA,,OVER,400,,
    P4,A3,AB,,OVER,OVER,,
    P4,A4,BB,,500,OVER,,
    P5,A1,blank,,4100,4000,,
    P5,A2,AA,,OVER,400,,
    P5,A3,AB,,2300,2200,,
    P5,A4,BB,,500,4000,,
    P6,A1,blank,,300,200,,
    P6,A2,AA,,310,200,,
    P6,A3,AB,,2300,2200,,
    P6,A4,BB,,500,4000,,
    P6,A5,BB,,500,OVER,,
    P7,A1,blank,,300,200,,
    P7,A2,AA,,290,210,,
    P7,A3,AB,,300,190,,
    P7,A4,BB,,280,200,,
    P3,B1,sample,s1,2200,2250,Alba,Bruna
    """

  expected = """
    Plates, with each region as HEX's share of the brightness
    P1  no new calls: the blank in A1 is brighter than every read control
    P2  no new calls: the blank in A1 glows; unread: A1
    P3  no new calls: the control in A2 is too bright to read; unread: A2
    P4  no new calls: the control in A2 is too bright to read; unread: A2 A3 A4
    P5  no new calls: the control in A2 is too bright to read; unread: A2
    P6  no new calls: it has no AA control that's bright enough; unread: A5
    P7  no new calls: it has no AA control that's bright enough

    Old calls (rows) against new calls (columns)
              AA  AB  BB  faint  between  bad plate  total
    AA         0   0   0      0        0          0      0
    AB         0   0   0      0        0          1      1
    BB         0   0   0      0        0          0      0
    uncalled   0   0   0      0        0          0      0
    total      0   0   0      0        0          1      1

    Calls against the recorded parents
                                  old  new
    called                          1    0
      and contradict the parents    0    0
    called by both methods          0    0
      and contradict the parents    0    0

    Changed calls: 1
    plate  well  sample  old  new        parents  contradicts
    P3     B1    s1      AB   bad plate  AA x BB  neither
    """

  with_wells(rows, () => {
    expect run_command("wells.csv parents.csv") == printed(expected)
  })
}
