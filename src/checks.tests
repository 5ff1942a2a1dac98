// A plate's checks together, and which gives the reason if it fails more than one.
import server/scenarios { run_command }
import ./calibration { leaky_controls }
import ./fixtures { usual_plate }
import ./main { printed, with_wells }
import ./methods { called }

test "a plate that its other wells refuse keeps their reason, unless a blank has an OVER" {
  expect called("P,H1,blank,,9000,,,\n{leaky_controls}").decision == :refused(:fault(:no_blanks))
  expect called("P,H1,blank,,OVER,OVER,,\n{leaky_controls}").decision
    == :refused(:fault(:blank_glows("H1")))
}

test "the first blank with an OVER is named, even after another that glows" {
  rows = "P,H1,blank,,{each("1500,", "1500,200")},,\nP,H3,blank,,,OVER,,\nP,H2,blank,,OVER,200,,"
  expect called("{usual_plate("P")}\n{rows}").decision == :refused(:fault(:blank_glows("H3")))
}

test "controls pass at five points apart and four times the median, and no further" with scenarios {
  rows = """
    P1,A1,blank,,300,200,,
    P1,A2,AA,,2500,2000,,
    P1,A3,AB,,2300,2200,,
    P1,A4,BB,,500,4000,,
    P1,B1,sample,s1,2200,2250,Alba,Bruna
    P2,A1,blank,,300,200,,
    P2,A2,AA,,2499,2001,,
    P2,A3,AB,,2300,2200,,
    P2,A4,BB,,500,4000,,
    P2,B1,sample,s2,2200,2250,Alba,Bruna
    P3,A1,blank,,300,200,,
    P3,A2,AA,,4100,400,,
    P3,A3,AB,,500,4000,,
    P3,A4,BB,,2300,2200,,
    P3,B1,sample,s3,2200,2250,Alba,Bruna
    {usual_plate("P4")}
    P4,A5,AA,,15500,1000,,
    P4,B1,sample,s4,2200,2250,Alba,Bruna
    {usual_plate("P5")}
    P5,A5,AA,,15501,1000,,
    P5,B1,sample,s5,2200,2250,Alba,Bruna
    """

  expected = """
    Plates, with each region as HEX's share of the brightness
    P1  AA 0.00-46.66%, AB 48.34-65.00%, BB 80.00-100.00%, too faint below 1000
    P2  no new calls: the AA and AB controls overlap or are out of order
    P3  no new calls: the AB and BB controls overlap or are out of order
    P4  AA 0.00-20.00%, AB 35.00-65.00%, BB 80.00-100.00%, too faint below 1000
    P5  no new calls: most of its controls failed

    Old calls (rows) against new calls (columns)
              AA  AB  BB  faint  between  bad plate  total
    AA         0   0   0      0        0          0      0
    AB         0   2   0      0        0          3      5
    BB         0   0   0      0        0          0      0
    uncalled   0   0   0      0        0          0      0
    total      0   2   0      0        0          3      5

    Calls against the recorded parents
                                  old  new
    called                          5    2
      and contradict the parents    0    0
    called by both methods          2    2
      and contradict the parents    0    0

    Changed calls: 3
    plate  well  sample  old  new        parents  contradicts
    P2     B1    s2      AB   bad plate  AA x BB  neither
    P3     B1    s3      AB   bad plate  AA x BB  neither
    P5     B1    s5      AB   bad plate  AA x BB  neither
    """

  with_wells(rows, () => {
    expect run_command("wells.csv parents.csv") == printed(expected)
  })
}

test "the checks on unread wells come last, apart from a blank's OVER" with scenarios {
  rows = """
    {usual_plate("P1")}
    P1,A5,blank,,1299,,,
    P1,B1,sample,s1,2200,2250,Alba,Bruna
    {usual_plate("P2")}
    P2,A5,blank,,1300,,,
    P2,B1,sample,s2,2200,2250,Alba,Bruna
    {usual_plate("P3")}
    P3,A5,AA,,400,OVER,,
    P3,B1,sample,s3,2200,2250,Alba,Bruna
    {usual_plate("P4")}
    P4,A5,AA,,400,OVER,,
    P4,A6,blank,,,1200,,
    P4,B1,sample,s4,2200,2250,Alba,Bruna
    P5,A1,blank,,300,200,,
    P5,A2,AA,,4100,400,,
    P5,A3,AB,,500,4000,,
    P5,A4,BB,,2300,2200,,
    P5,A5,blank,,1300,,,
    P5,B1,sample,s5,2200,2250,Alba,Bruna
    P6,A1,blank,,300,200,,
    P6,A2,AA,,4100,400,,
    P6,A3,AB,,500,4000,,
    P6,A4,BB,,2300,2200,,
    P6,A5,blank,,OVER,,,
    P6,B1,sample,s6,2200,2250,Alba,Bruna
    """

  expected = """
    Plates, with each region as HEX's share of the brightness
    P1  AA 0.00-20.00%, AB 35.00-65.00%, BB 80.00-100.00%, too faint below 1000; unread: A5
    P2  no new calls: the blank in A5 glows; unread: A5
    P3  no new calls: the AA and AB controls overlap or are out of order; unread: A5
    P4  no new calls: the blank in A6 glows; unread: A5 A6
    P5  no new calls: the AB and BB controls overlap or are out of order; unread: A5
    P6  no new calls: the blank in A5 glows; unread: A5

    Old calls (rows) against new calls (columns)
              AA  AB  BB  faint  between  bad plate  total
    AA         0   0   0      0        0          0      0
    AB         0   1   0      0        0          5      6
    BB         0   0   0      0        0          0      0
    uncalled   0   0   0      0        0          0      0
    total      0   1   0      0        0          5      6

    Calls against the recorded parents
                                  old  new
    called                          6    1
      and contradict the parents    0    0
    called by both methods          1    1
      and contradict the parents    0    0

    Changed calls: 5
    plate  well  sample  old  new        parents  contradicts
    P2     B1    s2      AB   bad plate  AA x BB  neither
    P3     B1    s3      AB   bad plate  AA x BB  neither
    P4     B1    s4      AB   bad plate  AA x BB  neither
    P5     B1    s5      AB   bad plate  AA x BB  neither
    P6     B1    s6      AB   bad plate  AA x BB  neither
    """

  with_wells(rows, () => {
    expect run_command("wells.csv parents.csv") == printed(expected)
  })
}
