// Which check gives the reason, when a plate fails more than one.
import ./calibration { leaky_controls }
import ./fixtures { usual_plate }
import ./methods { called }

test "a plate that its other wells refuse keeps their reason, unless a blank has an OVER" {
  expect called("P,H1,blank,,9000,,,\n{leaky_controls}").verdict == :refused(:no_blanks)
  expect called("P,H1,blank,,OVER,OVER,,\n{leaky_controls}").verdict == :refused(:blank_glows("H1"))
}

test "the first blank with an OVER is named, even after another that glows" {
  rows = "P,H1,blank,,{each("1500,", "1500,200")},,\nP,H3,blank,,,OVER,,\nP,H2,blank,,OVER,200,,"
  expect called("{usual_plate("P")}\n{rows}").verdict == :refused(:blank_glows("H3"))
}
