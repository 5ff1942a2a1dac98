// An unread blank or control is skipped, but what's left of its row can still show that its plate
// is bad. These are the checks for that, on a plate whose other wells were accepted.
import ./calibration { Calibration, Refusal }
import ./dyes { Cells }
import ./plate { Plate }

// Returns why the plate can't be called after all, if there's a reason.
pub fn objection(plate: Plate, accepted: Calibration) -> Refusal? {
  blank = try plate.unread_blanks.first_where(blank => glows(blank.cells, accepted))
  :blank_glows(blank.well)
}

// An empty dye is never below the dark level, since that's the lowest among all the blanks. So it
// can't make up for glow in the other.
fn glows(blank: Cells, accepted: Calibration) -> Bool {
  match (blank.fam, blank.hex) {
    (:over, _) | (_, :over) => true
    (:measured(fam), _) => fam - accepted.dark.fam >= accepted.faint_limit
    (_, :measured(hex)) => hex - accepted.dark.hex >= accepted.faint_limit
    (:empty, :empty) => false
  }
}
