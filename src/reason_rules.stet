// README.md's rules for the reason that a refused plate is given, stated for use in claims.
import ./calibration { Fault }
import ./dyes { Cells }
import ./plate { Blank, Plate, UnreadControl }
import ./reasons { Refusal }
import ./rules

// Whether a reason names the first well that's too bright, of the first kind that applies, or is
// just the fault if there's none.
pub spec fn is_explanation(reason: Refusal, fault: Fault, plate: Plate) -> Bool {
  if plate.unread_controls.find_where(control => would_explain(control, fault)) is some(at) {
    reason == :control_too_bright(plate.unread_controls[at].well)
  } else if (fault is :no_controls | :no_bright_control(_))
      and plate.blanks.find_where(blank => outshines_controls(blank, plate)) is some(at) {
    reason == :blank_outshines_controls(plate.blanks[at].well)
  } else {
    reason == :fault(fault)
  }
}

// Whether a reason passes over a blank that was too bright to measure, or says that a control is
// missing or dim when a well that's too bright could be why.
pub spec fn misleads(reason: Refusal, plate: Plate) -> Bool {
  if any blank in plate.unread_blanks { is_saturated(blank.cells) } {
    return not any blank in plate.unread_blanks {
      is_saturated(blank.cells) and reason is :fault(:blank_glows(well)) and well == blank.well
    }
  }

  :fault(fault) = reason else return false
  (fault is :no_controls | :no_bright_control(_))
    and ((any control in plate.unread_controls { would_explain(control, fault) })
      or any blank in plate.blanks { outshines_controls(blank, plate) })
}

pub spec fn is_saturated(cells: Cells) -> Bool { cells.fam == :over or cells.hex == :over }

spec fn would_explain(control: UnreadControl, fault: Fault) -> Bool {
  is_saturated(control.cells)
    and (fault == :no_controls or fault == :no_bright_control(control.genotype))
}

spec fn outshines_controls(blank: Blank, plate: Plate) -> Bool {
  plate.controls.size > 0 and every control in plate.controls {
    rules.raw_sum(blank.reading) > rules.raw_sum(control.reading)
  }
}
