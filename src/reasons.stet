// Chooses the reason that a refused plate is given. It has no part in whether a plate is refused.
import ./calibration { Fault }
import ./plate { Plate }
import ./reason_rules

// Why a plate gets no new calls: the check that it failed, or the well that made it fail.
pub type Refusal =
  | fault(Fault)
  | control_too_bright(well: Text)
  | blank_outshines_controls(well: Text)

// A well that's too bright can make a control seem to be missing or dim. This returns a reason that
// names such a well, or else just the fault.
pub fn explain(fault: Fault, plate: Plate) -> Refusal {
  claim reason_rules.is_explanation(result, fault, plate)

  if fault is not :no_controls | :no_bright_control(_) { return :fault(fault) }
  saturated = plate.unread_controls.first_where(control => {
    control.cells.has_over()
      and (fault == :no_controls or fault == :no_bright_control(control.genotype))
  })

  if saturated is some(control) { return :control_too_bright(control.well) }
  brightest = plate.controls.map(control => control.reading.total()).max() else return :fault(fault)
  brighter = plate.blanks.first_where(blank => blank.reading.total() > brightest)
  if brighter is some(blank) { :blank_outshines_controls(blank.well) } else { :fault(fault) }
}
