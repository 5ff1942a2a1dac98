// Decides whether a plate gets new calls, and if not, why.
import ./calibration { Calibration, CorrectedControl, Fault }
import ./dyes { Dye, RawLevel }
import ./legacy { Corrected }
import ./plate { Plate }
import ./reason_rules
import ./reasons { Refusal }
import ./rules
import ./unread
import ./unread_rules

pub type Decision = accepted(Calibration) | refused(Refusal)

// Makes all of a plate's checks, in order. The first that fails gives the reason. `controls` and
// `samples` are Python's answers for those that were read.
pub fn decide(plate: Plate, controls: [Corrected], samples: [Corrected]) -> Decision {
  require controls.size == plate.controls.size
  claim if fails { legacy.correct failed _ }
  claim if succeeds { is_decision(result, plate, paired(plate, controls), samples) }

  // No plate is called if one of its blanks was too bright to measure.
  claim if succeeds and result is :accepted(_) {
    every blank in plate.unread_blanks { blank.cells.fam != :over and blank.cells.hex != :over }
  }

  // Nor if one blank is a faint limit or more above another, in a dye that was measured in both.
  claim if succeeds and result is :accepted(accepted) {
    unread_rules.are_blanks_within(accepted.faint_limit.units, plate)
  }

  // The lab is never sent after a missing or dim well when the trouble is one that's too bright.
  claim if succeeds and result is :refused(reason) { not reason_rules.misleads(reason, plate) }

  // No blank may be too bright to measure.
  if plate.unread_blanks.first_where(blank => blank.cells.has_over()) is some(blank) {
    return refused_for(:blank_glows(blank.well))
  }

  // The read wells need, in this order: a blank, a control, no glow in a blank, a bright control of
  // each genotype, no overlap, and most of the controls to have worked.
  corrected = corrected_controls(plate, controls)
  accepted = calibration.calibrate(plate.blanks, corrected, plate.unread_blanks) catch fault {
    return :refused(reasons.explain(fault, plate))
  }

  proof blanks_are_alike(accepted, plate, corrected)

  // What's left of the unread wells may not show glow, overlap or failed controls either.
  if plate.unread_blanks.first_where(blank => unread.glows(blank, accepted)) is some(blank) {
    return refused_for(:blank_glows(blank.well))
  }

  least = unread.least_signals(plate)
  if unread.first_overlap(plate.unread_controls, least, accepted) is some(pair) {
    return refused_for(:controls_overlap(pair))
  }

  if unread.outshine_a_call(least, samples, accepted) { return refused_for(:most_controls_failed) }
  :accepted(accepted)
}

fn refused_for(take fault: Fault) -> Decision { :refused(:fault(fault)) }

fn corrected_controls(plate: Plate, answers: [Corrected]) -> List<CorrectedControl> {
  require answers.size == plate.controls.size
  claim result == paired(plate, answers)

  List.filled_by(answers.size, at => CorrectedControl {
    genotype: plate.controls[at].genotype,
    reading: plate.controls[at].reading,
    signal: answers[at].signal,
  })
}

spec fn is_decision(
  decision: Decision,
  plate: Plate,
  controls: [CorrectedControl],
  samples: [Corrected],
) -> Bool {
  if plate.unread_blanks.find_where(blank => reason_rules.is_saturated(blank.cells)) is some(at) {
    decision == :refused(:fault(:blank_glows(plate.unread_blanks[at].well)))
  } else if not rules.is_sound(plate.blanks, controls, plate.unread_blanks) {
    any calibration.calibrate failed fault {
      rules.is_first_fault(fault, plate.blanks, controls, plate.unread_blanks)
        and decision is :refused(reason)
        and reason_rules.is_explanation(reason, fault, plate)
    }
  } else {
    any calibration.calibrate returned accepted {
      rules.is_drawn_from(accepted, plate.blanks, controls)
        and rules.is_dark_level(accepted.dark, plate.blanks, controls, plate.unread_blanks)
        and unread_rules.is_decision(decision, plate, accepted, samples)
    }
  }
}

spec fn paired(plate: Plate, answers: [Corrected]) -> [CorrectedControl] {
  require answers.size == plate.controls.size

  range_list(0, answers.size).map(at => CorrectedControl {
    genotype: plate.controls[at].genotype,
    reading: plate.controls[at].reading,
    signal: answers[at].signal,
  })
}

// No blank is below the dark level or a faint limit above it, so none is that far above another.
proof fn blanks_are_alike(accepted: Calibration, plate: Plate, controls: [CorrectedControl]) {
  require rules.is_sound(plate.blanks, controls, plate.unread_blanks)
  require rules.is_drawn_from(accepted, plate.blanks, controls)
  require rules.is_dark_level(accepted.dark, plate.blanks, controls, plate.unread_blanks)
  claim if not unread_rules.has_glow(plate, accepted) {
    unread_rules.are_blanks_within(accepted.faint_limit.units, plate)
  }

  dark = accepted.dark
  limit = accepted.faint_limit.units
  bright = rules.bright_controls(plate.blanks, controls)
  wells = rules.references(plate.blanks, bright, plate.unread_blanks)
  prove every at, blank in plate.blanks { wells[at] == blank.reading }
  prove every blank in plate.blanks { rules.raw_sum(blank.reading) - rules.raw_sum(dark) < limit }

  if unread_rules.has_glow(plate, accepted) { return }
  prove every blank in plate.unread_blanks {
    is_just_above(blank.cells.fam, dark.fam, limit)
      and is_just_above(blank.cells.hex, dark.hex, limit)
  }
}

spec fn is_just_above(dye: Dye, dark: RawLevel, limit: Int) -> Bool {
  :measured(level) = dye else return true
  0 <= level.units - dark.units < limit
}
