// Runs the old method and the new one on each plate.
import ./calibration { Calibration, Call, CorrectedControl }
import ./dyes { Dye, RawLevel, Reading, Signal }
import ./genotype { Genotype }
import ./legacy { Corrected }
import ./plate { Blank, Plate, Sample }
import ./reason_rules
import ./reasons { Refusal }
import ./rules
import ./unread
import ./unread_rules

// An unread sample has no signal.
pub data Outcome { sample: Sample, signal: Signal?, old_call: Genotype?, new_call: Call }

// A sample that neither method calls hasn't changed, whatever the reasons.
pub fn Outcome.is_changed(self) -> Bool {
  claim result == match @new_call {
    :called(genotype) => @old_call != genotype
    else => @old_call is not none
  }

  @old_call != @new_call.genotype()
}

pub type Decision = accepted(Calibration) | refused(Refusal)

pub data CalledPlate {
  name: Text,
  marker: Text,
  decision: Decision,
  outcomes: List<Outcome>,
  unread_wells: List<Text>,
}

pub fn call_plate(plate: Plate) -> CalledPlate {
  claim if fails { legacy.correct failed _ }
  claim if succeeds {
    result.name == plate.name
      and result.marker == plate.marker
      and result.unread_wells == plate.unread_wells
  }

  // The decision is the one that this plate's own blanks and controls call for. If they pass,
  // it's refused just when its unread ones give a reason. Either reason is then explained.
  claim if succeeds {
    any legacy.correct(readings, blanks) returned corrected {
      readings == plate.controls.map(control => control.reading)
        and blanks == plate.blanks.map(blank => blank.reading)
        and ((any reasons.explain(found, _) returned _ {
          is_decision_on(:refused(:fault(found)), plate, corrected)
            and result.decision == :refused(reasons.explain(found, plate))
        })
          or any unread.objection(given, accepted, answers) returned reason {
            given == plate
              and answers == answers_in(result.outcomes)
              and is_decision_on(:accepted(accepted), plate, corrected)
              and result.decision
                == if reason is some(refusal) {
                  Decision.refused(reasons.explain(refusal, plate))
                } else {
                  Decision.accepted(accepted)
                }
          })
    }
  }

  // A read sample's signal and old call come from its own reading and this plate's blanks. Python
  // is told nothing of the unread ones.
  claim if succeeds {
    any legacy.correct(readings, blanks) returned corrected {
      readings == plate.samples.filter_map(sample => sample.reading)
        and blanks == plate.blanks.map(blank => blank.reading)
        and answers_in(result.outcomes) == corrected
    }
  }

  // No plate is called if one of its blanks was too bright to measure.
  claim if succeeds and result.decision is :accepted(_) {
    every blank in plate.unread_blanks { blank.cells.fam != :over and blank.cells.hex != :over }
  }

  // Nor if one blank is a faint limit or more above another, in a dye that was measured in both.
  claim if succeeds and result.decision is :accepted(accepted) {
    unread_rules.are_blanks_within(accepted.faint_limit.units, plate)
  }

  // The lab is never sent after a missing or dim well when the trouble is one that's too bright.
  claim if succeeds and result.decision is :refused(reason) {
    not reason_rules.misleads(reason, plate)
  }

  // No sample is dropped or repeated, even on a plate that's refused.
  claim if succeeds {
    result.outcomes.size == plate.samples.size
      and every at, outcome in result.outcomes { outcome.sample == plate.samples[at] }
  }

  claim if succeeds {
    every outcome in result.outcomes { is_called_by(result.decision, outcome) }
  }

  // An unread sample is never given a genotype, by either method.
  claim if succeeds {
    every outcome in result.outcomes {
      if outcome.sample.reading is none {
        outcome.old_call is none and outcome.new_call is not :called(_)
      }
    }
  }

  blanks = plate.blanks.map(blank => blank.reading)
  controls = legacy.correct(plate.controls.map(control => control.reading), blanks)
  samples = legacy.correct(plate.samples.filter_map(sample => sample.reading), blanks)
  var decision = decide(plate, controls)
  proof blanks_are_alike(decision, plate, controls)
  if decision is :accepted(accepted)
      and unread.objection(plate, accepted, samples) is some(refusal) {
    decision = :refused(:fault(refusal))
  }

  if decision is :refused(:fault(found)) { decision = :refused(reasons.explain(found, plate)) }
  outcomes = call_samples(plate.samples, samples, decision)
  CalledPlate {
    name: plate.name,
    marker: plate.marker,
    decision: decision,
    outcomes,
    unread_wells: plate.unread_wells,
  }
}

// There's an answer for each sample that has a reading, in the same order.
fn call_samples(samples: [Sample], answers: [Corrected], decision: Decision) -> List<Outcome> {
  proved require answers.size == samples.filter_map(sample => sample.reading).size
  claim result.size == samples.size and every at, outcome in result {
    outcome.sample == samples[at] and is_called_by(decision, outcome)
  }

  claim answers_in(result) == answers

  var outcomes = List<Outcome>(), next = 0
  outcomes.reserve(samples.size)
  for at, sample in samples {
    invariant next == samples[..at].filter_map(each => each.reading).size
    invariant answers_in(outcomes) == answers[..next]

    if sample.reading is none {
      outcomes.push(Outcome { sample, signal: none, old_call: none, new_call: :unread })
    } else {
      Corrected { signal, old_call } = answers[next]
      outcomes.push(Outcome { sample, signal, old_call, new_call: decision.call(signal) })
      next += 1
    }
  }

  outcomes
}

fn decide(plate: Plate, corrected: [Corrected]) -> Decision {
  require corrected.size == plate.controls.size
  claim is_decision_on(result, plate, corrected)

  controls = List.filled_by(corrected.size, at => CorrectedControl {
    genotype: plate.controls[at].genotype,
    reading: plate.controls[at].reading,
    signal: corrected[at].signal,
  })

  prove controls == paired(plate, corrected)
  :accepted(calibration.calibrate(plate.blanks, controls, plate.unread_blanks) catch refusal {
    return :refused(:fault(refusal))
  })
}

fn Decision.call(self, signal: Signal) -> Call {
  match self {
    :accepted(accepted) => accepted.call(signal)
    :refused(_) => :plate_refused
  }
}

spec fn answers_in(outcomes: [Outcome]) -> [Corrected] {
  outcomes.filter_map(outcome => Corrected {
    signal: try outcome.signal,
    old_call: outcome.old_call,
  })
}

spec fn is_called_by(decision: Decision, outcome: Outcome) -> Bool {
  if outcome.sample.reading is none {
    return outcome.signal is none and outcome.old_call is none and outcome.new_call == :unread
  }

  outcome.signal is some(signal) and match decision {
    :accepted(accepted) => outcome.new_call == accepted.call(signal)
    :refused(_) => outcome.new_call == :plate_refused
  }
}

spec fn is_decision_on(decision: Decision, plate: Plate, corrected: [Corrected]) -> Bool {
  if corrected.size != plate.controls.size { return false }
  controls = paired(plate, corrected)
  match decision {
    :accepted(accepted) => rules.is_sound(plate.blanks, controls, plate.unread_blanks)
      and rules.is_drawn_from(accepted, plate.blanks, controls)
      and rules.is_dark_level(accepted.dark, plate.blanks, controls, plate.unread_blanks)
    :refused(refusal) => not rules.is_sound(plate.blanks, controls, plate.unread_blanks)
      and refusal is :fault(fault)
      and rules.is_first_fault(fault, plate.blanks, controls, plate.unread_blanks)
  }
}

spec fn paired(plate: Plate, corrected: [Corrected]) -> [CorrectedControl] {
  require corrected.size == plate.controls.size

  range_list(0, corrected.size).map(at => CorrectedControl {
    genotype: plate.controls[at].genotype,
    reading: plate.controls[at].reading,
    signal: corrected[at].signal,
  })
}

// No blank is below the dark level or a faint limit above it, so none is that far above another.
proof fn blanks_are_alike(decision: Decision, plate: Plate, corrected: [Corrected]) {
  require is_decision_on(decision, plate, corrected)
  claim if decision is :accepted(accepted) and not unread_rules.has_glow(plate, accepted) {
    unread_rules.are_blanks_within(accepted.faint_limit.units, plate)
  }

  :accepted(calibrated) = decision else return
  dark = calibrated.dark
  bright = rules.bright_controls(plate.blanks, paired(plate, corrected))
  wells = rules.references(plate.blanks, bright, plate.unread_blanks)
  prove every at, blank in plate.blanks { wells[at] == blank.reading }
  prove every blank in plate.blanks {
    rules.raw_sum(blank.reading) - rules.raw_sum(dark) < calibrated.faint_limit.units
  }

  if unread_rules.has_glow(plate, calibrated) { return }
  limit = calibrated.faint_limit.units
  prove every blank in plate.unread_blanks {
    is_just_above(blank.cells.fam, dark.fam, limit)
      and is_just_above(blank.cells.hex, dark.hex, limit)
  }
}

spec fn is_just_above(dye: Dye, dark: RawLevel, limit: Int) -> Bool {
  :measured(level) = dye else return true
  0 <= level.units - dark.units < limit
}
