// Runs the old method and the new one on each plate.
import ./calibration { Call }
import ./checks { Decision }
import ./dyes { Reading, Signal }
import ./genotype { Genotype }
import ./legacy { Corrected }
import ./plate { Marker, Plate, Sample }

// An unread sample has no signal.
pub data Outcome { sample: Sample, signal: Signal?, old_call: Genotype?, new_call: Call }

// A sample that neither method calls hasn't changed, whatever the reasons.
pub fn Outcome.is_changed(self) -> Bool {
  claim result == match @new_call {
    :called(genotype) => @old_call != genotype
    else => @old_call is not none
  }

  @old_call != @new_call.genotype()
}

pub data CalledPlate {
  name: Text,
  marker: Marker,
  decision: Decision,
  outcomes: List<Outcome>,
  unread_wells: List<Text>,
}

pub fn call_plate(plate: Plate) -> CalledPlate {
  claim if fails { legacy.correct failed _ }
  claim if succeeds {
    result.name == plate.name
      and result.marker == plate.marker
      and result.unread_wells == plate.unread_wells
  }

  // The decision is made from this plate's own wells.
  claim if succeeds {
    any checks.decide(given, controls, samples) returned decision {
      given == plate
        and are_answers_for(controls, plate.controls.map(control => control.reading), plate)
        and samples == answers_in(result.outcomes)
        and decision == result.decision
    }
  }

  // A read sample's signal and old call come from its own reading and this plate's blanks. Python
  // is told nothing of the unread ones.
  claim if succeeds {
    are_answers_for(
      answers_in(result.outcomes),
      plate.samples.filter_map(each => each.reading),
      plate,
    )
  }

  // No sample is dropped or repeated, even on a plate that's refused.
  claim if succeeds {
    result.outcomes.size == plate.samples.size
      and every at, outcome in result.outcomes { outcome.sample == plate.samples[at] }
  }

  claim if succeeds {
    every outcome in result.outcomes { is_called_by(result.decision, outcome) }
  }

  // An unread sample is never given a genotype, by either method.
  claim if succeeds {
    every outcome in result.outcomes {
      if outcome.sample.reading is none {
        outcome.old_call is none and outcome.new_call is not :called(_)
      }
    }
  }

  blanks = plate.blanks.map(blank => blank.reading)
  controls = legacy.correct(plate.controls.map(control => control.reading), blanks)
  samples = legacy.correct(plate.samples.filter_map(sample => sample.reading), blanks)
  decision = checks.decide(plate, controls, samples)
  outcomes = call_samples(plate.samples, samples, decision)
  CalledPlate {
    name: plate.name,
    marker: plate.marker,
    decision,
    outcomes,
    unread_wells: plate.unread_wells,
  }
}

// There's an answer for each sample that has a reading, in the same order.
fn call_samples(samples: [Sample], answers: [Corrected], decision: Decision) -> List<Outcome> {
  proved require answers.size == samples.filter_map(sample => sample.reading).size
  claim result.size == samples.size and every at, outcome in result {
    outcome.sample == samples[at] and is_called_by(decision, outcome)
  }

  claim answers_in(result) == answers

  var outcomes = List<Outcome>(), next = 0
  outcomes.reserve(samples.size)
  for at, sample in samples {
    invariant next == samples[..at].filter_map(each => each.reading).size
    invariant answers_in(outcomes) == answers[..next]

    if sample.reading is none {
      outcomes.push(Outcome { sample, signal: none, old_call: none, new_call: :unread })
    } else {
      Corrected { signal, old_call } = answers[next]
      outcomes.push(Outcome { sample, signal, old_call, new_call: new_call(signal, decision) })
      next += 1
    }
  }

  outcomes
}

fn new_call(signal: Signal, decision: Decision) -> Call {
  match decision {
    :accepted(accepted) => accepted.call(signal)
    :refused(_) => :plate_refused
  }
}

// Whether Python gave these answers for these readings and the plate's read blanks.
spec fn are_answers_for(answers: [Corrected], readings: [Reading], plate: Plate) -> Bool {
  any legacy.correct(asked, blanks) returned given {
    asked == readings and blanks == plate.blanks.map(blank => blank.reading) and given == answers
  }
}

spec fn answers_in(outcomes: [Outcome]) -> [Corrected] {
  outcomes.filter_map(outcome => Corrected {
    signal: try outcome.signal,
    old_call: outcome.old_call,
  })
}

spec fn is_called_by(decision: Decision, outcome: Outcome) -> Bool {
  if outcome.sample.reading is none {
    return outcome.signal is none and outcome.old_call is none and outcome.new_call == :unread
  }

  outcome.signal is some(signal) and match decision {
    :accepted(accepted) => outcome.new_call == accepted.call(signal)
    :refused(_) => outcome.new_call == :plate_refused
  }
}
