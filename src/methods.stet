// Runs the old method and the new one on each plate.
import ./calibration { Calibration, Call, Control, Refusal }
import ./dyes { Reading, Signal }
import ./genotype { Genotype }
import ./legacy { Corrected }
import ./plate { Blank, Plate, Sample }
import ./rules

pub data Outcome { sample: Sample, signal: Signal, old_call: Genotype?, new_call: Call }

// A sample that neither method calls hasn't changed, whatever the reasons.
pub fn Outcome.is_changed(self) -> Bool {
  claim result == match @new_call {
    :called(genotype) => @old_call != genotype
    else => @old_call is not none
  }

  @old_call != @new_call.genotype()
}

pub type Verdict = accepted(Calibration) | refused(Refusal)

pub data CalledPlate { name: Text, marker: Text, verdict: Verdict, outcomes: List<Outcome> }

pub fn call_plate(plate: Plate) -> CalledPlate {
  claim if fails { legacy.correct failed _ }
  claim if succeeds { result.name == plate.name and result.marker == plate.marker }

  // The verdict is the one that this plate's own blanks and controls call for.
  claim if succeeds {
    any legacy.correct(readings, blanks) returned corrected {
      readings == plate.controls.map(control => control.reading)
        and blanks == plate.blanks.map(blank => blank.reading)
        and is_verdict_on(result.verdict, plate, corrected)
    }
  }

  // A sample's signal and old call come from its own reading and this plate's blanks.
  claim if succeeds {
    any legacy.correct(readings, blanks) returned corrected {
      readings == plate.samples.map(sample => sample.reading)
        and blanks == plate.blanks.map(blank => blank.reading)
        and result.outcomes.size == corrected.size
        and every at, outcome in result.outcomes {
          outcome.signal == corrected[at].signal and outcome.old_call == corrected[at].old_call
        }
    }
  }

  // No sample is dropped or repeated, even on a plate that's refused.
  claim if succeeds {
    result.outcomes.size == plate.samples.size
      and every at, outcome in result.outcomes { outcome.sample == plate.samples[at] }
  }

  claim if succeeds {
    every outcome in result.outcomes {
      match result.verdict {
        :accepted(accepted) => outcome.new_call == accepted.call(outcome.signal)
        :refused(_) => outcome.new_call == :plate_refused
      }
    }
  }

  blanks = plate.blanks.map(blank => blank.reading)
  controls = legacy.correct(plate.controls.map(control => control.reading), blanks)
  samples = legacy.correct(plate.samples.map(sample => sample.reading), blanks)
  verdict = judge(plate, controls)
  outcomes = List.filled_by(plate.samples.size, at => Outcome {
    sample: plate.samples[at],
    signal: samples[at].signal,
    old_call: samples[at].old_call,
    new_call: verdict.call(samples[at].signal),
  })

  CalledPlate { name: plate.name, marker: plate.marker, verdict, outcomes }
}

fn judge(plate: Plate, corrected: [Corrected]) -> Verdict {
  require corrected.size == plate.controls.size
  claim is_verdict_on(result, plate, corrected)

  controls = List.filled_by(corrected.size, at => Control {
    genotype: plate.controls[at].genotype,
    reading: plate.controls[at].reading,
    signal: corrected[at].signal,
  })

  prove controls == paired(plate, corrected)
  :accepted(calibration.calibrate(plate.blanks, controls) catch refusal {
    return :refused(refusal)
  })
}

fn Verdict.call(self, signal: Signal) -> Call {
  match self {
    :accepted(accepted) => accepted.call(signal)
    :refused(_) => :plate_refused
  }
}

spec fn is_verdict_on(verdict: Verdict, plate: Plate, corrected: [Corrected]) -> Bool {
  if corrected.size != plate.controls.size { return false }
  controls = paired(plate, corrected)
  match verdict {
    :accepted(accepted) => rules.is_sound(plate.blanks, controls)
      and rules.is_drawn_from(accepted, plate.blanks, controls)
    :refused(refusal) => not rules.is_sound(plate.blanks, controls)
      and rules.is_reason(refusal, plate.blanks, controls)
  }
}

spec fn paired(plate: Plate, corrected: [Corrected]) -> [Control] {
  require corrected.size == plate.controls.size

  range_list(0, corrected.size).map(at => Control {
    genotype: plate.controls[at].genotype,
    reading: plate.controls[at].reading,
    signal: corrected[at].signal,
  })
}
