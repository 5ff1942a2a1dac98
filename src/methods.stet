// Runs the old method and the new one on each plate.
import ./calibration { Calibration, Call, Refusal }
import ./dyes { Signal }
import ./genotype { Genotype }
import ./legacy { Corrected }
import ./plate { Plate, Sample }

pub data Outcome { sample: Sample, signal: Signal, old_call: Genotype?, new_call: Call }

// A sample that neither method calls hasn't changed, whatever the reasons.
pub fn Outcome.is_changed(self) -> Bool { @old_call != @new_call.genotype() }

pub type Verdict = accepted(Calibration) | refused(Refusal)

pub data CalledPlate { name: Text, verdict: Verdict, outcomes: List<Outcome> }

pub fn call_plate(plate: Plate) -> CalledPlate {
  // No sample is dropped or repeated, even on a plate that's refused.
  claim if succeeds {
    result.outcomes.size == plate.samples.size
      and every at, outcome in result.outcomes { outcome.sample == plate.samples[at] }
  }

  claim if succeeds {
    every outcome in result.outcomes {
      match result.verdict {
        :accepted(accepted) => outcome.new_call == accepted.call(outcome.signal)
        :refused(_) => outcome.new_call == :plate_refused
      }
    }
  }

  blanks = plate.blanks.map(blank => blank.reading)
  controls = legacy.correct(plate.controls.map(control => control.reading), blanks)
  samples = legacy.correct(plate.samples.map(sample => sample.reading), blanks)
  verdict = judge(plate, controls)
  outcomes = List.filled_by(plate.samples.size, at => Outcome {
    sample: plate.samples[at],
    signal: samples[at].signal,
    old_call: samples[at].old_call,
    new_call: verdict.call(samples[at].signal),
  })

  CalledPlate { name: plate.name, verdict, outcomes }
}

fn judge(plate: Plate, corrected: [Corrected]) -> Verdict {
  require corrected.size == plate.controls.size

  controls = List.filled_by(corrected.size, at => calibration.Control {
    genotype: plate.controls[at].genotype,
    reading: plate.controls[at].reading,
    signal: corrected[at].signal,
  })

  :accepted(calibration.calibrate(plate.blanks, controls) catch refusal {
    return :refused(refusal)
  })
}

fn Verdict.call(self, signal: Signal) -> Call {
  match self {
    :accepted(accepted) => accepted.call(signal)
    :refused(_) => :plate_refused
  }
}
