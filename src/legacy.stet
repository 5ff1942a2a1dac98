// Calls the lab's older Python module, legacy/fixed_cutoffs.py. legacy.py answers the port.
import glue
import ./dyes { Reading, Signal }
import ./genotype { Genotype }

// The module works in floats.
pub data Dyes { fam: F64, hex: F64 }
pub data Answer { corrected: Dyes, call: Genotype? }

pub port Legacy {
  // Removes the background from each reading, and applies the fixed cutoffs to what's left.
  read_wells(readings: [Dyes], blanks: [Dyes]) readonly -> List<Answer> fails glue.LibraryError
}

pub data Corrected { signal: Signal, old_call: Genotype? }

pub type Failure = raised(Text) | wrong_count | out_of_range

pub Failure is Shown {
  fn text(self) -> Text {
    match self {
      :raised(message) => "the Python module failed: {message}"
      :wrong_count => "the Python module didn't give one answer for each well"
      :out_of_range => "the Python module gave a signal that's out of range"
    }
  }
}

// Returns each reading's signal and old call, given the blanks on its plate.
pub fn correct(readings: [Reading], blanks: [Reading]) -> List<Corrected> {
  claim if succeeds { result.size == readings.size }

  // Python is asked once, about just these wells.
  claim Legacy.read_wells.calls.size == 1
  claim before Legacy.read_wells(asked, asked_blanks) {
    are_floats_of(asked, readings) and are_floats_of(asked_blanks, blanks)
  }

  // Each well gets the answer in its own position, and good answers are never refused.
  claim if succeeds {
    any Legacy.read_wells(_, _) returned answers {
      answers.size == result.size and every at, answer in answers {
        result[at].old_call == answer.call
          and result[at].signal == Signal.of(answer.corrected.fam, answer.corrected.hex)
      }
    }
  }

  claim if fails {
    every Legacy.read_wells(_, _) returned answers {
      answers.size != readings.size or any answer in answers {
        Signal.of(answer.corrected.fam, answer.corrected.hex) is none
      }
    }
  }

  answers = Legacy.read_wells(as_floats(readings), as_floats(blanks)) catch e {
    fail Failure.raised(e.message)
  }

  if answers.size != readings.size { fail Failure.wrong_count }
  answers.map(answer => Corrected {
    signal: Signal.of(answer.corrected.fam, answer.corrected.hex) else fail Failure.out_of_range,
    old_call: answer.call,
  })
}

fn as_floats(readings: [Reading]) -> List<Dyes> {
  readings.map(reading => Dyes { fam: F64(reading.fam), hex: F64(reading.hex) })
}

spec fn are_floats_of(floats: [Dyes], readings: [Reading]) -> Bool {
  floats.size == readings.size and every at, reading in readings {
    identical(floats[at].fam, F64(reading.fam)) and identical(floats[at].hex, F64(reading.hex))
  }
}
