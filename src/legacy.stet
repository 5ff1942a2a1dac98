// Calls the lab's older Python module, legacy/fixed_cutoffs.py. legacy.py answers the port.
import glue
import ./dyes { Reading, Signal }
import ./genotype { Genotype }

// The module works in floats.
pub data Dyes { fam: F64, hex: F64 }
pub data Answer { corrected: Dyes, call: Genotype? }

pub port Legacy {
  // Removes the background from each reading, and applies the fixed cutoffs to what's left.
  read_wells(readings: [Dyes], blanks: [Dyes]) readonly -> List<Answer> fails glue.LibraryError
}

pub data Corrected { signal: Signal, old_call: Genotype? }

pub type Failure = raised(Text) | wrong_count | out_of_range

pub Failure is Shown {
  fn text(self) -> Text {
    match self {
      :raised(message) => "the Python module failed: {message}"
      :wrong_count => "the Python module didn't give one answer for each well"
      :out_of_range => "the Python module gave a signal that's out of range"
    }
  }
}

// Returns each reading's signal and old call, given the blanks on its plate.
pub fn correct(readings: [Reading], blanks: [Reading]) -> List<Corrected> {
  claim if succeeds { result.size == readings.size }

  answers = Legacy.read_wells(as_floats(readings), as_floats(blanks)) catch e {
    fail Failure.raised(e.message)
  }

  if answers.size != readings.size { fail Failure.wrong_count }
  answers.map(answer => Corrected {
    signal: Signal.of(answer.corrected.fam, answer.corrected.hex) else fail Failure.out_of_range,
    old_call: answer.call,
  })
}

fn as_floats(readings: [Reading]) -> List<Dyes> {
  readings.map(reading => Dyes { fam: F64(reading.fam), hex: F64(reading.hex) })
}
