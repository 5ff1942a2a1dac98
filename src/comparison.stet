// Counts how the two methods' calls compare with each other and with the parents.
import ./calibration { Call }
import ./genotype { Genotype }
import ./methods { Outcome }

// The comparison table has a row for each old call, and a column for each new one.
pub const old_calls: [Genotype?; 4] = [:aa, :ab, :bb, none]

pub const new_calls: [Call; 7] = [
  :called(:aa),
  :called(:ab),
  :called(:bb),
  :too_faint,
  :between_regions,
  :plate_refused,
  :unread,
]

// Whatever a sample's calls are, just one row and one column are theirs.
claim every call: Genotype? { old_calls.count(row => row == call) == 1 }
claim every call: Call { new_calls.count(column => column == call) == 1 }

pub type Table = [[Int; 7]; 4]

pub fn tabulate(outcomes: [Outcome]) -> Table {
  claim every row in 0..4 {
    every column in 0..7 {
      result[row][column] == outcomes.count(outcome => belongs(outcome, row, column))
    }
  }

  claim result.sum(row => row.sum()) == outcomes.size

  var cells: Table = [[0; 7]; 4]
  for outcome in outcomes {
    row = old_calls.find(outcome.old_call) else panic("every old call has a row")
    column = new_calls.find(outcome.new_call) else panic("every new call has a column")
    cells[row][column] += 1
  }

  cells
}

spec fn belongs(outcome: Outcome, row: Int, column: Int) -> Bool {
  old_calls.get(row) == some(outcome.old_call) and new_calls.get(column) == outcome.new_call
}

pub table Method | label: Str {
  fixed_cutoffs  | "old"
  plate_controls | "new"
}

pub fn Method.call(self, outcome: Outcome) -> Genotype? {
  match self {
    :fixed_cutoffs => outcome.old_call
    :plate_controls => outcome.new_call.genotype()
  }
}

pub fn Method.contradicts_parents(self, outcome: Outcome) -> Bool {
  outcome.sample.parents.contradict(@call(outcome))
}

pub data Score { called: Int, contradictions: Int }

pub fn Method.score(self, outcomes: [Outcome]) -> Score {
  claim if self is :fixed_cutoffs {
    result.contradictions == outcomes.count(o => o.sample.parents.contradict(o.old_call))
  } else {
    result.contradictions
      == outcomes.count(o => o.new_call is :called(seed) and o.sample.parents.contradict(seed))
  }

  claim result.called
    == if self is :fixed_cutoffs {
      outcomes.count(o => o.old_call is not none)
    } else {
      outcomes.count(o => o.new_call is :called(_))
    }

  claim result.contradictions <= result.called

  Score {
    called: outcomes.count(outcome => @call(outcome) is not none),
    contradictions: outcomes.count(outcome => @contradicts_parents(outcome)),
  }
}

// A method can avoid contradictions by calling less, so the two are also scored on these alone.
pub fn called_by_both(outcomes: [Outcome]) -> List<Outcome> {
  claim result
    == outcomes.filter(outcome => every method: Method { method.call(outcome) is not none })

  outcomes.filter(outcome => outcome.old_call is not none and outcome.new_call is :called(_))
}
