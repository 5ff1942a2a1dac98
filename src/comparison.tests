import ./dyes { Reading, Signal }
import ./genotype { Parents }
import ./plate { Sample }

// A seed of an AA mother and an AB father, so it can't be BB.
fn seed(old_call: Genotype?, new_call: Call) -> Outcome {
  sample = Sample {
    well: "A1",
    name: "seed",
    reading: Reading { fam: 0, hex: 0 },
    parents: Parents { mother: :aa, father: :ab },
  }

  Outcome { sample, signal: Signal { fam: 0, hex: 0 }, old_call, new_call }
}

fn seeds() -> List<Outcome> {
  [
    seed(:aa, :called(:aa)),
    seed(:aa, :called(:aa)),
    seed(:bb, :called(:ab)),
    seed(:bb, :plate_refused),
    seed(:bb, :between_regions),
    seed(none, :called(:bb)),
    seed(none, :too_faint),
    seed(none, :unread),
  ]
}

test "old calls are rows, and new calls are columns" {
  expect tabulate(seeds())
    == [[2, 0, 0, 0, 0, 0, 0], [0, 0, 0, 0, 0, 0, 0], [0, 1, 0, 0, 1, 1, 0], [0, 0, 1, 1, 0, 0, 1]]
}

test "each method is scored on its own calls" {
  expect Method.fixed_cutoffs.score(seeds()) == Score { called: 5, contradictions: 3 }
  expect Method.plate_controls.score(seeds()) == Score { called: 4, contradictions: 1 }
}

test "the samples that both methods call are scored apart" {
  shared = called_by_both(seeds())
  expect Method.fixed_cutoffs.score(shared) == Score { called: 3, contradictions: 1 }
  expect Method.plate_controls.score(shared) == Score { called: 3, contradictions: 0 }
}
