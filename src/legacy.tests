const blanks = [Reading { fam: 100, hex: 200 }, Reading { fam: 101, hex: 220 }]
const one_well = [Reading { fam: 1, hex: 1 }]

type BrokenModule {}

BrokenModule is Legacy {
  fn read_wells(self, _readings: [Dyes], _blanks: [Dyes]) -> List<Answer> {
    fail glue.LibraryError { message: "division by zero" }
  }
}

test "the real module removes the background and makes each kind of call" {
  readings = [
    Reading { fam: 2100.5, hex: 150 },
    Reading { fam: 1100.5, hex: 1210 },
    Reading { fam: 200.5, hex: 3210 },
    Reading { fam: 600.5, hex: 709.999 },
  ]

  expect correct(readings, blanks) == [
    Corrected { signal: Signal { fam: 2000, hex: 0 }, old_call: :aa },
    Corrected { signal: Signal { fam: 1000, hex: 1000 }, old_call: :ab },
    Corrected { signal: Signal { fam: 100, hex: 3000 }, old_call: :bb },
    Corrected { signal: Signal { fam: 500, hex: 499.999 }, old_call: none },
  ]
}

test "any reading loses just its blank, to the last place" (reading: Reading, blank: Reading) {
  signal = correct([reading], [blank])[0].signal
  expect signal.fam == max(reading.fam - blank.fam, 0)
  expect signal.hex == max(reading.hex - blank.hex, 0)
}

test "the module's floats decide a well that's exactly on an old cutoff" {
  signal = Signal { fam: 1000, hex: 0 }
  expect correct([Reading { fam: 1024.5, hex: 0 }], [Reading { fam: 24.5, hex: 0 }])
    == [Corrected { signal, old_call: :aa }]
  expect correct([Reading { fam: 1024.1, hex: 0 }], [Reading { fam: 24.1, hex: 0 }])
    == [Corrected { signal, old_call: none }]
}

test "an answer for too few or too many wells is refused" {
  answer = Answer { corrected: Dyes { fam: 1.0, hex: 1.0 }, call: none }
  Legacy.read_wells.answer_next(List.filled(each(0, 2), answer))
  expect correct(one_well, blanks) fails :wrong_count
}

test "an exception in the module is passed on with its message" with Legacy = BrokenModule {} {
  expect correct(one_well, blanks) fails :raised("division by zero")
}

test "a signal that no correction could give is refused" {
  corrected = Dyes { fam: 1.0, hex: each(-1.0, 3e9, F64.infinity(), F64.nan()) }
  Legacy.read_wells.answer_next([Answer { corrected, call: none }])
  expect correct(one_well, blanks) fails :out_of_range
}
