import ./calibration { Call }
import ./dyes { Reading, Signal }
import ./plate { Sample }

// Reads wells such as "M1 AA BB AB", which is a marker, the mother and father there, and the new
// call. A ? is an unknown parent or no call. The old method calls every well AA.
fn wells_of(text: Str) -> List<Well> {
  text.split(',').map(words => {
    [marker, mother, father, call] = words.words().list() else panic("a well has four words")
    sample = Sample {
      well: "A1",
      name: "seed",
      reading: Reading { fam: 0, hex: 0 },
      parents: Parents { mother: Genotype.from_label(mother), father: Genotype.from_label(father) },
    }

    new_call = Genotype.from_label(call).map(genotype => Call.called(genotype)) else :too_faint
    signal = Signal { fam: 0, hex: 0 }
    Well { marker: :named(marker), outcome: Outcome { sample, signal, old_call: :aa, new_call } }
  })
}

table Example            | wells: Str                              | verdict: Verdict {
  no_genotype            | "M1 AA BB ?, M2 AA BB ?"                | :retest
  conflict               | "M1 AA BB AB, M2 AA BB AB, M1 AA BB AA" | :retest
  conflict_and_mismatch  | "M1 AA BB BB, M2 AB AB AA, M2 AB AB AB" | :retest
  like_mother            | "M1 AA BB AA, M2 BB AA BB"              | :selfed
  segregating_mother     | "M1 AB BB AA"                           | :selfed
  mother_partly_known    | "M1 AA BB AA, M2 ? BB AA"               | :selfed
  mother_known_elsewhere | "M1 AA AA AA, M2 ? BB AA"               | :off_type
  like_father            | "M1 AA BB BB"                           | :off_type
  other_pollen           | "M1 AA BB AB, M2 AA BB AA"              | :off_type
  crossed                | "M1 AA BB AB, M2 AA AA AA"              | :hybrid
  one_call               | "M1 AA BB ?, M1 AA BB AB, M2 AA BB ?"   | :hybrid
  unknown_father         | "M1 AA ? AB"                            | :hybrid
  unknown_mother         | "M1 ? BB AB"                            | :unproven
  like_parents           | "M1 AA AA AA, M2 AB BB AB"              | :unproven
}

test "a seed gets the first verdict that applies, whatever the order of its wells" {
  example = each(Example.all)
  wells = wells_of(example.wells)
  expect verdict(wells, :plate_controls) == example.verdict
  expect verdict(wells.reversed(), :plate_controls) == example.verdict
}

test "the old verdict comes from the old calls" {
  expect verdict(wells_of("M1 AA BB AB, M1 AA BB BB"), :fixed_cutoffs) == :selfed
}

test "a marker is a mismatch only if its wells agree on a genotype" {
  wells = wells_of("M1 AA BB AA, M2 AA BB AA, M3 AA BB ?, M1 AA BB ?, M2 AA BB BB, M5 AA BB AB")
  markers = ["M5", "M4", "M3", "M2", "M1"].map(name => Marker.named(name))
  expect findings(wells, markers) == [
    Finding { result: :agreed(:ab) },
    Finding { result: :untested },
    Finding { result: :uncalled },
    Finding { result: :conflict },
    Finding { result: :agreed(:aa), is_mismatch: true },
  ]
}
