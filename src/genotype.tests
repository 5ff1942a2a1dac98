fn possible_seeds(mother: Genotype?, father: Genotype?) -> Text {
  parents = Parents { mother, father }
  Genotype.all.filter(seed => not parents.contradict(seed)).map(seed => seed.label).join(" ")
}

table Mating  | one: Genotype? | other: Genotype? | seeds: Str {
  pure_a      | :aa            | :aa              | "AA"
  pure_b      | :bb            | :bb              | "BB"
  f1          | :aa            | :bb              | "AB"
  f2          | :ab            | :ab              | "AA AB BB"
  back_to_a   | :ab            | :aa              | "AA AB"
  back_to_b   | :ab            | :bb              | "AB BB"
  open_a      | :aa            | none             | "AA AB"
  open_b      | :bb            | none             | "AB BB"
  open_hybrid | :ab            | none             | "AA AB BB"
  unrecorded  | none           | none             | "AA AB BB"
}

test "each cross gives the seeds in the textbook, whichever parent is the mother" {
  cross = each(Mating.all)
  expect possible_seeds(cross.one, cross.other) == cross.seeds
  expect possible_seeds(cross.other, cross.one) == cross.seeds
}

test "an uncalled seed contradicts no parents" (parents: Parents) {
  expect not parents.contradict(none)
}
