// Genotypes, and which of them two parents can give a seed.

// FAM reports variant A, and HEX reports variant B.
pub table Genotype | label: Str | b_copies: Int {
  aa               | "AA"       | 0
  ab               | "AB"       | 1
  bb               | "BB"       | 2
}

pub fn Genotype.from_label(label: Str) -> Genotype? {
  Genotype.all.first_where(genotype => genotype.label == label)
}

// The recorded genotypes of a seed's parents. One that's none is unknown, and could be anything.
pub data Parents { mother: Genotype?, father: Genotype? }

// The parents that a seed would have if its mother were its father too.
pub fn Parents.selfed(self) -> Parents { Parents { mother: @mother, father: @mother } }

fn may_give_a(parent: Genotype?) -> Bool { parent != :bb }
fn may_give_b(parent: Genotype?) -> Bool { parent != :aa }

// Whether the parents couldn't have produced a seed with this call. No call contradicts nothing.
pub fn Parents.contradict(self, call: Genotype?) -> Bool {
  // A seed gets one copy from each parent.
  claim result
    == (call is some(seed) and not any from_mother in 0..=1 {
      any from_father in 0..=1 {
        can_pass(@mother, from_mother)
          and can_pass(@father, from_father)
          and seed.b_copies == from_mother + from_father
      }
    })

  seed = call else return false
  is_possible = match seed {
    :aa => may_give_a(@mother) and may_give_a(@father)
    :bb => may_give_b(@mother) and may_give_b(@father)
    :ab => (may_give_a(@mother) and may_give_b(@father))
      or (may_give_b(@mother) and may_give_a(@father))
  }

  not is_possible
}

// Whether a parent can pass on this many copies of B, and keep the rest in its other copy.
spec fn can_pass(parent: Genotype?, b_copies: Int) -> Bool {
  known = parent else return true
  0 <= known.b_copies - b_copies <= 1
}

// A gap in the records is never held against a method.
claim every call: Genotype?, parents: Parents {
  if not parents.contradict(call) {
    not Parents { ..parents, mother: none }.contradict(call)
      and not Parents { ..parents, father: none }.contradict(call)
  }
}
