// README.md's rules for a seed, stated well by well for use in claims.
//
// Of the code that they judge, they call only Parents.contradict, which has its own claim.
import ./comparison { Method }
import ./genotype { Genotype, Parents }
import ./plate { Marker }
import ./seed { Finding, Result, Verdict, Well }

pub spec fn call(well: Well, method: Method) -> Genotype? {
  if method is :fixed_cutoffs { return well.outcome.old_call }
  if well.outcome.new_call is :called(genotype) { genotype } else { none }
}

pub spec fn agree_on(genotype: Genotype, wells: [Well], method: Method, marker: Marker) -> Bool {
  (any well in wells { well.marker == marker and call(well, method) == genotype })
    and every well in wells {
      well.marker != marker or call(well, method) is none or call(well, method) == genotype
    }
}

pub spec fn disagree(wells: [Well], method: Method, marker: Marker) -> Bool {
  any one in wells {
    any other in wells {
      one.marker == marker
        and other.marker == marker
        and call(one, method) is not none
        and call(other, method) is not none
        and call(one, method) != call(other, method)
    }
  }
}

// Whether the seed has a genotype at this well's marker, which these parents couldn't have given.
spec fn is_mismatch(well: Well, parents: Parents, wells: [Well], method: Method) -> Bool {
  call(well, method) is some(genotype)
    and agree_on(genotype, wells, method, well.marker)
    and parents.contradict(genotype)
}

spec fn parents_of(well: Well) -> Parents { well.outcome.sample.parents }

spec fn if_selfed(well: Well) -> Parents {
  Parents { ..parents_of(well), father: parents_of(well).mother }
}

pub spec fn verdict_on(wells: [Well], method: Method) -> Verdict {
  has_conflict = any well in wells { disagree(wells, method, well.marker) }
  has_genotype = any well in wells {
    call(well, method) is some(genotype) and agree_on(genotype, wells, method, well.marker)
  }

  has_mismatch = any well in wells { is_mismatch(well, parents_of(well), wells, method) }
  has_one_with_known_mother = any well in wells {
    is_mismatch(well, parents_of(well), wells, method) and parents_of(well).mother is not none
  }

  has_one_if_selfed = any well in wells { is_mismatch(well, if_selfed(well), wells, method) }
  if has_conflict or not has_genotype { return :retest }
  if has_one_with_known_mother and not has_one_if_selfed { return :selfed }
  if has_mismatch { return :off_type }
  if has_one_if_selfed { :hybrid } else { :unproven }
}

pub spec fn is_result(result: Result, wells: [Well], method: Method, marker: Marker) -> Bool {
  is_tested = any well in wells { well.marker == marker }
  match result {
    :agreed(genotype) => agree_on(genotype, wells, method, marker)
    :conflict => disagree(wells, method, marker)
    :uncalled => is_tested
      and every well in wells { well.marker != marker or call(well, method) is none }
    :untested => not is_tested
  }
}

pub spec fn is_finding(finding: Finding, wells: [Well], marker: Marker) -> Bool {
  is_result(finding.result, wells, :plate_controls, marker)
    and finding.is_mismatch == any well in wells {
      well.marker == marker and is_mismatch(well, parents_of(well), wells, :plate_controls)
    }
}

pub spec fn are_findings(findings: [Finding], wells: [Well], markers: [Marker]) -> Bool {
  findings.size == markers.size
    and every at, marker in markers { is_finding(findings[at], wells, marker) }
}

// What a buyer of hybrid seed relies on, whatever the verdicts' rules are: no new call contradicts
// the parents, and one has a variant that the mother is known to lack.
pub spec fn shows_a_true_cross(wells: [Well]) -> Bool {
  (every well in wells { not parents_of(well).contradict(call(well, :plate_controls)) })
    and any well in wells {
      well.outcome.new_call is :called(genotype) and match parents_of(well).mother {
        some(:aa) => genotype.b_copies > 0
        some(:bb) => genotype.b_copies < 2
        else => false
      }
    }
}
