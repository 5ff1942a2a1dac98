// Judges one seed by its wells, at all of its markers.
import ./comparison { Method }
import ./genotype { Genotype, Parents }
import ./methods { Outcome }
import ./plate { Marker }
import ./seed_rules

// A sample well of the seed.
pub data Well { marker: Marker, outcome: Outcome }

fn Well.call(self, method: Method) -> Genotype? { method.call(@outcome) }
fn Well.parents(self) -> Parents { @outcome.sample.parents }

// What a seed's wells say at one marker.
pub type Result = agreed(Genotype) | conflict | uncalled | untested

// A mismatch is an agreed genotype that contradicts the parents.
pub data Finding { result: Result, is_mismatch: Bool = false }

pub table Verdict | label: Str {
  hybrid          | "hybrid"
  selfed          | "selfed"
  off_type        | "off-type"
  unproven        | "unproven"
  retest          | "retest"
}

// Returns what the new calls say at each of the markers.
pub fn findings(wells: [Well], markers: [Marker]) -> List<Finding> {
  claim seed_rules.are_findings(result, wells, markers)

  by_marker = wells.group_by(well => well.marker)
  markers.map(marker => {
    if by_marker.get(marker) is some(replicates) {
      finding(replicates)
    } else {
      Finding { result: :untested }
    }
  })
}

fn finding(replicates: [Well]) -> Finding {
  claim every wells: [Well], marker: Marker {
    if are_replicates(replicates, wells, marker) { seed_rules.is_finding(result, wells, marker) }
  }

  found = result_of(replicates, :plate_controls)
  contradicts = replicates.any(well => well.parents().contradict(well.call(:plate_controls)))
  Finding { result: found, is_mismatch: found is :agreed(_) and contradicts }
}

pub fn verdict(wells: [Well], method: Method) -> Verdict {
  claim result == seed_rules.verdict_on(wells, method)
  claim if method is :plate_controls and result is :hybrid { seed_rules.shows_a_true_cross(wells) }

  by_marker = wells.group_by(well => well.marker)
  has_conflict = by_marker.any((_, replicates) => result_of(replicates, method) is :conflict)
  prove every marker, replicates in by_marker { are_replicates(replicates, wells, marker) }
  prove has_conflict == any well in wells { seed_rules.disagree(wells, method, well.marker) }
  if has_conflict or wells.all(well => well.call(method) is none) { return :retest }

  // With no conflict, a well's call is the seed's genotype at that well's marker.
  prove every well in wells {
    if well.call(method) is some(genotype) {
      seed_rules.agree_on(genotype, wells, method, well.marker)
    }
  }

  mismatched = wells.filter(well => well.parents().contradict(well.call(method)))
  could_be_selfed = not wells.any(well => well.parents().selfed().contradict(well.call(method)))
  if could_be_selfed and mismatched.any(well => well.parents().mother is not none) {
    :selfed
  } else if not mismatched.is_empty() {
    :off_type
  } else if not could_be_selfed {
    :hybrid
  } else {
    :unproven
  }
}

// The replicates are a seed's wells at one marker.
fn result_of(replicates: [Well], method: Method) -> Result {
  claim every wells: [Well], marker: Marker {
    if are_replicates(replicates, wells, marker) {
      seed_rules.is_result(result, wells, method, marker)
    }
  }

  calls = replicates.filter_map(well => well.call(method))
  first = calls.first() else return :uncalled
  if calls.all(call => call == first) { :agreed(first) } else { :conflict }
}

spec fn are_replicates(replicates: [Well], wells: [Well], marker: Marker) -> Bool {
  replicates.size > 0
    and (every well in replicates { well.marker == marker and wells.has(well) })
    and every well in wells { well.marker != marker or replicates.has(well) }
}
