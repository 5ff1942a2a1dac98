// Judges one seed by its wells, at all of its markers.
import ./comparison { Method }
import ./genotype { Genotype, Parents }
import ./methods { Outcome }

// A sample well of the seed.
pub data Well { marker: Text, outcome: Outcome }

fn Well.call(self, method: Method) -> Genotype? { method.call(@outcome) }
fn Well.parents(self) -> Parents { @outcome.sample.parents }

// What a seed's wells say at one marker.
pub type Result = agreed(Genotype) | conflict | uncalled | untested

// A mismatch is an agreed genotype that contradicts the parents.
pub data Finding { result: Result, is_mismatch: Bool = false }

pub table Verdict | label: Str {
  hybrid          | "hybrid"
  selfed          | "selfed"
  off_type        | "off-type"
  unproven        | "unproven"
  retest          | "retest"
}

// Returns what the new calls say at each of the markers.
pub fn findings(wells: [Well], markers: [Text]) -> List<Finding> {
  by_marker = wells.group_by(well => well.marker)
  markers.map(marker => {
    replicates = by_marker.get(marker) else return Finding { result: :untested }
    result = result_of(replicates, :plate_controls)
    contradicts = replicates.any(well => Method.plate_controls.contradicts_parents(well.outcome))
    Finding { result, is_mismatch: result is :agreed(_) and contradicts }
  })
}

pub fn judge(wells: [Well], method: Method) -> Verdict {
  by_marker = wells.group_by(well => well.marker)
  has_conflict = by_marker.any((_, replicates) => result_of(replicates, method) is :conflict)
  if has_conflict or wells.all(well => well.call(method) is none) { return :retest }

  // With no conflict, a well's call is the seed's genotype at that well's marker.
  mismatched = wells.filter(well => well.parents().contradict(well.call(method)))
  could_be_selfed = not wells.any(well => well.parents().selfed().contradict(well.call(method)))
  if could_be_selfed and mismatched.any(well => well.parents().mother is not none) {
    :selfed
  } else if not mismatched.is_empty() {
    :off_type
  } else if not could_be_selfed {
    :hybrid
  } else {
    :unproven
  }
}

// The replicates are a seed's wells at one marker.
fn result_of(replicates: [Well], method: Method) -> Result {
  calls = replicates.filter_map(well => well.call(method))
  first = calls.first() else return :uncalled
  if calls.all(call => call == first) { :agreed(first) } else { :conflict }
}
