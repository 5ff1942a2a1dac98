// Gathers a run's wells into seeds, judges each one, and counts them by cross.
import ./methods { CalledPlate }
import ./plate { Cross, Marker }
import ./seed { Finding, Verdict, Well }
import ./seed_rules

pub data Seed {
  name: Text,
  cross: Cross,
  verdict: Verdict,
  old_verdict: Verdict,
  findings: List<Finding>,  // one for each marker
}

// Returns the seeds in the order of `crosses`, which has each one's cross by its name.
pub fn judge_seeds(
  plates: [CalledPlate],
  crosses: Map<Text, Cross>,
  markers: [Marker],
) -> List<Seed> {
  // Each seed is listed once, in order, and is judged by all of its own wells and no others.
  claim result.map(judged => judged.name) == crosses.keys()
  claim every at, judged in result {
    every before in 0..at { result[before].name != judged.name }
  }

  claim every judged in result {
    crosses.get(judged.name) == judged.cross
      and is_judged_by(judged, wells_named(judged.name, plates), markers)
  }

  by_seed = sample_wells(plates).group_by(well => well.outcome.sample.name)
  prove every name, wells in by_seed { identical(wells, wells_named(name, plates)) }
  crosses.map((name, cross) => {
    wells = by_seed.get(name) else panic("a seed is only known from its wells")
    judge_seed(name, cross, wells, markers)
  })
}

fn judge_seed(name: Str, cross: Cross, wells: [Well], markers: [Marker]) -> Seed {
  claim result.name == name and result.cross == cross and is_judged_by(result, wells, markers)

  Seed {
    name,
    cross,
    verdict: seed.verdict(wells, :plate_controls),
    old_verdict: seed.verdict(wells, :fixed_cutoffs),
    findings: seed.findings(wells, markers),
  }
}

fn sample_wells(plates: [CalledPlate]) -> List<Well> {
  plates.flat_map(plate => plate.outcomes.map(outcome => Well { marker: plate.marker, outcome }))
}

// A count of seeds for each verdict, in the order of Verdict.all.
pub type Tally = [Size; 5]

// The crosses are in the order of their first seeds.
pub fn tally(seeds: [Seed]) -> Map<Cross, Tally> {
  // Each seed is counted under its own verdict and its own cross, and nowhere else.
  claim every judged in seeds { result.has(judged.cross) }
  claim every cross, counts in result {
    every verdict: Verdict {
      counts[Int(verdict)]
        == seeds.count(judged => judged.cross == cross and judged.verdict == verdict)
    }
  }

  claim result.values().sum(counts => counts.sum()) == seeds.size

  var tallies = Map<Cross, Tally>()
  for at, judged in seeds {
    invariant tallies.values().sum(row => row.sum()) == at

    edit counts = tallies.get_or_insert(judged.cross, [0; 5])
    spec before = counts
    counts[Int(judged.verdict)] += 1
    prove counts.sum() == before.sum() + 1
  }

  tallies
}

// Returns the hybrids' part of the seeds that needn't be tested again, in tenths of a percent.
pub fn hybrid_rate(counts: Tally) -> Int? {
  spec judged = counts[0] + counts[1] + counts[2] + counts[3]
  claim if result is some(rate) {
    rate * judged <= 1000 * counts[0] < (rate + 1) * judged
  } else {
    judged == 0
  }

  settled = counts.sum() - counts[Int(Verdict.retest)]
  if settled == 0 { none } else { 1000 * counts[Int(Verdict.hybrid)] / settled }
}

spec fn wells_named(name: Text, plates: [CalledPlate]) -> [Well] {
  plates
    .flat_map(plate => plate.outcomes.map(outcome => Well { marker: plate.marker, outcome }))
    .filter(well => well.outcome.sample.name == name)
}

spec fn is_judged_by(judged: Seed, wells: [Well], markers: [Marker]) -> Bool {
  judged.verdict == seed_rules.verdict_on(wells, :plate_controls)
    and judged.old_verdict == seed_rules.verdict_on(wells, :fixed_cutoffs)
    and seed_rules.are_findings(judged.findings, wells, markers)
    and (judged.verdict != :hybrid or seed_rules.shows_a_true_cross(wells))
}

test hybrid_rate {
  [2, 0, 1, 0, 0]    => 666
  [1, 1, 1, 1, 9]    => 250
  [3, 0, 0, 0, 1]    => 1000
  [1, 1000, 0, 0, 0] => 0
  [0, 0, 0, 0, 2]    => none
}
