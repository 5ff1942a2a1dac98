// Gathers a run's wells into seeds, judges each one, and counts them by cross.
import ./methods { CalledPlate }
import ./plate { Cross }
import ./seed { Finding, Verdict, Well }

pub data Seed {
  name: Text,
  cross: Cross,
  verdict: Verdict,
  old_verdict: Verdict,
  findings: List<Finding>,  // one for each marker
}

// Returns the seeds in the order of `crosses`, which has each one's cross by its name.
pub fn judge(plates: [CalledPlate], crosses: Map<Text, Cross>, markers: [Text]) -> List<Seed> {
  by_seed = sample_wells(plates).group_by(well => well.outcome.sample.name)
  crosses.map((name, cross) => {
    wells = by_seed.get(name) else panic("a seed is only known from its wells")
    Seed {
      name,
      cross,
      verdict: seed.judge(wells, :plate_controls),
      old_verdict: seed.judge(wells, :fixed_cutoffs),
      findings: seed.findings(wells, markers),
    }
  })
}

fn sample_wells(plates: [CalledPlate]) -> List<Well> {
  plates.flat_map(plate => plate.outcomes.map(outcome => Well { marker: plate.marker, outcome }))
}

// A count of seeds for each verdict, in the order of Verdict.all.
pub type Tally = [Int; 5]

// The crosses are in the order of their first seeds.
pub fn tally(seeds: [Seed]) -> Map<Cross, Tally> {
  var tallies = Map<Cross, Tally>()
  for judged in seeds {
    edit counts = tallies.get_or_insert(judged.cross, [0; 5])
    counts[Int(judged.verdict)] += 1
  }

  tallies
}

// Returns the hybrids' part of the seeds that needn't be tested again, in tenths of a percent.
pub fn hybrid_rate(counts: Tally) -> Int? {
  settled = counts.sum() - counts[Int(Verdict.retest)]
  if settled == 0 { none } else { 1000 * counts[Int(Verdict.hybrid)] / settled }
}

test hybrid_rate {
  [2, 0, 1, 0, 0]    => 666
  [1, 1, 1, 1, 9]    => 250
  [3, 0, 0, 0, 1]    => 1000
  [1, 1000, 0, 0, 0] => 0
  [0, 0, 0, 0, 2]    => none
}
