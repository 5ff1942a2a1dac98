// Gathers a run's wells into seeds, and judges each one.
import ./methods { CalledPlate }
import ./plate { Cross }
import ./seed { Finding, Verdict, Well }

pub data Seed {
  name: Text,
  cross: Cross,
  verdict: Verdict,
  old_verdict: Verdict,
  findings: List<Finding>,  // one for each marker
}

// Returns the seeds in the order of `crosses`, which has each one's cross by its name.
pub fn judge(plates: [CalledPlate], crosses: Map<Text, Cross>, markers: [Text]) -> List<Seed> {
  by_seed = sample_wells(plates).group_by(well => well.outcome.sample.name)
  crosses.map((name, cross) => {
    wells = by_seed.get(name) else panic("a seed is only known from its wells")
    Seed {
      name,
      cross,
      verdict: seed.judge(wells, :plate_controls),
      old_verdict: seed.judge(wells, :fixed_cutoffs),
      findings: seed.findings(wells, markers),
    }
  })
}

fn sample_wells(plates: [CalledPlate]) -> List<Well> {
  plates.flat_map(plate => plate.outcomes.map(outcome => Well { marker: plate.marker, outcome }))
}
