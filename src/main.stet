// seedcalls [--seeds] [--csv] WELLS PARENTS
//
// Calls each seed by its plate's controls and by the old fixed cutoffs, and compares the two.
// With --seeds, it judges each seed and each cross over all the markers.
import cli
import io
import system
import ./input
import ./lot
import ./messages
import ./methods { CalledPlate }
import ./plate { Marker, Plate }
import ./report
import ./seed_report

// Calls seed genotypes by each plate's controls, and compares them with the old fixed cutoffs.
data Options {
  wells: cli.File,    // CSV of plate, well, role, sample, fam, hex, mother, father and maybe marker
  parents: cli.File,  // CSV of line, genotype and maybe marker
  by_seed: Bool,      // print each cross and each seed's verdict, in place of the report
  as_csv: Bool,       // print every sample's calls as CSV, or with --seeds, every seed
}

Options is cli.Cli {
  wells as "WELLS", parents as "PARENTS", by_seed as "--seeds", as_csv as "--csv"
}

table Stage | exit_code: u8 {
  parsing   | 1
  reading   | 2
  writing   | 3
  python    | 4
}

type Failure { stage: Stage, message: Text }

fn read_file(file: cli.File) -> Text {
  io.read_text(file.path()) catch e { fail Failure { stage: :reading, message: "{e.unquoted()}" } }
}

fn run(options: Options) {
  // The report is of just the plates and samples that were read, in order and with their own calls.
  claim before report.summary(called, _) { has_every_sample_read(called) }
  claim before report.every_sample(called, _) { has_every_sample_read(called) }

  // So are the seeds, and they're reported just as they were judged.
  claim before lot.judge_seeds(called, crosses, markers) {
    has_every_sample_read(called) and any input.read_wells(_, _, by_seed) returned file {
      by_seed and identical(crosses, file.crosses) and markers == file.markers
    }
  }

  claim before seed_report.tables(seeds, markers) { are_as_judged(seeds, markers) }
  claim before seed_report.sheet(seeds, markers) { are_as_judged(seeds, markers) }

  // An output that doesn't list the plates is never printed until each refused one has been named.
  claim before io.write_stdout(_) {
    report.summary called
      or any call_plates(_) returned called { messages.were_refusals_named(called) }
  }

  parents_text = read_file(options.parents)
  lines = input.read_parent_lines(parents_text) catch e {
    fail Failure { stage: :parsing, message: "{options.parents.text()}: {e}" }
  }

  wells_text = read_file(options.wells)
  file = input.read_wells(wells_text, lines, options.by_seed) catch e {
    fail Failure { stage: :parsing, message: "{options.wells.text()}: {e}" }
  }

  // On their own, the plates are freed once they're called.
  input.WellsFile { plates, markers, crosses, unlisted } = take file
  called = call_plates(plates)

  // Warnings come before the output, so that they're given even if its reader stops early.
  if options.by_seed or options.as_csv { messages.warn_of_refusals(called) }
  messages.warn_of_unlisted(unlisted)

  output = if options.by_seed {
    seeds = lot.judge_seeds(called, crosses, markers)
    if options.as_csv {
      seed_report.sheet(seeds, markers)
    } else {
      seed_report.tables(seeds, markers)
    }
  } else if options.as_csv {
    report.every_sample(called, markers)
  } else {
    report.summary(called, markers)
  }

  io.write_stdout(output) catch e {
    fail Failure { stage: :writing, message: "the output is incomplete: {e}" }
  }
}

fn call_plates(plates: [Plate]) -> List<CalledPlate> {
  claim if succeeds {
    has_same_samples(result, plates) and are_calls_of(result, plates)
  }

  var called = List<CalledPlate>()
  for plate in plates {
    called.push(methods.call_plate(plate) catch e {
      place = messages.plate_label(plate.name, plate.marker)
      fail Failure { stage: :python, message: "{place}: {e}" }
    })
  }

  called
}

spec fn has_every_sample_read(called: [CalledPlate]) -> Bool {
  any input.read_wells(_, _, _) returned file {
    has_same_samples(called, file.plates) and are_calls_of(called, file.plates)
  }
}

spec fn are_as_judged(seeds: [lot.Seed], markers: [Marker]) -> Bool {
  any lot.judge_seeds(_, _, given) returned judged { judged == seeds and given == markers }
}

// Each plate was called just as it was read, and its calls haven't been changed since.
spec fn are_calls_of(called: [CalledPlate], plates: [Plate]) -> Bool {
  called.size == plates.size and every at, plate in plates {
    any methods.call_plate(given) returned answer { given == plate and answer == called[at] }
  }
}

spec fn has_same_samples(called: [CalledPlate], plates: [Plate]) -> Bool {
  called.size == plates.size and every at, plate in plates {
    called[at].name == plate.name
      and called[at].marker == plate.marker
      and called[at].outcomes.size == plate.samples.size
      and every index, outcome in called[at].outcomes { outcome.sample == plate.samples[index] }
  }
}

fn main() -> u8 {
  options = cli.read<Options>("seedcalls") catch e { return cli.report(e) }
  run(options) catch failure {
    return io.report(failure.stage.exit_code, "seedcalls: {system.unquoted_line(failure.message)}")
  }

  0
}
