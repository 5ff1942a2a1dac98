// Words and writes the warnings, which go to standard error.
import system
import ./input { Unlisted }
import ./methods { CalledPlate }
import ./plate { Marker }
import ./reasons { Refusal }
import ./report

pub fn warn_of_refusals(plates: [CalledPlate]) {
  claim were_refusals_named(plates)

  for plate in plates {
    if plate.decision is :refused(refusal) { warn_of_refusal(plate.name, plate.marker, refusal) }
  }
}

fn warn_of_refusal(name: Str, marker: Marker, refusal: Refusal) {
  warn("{plate_label(name, marker)}: {report.describe_refusal(refusal)}")
}

pub fn warn_of_unlisted(unlisted: Set<Unlisted>) {
  for pair in unlisted {
    warn("{pair.parent} isn't listed at marker {pair.marker}, so is unknown there")
  }
}

// Names a plate, in a warning or a failure.
pub fn plate_label(name: Str, marker: Marker) -> Text {
  if marker is :named(label) { "plate {name}, marker {label}" } else { "plate {name}" }
}

fn warn(message: Str) { Log.line("seedcalls: {system.unquoted_line(message)}") }

pub spec fn were_refusals_named(plates: [CalledPlate]) -> Bool {
  every plate in plates {
    if plate.decision is :refused(refusal) {
      warn_of_refusal(plate.name, plate.marker, refusal) called
    }
  }
}
