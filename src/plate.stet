// The wells of a plate, as the lab recorded them.
import ./dyes { Cells, Reading }
import ./genotype { Genotype, Parents }

// A well with no DNA.
pub data Blank { well: Text, reading: Reading }

// A well with DNA of a known genotype.
pub data Control { genotype: Genotype, reading: Reading }

// These lack a dye, and are kept only for what they still show of a bad plate.
pub data UnreadBlank { well: Text, cells: Cells } where cells.reading() is none
pub data UnreadControl { well: Text, genotype: Genotype, cells: Cells }

// An unread sample has no reading.
pub data Sample { well: Text, name: Text, reading: Reading?, parents: Parents }

// A mother and a father, by name. A name is empty if it wasn't recorded.
pub data Cross { mother: Text, father: Text }

// Files that have no column for markers have just one, which is unnamed.
pub type Marker = unnamed | named(Text)

// One marker's wells on a plate. Both methods treat them as a plate of their own.
pub data Plate {
  name: Text,
  marker: Marker = :unnamed,
  blanks: List<Blank> = [],
  controls: List<Control> = [],
  samples: List<Sample> = [],
  unread_blanks: List<UnreadBlank> = [],
  unread_controls: List<UnreadControl> = [],
  unread_wells: List<Text> = [],  // the names of its unread wells, whatever their roles
}
