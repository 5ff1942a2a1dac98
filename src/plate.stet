// The wells of a plate, as the lab recorded them.
import ./dyes { Reading }
import ./genotype { Genotype, Parents }

// A well with no DNA.
pub data Blank { well: Text, reading: Reading }

// A well with DNA of a known genotype.
pub data Control { genotype: Genotype, reading: Reading }

pub data Sample { well: Text, name: Text, reading: Reading, parents: Parents }

pub data Plate {
  name: Text,
  blanks: List<Blank> = [],
  controls: List<Control> = [],
  samples: List<Sample> = [],
}
