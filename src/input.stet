// Reads the file of parent lines and the file of wells.
import csv
import ./dyes { Reading }
import ./genotype { Genotype, Parents }
import ./plate { Blank, Control, Plate, Sample }

// Each parent line's genotype, or none where it hasn't been tested.
pub data ParentLines { genotypes: Map<Text, Genotype?> }

pub data Invalid { line: Int, problem: Problem }

pub type Problem =
  | no_header
  | missing_column(Text)
  | empty_cell(column: Text)
  | bad_genotype(Text)
  | bad_role(Text)
  | out_of_range
  | repeated_parent(Text)
  | repeated_well(plate: Text, well: Text)
  | unknown_parent(Text)

pub Invalid is Shown {
  fn text(self) -> Text {
    message = match @problem {
      :no_header => "the file is empty"
      :missing_column(column) => "there's no column named \"{column}\""
      :empty_cell(column) => "the column \"{column}\" is empty"
      :bad_genotype(cell) => "the genotype \"{cell}\" isn't AA, AB, BB or empty"
      :bad_role(cell) => "the role \"{cell}\" isn't sample, blank, AA, AB or BB"
      :out_of_range => "fam and hex must be numbers between -1e9 and 1e9"
      :repeated_parent(name) => "the parent \"{name}\" is listed twice"
      :repeated_well(plate, well) => "well {well} of plate {plate} is listed twice"
      :unknown_parent(name) => "the parent \"{name}\" isn't in the file of parent lines"
    }

    "line {@line}: {message}"
  }
}

data ParentRow is csv.Csv { line: Text, genotype: Text }

data WellRow is csv.Csv {
  plate: Text,
  well: Text,
  role: Text,
  sample: Text,
  fam: F64,
  hex: F64,
  mother: Text,
  father: Text,
}

pub fn read_parent_lines(text: Str) -> ParentLines {
  var genotypes = Map<Text, Genotype?>()
  each_row<ParentRow>(text, row => {
    if row.line.is_empty() { fail Problem.empty_cell("line") }
    if genotypes.has(row.line) { fail Problem.repeated_parent(row.line) }
    genotype = Genotype.from_label(row.genotype)
    if genotype is none and not row.genotype.is_empty() { fail Problem.bad_genotype(row.genotype) }
    genotypes[row.line] = genotype
  })

  ParentLines { genotypes }
}

// Returns the plates in the order in which they first appear. A plate's rows needn't be together.
pub fn read_plates(text: Str, lines: ParentLines) -> List<Plate> {
  var plates = Map<Text, Plate>(), seen = Set<(Text, Text)>()
  each_row<WellRow>(text, row => {
    if row.plate.is_empty() { fail Problem.empty_cell("plate") }
    if row.well.is_empty() { fail Problem.empty_cell("well") }
    if not seen.add((row.plate, row.well)) { fail Problem.repeated_well(row.plate, row.well) }
    edit plate = plates.get_or_insert(row.plate, Plate { name: row.plate })
    add_well(edit plate, row, lines)
  })

  plates.values()
}

fn add_well(edit plate: Plate, row: WellRow, lines: ParentLines) {
  reading = Reading.of(row.fam, row.hex) else fail Problem.out_of_range
  match row.role {
    "blank" => plate.blanks.push(Blank { well: row.well, reading })
    "sample" => {
      parents = Parents { mother: lines.find(row.mother), father: lines.find(row.father) }
      plate.samples.push(Sample { well: row.well, name: row.sample, reading, parents })
    }
    else => {
      genotype = Genotype.from_label(row.role) else fail Problem.bad_role(row.role)
      plate.controls.push(Control { genotype, reading })
    }
  }
}

// A name that isn't listed is refused, since a misspelled parent would hide contradictions.
fn ParentLines.find(self, name: Str) -> Genotype? {
  if name.is_empty() { return none }
  @genotypes.get(name) else fail Problem.unknown_parent(name)
}

fn each_row<T: csv.Csv + Owned>(text: Str, handle: fn(T) fails Problem) {
  var reader = csv.named_reader(text, ',')
  reader.rename_columns(name => name.trim().lower_ascii())
  if reader.names.is_empty() { fail Invalid { line: 1, problem: :no_header } }
  for column in csv.column_names<T>() {
    if not reader.names.has(column) { fail Invalid { line: 1, problem: :missing_column(column) } }
  }

  while reader.next() {
    // Spreadsheets export an empty row as a line of commas.
    if reader.row.all(cell => cell.is_blank()) { continue }
    row = reader.decode<T>(csv.RecordOptions { trim_cells: true })
    handle(row) catch problem { fail Invalid { line: reader.line, problem } }
  }
}
