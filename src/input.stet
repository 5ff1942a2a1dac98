// Reads the file of parent lines and the file of wells.
import csv
import unicode
import ./dyes { Reading }
import ./genotype { Genotype, Parents }
import ./plate { Blank, Control, Plate, Sample }

// Each parent line's genotype, or none where it hasn't been tested.
pub data ParentLines { genotypes: Map<Text, Genotype?> }

pub data Invalid { line: Int, problem: Problem }

pub type Problem =
  | no_header
  | missing_column(Text)
  | repeated_column(Text)
  | wrong_cell_count
  | empty_cell(column: Text)
  | bad_genotype(Text)
  | bad_role(Text)
  | not_a_number(column: Text)
  | out_of_range
  | repeated_parent(Text)
  | repeated_well(plate: Text, well: Text)
  | unknown_parent(Text)

pub Invalid is Shown {
  fn text(self) -> Text {
    message = match @problem {
      :no_header => "the file is empty"
      :missing_column(column) => "there's no column named \"{column}\""
      :repeated_column(column) => "two columns are named \"{column}\""
      :wrong_cell_count => "the row has a different number of cells than the header"
      :empty_cell(column) => "the column \"{column}\" is empty"
      :bad_genotype(cell) => "the genotype \"{cell}\" isn't AA, AB, BB or empty"
      :bad_role(cell) => "the role \"{cell}\" isn't sample, blank, AA, AB or BB"
      :not_a_number(column) => "the column \"{column}\" must be a number"
      :out_of_range => "fam and hex must be numbers between -1e9 and 1e9"
      :repeated_parent(name) => "the parent \"{name}\" is listed twice"
      :repeated_well(plate, well) => "well {well} of plate {plate} is listed twice"
      :unknown_parent(name) => "the parent \"{name}\" isn't in the file of parent lines"
    }

    "line {@line}: {message}"
  }
}

const parent_columns: List<Text> = ["line", "genotype"]

const well_columns: List<Text> = [
  "plate", "well", "role", "sample", "fam", "hex", "mother", "father",
]

pub fn read_parent_lines(text: Str) -> ParentLines {
  var genotypes = Map<Text, Genotype?>()
  each_row(text, parent_columns, row => {
    name = row.filled("line")
    if genotypes.has(name) { fail Problem.repeated_parent(name) }
    label = row.cell("genotype")
    genotype = Genotype.from_label(label)
    if genotype is none and not label.is_empty() { fail Problem.bad_genotype(label) }
    genotypes[name] = genotype
  })

  ParentLines { genotypes }
}

// Returns the plates in the order in which they first appear. A plate's rows needn't be together.
pub fn read_plates(text: Str, lines: ParentLines) -> List<Plate> {
  var plates = Map<Text, Plate>(), seen = Set<(Text, Text)>()
  each_row(text, well_columns, row => {
    name = row.filled("plate")
    well = row.filled("well")
    if not seen.add((name, well)) { fail Problem.repeated_well(name, well) }
    edit plate = plates.get_or_insert(name, Plate { name })
    add_well(edit plate, well, row, lines)
  })

  plates.values()
}

fn add_well(edit plate: Plate, well: Str, row: Row, lines: ParentLines) {
  reading = Reading.of(row.number("fam"), row.number("hex")) else fail Problem.out_of_range
  role = row.cell("role")
  match role {
    "blank" => plate.blanks.push(Blank { well, reading })
    "sample" => {
      parents = Parents {
        mother: lines.find(row.cell("mother")),
        father: lines.find(row.cell("father")),
      }

      plate.samples.push(Sample { well, name: row.cell("sample"), reading, parents })
    }
    else => {
      genotype = Genotype.from_label(role) else fail Problem.bad_role(role)
      plate.controls.push(Control { genotype, reading })
    }
  }
}

// A name that isn't listed is refused, since a misspelled parent would hide contradictions.
fn ParentLines.find(self, name: Str) -> Genotype? {
  if name.is_empty() { return none }
  @genotypes.get(name) else fail Problem.unknown_parent(name)
}

// A row that has a cell for each heading.
type Row { headings: [Text], cells: [Text] }

fn Row.cell(self, column: Str) -> Str {
  unicode.trim(@cells[@headings.find(column) else panic("the header has every column that's read")])
}

fn Row.filled(self, column: Str) -> Str {
  cell = @cell(column)
  if cell.is_empty() { fail Problem.empty_cell(column) }
  cell
}

fn Row.number(self, column: Str) -> F64 {
  @filled(column).to_float() else fail Problem.not_a_number(column)
}

// csv.named_reader won't do here, since it also judges the rows and columns that are ignored.
fn each_row(text: Str, columns: [Text], handle: fn(Row) fails Problem) {
  var reader = csv.reader(text, ',')
  if not next_filled_row(edit reader) { fail Invalid { line: 1, problem: :no_header } }
  headings = reader.row.map(cell => unicode.trim(cell).lower_ascii())
  {
    for column in columns {
      if not headings.has(column) { fail Problem.missing_column(column) }
      if headings.count(heading => heading == column) > 1 { fail Problem.repeated_column(column) }
    }

    while next_filled_row(edit reader) {
      if reader.row.size != headings.size { fail Problem.wrong_cell_count }
      handle(Row { headings, cells: reader.row })
    }
  } catch Problem(problem) {
    fail Invalid { line: reader.line, problem }
  }
}

// Spreadsheets export an empty row as a line of commas.
fn next_filled_row(edit reader: csv.Reader) -> Bool {
  while reader.next() {
    if not reader.row.all(cell => unicode.trim(cell).is_empty()) { return true }
  }

  false
}
