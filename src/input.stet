// Reads the file of parent lines and the file of wells.
import csv
import unicode
import ./dyes { Cells, Dye }
import ./genotype { Genotype, Parents }
import ./plate { Blank, Control, Cross, Marker, Plate, Sample, UnreadBlank, UnreadControl }

pub data ParentLines {
  has_marker_column: Bool = false,
  names: Set<Text> = Set(),

  // By marker, and then by line. A genotype is none where it hasn't been tested.
  genotypes: Map<Marker, Map<Text, Genotype?>> = Map(),
}

// What the file of wells holds. Each list is in the order of first appearance.
pub data WellsFile {
  plates: List<Plate>,
  markers: List<Marker>,      // The unnamed one is listed even if there are no wells.
  crosses: Map<Text, Cross>,  // each seed's, by its name, if the file was read by seed
  unlisted: Set<Unlisted>,
}

// A parent that a sample names, at a marker where the file of parent lines has no row for it.
pub data Unlisted { parent: Text, marker: Text }

pub data Invalid { line: Int, problem: Problem }

pub type Problem =
  | no_header
  | missing_column(Text)
  | repeated_column(Text)
  | markers_only_in_wells
  | markers_only_in_parents
  | wrong_cell_count
  | empty_cell(column: Text)
  | bad_genotype(Text)
  | bad_role(Text)
  | not_a_number(column: Text)
  | out_of_range
  | repeated_parent(Text)
  | repeated_at_marker(parent: Text, marker: Text)
  | repeated_well(plate: Text, well: Text)
  | unknown_parent(Text)
  | unknown_marker(Text)
  | other_cross(seed: Text)

pub Invalid is Shown {
  fn text(self) -> Text {
    message = match @problem {
      :no_header => "the file is empty"
      :missing_column(column) => "there's no column named \"{column}\""
      :repeated_column(column) => "two columns are named \"{column}\""
      :markers_only_in_wells => "the file of parent lines needs a column named \"marker\" too"
      :markers_only_in_parents =>
        "there's no column named \"marker\", though the file of parent lines has one"
      :wrong_cell_count => "the row has a different number of cells than the header"
      :empty_cell(column) => "the column \"{column}\" is empty"
      :bad_genotype(cell) => "the genotype \"{cell}\" isn't AA, AB, BB or empty"
      :bad_role(cell) => "the role \"{cell}\" isn't sample, blank, AA, AB or BB"
      :not_a_number(column) => "the column \"{column}\" must be a number"
      :out_of_range => "fam and hex must be numbers between -1e9 and 1e9"
      :repeated_parent(name) => "the parent \"{name}\" is listed twice"
      :repeated_at_marker(name, marker) =>
        "the parent \"{name}\" is listed twice at the marker \"{marker}\""
      :repeated_well(plate, well) => "well {well} of plate {plate} is listed twice"
      :unknown_parent(name) => "the parent \"{name}\" isn't in the file of parent lines"
      :unknown_marker(marker) => "the marker \"{marker}\" isn't in the file of parent lines"
      :other_cross(seed) => "the seed \"{seed}\" has a different mother or father in its first well"
    }

    "line {@line}: {message}"
  }
}

const parent_columns: List<Text> = ["line", "genotype"]

const well_columns: List<Text> = [
  "plate", "well", "role", "sample", "fam", "hex", "mother", "father",
]

pub fn read_parent_lines(text: Str) -> ParentLines {
  var sheet = Sheet.open(text, parent_columns)
  var lines = ParentLines { has_marker_column: sheet.has_marker_column() }
  sheet.each_row(row => {
    name = row.filled("line")
    marker = row.marker()
    edit genotypes = lines.genotypes.get_or_insert(marker, Map())
    if genotypes.has(name) {
      if marker is :named(label) { fail Problem.repeated_at_marker(name, label) }
      fail Problem.repeated_parent(name)
    }

    label = row.cell("genotype")
    genotype = Genotype.from_label(label)
    if genotype is none and not label.is_empty() { fail Problem.bad_genotype(label) }
    genotypes[name] = genotype
    lines.names.add(name)
  })

  lines
}

// A plate's rows needn't be together. With by_seed, each sample has to name a seed, whose wells all
// have the same parents.
pub fn read_wells(text: Str, lines: ParentLines, by_seed: Bool = false) -> WellsFile {
  // No sample is left out of the seeds.
  claim if succeeds and by_seed {
    every plate in result.plates { are_seeds(plate.samples, result.crosses) }
  }

  var sheet = Sheet.open(text, well_columns)
  if sheet.has_marker_column() != lines.has_marker_column {
    fail sheet.invalid(
      if sheet.has_marker_column() { :markers_only_in_wells } else { :markers_only_in_parents }
    )
  }

  var plates = Map<(Text, Marker), Plate>(), seen = Set<(Text, Text)>()
  var crosses = Map<Text, Cross>(), unlisted = Set<Unlisted>()
  sheet.each_row(row => {
    invariant if by_seed {
      every _, plate in plates { are_seeds(plate.samples, crosses) }
    }

    name = row.filled("plate")
    well = row.filled("well")
    if not seen.add((name, well)) { fail Problem.repeated_well(name, well) }
    if by_seed and row.cell("role") == "sample" { add_seed(edit crosses, row) }
    add_to_plate(edit plates, edit unlisted, row, lines)
  })

  markers = Set.of(plates.map((_, plate) => plate.marker)).keys()
  WellsFile {
    plates: plates.values(),
    markers: if sheet.has_marker_column() { markers } else { [:unnamed] },
    crosses,
    unlisted,
  }
}

fn add_seed(edit crosses: Map<Text, Cross>, row: Row) {
  name = row.filled("sample")
  cross = Cross { mother: row.cell("mother"), father: row.cell("father") }
  if crosses.get_or_insert(name, cross) != cross { fail Problem.other_cross(name) }
}

fn add_to_plate(
  edit plates: Map<(Text, Marker), Plate>,
  edit unlisted: Set<Unlisted>,
  row: Row,
  lines: ParentLines,
) {
  // A row never changes a plate of another marker.
  claim if row.headings.has("marker") {
    every key: (Text, Marker) {
      key.1 == :named(row.cell("marker")) or plates.get(key) == (old plates).get(key)
    }
  }

  name = row.cell("plate")
  marker = row.marker()
  edit plate = plates.get_or_insert((name, marker), Plate { name, marker })
  add_well(edit plate, edit unlisted, row.cell("well"), row, lines)
}

fn add_well(
  edit plate: Plate,
  edit unlisted: Set<Unlisted>,
  well: Str,
  row: Row,
  lines: ParentLines,
) {
  cells = row.dyes()
  reading = cells.reading()
  if reading is none { plate.unread_wells.push(well) }
  role = row.cell("role")
  match role {
    "blank" => if reading is some(levels) {
      plate.blanks.push(Blank { well, reading: levels })
    } else {
      plate.unread_blanks.push(UnreadBlank { well, cells })
    }
    "sample" => {
      parents = Parents {
        mother: lines.find(row.cell("mother"), plate.marker, edit unlisted),
        father: lines.find(row.cell("father"), plate.marker, edit unlisted),
      }

      plate.samples.push(Sample { well, name: row.cell("sample"), reading, parents })
    }
    else => {
      genotype = Genotype.from_label(role) else fail Problem.bad_role(role)
      if reading is some(levels) {
        plate.controls.push(Control { genotype, reading: levels })
      } else {
        plate.unread_controls.push(UnreadControl { well, genotype, cells })
      }
    }
  }
}

spec fn are_seeds(samples: [Sample], crosses: Map<Text, Cross>) -> Bool {
  every sample in samples { crosses.has(sample.name) }
}

// A parent or a marker that's listed nowhere is refused, since a misspelling would hide
// contradictions. A parent that's only listed at other markers is unknown at this one. That may
// be a misspelling too, so it's added to `unlisted`.
fn ParentLines.find(self, name: Str, marker: Marker, edit unlisted: Set<Unlisted>) -> Genotype? {
  if name.is_empty() { return none }
  if marker is :named(label) and not @genotypes.has(marker) { fail Problem.unknown_marker(label) }
  if not @names.has(name) { fail Problem.unknown_parent(name) }
  if @genotypes.get(marker) is some(listed) and listed.get(name) is some(genotype) {
    return genotype
  }

  if marker is :named(label) { unlisted.add(Unlisted { parent: name, marker: label }) }
  none
}

// A row that has a cell for each heading.
type Row { headings: [Text], cells: [Text] }

fn Row.cell(self, column: Str) -> Str {
  unicode.trim(@cells[@headings.find(column) else panic("the header has every column that's read")])
}

fn Row.filled(self, column: Str) -> Str {
  cell = @cell(column)
  if cell.is_empty() { fail Problem.empty_cell(column) }
  cell
}

fn Row.marker(self) -> Marker {
  if @headings.has("marker") { :named(@filled("marker")) } else { :unnamed }
}

// Text in either cell is reported before a number that's out of range.
fn Row.dyes(self) -> Cells {
  (some(fam), some(hex)) = (@dye("fam"), @dye("hex")) else fail Problem.out_of_range
  Cells { fam, hex }
}

// Returns none for a number that's out of range.
fn Row.dye(self, column: Str) -> Dye? {
  cell = @cell(column)
  if cell.is_empty() { return :empty }
  if cell.equals_no_case_ascii("OVER") { return :over }
  Dye.of(cell.to_float() else fail Problem.not_a_number(column))
}

// A file whose header has been read. csv.named_reader won't do here, since it also judges the rows
// and columns that are ignored.
type Sheet { reader: csv.Reader, headings: List<Text> }

fn Sheet.open(text: Str, columns: [Text]) -> Sheet {
  var reader = csv.reader(text, ',')
  if not next_filled_row(edit reader) { fail Invalid { line: 1, problem: :no_header } }
  headings = reader.row.map(cell => unicode.trim(cell).lower_ascii())
  sheet = Sheet { reader, headings }
  for column in columns { sheet.check_column(column) }
  if sheet.has_marker_column() { sheet.check_column("marker") }
  sheet
}

fn Sheet.check_column(self, column: Str) {
  count = @headings.count(heading => heading == column)
  if count == 0 { fail @invalid(:missing_column(column)) }
  if count > 1 { fail @invalid(:repeated_column(column)) }
}

fn Sheet.has_marker_column(self) -> Bool { @headings.has("marker") }
fn Sheet.invalid(self, take problem: Problem) -> Invalid { Invalid { line: @reader.line, problem } }

fn Sheet.each_row(edit self, handle: fn(Row) fails Problem) {
  while next_filled_row(edit @reader) {
    if @reader.row.size != @headings.size { fail @invalid(:wrong_cell_count) }
    handle(Row { headings: @headings, cells: @reader.row }) catch problem { fail @invalid(problem) }
  }
}

// Spreadsheets export an empty row as a line of commas.
fn next_filled_row(edit reader: csv.Reader) -> Bool {
  while reader.next() {
    if not reader.row.all(cell => unicode.trim(cell).is_empty()) { return true }
  }

  false
}
