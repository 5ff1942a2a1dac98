// Reads the file of parent lines and the file of wells.
import csv
import unicode
import ./dyes { Cells, Dye }
import ./genotype { Genotype, Parents }
import ./plate { Blank, Control, Cross, Marker, Plate, Sample, UnreadBlank, UnreadControl }

pub data ParentLines {
  has_marker_column: Bool = false,
  names: Set<Text> = Set(),

  // By marker, and then by line. A genotype is none where it hasn't been tested.
  genotypes: Map<Marker, Map<Text, Genotype?>> = Map(),
}

// What the file of wells holds. Each list is in the order of first appearance.
pub data WellsFile {
  plates: List<Plate>,
  markers: List<Marker>,      // The unnamed one is listed even if there are no wells.
  crosses: Map<Text, Cross>,  // each seed's, by its name, if the file was read by seed
  unlisted: Set<Unlisted>,
}

// A parent that a sample names, at a marker where the file of parent lines has no row for it.
pub data Unlisted { parent: Text, marker: Text }

pub data Invalid { line: Int, problem: Problem }

pub type Problem =
  | no_header
  | missing_column(Text)
  | repeated_column(Text)
  | markers_only_in_wells
  | markers_only_in_parents
  | wrong_cell_count
  | empty_cell(column: Text)
  | bad_genotype(Text)
  | bad_role(Text)
  | not_a_number(column: Text)
  | out_of_range
  | repeated_parent(Text)
  | repeated_at_marker(parent: Text, marker: Text)
  | repeated_well(plate: Text, well: Text)
  | unknown_parent(Text)
  | unknown_marker(Text)
  | other_cross(seed: Text)

pub Invalid is Shown {
  fn text(self) -> Text {
    message = match @problem {
      :no_header => "the file is empty"
      :missing_column(column) => "there's no column named \"{column}\""
      :repeated_column(column) => "two columns are named \"{column}\""
      :markers_only_in_wells => "the file of parent lines needs a column named \"marker\" too"
      :markers_only_in_parents =>
        "there's no column named \"marker\", though the file of parent lines has one"
      :wrong_cell_count => "the row has a different number of cells than the header"
      :empty_cell(column) => "the column \"{column}\" is empty"
      :bad_genotype(cell) => "the genotype \"{cell}\" isn't AA, AB, BB or empty"
      :bad_role(cell) => "the role \"{cell}\" isn't sample, blank, AA, AB or BB"
      :not_a_number(column) => "the column \"{column}\" must be a number"
      :out_of_range => "fam and hex must be numbers between -1e9 and 1e9"
      :repeated_parent(name) => "the parent \"{name}\" is listed twice"
      :repeated_at_marker(name, marker) =>
        "the parent \"{name}\" is listed twice at the marker \"{marker}\""
      :repeated_well(plate, well) => "well {well} of plate {plate} is listed twice"
      :unknown_parent(name) => "the parent \"{name}\" isn't in the file of parent lines"
      :unknown_marker(marker) => "the marker \"{marker}\" isn't in the file of parent lines"
      :other_cross(seed) => "the seed \"{seed}\" has a different mother or father in its first well"
    }

    "line {@line}: {message}"
  }
}

const parent_columns: List<Text> = ["line", "genotype"]

const well_columns: List<Text> = [
  "plate", "well", "role", "sample", "fam", "hex", "mother", "father",
]

pub fn read_parent_lines(text: Str) -> ParentLines {
  var sheet = Sheet.open(text, parent_columns)
  var lines = ParentLines { has_marker_column: sheet.has_marker_column() }
  sheet.each_row(row => {
    name = row.filled("line")
    marker = row.marker()
    edit genotypes = lines.genotypes.get_or_insert(marker, Map())
    if genotypes.has(name) {
      if marker is :named(label) { fail Problem.repeated_at_marker(name, label) }
      fail Problem.repeated_parent(name)
    }

    label = row.cell("genotype")
    genotype = Genotype.from_label(label)
    if genotype is none and not label.is_empty() { fail Problem.bad_genotype(label) }
    genotypes[name] = genotype
    lines.names.add(name)
  })

  lines
}

// A plate's rows needn't be together. With by_seed, each sample has to name a seed, whose wells all
// have the same parents.
pub fn read_wells(text: Str, lines: ParentLines, by_seed: Bool = false) -> WellsFile {
  // No sample is left out of the seeds.
  claim if succeeds and by_seed {
    every plate in result.plates { are_seeds(plate.samples, result.crosses) }
  }

  var sheet = Sheet.open(text, well_columns)
  if sheet.has_marker_column() != lines.has_marker_column {
    fail sheet.invalid(
      if sheet.has_marker_column() { :markers_only_in_wells } else { :markers_only_in_parents }
    )
  }

  var plates = Map<(Text, Marker), Plate>(), seen = Set<(Text, Text)>()
  var crosses = Map<Text, Cross>(), unlisted = Set<Unlisted>()
  sheet.each_row(row => {
    invariant if by_seed {
      every _, plate in plates { are_seeds(plate.samples, crosses) }
    }

    name = row.filled("plate")
    well = row.filled("well")
    if not seen.add((name, well)) { fail Problem.repeated_well(name, well) }
    if by_seed and row.cell("role") == "sample" { add_seed(edit crosses, row) }
    entry = row.entry(lines)
    add_well(edit plates, name, well, entry)
    if entry.role is :sample(_, _) { add_unlisted(edit unlisted, row, entry.marker, lines) }
  })

  markers = Set.of(plates.map((_, plate) => plate.marker)).keys()
  WellsFile {
    plates: plates.values(),
    markers: if sheet.has_marker_column() { markers } else { [:unnamed] },
    crosses,
    unlisted,
  }
}

fn add_seed(edit crosses: Map<Text, Cross>, row: Row) {
  name = row.filled("sample")
  cross = Cross { mother: row.cell("mother"), father: row.cell("father") }
  if crosses.get_or_insert(name, cross) != cross { fail Problem.other_cross(name) }
}

// Puts a well on the plate with this name and the well's marker, which is added if it's new.
fn add_well(edit plates: Map<(Text, Marker), Plate>, name: Str, well: Str, entry: Entry) {
  // A row never changes a plate of another marker.
  claim every key: (Text, Marker) {
    key.1 == entry.marker or plates.get(key) == (old plates).get(key)
  }

  Entry { marker, cells, role } = entry
  edit plate = plates.get_or_insert_by((name, marker), () => Plate { name, marker })
  if cells.reading() is some(reading) {
    match role {
      :blank => plate.blanks.push(Blank { well, reading })
      :control(genotype) => plate.controls.push(Control { genotype, reading })
      :sample(seed, parents) => plate.samples.push(Sample { well, name: seed, reading, parents })
    }
  } else {
    plate.unread_wells.push(well)
    match role {
      :blank => plate.unread_blanks.push(UnreadBlank { well, cells })
      :control(genotype) => plate.unread_controls.push(UnreadControl { well, genotype, cells })
      :sample(seed, parents) =>
        plate.samples.push(Sample { well, name: seed, reading: none, parents })
    }
  }
}

// A sample's parent that's only listed at other markers may be a misspelling, so it gets a warning.
fn add_unlisted(edit unlisted: Set<Unlisted>, row: Row, marker: Marker, lines: ParentLines) {
  :named(label) = marker else return
  listed = lines.genotypes.get(marker) else return
  for parent in [row.cell("mother"), row.cell("father")] {
    if parent.is_empty() or listed.has(parent) { continue }
    unlisted.add(Unlisted { parent, marker: label })
  }
}

spec fn are_seeds(samples: [Sample], crosses: Map<Text, Cross>) -> Bool {
  every sample in samples { crosses.has(sample.name) }
}

// A parent that's only listed at other markers is unknown at this one. A parent or a marker that's
// listed nowhere is refused, since a misspelling would hide contradictions.
fn ParentLines.find(self, name: Str, marker: Marker) -> Genotype? {
  if name.is_empty() { return none }
  listed = @genotypes.get(marker)
  if listed is some(genotypes) and genotypes.get(name) is some(genotype) { return genotype }
  if listed is none and marker is :named(label) { fail Problem.unknown_marker(label) }
  if not @names.has(name) { fail Problem.unknown_parent(name) }
  none
}

// A row that has a cell for each heading.
type Row { headings: [Text], cells: [Text] }

fn Row.cell(self, column: Str) -> Str {
  unicode.trim(@cells[@headings.find(column) else panic("the header has every column that's read")])
}

fn Row.filled(self, column: Str) -> Str {
  cell = @cell(column)
  if cell.is_empty() { fail Problem.empty_cell(column) }
  cell
}

fn Row.marker(self) -> Marker {
  if @headings.has("marker") { :named(@filled("marker")) } else { :unnamed }
}

// What a row of the file of wells says about its well.
type Entry { marker: Marker, cells: Cells, role: Role }
type Role = blank | control(Genotype) | sample(name: Str, Parents)

fn Row.entry(self, lines: ParentLines) -> Entry {
  claim if succeeds and @headings.has("marker") { result.marker == :named(@cell("marker")) }

  marker = @marker()
  cells = @dyes()
  role = @role(marker, lines)
  Entry { marker, cells, role }
}

fn Row.role(self, marker: Marker, lines: ParentLines) -> Role {
  from self

  label = @cell("role")
  match label {
    "blank" => :blank
    "sample" => :sample(@cell("sample"), Parents {
      mother: lines.find(@cell("mother"), marker),
      father: lines.find(@cell("father"), marker),
    })
    else => :control(Genotype.from_label(label) else fail Problem.bad_role(label))
  }
}

// Text in either cell is reported before a number that's out of range.
fn Row.dyes(self) -> Cells {
  (some(fam), some(hex)) = (@dye("fam"), @dye("hex")) else fail Problem.out_of_range
  Cells { fam, hex }
}

// Returns none for a number that's out of range.
fn Row.dye(self, column: Str) -> Dye? {
  cell = @cell(column)
  if cell.is_empty() { return :empty }
  if cell.equals_no_case_ascii("OVER") { return :over }
  Dye.of(cell.to_float() else fail Problem.not_a_number(column))
}

// A file whose header has been read. csv.named_reader won't do here, since it also judges the rows
// and columns that are ignored.
type Sheet { reader: csv.Reader, headings: List<Text> }

fn Sheet.open(text: Str, columns: [Text]) -> Sheet {
  var reader = csv.reader(text, ',')
  if not next_filled_row(edit reader) { fail Invalid { line: 1, problem: :no_header } }
  headings = reader.row.map(cell => unicode.trim(cell).lower_ascii())
  sheet = Sheet { reader, headings }
  for column in columns { sheet.check_column(column) }
  if sheet.has_marker_column() { sheet.check_column("marker") }
  sheet
}

fn Sheet.check_column(self, column: Str) {
  count = @headings.count(heading => heading == column)
  if count == 0 { fail @invalid(:missing_column(column)) }
  if count > 1 { fail @invalid(:repeated_column(column)) }
}

fn Sheet.has_marker_column(self) -> Bool { @headings.has("marker") }
fn Sheet.invalid(self, take problem: Problem) -> Invalid { Invalid { line: @reader.line, problem } }

fn Sheet.each_row(edit self, handle: fn(Row) fails Problem) {
  while next_filled_row(edit @reader) {
    if @reader.row.size != @headings.size { fail @invalid(:wrong_cell_count) }
    handle(Row { headings: @headings, cells: @reader.row }) catch problem { fail @invalid(problem) }
  }
}

// Spreadsheets export an empty row as a line of commas.
fn next_filled_row(edit reader: csv.Reader) -> Bool {
  while reader.next() {
    if not reader.row.all(cell => unicode.trim(cell).is_empty()) { return true }
  }

  false
}
