import server/scenarios { run_command }
import ./dyes { Reading }
import ./fixtures { header, marked_header }
import ./main { printed, with_files }

const parents_file = "line,genotype\nAlba,AA\nBruna,BB\nF1,AB\nWild,\n"
const marked_parents = "line,marker,genotype\nAlba,M1,AA\nAlba,M2,BB\nDora,M1,BB\nWild,M3,\n"

fn plates_in(text: Str) -> List<Plate> { read_wells(text, read_parent_lines(parents_file)).plates }

fn marked_plates(rows: Str) -> List<Plate> {
  read_wells(marked_header + rows, read_parent_lines(marked_parents)).plates
}

// Returns the first mistake in the two files. The file of parents is read first.
fn complaint(wells: Str = header, parents: Str = parents_file) -> Text {
  _ = read_wells(wells, read_parent_lines(parents)) catch e { return "{e}" }
  "accepted"
}

// Wells

test "wells are gathered by plate and role" {
  rows = """
    P2,A1,blank,,1,2,,
    P1,A1,sample,s1,-3,4.5,Wild,
    P2,A2,AB,F1,5,6,,
    P2,A3,sample,s2,7e2,8,Alba,Bruna
    """

  s1 = Sample {
    well: "A1",
    name: "s1",
    reading: Reading { fam: -3, hex: 4.5 },
    parents: Parents { mother: none, father: none },
  }

  s2 = Sample {
    well: "A3",
    name: "s2",
    reading: Reading { fam: 700, hex: 8 },
    parents: Parents { mother: :aa, father: :bb },
  }

  expect plates_in(header + rows) == [
    Plate {
      name: "P2",
      blanks: [Blank { well: "A1", reading: Reading { fam: 1, hex: 2 } }],
      controls: [Control { genotype: :ab, reading: Reading { fam: 5, hex: 6 } }],
      samples: [s2],
    },
    Plate { name: "P1", samples: [s1] },
  ]
}

test "a well is unread if either dye is empty or OVER, in any case and with any spaces" {
  missing = each("", " ", "OVER", "over", "\u{a0}oVeR ")
  levels = each("{missing},2", "1,{missing}", "{missing},{missing}")
  rows = "P1,A1,blank,,{levels},,\nP1,A2,AB,,{levels},,\nP1,A3,sample,s1,{levels},Alba,"
  [plate] = plates_in(header + rows) else panic("there's one plate")
  expect plate.unread_wells == ["A1", "A2", "A3"]
  expect plate.blanks.is_empty() and plate.controls.is_empty()
  expect plate.samples == [
    Sample {
      well: "A3",
      name: "s1",
      reading: none,
      parents: Parents { mother: :aa, father: none },
    },
  ]
}

// What a spreadsheet adds

test "a spreadsheet's export is read like a plain file" {
  export = "\u{feff}Well, Plate,Role,Sample,HEX,FAM,Note,Mother,Father\r\n"
    + "A1, P1 ,sample,s1, 2,1,\"cracked, dry\",F1 ,F1\r\n,,,,,,,,\r\n"
  expect plates_in(export) == plates_in(header + "P1,A1,sample,s1,1,2,F1,F1")
}

test "an export with a byte order mark and empty rows is called like a plain file" with scenarios {
  rows = """
    ,,,,,,,,
    Well, Plate,Role,Sample,HEX,FAM,Note,Father,Mother
    A1,P1,blank,,200,300,,,
    A2,P1,AA,,400,4100,,,
    A3, P1 ,AB,,2200,2.3e3,,,
    ,,,,,,,,
    A4,P1\u{a0},BB,,4000,500,,,
    B1,P1,sample,s1,420,3900,"cracked, dry",Bruna ,Alba
    """

  expected = """
    plate,well,sample,old,new,parents,contradicts,corrected_fam,corrected_hex
    P1,B1,s1,AA,AA,AA x BB,both,3600,220
    """

  with_files("\u{feff}{rows}\n".replace("\n", "\r\n"), parents_file, () => {
    expect run_command("--csv wells.csv parents.csv") == printed(expected)
  })
}

test "white space around a name is trimmed, even a no-break space" {
  space = each("\t", "\u{a0}", "\u{202f}", "\u{3000}")
  text = header + "P1,A1,blank,,1,2,,\n"
  row = "P1,A2,sample,s1,3,4,Alba,\n"
  expect plates_in(text + row.replace("P1", "P1{space}")) == plates_in(text + row)
  expect plates_in((text + ",,\n" + row).replace(",", "{space},{space}")) == plates_in(text + row)
  expect complaint("{text}P1,A1{space},blank,,1,2,,")
    == "line 3: well A1 of plate P1 is listed twice"
}

test "an empty row is ignored, however wide it is and even above the header" {
  row = "P1,A1,sample,s1,1,2,F1,F1\n"
  text = each(header + "  \n" + row, header + row + ",,\n", ",,,,,,,\n" + header + row)
  expect plates_in(text) == plates_in(header + row)
}

test "other columns are ignored, even if two have the same name" {
  expect plates_in("note,note,{header}cracked,dry,P1,A1,blank,,1,2,,")
    == plates_in(header + "P1,A1,blank,,1,2,,")
}

// What a spreadsheet may put around the data. Positions wrap around.
type Clutter = empty_row(at: u8, cells: u8, is_spaced: Bool) | column(at: u8, name: UnusedName)

table UnusedName | heading: Str {
  unnamed        | ""
  note           | "note"
  capitalized    | " Note"
}

fn cluttered(text: Str, clutter: [Clutter]) -> Text {
  var rows: List<List<Text>> = csv.rows(text, ',')
  for item in clutter {
    if item is :column(at, name) {
      for index, edit row in rows {
        row.insert(Int(at) % (row.size + 1), if index == 0 { name.heading } else { "AA" })
      }
    }
  }

  for item in clutter {
    if item is :empty_row(at, cells, is_spaced) {
      cell: Text = if is_spaced { " " } else { "" }
      rows.insert(Int(at) % (rows.size + 1), List.filled(Int(cells) % 12, cell))
    }
  }

  rows.map(row => row.join(",")).join("\n")
}

test "no mix of empty rows and other columns changes what's read" (clutter: List<Clutter>) {
  wells = header + "P1,A1,blank,,1,2,,\nP2,A1,AB,,3,4,,\nP1,A2,sample,s1,5,6,Alba,Bruna\n"
  expect plates_in(cluttered(wells, clutter)) == plates_in(wells)
  expect read_parent_lines(cluttered(parents_file, clutter)) == read_parent_lines(parents_file)
}

// Mistakes

test "a file needs its columns, even if it has no rows" {
  expect plates_in(header).is_empty()
  expect complaint("") == "line 1: the file is empty"
  expect complaint(header.replace("mother", "dam")) == `line 1: there's no column named "mother"`
}

test "a missing column is reported with the header's own line" {
  expect complaint(parents: "\n\nline,type\n") == `line 3: there's no column named "genotype"`
}

test "a row of the wrong width, or a needed column that's repeated, is refused" {
  text = each(
    header + "P1,A1,sample,s1,1,2,Alba",
    header + "P1,A1,sample,s1,1,2,,,",
    "\nFAM,{header}3,P1,A1,blank,,1,2,,",
  )

  expect complaint(text).contains("line 2")
}

table BadRow | row: Str                   | message: Str {
  no_plate   | ",A2,blank,,1,2,,"         | `the column "plate" is empty`
  no_well    | "P1,,blank,,1,2,,"         | `the column "well" is empty`
  repeated   | "P1,A1,sample,,1,2,,"      | "well A1 of plate P1 is listed twice"
  role       | "P1,A2,ntc,,1,2,,"         | `the role "ntc" isn't sample, blank, AA, AB or BB`
  huge       | "P1,A2,blank,,1,2e9,,"     | "fam and hex must be numbers between -1e9 and 1e9"
  huge_over  | "P1,A2,sample,,OVER,2e9,," | "fam and hex must be numbers between -1e9 and 1e9"
  negative   | "P1,A2,AA,,-2e9,,,"        | "fam and hex must be numbers between -1e9 and 1e9"
  word       | "P1,A2,blank,,OVERFLW,2,," | `the column "fam" must be a number`
  huge_word  | "P1,A2,blank,,2e9,n/a,,"   | `the column "hex" must be a number`
  empty_word | "P1,A2,sample,,,n/a,,"     | `the column "hex" must be a number`
  short      | "P1,A2,blank,,1,2,"        | "the row has a different number of cells than the header"
  father     | "P1,A2,sample,,1,2,,alba"  | `the parent "alba" isn't in the file of parent lines`
  mother     | "P1,A2,sample,,1,2,Al,"    | `the parent "Al" isn't in the file of parent lines`
}

test "a bad row is refused with its line, whether or not its well or the one above is unread" {
  bad = each(BadRow.all)
  above = each("P1,A1,blank,,1,2,,", "P1,A1,blank,,,,,")
  row = bad.row.replace(",1,2,", each(",1,2,", ",,,"))
  expect complaint("{header}{above}\n{row}") == "line 3: {bad.message}"
}

// So a well is listed once on its whole plate, and not once for each marker.
test "a bad row is refused with markers too, at the same marker as the row above or another" {
  bad = each(BadRow.all)
  rows = "M1,P1,A1,blank,,1,2,,\n{each("M1", "M2")},{bad.row}"
  expect complaint("marker,{header}{rows}", marked_parents) == "line 3: {bad.message}"
}

test "a level that isn't a number is refused, even if the other dye is missing" {
  level = each("NaN", "inf", "1,5", "n/a", "-", "OVE", "OVER 9")
  other = each("2", "", "OVER")
  levels = each("{level},{other}", "{other},{level}")
  expect complaint("{header}P1,A1,blank,,{levels},,").contains("line 2")
}

test "a bad parent line is refused" {
  expect complaint(parents: parents_file + "Alba,BB") == `line 6: the parent "Alba" is listed twice`
  expect complaint(parents: parents_file + "Cora,A")
    == `line 6: the genotype "A" isn't AA, AB, BB or empty`
  expect complaint(parents: parents_file + ",AA") == `line 6: the column "line" is empty`
}

test "without markers, an empty file of parents lacks the parent and not the marker" {
  expect complaint(header + "P1,A1,sample,,1,2,Alba,", "line,genotype")
    == `line 2: the parent "Alba" isn't in the file of parent lines`
}

test "damaged input is read or refused, and never crashes" (position: u16, new_byte: u8?) {
  var bytes = concat([header, "P1,A1,sample,\"s 1\",1e3,-2.5,Alba,Wild\nP1,A2,BB,,1,2,,\n"])
  index = Int(position) % bytes.size
  if new_byte is some(byte) { bytes[index] = byte } else { bytes.truncate(index) }
  _ = complaint(bytes.utf8_lossy())
}

// Damage that goes unnoticed, which README.md lists among the limits

test "two lone ditto marks join their rows" {
  [plate] = plates_in(header + "P1,B1,sample,\",1,2,,\nP1,B2,sample,\",3,4,,")
    else panic("there's one plate")
  expect plate.samples.map(sample => (sample.well, sample.reading))
    == [("B1", Reading { fam: 3, hex: 4 })]
}

test "a file that's cut after its last comma loses a father" {
  expect plates_in(header + "P1,B1,sample,s1,1,2,Alba,")[0].samples[0].parents.father is none
}

test "a zero-width character makes a different name" {
  mark = each("\u{200b}", "\u{feff}", "\u{200e}")
  expect plates_in("{header}P1,A1,blank,,1,2,,\nP1{mark},A2,blank,,1,2,,").size == 2
}

// Markers

test "each marker's wells on a plate are a plate of their own" {
  plates = marked_plates("""
    P1,M2,A1,blank,,1,2,,
    P2,M2,A1,blank,,1,2,,
    P1,M1,A2,blank,,1,2,,
    P1,M2,A3,blank,,1,2,,
    """)

  expect plates.map(plate => (plate.name, plate.marker, plate.blanks.map(blank => blank.well))) == [
    ("P1", :named("M2"), ["A1", "A3"]),
    ("P2", :named("M2"), ["A1"]),
    ("P1", :named("M1"), ["A2"]),
  ]
}

test "parents are looked up at the well's marker, and are unknown where they aren't listed" {
  plates = marked_plates("""
    P1,M1,A1,sample,s1,1,2,Alba,Dora
    P1,M2,A2,sample,s1,1,2,Alba,Dora
    P1,M3,A3,sample,s1,1,2,Alba,Wild
    """)

  expect plates.map(plate => plate.samples[0].parents) == [
    Parents { mother: :aa, father: :bb },
    Parents { mother: :bb, father: none },
    Parents { mother: none, father: none },
  ]
}

test "a well needs a marker, which has to be in the file of parents if it names a parent" {
  above = "{marked_header}P1,M1,A1,blank,,1,2,,\n"
  expect complaint("{above}P1, ,A2,blank,,1,2,,", marked_parents)
    == `line 3: the column "marker" is empty`
  expect complaint("{above}P1,m1,A2,sample,,1,2,{each(",Alba", "Al,")}", marked_parents)
    == `line 3: the marker "m1" isn't in the file of parent lines`
}

test "a marker needn't be in the file of parents unless a sample names a parent" {
  expect marked_plates("P1,M9,A1,sample,s1,1,2,,\nP1,M9,A2,AA,,1,2,Alba,Dora").size == 1
}

test "a parent line is listed at most once at a marker, which has to be named" {
  expect complaint(parents: marked_parents + "Alba,M2,BB")
    == `line 6: the parent "Alba" is listed twice at the marker "M2"`
  expect complaint(parents: marked_parents + "Cora,,BB") == `line 6: the column "marker" is empty`
}

test "both files have one column of markers or neither has, even with no rows" {
  expect complaint("\n" + marked_header, "line,genotype")
    == `line 2: the file of parent lines needs a column named "marker" too`
  expect complaint(header, "line, Marker ,genotype")
    == `line 1: there's no column named "marker", though the file of parent lines has one`
  expect complaint(parents: "line,marker,genotype,MARKER")
    == `line 1: two columns are named "marker"`
}

// Seeds

fn read_by_seed(rows: Str) -> WellsFile {
  read_wells(marked_header + rows, read_parent_lines(marked_parents), by_seed: true)
}

test "seeds and markers are in the file's order, and only samples are seeds" {
  file = read_by_seed("""
    P1,M2,A1,AA,s1,1,2,Dora,Dora
    P2,M9,A1,blank,,1,2,,
    P2,M1,A2,sample,s3,1,2,Alba,
    P1,M2,A2,sample,s2,1,2,Dora,Alba
    P2,M1,A3,sample,s1,1,2,Alba,Dora
    P1,M2,A3,sample, s3 ,1,2,Alba ,
    """)

  expect file.markers == [:named("M2"), :named("M9"), :named("M1")]
  expect file.crosses.map((name, cross) => "{name} {cross.mother}/{cross.father}")
    == ["s3 Alba/", "s2 Dora/Alba", "s1 Alba/Dora"]
}

test "only when read by seed, a sample needs a name and its first well's parents" {
  first = "P1,M1,A1,sample,s1,1,2,Alba,Dora\n"
  unnamed = first + "P2,M2,A1,sample,,1,2,Alba,Dora"
  other = first + "P2,M2,A1,sample,s1,1,2,{each("Dora,Alba", "Wild,Dora", "Alba,", ",Dora")}"
  expect marked_plates(unnamed).size == 2 and marked_plates(other).size == 2

  // The later mistake on line 4 isn't the one that's reported.
  expect read_by_seed("{unnamed}\nP3") fails Invalid { line: 3, problem: :empty_cell("sample") }
  expect read_by_seed("{other}\nP3") fails Invalid { line: 3, problem: :other_cross("s1") }
}

test "an unread sample needs a name and its first well's parents too" {
  first = "P1,M1,A1,sample,s1,,,Alba,Dora\n"
  expect read_by_seed("{first}P1,M1,A2,sample,,,,Alba,Dora") fails Invalid {
    line: 3,
    problem: :empty_cell("sample"),
  }

  expect read_by_seed("{first}P1,M1,A2,sample,s1,OVER,2,Dora,Alba") fails Invalid {
    line: 3,
    problem: :other_cross("s1"),
  }
}
