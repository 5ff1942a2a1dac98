// How the command fails, and helpers for other modules' tests of it. They run the real main, and
// the real Python module, on a simulated machine.
import server/scenarios { CommandResult, run_command, start_command, write_file }
import ./fixtures { header, marked_header, usual_plate, weak_hex_plate }
import ./legacy { Legacy }

const plain_parents = "line,genotype\nAlba,AA\nBruna,BB\nF1,AB\n"

const marked_parents = """
  line,marker,genotype
  Alba,M1,AA
  Alba,M2,BB
  Bruna,M1,BB
  Bruna,M2,AA
  Cora,M1,AA
  Cora,M2,AA
  Dora,M1,BB
  Wild,M1,
  """

pub fn with_files(wells: [u8], parents: [u8], scene: fn()) {
  files: List<(Str, [u8])> = [("wells.csv", wells), ("parents.csv", parents)]
  scenarios.run(main, autostart: false, files: files, scene: scene)
}

pub fn with_wells(rows: Str, scene: fn()) { with_files(header + rows, plain_parents, scene) }

pub fn with_markers(rows: Str, scene: fn()) {
  with_files(marked_header + rows, marked_parents, scene)
}

pub fn printed(lines: Str, warnings: [Str] = []) -> CommandResult {
  CommandResult {
    stdout: "{lines}\n",
    stderr: warnings.map(warning => "seedcalls: {warning}\n").join(""),
  }
}

pub fn failure(exit_code: u8, message: Str) -> CommandResult {
  CommandResult { exit_code, stderr: "seedcalls: {message}\n" }
}

test "bad input is reported with its file and line, and nothing is printed" with scenarios {
  with_wells(usual_plate("P1"), () => {
    write_file("bad.csv", header + "P1,A1,sample,s,1,2,Alba,Brunna\n")
    expect run_command("bad.csv parents.csv")
      == failure(1, `bad.csv: line 2: the parent "Brunna" isn't in the file of parent lines`)
    expect run_command("parents.csv wells.csv")
      == failure(1, `wells.csv: line 1: there's no column named "line"`)
    expect run_command("lost.csv parents.csv") == failure(2, "lost.csv: no such file or folder")
    expect run_command("wells.csv lost.csv") == failure(2, "lost.csv: no such file or folder")
    expect run_command("wells.csv").exit_code == 2
  })
}

test "a marker that the file of parents lacks is a mistake" with scenarios {
  rows = """
    {usual_plate("P1,M1")}
    P1,M1,B1,sample,s1,2200,2250,Alba,Bruna
    P1,snp9,B2,sample,s1,2200,2250,Alba,Bruna
    """

  with_markers(rows, () => {
    expect run_command("wells.csv parents.csv")
      == failure(1, `wells.csv: line 7: the marker "snp9" isn't in the file of parent lines`)

    write_file("parents.csv", "line,genotype\nAlba,AA\nBruna,BB\n")
    expect run_command("wells.csv parents.csv")
      == failure(1, `wells.csv: line 1: the file of parent lines needs a column named "marker" too`)
  })
}

test "a well that's listed at two markers is a mistake" with scenarios {
  with_markers("P1,M1,A1,blank,,300,200,,\nP1,M2,A1,blank,,300,200,,", () => {
    expect run_command("--csv wells.csv parents.csv")
      == failure(1, "wells.csv: line 3: well A1 of plate P1 is listed twice")
  })
}

test "with --seeds, a seed's wells have to name the same parents" with scenarios {
  rows = """
    {usual_plate("P1,M1")}
    {weak_hex_plate("P2,M2")}
    P1,M1,B1,sample,lot7-01,2200,2250,Alba,Bruna
    P2,M2,F1,sample,lot7-01,2800,950,Bruna,Alba
    """

  message = `line 11: the seed "lot7-01" has a different mother or father in its first well`
  with_markers(rows, () => {
    expect run_command("--seeds wells.csv parents.csv") == failure(1, "wells.csv: {message}")
  })
}

test "a report that can't be written is a failure" with scenarios {
  with_wells(usual_plate("P1"), () => {
    process = start_command("wells.csv parents.csv")
    process.close_output()
    expect process.wait_for_exit(1m) == 3
  })
}

test "a bad answer from Python stops the run, and nothing is printed" with scenarios {
  with_wells(usual_plate("P1"), () => {
    Legacy.read_wells.answer_next([])
    expect run_command("wells.csv parents.csv")
      == failure(4, "plate P1: the Python module didn't give one answer for each well")
  })
}

test "a bad answer from Python is reported with its marker" with scenarios {
  with_markers("P1,M2,A1,AA,,1,2,,", () => {
    Legacy.read_wells.answer_next([])
    expect run_command("wells.csv parents.csv")
      == failure(4, "plate P1, marker M2: the Python module didn't give one answer for each well")
  })
}
