// These run the real main, and the real Python module, on a simulated machine.
import server/scenarios { CommandResult, run_command, start_command, write_file }
import ./legacy { Legacy }

const wells: [u8] = embed "../example/wells.csv"
const parents: [u8] = embed "../example/parents.csv"
const expected_report: [u8] = embed "../example/report.txt"
const header = "plate,well,role,sample,fam,hex,mother,father\n"

fn with_example(scene: fn()) {
  scenarios.run(main, autostart: false, () => {
    write_file("wells.csv", wells)
    write_file("parents.csv", parents)
    scene()
  })
}

fn failure(exit_code: u8, message: Str) -> CommandResult {
  CommandResult { exit_code, stderr: "seedcalls: {message}\n" }
}

test "the example gives its report" with scenarios {
  with_example(() => {
    expect run_command("wells.csv parents.csv")
      == CommandResult { stdout: expected_report.utf8_lossy() }
  })
}

test "a file with no wells gives an empty comparison" with scenarios {
  with_example(() => {
    write_file("wells.csv", header)
    result = run_command("wells.csv parents.csv")
    expect result.exit_code == 0 and result.stdout.ends_with("Changed calls: 0\n")
  })
}

test "a name can't add lines to the report, or control the terminal" with scenarios {
  with_example(() => {
    write_file("wells.csv", header + "\"P\n1\",A1,sample,\u{1b}[2J,2000,0,,\n")
    output = run_command("wells.csv parents.csv").stdout
    expect output.contains("P\u{fffd}1  no new calls: it has no blanks\n")
    expect not output.contains("P\n1") and not output.contains("\u{1b}")
  })
}

test "bad input is reported with its file and line, and nothing is printed" with scenarios {
  with_example(() => {
    write_file("bad.csv", header + "P1,A1,sample,s,1,2,Alba,Brunna\n")
    expect run_command("bad.csv parents.csv")
      == failure(1, `bad.csv: line 2: the parent "Brunna" isn't in the file of parent lines`)
    expect run_command("parents.csv wells.csv")
      == failure(1, `wells.csv: line 1: there's no column named "line"`)
    expect run_command("lost.csv parents.csv") == failure(2, "lost.csv: no such file or folder")
    expect run_command("wells.csv").exit_code == 2
  })
}

test "a report that can't be written is a failure" with scenarios {
  with_example(() => {
    process = start_command("wells.csv parents.csv")
    process.close_output()
    expect process.wait_for_exit(1m) == 3
  })
}

test "a bad answer from Python stops the run, and nothing is printed" with scenarios {
  with_example(() => {
    Legacy.read_wells.answer_next([])
    expect run_command("wells.csv parents.csv")
      == failure(4, "plate P1: the Python module didn't give one answer for each well")
  })
}

test "--csv lists every sample, changed or not, and no name runs as a formula" with scenarios {
  rows = """
    P,A1,blank,,100,100,,
    P,A2,AA,,2100,100,,
    P,A3,AB,,1100,1100,,
    P,A4,BB,,100,2100,,
    P,B1,sample,"tall, early",2000.5,50,Alba,Bruna
    P,B2,sample,,100,100,,
    P,B3,sample,=1+1,100,900,Alba,
    """

  // The writer quotes a whole row if one of its cells starts with a sign such as ? or =.
  expected = """
    plate,well,sample,old,new,parents,contradicts,corrected_fam,corrected_hex
    P,B1,"tall, early",AA,AA,AA x BB,both,1900.5,0
    "P","B2","","uncalled","faint","? x ?","neither","0","0"
    "P","B3","'=1+1","uncalled","BB","AA x ?","new","0","800"
    """

  with_example(() => {
    write_file("wells.csv", header + rows)
    expect run_command("--csv wells.csv parents.csv") == CommandResult { stdout: "{expected}\n" }
  })
}
