// These run the real main, and the real Python module, on a simulated machine.
import server/scenarios { CommandResult, run_command, start_command, write_file }
import ./fixtures {
  header, marked_header, usual_controls, usual_plate, weak_hex_controls, weak_hex_plate,
}
import ./legacy { Legacy }

const example_wells: [u8] = embed "../example/wells.csv"
const example_parents: [u8] = embed "../example/parents.csv"
const example_report: [u8] = embed "../example/report.txt"
const plain_parents = "line,genotype\nAlba,AA\nBruna,BB\nF1,AB\n"

const marked_parents = """
  line,marker,genotype
  Alba,M1,AA
  Alba,M2,BB
  Bruna,M1,BB
  Bruna,M2,AA
  Cora,M1,AA
  Cora,M2,AA
  Dora,M1,BB
  Wild,M1,
  """

fn with_files(wells: [u8], parents: [u8], scene: fn()) {
  files: List<(Str, [u8])> = [("wells.csv", wells), ("parents.csv", parents)]
  scenarios.run(main, autostart: false, files: files, scene: scene)
}

fn with_wells(rows: Str, scene: fn()) { with_files(header + rows, plain_parents, scene) }
fn with_markers(rows: Str, scene: fn()) { with_files(marked_header + rows, marked_parents, scene) }

fn printed(lines: Str, warnings: [Str] = []) -> CommandResult {
  CommandResult {
    stdout: "{lines}\n",
    stderr: warnings.map(warning => "seedcalls: {warning}\n").join(""),
  }
}

fn failure(exit_code: u8, message: Str) -> CommandResult {
  CommandResult { exit_code, stderr: "seedcalls: {message}\n" }
}

test "the example gives its report" with scenarios {
  with_files(example_wells, example_parents, () => {
    expect run_command("wells.csv parents.csv")
      == CommandResult { stdout: example_report.utf8_lossy() }
  })
}

test "a file with no wells gives an empty comparison" with scenarios {
  with_wells("", () => {
    result = run_command("wells.csv parents.csv")
    expect result.exit_code == 0 and result.stdout.ends_with("Changed calls: 0\n")
  })
}

test "a name can't add lines to the report, or control the terminal" with scenarios {
  with_wells("\"P\n1\",A1,sample,\u{1b}[2J,2000,0,,\n", () => {
    output = run_command("wells.csv parents.csv").stdout
    expect output.contains("P\u{fffd}1  no new calls: it has no blanks\n")
    expect not output.contains("P\n1") and not output.contains("\u{1b}")
  })
}

test "bad input is reported with its file and line, and nothing is printed" with scenarios {
  with_files(example_wells, example_parents, () => {
    write_file("bad.csv", header + "P1,A1,sample,s,1,2,Alba,Brunna\n")
    expect run_command("bad.csv parents.csv")
      == failure(1, `bad.csv: line 2: the parent "Brunna" isn't in the file of parent lines`)
    expect run_command("parents.csv wells.csv")
      == failure(1, `wells.csv: line 1: there's no column named "line"`)
    expect run_command("lost.csv parents.csv") == failure(2, "lost.csv: no such file or folder")
    expect run_command("wells.csv").exit_code == 2
  })
}

test "a report that can't be written is a failure" with scenarios {
  with_files(example_wells, example_parents, () => {
    process = start_command("wells.csv parents.csv")
    process.close_output()
    expect process.wait_for_exit(1m) == 3
  })
}

test "a bad answer from Python stops the run, and nothing is printed" with scenarios {
  with_files(example_wells, example_parents, () => {
    Legacy.read_wells.answer_next([])
    expect run_command("wells.csv parents.csv")
      == failure(4, "plate P1: the Python module didn't give one answer for each well")
  })
}

test "--csv lists every sample, changed or not, and no name runs as a formula" with scenarios {
  rows = """
    P,A1,blank,,100,100,,
    P,A2,AA,,2100,100,,
    P,A3,AB,,1100,1100,,
    P,A4,BB,,100,2100,,
    P,B1,sample,"tall, early",2000.5,50,Alba,Bruna
    P,B2,sample,,100,100,,
    P,B3,sample,=1+1,100,900,Alba,
    """

  // The writer quotes a whole row if one of its cells starts with a sign such as ? or =.
  expected = """
    plate,well,sample,old,new,parents,contradicts,corrected_fam,corrected_hex
    P,B1,"tall, early",AA,AA,AA x BB,both,1900.5,0
    "P","B2","","uncalled","faint","? x ?","neither","0","0"
    "P","B3","'=1+1","uncalled","BB","AA x ?","new","0","800"
    """

  with_wells(rows, () => {
    expect run_command("--csv wells.csv parents.csv") == printed(expected)
  })
}

test "each marker on a plate has its own regions, and the counts cover them all" with scenarios {
  rows = """
    {usual_plate("P1,M1")}
    {weak_hex_plate("P1,M2")}
    P1,M1,B1,sample,s1,2200,2250,Alba,Bruna
    P1,M2,F1,sample,s1,2800,950,Alba,Bruna
    P1,M1,B2,sample,s2,3900,420,Alba,Bruna
    P1,M2,F2,sample,s2,600,1100,Alba,Dora
    """

  expected = """
    Plates, with each region as HEX's share of the brightness
    P1  M1  AA 0.00-20.00%, AB 35.00-65.00%, BB 80.00-100.00%, too faint below 1000
    P1  M2  AA 0.00-8.00%, AB 14.00-43.33%, BB 66.67-100.00%, too faint below 750

    Old calls (rows) against new calls (columns)
              AA  AB  BB  faint  between  bad plate  total
    AA         1   1   0      0        0          0      2
    AB         0   1   0      0        0          0      1
    BB         0   0   0      0        0          0      0
    uncalled   0   0   1      0        0          0      1
    total      1   2   1      0        0          0      4

    Calls against the recorded parents
                                  old  new
    called                          3    4
      and contradict the parents    2    1
    called by both methods          3    3
      and contradict the parents    2    1

    Changed calls: 2
    plate  marker  well  sample  old       new  parents  contradicts
    P1     M2      F1    s1      AA        AB   BB x AA  old
    P1     M2      F2    s2      uncalled  BB   BB x ?   neither
    """

  with_markers(rows, () => {
    expect run_command("wells.csv parents.csv")
      == printed(expected, ["Dora isn't listed at marker M2, so is unknown there"])
  })
}

test "each marker on a plate has its own blanks, refusal and place in the order" with scenarios {
  rows = """
    {usual_plate("P1,M1")}
    {usual_plate("P2,M1")}
    {weak_hex_plate("P1,M2")}
    P1,M2,E5,blank,,2500,400,,
    {weak_hex_controls("P2,M2")}
    P2,M2,F1,sample,s1,800,400,Alba,Dora
    P1,M2,F1,sample,s1,2800,950,Alba,Bruna
    P2,M1,B1,sample,,500,3900,Dora,Alba
    P1,M1,B1,sample,s1,2200,2250,Alba,Bruna
    """

  expected = """
    plate,marker,well,sample,old,new,parents,contradicts,corrected_fam,corrected_hex
    P1,M1,B1,s1,AB,AB,AA x BB,neither,1900,2050
    P2,M1,B1,,BB,BB,BB x AA,both,200,3700
    P1,M2,F1,s1,uncalled,bad plate,BB x AA,neither,1300,550
    P2,M2,F1,s1,uncalled,bad plate,BB x ?,neither,800,400
    """

  with_markers(rows, () => {
    expect run_command("--csv wells.csv parents.csv") == printed(expected, [
      "plate P1, marker M2: no new calls: the blank in E5 glows",
      "plate P2, marker M2: no new calls: it has no blanks",
      "Dora isn't listed at marker M2, so is unknown there",
    ])
  })
}

test "--csv has the column of markers even if there are no wells" with scenarios {
  with_markers("", () => {
    expect run_command("--csv wells.csv parents.csv")
      == printed("plate,marker,well,sample,old,new,parents,contradicts,corrected_fam,corrected_hex")
  })
}

test "a marker that the file of parents lacks is a mistake" with scenarios {
  rows = """
    {usual_plate("P1,M1")}
    P1,M1,B1,sample,s1,2200,2250,Alba,Bruna
    P1,snp9,B2,sample,s1,2200,2250,Alba,Bruna
    """

  with_markers(rows, () => {
    expect run_command("wells.csv parents.csv")
      == failure(1, `wells.csv: line 7: the marker "snp9" isn't in the file of parent lines`)

    write_file("parents.csv", "line,genotype\nAlba,AA\nBruna,BB\n")
    expect run_command("wells.csv parents.csv")
      == failure(1, `wells.csv: line 1: the file of parent lines needs a column named "marker" too`)
  })
}

test "a bad answer from Python is reported with its marker" with scenarios {
  with_markers("P1,M2,A1,AA,,1,2,,", () => {
    Legacy.read_wells.answer_next([])
    expect run_command("wells.csv parents.csv")
      == failure(4, "plate P1, marker M2: the Python module didn't give one answer for each well")
  })
}

test "--seeds --csv has each seed's verdicts, and its result at every marker" with scenarios {
  rows = """
    {weak_hex_plate("P1,M2")}
    {usual_plate("P2,M1")}
    P2,M1,B1,sample,t1,4000,380,Wild,Bruna
    P1,M2,F1,sample,t2,2800,950,Alba,Wild
    P2,M1,B2,sample,t3,520,3800,Dora,Bruna
    P1,M2,F2,sample,t3,680,2100,Dora,Bruna
    P1,M2,F3,sample,t4,4300,470,Alba,Bruna
    P2,M1,B3,sample,t4,520,3800,Alba,Bruna
    P3,M1,B1,sample,t4,2200,2250,Alba,Bruna
    P3,M3,B2,blank,,300,200,,
    P2,M1,B4,sample,t5,520,3800,Dora,Alba
    P1,M2,F4,sample,t5,2800,950,Dora,Alba
    """

  expected = """
    sample,mother,father,verdict,old_verdict,mismatches,M2,M1,M3
    t1,Wild,Bruna,off-type,off-type,M1,untested,AA,untested
    t2,Alba,Wild,hybrid,off-type,none,AB,untested,untested
    t3,Dora,Bruna,off-type,off-type,M2,BB,BB,untested
    t4,Alba,Bruna,off-type,retest,M2 M1,AA,BB,untested
    t5,Dora,Alba,selfed,selfed,M1,AB,BB,untested
    """

  with_markers(rows, () => {
    expect run_command("--seeds --csv wells.csv parents.csv") == printed(expected, [
      "plate P3, marker M1: no new calls: it has no blanks",
      "plate P3, marker M3: no new calls: it has no controls",
      "Wild isn't listed at marker M2, so is unknown there",
      "Dora isn't listed at marker M2, so is unknown there",
    ])
  })
}

test "with --seeds, a seed's wells have to name the same parents" with scenarios {
  rows = """
    {usual_plate("P1,M1")}
    {weak_hex_plate("P2,M2")}
    P1,M1,B1,sample,lot7-01,2200,2250,Alba,Bruna
    P2,M2,F1,sample,lot7-01,2800,950,Bruna,Alba
    """

  message = `line 11: the seed "lot7-01" has a different mother or father in its first well`
  with_markers(rows, () => {
    expect run_command("--seeds wells.csv parents.csv") == failure(1, "wells.csv: {message}")
  })
}

test "no seed's or marker's name runs as a formula, or controls the terminal" with scenarios {
  expected = """
    "sample","mother","father","verdict","old_verdict","mismatches","'=M"
    "'=1+1","?","?","retest","unproven","none","uncalled"
    """

  with_markers("P1,=M,A1,sample,=1+1,2000,0,,", () => {
    expect run_command("--seeds --csv wells.csv parents.csv")
      == printed(expected, ["plate P1, marker =M: no new calls: it has no blanks"])

    write_file("wells.csv", marked_header + "P1,\u{1b}[2J,A1,sample,\"s\n1\",2000,0,,")
    output = run_command("--seeds wells.csv parents.csv").stdout
    expect output.contains("s\u{fffd}1") and not output.contains("\u{1b}")
  })
}

test "--seeds counts each cross's seeds by verdict, and then lists them" with scenarios {
  rows = """
    {usual_plate("P1,M1")}
    {weak_hex_plate("P2,M2")}
    P1,M1,B1,sample,s1,2200,2250,Alba,Bruna
    P1,M1,B2,sample,s1,330,220,Alba,Bruna
    P1,M1,B3,sample,s2,3900,420,Alba,Bruna
    P1,M1,B4,sample,s3,2250,2100,Alba,Bruna
    P1,M1,B5,sample,s4,2200,2250,Alba,Bruna
    P1,M1,B6,sample,s4,4000,380,Alba,Bruna
    P1,M1,B7,sample,s5,4000,380,Alba,Cora
    P1,M1,B8,sample,s6,2300,2300,Alba,Bruna
    P1,M1,B9,sample,s7,520,3800,Bruna,Alba
    P2,M2,F1,sample,s1,2800,950,Alba,Bruna
    P2,M2,F2,sample,s2,680,2100,Alba,Bruna
    P2,M2,F3,sample,s3,700,2300,Alba,Bruna
    P2,M2,F4,sample,s4,2850,980,Alba,Bruna
    P2,M2,F5,sample,s5,530,420,Alba,Cora
    P2,M2,F6,sample,s8,2900,1020,Alba,Cora
    """

  expected = """
    Crosses: 3
    mother  father  seeds  hybrid  selfed  off-type  unproven  retest  hybrid%
    Alba    Bruna       5       2       1         1         0       1     50.0
    Alba    Cora        2       1       0         0         1       0     50.0
    Bruna   Alba        1       0       1         0         0       0      0.0

    Seeds: 8
    sample  mother  father  verdict   old_verdict  mismatches  M1        M2
    s1      Alba    Bruna   hybrid    off-type     none        AB        AB
    s2      Alba    Bruna   selfed    selfed       M1 M2       AA        BB
    s3      Alba    Bruna   off-type  off-type     M2          AB        BB
    s4      Alba    Bruna   retest    retest       none        conflict  AB
    s5      Alba    Cora    unproven  unproven     none        AA        uncalled
    s6      Alba    Bruna   hybrid    hybrid       none        AB        untested
    s7      Bruna   Alba    selfed    selfed       M1          BB        untested
    s8      Alba    Cora    hybrid    off-type     none        untested  AB
    """

  with_markers(rows, () => {
    expect run_command("--seeds wells.csv parents.csv") == printed(expected)
  })
}

test "--seeds works without the column of markers, and rounds hybrid% down" with scenarios {
  rows = """
    {usual_plate("P1")}
    P1,B1,sample,u1,2200,2250,Alba,Bruna
    P1,B2,sample,u2,2250,2100,Alba,Bruna
    P1,B3,sample,u3,520,3800,Alba,Bruna
    P1,B4,sample,u4,3100,1400,Alba,
    P1,B5,sample,u5,2200,2250,F1,F1
    """

  expected = """
    Crosses: 3
    mother  father  seeds  hybrid  selfed  off-type  unproven  retest  hybrid%
    Alba    Bruna       3       2       0         1         0       0     66.6
    Alba    ?           1       0       0         0         0       1        -
    F1      F1          1       0       0         0         1       0      0.0

    Seeds: 5
    sample  mother  father  verdict   old_verdict  mismatches  marker
    u1      Alba    Bruna   hybrid    hybrid       none        AB
    u2      Alba    Bruna   hybrid    hybrid       none        AB
    u3      Alba    Bruna   off-type  off-type     marker      BB
    u4      Alba    ?       retest    retest       none        uncalled
    u5      F1      F1      unproven  unproven     none        AB
    """

  with_wells(rows, () => {
    expect run_command("--seeds wells.csv parents.csv") == printed(expected)
  })
}

test "with no seeds, the tables are just titles and the CSV is just a header" with scenarios {
  rows = each("", "P1,A1,AA,Alba,1,2,,")
  warnings: List<Str> = if rows == "" { [] } else { ["plate P1: no new calls: it has no blanks"] }
  with_wells(rows, () => {
    expect run_command("--seeds wells.csv parents.csv")
      == printed("Crosses: 0\n\nSeeds: 0", warnings)
    expect run_command("--seeds --csv wells.csv parents.csv")
      == printed("sample,mother,father,verdict,old_verdict,mismatches,marker", warnings)
  })
}

test "an unread sample has no calls or signals, even on a refused plate" with scenarios {
  rows = """
    {usual_plate("P1")}
    P1,B1,sample,s1,520, over ,Bruna,Bruna
    P1,B2,sample,s2,2200,2250,Alba,Bruna
    P2,B1,sample,s3,Over,OVER,Alba,Bruna
    P1,B3,sample,s4, ,4000,Alba,Bruna
    P1,B4,sample,s5,0,0,Alba,Bruna
    """

  expected = """
    plate,well,sample,old,new,parents,contradicts,corrected_fam,corrected_hex
    P1,B1,s1,uncalled,unread,BB x BB,neither,,
    P1,B2,s2,AB,AB,AA x BB,neither,1900,2050
    P1,B3,s4,uncalled,unread,AA x BB,neither,,
    P1,B4,s5,uncalled,faint,AA x BB,neither,0,0
    P2,B1,s3,uncalled,unread,AA x BB,neither,,
    """

  with_wells(rows, () => {
    expect run_command("--csv wells.csv parents.csv")
      == printed(expected, ["plate P2: no new calls: it has no blanks"])
  })
}

test "for --seeds, an unread sample is an uncalled well, with its place in the order"
    with scenarios {
  rows = """
    P2,M2,B1,sample,s3,,,Alba,Bruna
    {usual_plate("P1,M1")}
    P1,M1,B1,sample,s1,2200,2250,Alba,Bruna
    P1,M1,B2,sample,s1,,2250,Alba,Bruna
    P1,M1,B3,sample,s2,3900,420,Alba,Bruna
    P2,M2,B2,sample,s2,500,OVER,Alba,Bruna
    """

  expected = """
    Crosses: 1
    mother  father  seeds  hybrid  selfed  off-type  unproven  retest  hybrid%
    Alba    Bruna       3       1       1         0         0       1     50.0

    Seeds: 3
    sample  mother  father  verdict  old_verdict  mismatches  M2        M1
    s3      Alba    Bruna   retest   retest       none        uncalled  untested
    s1      Alba    Bruna   hybrid   hybrid       none        untested  AB
    s2      Alba    Bruna   selfed   selfed       M1          uncalled  AA
    """

  with_markers(rows, () => {
    expect run_command("--seeds wells.csv parents.csv")
      == printed(expected, ["plate P2, marker M2: no new calls: it has no blanks"])
  })
}

test "the report names each plate's unread wells, and counts the samples" with scenarios {
  rows = """
    {usual_plate("P1")}
    P1,B1,sample,s1,2200,2250,Alba,Bruna
    P1,B3,sample,s3,OVER,420,Alba,Bruna
    P1,A5,AB,,,,,
    P1,B2,sample,s2,3900,,Alba,Bruna
    P1,B4,sample,s4,3900,420,Alba,Bruna
    P2,A1,blank,,300,200,,
    P2,A2,AA,,4100,400,,
    P2,A3,AB,,,,,
    P2,A4,BB,,500,4000,,
    P2,B1,sample,s5,2200,2250,Alba,Bruna
    P2,B2,sample,s6,,,Alba,Bruna
    """

  expected = """
    Plates, with each region as HEX's share of the brightness
    P1  AA 0.00-20.00%, AB 35.00-65.00%, BB 80.00-100.00%, too faint below 1000; unread: B3 A5 B2
    P2  no new calls: it has no AB control that's bright enough; unread: A3 B2

    Old calls (rows) against new calls (columns)
              AA  AB  BB  faint  between  bad plate  unread  total
    AA         1   0   0      0        0          0       0      1
    AB         0   1   0      0        0          1       0      2
    BB         0   0   0      0        0          0       0      0
    uncalled   0   0   0      0        0          0       3      3
    total      1   1   0      0        0          1       3      6

    Calls against the recorded parents
                                  old  new
    called                          3    2
      and contradict the parents    1    1
    called by both methods          2    2
      and contradict the parents    1    1

    Changed calls: 1
    plate  well  sample  old  new        parents  contradicts
    P2     B1    s5      AB   bad plate  AA x BB  neither
    """

  with_wells(rows, () => {
    expect run_command("wells.csv parents.csv") == printed(expected)
  })
}

test "both methods work from a plate's other wells, even if there are none" with scenarios {
  rows = """
    P1,A1,blank,,,,,
    P1,A2,blank,,1300,1200,,
    P1,A3,AA,,5100,1400,,
    P1,A4,AB,,3300,3200,,
    P1,A5,BB,,1500,5000,,
    P1,B1,sample,s1,1700,1600,Alba,Bruna
    P1,B2,sample,s2,3200,3250,Alba,Bruna
    P2,A1,blank,,,,,
    {usual_controls("P2")}
    P2,B1,sample,s3,600,600,Alba,Bruna
    P3,A1,AA,,,,,
    """

  expected = """
    Plates, with each region as HEX's share of the brightness
    P1  AA 0.00-20.00%, AB 35.00-65.00%, BB 80.00-100.00%, too faint below 1000; unread: A1
    P2  no new calls: it has no blanks; unread: A1
    P3  no new calls: it has no blanks; unread: A1

    Old calls (rows) against new calls (columns)
              AA  AB  BB  faint  between  bad plate  total
    AA         0   0   0      0        0          0      0
    AB         0   1   0      0        0          1      2
    BB         0   0   0      0        0          0      0
    uncalled   0   0   0      1        0          0      1
    total      0   1   0      1        0          1      3

    Calls against the recorded parents
                                  old  new
    called                          2    1
      and contradict the parents    0    0
    called by both methods          1    1
      and contradict the parents    0    0

    Changed calls: 1
    plate  well  sample  old  new        parents  contradicts
    P2     B1    s3      AB   bad plate  AA x BB  neither
    """

  with_wells(rows, () => {
    expect run_command("wells.csv parents.csv") == printed(expected)
  })
}

test "a marker whose wells are all unread keeps its place in the list of plates" with scenarios {
  rows = """
    P1,M2,E1,sample,s1,OVER,OVER,Alba,Bruna
    {usual_plate("P1,M1")}
    P1,M1,B1,sample,s1,2200,2250,Alba,Bruna
    """

  expected = """
    Plates, with each region as HEX's share of the brightness
    P1  M2  no new calls: it has no blanks; unread: E1
    P1  M1  AA 0.00-20.00%, AB 35.00-65.00%, BB 80.00-100.00%, too faint below 1000

    Old calls (rows) against new calls (columns)
              AA  AB  BB  faint  between  bad plate  unread  total
    AA         0   0   0      0        0          0       0      0
    AB         0   1   0      0        0          0       0      1
    BB         0   0   0      0        0          0       0      0
    uncalled   0   0   0      0        0          0       1      1
    total      0   1   0      0        0          0       1      2

    Calls against the recorded parents
                                  old  new
    called                          1    1
      and contradict the parents    0    0
    called by both methods          1    1
      and contradict the parents    0    0

    Changed calls: 0
    """

  with_markers(rows, () => {
    expect run_command("wells.csv parents.csv") == printed(expected)
  })
}

// The seed is AB at M1 and AA at M2, so it's off-type.
const off_type_seed = """
  {usual_plate("P1,M1")}
  {usual_plate("P2,M2")}
  P1,M1,B1,sample,s1,2200,2250,Alba,Bruna
  P2,M2,B1,sample,s1,3900,420,Alba,Bruna
  """

const pure_parents = "line,marker,genotype\nAlba,M1,AA\nAlba,M2,AA\nBruna,M1,BB\nBruna,M2,BB\n"

test "--seeds names a refused plate on standard error" with scenarios {
  expected = """
    Crosses: 1
    mother  father  seeds  hybrid  selfed  off-type  unproven  retest  hybrid%
    Alba    Bruna       1       1       0         0         0       0    100.0

    Seeds: 1
    sample  mother  father  verdict  old_verdict  mismatches  M1  M2
    s1      Alba    Bruna   hybrid   off-type     none        AB  uncalled
    """

  with_files("{marked_header}{off_type_seed}\nP2,M2,A5,blank,,1500,200,,", pure_parents, () => {
    expect run_command("--seeds wells.csv parents.csv")
      == printed(expected, ["plate P2, marker M2: no new calls: the blank in A5 glows"])
  })
}

test "--csv names a refused plate on standard error, even if it has no samples" with scenarios {
  rows = """
    {usual_plate("P1")}
    p1,A5,blank,,2300,2200,,
    P1,B1,sample,s1,2200,2250,Alba,Bruna
    """

  expected = """
    plate,well,sample,old,new,parents,contradicts,corrected_fam,corrected_hex
    P1,B1,s1,AB,AB,AA x BB,neither,1900,2050
    """

  with_wells(rows, () => {
    expect run_command("--csv wells.csv parents.csv")
      == printed(expected, ["plate p1: no new calls: it has no controls"])
  })
}

test "a warning is one whole line, whatever the names in it" with scenarios {
  long = "x".repeat(5000)
  with_markers("\"P\n1\",\u{1b}[2J{long},A1,blank,,1,2,,", () => {
    expect run_command("--csv wells.csv parents.csv").stderr
      == "seedcalls: plate P\\x0a1, marker \\x1b[2J{long}: no new calls: it has no controls\n"
  })
}

test "a refused plate is named even if the output's reader has gone" with scenarios {
  with_markers("P1,M1,A1,blank,,1,2,,", () => {
    process = start_command("--csv wells.csv parents.csv")
    process.close_output()
    expect process.wait_for_exit(1m) == 3
    expect process.stderr().starts_with("seedcalls: plate P1, marker M1: no new calls")
  })
}

test "a typo in the file of parents is named on standard error" with scenarios {
  expected = """
    sample,mother,father,verdict,old_verdict,mismatches,M1,M2
    s1,Alba,Bruna,hybrid,hybrid,none,AB,AA
    """

  parents = pure_parents.replace("Bruna,M2", each("Bruna,m2", "bruna,M2"))
  with_files(marked_header + off_type_seed, parents, () => {
    expect run_command("--seeds --csv wells.csv parents.csv")
      == printed(expected, ["Bruna isn't listed at marker M2, so is unknown there"])
  })
}

test "a mistake in a file is reported without the warnings for the rows above it" with scenarios {
  with_markers("P1,M2,A1,sample,s1,1,2,Dora,Wild\nP1,M2,A2,sample,s2,1,2,Alba,Brunna", () => {
    expect run_command("{each("", "--csv ", "--seeds ")}wells.csv parents.csv")
      == failure(1, `wells.csv: line 3: the parent "Brunna" isn't in the file of parent lines`)
  })
}

test "a reason names the well that's too bright, and not one that seems to be missing"
    with scenarios {
  rows = """
    P1,A1,blank,,4100,4000,,
    {usual_controls("P1")}
    P2,A1,blank,,OVER,OVER,,
    {usual_controls("P2")}
    P3,A1,blank,,300,200,,
    P3,A2,AA,,OVER,400,,
    P3,A3,AB,,2300,2200,,
    P3,A4,BB,,500,4000,,
    P4,A1,blank,,300,200,,
    P4,A2,AA,,OVER,400,,
    P4,A3,AB,,OVER,OVER,,
    P4,A4,BB,,500,OVER,,
    P5,A1,blank,,4100,4000,,
    P5,A2,AA,,OVER,400,,
    P5,A3,AB,,2300,2200,,
    P5,A4,BB,,500,4000,,
    P6,A1,blank,,300,200,,
    P6,A2,AA,,310,200,,
    P6,A3,AB,,2300,2200,,
    P6,A4,BB,,500,4000,,
    P6,A5,BB,,500,OVER,,
    P7,A1,blank,,300,200,,
    P7,A2,AA,,290,210,,
    P7,A3,AB,,300,190,,
    P7,A4,BB,,280,200,,
    P3,B1,sample,s1,2200,2250,Alba,Bruna
    """

  expected = """
    Plates, with each region as HEX's share of the brightness
    P1  no new calls: the blank in A1 is brighter than every read control
    P2  no new calls: the blank in A1 glows; unread: A1
    P3  no new calls: the control in A2 is too bright to read; unread: A2
    P4  no new calls: the control in A2 is too bright to read; unread: A2 A3 A4
    P5  no new calls: the control in A2 is too bright to read; unread: A2
    P6  no new calls: it has no AA control that's bright enough; unread: A5
    P7  no new calls: it has no AA control that's bright enough

    Old calls (rows) against new calls (columns)
              AA  AB  BB  faint  between  bad plate  total
    AA         0   0   0      0        0          0      0
    AB         0   0   0      0        0          1      1
    BB         0   0   0      0        0          0      0
    uncalled   0   0   0      0        0          0      0
    total      0   0   0      0        0          1      1

    Calls against the recorded parents
                                  old  new
    called                          1    0
      and contradict the parents    0    0
    called by both methods          0    0
      and contradict the parents    0    0

    Changed calls: 1
    plate  well  sample  old  new        parents  contradicts
    P3     B1    s1      AB   bad plate  AA x BB  neither
    """

  with_wells(rows, () => {
    expect run_command("wells.csv parents.csv") == printed(expected)
  })
}
