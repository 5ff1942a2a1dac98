// The warnings on standard error.
import server/scenarios { run_command, start_command }
import ./fixtures { marked_header, usual_plate }
import ./main { failure, printed, with_files, with_markers, with_wells }

// The seed is AB at M1 and AA at M2, so it's off-type.
const off_type_seed = """
  {usual_plate("P1,M1")}
  {usual_plate("P2,M2")}
  P1,M1,B1,sample,s1,2200,2250,Alba,Bruna
  P2,M2,B1,sample,s1,3900,420,Alba,Bruna
  """

const pure_parents = "line,marker,genotype\nAlba,M1,AA\nAlba,M2,AA\nBruna,M1,BB\nBruna,M2,BB\n"

test "--seeds names a refused plate on standard error" with scenarios {
  expected = """
    Crosses: 1
    mother  father  seeds  hybrid  selfed  off-type  unproven  retest  hybrid%
    Alba    Bruna       1       1       0         0         0       0    100.0

    Seeds: 1
    sample  mother  father  verdict  old_verdict  mismatches  M1  M2
    s1      Alba    Bruna   hybrid   off-type     none        AB  uncalled
    """

  with_files("{marked_header}{off_type_seed}\nP2,M2,A5,blank,,1500,200,,", pure_parents, () => {
    expect run_command("--seeds wells.csv parents.csv")
      == printed(expected, ["plate P2, marker M2: no new calls: the blank in A5 glows"])
  })
}

test "--csv names a refused plate on standard error, even if it has no samples" with scenarios {
  rows = """
    {usual_plate("P1")}
    p1,A5,blank,,2300,2200,,
    P1,B1,sample,s1,2200,2250,Alba,Bruna
    """

  expected = """
    plate,well,sample,old,new,parents,contradicts,corrected_fam,corrected_hex
    P1,B1,s1,AB,AB,AA x BB,neither,1900,2050
    """

  with_wells(rows, () => {
    expect run_command("--csv wells.csv parents.csv")
      == printed(expected, ["plate p1: no new calls: it has no controls"])
  })
}

test "a refused plate is named even if the output's reader has gone" with scenarios {
  with_markers("P1,M1,A1,blank,,1,2,,", () => {
    process = start_command("--csv wells.csv parents.csv")
    process.close_output()
    expect process.wait_for_exit(1m) == 3
    expect process.stderr().starts_with("seedcalls: plate P1, marker M1: no new calls")
  })
}

test "a typo in the file of parents is named on standard error" with scenarios {
  expected = """
    sample,mother,father,verdict,old_verdict,mismatches,M1,M2
    s1,Alba,Bruna,hybrid,hybrid,none,AB,AA
    """

  parents = pure_parents.replace("Bruna,M2", each("Bruna,m2", "bruna,M2"))
  with_files(marked_header + off_type_seed, parents, () => {
    expect run_command("--seeds --csv wells.csv parents.csv")
      == printed(expected, ["Bruna isn't listed at marker M2, so is unknown there"])
  })
}

test "a warning is one whole line, whatever the names in it" with scenarios {
  long = "x".repeat(5000)
  with_markers("\"P\n1\",\u{1b}[2J{long},A1,blank,,1,2,,", () => {
    expect run_command("--csv wells.csv parents.csv").stderr
      == "seedcalls: plate P\\x0a1, marker \\x1b[2J{long}: no new calls: it has no controls\n"
  })
}

test "a mistake in a file is reported without the warnings for the rows above it" with scenarios {
  with_markers("P1,M2,A1,sample,s1,1,2,Dora,Wild\nP1,M2,A2,sample,s2,1,2,Alba,Brunna", () => {
    expect run_command("{each("", "--csv ", "--seeds ")}wells.csv parents.csv")
      == failure(1, `wells.csv: line 3: the parent "Brunna" isn't in the file of parent lines`)
  })
}
