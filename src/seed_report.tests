// --seeds, as the whole command prints it.
import server/scenarios { run_command, write_file }
import ./fixtures { marked_header, usual_plate, weak_hex_plate }
import ./main { printed, with_markers, with_wells }

test "--seeds counts each cross's seeds by verdict, and then lists them" with scenarios {
  rows = """
    {usual_plate("P1,M1")}
    {weak_hex_plate("P2,M2")}
    P1,M1,B1,sample,s1,2200,2250,Alba,Bruna
    P1,M1,B2,sample,s1,330,220,Alba,Bruna
    P1,M1,B3,sample,s2,3900,420,Alba,Bruna
    P1,M1,B4,sample,s3,2250,2100,Alba,Bruna
    P1,M1,B5,sample,s4,2200,2250,Alba,Bruna
    P1,M1,B6,sample,s4,4000,380,Alba,Bruna
    P1,M1,B7,sample,s5,4000,380,Alba,Cora
    P1,M1,B8,sample,s6,2300,2300,Alba,Bruna
    P1,M1,B9,sample,s7,520,3800,Bruna,Alba
    P2,M2,F1,sample,s1,2800,950,Alba,Bruna
    P2,M2,F2,sample,s2,680,2100,Alba,Bruna
    P2,M2,F3,sample,s3,700,2300,Alba,Bruna
    P2,M2,F4,sample,s4,2850,980,Alba,Bruna
    P2,M2,F5,sample,s5,530,420,Alba,Cora
    P2,M2,F6,sample,s8,2900,1020,Alba,Cora
    """

  expected = """
    Crosses: 3
    mother  father  seeds  hybrid  selfed  off-type  unproven  retest  hybrid%
    Alba    Bruna       5       2       1         1         0       1     50.0
    Alba    Cora        2       1       0         0         1       0     50.0
    Bruna   Alba        1       0       1         0         0       0      0.0

    Seeds: 8
    sample  mother  father  verdict   old_verdict  mismatches  M1        M2
    s1      Alba    Bruna   hybrid    off-type     none        AB        AB
    s2      Alba    Bruna   selfed    selfed       M1 M2       AA        BB
    s3      Alba    Bruna   off-type  off-type     M2          AB        BB
    s4      Alba    Bruna   retest    retest       none        conflict  AB
    s5      Alba    Cora    unproven  unproven     none        AA        uncalled
    s6      Alba    Bruna   hybrid    hybrid       none        AB        untested
    s7      Bruna   Alba    selfed    selfed       M1          BB        untested
    s8      Alba    Cora    hybrid    off-type     none        untested  AB
    """

  with_markers(rows, () => {
    expect run_command("--seeds wells.csv parents.csv") == printed(expected)
  })
}

test "--seeds --csv has each seed's verdicts, and its result at every marker" with scenarios {
  rows = """
    {weak_hex_plate("P1,M2")}
    {usual_plate("P2,M1")}
    P2,M1,B1,sample,t1,4000,380,Wild,Bruna
    P1,M2,F1,sample,t2,2800,950,Alba,Wild
    P2,M1,B2,sample,t3,520,3800,Dora,Bruna
    P1,M2,F2,sample,t3,680,2100,Dora,Bruna
    P1,M2,F3,sample,t4,4300,470,Alba,Bruna
    P2,M1,B3,sample,t4,520,3800,Alba,Bruna
    P3,M1,B1,sample,t4,2200,2250,Alba,Bruna
    P3,M3,B2,blank,,300,200,,
    P2,M1,B4,sample,t5,520,3800,Dora,Alba
    P1,M2,F4,sample,t5,2800,950,Dora,Alba
    """

  expected = """
    sample,mother,father,verdict,old_verdict,mismatches,M2,M1,M3
    t1,Wild,Bruna,off-type,off-type,M1,untested,AA,untested
    t2,Alba,Wild,hybrid,off-type,none,AB,untested,untested
    t3,Dora,Bruna,off-type,off-type,M2,BB,BB,untested
    t4,Alba,Bruna,off-type,retest,M2 M1,AA,BB,untested
    t5,Dora,Alba,selfed,selfed,M1,AB,BB,untested
    """

  with_markers(rows, () => {
    expect run_command("--seeds --csv wells.csv parents.csv") == printed(expected, [
      "plate P3, marker M1: no new calls: it has no blanks",
      "plate P3, marker M3: no new calls: it has no controls",
      "Wild isn't listed at marker M2, so is unknown there",
      "Dora isn't listed at marker M2, so is unknown there",
    ])
  })
}

test "--seeds works without the column of markers, and rounds hybrid% down" with scenarios {
  rows = """
    {usual_plate("P1")}
    P1,B1,sample,u1,2200,2250,Alba,Bruna
    P1,B2,sample,u2,2250,2100,Alba,Bruna
    P1,B3,sample,u3,520,3800,Alba,Bruna
    P1,B4,sample,u4,3100,1400,Alba,
    P1,B5,sample,u5,2200,2250,F1,F1
    """

  expected = """
    Crosses: 3
    mother  father  seeds  hybrid  selfed  off-type  unproven  retest  hybrid%
    Alba    Bruna       3       2       0         1         0       0     66.6
    Alba    ?           1       0       0         0         0       1        -
    F1      F1          1       0       0         0         1       0      0.0

    Seeds: 5
    sample  mother  father  verdict   old_verdict  mismatches  marker
    u1      Alba    Bruna   hybrid    hybrid       none        AB
    u2      Alba    Bruna   hybrid    hybrid       none        AB
    u3      Alba    Bruna   off-type  off-type     marker      BB
    u4      Alba    ?       retest    retest       none        uncalled
    u5      F1      F1      unproven  unproven     none        AB
    """

  with_wells(rows, () => {
    expect run_command("--seeds wells.csv parents.csv") == printed(expected)
  })
}

test "with no seeds, the tables are just titles and the CSV is just a header" with scenarios {
  no_blanks: Text = "P1,A1,AA,Alba,1,2,,"
  rows = each("", usual_plate("P1"), no_blanks)
  warnings: List<Str> = if rows == no_blanks {
    ["plate P1: no new calls: it has no blanks"]
  } else {
    []
  }

  with_wells(rows, () => {
    expect run_command("--seeds wells.csv parents.csv")
      == printed("Crosses: 0\n\nSeeds: 0", warnings)
    expect run_command("--seeds --csv wells.csv parents.csv")
      == printed("sample,mother,father,verdict,old_verdict,mismatches,marker", warnings)
  })
}

test "for --seeds, an unread sample is an uncalled well, with its place in the order"
    with scenarios {
  rows = """
    P2,M2,B1,sample,s3,,,Alba,Bruna
    {usual_plate("P1,M1")}
    P1,M1,B1,sample,s1,2200,2250,Alba,Bruna
    P1,M1,B2,sample,s1,,2250,Alba,Bruna
    P1,M1,B3,sample,s2,3900,420,Alba,Bruna
    P2,M2,B2,sample,s2,500,OVER,Alba,Bruna
    """

  expected = """
    Crosses: 1
    mother  father  seeds  hybrid  selfed  off-type  unproven  retest  hybrid%
    Alba    Bruna       3       1       1         0         0       1     50.0

    Seeds: 3
    sample  mother  father  verdict  old_verdict  mismatches  M2        M1
    s3      Alba    Bruna   retest   retest       none        uncalled  untested
    s1      Alba    Bruna   hybrid   hybrid       none        untested  AB
    s2      Alba    Bruna   selfed   selfed       M1          uncalled  AA
    """

  with_markers(rows, () => {
    expect run_command("--seeds wells.csv parents.csv")
      == printed(expected, ["plate P2, marker M2: no new calls: it has no blanks"])
  })
}

test "no seed's or marker's name runs as a formula, or controls the terminal" with scenarios {
  expected = """
    "sample","mother","father","verdict","old_verdict","mismatches","'=M"
    "'=1+1","?","?","retest","unproven","none","uncalled"
    """

  with_markers("P1,=M,A1,sample,=1+1,2000,0,,", () => {
    expect run_command("--seeds --csv wells.csv parents.csv")
      == printed(expected, ["plate P1, marker =M: no new calls: it has no blanks"])

    write_file("wells.csv", marked_header + "P1,\u{1b}[2J,A1,sample,\"s\n1\",2000,0,,")
    output = run_command("--seeds wells.csv parents.csv").stdout
    expect output.contains("s\u{fffd}1") and not output.contains("\u{1b}")
  })
}
