// The report and --csv, as the whole command prints them.
import server/scenarios { CommandResult, run_command }
import ./fixtures { marked_header, usual_controls, usual_plate, weak_hex_controls, weak_hex_plate }
import ./main { printed, with_files, with_markers, with_wells }

const example_wells: [u8] = embed "../example/wells.csv"
const example_parents: [u8] = embed "../example/parents.csv"
const example_report: [u8] = embed "../example/report.txt"

test "the example gives its report" with scenarios {
  with_files(example_wells, example_parents, () => {
    expect run_command("wells.csv parents.csv")
      == CommandResult { stdout: example_report.utf8_lossy() }
  })
}

test "a file with no wells gives an empty comparison" with scenarios {
  with_wells("", () => {
    result = run_command("wells.csv parents.csv")
    expect result.exit_code == 0 and result.stdout.ends_with("Changed calls: 0\n")
  })
}

test "a name can't add lines to the report, or control the terminal" with scenarios {
  with_wells("\"P\n1\",A1,sample,\u{1b}[2J,2000,0,,\n", () => {
    output = run_command("wells.csv parents.csv").stdout
    expect output.contains("P\u{fffd}1  no new calls: it has no blanks\n")
    expect not output.contains("P\n1") and not output.contains("\u{1b}")
  })
}

test "--csv lists every sample, changed or not, and no name runs as a formula" with scenarios {
  rows = """
    P,A1,blank,,100,100,,
    P,A2,AA,,2100,100,,
    P,A3,AB,,1100,1100,,
    P,A4,BB,,100,2100,,
    P,B1,sample,"tall, early",2000.5,50,Alba,Bruna
    P,B2,sample,,100,100,,
    P,B3,sample,=1+1,100,900,Alba,
    """

  // The writer quotes a whole row if one of its cells starts with a sign such as ? or =.
  expected = """
    plate,well,sample,old,new,parents,contradicts,corrected_fam,corrected_hex
    P,B1,"tall, early",AA,AA,AA x BB,both,1900.5,0
    "P","B2","","uncalled","faint","? x ?","neither","0","0"
    "P","B3","'=1+1","uncalled","BB","AA x ?","new","0","800"
    """

  with_wells(rows, () => {
    expect run_command("--csv wells.csv parents.csv") == printed(expected)
  })
}

test "a sample on the faint limit or the edge of a region is called" with scenarios {
  rows = """
    {usual_plate("P1")}
    P1,B1,sample,s1,1300,200,Alba,Bruna
    P1,B2,sample,s2,1299.999,200,Alba,Bruna
    P1,B3,sample,s3,1299.9996,200,Alba,Bruna
    P1,B4,sample,s4,3500,1000,Alba,Bruna
    P1,B5,sample,s5,3499.6,1000.4,Alba,Bruna
    P1,B6,sample,s6,2900,1600,Alba,Bruna
    P1,B7,sample,s7,2900.4,1599.6,Alba,Bruna
    P1,B8,sample,s8,1700,2800,Alba,Bruna
    P1,B9,sample,s9,1699.6,2800.4,Alba,Bruna
    P1,B10,sample,s10,1100,3400,Alba,Bruna
    P1,B11,sample,s11,1100.4,3399.6,Alba,Bruna
    """

  expected = """
    plate,well,sample,old,new,parents,contradicts,corrected_fam,corrected_hex
    P1,B1,s1,AA,AA,AA x BB,both,1000,0
    P1,B2,s2,uncalled,faint,AA x BB,neither,999.999,0
    P1,B3,s3,AA,AA,AA x BB,both,1000,0
    P1,B4,s4,AA,AA,AA x BB,both,3200,800
    P1,B5,s5,AA,between,AA x BB,old,3199.6,800.4
    P1,B6,s6,AB,AB,AA x BB,neither,2600,1400
    P1,B7,s7,uncalled,between,AA x BB,neither,2600.4,1399.6
    P1,B8,s8,AB,AB,AA x BB,neither,1400,2600
    P1,B9,s9,uncalled,between,AA x BB,neither,1399.6,2600.4
    P1,B10,s10,BB,BB,AA x BB,both,800,3200
    P1,B11,s11,BB,between,AA x BB,old,800.4,3199.6
    """

  with_wells(rows, () => {
    expect run_command("--csv wells.csv parents.csv") == printed(expected)
  })
}

// Markers

test "each marker on a plate has its own regions, and the counts cover them all" with scenarios {
  rows = """
    {usual_plate("P1,M1")}
    {weak_hex_plate("P1,M2")}
    P1,M1,B1,sample,s1,2200,2250,Alba,Bruna
    P1,M2,F1,sample,s1,2800,950,Alba,Bruna
    P1,M1,B2,sample,s2,3900,420,Alba,Bruna
    P1,M2,F2,sample,s2,600,1100,Alba,Dora
    """

  expected = """
    Plates, with each region as HEX's share of the brightness
    P1  M1  AA 0.00-20.00%, AB 35.00-65.00%, BB 80.00-100.00%, too faint below 1000
    P1  M2  AA 0.00-8.00%, AB 14.00-43.33%, BB 66.67-100.00%, too faint below 750

    Old calls (rows) against new calls (columns)
              AA  AB  BB  faint  between  bad plate  total
    AA         1   1   0      0        0          0      2
    AB         0   1   0      0        0          0      1
    BB         0   0   0      0        0          0      0
    uncalled   0   0   1      0        0          0      1
    total      1   2   1      0        0          0      4

    Calls against the recorded parents
                                  old  new
    called                          3    4
      and contradict the parents    2    1
    called by both methods          3    3
      and contradict the parents    2    1

    Changed calls: 2
    plate  marker  well  sample  old       new  parents  contradicts
    P1     M2      F1    s1      AA        AB   BB x AA  old
    P1     M2      F2    s2      uncalled  BB   BB x ?   neither
    """

  with_markers(rows, () => {
    expect run_command("wells.csv parents.csv")
      == printed(expected, ["Dora isn't listed at marker M2, so is unknown there"])
  })
}

test "each marker on a plate has its own blanks, refusal and place in the order" with scenarios {
  rows = """
    {usual_plate("P1,M1")}
    {usual_plate("P2,M1")}
    {weak_hex_plate("P1,M2")}
    P1,M2,E5,blank,,2500,400,,
    {weak_hex_controls("P2,M2")}
    P2,M2,F1,sample,s1,800,400,Alba,Dora
    P1,M2,F1,sample,s1,2800,950,Alba,Bruna
    P2,M1,B1,sample,,500,3900,Dora,Alba
    P1,M1,B1,sample,s1,2200,2250,Alba,Bruna
    """

  expected = """
    plate,marker,well,sample,old,new,parents,contradicts,corrected_fam,corrected_hex
    P1,M1,B1,s1,AB,AB,AA x BB,neither,1900,2050
    P2,M1,B1,,BB,BB,BB x AA,both,200,3700
    P1,M2,F1,s1,uncalled,bad plate,BB x AA,neither,1300,550
    P2,M2,F1,s1,uncalled,bad plate,BB x ?,neither,800,400
    """

  with_markers(rows, () => {
    expect run_command("--csv wells.csv parents.csv") == printed(expected, [
      "plate P1, marker M2: no new calls: the blank in E5 glows",
      "plate P2, marker M2: no new calls: it has no blanks",
      "Dora isn't listed at marker M2, so is unknown there",
    ])
  })
}

test "a marker that's named marker is shown as any other is" with scenarios {
  rows = """
    {usual_plate("P1,marker")}
    P1,marker,B1,sample,s1,2200,2250,Alba,Bruna
    P2,marker,B1,sample,s2,3900,420,Alba,Bruna
    """

  expected = """
    plate,marker,well,sample,old,new,parents,contradicts,corrected_fam,corrected_hex
    P1,marker,B1,s1,AB,AB,AA x BB,neither,1900,2050
    P2,marker,B1,s2,AA,bad plate,AA x BB,old,3900,420
    """

  parents = "line,marker,genotype\nAlba,marker,AA\nBruna,marker,BB\n"
  with_files(marked_header + rows, parents, () => {
    expect run_command("--csv wells.csv parents.csv")
      == printed(expected, ["plate P2, marker marker: no new calls: it has no blanks"])
  })
}

test "--csv has the column of markers even if there are no wells" with scenarios {
  with_markers("", () => {
    expect run_command("--csv wells.csv parents.csv")
      == printed("plate,marker,well,sample,old,new,parents,contradicts,corrected_fam,corrected_hex")
  })
}

// Unread wells

test "the report names each plate's unread wells, and counts the samples" with scenarios {
  rows = """
    {usual_plate("P1")}
    P1,B1,sample,s1,2200,2250,Alba,Bruna
    P1,B3,sample,s3,OVER,420,Alba,Bruna
    P1,A5,AB,,,,,
    P1,B2,sample,s2,3900,,Alba,Bruna
    P1,B4,sample,s4,3900,420,Alba,Bruna
    P2,A1,blank,,300,200,,
    P2,A2,AA,,4100,400,,
    P2,A3,AB,,,,,
    P2,A4,BB,,500,4000,,
    P2,B1,sample,s5,2200,2250,Alba,Bruna
    P2,B2,sample,s6,,,Alba,Bruna
    """

  expected = """
    Plates, with each region as HEX's share of the brightness
    P1  AA 0.00-20.00%, AB 35.00-65.00%, BB 80.00-100.00%, too faint below 1000; unread: B3 A5 B2
    P2  no new calls: it has no AB control that's bright enough; unread: A3 B2

    Old calls (rows) against new calls (columns)
              AA  AB  BB  faint  between  bad plate  unread  total
    AA         1   0   0      0        0          0       0      1
    AB         0   1   0      0        0          1       0      2
    BB         0   0   0      0        0          0       0      0
    uncalled   0   0   0      0        0          0       3      3
    total      1   1   0      0        0          1       3      6

    Calls against the recorded parents
                                  old  new
    called                          3    2
      and contradict the parents    1    1
    called by both methods          2    2
      and contradict the parents    1    1

    Changed calls: 1
    plate  well  sample  old  new        parents  contradicts
    P2     B1    s5      AB   bad plate  AA x BB  neither
    """

  with_wells(rows, () => {
    expect run_command("wells.csv parents.csv") == printed(expected)
  })
}

test "an unread sample has no calls or signals, even on a refused plate" with scenarios {
  rows = """
    {usual_plate("P1")}
    P1,B1,sample,s1,520, over ,Bruna,Bruna
    P1,B2,sample,s2,2200,2250,Alba,Bruna
    P2,B1,sample,s3,Over,OVER,Alba,Bruna
    P1,B3,sample,s4, ,4000,Alba,Bruna
    P1,B4,sample,s5,0,0,Alba,Bruna
    """

  expected = """
    plate,well,sample,old,new,parents,contradicts,corrected_fam,corrected_hex
    P1,B1,s1,uncalled,unread,BB x BB,neither,,
    P1,B2,s2,AB,AB,AA x BB,neither,1900,2050
    P1,B3,s4,uncalled,unread,AA x BB,neither,,
    P1,B4,s5,uncalled,faint,AA x BB,neither,0,0
    P2,B1,s3,uncalled,unread,AA x BB,neither,,
    """

  with_wells(rows, () => {
    expect run_command("--csv wells.csv parents.csv")
      == printed(expected, ["plate P2: no new calls: it has no blanks"])
  })
}

test "both methods work from a plate's other wells, even if there are none" with scenarios {
  rows = """
    P1,A1,blank,,,,,
    P1,A2,blank,,1300,1200,,
    P1,A3,AA,,5100,1400,,
    P1,A4,AB,,3300,3200,,
    P1,A5,BB,,1500,5000,,
    P1,B1,sample,s1,1700,1600,Alba,Bruna
    P1,B2,sample,s2,3200,3250,Alba,Bruna
    P2,A1,blank,,,,,
    {usual_controls("P2")}
    P2,B1,sample,s3,600,600,Alba,Bruna
    P3,A1,AA,,,,,
    """

  expected = """
    Plates, with each region as HEX's share of the brightness
    P1  AA 0.00-20.00%, AB 35.00-65.00%, BB 80.00-100.00%, too faint below 1000; unread: A1
    P2  no new calls: it has no blanks; unread: A1
    P3  no new calls: it has no blanks; unread: A1

    Old calls (rows) against new calls (columns)
              AA  AB  BB  faint  between  bad plate  total
    AA         0   0   0      0        0          0      0
    AB         0   1   0      0        0          1      2
    BB         0   0   0      0        0          0      0
    uncalled   0   0   0      1        0          0      1
    total      0   1   0      1        0          1      3

    Calls against the recorded parents
                                  old  new
    called                          2    1
      and contradict the parents    0    0
    called by both methods          1    1
      and contradict the parents    0    0

    Changed calls: 1
    plate  well  sample  old  new        parents  contradicts
    P2     B1    s3      AB   bad plate  AA x BB  neither
    """

  with_wells(rows, () => {
    expect run_command("wells.csv parents.csv") == printed(expected)
  })
}

test "a marker whose wells are all unread keeps its place in the list of plates" with scenarios {
  rows = """
    P1,M2,E1,sample,s1,OVER,OVER,Alba,Bruna
    {usual_plate("P1,M1")}
    P1,M1,B1,sample,s1,2200,2250,Alba,Bruna
    """

  expected = """
    Plates, with each region as HEX's share of the brightness
    P1  M2  no new calls: it has no blanks; unread: E1
    P1  M1  AA 0.00-20.00%, AB 35.00-65.00%, BB 80.00-100.00%, too faint below 1000

    Old calls (rows) against new calls (columns)
              AA  AB  BB  faint  between  bad plate  unread  total
    AA         0   0   0      0        0          0       0      0
    AB         0   1   0      0        0          0       0      1
    BB         0   0   0      0        0          0       0      0
    uncalled   0   0   0      0        0          0       1      1
    total      0   1   0      0        0          0       1      2

    Calls against the recorded parents
                                  old  new
    called                          1    1
      and contradict the parents    0    0
    called by both methods          1    1
      and contradict the parents    0    0

    Changed calls: 0
    """

  with_markers(rows, () => {
    expect run_command("wells.csv parents.csv") == printed(expected)
  })
}
