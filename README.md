# seedcalls
A crop lab tests a seed by measuring two dyes in a well on a plate. FAM reports gene variant A and HEX reports variant B, so together they show the seed's genotype: AA, AB or BB. The genotype that's read from a well is its *call*.

The lab's old method makes calls by fixed cutoffs, which go wrong when a plate's dyes are weak or uneven. This command makes new calls by comparing each sample with the wells of known genotype on its own plate. It shows where the two methods differ, and counts the calls under each that the seed's recorded parents couldn't have produced. It can also tell, over several markers, whether each seed is a true hybrid.

The old method is a Python module, legacy/fixed_cutoffs.py. The command runs it in a sandbox, for the old calls and to remove each plate's background glow.

## Comparing the two methods
Build the program with `stet build`, which needs Python 3.11 or later and a C compiler. It writes tmp/main and the folder tmp/main.foreign, which have to stay side by side.

The program reads two files. The first has a row for each well. A *blank* has no DNA, a *control* has DNA of a known genotype, and a *sample* is a seed to be called.

    $ head -n 8 example/wells.csv
    plate,well,role,sample,fam,hex,mother,father
    P1,A1,blank,,310,205,,
    P1,A2,blank,,290,195,,
    P1,A3,AA,Alba,4100,400,,
    P1,A4,AB,Alba-Bruna F1,2350,2150,,
    P1,A5,BB,Bruna,540,3960,,
    P1,B1,sample,seed-01,3900,420,Alba,Alba
    P1,B2,sample,seed-02,2200,2250,Alba,Bruna

The second gives the genotype of each parent line.

    $ cat example/parents.csv
    line,genotype
    Alba,AA
    Bruna,BB
    Alba-Bruna F1,AB
    Landrace,

Give it both, and it prints a report.

    $ tmp/main example/wells.csv example/parents.csv
    Plates, with each region as HEX's share of the brightness
    P1  AA 0.00-19.58%, AB 34.17-63.83%, BB 78.92-100.00%, too faint below 1000
    P2  AA 0.00-8.32%, AB 15.30-44.77%, BB 67.28-100.00%, too faint below 768.75
    P3  no new calls: the blank in A2 glows
    P4  no new calls: the AB and BB controls overlap or are out of order

    Old calls (rows) against new calls (columns)
              AA  AB  BB  faint  between  bad plate  total
    AA         3   2   0      0        0          0      5
    AB         0   1   0      0        1          1      3
    BB         0   0   1      0        0          1      2
    uncalled   0   0   1      1        0          0      2
    total      3   3   2      1        1          2     12

    Calls against the recorded parents
                                  old  new
    called                         10    8
      and contradict the parents    4    1
    called by both methods          7    7
      and contradict the parents    3    1

    Changed calls: 6
    plate  well  sample   old       new        parents  contradicts
    P2     B1    seed-06  AA        AB         AA x BB  old
    P2     B2    seed-07  AA        AB         BB x ?   old
    P2     B3    seed-08  uncalled  BB         BB x BB  neither
    P2     B4    seed-09  AB        between    BB x BB  old
    P3     B1    seed-11  AB        bad plate  AA x BB  neither
    P4     B1    seed-12  BB        bad plate  ? x ?    neither

The report has four parts. The first gives the boundaries that were drawn for each plate, or the reason why it was refused. The second counts every sample well under its old call and its new one. The third counts the calls that contradict the parents, and the last lists the samples whose call has changed. Here HEX was weak on plate P2, so the old method took seed-06 for AA, which its parents can't give.

With `--csv`, the program prints every sample's calls and corrected signals in place of the report. The first two lines here are [warnings](#warnings-and-exit-codes).

    $ tmp/main --csv example/wells.csv example/parents.csv | head -n 4
    seedcalls: plate P3: no new calls: the blank in A2 glows
    seedcalls: plate P4: no new calls: the AB and BB controls overlap or are out of order
    plate,well,sample,old,new,parents,contradicts,corrected_fam,corrected_hex
    P1,B1,seed-01,AA,AA,AA x AA,neither,3600,220
    P1,B2,seed-02,AB,AB,AA x BB,neither,1900,2050
    P1,B3,seed-03,BB,BB,AB x AB,neither,200,3500

## Judging seeds and crosses
A seed is often tested at several *markers*, which are places in its genome. Both files then have a column for the marker.

    $ head -n 7 example/marker_wells.csv
    plate,marker,well,role,sample,fam,hex,mother,father
    P1,M1,A1,blank,,300,200,,
    P1,M1,A2,AA,,4100,400,,
    P1,M1,A3,AB,,2300,2200,,
    P1,M1,A4,BB,,500,4000,,
    P1,M1,B1,sample,s1,2200,2250,Alba,Bruna
    P1,M1,B2,sample,s2,3900,420,Alba,Bruna

    $ cat example/marker_parents.csv
    line,marker,genotype
    Alba,M1,AA
    Alba,M2,BB
    Bruna,M1,BB
    Bruna,M2,AA
    Cora,M1,AA

With `--seeds`, the program prints two tables in place of the report. With `--csv` too, it prints just the seeds, as CSV. The first line here is a warning again.

    $ tmp/main --seeds example/marker_wells.csv example/marker_parents.csv
    seedcalls: Cora isn't listed at marker M2, so is unknown there
    Crosses: 2
    mother  father  seeds  hybrid  selfed  off-type  unproven  retest  hybrid%
    Alba    Bruna       3       1       1         0         0       1     50.0
    Alba    Cora        1       0       0         0         1       0      0.0

    Seeds: 4
    sample  mother  father  verdict   old_verdict  mismatches  M1        M2
    s1      Alba    Bruna   hybrid    off-type     none        AB        AB
    s2      Alba    Bruna   selfed    selfed       M1 M2       AA        BB
    s3      Alba    Bruna   retest    retest       none        conflict  AB
    s4      Alba    Cora    unproven  unproven     none        AA        uncalled

A *seed* is all the sample wells with one name, on any plates, and they have to name the same mother and father. A *cross* is a mother and a father, in that order, with `?` for an empty one. If the files have no markers, there's one column of results, named `marker`.

A seed's result at a marker is the genotype on which its wells' new calls agree, ignoring uncalled wells. Otherwise it's `conflict` if they disagree, `uncalled` if none was called, or `untested` if it has no well there. A *mismatch* is a marker where that genotype contradicts the parents. The seed's verdict is the first of these that applies:
1. It's `retest` if it has a conflict, or no genotype at all.
2. It's `selfed` if it has a mismatch at which the mother's genotype is known, and would have no mismatch if she were its father too.
3. It's `off-type` if it has a mismatch.
4. It's `hybrid` if it would have a mismatch were its mother its father too.
5. Otherwise it's `unproven`.

`old_verdict` is worked out in the same way from the old calls. `hybrid%` is the hybrids' part of the cross's seeds that aren't `retest`, rounded down to a tenth, or `-` if there are none.

## The two files
Both files are CSV in UTF-8, with a header. The file of wells has these columns:

| Column | What it holds |
|-|-|
| plate, well | These are names. A well is listed once on its plate, whatever its marker. |
| marker | This is the marker's name. The column may be left out. |
| role | This is `sample`, `blank`, or a control's genotype: `AA`, `AB` or `BB`. |
| sample | This is the sample's name, which may be empty except with `--seeds`. |
| fam, hex | These are the raw dye signals, from -1e9 to 1e9. In an [unread well](#unread-wells), one is empty or `OVER`. |
| mother, father | These are a sample's parent lines, and are empty where they're unknown. |

The file of parents has the columns line and genotype, and perhaps marker. A genotype is `AA`, `AB`, `BB`, or empty if it's unknown. The recorded parents are taken to be the seed's own. So an F2 seed has to name its F1 plant, since an AA and a BB parent can only give AB.

Either both files have the column marker, with no empty cells, or neither has. Without it there's one marker.
- A plate may hold several markers. Both methods treat each marker's wells as a plate of their own, and that's what "plate" means from here on.
- The file of parents lists a line at most once per marker. A line that's listed only at other markers is unknown at this one. It's a mistake for a sample to name a parent that's nowhere in that file, or to name any parent at a marker that's nowhere in it.
- The list of plates, the changed calls and `--csv` have the marker after the plate. The comparison table and the counts cover all markers together.

## How a sample is called
Both methods subtract the plate's median blank from each dye, stopping at zero. A well's *brightness* is then the sum of its dyes, and its *share* is HEX's part of that sum.

The old method calls a well that has a brightness of 1000 or more. It's AA with a share up to 25%, AB from 35% to 65%, and BB from 75%.

The new method draws its limits from the plate.
- A well is *too faint* below the plate's *faint limit*. That's a quarter of the median control's brightness, or a tenth of the dimmest blank's raw sum if that's more. A control that isn't too faint is *bright*.
- A genotype's *region* covers the shares of its bright controls, and a third of the gap to its neighbor's. AA reaches down to 0%, and BB up to 100%.
- A sample that isn't too faint gets the genotype whose region it's in. The middle third of each gap is left uncalled.

### Unread wells
A well is *unread* if its fam or its hex is empty or `OVER`, in any case. `OVER` is what the reader writes for a dye that's too bright to measure. Other text, or a number that's out of range, is a mistake even if the other dye is missing, and the rest of the row is checked as any other is.
- An unread sample's old call is `uncalled`, and its new call is `unread`, even on a refused plate. With `--csv` its corrected signals are empty, and for `--seeds` it's an uncalled well. The comparison table has a column `unread` if there are any.
- An unread blank or control has no part in the background, the faint limit or the regions. But what's left of its row can still show that its plate is bad, as the checks below say. If both of its dyes are empty, it's always just skipped.
- In the list of plates, a plate's line ends with its unread wells, as in `; unread: B3 A5`. They have their place in the order of plates, markers, seeds and crosses.

### When a plate is refused
A refused plate gets no new calls. The checks are made in this order, and the first that fails gives the reason.
1. **A blank has an `OVER`.** The first such blank in the file is said to glow.
2. **The plate has no read blank.**
3. **It has no read control.**
4. **A read blank glows,** which means that its raw sum is a faint limit or more above the *dark level*. That's the lowest raw FAM plus the lowest raw HEX among the bright controls and all the blanks, including an unread blank's measured dye. Raw readings are used because the correction would hide blanks that all glow alike.
5. **A genotype has no bright control.** One of each is enough, and they're looked for in the order AA, AB, BB.
6. **The bright controls overlap.** Their shares have to run in the order AA, AB, BB, with five percentage points or more between genotypes.
7. **Most controls failed,** which is taken to be so if any read control is more than four times as bright as the median one. The faint limit would then come from a failed control.
8. **An unread blank glows,** because its one measured dye is a faint limit or more above the dark level in that dye.
9. **An unread control overlaps, whatever its missing dye was.** It's bright, and its share is out of order with a neighboring genotype's read controls, or under five points from them. An AA control with little FAM and an `OVER` in HEX is one.
10. **An unread control shows that most controls failed.** Its brighter corrected dye, on its own, is over sixteen times the brightness of a sample that would be called.

In checks 9 and 10, an empty dye could be anything, and an `OVER` is at least that dye's highest level among the plate's read wells, samples included. So a control with no measured dye costs nothing, unless some read well is itself over sixteen times as bright as a called sample.

A well that's too bright can make a control seem to be missing or dim. So where check 3 or 5 fails, the reason names the first such well in the file, if there is one. Only the wording changes.
- It says `the control in A2 is too bright to read` if a control has an `OVER`. For check 5, that has to be a control of the first genotype that's missing.
- Failing that, it says `the blank in A1 is brighter than every read control` if there are read controls, and a read blank's raw sum is above each one's.

## Warnings and exit codes
Warnings go to standard error, as in the examples above. There are two kinds.
- `--csv` and `--seeds` have no list of plates, so they warn of each refused one, even if it has no samples. These lines are in the report's order, and have the marker if the files do.
- Then every output warns of each parent and marker that a sample names but the file of parents has no row for, since that may be a typo. Each pair is given once, in the order of the file of wells, mother first. To say that a parent really is unknown, give it a row with an empty genotype.

| Exit code | What it means |
|-|-|
| 0 | The program printed what was asked for, even if it refused plates or gave warnings. |
| 1 | A file has a mistake in it. |
| 2 | The command line is wrong, a file can't be read, or main.foreign is missing. |
| 3 | Some of the output was lost. |
| 4 | The Python module failed. If Python's own process dies in a call, the program may instead panic and exit with 101. |

## Limits
No real plates were available, so the thresholds weren't tuned on any. Readings below are given as FAM/HEX.

**Glow can be missed or imagined,** since no well shows the true background for certain, and the dark level stands in for it.
- Blanks that all glow alike are caught only if they're a faint limit above what the controls read in the dye that they lack. Take two blanks at 900/900, and controls at 4200/700, 2400/2400 and 700/4200. The background could be 700/700, with blanks that are 400 above it, which is under the faint limit of 825. Or it could be 300/300, with dyes that leak 400 each and blanks that glow by 1200. The readings are the same, and the plate is accepted. It's refused once both blanks reach 1089/1089.
- One clean blank settles that: with one of those blanks at 300/300, the other is said to glow. A failed control doesn't settle it, since it can't be told from a well that was never filled.
- A blank that was never filled looks like a clean one, so it can make the others seem to glow. If no blank was filled, no background is removed, and a well with no DNA can be called: 700/700 is AB beside the controls above.
- Glow that's let through is still subtracted, which can change a dim sample's call. With a background of 300/300 and controls of brightness 4000, a blank at 1000/300 is accepted, and turns an AB sample at 1100/1100 into BB.
- An unread blank's empty dye may hide glow.

**Bad controls can pass.**
- Controls that all failed are taken for dim ones if their noise is in the right order and reaches a tenth of the blank. Empty wells are then called, and real samples may be called wrongly. It's rare, and its sign is a very low faint limit in the report. The same goes if the one control that worked is unread, and nothing shows how bright it was.
- A wrong control that's the only one of its genotype is believed if it's five points from its neighbors. An AB control that's really AA can then make AA samples AB.
- Three controls that are all really AB can pass. With a blank at 300/200 and controls at 2540/1960, 2300/2200 and 2060/2440, an AB sample at 2500/2000 is called AA.
- Two unread controls aren't compared with each other, so an AA at 9000/OVER and an AB at OVER/2200 can pass together.
- An unread control's missing dye is taken at its least, and only its brighter dye counts. So it may really be over sixteen times as bright as a called sample.

**A good plate can be refused.**
- One control that's far too bright, read or unread, or a steep dilution series, looks the same as a plate where most controls failed, and gets that reason.
- One very bright sample can make a control with an `OVER` and a measured dye overlap. An AB control at OVER/2300 may pass until a sample at 30000/500 is added to its plate.

**A call or a verdict can rest on little.**
- No sample is too bright to call. A well at 900000/900000, as dust might give, is AB on a usual plate. A sample whose share is far beyond the AA or BB controls is still called too.
- One called well can make a seed `hybrid`, even if its other markers are uncalled or untested. If its father is unknown at the markers that were called, `hybrid` only says that it wasn't selfed.

**Some damage to a file goes unnoticed.**
- A lone `"` that's used as a ditto mark in two rows can join them, which loses a sample or moves its reading to another well.
- A file that's cut off just after its last comma loses that sample's father.
- A zero-width character isn't trimmed from a name, so it makes a different name that looks the same.
- In the CSV that's printed, a name that a spreadsheet would run as a formula gets a `'` before it, and other names are written as they are. So Excel may read 007 as 7 or 1-2 as a date, and garble accents.

## What's proved, and what's only tested
The proofs cover the work between reading the files and printing. They hold for every input, whatever signals and old calls Python returns. They're about runs that finish, so they don't say that a run can't crash, and they remove none of the limits above.

These things are proved:
- **A plate is accepted exactly when it passes all ten checks.** Its faint limit and regions are the ones above, from its own wells.
- **A refused plate's reason is the first check that it fails,** or names a well that's too bright, as above. Which blank or genotype is named in checks 4, 5 and 8, and which pair in 6 and 9, is proved to be one that really fails. That it's the first one is only tested.
- **`--csv` and `--seeds` print nothing until a warning has been asked for** with each refused plate's name, marker and reason.
- **Glow on an accepted plate is limited.** No blank has an `OVER`, and none is a faint limit or more above another in a dye that was measured in both, or in its raw sum if both were read. Any glow in a read blank is less than the faint limit plus what the bright controls read above the true background in the dye that they lack.
- **A read blank that's said to glow really is a faint limit or more above the true background,** unless a blank's measured dye or a bright control is below that.
- **A doubtful sample is left uncalled.** On a refused plate, no sample gets a new call. On an accepted one, a read sample is uncalled exactly when it's too faint, or in the middle third between two genotypes' controls. It's never called if a read control on its plate is over sixteen times as bright, or an unread one's brighter dye is, even at its least.
- **A new call is the genotype of the bright control on its plate whose share is nearest.** Each bright control would be called as what it is.
- **Neither method gives an unread sample a genotype.** It isn't sent to Python, and has no part in whether its plate is accepted or in another sample's calls.
- **Python's answers go to the right wells.** A plate's read controls and samples are sent with that plate's read blanks, and the answers are matched to them in order. A sample's old call and the signal for its new one come from the same answer. This step fails only if Python does, or if it doesn't give one answer for each well with signals that are in range, which is checked on every run.
- **Each sample is counted once in the comparison table.** Read or unread, it gets one pair of calls, from its own plate. It's counted in just the cell for that pair, and the cells add up to the number of samples.
- **A call counts as a contradiction exactly when no copy from the mother and copy from the father could make it.** Counting a method's calls, picking the samples that both methods call and deciding whether a call has changed are proved too.
- **Reading a well never changes another marker's plates,** and each plate is called from its own wells.
- **A seed's results, mismatches and both verdicts are the ones above,** from all the sample wells with its name and no others.
- **A `hybrid` shows a true cross.** None of its new calls contradicts its parents, and at least one has a variant that its mother is known to lack. This is about `verdict`, and not `old_verdict`.
- **With `--seeds`, each sample's name is listed as a seed, just once.** Each seed is counted under its own verdict of its own cross, and the counts add up to the number of seeds. The arithmetic of `hybrid%` is proved too.

These things are only tested:
- Reading the files is only tested. That includes which cells are empty or `OVER`, gathering wells into plates and listing the unread ones, looking up parents at a marker and warning of the unlisted ones, and rounding readings and signals to a thousandth.
- So are the Python module and src/legacy.py, including that they answer in the order that they were asked, and keep nothing from one plate to the next.
- So are reading each seed's cross and the list of markers, refusing a seed with no name or two crosses, and the order of seeds, crosses and markers.
- So is all printing, including the warnings. In the report, that includes which samples are passed to the counts of calls and contradictions, the list of changed calls, the column "contradicts", the totals, and whether the column "unread" is shown.

## Working on it
`stet prove` proves the claims, and `stet test --scripts` runs all the tests. NOTES.md has the rules that must always hold, and some small ones that this page leaves out.

Start reading at `run` in src/main.stet. A plate's checks are in `decide`, in src/checks.stet, and a seed's verdict is in src/seed.stet. The rules are stated for the prover in src/rules.stet, src/unread_rules.stet, src/reason_rules.stet and src/seed_rules.stet, apart from the code that they judge. Each module's tests are in the .tests file beside it.

The scripts in test/ run the built program. Most compare every cell and warning that it prints with test/model.py and test/seed_model.py, which share no code with it.

| Script | What it does |
|-|-|
| model_test.py | It tries 1,500 generated plates, of which 500 have decimal readings. |
| boundary_test.py | It tries 1,800 plates that are on a boundary of the checks or a step to either side. Their samples are placed likewise at the faint limit, the edges of the regions and the old cutoffs. |
| marker_test.py | It tries 120 plates of up to four markers, and checks that each marker's rows are the same when it's run alone. |
| seed_test.py | It tries `--seeds` on up to 10,000 generated seeds, with and without markers. |
| unread_test.py | It makes a tenth of the wells unread. It also checks that deleting the unread samples changes no other sample's row, and that nor does adding a saturated control to a good plate. |
| parents_test.py | It checks the warnings in all four outputs, with half of the parents' rows missing or misspelled. |
| fixed_cutoffs_test.py | It tests the old Python module by itself. |
| example.sh, readme_test.py | They check that the examples print what example/report.txt and this page show. |
