# seedcalls
Calls seed genotypes from two-dye plates, with boundaries drawn from each plate's own controls, and compares the calls with those of the lab's older fixed cutoffs. It tabulates the changes, and counts the calls under each method that the recorded parents rule out. It can also judge each seed, and each cross, over several markers.

The older method is a Python module, legacy/fixed_cutoffs.py. The command runs it in a sandbox, for the background correction and for the old calls.

## Running it
Building needs Python 3.11 or later and a C compiler. Keep the folder main.foreign beside the program.

    stet build
    tmp/main example/wells.csv example/parents.csv
    tmp/main --csv example/wells.csv example/parents.csv
    tmp/main --seeds example/wells.csv example/parents.csv

The first run prints [example/report.txt](example/report.txt): each plate's regions or why it was refused, this table, the contradictions and a list of the changed calls. With `--csv` it prints every sample's calls and corrected signals instead, and with `--seeds`, the tables under [Seeds and crosses](#seeds-and-crosses).

    Old calls (rows) against new calls (columns)
              AA  AB  BB  faint  between  bad plate  total
    AA         3   2   0      0        0          0      5
    AB         0   1   0      0        1          1      3
    BB         0   0   1      0        0          1      2
    uncalled   0   0   1      1        0          0      2
    total      3   3   2      1        1          2     12

`--csv` and `--seeds` have no list of plates, so they write a line to standard error for each refused one, even if it has no samples. The lines are in the report's order, and have the marker if the files do.

    seedcalls: plate P2, marker M2: no new calls: the blank in A5 glows

Then, for every output, there's a line for each parent and marker that a sample names but the file of parents has no row for, since that may be a typo. Each pair is given once, in the order of the file of wells, mother first. To say that a parent really is unknown, give it a row with an empty genotype.

    seedcalls: Bruna isn't listed at marker M2, so is unknown there

In CSV, names are written as they are, apart from formulas. So Excel may read 007 as 7 or 1-2 as a date, and garble accents.

It exits with 0 if it printed what was asked for, even if plates were refused, 1 for a mistake in a file, 2 for a wrong command line or a file that can't be read, 3 if output was lost, and 4 if the Python module failed. If Python's own process dies in a call, the command may panic and exit with 101, and a missing main.foreign gives 2.

## Input
Both files are CSV in UTF-8, with a header. The file of wells has these columns:

| Column | Holds |
|-|-|
| plate, well | Names. A well is listed once on its plate. |
| marker | The marker's name. This column may be left out. |
| role | `sample`, `blank`, or a control's genotype: `AA`, `AB` or `BB`. |
| sample | The sample's name, which may be empty except with `--seeds`. |
| fam, hex | The raw dye signals, from -1e9 to 1e9, or empty or `OVER` in an [unread well](#unread-wells). FAM reports variant A, and HEX reports B. |
| mother, father | A sample's parent lines, or empty where unknown. |

The file of parents has the columns line and genotype. A genotype is `AA`, `AB`, `BB`, or empty if it's unknown.

The recorded parents are taken to be the seed's own. So an F2 seed has to name its F1 plant, since an AA and a BB parent can only give AB.

### Markers
Either both files have the column marker, with no empty cells, or neither has. Without it there's one marker.
- A plate may hold several markers. Both methods treat each marker's wells as a plate of their own, and that's what "plate" means from here on. A well is still listed once on its whole plate.
- The file of parents lists a line at most once per marker. A line that's listed only at other markers is unknown at this one, and [gets a warning](#running-it) if a sample names it here. It's a mistake for a sample to name a parent at a marker that's nowhere in that file.
- The list of plates, the changed calls and `--csv` have the marker after the plate. The comparison table and the counts cover all markers together.

## The two methods
Both subtract the plate's median blank from each dye, stopping at zero. A well's *brightness* is then the sum of its dyes, and its *share* is HEX's part of that sum.

**Old.** A well with a brightness of 1000 or more is AA with a share up to 25%, AB from 35% to 65%, and BB from 75%.

**New.**
- A well is *too faint* below a quarter of the median control's brightness, or below a tenth of the dimmest blank's raw sum if that's more. Faint controls are left out of what follows.
- A blank *glows* if its raw sum is that limit or more above the dark level, which is the lowest raw FAM plus the lowest raw HEX among the blanks and controls. Raw readings are used because the correction would hide blanks that all glow alike.
- Controls *overlap* unless their shares run in the order AA, AB, BB, with five percentage points or more between genotypes.
- *Most controls failed* if any control is more than four times as bright as the median one. The faint limit would then come from a failed control. One control that's far too bright looks the same, as does a steep dilution series, and also costs its plate.
- A plate gets no new calls if a blank glows, its controls overlap or most of them failed, or if it lacks a blank or a bright control of each genotype. One of each is enough.
- A genotype's *region* covers its controls and a third of the gap to its neighbor's. The middle third is left uncalled. AA reaches down to 0%, and BB up to 100%, so a sample that's far beyond their controls is still called.

These thresholds weren't tuned on real plates.

### When a well is too bright
Such a well can make a blank or a control seem to be missing or dim, so a refused plate's reason names it. Each of these names the first such well in the file. Only the wording changes, and the plate stays refused.
- `the blank in A1 glows`, if a blank has an `OVER`. This comes ahead of every other reason.
- `the control in A2 is too bright to read`, in place of "no AA control that's bright enough" if an AA control has an `OVER`, and likewise for AB and BB. In place of "no controls", any genotype will do.
- Failing that, in the same places, `the blank in A1 is brighter than every read control`, if there are read controls and a read blank's raw sum is above each one's.

### What the glow check can't see
No well shows the true background for certain, so the dark level stands in for it.
- **Blanks that all glow alike** are caught only if they're a faint limit above what the controls read in the dye that they lack. Take two blanks at 900/900 (FAM/HEX), and controls at 4200/700, 2400/2400 and 700/4200. The background could be 700/700, with blanks that are 400 above it, which is under the faint limit of 825. Or it could be 300/300, with dyes that leak 400 each and blanks that glow by 1200. The readings are the same, and the plate is accepted. It's refused once both blanks reach 1089/1089.
- **One clean blank settles it.** With one of those blanks at 300/300, the other is said to glow. A failed control doesn't settle it, since it can't be told from a well that was never filled.
- **A blank that was never filled** looks like a clean one, so it can make the others seem to glow, and the plate is then refused. If no blank was filled, no background is removed, and a well with no DNA can be called: 700/700 is AB beside the controls above.
- **Glow that's let through is still subtracted,** which can change a dim sample's call. With a background of 300/300 and controls of brightness 4000, a blank at 1000/300 is accepted, and turns an AB sample at 1100/1100 into BB.

### What the checks on controls can't see
- **Controls that all failed** are taken for dim ones if their noise is in the right order and reaches a tenth of the blank. Empty wells are then called, and real samples may be called wrongly. It's rare, and its sign is a very low faint limit in the report.
- **A wrong control that's the only one of its genotype** is believed if it's five points from its neighbors. An AB control that's really AA can then make AA samples AB.

## Unread wells
A well is *unread* if its fam or its hex is empty or `OVER`, in any case. Other text, or a number that's out of range, is a mistake even if the other dye is missing, and the rest of the row is checked as any other is.
- An unread sample's old call is `uncalled`, and its new call is `unread`, even on a refused plate. With `--csv` its corrected signals are empty, and for `--seeds` it's an uncalled well. The comparison table has a column `unread` if there are any.
- An unread blank or control is skipped, and both methods work from the plate's other wells. So in the checks above, "blank" and "control" mean those that were read.
- An unread blank's measured dye still counts toward the dark level in that dye, so it can show that another blank glows. It has no part in the subtracted background or the faint limit.
- In the list of plates, a plate's line ends with its unread wells, as in `; unread: B3 A5`. They have their place in the order of plates, markers, seeds and crosses.

**Skipping a well doesn't excuse a bad plate.** A plate that its other wells would pass gets no new calls if what's left of an unread row shows one of these, whatever the missing dye was. The first is given as the reason.
1. *A blank glows:* it has an `OVER`, or its one measured dye is a faint limit or more above the dark level in that dye.
2. *Controls overlap:* one is bright enough, and its share is out of order with a neighboring genotype's read controls, or under five points from them. An AA control with little FAM and an `OVER` in HEX is one.
3. *Most controls failed:* one's brighter corrected dye, on its own, is over sixteen times the brightness of a sample that would be called.

For a control, an empty dye could be anything, and an `OVER` is at least that dye's highest level among the plate's read wells, samples included. So a control that only saturates costs nothing, unless some read well is itself over sixteen times as bright as a called sample. One that has a measured dye too is also judged by that, and can still overlap. A well with both dyes empty is always just skipped. If the one control that worked is unread and nothing shows how bright it was, the plate is like one whose controls all failed.

## Seeds and crosses
`--seeds` prints these two tables in place of the report. With `--csv` too, it prints just the seeds, as CSV.

    Crosses: 2
    mother  father  seeds  hybrid  selfed  off-type  unproven  retest  hybrid%
    Alba    Bruna       3       1       1         0         0       1     50.0
    Alba    Cora        1       0       0         0         1       0      0.0

    Seeds: 4
    sample  mother  father  verdict   old_verdict  mismatches  M1        M2
    s1      Alba    Bruna   hybrid    off-type     none        AB        AB
    s2      Alba    Bruna   selfed    selfed       M1 M2       AA        BB
    s4      Alba    Bruna   retest    retest       none        conflict  AB
    s5      Alba    Cora    unproven  unproven     none        AA        uncalled

A *seed* is all the sample wells with one name, on any plates, and they have to name the same mother and father. A *cross* is a mother and a father, in that order, with `?` for an empty one. Without the column of markers, the one marker is named `marker`.

A seed's result at a marker is the genotype on which its wells' new calls agree, ignoring uncalled wells. Otherwise it's `conflict` if they disagree, `uncalled` if none was called, or `untested` if it has no well there. A *mismatch* is a marker where that genotype contradicts the parents. Its verdict is the first that applies:
1. `retest`: it has a conflict, or no genotype at all.
2. `selfed`: it has a mismatch at which the mother's genotype is known, and would have no mismatch if she were its father too.
3. `off-type`: it has a mismatch.
4. `hybrid`: it would have a mismatch if its mother were its father too.
5. `unproven`.

`old_verdict` is the same, from the old calls. `hybrid%` is the hybrids' part of the cross's seeds that aren't `retest`, rounded down to a tenth, or `-` if there are none.

One called well can make a seed `hybrid`, even if its other markers are uncalled or untested. If its father is unknown at the markers that were called, `hybrid` only says that it wasn't selfed.

## What's proved, and what's tested
The proofs cover the work between reading the files and printing. They hold for every input, whatever signals and old calls Python returns.

Proved:
- **Accepting a plate.** A plate is accepted exactly when its own read blanks and controls pass the checks above, with its unread blanks counted in the dark level, and its unread wells show none of the three faults listed for them. Its faint limit and regions are the ones above, from its own wells.
- **Refusing it.** The reason given is a check that the plate really fails, or names a well that's too bright, exactly as under [When a well is too bright](#when-a-well-is-too-bright). "Most of its controls failed" is only that check's name: one very bright control, read or unread, can be enough.
- **Naming it.** `--csv` and `--seeds` print nothing until a warning has been asked for with each refused plate's name, marker and reason. Wording and writing it are only tested.
- **Glow.** On an accepted plate, no blank has an `OVER`, and none is a faint limit or more above another in a dye that was measured in both, or in its raw sum if both were read. Glow can still go unnoticed in a read blank, but it's less than the faint limit plus what the bright controls read above the true background in the dye that they lack. A read blank that's said to glow really is a faint limit or more above that background, unless a blank's measured dye or a bright control is below it.
- **Leaving a sample uncalled.** On a refused plate, no sample gets a new call. On an accepted one, a read sample is uncalled exactly when it's too faint, or in the middle third between two genotypes' controls. It's never called if a read control on its plate is over sixteen times as bright, or an unread one's brighter dye is, even at its least.
- **Calling it.** A new call is the genotype of the bright control on its plate whose share is nearest. Each bright control would be called as what it is.
- **Unread samples.** Neither method gives one a genotype: its calls are `uncalled` and `unread`. It isn't sent to Python, and has no part in whether its plate is accepted or in another sample's calls.
- **Python's answers.** A plate's read controls and samples are sent to Python with that plate's read blanks, and the answers are matched to them in order. A sample's old call and the signal for its new one come from the same answer. This step fails only if Python does, or its answers fail the check at the end of this page.
- **The table.** Each sample, read or unread, gets one pair of calls, from its own plate. It's counted in just the cell for that pair, and the cells add up to the number of samples.
- **The counts.** A call counts as a contradiction exactly when no copy from the mother and copy from the father could make it. Counting a method's calls, picking the samples that both methods call and deciding whether a call has changed are proved too.
- **Markers.** Reading a well never changes another marker's plates, and each plate is called from its own wells.
- **A seed's verdict.** Its results, mismatches and both verdicts are the ones above, from all the sample wells with its name and no others.
- **Hybrids.** If a seed's `verdict` is `hybrid`, none of its new calls contradicts its parents, and at least one has a variant that its mother is known to lack.
- **Listing and counting seeds.** With `--seeds`, each sample's name is listed as a seed, just once. Each seed is counted under its own verdict of its own cross, and the counts add up to the number of seeds. The arithmetic of `hybrid%` is proved too.

What the proofs don't say:
- **That skipping a blank or control is harmless.** An unread control's missing dye is taken at its least and only its brighter dye counts, as under [Unread wells](#unread-wells), so it may really be over sixteen times as bright as a called sample. An unread blank's empty dye may hide glow.
- **That the thresholds suit the assay.** No real plates were available.
- **That a run can't crash.** They're about runs that finish.

The rules are stated for the prover in src/rules.stet, src/unread_rules.stet, src/reason_rules.stet and src/seed_rules.stet, apart from the code that they judge.

Only tested:
- Reading the files, including which cells are empty or `OVER`, gathering wells into plates and listing the unread ones, looking up parents at a marker and warning of the unlisted ones, and rounding readings and signals to a thousandth.
- The Python module and src/legacy.py, including that they answer in the order that they were asked, and keep nothing from one plate to the next.
- Reading each seed's cross and the list of markers, refusing a seed with no name or two crosses, and the order of seeds, crosses and markers.
- Which samples the report passes to the counts of calls and contradictions, its list of changed calls, the column "contradicts", its totals, whether it shows the column "unread", and all printing.

Three scripts compare every cell of the built program's report and CSV with a separate model's. test/model_test.py uses 1,500 generated plates, of which 500 have decimal readings. test/boundary_test.py uses 1,800 that are built on a boundary of the checks or a step to either side, with samples placed likewise at the faint limit, the edges of the regions and the old cutoffs. test/marker_test.py uses 120 plates of up to four markers, and also checks that each marker's rows are the same when it's run alone. test/seed_test.py compares every cell of `--seeds` with a model's, on up to 10,000 generated seeds, with and without markers. test/unread_test.py makes both comparisons with a tenth of the wells unread, and checks that deleting the unread samples changes no other sample's row, and that nor does adding a saturated control to a good plate. Each comparison covers standard error too, and test/parents_test.py checks it in all four outputs with half of the parents' rows missing or misspelled.

Checked on every run: Python gives one answer for each well, with signals that are in range.
