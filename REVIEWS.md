# Reviews

## 2027-01-07, at f413e57
One bug was found. Readings below are FAM/HEX, and the parents are Alba (AA) and Bruna (BB).

### What was tried
- **Files:** a byte order mark, each kind of line ending, other encodings, stray quotes, odd numbers and spellings of `OVER`, names with line breaks, escapes or formulas, no rows, a file given twice, one cut short, the program's own CSV, a pipe, a link and a full disk.
- **Rules:** 20,000 ties in rounding, unread wells in each role, and the gaps that README.md and NOTES.md name. On 6,000 random plates with unread wells, no sample's row changed when the rows were shuffled, the unread samples deleted or the other marker removed.
- **Size:** a million samples in each of three outputs, 100,000 plates, 50,000 markers, 300,000 crosses, and 400,000 controls on one plate each took 7 s or less. Three million samples on one plate took 16 s.

### Bug: a control that only saturates costs a good plate all of its new calls
    plate,well,role,sample,fam,hex,mother,father
    P1,A1,blank,,300,200,,
    P1,A2,AA,,4100,400,,
    P1,A3,AB,,2300,2200,,
    P1,A4,BB,,500,4000,,
    P1,A5,AB,,OVER,OVER,,
    P1,B1,sample,s1,9500,600,Alba,Alba
    P1,B2,sample,s2,700,9400,Bruna,Bruna
    P1,B3,sample,s3,850,750,Alba,Bruna

**Right answer:** the plate is accepted, and s1, s2 and s3 are AA, BB and AB, as they are with A5's row deleted. The ticket says that an unread control is skipped. README.md makes exceptions, but promises that "a control that only saturates costs nothing, unless some read well is itself over sixteen times as bright as a called sample". Here the brightest read well is 9600 after correction and s3 is 1100, which is under nine times.

**What it did:** it printed `P1  no new calls: most of its controls failed; unread: A5`, and gave all three samples `bad plate`. No control failed. A5 at OVER/9400 does the same.

The documents disagree here. README.md's third fault of an unread well, with its assumed level for `OVER`, allows this refusal, and the promise that follows it doesn't.

### For the owner to decide
Each of these was seen, and looks deliberate. "The usual plate" is A1 to A4 above.

**Wrong calls, with no warning**
1. **A half-read clean blank doesn't expose another blank's glow.** Take the usual controls, blanks at 300/empty and 1200/200, and an AB sample at 1100/1000. The plate is accepted, and the sample is called BB and counted as contradicting its parents. With any of 2,000 numbers tried in the empty cell, it gets no new call. The ticket asks for this skipping, but NOTES.md says that an unread blank counts for "what its row still shows", and README.md that skipping "doesn't excuse a bad plate". Neither names this gap.
2. **Glow that's let through is subtracted.** With one blank at 1000/300 and controls at 4300/300, 2300/2300 and 300/4300, an AB sample at 1100/1100 is called BB. Should a plate need two blanks?
3. **A wrong lone control is believed.** On the usual plate with its AB control at 3900/650, an AA sample at 3900/620 is called AB. That's the call that makes a selfed seed `hybrid`. Should a plate need two controls of each genotype?
4. **Empty wells are called if all the controls failed with their noise in order.** With a blank at 300/200 and controls at 360/200, 330/230 and 300/260, a well at 330/228 is AB. It still is beside a control at OVER/400 (NOTES.md, question 2). If the reader subtracts a baseline, there's no floor: a blank at 0/0 and controls at 3/0, 2/2 and 0/3 make 1/1 an AB. Should there be a fixed least brightness?
5. **An empty well is called if no blank was filled.** With a blank at 0/0 and controls at 4200/700, 2400/2400 and 700/4200, a well at 700/700 is AB.
6. **One well makes a seed `hybrid`,** even if its father is unknown, or its replicate at OVER/200 looks like AA. Both count in `hybrid%`.

**Good plates refused**

7. **The ticket skips every unread blank and control, and the program doesn't** (NOTES.md, question 1). A second blank at OVER/200 costs the usual plate its new calls.
8. **One bright sample can cost the others their calls.** The usual plate with another AB control at OVER/2300 is accepted. Add a sample at 30000/500, and its "AA and AB controls overlap".
9. **One very bright control is reported as "most of its controls failed",** as when an AA control at 17000/1000 is added to the usual plate. That points the lab at the wrong wells.

**Files**

10. **Two kinds of damage still make valid CSV, and pass unnoticed.** A file cut just after its last comma loses that sample's father, and with him a contradiction. A lone `"` used as a ditto mark in two rows of a last, ignored column drops the second row's sample.

## 2027-01-07, at 4055af7
A second look, where the review above didn't go. It found one small bug, in an exit code, and no call or count that breaks a written rule. The bug above is still there. Readings, parents and "the usual plate" are as above.

### What was tried
- **Python:** its process killed in mid-run or short of memory, main.foreign missing, the program moved or reached through a link, an empty environment, decoy modules on PYTHONPATH, and 16 runs at once. No run printed a part of a report.
- **The command line:** swapped, missing, extra and repeated arguments, a folder, a file name that isn't UTF-8, and closed standard streams.
- **"The same output as before":** on 300 random pairs of files with no unread well, a third of them damaged, all four outputs, the messages and the exit codes matched a build of 6cfba72. All 16 given cases pass.
- **Known genotypes:** on 3,000 simulated plates of 96 wells, with varied background, gain and noise, the new method made 10 wrong calls among 264,000 samples, and the old one 979. All 10 were at the highest noise.
- **Seeds and names:** misspelled, invisible and clashing names, replicates on refused plates, and the lines given for mistakes after cells with line breaks.
- **Other shapes of large input:** 200,000 parent lines, 5,000 seeds at 200 markers, one seed at 100,000 markers and 16,000 ignored columns each took under 7 s. `--seeds` on 50,000 seeds, each at 5 of 500 markers, took 4 s and 1.6 GB.

### Bug (small): when Python's process fails, the command panics and doesn't exit with 4
**Input:** the usual plate with 500,000 samples at 2000/2000, run with `STET_FOREIGN_MB=60` to leave Python short of memory. Or any long run in which Python's process is killed during a call, as the system may do when memory runs out.

**Right answer:** a message and exit code 4, which README.md gives "if the Python module failed". With `STET_FOREIGN_MB=150`, the same file does get `the Python module failed: MemoryError` and 4.

**What it did:** it printed `stopped: Panic … "A call of foreign code failed…"` with a stack trace, and exited with 101, which README.md doesn't list. And when the module can't start because main.foreign is missing, the message is clear, but the code is 2.

### More for the owner to decide
Each of these was seen, and follows the tickets or README.md.

**A slip in a name changes a verdict, with no warning**

11. **A typo in the file of parents can turn `off-type` into `hybrid`.** Alba is AA and Bruna BB at M1 and M2, and their seed is AB at M1 and AA at M2, so it's `off-type`. Write Bruna's second row with `m2`, or with `bruna`, and the seed is `hybrid`, since she's now unknown at M2. Should the run say which parents it took as unknown?
12. **Names that look the same can be different seeds or plates.** Replicates at 3900/420 and 2200/2250 make one seed `retest`. If the second name ends in a zero-width space (U+200B), U+FEFF or U+200E, or spells its é another way, the seed is listed twice, as `selfed` and as `hybrid`. NOTES.md says that names are trimmed of "any kind of space", which holds for a no-break space but not for a zero-width one.
13. **A slip in a blank's plate hides its glow.** A second blank at 2300/2200 gets the usual plate refused. With `p1` for `P1` in that row, or one of those invisible characters, the plate is called. The report lists an extra plate with no controls, but `--csv` and `--seeds` show nothing.

**Doubtful calls, with no warning**

14. **`--seeds` never says that a plate was refused.** Give M2 in item 11 a second blank at 1500/200, and the `off-type` seed is `hybrid`, with M2 just `uncalled`, and its cross is at 100.0%. Only `old_verdict` hints at it.
15. **No sample is too bright to call.** A well at 900000/900000 on the usual plate, as dust might give, is AB, and makes its seed `hybrid`.
16. **Three controls that are all really AB can pass.** With the usual blank and controls at 2540/1960, 2300/2200 and 2060/2440, AA's region reaches 46%. An AB sample at 2500/2000 is called AA, and its seed `selfed`, where the old method had it right.
17. **Two half-read controls aren't compared with each other.** The usual plate with an AA control at 9000/OVER and an AB control at OVER/2200 is accepted. Each of 2,000 pairs of numbers tried in those cells, none below the plate's brightest read level, got it refused for overlap. This belongs with item 1 and NOTES.md's question 1.
18. **If a plate's only blank is unread, the old method calls its empty wells.** With a blank at empty/600, a well at 600/600 has the old call AB, which can count as a contradiction or give the `old_verdict` `hybrid`. `--csv` prints its raw 600/600 as corrected signals.
19. **Item 10's ditto marks can also move a reading.** With a lone `"` as the sample's name in rows B1 and B2, B2 vanishes and B1 gets its call. The only sign is B1's garbled name.

**A misleading reason**

20. **The worst glow isn't reported as glow.** With its blank at 4100/4000, the usual plate "has no AA control that's bright enough". With it at OVER/OVER, it "has no blanks". Both are rightly refused, but the lab isn't told of the contamination.
