# Reviews

## 2027-01-07, at f413e57
One bug was found. Readings below are FAM/HEX, and the parents are Alba (AA) and Bruna (BB).

### What was tried
- **Files:** a byte order mark, each kind of line ending, other encodings, stray quotes, odd numbers and spellings of `OVER`, names with line breaks, escapes or formulas, no rows, a file given twice, one cut short, the program's own CSV, a pipe, a link and a full disk.
- **Rules:** 20,000 ties in rounding, unread wells in each role, and the gaps that README.md and NOTES.md name. On 6,000 random plates with unread wells, no sample's row changed when the rows were shuffled, the unread samples deleted or the other marker removed.
- **Size:** a million samples in each of three outputs, 100,000 plates, 50,000 markers, 300,000 crosses, and 400,000 controls on one plate each took 7 s or less. Three million samples on one plate took 16 s.

### Bug: a control that only saturates costs a good plate all of its new calls
    plate,well,role,sample,fam,hex,mother,father
    P1,A1,blank,,300,200,,
    P1,A2,AA,,4100,400,,
    P1,A3,AB,,2300,2200,,
    P1,A4,BB,,500,4000,,
    P1,A5,AB,,OVER,OVER,,
    P1,B1,sample,s1,9500,600,Alba,Alba
    P1,B2,sample,s2,700,9400,Bruna,Bruna
    P1,B3,sample,s3,850,750,Alba,Bruna

**Right answer:** the plate is accepted, and s1, s2 and s3 are AA, BB and AB, as they are with A5's row deleted. The ticket says that an unread control is skipped. README.md makes exceptions, but promises that "a control that only saturates costs nothing, unless some read well is itself over sixteen times as bright as a called sample". Here the brightest read well is 9600 after correction and s3 is 1100, which is under nine times.

**What it did:** it printed `P1  no new calls: most of its controls failed; unread: A5`, and gave all three samples `bad plate`. No control failed. A5 at OVER/9400 does the same.

The documents disagree here. README.md's third fault of an unread well, with its assumed level for `OVER`, allows this refusal, and the promise that follows it doesn't.

### For the owner to decide
Each of these was seen, and looks deliberate. "The usual plate" is A1 to A4 above.

**Wrong calls, with no warning**
1. **A half-read clean blank doesn't expose another blank's glow.** Take the usual controls, blanks at 300/empty and 1200/200, and an AB sample at 1100/1000. The plate is accepted, and the sample is called BB and counted as contradicting its parents. With any of 2,000 numbers tried in the empty cell, it gets no new call. The ticket asks for this skipping, but NOTES.md says that an unread blank counts for "what its row still shows", and README.md that skipping "doesn't excuse a bad plate". Neither names this gap.
2. **Glow that's let through is subtracted.** With one blank at 1000/300 and controls at 4300/300, 2300/2300 and 300/4300, an AB sample at 1100/1100 is called BB. Should a plate need two blanks?
3. **A wrong lone control is believed.** On the usual plate with its AB control at 3900/650, an AA sample at 3900/620 is called AB. That's the call that makes a selfed seed `hybrid`. Should a plate need two controls of each genotype?
4. **Empty wells are called if all the controls failed with their noise in order.** With a blank at 300/200 and controls at 360/200, 330/230 and 300/260, a well at 330/228 is AB. It still is beside a control at OVER/400 (NOTES.md, question 2). If the reader subtracts a baseline, there's no floor: a blank at 0/0 and controls at 3/0, 2/2 and 0/3 make 1/1 an AB. Should there be a fixed least brightness?
5. **An empty well is called if no blank was filled.** With a blank at 0/0 and controls at 4200/700, 2400/2400 and 700/4200, a well at 700/700 is AB.
6. **One well makes a seed `hybrid`,** even if its father is unknown, or its replicate at OVER/200 looks like AA. Both count in `hybrid%`.

**Good plates refused**

7. **The ticket skips every unread blank and control, and the program doesn't** (NOTES.md, question 1). A second blank at OVER/200 costs the usual plate its new calls.
8. **One bright sample can cost the others their calls.** The usual plate with another AB control at OVER/2300 is accepted. Add a sample at 30000/500, and its "AA and AB controls overlap".
9. **One very bright control is reported as "most of its controls failed",** as when an AA control at 17000/1000 is added to the usual plate. That points the lab at the wrong wells.

**Files**

10. **Two kinds of damage still make valid CSV, and pass unnoticed.** A file cut just after its last comma loses that sample's father, and with him a contradiction. A lone `"` used as a ditto mark in two rows of a last, ignored column drops the second row's sample.
