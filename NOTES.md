# Notes

## Open questions
SPEC.md is a short brief, so these were decided here. The lab should confirm them.
- **Are the thresholds right for this assay?** The brief gives no numbers for "too faint", "glow", "overlap" or the width of a region, and there was no real plate to tune them on.
- **Does the lab know its reader's true background, or how much each dye leaks into the other?** Either would let the command catch blanks that all glow a little. A plate's own readings can't (README.md, "What the glow check can't see").
- **What's the least brightness that a working control has on the lab's reader?** Without it, a plate on which every control failed can be called from noise, against the brief's rule on faint samples (README.md, "What the checks on controls can't see").
- **Should a plate need two blanks, and two controls of each genotype?** For now one of each will do, so one unfilled blank or one wrong control can give wrong calls with no warning.
- **Should glow be held to less than the faint limit?** For now it isn't, though less than that in one dye can turn a dim AB sample into BB. A tighter limit would refuse more plates for noise.
- **Is `--csv` for a spreadsheet or for another program?** For now names are written as they are, apart from formulas, so Excel may read 007 as 7 or 1-2 as a date, and garble accents. Guarding against that would add marks that a program has to remove.
- **Are the recorded parents the seed's own mother and father?** They're taken to be. An F2 seed has to name its F1 plant, since an AA and a BB parent can only give AB.
- **Should one failed control cost the whole plate?** For now it's left out, provided that its genotype has another control that's bright enough.
- **Should a plate on which most controls failed be refused?** For now it is, since its faint limit would come from a failed control, and empty wells would be called. The sign of it is a control that's over four times as bright as the median one, so a plate with one control that's far too bright, or with a steep dilution series, is refused too. A higher ratio would refuse fewer of those, and let more noise be called.
- **Should a sample far beyond the AA or BB controls be called?** For now it is, since it has even less of the other dye than they do, and isn't between regions.
- **Does a run cover several markers?** For now it covers one, so a parent line has one genotype.

## Rules that must always hold
1. A sample that's too faint, or falls between regions, is left uncalled. It's never called if any control on its plate is over sixteen times as bright.
2. A plate whose controls overlap or whose blanks glow gets no new calls. Glow is measured from the lowest FAM and HEX among the plate's blanks and bright controls, since nothing else shows its background. So if all its blanks glow alike, glow can go unnoticed up to the faint limit plus what the controls have above the background in the dye that they lack, and no further.
3. A new call is always the genotype of the controls that the sample most resembles, on its own plate.
4. Every sample appears in exactly one cell of the comparison table.
5. A call counts against a method exactly when the recorded parents couldn't have produced it.
6. The old calls are the Python module's own, and both methods use its background correction.

## Other rules
- A call has changed if its genotype differs, or if just one method makes it. A sample that neither calls hasn't changed.
- An unknown parent could be any genotype. An uncalled sample contradicts nothing.
- Contradictions are also counted among the samples that both methods call, since a method could avoid them by calling less.
- Each sample well counts as one sample, so replicates with the same name aren't merged.
- On a plate with no blanks, the old method subtracts nothing and still makes its calls.
- A refused plate is given one reason, the first of: no blanks, no controls, a glowing blank, a genotype with no bright control, overlap, most controls failed.
- The first mistake in a file stops the run, with its line, and nothing is printed. A parent that isn't in the file of parents, or is in it twice, is a mistake.
- Names are trimmed of any kind of space, and then compared exactly, so A1 and A01 are different wells. Columns may be in any order and case. Other columns and empty rows are ignored, as are the parents of blanks and controls.
- The old module works in floats, so with decimal readings a well that's exactly on an old cutoff may fall on either side of it. So may a corrected signal that's halfway between two thousandths.
- Readings are rounded to a thousandth before either method sees them, with a tie going to the even side, and corrected signals are rounded again. The new method rounds the faint limit up to a thousandth, and shares and a region's third of a gap down to a hundredth of a percent. With an even number of controls, the median is the brighter of the middle two.
- Plates are listed in the order in which they first appear, and a plate's samples in the file's order.
- With `--csv`, a name that a spreadsheet would run as a formula gets a ' before it.
