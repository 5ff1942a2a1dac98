# Notes

## Open questions
None.

## Rules that must always hold
Where a plate holds several markers, each marker's wells count as a plate of their own. An unread blank or control counts in rules 1 and 2 for just what its row still shows, so one that shows its plate to be bad costs it.

1. A sample that's too faint, or falls between regions, is left uncalled. It's never called if any control on its plate is over sixteen times as bright. An unread control is only as bright as its brighter corrected dye, each taken at its least, and the brightest read level on the plate stands in for the reader's ceiling.
2. A plate whose controls overlap or whose blanks glow gets no new calls, so no sample gets one where a blank is a faint limit or more above another in a dye measured in both. If all its blanks glow alike, glow can go unnoticed up to the faint limit plus what the controls have above the background in the dye that they lack, and no further.
3. A new call is always the genotype of the controls that the sample most resembles, on its own plate. A well's calls never depend on another marker's wells.
4. Every sample appears in exactly one cell of the comparison table.
5. A call counts against a method exactly when the recorded parents couldn't have produced it.
6. The old calls are the Python module's own, and both methods use its background correction.
7. A seed is never `hybrid` if any of its wells has a new call that contradicts its parents, or if its mother alone could have given all of its new calls.
8. Every seed is listed once, and counted under exactly one verdict of one cross.
9. An unread sample is never given a genotype, by either method, and never changes another well's calls. They're the same as if its row were deleted.
10. Every output names each refused plate, there or on standard error.

## Other rules
- A call has changed if its genotype differs, or if just one method makes it. A sample that neither calls, such as an unread one, hasn't changed.
- An unknown parent could be any genotype. An uncalled sample contradicts nothing.
- Contradictions are also counted among the samples that both methods call, since a method could avoid them by calling less.
- On a plate with no read blanks, the old method subtracts nothing and still makes its calls.
- Warnings are written once every plate has been called, and before the output. So a mistake in a file or a failure of Python is reported alone. A warning is one line, with any control characters in its names escaped.
- The first mistake in a file stops the run, with its line, and nothing is printed. If a sample's parent and its marker are both missing from the file of parents, the message names the marker.
- It's a mistake for just one file to have the column `marker` even if it has no rows.
- With `--seeds`, a seed's parents are compared by name with its first well's, and an empty parent differs from a named one.
- Names are trimmed of white space, which includes tabs and no-break spaces. They're then compared exactly, so A1 and A01 are different wells. Columns may be in any order and case. Other columns and empty rows are ignored, as are the parents of blanks and controls.
- The old module works in floats, so with decimal readings a well that's exactly on an old cutoff may fall on either side of it. So may a corrected signal that's halfway between two thousandths.
- Readings are rounded to a thousandth before either method sees them, with a tie going to the even side, and corrected signals are rounded again. The new method rounds the faint limit up to a thousandth, and shares and a region's third of a gap down to a hundredth of a percent. With an even number of controls, the median is the brighter of the middle two.
- Plates are listed in the order in which they first appear, with a place for each of their markers, and a plate's samples in the file's order. Seeds, crosses and markers are listed as they first appear in the file of wells, and a marker is listed even if it has no samples.
- A seed that's `retest` still lists its mismatches at the markers where it has a genotype.
- With no seeds, each table of `--seeds` is just its title line, and `--seeds --csv` prints just its header.
