# Notes

## Open questions
SPEC.md is a short brief, so these were decided here. The lab should confirm them.
- **Are the thresholds right for this assay?** The brief gives no numbers for "too faint", "glow", "overlap" or the width of a region, and there was no real plate to tune them on.
- **Are the recorded parents the seed's own mother and father?** They're taken to be. An F2 seed has to name its F1 plant, since an AA and a BB parent can only give AB.
- **Should one failed control cost the whole plate?** For now it's left out, provided that its genotype has another control that's bright enough.
- **Should a sample far beyond the AA or BB controls be called?** For now it is, since it has even less of the other dye than they do, and isn't between regions.
- **Does a run cover several markers?** For now it covers one, so a parent line has one genotype.

## Rules that must always hold
1. A sample that's too faint, or falls between regions, is left uncalled.
2. A plate whose controls overlap or whose blanks glow gets no new calls, even if all its blanks glow alike.
3. A new call is always the genotype of the controls that the sample most resembles, on its own plate.
4. Every sample appears in exactly one cell of the comparison table.
5. A call counts against a method exactly when the recorded parents couldn't have produced it.
6. The old calls are the Python module's own, and both methods use its background correction.
