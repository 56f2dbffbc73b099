# Notes

## Open questions
- **Is humidity below freezing measured against ice or against water?** The program takes it against ice, as SPEC.md uses the ice formula below freezing. Many sensors report it against water at every temperature. For those, the dew point comes out too low, by about 1.1 °C when the air is at -10 °C. But read against water, damp air below freezing would have a dew point over ice that's above the air temperature, which SPEC.md forbids.
- **Does a flagged reading get a row?** Here it does, with its numbers as they were written and no derived values, since any value would come from clipping or would break rule 4.
- **What do the files look like?** SPEC.md doesn't say. Both are CSV with a header, and each reading names the model of each of its three sensors.

## Rules that must always hold
1. Each usable reading gives exactly one row, and the rows are in the order of the input.
2. A line with a missing or unreadable field is rejected with its line number and the field's name. It's never read as a zero.
3. A humidity outside 0 to 100 percent is flagged, and never clipped.
4. The dew point is never above the air temperature, and the wet bulb is always between the two, as they're printed.
5. The dew point and the wet bulb solve their equations, over ice below freezing and over water above it.
6. Each uncertainty comes from the tolerances of that reading's own sensors, each weighted by how strongly the value responds to it.
