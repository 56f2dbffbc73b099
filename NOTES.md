# Notes

## Open questions
- **Is humidity below freezing measured against ice or against water?** The program takes it against ice, as SPEC.md uses the ice formula below freezing. Many sensors report it against water at every temperature. For those, the dew point comes out too low, by about 1.1 °C when the air is at -10 °C. But read against water, damp air below freezing would have a dew point over ice that's above the air temperature, which SPEC.md forbids.
- **Does a humidity outside 0 to 100 percent get a row?** Here it does, with its numbers as they were written and no derived values, since those would come from clipping or would break rule 4.
- **What do the files look like?** SPEC.md doesn't say. Both are CSV with a header, and each reading names the model of each of its three sensors.
- **Should an uncertainty cover the wet bulb's jump at freezing?** It doesn't. At 5 °C and 1013 hPa, with sensors good to 0.1 °C and 1.5 points, 33 percent gives 0.07 ± 0.14 and 32 percent gives -0.38 ± 0.14. Such a row could get a wider uncertainty, or a flag.
- **Should a last line with no line ending be trusted?** It is, as CSV allows. So if a file is cut short and its last column is a number, a humidity of 85 can be read as 8, with exit code 0. Rejecting that line would also lose the last reading of some whole files.
- **Should a quote in an ignored column cost the reading?** It does, so a note of `5" of snow` rejects its line. A quoted note of several lines is rejected too, but a line inside it that looks like a reading gets a row.

## Rules that must always hold
1. Each usable reading gives exactly one row, and the rows are in the order of the input.
2. A reading with a missing or unreadable field is rejected with its line number and the field's name. It's never read as a zero.
3. A humidity outside 0 to 100 percent is flagged, and never clipped.
4. The dew point is never above the air temperature, and the wet bulb is always between the two, as they're printed.
5. The dew point and the wet bulb solve their equations, over ice below freezing and over water above it.
6. Each uncertainty comes from the tolerances of that reading's own sensors, each weighted by how strongly the value responds to it.
7. A reading is read by the nearest header above it, never by an earlier one.
8. Joining good files, each with its line ending, gives just the rows that they give one at a time, in order, with no rejection. README.md's limits give the one header that can't be told from a reading.
9. No line is dropped silently: each one is blank, is a good header, gets one row, or gets one rejection with its number.

## Other rules
- A record is one line, so a quoted cell can't hold a line break. Blank lines are skipped, but they count in line numbers, and the first header is line 1.
- Plain spaces around a cell are dropped, but one outside a cell's quotes rejects the line. Column names, models and quantities must match exactly, including their case.
- A later header is read just as a first one is, so it may start with one byte-order mark or two.
- Under a bad header, a line's rejection gives the header's fault, even if the line has one of its own.
- A cell is missing if it has nothing but spaces of any kind, such as no-break or zero-width ones.
- A rejection names only the line's first bad field, in the order that README.md lists the columns. If the line isn't CSV or has the wrong number of cells, it names the column where that shows.
- A line is also rejected if it has more or fewer cells than the header in force, if a sensor's model has no tolerance for that quantity, or if its station has a control character or isn't UTF-8.
- A number is read as the nearest 64-bit float, and the rules apply to that. So a humidity of 100.000000000000001 counts as 100, and saturated air at 20.199999999999999 °C has a dew point of 20.20.
- A station is printed as it was written, even if a spreadsheet would take it for a formula.
- Repeated readings aren't merged. Each gets its own row.
- A bad line in the tolerances stops the run before any output. A negative tolerance is bad, and so is a second one for the same model and quantity, and a second header.
- A flag doesn't change the exit code. A row with an `_out_of_range` flag gets no other kind.
- Derived numbers are rounded to the nearest hundredth, but a value goes down if the nearest would be above the air temperature.
- Where a bulb could balance both as water above freezing and as ice below it, the water's temperature is given. Where an answer falls in the tiny step between the two formulas, it's 0 °C.
- An uncertainty uses the slopes at the reading itself. So it leaves out the wet bulb's jump where it turns to ice, which is most of a degree in very dry air, and it's only rough for a dew point when the humidity is about as small as its tolerance.
