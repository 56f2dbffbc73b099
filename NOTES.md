# Notes

## Rules that must always hold
1. No line is dropped silently. Each one is blank, is a good header, gets exactly one row, or gets one rejection with its number and the name of a field. A usable reading always gets its row, in the order of the input, and a missing or unreadable field is never read as a zero.
2. A humidity outside 0 to 100 percent is flagged, and never clipped.
3. The dew point is never above the air temperature, and the wet bulb is always between the two, as they're printed. So air above saturation over ice gets `above_ice_saturation` and neither value.
4. The dew point and the wet bulb solve their equations, over ice below freezing and over water above it.
5. A reading goes by its own sensors, and never by another. Each uncertainty comes from their tolerances, each weighted by how strongly the value responds to it, and the humidity sensor that gives the tolerance also says whether the humidity is against ice or water.
6. A reading is read by the nearest header above it, never by an earlier one. So joining good files, each with its line ending, gives just the rows that they give one at a time, in order, with no rejection.
7. With the stations, a reading only ever takes its own station's latest setup that isn't after its time, however their lines are ordered. Its values and uncertainties are just those of a line that names those sensors and gives its station pressure.
8. A run never ignores a column that's alike to an optional one, and never uses a list with two spellings of one station.
9. A text-direction mark in a name counts as a control character.

README.md says which names are alike. Its limits give the headers that aren't recognized, which 6 and 8 don't cover.

## Other rules
**Lines and cells**
- A record is one line, so a quoted cell can't hold a line break. A note of several lines is rejected, but a line inside it that looks like a reading or a header is taken for one.
- Blank lines are skipped, but they count in line numbers, and the first header is line 1.
- Any header may start with one byte-order mark or two.
- Plain spaces around a cell are dropped, but one outside a cell's quotes rejects the line. Column names, models, quantities, kinds of pressure and `relative_to` must match exactly, including their case.
- A cell is blank if it has nothing but spaces of any kind, such as no-break or zero-width ones. In a column that's needed, it's then missing. Any other cell is garbled if it has a control character or isn't UTF-8, and that's bad even in an optional sensor's column or a humidity's `relative_to`.
- A number is read as the nearest 64-bit float, and the rules apply to that. So a humidity of 100.000000000000001 counts as 100, and saturated air at 20.199999999999999 °C has a dew point of 20.20.
- Times are compared to the nanosecond, so digits after a fraction's ninth don't count. A leap second comes before the midnight that follows it.

**Rejections**
- A line is also rejected if it has more or fewer cells than the header in force, if a sensor's model has no tolerance for that quantity, or if its station is garbled.
- A rejection names only the line's first bad field, in the order that README.md lists the columns. If the line isn't CSV or has the wrong number of cells, it names the column where that shows.
- A header that both repeats and misspells one optional column is blamed for the misspelling. A column that's alike to a required one is ignored like any other, as the sensors are without the stations.

**The tolerances and the stations**
- The tolerances are checked first, then the stations, and then the readings. The first bad line of the tolerances or the stations stops the run before any output, even if no reading would use it. A second header in either is a bad line.
- A negative tolerance is bad, and so is a second one for the same model and quantity. A humidity line's `relative_to` is checked last, even after whether the line is a second one.
- Of two setups for one station and instant, the later line is the bad one, even if they agree.
- A second spelling of a station is blamed even if it has a tab, which is otherwise a control character. But a line that isn't CSV, or has the wrong number of cells, is blamed for that.
- A list of stations with only a header is good, and then every reading is rejected.

**Rows**
- A station is printed as it was written, even if a spreadsheet would take it for a formula.
- Repeated readings aren't merged. Each gets its own row.
- `above_ice_saturation` goes by the unrounded vapor pressure, however small the excess. Its row keeps its station pressure and any `unusual_` flags.
- Derived numbers are rounded to the nearest hundredth, but a value goes down if the nearest would be above the air temperature.
- Where a bulb could balance both as water above freezing and as ice below it, the water's temperature is given. Where an answer falls in the tiny step between the two formulas, it's 0 °C.
