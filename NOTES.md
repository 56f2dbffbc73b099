# Notes

## Open questions
None.

## Rules that must always hold
1. Each usable reading gives exactly one row, and the rows are in the order of the input.
2. A reading with a missing or unreadable field is rejected with its line number and the field's name. It's never read as a zero.
3. A humidity outside 0 to 100 percent is flagged, and never clipped.
4. The dew point is never above the air temperature, and the wet bulb is always between the two, as they're printed.
5. The dew point and the wet bulb solve their equations, over ice below freezing and over water above it.
6. Each uncertainty comes from the tolerances of that reading's own sensors, each weighted by how strongly the value responds to it.
7. A reading is read by the nearest header above it, never by an earlier one.
8. Joining good files, each with its line ending, gives just the rows that they give one at a time, in order, with no rejection. README.md's limits give the one header that can't be told from a reading.
9. No line is dropped silently: each one is blank, is a good header, gets one row, or gets one rejection with its number.
10. With the stations, a reading only ever takes its own station's latest setup that isn't after its time, however the stations' lines are ordered.
11. Its values and uncertainties are just those that it would get without the stations, had its line named those sensors and given its station pressure.
12. Without `--stations`, nothing about setups applies: a line names all three sensors, its pressure is the station's, and a row has no `station_pressure_hpa` or `unusual_for_height`.
13. A reading's humidity is taken the way that its own humidity sensor's model says, and never another sensor's. That's the sensor whose tolerance it takes.
14. A reading at or above 0 °C, or one whose humidity sensor doesn't say `water`, gets the row that it would get if the tolerances had no `relative_to`.
15. A run never ignores a column that's alike to an optional one. README.md says which names are alike, and its limits give the headers that aren't recognized at all.
16. A run never uses a list with two spellings of one station, which are names that are alike but not the same.
17. Air above saturation over ice gets `above_ice_saturation` and neither value, since a dew point never exceeds the air temperature.
18. A text-direction mark in a name counts as a control character.

## Other rules
- All the files are CSV with a header. Without the stations, each reading names the model of each of its three sensors.
- Ignored columns must be well-formed CSV too, so a note of `5" of snow` rejects its line.
- A record is one line, so a quoted cell can't hold a line break. A note of several lines is rejected, but a line inside it that looks like a reading or a header is taken for one.
- A last line with no line ending is trusted, so a file that was cut short can go unnoticed.
- Blank lines are skipped, but they count in line numbers, and the first header is line 1.
- Plain spaces around a cell are dropped, but one outside a cell's quotes rejects the line. Column names, models, quantities, stations, kinds of pressure and `relative_to` must match exactly, including their case.
- A later header is read just as a first one is, so it may start with one byte-order mark or two.
- A header that both repeats and misspells one optional column is blamed for the misspelling. A column that's alike to a required one is ignored like any other, as the sensors are without the stations.
- Under a bad header, a line's rejection gives the header's fault, even if the line has one of its own.
- A cell is missing if it has nothing but spaces of any kind, such as no-break or zero-width ones.
- A rejection names only the line's first bad field, in the order that README.md lists the columns. If the line isn't CSV or has the wrong number of cells, it names the column where that shows.
- A line is also rejected if it has more or fewer cells than the header in force, if a sensor's model has no tolerance for that quantity, or if its station has a control character or isn't UTF-8.
- A number is read as the nearest 64-bit float, and the rules apply to that. So a humidity of 100.000000000000001 counts as 100, and saturated air at 20.199999999999999 °C has a dew point of 20.20.
- A station is printed as it was written, even if a spreadsheet would take it for a formula.
- Repeated readings aren't merged. Each gets its own row.
- A bad line in the tolerances stops the run before any output. A negative tolerance is bad, and so is a second one for the same model and quantity, and a second header.
- A humidity line's `relative_to` is checked last, even after whether the line is a second one. A cell with only spaces of any kind is blank, and a garbled one is refused like any other wrong word.
- The stations are checked after the tolerances and before the readings. Their first bad line stops the run, even if no reading would use it, and so does a second header. Of two setups for one station and instant, the later line is the bad one, even if they agree.
- A second spelling of a station is blamed even if it has a tab, which is otherwise a control character. But a line that isn't CSV, or has the wrong number of cells, is blamed for that.
- A list of stations with only a header is good, and then every reading is rejected.
- Times are compared to the nanosecond, so digits after a fraction's ninth don't count. A leap second comes before the midnight that follows it.
- With the stations, a sensor's cell that has only spaces of any kind leaves the setup's model in force, but a garbled one rejects the line.
- A pressure at sea level that's so large or small that its station pressure overflows, or becomes 0, gets `pressure_out_of_range`.
- Humidity below freezing is taken against ice, unless its sensor's `relative_to` is `water`. The values are still the frost point and an ice bulb, and the humidity's tolerance isn't scaled.
- `above_ice_saturation` goes by the unrounded vapor pressure, however small the excess. Its row keeps its station pressure and any `unusual_` flags.
- A humidity outside 0 to 100 percent gets a flagged row, with its numbers as they were written and no derived values.
- A flag doesn't change the exit code.
- Derived numbers are rounded to the nearest hundredth, but a value goes down if the nearest would be above the air temperature.
- Where a bulb could balance both as water above freezing and as ice below it, the water's temperature is given. Where an answer falls in the tiny step between the two formulas, it's 0 °C.
- An uncertainty uses the slopes at the reading itself. So it leaves out the wet bulb's jump where it turns to ice, which is most of a degree in very dry air, and it's only rough for a dew point when the humidity is about as small as its tolerance.
