# Reviews

## 2027-01-07, at 1f17c58
**No bug found.**

### What was tried
- **Values.** 60,000 drawn readings, with stations, joined headers, time offsets and both kinds of humidity sensor, were compared with a separate solver for the same equations. Values, station pressures and `above_ice_saturation` all agreed. So did the uncertainties, but for 21 near freezing. Those looked at were for a value in the step at 0 °C, where the program uses the slope over water and the other solver used ice's.
- **Edges.** Freezing, saturation, 0 percent, ±100 °C, leap seconds, far dates, odd numbers and station names, byte-order marks, CRs, UTF-16, and each rule for `relative_to`. The 22 given cases print the right rows and exit codes.
- **Files.** Ones that were cut short, joined twice, linked or missing, the program piped into itself, a full disk, and closed streams. 3,000 damaged inputs and a million extreme readings gave no panic.
- **Size.** A million readings or rejections, 500,000 headers, 500,000 setups for one station, 300,000 stations, 100,000 columns and cells of 10 MB or more each took under 3 s.

### For the owner to decide
README.md or NOTES.md gives each of these, so none is counted as a bug. Each was seen, and could hurt a user.

1. **Damp air below freezing gets no values from a `water` sensor.** -2 °C at 99 percent, -10 °C at 95 and -40 °C at 68 each get `above_ice_saturation`, with exit code 0. So the archive loses both values in ordinary winter fog. This is the open question in NOTES.md.
2. **A misspelled optional column gives wrong values, with no flag and exit code 0.** With `Relative_To` in the tolerances' header, or `relative_to` and a no-break space, a `water` sensor at -10 °C and 70 percent gives -13.96 for -12.89. With stations, a readings' column `Humidity_sensor` is ignored too, so the setup's model decides ice or water in place of the line's. Should a name that differs only in case or spaces be refused?
3. **A joined header that isn't recognized gives wrong rows.** After the usual header, take one with humidity before temperature, whose names are capitalized (`Station,Time,…`) or have a space before their quotes (`"station", "time", …`). Only that line is rejected. Under it, 20 °C at 50 percent comes out as 50 °C at 20 percent, with a dew point of 20.88 for 9.27 and no flag. The exit code is 1.
4. **A joined file with no last line ending can lose a reading without naming it.** If the next header starts with an ignored column, such as `id`, the run-together line is a good header. The reading gets no row and no rejection, and the next file's readings are rejected. If that file has none, the exit code can be 0.
5. **A file that's cut short is trusted, and that now includes `relative_to`.** Tolerances that end at `SHT31,humidity,2,`, having lost `water`, give -13.96 for -12.89, with exit code 0.
6. **A wrong `pressure_kind` at a low station isn't flagged.** At 500 m, 30 °C and 15 percent, a sea-level 1013 hPa that's listed as `station` gives a wet bulb of 14.64 for 14.29.
7. **The wet bulb's jump at freezing is larger than its uncertainty.** At 1 percent and 1013 hPa, 9.0 °C gives -0.70 ± 0.35 and 9.2 °C gives 0.08 ± 0.37, from a thermometer that's good to 0.5 °C.
8. **A comment can cost the rest of its file.** `# columns: station,time,temperature_c,humidity_pct` among the readings is a bad header, so every reading under it is rejected. Each is reported, and the exit code is 1.

The owner's tickets have already accepted the general limits behind 3 to 8.

### What's called proved
README.md said that a humidity is proved to be taken against ice or water as its sensor says. The claims only cover which of the two the solver is given. In a scratch copy, `solve` was changed to ignore that, which brought back -13.96 for -12.89. The claims of `solve`, `derive`, `Row.of` and `only_water_below_freezing_changes_a_row` were all still proved. The tests do have that case, and the committed program gets it right.

## 2027-01-07, at 63376b0
**No bug found.** This review looked where the one above didn't, and left out the check of what's called proved.

### What was tried
- **Values on a grid.** 452,446 readings were compared with a separate solver for the same equations. They cover every 0.1 °C from -60 to 60 at every whole percent, with both kinds of humidity sensor, and finer steps around freezing. Every value and uncertainty agreed to the nearest hundredth. Seven values were in the step at 0 °C, where the program takes the slope over water, as the review above found.
- **Text and times.** Every Unicode character but LF was put at the start, middle and end of a station. Each name was rejected or came back as written, but for ASCII whitespace at its ends. 56,000 readings around a leap second, in offsets up to ±23:59, each took the right setup or were rightly rejected. Joins with CR CR LF, Ctrl-Z, semicolons or three byte-order marks were rejected.
- **Streams.** Each standard stream was stalled, as a pipe for 130 s and as a socket for 3 s, both blocking and not. Nothing was lost, nor with a terminal, `2>&1`, a named pipe or `<(…)`. A limit on file size gave exit code 3, and a run that a signal ended never exited with 0.
- **Files and options.** A file that was replaced or added to during 200 runs never gave a mixed or torn row. Odd file names, empty and misspelled options, two files of readings, and output appended to the input did no harm. 4.2 million readings in 4.4 GB took 22 s.

### For the owner to decide
These follow the eight above. Each was seen, and could hurt a user, but follows a written rule or is something that an owner could fairly want. The values are for `examples/tolerances.csv`.

9. **A misspelled station in a later setup leaves the old setup in force, with no flag and exit code 0.** Add `Mesa,2026-12-01T00:00:00Z,1500,station,DHT22,DHT22,BMP180` to `examples/stations.csv`. A January reading from `mesa` at 30 °C, 15 percent and 900 hPa is still taken as at sea level, and gets a wet bulb of 12.88 for 13.94. A no-break space after the name does the same, and can't be seen. Should names that differ only in case or spaces be refused?
10. **A repeated `-s` or `-t` drops the earlier file without a word.** Put that setup, spelled `mesa`, in a file of its own. `-s changes.csv -s examples/stations.csv` gives the same 12.88, and the other order gives 13.94. Many commands let the last option win, but neither README.md nor NOTES.md says so. Should a repeat be refused?
11. **A line inside a note can become a row.** Take a quoted note of three lines, whose middle line is a pasted reading. The real reading is rejected, and the pasted one gets a row with no flag. The exit code is 1.
12. **One bad reading can cost the rest of its file.** Take two ignored columns, `source` and `fault`. A reading with no humidity, and with `station` and `humidity_sensor` in those, is a bad header. It and the good readings under it are all rejected with `"time" isn't in the header`. This is the rule behind 8.
13. **A station can be a spreadsheet formula.** `=1+1` is printed as written, so a volunteer's file can put a formula in the archive.
14. **A logger's filler values can pass for weather.** 99.9 °C, 99.9 percent and 999.9 hPa give 99.87 for both values, with no flag.
15. **A Hebrew or Arabic station with an invisible direction mark loses every reading.** `חיפה` followed by U+200F is rejected as having a control character. The exit code is 1.
16. **In very dry air, a dew point's uncertainty can be far too small on the cold side.** 20 °C at 2 ± 2 percent gives -27.98 ± 9.77, with no flag. But 0.1 percent is within that tolerance, and gives -54.14.

The owner's tickets have already accepted the general rules behind 9, 11, 12, 13 and 16.
