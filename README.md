# psychro

Adds the dew point and the wet-bulb temperature, each with an uncertainty, to a day of weather-station readings.

    stet build
    tmp/main --tolerances examples/tolerances.csv examples/day.csv

That prints these rows, and on standard error `psychro: rejected line 4: "humidity_pct" is missing`.

    station,time,temperature_c,humidity_pct,pressure_hpa,dew_point_c,dew_point_uncertainty_c,wet_bulb_c,wet_bulb_uncertainty_c,flags
    harbor,2027-01-06T12:00:00Z,20.0,50,1013.2,9.27,0.75,13.84,0.50,
    ridge,2027-01-06T12:00:00Z,-8.4,71,842.6,-12.25,1.08,-9.58,0.94,
    ridge,2027-01-06T13:00:00Z,-7.9,103,842.1,,,,,humidity_out_of_range

With no file of readings, it reads standard input. It exits with 0 if it rejected no line, 1 if it rejected any, 2 if an option or a whole file can't be used, and 3 if rows couldn't be written. A flag doesn't change the exit code. A closed pipe ends it with 141. If standard error can't be written, the rejections are lost, and the exit code is still 1.

Each option may be given only once. A second `--tolerances` or `--stations`, in its short or long form, stops the run with 2 before any output, even if it names the same file.

## The files
Both are CSV with a header. Their columns may be in any order, and other columns are ignored, unless they misspell an optional one. They must be well-formed CSV too, so a note of `5" of snow` rejects its line.

- **Tolerances** have `model`, `quantity` (`temperature`, `humidity` or `pressure`) and `tolerance` (± °C, percentage points or hPa). They may also have `relative_to`, described below.
- **Readings** have `station`, `time` (RFC 3339), `temperature_c`, `humidity_pct`, `pressure_hpa` (at the station, not reduced to sea level), and each sensor's model in `temperature_sensor`, `humidity_sensor` and `pressure_sensor`. A list of stations, described below, can stand in for the last three, and allows pressures at sea level.

A row's flags are separated by spaces, and `unusual_temperature` comes first. A row with an `_out_of_range` flag gets no other kind.

| Flag | When | What's left empty |
|-|-|-|
| `humidity_out_of_range` | it's outside 0 to 100 percent | both values |
| `temperature_out_of_range` | it's outside the formulas' -100 to 100 °C | both values |
| `pressure_out_of_range` | the station pressure is 0 or less, or overflows | both values |
| `unusual_temperature` | it's below -90 °C or above 60 °C, so perhaps a failed logger's filler | nothing |
| `unusual_pressure` | it's outside 300 to 1,100 hPa, so perhaps in another unit | nothing |
| `unusual_for_height` | with a list of stations, the pressure at sea level is outside 870 to 1,090 hPa | nothing |
| `above_ice_saturation` | below freezing, a humidity against water is more vapor than saturates the air over ice | both values |
| `dew_point_below_range`, `wet_bulb_below_range` | the value is below -100 °C, as the dew point is at 0 percent | that value |
| `uncertainty_too_large` | an absurd tolerance, such as 1e308, overflows an uncertainty | that uncertainty |

## Misspelled names
Two names are *alike* if they're the same once A to Z are put in lower case, spaces of any kind are dropped from their ends, and each space that's left is read as an underscore. No-break spaces, zero-width ones and tabs all count. So `Relative To` is alike to `relative_to`, and `mesa 2` isn't alike to `mesa2`.

- **Optional columns.** A header is bad if one of its cells is alike to an optional column's name but isn't that name, even if it has the right name too. Those are `relative_to` in the tolerances and, with a list of stations, the readings' three sensors. The fault gives the right spelling, as in `"relative_to" is misspelled in the header`.
- **Stations.** A line of the stations is bad if its station is alike to an earlier line's but isn't the same, as `Mesa` is after `mesa`. That comes before the line's other bad fields, and stops the run with 2. A reading's station must still match the list exactly.
- **Text-direction marks.** One in the name of a station or a model counts as a control character, and not as a space, so its line is bad.

## Sensors that report against water
Below freezing, a humidity is taken as relative to ice. For a model that reports it relative to water all year, say so in the tolerances' optional column `relative_to`.

    model,quantity,tolerance,relative_to
    DHT22,humidity,2,
    SHT31,temperature,0.3,
    SHT31,humidity,2,water

At -10 °C and 70 percent, the SHT31 then gives a frost point of -12.89, where the DHT22 gives -13.96.

- **The cell.** On a `humidity` line it's exactly `ice`, `water` or blank. Blank means `ice`, and so does a file without the column. Anything else stops the run with 2, and so does a header that misspells the column or has it twice. On other lines the cell is ignored.
- **The sensor.** A reading goes by the humidity sensor whose tolerance it takes, with or without a list of stations. At or above 0 °C, the column changes nothing.
- **The values.** With `water`, the vapor pressure is the humidity's share of saturation over water. The values are still the frost point and an ice bulb. `humidity_pct`, its range and its tolerance all go by the number as it was written.
- **Damp air gets no values.** Above about 95 percent at -5 °C, 91 at -10 °C or 82 at -20 °C, the air is past saturation over ice, as it often is in freezing fog. Its frost point and ice bulb would be above the air temperature, which a row never shows, so it gets `above_ice_saturation` and neither value.

## A list of stations
With `-s` or `--stations`, the readings needn't name their sensors, and their pressure may be reduced to sea level.

    tmp/main --tolerances examples/tolerances.csv --stations examples/stations.csv examples/loggers.csv

The stations are CSV, like the tolerances.

    station,from,height_m,pressure_kind,temperature_sensor,humidity_sensor,pressure_sensor
    harbor,2026-01-01T00:00:00Z,4,station,DHT22,DHT22,BMP180
    mesa,2026-06-01T00:00:00Z,1500,sea_level,DHT22,DHT22,BMP180
    ridge,2026-03-15T00:00:00Z,1480,station,BME280,BME280,BME280

The readings there have just the first five columns, and give these rows. The ridge's pressure is too high to have been measured at 1,480 m.

    station,time,temperature_c,humidity_pct,pressure_hpa,station_pressure_hpa,dew_point_c,dew_point_uncertainty_c,wet_bulb_c,wet_bulb_uncertainty_c,flags
    harbor,2027-01-06T12:00:00Z,20.0,50,1013.2,1013.2,9.27,0.75,13.84,0.50,
    mesa,2027-01-06T12:00:00Z,30.0,15,1013.2,845.54,0.57,1.89,13.58,0.62,
    ridge,2027-01-06T12:00:00Z,-8.4,71,1008.0,1008.0,-12.25,1.08,-9.44,0.94,unusual_for_height

- **Setups.** Each line is a setup, in force from its time `from` until that station's next one. Lines may be in any order. `height_m` is from -500 to 9,000, and `pressure_kind` is `station` or `sea_level`. A bad line stops the run with 2, and so does a second setup for one station and instant.
- **Sensors.** A reading takes its sensors from the setup in force at its time. Each sensor column is optional, and a model that's written there wins. A reading with no setup is rejected, even if it names all three.
- **Pressure.** The factor for a height is (1 − height / 44330) to the power 5.255. A `sea_level` pressure is multiplied by it to give the station pressure, and a `station` pressure is divided by it to give the one at sea level. The wet bulb and the other pressure flags go by the unrounded station pressure, and the sensor's tolerance isn't scaled.
- **`station_pressure_hpa`** repeats a `station` pressure as it was written, and is otherwise to the nearest hundredth. It's empty in a row with an `_out_of_range` flag.

## Joined files
To run several files of readings, join them. Each may have its own columns, in its own order.

    cat examples/day.csv examples/mill.csv | tmp/main --tolerances examples/tolerances.csv

The output has one header, and line numbers count through the whole input.

A later line is a header if it's well-formed CSV, isn't a usable reading under the header in force, and has two or more different names of the readings' eight columns among its cells. A byte-order mark may come first. It replaces the header in force, up to the next one.

- If it has each of the eight names exactly once, it gets no row and no rejection. With a list of stations, it may lack any of the three sensors, but not misspell one.
- Otherwise it's rejected, and so is every line under it that isn't blank, whatever faults that line has of its own. Each rejection names the first column, in the order above, that the header needs and lacks, or repeats, or misspells if it's optional, as in `psychro: rejected line 5: "temperature_c" isn't in the header`. The run goes on, and exits with 1.

A bad first header stops the run with 2.

## Limits
- **Only a misspelling that's alike is noticed.** Any other can give wrong rows with no flag. A column such as `relative-to` or `humidty_sensor` is ignored, and so is one with a text-direction mark in its name. A setup for `messa` leaves the old one for `mesa` in force.
- **A filler that could be weather goes unnoticed.** A failed logger's 99.9 °C is flagged, but its 0 °C, 99.9 percent or 999.9 hPa isn't.
- **The factor assumes a standard atmosphere.** A logger that reduces its pressure another way, such as by the day's temperature, gets a station pressure that's somewhat off, and more so the higher it is.
- **`unusual_for_height` misses a wrong `pressure_kind` at a low station.** In average weather, a pressure at sea level that's listed as `station` is only flagged above about 600 m, and the opposite mistake above about 1,250 m.
- **Not every header is recognized.** One with fewer than two of the names isn't, and nor is one that isn't well-formed CSV. It's rejected as a bad reading, whatever it misspells, and the lines under it are read by the header before it, which can give wrong rows with no flag. A header whose other columns are named like a time, numbers and sensor models could even be a usable reading, and then it gets a row and no rejection.
- **Each joined file must end with a line ending.** Otherwise its last line runs into the next file's header, and that reading is lost. The line usually becomes a bad header, so the next file is rejected too. If it still has all the names that it needs, it gets no rejection itself, though the lines under it have too few cells. If the header began with a quote, the line may not be well-formed CSV, and then it isn't recognized.
- **A last line with no line ending is trusted,** so a file that was cut short can go unnoticed. If its last column is a number, a humidity of 85 can be read as 8, with exit code 0.
- **An uncertainty uses the slopes at the reading.** It leaves out the wet bulb's jump where it turns to ice, which is most of a degree in very dry air. It's only rough for a dew point when the humidity is about as small as its tolerance.

## The method
Saturation pressure follows Sonntag (1990), over ice below 0 °C and over water from there up. So below freezing the dew point is the frost point, the bulb is an ice bulb, and humidity is taken as relative to ice. For a sensor that says `water`, it's taken by the formula over water at every temperature. The wet bulb follows the WMO's equation for a ventilated psychrometer. Newton's method solves for both.

An uncertainty is the root sum of squares of each sensor's tolerance times the value's slope with respect to that sensor.

## What's proved
**Lines**
- After its header, the output is one row for each accepted line, in the input's order, and nothing else.
- A line that isn't blank is accepted exactly when the nearest header above it is good, and the line is well-formed CSV, has a cell for each of that header's columns, and has no bad field.
- Any other line that isn't blank is a header exactly when it's well-formed CSV with two or more of the eight columns' names. It's a good one exactly when it has each of the eight once, though with a list of stations it may lack the sensors, so long as it misspells none.
- A run that prints its header has no misspelled optional column in its first header or in the tolerances' header.
- The lines under a good header get just what they'd get if the input began there, apart from their numbers.
- Apart from blank lines and good headers, every line that isn't accepted gets one rejection, which starts with its number in the input.
- The rejection names a bad field of the line, or the first missing column if the line has too few cells. For a bad header and the lines under it, it names the first of the eight columns that the header repeats, or needs and lacks, or misspells if it's optional.
- If a run gets as far as printing its header, the exit code is 3 if standard output couldn't be written, or else 1 if a line was rejected, or else 0.

**Readings**
- A reading's temperature, humidity and pressure are the numbers written under those columns. If one is empty or isn't a number, the line is rejected, so none becomes a zero or is clipped.
- A reading always has a station, which is more than spaces.
- Its three tolerances are the ones that the tolerances file lists for its own three sensors. With a list of stations, each is for the model on its line if there is one, and otherwise for its setup's.
- The solver, which works out a row's values, is told to take the humidity against ice exactly when the air is below 0 °C and the reading's own humidity sensor doesn't say `water`. No other sensor has a say.
- A reading at or above 0 °C, or whose humidity sensor doesn't say `water`, gets just the row that it would get if that sensor said `ice`.

**Stations**
- A setup has the height, the kind of pressure and the sensors that its line gives, and its height is in range.
- A list that's used never has two spellings of one station, and a line is only blamed for its spelling if an earlier one has another.
- A reading takes its own station's latest setup that isn't after its time, whatever the order of the lines. If there's none, it's rejected.
- Its station pressure is the written one, times the factor for `sea_level`. Its values and uncertainties are just those of a reading with no setup that has that pressure and the same temperature, humidity and sensors.
- `station_pressure_hpa` and `unusual_for_height` are as described above. Without `--stations`, no reading has a setup, and no row has either.

**Rows**
- A row reads back as one CSV record, with each cell under its own column. It repeats its line's station, time and three numbers. Its values are the solver's answers for that reading, to about a hundredth.
- The three `_out_of_range` flags, `unusual_temperature` and `unusual_pressure` are raised exactly when the table says, but a row that's out of range gets no other kind of flag. Nothing is derived for such a row.
- Any other row gets `above_ice_saturation` exactly when it's below 0 °C, its humidity sensor says `water`, and its vapor pressure is above saturation over ice. Then it has neither value.
- Every remaining row has both values, unless its air holds less vapor than saturates it at -100 °C. No value or uncertainty is left out without a flag. An uncertainty that overflows is left out, and every other one is printed.
- A row with no flag has air from -90 to 60 °C, 0 to 100 percent and 300 to 1,100 hPa at the station. A row with `unusual_temperature` has it first.
- After rounding, the dew point is never above the wet bulb, and neither is above the air temperature.

**Where the proofs stop**
- They're about runs that don't panic, and they rely on the claims of Stet's own libraries, such as its CSV reader and writer.
- They start from each file's text. Opening the right file and decoding its bytes are only tested.
- A header means one that's recognized. The lines under one that isn't can still get wrong rows, as the limits say.
- They're about numbers as 64-bit floats, so a digit past the fifteenth may be lost. That a value's printed digits read back as that value is tested, for every hundredth in range.
- The solver is proved to be given the right numbers, tolerances and choice of ice or water. That it uses them rightly is only tested, as is all that the formulas give, since the prover can't follow `exp`, `ln` or powers.

## What's only tested
- That the values are right, that they switch to ice at freezing, and that a `water` sensor's come from saturation over water. They're compared with published tables and with a slow model that uses other formulas. Against water, that comparison goes down to -30 °C. The two formulas for supercooled water part ways in deeper cold, by 2 percent at -50 °C.
- That the uncertainties weigh each tolerance rightly. They're compared with solving again for nudged inputs, and in whole runs with several sensor models.
- That air from -70 °C and 1 percent up has enough vapor for both values, that a value which is flagged as below range really is below -100 °C, and that `above_ice_saturation` starts just where the frost point passes the air temperature.
- That a value is rounded to the nearest hundredth where it can be.
- Which names are alike. The proofs about spellings take that as given. It's tested with every Unicode character, and in whole runs with drawn spellings.
- That a repeated option is refused.
- Which column is named for broken CSV or extra cells, and the reason that a rejection gives.
- That a file's text gives the same lines and header when it's joined as when it's alone, whatever its line endings and byte-order marks. Drawn files are run both ways.
- That good files are accepted, and that a bad line in the tolerances or the stations stops the run, and which line and field are named.
- The order of a row's other flags, and that a leap second falls between the seconds around it.
- That a whole run with stations gives the values of one without, whose lines have the sensors and station pressures written in. Drawn setups are run both ways, and so are a million readings against 10,000 setups.

## What's checked as it runs
The program panics if a search doesn't settle, or if it looks for a column that the header wasn't required to have. No test has reached either, even with the most extreme air.
