# psychro

A volunteer weather network collects air temperature, relative humidity and pressure from cheap stations. This command takes a day of those readings and adds the dew point and the wet-bulb temperature to each, for the archive. Each value comes with an uncertainty, which is worked out from the stated tolerances of that reading's sensors.

## The daily run
Build the program, and give it the sensors' tolerances and the day's readings.

    stet build
    tmp/main --tolerances examples/tolerances.csv examples/day.csv

It prints a row for each reading that it can use, in the order of the input.

    station,time,temperature_c,humidity_pct,pressure_hpa,dew_point_c,dew_point_uncertainty_c,wet_bulb_c,wet_bulb_uncertainty_c,flags
    harbor,2027-01-06T12:00:00Z,20.0,50,1013.2,9.27,0.75,13.84,0.50,
    ridge,2027-01-06T12:00:00Z,-8.4,71,842.6,-12.25,1.08,-9.58,0.94,
    ridge,2027-01-06T13:00:00Z,-7.9,103,842.1,,,,,humidity_out_of_range

The last row has a flag in place of its values, since its humidity is 103 percent. Another line has no humidity at all, so the program rejects it on standard error and exits with 1.

    psychro: rejected line 4: "humidity_pct" is missing

If you name no file of readings, the program reads standard input.

### The files
Every file is CSV with a header, and its columns may be in any order. Other columns are ignored, but they must be well-formed CSV too, so a note of `5" of snow` rejects its line.

- The **tolerances** have `model`, `quantity` and `tolerance`. The quantity is `temperature`, `humidity` or `pressure`, and the tolerance is in ± °C, percentage points or hPa.
- The **readings** have `station`, `time`, `temperature_c`, `humidity_pct` and `pressure_hpa`, and then each sensor's model in `temperature_sensor`, `humidity_sensor` and `pressure_sensor`. The time follows RFC 3339. The pressure is the one at the station, not reduced to sea level.

### The flags
A flag marks a reading that could be read, but is doubtful or lacks a value. A row's flags are separated by spaces, and `unusual_temperature` comes first. A row with an `_out_of_range` flag gets no other kind.

| Flag | When it's raised | What's left empty |
|-|-|-|
| `temperature_out_of_range` | The air is outside the formulas' -100 to 100 °C. | both values |
| `humidity_out_of_range` | The humidity is outside 0 to 100 percent. | both values |
| `pressure_out_of_range` | The station pressure is 0 or less, or overflows. | both values |
| `unusual_temperature` | The air is below -90 °C or above 60 °C, so it may be a failed logger's filler. | nothing |
| `unusual_pressure` | The station pressure is outside 300 to 1,100 hPa, so it may be in another unit. | nothing |
| `unusual_for_height` | With a list of stations, the pressure at sea level is outside 870 to 1,090 hPa. | nothing |
| `above_ice_saturation` | Below freezing, a humidity against water is more vapor than saturates the air over ice. | both values |
| `dew_point_below_range`, `wet_bulb_below_range` | The value is below -100 °C, as the dew point is at 0 percent. | that value |
| `uncertainty_too_large` | An absurd tolerance, such as 1e308, overflows an uncertainty. | that uncertainty |

### The exit code
| Code | What it means |
|-|-|
| 0 | No line was rejected. Flags don't change the exit code. |
| 1 | A line was rejected. If standard error can't be written, the rejections are lost, but the code is still 1. |
| 2 | An option or a whole file can't be used, as when its first header is bad, so there's no output. An option can't be given twice, in its short or long form, even for the same file. |
| 3 | The rows couldn't be written. |
| 141 | The output went to a pipe that was closed. |

## Finer points
NOTES.md has the smaller rules, such as how numbers are rounded and which of several bad fields is named.

### A list of stations
With `-s` or `--stations`, the readings needn't name their sensors, and their pressure may be reduced to sea level. Each line of the list is a *setup*, which is in force from its time `from` until that station's next one. This is examples/stations.csv.

    station,from,height_m,pressure_kind,temperature_sensor,humidity_sensor,pressure_sensor
    harbor,2026-01-01T00:00:00Z,4,station,DHT22,DHT22,BMP180
    mesa,2026-06-01T00:00:00Z,1500,sea_level,DHT22,DHT22,BMP180
    ridge,2026-03-15T00:00:00Z,1480,station,BME280,BME280,BME280

The readings in examples/loggers.csv have just the first five columns.

    tmp/main --tolerances examples/tolerances.csv --stations examples/stations.csv examples/loggers.csv

Each row gains its station pressure. The ridge's is too high to have been measured at 1,480 m.

    station,time,temperature_c,humidity_pct,pressure_hpa,station_pressure_hpa,dew_point_c,dew_point_uncertainty_c,wet_bulb_c,wet_bulb_uncertainty_c,flags
    harbor,2027-01-06T12:00:00Z,20.0,50,1013.2,1013.2,9.27,0.75,13.84,0.50,
    mesa,2027-01-06T12:00:00Z,30.0,15,1013.2,845.54,0.57,1.89,13.58,0.62,
    ridge,2027-01-06T12:00:00Z,-8.4,71,1008.0,1008.0,-12.25,1.08,-9.44,0.94,unusual_for_height

- The setups may be in any order. `height_m` is from -500 to 9,000, and `pressure_kind` is `station` or `sea_level`. A bad line stops the run with 2, and so does a second setup for one station and instant.
- A reading takes its sensors from the setup in force at its time, but a model on its own line wins. Its station must match the list exactly, and with no setup it's rejected, even if it names all three sensors.
- The factor for a height is (1 − height / 44330) to the power 5.255. A `sea_level` pressure is multiplied by it to give the station pressure, and a `station` pressure is divided by it to give the one at sea level. The wet bulb and the flags go by unrounded pressures, and the sensor's tolerance isn't scaled.
- `station_pressure_hpa` repeats a `station` pressure as it was written, and is otherwise to the nearest hundredth. It's empty in a row with an `_out_of_range` flag.

### Joined files
To run several files of readings, join them. Each may have its own columns, in its own order. The output has one header, and line numbers count through the whole input.

    cat examples/day.csv examples/mill.csv | tmp/main --tolerances examples/tolerances.csv

That gives the daily run's rows and rejection, and then the mill's two rows.

A later line is a header if it's well-formed CSV, isn't a usable reading, and has two or more different names of the readings' eight columns among its cells. It's then in force up to the next header.

A good header has each of the eight names exactly once, and gets no row and no rejection. With a list of stations, it may lack any of the three sensors, but not misspell one. A bad one is rejected, and so is every line under it that isn't blank, whatever faults that line has of its own. Each rejection names the first of the eight columns that the header needs and lacks, repeats, or misspells if it's optional. The run goes on, and exits with 1.

### Sensors that report against water
Below freezing, a humidity is taken as relative to ice. If a model reports it relative to water all year, say so in the tolerances' optional column `relative_to`, as examples/water_tolerances.csv does.

    model,quantity,tolerance,relative_to
    DHT22,humidity,2,
    SHT31,temperature,0.3,
    SHT31,humidity,2,water
    BMP180,pressure,2.5,

In examples/frost.csv, the first humidity is from a DHT22, and the other two are from an SHT31.

    tmp/main --tolerances examples/water_tolerances.csv examples/frost.csv

The same 70 percent is more vapor when it's against water, so its frost point is higher.

    station,time,temperature_c,humidity_pct,pressure_hpa,dew_point_c,dew_point_uncertainty_c,wet_bulb_c,wet_bulb_uncertainty_c,flags
    ridge,2027-01-06T01:00:00Z,-10.0,70,842.6,-13.96,0.43,-11.11,0.29,
    ridge,2027-01-06T02:00:00Z,-10.0,70,842.6,-12.89,0.41,-10.84,0.29,
    ridge,2027-01-06T03:00:00Z,-10.0,95,842.6,,,,,above_ice_saturation

- On a `humidity` line, `relative_to` is exactly `ice`, `water` or blank, which means `ice`. Anything else stops the run with 2, and so does a header that has the column twice. On other lines the cell is ignored.
- At or above 0 °C, the column changes nothing. Below that, the values are still the frost point and an ice bulb. `humidity_pct`, its range and its tolerance all go by the number as it was written.
- Damp air gets no values. Above about 95 percent at -5 °C, 91 at -10 °C or 82 at -20 °C, the air is past saturation over ice, as it often is in freezing fog. Its frost point and ice bulb would be above the air temperature, which a row never shows.

### Misspelled names
A misspelled optional column or station would give wrong rows with no sign, so the program refuses a name that's *alike* to the right one. Two names are alike if they're the same once A to Z are put in lower case, spaces are dropped from their ends, and each space that's left is read as an underscore. No-break spaces, zero-width ones and tabs all count. So `Relative To` is alike to `relative_to`, but `mesa 2` isn't alike to `mesa2`.

- A header is bad if it misspells an optional column in this way, even if it has the right name too. Those columns are `relative_to` and, with a list of stations, the readings' three sensors. The message gives the right spelling.
- A line of the stations is bad if it respells an earlier line's station, as `Mesa` does after `mesa`. That's blamed before the line's other bad fields.
- A text-direction mark in the name of a station or a model is a control character, and not a space, so its line is bad.

### The method
Saturation pressure follows Sonntag (1990), over ice below 0 °C and over water from there up. So below freezing the dew point is the frost point, and the bulb is an ice bulb. For a sensor that says `water`, the vapor pressure is the humidity's share of saturation over water at every temperature. The wet bulb follows the WMO's equation for a ventilated psychrometer, and Newton's method solves for both values.

An uncertainty is the root sum of squares of each sensor's tolerance times the value's slope with respect to that sensor.

## Limits
- **Only a misspelling that's alike is noticed.** Any other can give wrong rows with no flag. A column such as `relative-to` or `humidty_sensor` is ignored, and so is one with a text-direction mark in its name. A setup for `messa` leaves the old one for `mesa` in force.
- **A filler that could be weather goes unnoticed.** A failed logger's 99.9 °C is flagged, but its 0 °C, 99.9 percent or 999.9 hPa isn't.
- **The factor assumes a standard atmosphere.** A logger that reduces its pressure another way, such as by the day's temperature, gets a station pressure that's somewhat off, and more so the higher it is.
- **`unusual_for_height` misses a wrong `pressure_kind` at a low station.** In average weather, a pressure at sea level that's listed as `station` is only flagged above about 600 m, and the opposite mistake above about 1,250 m.
- **Not every header is recognized.** One with fewer than two of the names isn't, and nor is one that isn't well-formed CSV. It's rejected as a bad reading, whatever it misspells, and the lines under it are read by the header before it, which can give wrong rows with no flag. A header whose other columns are named like a time, numbers and sensor models could even be a usable reading, and then it gets a row and no rejection.
- **Each joined file must end with a line ending.** Otherwise its last line runs into the next file's header, and that reading is lost. The line usually becomes a bad header, so the next file is rejected too. If it still has all the names that it needs, it gets no rejection itself, though the lines under it have too few cells. If the header began with a quote, the line may not be well-formed CSV, and then it isn't recognized.
- **A last line with no line ending is trusted,** so a file that was cut short can go unnoticed. If its last column is a number, a humidity of 85 can be read as 8, with exit code 0.
- **An uncertainty uses the slopes at the reading.** It leaves out the wet bulb's jump where it turns to ice, which is most of a degree in very dry air. It's only rough for a dew point when the humidity is about as small as its tolerance.

## The method
Saturation pressure follows Sonntag (1990), over ice below 0 °C and over water from there up. So below freezing the dew point is the frost point, the bulb is an ice bulb, and humidity is taken as relative to ice. For a sensor that says `water`, it's taken by the formula over water at every temperature. The wet bulb follows the WMO's equation for a ventilated psychrometer. Newton's method solves for both.

An uncertainty is the root sum of squares of each sensor's tolerance times the value's slope with respect to that sensor.

## What's proved
The compiler proves the rules below for every input. It can't follow `exp`, `ln` or powers, so it doesn't prove that a value is right.

**Lines**
- After its header, the output is one row for each accepted line, in order, and nothing else. A line is accepted exactly when it isn't blank, the nearest header above it is good, and it's well-formed CSV with a cell for each column and no bad field.
- Apart from blank lines and good headers, every other line gets one rejection with its number. That names a bad field, or the first missing column if the line has too few cells, or the column at fault in a bad header.
- Later headers are recognized and judged as "Joined files" says. The lines under a good one get just what they'd get if the input began there, apart from their numbers.
- A run that prints its header has no misspelled optional column in its first header or in the tolerances' header. Its exit code is 3 if standard output couldn't be written, or else 1 if a line was rejected, or else 0.

**Readings and stations**
- A reading always has a station, and its three numbers are the ones on its line. If one is empty or isn't a number, the line is rejected, so none becomes a zero or is clipped.
- Its tolerances are the ones listed for the models on its line, or else for its setup's.
- The solver is told to take its humidity against ice exactly when the air is below 0 °C and its own humidity sensor doesn't say `water`. From 0 °C up, `relative_to` doesn't change its row.
- It takes its own station's latest setup that isn't after its time, whatever the order of the list, and is rejected if there's none. Without `--stations`, it has no setup.
- Its values and uncertainties are just those of a reading with no setup that has the same station pressure, temperature, humidity and sensors.
- A setup has just what its line gives, with a height that's in range. A list that's used never has two spellings of one station, and a line is only blamed for its spelling if an earlier one has another.

**Rows**
- A row reads back as one CSV record, with each cell under its own column. It repeats its line's station, time and three numbers, and its station pressure is as "A list of stations" says. Its values are the solver's answers for that reading, to about a hundredth.
- After rounding, the dew point is never above the wet bulb, and neither is above the air temperature.
- The `_out_of_range` flags, the `unusual_` flags and `above_ice_saturation` are raised exactly as "The flags" says, with `unusual_temperature` first. So a row with no flag has air from -90 to 60 °C, 0 to 100 percent and 300 to 1,100 hPa at the station.
- A row that's out of range or above saturation over ice has neither value. Any other has both, unless its air holds less vapor than saturates it at -100 °C. An uncertainty is only left out of a value if it overflows, and nothing is left out without a flag.

**Where the proofs stop**
- They're about runs that don't panic. The program panics if a search doesn't settle, or if it looks for a column that the header wasn't required to have. No test has reached either, even with the most extreme air.
- They rely on the claims of Stet's own libraries, such as its CSV reader and writer.
- They only cover headers that are recognized. The lines under one that isn't can still get wrong rows, as the limits say.
- They're about numbers as 64-bit floats, so a digit past the fifteenth may be lost.

## What's only tested
- **The values** are compared with published tables and with a slow model that uses other formulas. That's what shows that the solver uses its numbers rightly, switches to ice at freezing, and takes a `water` sensor against water. For such a sensor, the comparison only goes down to -30 °C, since the two formulas for supercooled water part ways in deeper cold, by 2 percent at -50 °C.
- **The uncertainties** are compared with solving again for nudged inputs, and are checked in whole runs with several sensor models.
- **The edges of the range** are tested. Air from -70 °C and 1 percent up gets both values, a value that's flagged as below range really is below -100 °C, and `above_ice_saturation` starts just where the frost point passes the air temperature.
- **Rounding** to the nearest hundredth is tested. So is that a value's printed digits read back as that value, for every hundredth in range.
- **Which names are alike** is tested with every Unicode character, and in whole runs with drawn spellings. The proofs about spellings take it as given.
- **Options and files** are tested, since the proofs start from each file's text. The tests cover opening the right file, decoding its bytes, refusing a repeated option and accepting good files. They also show that a bad line in the tolerances or the stations stops the run, and which line and field are named.
- **Joined files** are drawn with either line ending and with byte-order marks, and must give the rows that they give alone.
- **A whole run with stations** must give the values of one whose lines have the sensors and station pressures written in. Drawn setups are run both ways, and so are a million readings against 10,000 setups.
- **Smaller rules** are tested too: the reason that a rejection gives, the column that it names for broken CSV or extra cells, the order of a row's other flags, and that a leap second falls between the seconds around it.

`stet prove` checks the proofs, and `stet test --scripts` runs the tests. Each module's tests are beside it in src/, those of whole runs are in src/runs/ by feature, and the scripts in test/ try the built program on large inputs.
