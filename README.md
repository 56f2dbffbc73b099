# psychro

Adds the dew point and the wet-bulb temperature, each with an uncertainty, to a day of weather-station readings.

    stet build
    tmp/main --tolerances examples/tolerances.csv examples/day.csv

That prints these rows, and on standard error `psychro: rejected line 4: "humidity_pct" is missing`.

    station,time,temperature_c,humidity_pct,pressure_hpa,dew_point_c,dew_point_uncertainty_c,wet_bulb_c,wet_bulb_uncertainty_c,flags
    harbor,2027-01-06T12:00:00Z,20.0,50,1013.2,9.27,0.75,13.84,0.50,
    ridge,2027-01-06T12:00:00Z,-8.4,71,842.6,-12.25,1.08,-9.58,0.94,
    ridge,2027-01-06T13:00:00Z,-7.9,103,842.1,,,,,humidity_out_of_range

With no file of readings, it reads standard input. It exits with 0 if every reading got a row, 1 if it rejected any, 2 if an option or a whole file can't be used, and 3 if output was lost.

## The files
Both are CSV with a header. Their columns may be in any order, and other columns are ignored.

- **Tolerances** have `model`, `quantity` (`temperature`, `humidity` or `pressure`) and `tolerance` (± °C, percentage points or hPa).
- **Readings** have `station`, `time` (RFC 3339), `temperature_c`, `humidity_pct`, `pressure_hpa` (at the station, not reduced to sea level), and each sensor's model in `temperature_sensor`, `humidity_sensor` and `pressure_sensor`.

A row's flags are separated by spaces.

| Flag | When | What's left empty |
|-|-|-|
| `humidity_out_of_range` | it's outside 0 to 100 percent | both values |
| `temperature_out_of_range` | it's outside the formulas' -100 to 100 °C | both values |
| `pressure_out_of_range` | it's 0 or less | both values |
| `unusual_pressure` | it's outside 300 to 1,100 hPa, so perhaps in another unit | nothing |
| `dew_point_below_range`, `wet_bulb_below_range` | the value is below -100 °C, as the dew point is at 0 percent | that value |
| `uncertainty_too_large` | an absurd tolerance, such as 1e308, overflows an uncertainty | that uncertainty |

## The method
Saturation pressure follows Sonntag (1990), over ice below 0 °C and over water from there up. So below freezing the dew point is the frost point, the bulb is an ice bulb, and **humidity is taken as relative to ice** (see NOTES.md). The wet bulb follows the WMO's equation for a ventilated psychrometer. Newton's method solves for both.

An uncertainty is the root sum of squares of each sensor's tolerance times the value's slope with respect to that sensor.

## What's proved
- After its header, the output is one row for each line whose fields were all accepted, in the input's order, and nothing else.
- A reading's temperature, humidity and pressure are the numbers written in their cells. If one is empty or isn't a number, the reading is refused, so none becomes a zero or is clipped.
- A reading is flagged for humidity exactly when that's outside 0 to 100 percent, and then nothing is derived from it. No value is left out without a flag.
- After rounding, the dew point is never above the wet bulb, and neither is above the air temperature.

## What's only tested
- That the values are right. They're compared with published tables and with a slow model that uses other formulas, and the uncertainties with solving again for nudged inputs.
- Splitting a line into cells, finding a cell by its column's name, accepting every good line, the line number and the field in each rejection, the other flags, and writing a row's values as text.
- That the search settles. It's also checked on every call, and the program stops if it doesn't.
