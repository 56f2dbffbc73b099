#!/bin/sh
# Tests the output and exit codes of the built program.
set -eu
. "$(dirname "$0")/helpers.sh"

cat > sensors <<'END'
model,quantity,tolerance
BME280,temperature,1.0
BME280,humidity,3
BME280,pressure,1.0
END

cat > day <<'END'
station,time,temperature_c,humidity_pct,pressure_hpa,temperature_sensor,humidity_sensor,pressure_sensor
ridge,2027-01-06T12:00:00Z,-8.4,71,842.6,BME280,BME280,BME280
ridge,2027-01-06T13:00:00Z,-8.1,,842.4,BME280,BME280,BME280
ridge,2027-01-06T14:00:00Z,-7.9,103,842.1,BME280,BME280,BME280
END

cat > expected <<'END'
station,time,temperature_c,humidity_pct,pressure_hpa,dew_point_c,dew_point_uncertainty_c,wet_bulb_c,wet_bulb_uncertainty_c,flags
ridge,2027-01-06T12:00:00Z,-8.4,71,842.6,-12.25,1.08,-9.58,0.94,
ridge,2027-01-06T14:00:00Z,-7.9,103,842.1,,,,,humidity_out_of_range
END

expect_exit 1 "$PROGRAM" --tolerances sensors day
diff expected out
expect_text err 'line 3: "humidity_pct" is missing'

expect_exit 2 "$PROGRAM" --tolerances sensors missing
expect_text err 'no such file or folder'

expect_exit 0 "$PROGRAM" --help
expect_text out usage

# Lost output outranks a rejected line.
if [ -c /dev/full ]; then
  expect_exit 3 sh -c '"$PROGRAM" --tolerances sensors day > /dev/full'
  expect_text err 'the output is incomplete'
fi
