#!/bin/sh
# Loads 100,000 stations, and then finds that one more line misspells the first. Each run takes
# about 0.1 s, where comparing every pair of names would take minutes.
set -eu
. "$(dirname "$0")/helpers.sh"

write_one_model
echo 'station,time,temperature_c,humidity_pct,pressure_hpa' > day

awk 'BEGIN {
  print "station,from,height_m,pressure_kind,temperature_sensor,humidity_sensor,pressure_sensor"
  for (n = 1; n <= 100000; n++) print "Old Mill " n ",2026-01-01T00:00:00Z,40,station,S,S,S"
}' > stations

expect_exit 0 timeout 10 "$PROGRAM" --tolerances sensors --stations stations day

echo 'old_mill_1,2026-12-01T00:00:00Z,45,station,S,S,S' >> stations
expect_exit 2 timeout 10 "$PROGRAM" --tolerances sensors --stations stations day
[ ! -s out ]
expect_text err 'line 100002: "station" is spelled another way on an earlier line'
