#!/bin/sh
# Runs a million readings against 10,000 shuffled setups, half of them for one station. The values
# must be those of the same readings with their sensors and station pressures written in.
set -eu

cat > sensors <<'END'
model,quantity,tolerance,relative_to
A,temperature,0.5,
A,humidity,3,
A,pressure,1,
B,temperature,0.2,
B,humidity,1,water
B,pressure,2,
END

awk '
  function at(second) {
    return sprintf("2027-01-06T%02d:%02d:%02dZ", second / 3600, second / 60 % 60, second % 60)
  }

  # The first 5,000 setups are for one station, and each other station has five.
  function station(setup) { return setup < 5000 ? "busy" : "station" int(setup / 5) }
  function start(setup) { return 10 * (setup < 5000 ? setup : setup % 5) }
  function height(setup) { return setup * 37 % 9501 - 500 }
  function models(setup) { return setup % 2 ? "A,B,A" : "B,A,B" }

  BEGIN {
    srand(1)
    sensors = "temperature_sensor,humidity_sensor,pressure_sensor"
    print "station,from,height_m,pressure_kind," sensors > "stations"
    for (n = 0; n < 10000; n++) {
      setup = n * 7919 % 10000
      kind = setup % 3 ? "sea_level" : "station"
      print station(setup) "," at(start(setup)) "," height(setup) "," kind "," models(setup) \
        > "stations"
    }

    print "station,time,temperature_c,humidity_pct,pressure_hpa" > "day"
    print "station,time,temperature_c,humidity_pct,pressure_hpa," sensors > "by_hand"
    for (n = 0; n < 1000000; n++) {
      setup = int(rand() * 10000)
      line = sprintf("%s,%s,%.1f,%.1f",
        station(setup), at(start(setup) + n % 10), rand() * 70 - 30, rand() * 100)
      pressure = 950 + n % 100
      factor = setup % 3 ? (1 - height(setup) / 44330) ^ 5.255 : 1
      print line "," pressure > "day"
      printf "%s,%.17g,%s\n", line, pressure * factor, models(setup) > "by_hand"
    }
  }
'

"$PROGRAM" --tolerances sensors by_hand > plain
"$PROGRAM" --tolerances sensors --stations stations day > out

cut -d, -f1-4,6-9 plain > expected
cut -d, -f1-4,7-10 out | cmp expected -
[ "$(wc -l < out)" -eq 1000001 ]
