#!/bin/sh
# Joins 30,000 files with their columns in different orders, of which every tenth has a bad header.
# The rows must be those of the good files' readings under one header, and the rest rejected.
set -eu
. "$(dirname "$0")/helpers.sh"

write_one_model

awk '
  # Returns the cells of a line, starting from another column.
  function rotated(line, by,    cells, i, out) {
    split(line, cells, ",")
    out = cells[by % 8 + 1]
    for (i = 1; i < 8; i++) out = out "," cells[(by + i) % 8 + 1]
    return out
  }

  function add(line, is_bad) {
    print line > "joined"
    number++
    if (is_bad) {
      print "psychro: rejected line " number ": \"time\" is in the header twice" > "rejections"
    }
  }

  BEGIN {
    srand(1)
    header = "station,time,temperature_c,humidity_pct,pressure_hpa," \
      "temperature_sensor,humidity_sensor,pressure_sensor"
    print header > "plain"
    for (file = 1; file <= 30000; file++) {
      is_bad = file % 10 == 0
      add(rotated(header, file) (is_bad ? ",time" : ""), is_bad)
      for (hour = 10; hour < 18; hour++) {
        line = sprintf("%d,2027-01-06T%d:00:00Z,%.1f,%.1f,%.1f,S,S,S",
          file, hour, rand() * 70 - 30, rand() * 100, 800 + rand() * 250)
        add(rotated(line, file), is_bad)
        if (!is_bad) print line > "plain"
      }
    }
  }
'

"$PROGRAM" --tolerances sensors plain > expected

expect_exit 1 "$PROGRAM" --tolerances sensors < joined
cmp expected out
cmp rejections err
