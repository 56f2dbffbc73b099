#!/bin/sh
# Runs a day of readings from 20,000 stations through $PROGRAM, and checks the rules on what it
# prints. The readings cover the formulas' whole range, and crowd around freezing and saturation.
# They're run once against ice, and once against water.
set -eu
. "$(dirname "$0")/helpers.sh"

write_one_model

awk 'BEGIN {
  srand(1)
  print "station,time,temperature_c,humidity_pct,pressure_hpa," \
    "temperature_sensor,humidity_sensor,pressure_sensor"
  for (n = 1; n <= 480000; n++) {
    temperature = (rand() - 0.5) * (n % 2 ? 200 : n % 4 ? 20 : 0.1)
    humidity = 100 - rand() * (n % 3 ? 100 : 0.05)
    printf "%d,2027-01-06T12:00:00Z,%.4f,%.3f,%.1f,S,S,S\n",
      n, temperature, humidity, 300 + rand() * 800
  }
}' > day

# Applies these awk rules to each row of standard input. A rule fails the script by `refuse`.
check_rows() {
  awk -F, '
    function refuse(why) { print why ": " $0; failed = 1; exit 1 }
    NR == 1 { next }
    '"$1"'
    END { if (!failed && NR != 480001) { print "expected 480001 lines, but got " NR; exit 1 } }
  '
}

"$PROGRAM" --tolerances sensors day > ice

cat > sensors <<'END'
model,quantity,tolerance,relative_to
S,temperature,0.5,
S,humidity,3,water
S,pressure,1,
END

"$PROGRAM" --tolerances sensors day > water

for rows in ice water; do
  echo "checking the rows against $rows"
  check_rows '
    $1 != NR - 1 { refuse("out of order") }

    # This flag leaves nothing empty, so it comes off before the others are looked at.
    sub(/^unusual_temperature ?/, "", $10) != ($3 < -90 || $3 > 60) { refuse("wrong first flag") }
    ($6 == "" || $8 == "") != ($10 != "") { refuse("the flags and the empty cells disagree") }
    $6 != "" && !($8 != "" && $6 <= $8) { refuse("the wet bulb is below the dew point") }
    $8 != "" && $8 > $3 { refuse("the wet bulb is above the air temperature") }
    ($6 != "" && !($7 > 0)) || ($8 != "" && !($9 > 0)) { refuse("no uncertainty") }
  ' < "$rows"
done

check_rows '$6 == "" && $3 > -30 && $4 > 1 { refuse("no dew point against ice") }' < ice

# Each row against water is followed by the same row against ice.
paste -d, water ice | check_rows '
  $3 >= 0 { for (i = 1; i <= 10; i++) if ($i != $(i + 10)) refuse("changed, though not freezing") }
  $10 ~ /^(unusual_temperature )?above_ice_saturation$/ {
    if ($6 $7 $8 $9 != "") refuse("a value above saturation")

    # The curves meet at 0.01 °C, and part by less than 1 percent for each degree below that.
    if ($4 < 100 + ($3 - 0.01)) refuse("too dry to be above saturation")
    next
  }
  $3 < -0.01 && $4 > 99.995 { refuse("saturated over water, with no flag") }
  $16 != "" && !($6 != "" && $6 >= $16) { refuse("the frost point is lower than against ice") }
'
