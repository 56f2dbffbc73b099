import ./output
import ./saturation { Phase }
import ./stations { PressureKind, Setup }
import ./tolerances { Rating }

const typical = Air { temperature: 0.5, humidity: 3.0, pressure: 1.0 }

fn rated(tolerance: Air<F64>, relative_to: Phase = :ice) -> Air<Rating> {
  Air {
    temperature: Rating { tolerance: tolerance.temperature },
    humidity: Rating { tolerance: tolerance.humidity, relative_to },
    pressure: Rating { tolerance: tolerance.pressure },
  }
}

fn observed(air: Air<F64>) -> Observed {
  Observed {
    station: "hill",
    time: "2027-01-06T12:00:00Z",
    temperature: "{air.temperature}",
    humidity: "{air.humidity}",
    pressure: "{air.pressure}",
  }
}

// What's printed after the five cells that a row repeats.
fn Row.added(self) -> Text {
  Observed { station, time, temperature, humidity, pressure } = @observed
  output.line_of(self).strip_prefix("{station},{time},{temperature},{humidity},{pressure},")
    else panic("a row starts with what was observed")
}

fn row(
  temperature: F64,
  humidity: F64,
  pressure: F64 = 1013.25,
  tolerance: Air<F64> = typical,
  relative_to: Phase = :ice,
) -> Row {
  air = Air { temperature, humidity, pressure }
  Row.of(Reading { observed: observed(air), air, ratings: rated(tolerance, relative_to) })
}

test "a row has each value beside its uncertainty" {
  expect row(20.0, 50.0).added() == "9.27,1.00,13.84,0.58,"

  var quoted = row(20.0, 100.0)
  quoted.observed.station = `a, "b"`
  expect output.line_of(quoted)
    == `"a, ""b""",2027-01-06T12:00:00Z,20,100,1013.25,20.00,0.70,20.00,0.60,`
}

test "a humidity outside 0 to 100 is flagged, and gives no values" {
  expect row(20.0, each(-0.001, 100.001, -9999.0, 1e300)).added() == ",,,,humidity_out_of_range"
}

test "a temperature that the formulas don't cover, or a pressure that can't be, is flagged" {
  expect row(each(-100.01, 100.01, -9999.0), 50.0).added() == ",,,,temperature_out_of_range"
  expect row(20.0, 50.0, each(0.0, -1.0, F64.infinity())).added() == ",,,,pressure_out_of_range"
  expect row(-127.0, 255.0).added() == ",,,,temperature_out_of_range humidity_out_of_range"
}

test "a pressure in the wrong unit is flagged, but still used" {
  odd = row(20.0, 50.0, each(29.92, 101.3, 101325.0))
  expect odd.flags == [:unusual_pressure] and odd.wet_bulb is not none
  expect row(20.0, 50.0, each(300.0, 1100.0)).flags.is_empty()
}

test "an unusual temperature is the first flag, and leaves nothing empty" {
  odd = row(each(-90.00000000000001, 60.00000000000001, 100.0), 100.0)
  expect is_complete(odd, flags: [:unusual_temperature])
  expect row(-95.0, 100.0, 29.92, relative_to: :water).flags
    == [:unusual_temperature, :unusual_pressure, :above_ice_saturation]
  expect row(99.9, 99.9, 0.0).flags == [:pressure_out_of_range]
}

test "a value that's colder than the formulas reach is left out, with a flag" {
  expect row(20.0, 0.0).added() == ",,5.97,0.60,dew_point_below_range"
  expect row(-100.0, 50.0).added()
    == ",,,,unusual_temperature dew_point_below_range wet_bulb_below_range"
}

test "an uncertainty that's too large for a number is left out, with a flag" {
  huge = row(20.0, 1.0, 1013.0, tolerance: Air { ..typical, humidity: 1e308 })
  expect huge.added().starts_with("-34.57,,6.15,1786")
  expect huge.flags == [:uncertainty_too_large]
}

fn has_only_numbers(line: Str) -> Bool {
  not line.contains("NaN") and not line.contains("Infinity")
}

test "any numbers at all give a row" (air: Air<F64>, tolerance: Air<F64>) {
  expect has_only_numbers(
    row(air.temperature, air.humidity, air.pressure, tolerance: each(typical, tolerance)).added()
  )
}

// Drawn floats seldom land where values are derived, so this crosses the ends of those ranges.
test "the most extreme air and tolerances give a row" {
  sizes = [5e-324, 1e-300, 1e-6, 1.0, 1e6, 1e300, F64.max_value()]
  for temperature in [-100.0, -99.999, -5e-324, 0.0, 5e-324, 0.01, 20.0, 100.0] {
    for humidity in [0.0, 5e-324, 2e-6, 1.0, 99.995, 99.99999999999999, 100.0] {
      for pressure in sizes {
        for size in sizes {
          tolerance = Air { temperature: size, humidity: size, pressure: size }
          for relative_to in Phase.all {
            extreme = row(temperature, humidity, pressure, tolerance, relative_to)
            expect has_only_numbers(extreme.added())
          }
        }
      }
    }
  }
}

type Hundredths = Int where -7000 <= it <= 10_000
type Permyriad = Int where 100 <= it <= 10_000
type Hectopascals = Int where 300 <= it <= 1100

fn is_complete(row: Row, flags: [Flag] = []) -> Bool {
  row.flags == flags
    and row.dew_point?.uncertainty is not none
    and row.wet_bulb?.uncertainty is not none
}

fn flags_at(hundredths: Int) -> List<Flag> {
  if hundredths > 6000 { [:unusual_temperature] } else { [] }
}

test "ordinary air gets both values, and no flag up to 60 °C" (
  t: Hundredths,
  h: Permyriad,
  p: Hectopascals,
) {
  expect is_complete(row(F64(t) / 100.0, F64(h) / 100.0, F64(p)), flags_at(t))
}

test "so does the driest ordinary air, at every temperature" {
  for hundredths in -7000..=10_000 {
    expect is_complete(row(F64(hundredths) / 100.0, 1.0), flags_at(hundredths))
  }
}

test "against water, values rise to the air's temperature before they're left out" {
  for tenths in -700..0 {
    temperature = F64(tenths) / 10.0
    limit =
      100.0 * saturation.pressure(:ice, temperature) / saturation.pressure(:water, temperature)
    expect is_complete(row(temperature, 1.0, relative_to: :water))

    under = row(temperature, limit - 1e-9, relative_to: :water)
    expect is_complete(under)
    expect under.dew_point?.value == Celsius.units(10 * tenths)
    for humidity in [limit + 1e-9, 100.0] {
      expect row(temperature, humidity, relative_to: :water).added() == ",,,,above_ice_saturation"
    }
  }
}

fn row_at(height: F64, pressure_kind: PressureKind, written: Str, humidity: F64 = 15.0) -> Row {
  pressure = written.to_float() else panic("that's a number")
  air = Air { temperature: 30.0, humidity, pressure }
  Row.of(Reading {
    observed: Observed { ..observed(air), pressure: written },
    air,
    ratings: rated(typical),
    setup: Setup { height, pressure_kind, ratings: rated(typical) },
  })
}

test "a pressure at sea level is brought to the station's height" {
  high = row_at(1500.0, :sea_level, "1013.2")
  expect high.added().starts_with("845.54,0.57,")
  expect high.wet_bulb?.value == 13.58 and row(30.0, 15.0, 1013.2).wet_bulb?.value == 14.64
  expect row_at(0.0, :sea_level, "1013").station_pressure == "1013.00"
  expect row_at(-500.0, :sea_level, "1013.25").station_pressure == "1074.77"
}

test "a pressure at the station is repeated as it was written" {
  written = each("845.5449", "+845", "8.4e2")
  expect row_at(1500.0, :station, written).added().starts_with("{written},0.57,")
}

test "the pressure at sea level decides what's unusual for a height" {
  height = each(-100.0, 0.0, 620.0, 1500.0, 8000.0)
  expect row_at(height, :sea_level, each("870", "1080")).flags.is_empty()
  expect not row_at(height, :sea_level, "1090").flags.has(:unusual_for_height)
  expect row_at(height, :sea_level, each("869.999", "1090.001")).flags.has(:unusual_for_height)
  expect row_at(1500.0, :station, each("726.1", "909.6")).flags.is_empty()
  expect row_at(1500.0, :station, each("726.0", "909.7")).flags == [:unusual_for_height]
}

test "the other flags go by the unrounded station pressure" {
  close = row_at(9000.0, :sea_level, "988.6")
  expect close.station_pressure == "300.00" and close.flags == [:unusual_pressure]
  expect row_at(-500.0, :sea_level, "1050").flags == [:unusual_pressure]
  expect row_at(0.0, :station, "29.92", humidity: 0.0).flags
    == [:unusual_pressure, :unusual_for_height, :dew_point_below_range]
}

test "a row that's out of range has no station pressure, and no other kind of flag" {
  kind = each(PressureKind.all)
  expect row_at(1500.0, kind, "29.92", humidity: 103.0).added() == ",,,,,humidity_out_of_range"
  expect row_at(1500.0, kind, "0").added() == ",,,,,pressure_out_of_range"
  expect row_at(-500.0, :sea_level, "1.7e308").added() == ",,,,,pressure_out_of_range"
  expect row_at(9000.0, :sea_level, "5e-324").added() == ",,,,,pressure_out_of_range"
}
