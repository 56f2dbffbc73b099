// One line of the day's readings.
import ./fields { Fault, Record, instant_in, is_text }
import ./psychrometry { Air }
import ./stations { Setup }
import ./tolerances { Tolerances, is_listed }

// What a station reported. Its row repeats these as they were written.
pub const observed_columns: [Str] = [
  "station", "time", "temperature_c", "humidity_pct", "pressure_hpa",
]

pub const columns: List<Str> =
  observed_columns + ["temperature_sensor", "humidity_sensor", "pressure_sensor"]

pub data Reading {
  observed: List<Text>,
  air: Air<F64>,  // As it was written, so its pressure may be the one at sea level.
  tolerance: Air<F64>,
  setup: Setup? = none,  // It's none if the run has no stations.
}

// The air that the sensors were in.
pub fn Reading.station_air(self) -> Air<F64> {
  setup = @setup else return @air
  Air { ..@air, pressure: setup.station_pressure(@air.pressure) }
}

spec fn is_written(record: Record, field: Str, number: F64) -> Bool {
  identical(record.cell(field).to_float(), some(number))
}

// The field to blame, or none if they're all good.
pub spec fn first_bad_field(record: Record, tolerances: Tolerances) -> Str? {
  if not is_text(record.cell("station")) { return "station" }
  if instant_in(record.cell("time")) is none { return "time" }
  if record.cell("temperature_c").to_float() is none { return "temperature_c" }
  if record.cell("humidity_pct").to_float() is none { return "humidity_pct" }
  if record.cell("pressure_hpa").to_float() is none { return "pressure_hpa" }
  if not is_listed(record.cell("temperature_sensor"), :temperature, tolerances) {
    return "temperature_sensor"
  }

  if not is_listed(record.cell("humidity_sensor"), :humidity, tolerances) {
    return "humidity_sensor"
  }

  if not is_listed(record.cell("pressure_sensor"), :pressure, tolerances) {
    return "pressure_sensor"
  }

  none
}

// Fails with the first field that can't be used. A number needn't be in range to be read.
pub fn Reading.parse(record: Record, tolerances: Tolerances) -> Reading {
  // Good fields are always accepted, and a refusal names a field that's bad.
  claim succeeds == (first_bad_field(record, tolerances) is none)
  claim if fails Fault(fault) {
    first_bad_field(record, tolerances) is some(field) and fault.field == field
  }

  // No reading reaches the archive without a station.
  claim if succeeds { not record.cell("station").is_blank() }

  // Each number is the one on the line: not a zero in its place, and not clipped.
  claim if succeeds {
    is_written(record, "temperature_c", result.air.temperature)
      and is_written(record, "humidity_pct", result.air.humidity)
      and is_written(record, "pressure_hpa", result.air.pressure)
  }

  // Each tolerance is the one listed for that sensor's model and quantity.
  claim if succeeds {
    identical(
      tolerances.get(record.cell("temperature_sensor"), :temperature),
      some(result.tolerance.temperature),
    )
      and identical(
        tolerances.get(record.cell("humidity_sensor"), :humidity),
        some(result.tolerance.humidity),
      )
      and identical(
        tolerances.get(record.cell("pressure_sensor"), :pressure),
        some(result.tolerance.pressure),
      )
  }

  claim if succeeds {
    result.observed.size == observed_columns.size
      and every i, field in observed_columns { result.observed[i] == record.cell(field) }
  }

  _ = record.text("station")
  _ = record.instant("time")
  air = Air {
    temperature: record.number("temperature_c"),
    humidity: record.number("humidity_pct"),
    pressure: record.number("pressure_hpa"),
  }

  tolerance = Air {
    temperature: tolerances.of_sensor(record, "temperature_sensor", :temperature),
    humidity: tolerances.of_sensor(record, "humidity_sensor", :humidity),
    pressure: tolerances.of_sensor(record, "pressure_sensor", :pressure),
  }

  Reading { observed: observed_columns.map(field => copy record.cell(field)), air, tolerance }
}
