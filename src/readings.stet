// One line of the day's readings.
import time
import ./fields { Fault, Record }
import ./psychrometry { Air }
import ./tolerances { Quantity, Tolerances }

// What a station reported. Its row repeats these as they were written.
pub const observed_columns: [Str] = [
  "station", "time", "temperature_c", "humidity_pct", "pressure_hpa",
]

pub const columns: List<Str> =
  observed_columns + ["temperature_sensor", "humidity_sensor", "pressure_sensor"]

pub data Reading { observed: List<Text>, air: Air<F64>, tolerance: Air<F64> }

fn check_time(record: Record) {
  cell = record.text("time")
  if time.parse(cell) is none { fail Fault { field: "time", problem: :not_a_time(cell) } }
}

fn tolerance_of(record: Record, field: Str, quantity: Quantity, tolerances: Tolerances) -> F64 {
  model = record.text(field)
  tolerances.get(model, quantity) else fail Fault { field, problem: :unknown_model(model) }
}

spec fn is_written(record: Record, field: Str, number: F64) -> Bool {
  identical(record.cell(field).to_float(), some(number))
}

// Fails with the first field that can't be used. A number needn't be in range to be read.
pub fn Reading.parse(record: Record, tolerances: Tolerances) -> Reading {
  // Each number is the one on the line: not a zero in its place, and not clipped.
  claim if succeeds {
    is_written(record, "temperature_c", result.air.temperature)
      and is_written(record, "humidity_pct", result.air.humidity)
      and is_written(record, "pressure_hpa", result.air.pressure)
  }

  _ = record.text("station")
  check_time(record)
  air = Air {
    temperature: record.number("temperature_c"),
    humidity: record.number("humidity_pct"),
    pressure: record.number("pressure_hpa"),
  }

  tolerance = Air {
    temperature: tolerance_of(record, "temperature_sensor", :temperature, tolerances),
    humidity: tolerance_of(record, "humidity_sensor", :humidity, tolerances),
    pressure: tolerance_of(record, "pressure_sensor", :pressure, tolerances),
  }

  Reading { observed: observed_columns.map(field => copy record.cell(field)), air, tolerance }
}
