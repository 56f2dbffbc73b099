// One line of the day's readings.
import ./faults { Fault }
import ./fields { Record, is_text }
import ./headers { Columns }
import ./instants { instant_in, read_instant }
import ./psychrometry { Air, humidity_basis }
import ./saturation { Phase }
import ./stations { Setup, Stations }
import ./tolerances { Quantity, Rating, Tolerances, is_listed }

const observed_columns: [Str] = ["station", "time", "temperature_c", "humidity_pct", "pressure_hpa"]

const sensor_columns: [Str] = ["temperature_sensor", "humidity_sensor", "pressure_sensor"]

pub const columns: List<Str> = observed_columns + sensor_columns

// What's known before any reading is read. The stations are none without their option.
pub data Network { tolerances: Tolerances, stations: Stations? }

pub fn Network.has_stations(self) -> Bool { @stations is not none }

pub fn Network.reading_columns(self) -> Columns {
  // The stations can stand in for the sensors, and for nothing else.
  spec observed = ["station", "time", "temperature_c", "humidity_pct", "pressure_hpa"]
  spec sensors = ["temperature_sensor", "humidity_sensor", "pressure_sensor"]
  claim result.required + result.optional == columns
  claim if @stations is none {
    result.required == observed + sensors and result.optional.is_empty()
  } else {
    result.required == observed and result.optional == sensors
  }

  if @has_stations() {
    Columns { required: observed_columns, optional: sensor_columns }
  } else {
    Columns { required: columns }
  }
}

// What a station reported. Its row repeats these cells as they were written.
pub data Observed { station: Text, time: Text, temperature: Text, humidity: Text, pressure: Text }

pub data Reading {
  observed: Observed,
  air: Air<F64>,  // As it was written, so its pressure may be the one at sea level.
  ratings: Air<Rating>,
  setup: Setup? = none,  // It's none if the run has no stations.
}

// The air that the sensors were in.
pub fn Reading.station_air(self) -> Air<F64> {
  // Only a pressure at sea level is changed.
  claim if @setup is some(setup) and setup.pressure_kind is :sea_level {
    pressure = @air.pressure * (1.0 - setup.height / 44330.0).pow(5.255)
    identical(result, Air { ..@air, pressure })
  } else {
    identical(result, @air)
  }

  setup = @setup else return @air
  Air { ..@air, pressure: setup.station_pressure(@air.pressure) }
}

pub fn Reading.tolerance(self) -> Air<F64> {
  claim identical(result.temperature, @ratings.temperature.tolerance)
    and identical(result.humidity, @ratings.humidity.tolerance)
    and identical(result.pressure, @ratings.pressure.tolerance)

  Air {
    temperature: @ratings.temperature.tolerance,
    humidity: @ratings.humidity.tolerance,
    pressure: @ratings.pressure.tolerance,
  }
}

// What its humidity is a share of saturation over.
pub fn Reading.basis(self) -> Phase {
  // Only its humidity sensor has a say, and only below freezing.
  claim (result is :ice) == (@air.temperature < 0.0 and @ratings.humidity.relative_to is not :water)

  humidity_basis(@ratings.humidity.relative_to, @air.temperature)
}

// Checks the station and the time, and then finds their setup if the run has stations.
fn find_setup(record: Record, network: Network) -> Setup? {
  station = record.text("station")
  if network.stations is some(stations) and not stations.has(station) {
    fail Fault { field: "station", problem: :unknown_station }
  }

  time = read_instant(record, "time")
  stations = try network.stations
  setup = stations.setup_at(station, time)
    else fail Fault { field: "time", problem: :before_first_setup }
  setup
}

// A model on the line wins over the setup's. With no setup, the line has to name one.
fn rating_of(
  record: Record,
  field: Str,
  quantity: Quantity,
  tolerances: Tolerances,
  of_setup: Rating?,
) -> Rating {
  if of_setup is some(rating) and not record.gives(field) { return rating }
  tolerances.of_sensor(record, field, quantity)
}

spec fn is_written(record: Record, field: Str, number: F64) -> Bool {
  identical(record.cell(field).to_float(), some(number))
}

// The setup that's in force for the line's station at the line's time.
spec fn setup_for(record: Record, network: Network) -> Setup? {
  (try network.stations).setup_at(record.cell("station"), try instant_in(record.cell("time")))
}

// True if it's the line that has to say what this sensor is, and not a setup.
spec fn is_up_to_line(record: Record, field: Str, network: Network) -> Bool {
  network.stations is none or record.gives(field)
}

spec fn is_bad_sensor(record: Record, field: Str, quantity: Quantity, network: Network) -> Bool {
  is_up_to_line(record, field, network)
    and not is_listed(record.cell(field), quantity, network.tolerances)
}

// A sensor's rating is the one listed for the model on the line, or else it's the setup's.
spec fn has_its_rating(
  reading: Reading,
  quantity: Quantity,
  record: Record,
  network: Network,
) -> Bool {
  usual = reading.setup?.ratings
  (field, rating, of_setup) = match quantity {
    :temperature => ("temperature_sensor", reading.ratings.temperature, usual?.temperature)
    :humidity => ("humidity_sensor", reading.ratings.humidity, usual?.humidity)
    :pressure => ("pressure_sensor", reading.ratings.pressure, usual?.pressure)
  }

  if is_up_to_line(record, field, network) {
    identical(some(rating), network.tolerances.get(record.cell(field), quantity))
  } else {
    identical(some(rating), of_setup)
  }
}

// The field to blame, or none if they're all good.
pub spec fn first_bad_field(record: Record, network: Network) -> Str? {
  if not is_text(record.cell("station")) { return "station" }
  if network.stations is some(stations) and not stations.has(record.cell("station")) {
    return "station"
  }

  if instant_in(record.cell("time")) is none { return "time" }
  if network.stations is not none and setup_for(record, network) is none { return "time" }
  if record.cell("temperature_c").to_float() is none { return "temperature_c" }
  if record.cell("humidity_pct").to_float() is none { return "humidity_pct" }
  if record.cell("pressure_hpa").to_float() is none { return "pressure_hpa" }
  if is_bad_sensor(record, "temperature_sensor", :temperature, network) {
    return "temperature_sensor"
  }

  if is_bad_sensor(record, "humidity_sensor", :humidity, network) { return "humidity_sensor" }
  if is_bad_sensor(record, "pressure_sensor", :pressure, network) { return "pressure_sensor" }
  none
}

// Fails with the first field that can't be used. A number needn't be in range to be read.
pub fn Reading.parse(record: Record, network: Network) -> Reading {
  // Good fields are always accepted, and a refusal names a field that's bad.
  claim succeeds == (first_bad_field(record, network) is none)
  claim if fails Fault(fault) {
    first_bad_field(record, network) is some(field) and fault.field == field
  }

  // No reading reaches the archive without a station.
  claim if succeeds { not record.cell("station").is_blank() }

  // Each number is the one on the line: not a zero in its place, and not clipped.
  claim if succeeds {
    is_written(record, "temperature_c", result.air.temperature)
      and is_written(record, "humidity_pct", result.air.humidity)
      and is_written(record, "pressure_hpa", result.air.pressure)
  }

  claim if succeeds { identical(result.setup, setup_for(record, network)) }
  claim if succeeds { (result.setup is none) == (network.stations is none) }

  claim if succeeds {
    every quantity: Quantity { has_its_rating(result, quantity, record, network) }
  }

  claim if succeeds {
    result.observed.station == record.cell("station")
      and result.observed.time == record.cell("time")
      and result.observed.temperature == record.cell("temperature_c")
      and result.observed.humidity == record.cell("humidity_pct")
      and result.observed.pressure == record.cell("pressure_hpa")
  }

  setup = find_setup(record, network)
  air = Air {
    temperature: record.number("temperature_c"),
    humidity: record.number("humidity_pct"),
    pressure: record.number("pressure_hpa"),
  }

  listed = network.tolerances
  usual = setup?.ratings
  ratings = Air {
    temperature: rating_of(record, "temperature_sensor", :temperature, listed, usual?.temperature),
    humidity: rating_of(record, "humidity_sensor", :humidity, listed, usual?.humidity),
    pressure: rating_of(record, "pressure_sensor", :pressure, listed, usual?.pressure),
  }

  observed = Observed {
    station: record.cell("station"),
    time: record.cell("time"),
    temperature: record.cell("temperature_c"),
    humidity: record.cell("humidity_pct"),
    pressure: record.cell("pressure_hpa"),
  }

  Reading { observed, air, ratings, setup }
}
