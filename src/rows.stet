// Decides the row for one reading: its flags, and its derived values as they're printed.
import ./psychrometry { Air, Estimate, is_above_ice_saturation, is_too_dry }
import ./readings { Observed, Reading }
import ./rounding { Celsius, as_read, round_under }
import ./saturation { coldest, hottest }
import ./stations { Setup }

pub type Flag =
  | temperature_out_of_range
  | humidity_out_of_range
  | pressure_out_of_range
  | unusual_temperature
  | unusual_pressure
  | unusual_for_height
  | above_ice_saturation
  | dew_point_below_range
  | wet_bulb_below_range
  | uncertainty_too_large

// A huge tolerance can overflow the uncertainty, which is then none.
pub type Derived { pub readonly value: Celsius, pub readonly uncertainty: F64? }
  claim if @uncertainty is some(uncertainty) { uncertainty.is_finite() }

pub data Row {
  observed: Observed,
  station_pressure: Text?,  // It's none if the run has no stations, and so no such column.
  dew_point: Derived? = none,
  wet_bulb: Derived? = none,
  flags: List<Flag>,
}

// The reasons that nothing can be derived from this air.
fn range_flags(air: Air<F64>) -> List<Flag> {
  var flags = List<Flag>()
  if not (coldest <= air.temperature <= hottest) { flags.push(:temperature_out_of_range) }
  if not (0.0 <= air.humidity <= 100.0) { flags.push(:humidity_out_of_range) }
  if not (air.pressure > 0.0 and air.pressure.is_finite()) { flags.push(:pressure_out_of_range) }
  flags
}

// The records on Earth are both inside this. A temperature outside it is likely to be the filler
// that a failed logger writes, such as 99.9.
fn is_usual_temperature(temperature: F64) -> Bool { -90.0 <= temperature <= 60.0 }

// Everest's summit and the Dead Sea's shore are both inside this. A pressure outside it is likely
// to be in the wrong unit, which would spoil the wet bulb with no other sign.
fn is_usual_pressure(pressure: F64) -> Bool { 300.0 <= pressure <= 1100.0 }

// A pressure that would be a record at sea level suggests a wrong height or kind of pressure.
fn is_usual_for_height(reading: Reading) -> Bool {
  setup = reading.setup else return true
  870.0 <= setup.sea_level_pressure(reading.air.pressure) <= 1090.0
}

fn station_pressure_cell(reading: Reading) -> Text? {
  setup = try reading.setup
  match setup.pressure_kind {
    :station => copy reading.observed.pressure
    :sea_level => reading.station_air().pressure.to_fixed(2)
  }
}

fn rounded(estimate: Estimate?, air: Air<F64>) -> Derived? {
  Estimate { value, uncertainty } = try estimate
  Derived {
    value: round_under(value, air.temperature),
    uncertainty: if uncertainty.is_finite() { uncertainty } else { none },
  }
}

fn lacks_uncertainty(derived: Derived?) -> Bool {
  derived is some(Derived { uncertainty: none, .. })
}

pub fn Row.of(reading: Reading) -> Row {
  // What it repeats of the reading.
  claim result.observed == reading.observed
  claim has_its_station_pressure(result, reading)

  // Its flags.
  claim every flag: Flag { result.flags.has(flag) == is_due(flag, reading, result) }
  claim if result.flags.has(:unusual_temperature) { result.flags[0] is :unusual_temperature }

  // Its values. None is left out without a flag, and rounding doesn't put them out of order.
  claim has_its_values(result, reading)
  claim if result.dew_point is none or result.wet_bulb is none { result.flags.size > 0 }
  claim if result.wet_bulb is some(wet_bulb) { as_read(wet_bulb.value) <= reading.air.temperature }
  claim if result.dew_point is some(dew_point) {
    as_read(dew_point.value) <= reading.air.temperature
      and result.wet_bulb is some(wet_bulb)
      and dew_point.value <= wet_bulb.value
  }

  air = reading.station_air()
  var flags = range_flags(air)
  if not flags.is_empty() {
    return Row { observed: reading.observed, station_pressure: reading.setup.map(_ => ""), flags }
  }

  if not is_usual_temperature(air.temperature) { flags.push(:unusual_temperature) }
  if not is_usual_pressure(air.pressure) { flags.push(:unusual_pressure) }
  if not is_usual_for_height(reading) { flags.push(:unusual_for_height) }
  station_pressure = station_pressure_cell(reading)
  basis = reading.basis()
  if is_above_ice_saturation(air, basis) {
    flags.push(:above_ice_saturation)
    return Row { observed: reading.observed, station_pressure, flags }
  }

  solution = psychrometry.derive(air, basis, reading.tolerance())
  if solution.dew_point is none { flags.push(:dew_point_below_range) }
  if solution.wet_bulb is none { flags.push(:wet_bulb_below_range) }
  if (solution.dew_point, solution.wet_bulb) is (some(dew_point), some(wet_bulb)) {
    proof rounding.rounding_keeps_order(dew_point.value, wet_bulb.value, air.temperature)
  }

  dew_point = rounded(solution.dew_point, air)
  wet_bulb = rounded(solution.wet_bulb, air)
  if lacks_uncertainty(dew_point) or lacks_uncertainty(wet_bulb) {
    flags.push(:uncertainty_too_large)
  }

  Row { observed: reading.observed, station_pressure, dew_point, wet_bulb, flags }
}

// The rest of this file is the rules that `Row.of` is proved to keep. They have their own numbers
// and formulas, so that a slip in the code above doesn't change them too.

// Whether a row should have this flag, as the table in README.md says.
spec fn is_due(flag: Flag, reading: Reading, row: Row) -> Bool {
  air = reading.station_air()
  match flag {
    :temperature_out_of_range => not has_temperature(air)
    :humidity_out_of_range => not has_humidity(air)
    :pressure_out_of_range => not has_pressure(air)
    :unusual_temperature => is_in_range(air) and (air.temperature < -90.0 or air.temperature > 60.0)
    :unusual_pressure => is_in_range(air) and not (300.0 <= air.pressure <= 1100.0)
    :unusual_for_height => is_in_range(air)
      and reading.setup is some(setup)
      and not (870.0 <= at_sea_level(reading.air.pressure, setup) <= 1090.0)
    :above_ice_saturation => is_in_range(air) and is_too_damp(reading)
    :dew_point_below_range => is_solvable(reading) and row.dew_point is none
    :wet_bulb_below_range => is_solvable(reading) and row.wet_bulb is none
    :uncertainty_too_large => [row.dew_point, row.wet_bulb].any(
      derived => derived is some(shown) and shown.uncertainty is none
    )
  }
}

spec fn has_temperature(air: Air<F64>) -> Bool { -100.0 <= air.temperature <= 100.0 }
spec fn has_humidity(air: Air<F64>) -> Bool { 0.0 <= air.humidity <= 100.0 }
spec fn has_pressure(air: Air<F64>) -> Bool { air.pressure > 0.0 and air.pressure.is_finite() }

spec fn is_in_range(air: Air<F64>) -> Bool {
  has_temperature(air) and has_humidity(air) and has_pressure(air)
}

spec fn at_sea_level(written: F64, setup: Setup) -> F64 {
  if setup.pressure_kind is :sea_level { return written }
  written / (1.0 - setup.height / 44330.0).pow(5.255)
}

// Only a sensor that says water, below freezing, can report more vapor than saturates the air.
spec fn is_too_damp(reading: Reading) -> Bool {
  air = reading.station_air()
  vapor = air.humidity / 100.0 * saturation.pressure(:water, air.temperature)
  air.temperature < 0.0
    and reading.ratings.humidity.relative_to is :water
    and vapor > saturation.pressure(:ice, air.temperature)
}

spec fn is_solvable(reading: Reading) -> Bool {
  is_in_range(reading.station_air()) and not is_too_damp(reading)
}

// Air that can be solved for gets the values of its own numbers and sensors, and it gets both
// unless it's too dry to have a dew point. Other air gets neither, so no value is ever held down to
// the air's temperature to hide that there's too much vapor.
spec fn has_its_values(row: Row, reading: Reading) -> Bool {
  if not is_solvable(reading) { return row.dew_point is none and row.wet_bulb is none }
  air = reading.station_air()
  solution = psychrometry.derive(air, reading.basis(), reading.tolerance())
  (is_too_dry(air, reading.basis()) or (row.dew_point is not none and row.wet_bulb is not none))
    and stands_for(row.dew_point, solution.dew_point)
    and stands_for(row.wet_bulb, solution.wet_bulb)
    and identical(row.dew_point, rounded(solution.dew_point, air))
    and identical(row.wet_bulb, rounded(solution.wet_bulb, air))
}

// True if this is the estimate, to within a hundredth, with its own uncertainty. Nothing
// stands in for an uncertainty that overflowed.
spec fn stands_for(derived: Derived?, estimate: Estimate?) -> Bool {
  Estimate { value, uncertainty } = estimate else return derived is none
  derived is some(shown)
    and (as_read(shown.value) - value).abs() <= 0.0101
    and if uncertainty.is_finite() {
      identical(shown.uncertainty, some(uncertainty))
    } else {
      shown.uncertainty is none
    }
}

// A row has a station pressure exactly when its reading has a setup.
spec fn has_its_station_pressure(row: Row, reading: Reading) -> Bool {
  setup = reading.setup else return row.station_pressure is none
  air = reading.station_air()
  row.station_pressure is some(cell)
    and if not is_in_range(air) {
      cell.is_empty()
    } else if setup.pressure_kind is :sea_level {
      cell == air.pressure.to_fixed(2)
    } else {
      cell == reading.observed.pressure
    }
}

// A setup changes a reading's values and uncertainties only through its station pressure.
pub proof fn values_are_as_without_stations(reading: Reading, plain: Reading) {
  require plain.setup is none
  require identical(plain.air, reading.station_air()), identical(plain.ratings, reading.ratings)

  claim if Row.of(reading) returns row and Row.of(plain) returns plain_row {
    identical(row.dew_point, plain_row.dew_point) and identical(row.wet_bulb, plain_row.wet_bulb)
  }
}

// `plain` is the same reading, as it would be if the tolerances had no `relative_to`.
pub proof fn only_water_below_freezing_changes_a_row(reading: Reading, plain: Reading) {
  require identical(plain, Reading { ..reading, ratings: plain.ratings })
  require identical(plain.tolerance(), reading.tolerance())
  require plain.ratings.humidity.relative_to is :ice
  require reading.air.temperature >= 0.0 or reading.ratings.humidity.relative_to is not :water

  claim if Row.of(reading) returns row and Row.of(plain) returns plain_row {
    identical(row, plain_row)
  }
}
