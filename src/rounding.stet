// Rounds derived temperatures for printing, without putting them out of order.
import ./saturation { coldest, hottest }

pub type Celsius = Decimal(2)

// The number that a reader of the output gets from the printed digits.
pub fn as_read(temperature: Celsius) -> F64 { F64(temperature.units) / 100.0 }

fn nearest(value: F64) -> Celsius {
  require coldest <= value <= hottest

  claim -10_001 <= result.units <= 10_001
  claim (as_read(result) - value).abs() <= 0.00501

  Celsius.units((value * 100.0).round().to_int() else panic("the value is in range"))
}

proof fn nearest_keeps_order(lower: F64, higher: F64) {
  require coldest <= lower <= higher <= hottest

  claim nearest(lower) <= nearest(higher)

  prove lower * 100.0 <= higher * 100.0
  prove (lower * 100.0).round() <= (higher * 100.0).round()
}

// Rounds to the nearest hundredth that isn't above the air temperature. That's printed as it was
// written, so plain rounding would give saturated air at 20.006 °C a dew point of 20.01.
pub fn round_under(value: F64, air_temperature: F64) -> Celsius {
  require coldest <= value <= air_temperature <= hottest

  claim as_read(result) <= air_temperature
  claim (as_read(result) - value).abs() <= 0.0101

  rounded = nearest(value)
  if as_read(rounded) <= air_temperature { rounded } else { rounded - 0.01 }
}

pub proof fn rounding_keeps_order(lower: F64, higher: F64, air_temperature: F64) {
  require coldest <= lower <= higher <= air_temperature <= hottest

  claim round_under(lower, air_temperature) <= round_under(higher, air_temperature)

  nearest_keeps_order(lower, higher)
}
