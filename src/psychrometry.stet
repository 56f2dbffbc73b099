// Solves for the dew point and the wet bulb, and carries the sensors' tolerances into them.
import extra/dual { Dual, Elementary }
import ./newton { Sloped }
import ./saturation { Phase, coldest, freezing, hottest }

// One value for each sensor. Numbers are in °C, percent and hPa.
pub data Air<T> { temperature: T, humidity: T, pressure: T }

// The surface whose saturation a humidity is a share of. From freezing up, every sensor reports
// against water.
pub fn humidity_basis(relative_to: Phase, temperature: F64) -> Phase {
  match relative_to {
    :ice => Phase.at(temperature)
    :water => :water
  }
}

fn vapor_pressure<T: Elementary>(air: Air<T>, basis: Phase) -> T {
  air.humidity / 100.0 * saturation.pressure(basis, air.temperature)
}

// Below freezing, damp air that's measured against water can hold more vapor than saturates it over
// ice. Its frost point and its ice bulb are then warmer than it is, so neither can be given.
pub fn is_above_ice_saturation(air: Air<F64>, basis: Phase) -> Bool {
  basis is :water
    and air.temperature < freezing
    and vapor_pressure(air, basis) > saturation.pressure(:ice, air.temperature)
}

type Unknown = dew_point | wet_bulb

// Is zero when `candidate` is the unknown temperature, and rises with it. The dew point is where
// the air's own vapor saturates it. At the wet bulb, evaporation has added some more.
fn imbalance<T: Elementary>(
  unknown: Unknown,
  phase: Phase,
  candidate: T,
  air: Air<T>,
  basis: Phase,
) -> T {
  shortfall = saturation.pressure(phase, candidate) - vapor_pressure(air, basis)
  match unknown {
    :dew_point => shortfall
    :wet_bulb => shortfall - evaporated(phase, candidate, air)
  }
}

// The vapor that a bulb gives off as it cools the air to its own temperature. The coefficients are
// the WMO's, for a ventilated psychrometer.
fn evaporated<T: Elementary>(phase: Phase, bulb: T, air: Air<T>) -> T {
  cooling = air.temperature - bulb
  match phase {
    :ice => 5.75e-4 * air.pressure * cooling
    :water => 6.53e-4 * (1.0 + 9.44e-4 * bulb) * air.pressure * cooling
  }
}

fn constant(value: F64) -> Sloped { Dual { v: value, d: [0.0] } }

// Finds the unknown temperature, which is known to be no lower than `low`.
//
// Just above freezing, a bulb can balance both as water and, a little colder, as ice. Water is
// tried first, since a bulb that cools from the air's temperature stops there and never freezes.
// If the answer falls in the step between the two curves, the search over ice ends at freezing.
fn solve(unknown: Unknown, air: Air<F64>, basis: Phase, low: F64) -> F64 {
  require coldest <= low <= air.temperature <= hottest

  claim low <= result <= air.temperature

  is_liquid = low >= freezing
    or (air.temperature >= freezing and imbalance(unknown, :water, freezing, air, basis) <= 0.0)
  (phase, from, to) = if is_liquid {
    (Phase.water, max(low, freezing), air.temperature)
  } else {
    (Phase.ice, low, min(air.temperature, freezing))
  }

  fixed = Air {
    temperature: constant(air.temperature),
    humidity: constant(air.humidity),
    pressure: constant(air.pressure),
  }

  newton.find_zero(from, to, candidate => imbalance(unknown, phase, candidate, fixed, basis))
}

// Returns none if the answer is colder than the formulas reach.
fn solve_if_in_range(unknown: Unknown, air: Air<F64>, basis: Phase) -> F64? {
  if imbalance(unknown, :ice, coldest, air, basis) > 0.0 { return none }
  solve(unknown, air, basis, coldest)
}

// How far a solved value moves for each unit that each sensor is off by. The imbalance has to stay
// zero, so the value makes up for whatever a sensor adds to it. Differentiating the equation, and
// not the search, gives the right slopes even if the search stopped at its first guess.
fn sensitivities(unknown: Unknown, value: F64, air: Air<F64>, basis: Phase) -> Air<F64> {
  [candidate, temperature, humidity, pressure] =
    Dual.variables([value, air.temperature, air.humidity, air.pressure])
  [by_value, by_temperature, by_humidity, by_pressure] =
    imbalance(unknown, Phase.at(value), candidate, Air { temperature, humidity, pressure }, basis).d
  Air {
    temperature: -by_temperature / by_value,
    humidity: -by_humidity / by_value,
    pressure: -by_pressure / by_value,
  }
}

// Both are in °C.
pub data Estimate { value: F64, uncertainty: F64 }

// The sensors' errors are taken to be independent, so their effects add as a root sum of squares.
fn estimate(
  unknown: Unknown,
  value: F64,
  air: Air<F64>,
  basis: Phase,
  tolerance: Air<F64>,
) -> Estimate {
  response = sensitivities(unknown, value, air, basis)
  uncertainty = (response.temperature * tolerance.temperature)
    .hypot(response.humidity * tolerance.humidity)
    .hypot(response.pressure * tolerance.pressure)
  Estimate { value, uncertainty }
}

// An estimate is none if it's colder than the formulas reach, as the dew point of dry air is.
pub data Solution { dew_point: Estimate?, wet_bulb: Estimate? }

// True if the air holds less vapor than would saturate it at the coldest that the formulas reach.
// The prover can't follow `exp`, so it's left to rows.tests that ordinary air never does.
pub spec fn is_too_dry(air: Air<F64>, basis: Phase) -> Bool {
  saturation.pressure(:ice, coldest) - vapor_pressure(air, basis) > 0.0
}

pub fn derive(air: Air<F64>, basis: Phase, tolerance: Air<F64>) -> Solution {
  require coldest <= air.temperature <= hottest, 0.0 <= air.humidity <= 100.0, air.pressure > 0.0
  require not is_above_ice_saturation(air, basis)

  claim (result.dew_point is none) == is_too_dry(air, basis)
  claim if result.wet_bulb is some(wet_bulb) { coldest <= wet_bulb.value <= air.temperature }
  claim if result.dew_point is some(dew_point) {
    result.wet_bulb is some(wet_bulb) and coldest <= dew_point.value <= wet_bulb.value
  }

  dew_point = solve_if_in_range(:dew_point, air, basis)
  wet_bulb = match dew_point {
    some(low) => some(solve(:wet_bulb, air, basis, low))
    none => solve_if_in_range(:wet_bulb, air, basis)
  }

  Solution {
    dew_point: dew_point.map(value => estimate(:dew_point, value, air, basis, tolerance)),
    wet_bulb: wet_bulb.map(value => estimate(:wet_bulb, value, air, basis, tolerance)),
  }
}
