fn air(temperature: F64, humidity: F64, pressure: F64 = 1013.25) -> Air<F64> {
  Air { temperature, humidity, pressure }
}

const typical = Air { temperature: 0.5, humidity: 3.0, pressure: 1.0 }

fn solved(air: Air<F64>, tolerance: Air<F64>, relative_to: Phase = :ice) -> Solution {
  derive(air, humidity_basis(relative_to, air.temperature), tolerance)
}

fn estimates(
  air: Air<F64>,
  tolerance: Air<F64>,
  relative_to: Phase = :ice,
) -> (Estimate, Estimate) {
  Solution { dew_point: some(dew_point), wet_bulb: some(wet_bulb) } =
    solved(air, tolerance, relative_to) else panic("this air has both values")
  (dew_point, wet_bulb)
}

fn both(air: Air<F64>, relative_to: Phase = :ice) -> (F64, F64) {
  (dew_point, wet_bulb) = estimates(air, typical, relative_to)
  (dew_point.value, wet_bulb.value)
}

test "the values match a psychrometric chart at sea level" {
  (temperature, humidity, chart_dew_point, chart_wet_bulb) = each(
    (20.0, 50.0, 9.3, 13.8),
    (25.0, 60.0, 16.7, 19.5),
    (30.0, 80.0, 26.2, 27.1),
    (-10.0, 50.0, -17.6, -11.6),
  )
  (dew_point, wet_bulb) = both(air(temperature, humidity))
  expect dew_point.is_near(chart_dew_point, 0.1)
  expect wet_bulb.is_near(chart_wet_bulb, 0.1)
}

test "saturated air has all three temperatures the same" {
  temperature = each(-100.0, -10.0, -0.001, 0.0, 0.005, 20.0, 100.0)
  expect both(air(temperature, 100.0)) == (temperature, temperature)
}

test "dry air has a wet bulb but no dew point" {
  solution = solved(air(20.0, 0.0), typical)
  expect solution.dew_point is none

  // At 5.97 °C, saturation is 9.33 hPa, and so is 6.567e-4 × 1013.25 × 14.03.
  expect solution.wet_bulb is some(wet_bulb) and wet_bulb.value.is_near(5.97, 0.01)
}

expect solved(air(-100.0, 50.0), typical) == Solution { dew_point: none, wet_bulb: none }

test "a bulb that could balance as water or as ice stays liquid" {
  mild = air(5.0, 35.0)
  expect imbalance(:wet_bulb, :ice, 0.0, mild, :water) > 0.0
  expect both(mild).1 > 0.0
}

test "an answer in the step between ice and water is freezing itself" {
  expect both(air(0.0, 99.995)) == (0.0, 0.0)
}

test "any pressure gives an answer" {
  (dew_point, wet_bulb) = both(air(each(-60.0, 0.0, 100.0), 30.0, each(1e-300, 1e308)))
  expect dew_point <= wet_bulb
}

// A slow model, with another author's saturation formulas (Murphy and Koop, 2005).
fn model_saturation(celsius: F64, is_over_water: Bool = false) -> F64 {
  k = celsius + 273.15
  logarithm = if celsius < 0.0 and not is_over_water {
    9.550426 - 5723.265 / k + 3.53068 * k.ln() - 0.00728332 * k
  } else {
    54.842763
      - 6763.22 / k
      - 4.21 * k.ln()
      + 0.000367 * k
      + (0.0415 * (k - 218.8)).tanh() * (53.878 - 1331.22 / k - 9.44523 * k.ln() + 0.014025 * k)
  }

  logarithm.exp() / 100.0
}

// Cools from `start` until `has_arrived`, in ever smaller steps, each of which stops at freezing.
fn cool_until(start: F64, has_arrived: fn(F64) -> Bool) -> F64 {
  var temperature = start
  for step in [1.0, 0.03, 0.001] {
    loop {
      next = if temperature > 0.0 { max(temperature - step, 0.0) } else { temperature - step }
      if has_arrived(next) { break }
      temperature = next
    }
  }

  temperature
}

fn model_vapor(air: Air<F64>, relative_to: Phase) -> F64 {
  model_saturation(air.temperature, relative_to is :water) * air.humidity / 100.0
}

fn model(air: Air<F64>, relative_to: Phase = :ice) -> (F64, F64) {
  vapor = model_vapor(air, relative_to)
  dew_point = cool_until(air.temperature, t => model_saturation(t) <= vapor)
  wet_bulb = cool_until(air.temperature, t => {
    coefficient = if t < 0.0 { 0.000575 } else { 0.000653 * (1.0 + 0.000944 * t) }
    model_saturation(t) - coefficient * air.pressure * (air.temperature - t) <= vapor
  })

  (dew_point, wet_bulb)
}

test "the values match a slow model, in all weather" {
  for half_degrees in -120..=110 {
    for humidity in [1.0, 5.0, 20.0, 35.0, 50.0, 80.0, 95.0, 99.9] {
      for pressure in [600.0, 1013.25] {
        weather = air(F64(half_degrees) / 2.0, humidity, pressure)
        (dew_point, wet_bulb) = both(weather)
        (model_dew_point, model_wet_bulb) = model(weather)
        expect dew_point.is_near(model_dew_point, 0.02)
        expect wet_bulb.is_near(model_wet_bulb, 0.02)
      }
    }
  }
}

// The two authors' formulas for supercooled water part ways in deep cold, by 2 percent at -50 °C.
test "against water, the values and the air that has none match the slow model" {
  for half_degrees in -60..0 {
    for humidity in [1.0, 5.0, 20.0, 35.0, 50.0, 70.0, 80.0, 90.0, 95.0, 99.0, 100.0] {
      weather = air(F64(half_degrees) / 2.0, humidity, 842.6)
      excess = model_vapor(weather, :water) / model_saturation(weather.temperature) - 1.0
      if excess.abs() > 0.003 {
        expect is_above_ice_saturation(weather, :water) == (excess > 0.0)
      }

      if is_above_ice_saturation(weather, :water) { continue }

      (dew_point, wet_bulb) = both(weather, :water)
      (model_dew_point, model_wet_bulb) = model(weather, :water)
      expect dew_point.is_near(model_dew_point, 0.03)
      expect wet_bulb.is_near(model_wet_bulb, 0.02)
    }
  }
}

type Hundredths = Int where -10_000 <= it <= 10_000
type Permyriad = Int where 0 <= it <= 10_000
type Hectopascals = Int where 1 <= it <= 2000

test "each value solves its equation" (t: Hundredths, h: Permyriad, p: Hectopascals) {
  weather = air(F64(t) / 100.0, F64(h) / 100.0, F64(p))
  basis = humidity_basis(each(Phase.all), weather.temperature)
  if is_above_ice_saturation(weather, basis) {
    // Neither equation has an answer at or below the air's temperature.
    expect imbalance(each(Unknown.all), :ice, weather.temperature, weather, basis) < 0.0
    return
  }

  solution = derive(weather, basis, typical)
  for (unknown, estimate) in [
    (Unknown.dew_point, solution.dew_point),
    (Unknown.wet_bulb, solution.wet_bulb),
  ] {
    found = estimate?.value else continue
    expect imbalance(unknown, Phase.at(found - 1e-8), found - 1e-8, weather, basis) < 0.0
    expect imbalance(unknown, Phase.at(found + 1e-8), found + 1e-8, weather, basis) > 0.0
  }
}

fn nudged(weather: Air<F64>, nudge: Air<F64>, step: F64) -> Air<F64> {
  Air {
    temperature: weather.temperature + step * nudge.temperature,
    humidity: weather.humidity + step * nudge.humidity,
    pressure: weather.pressure + step * nudge.pressure,
  }
}

// How far both values move for each unit of `nudge`, found by solving again.
fn slopes(weather: Air<F64>, nudge: Air<F64>, relative_to: Phase) -> (F64, F64) {
  step = 1e-3
  before = both(nudged(weather, nudge, -step), relative_to)
  after = both(nudged(weather, nudge, step), relative_to)
  ((after.0 - before.0) / (2.0 * step), (after.1 - before.1) / (2.0 * step))
}

const trial_tolerances = [typical, air(0.3, 0.0, 0.0), air(0.0, 2.0, 0.0), air(0.0, 0.0, 12.0)]

fn expect_combined_effects(weather: Air<F64>, tolerance: Air<F64>, relative_to: Phase) {
  effects = [
    slopes(weather, air(tolerance.temperature, 0.0, 0.0), relative_to),
    slopes(weather, air(0.0, tolerance.humidity, 0.0), relative_to),
    slopes(weather, air(0.0, 0.0, tolerance.pressure), relative_to),
  ]
  (dew_point, wet_bulb) = estimates(weather, tolerance, relative_to)
  expect dew_point.uncertainty.is_near(effects.sum(effect => effect.0.powi(2)).sqrt(), 1e-5)
  expect wet_bulb.uncertainty.is_near(effects.sum(effect => effect.1.powi(2)).sqrt(), 1e-5)
}

test "an uncertainty combines what each sensor's tolerance would do by itself" {
  weather = air(each(-40.0, -5.0, 2.0, 15.0, 45.0), each(5.0, 40.0, 97.0), each(600.0, 1013.25))
  expect_combined_effects(weather, each(trial_tolerances), :ice)
}

test "against water, it goes by the slopes of the numbers as they were written" {
  weather = air(each(-40.0, -5.0, -0.1, 2.0), each(5.0, 40.0, 67.0), each(600.0, 1013.25))
  expect_combined_effects(weather, each(trial_tolerances), :water)
}

test "a value at an end of its search is as uncertain as one beside it" {
  (at_end, beside) = each(
    (air(20.0, 100.0), air(20.0, 99.99)),
    (air(-20.0, 100.0), air(-20.0, 99.99)),
    (air(0.0, 99.995), air(0.01, 99.995)),
  )
  expect estimates(at_end, typical).0.uncertainty
    .is_near(estimates(beside, typical).0.uncertainty, 1e-3)
  expect estimates(at_end, typical).1.uncertainty
    .is_near(estimates(beside, typical).1.uncertainty, 1e-3)
}

test "an uncertainty is finite and above zero" (t: Hundredths, h: Permyriad, p: Hectopascals) {
  solution = solved(air(F64(t) / 100.0, F64(h) / 100.0, each(F64(p), 1e-300, 1e308)), typical)
  for estimate in [solution.dew_point, solution.wet_bulb] {
    if estimate is some(found) {
      expect found.uncertainty.is_finite() and found.uncertainty > 0.0
    }
  }
}

test "a value is left out just where the slow model puts it below the formulas' range" {
  for degrees in -100..=-60 {
    for humidity in [0.01, 0.3, 1.0, 20.0, 80.0, 99.0] {
      weather = air(F64(degrees), humidity)
      solution = solved(weather, typical)
      (dew_point, wet_bulb) = model(weather)

      // The two formulas differ a little, so right at the limit either answer will do.
      if not dew_point.is_near(-100.0, 0.02) {
        expect (solution.dew_point is none) == (dew_point < -100.0)
      }

      if not wet_bulb.is_near(-100.0, 0.02) {
        expect (solution.wet_bulb is none) == (wet_bulb < -100.0)
      }
    }
  }
}
