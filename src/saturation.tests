fn is_within_a_thousandth(actual: F64, published: F64) -> Bool {
  (actual / published - 1.0).abs() < 1e-3
}

// These figures are from IAPWS's formulations, which aren't Sonntag's.
test "the pressure over water matches the steam tables" {
  (temperature, published) = each(
    (0.01, 6.11657),
    (10.0, 12.282),
    (20.0, 23.393),
    (40.0, 73.849),
    (60.0, 199.46),
    (100.0, 1014.18),
  )
  expect is_within_a_thousandth(pressure(:water, temperature), published)
}

test "the pressure over ice matches the sublimation tables" {
  (temperature, published) =
    each((0.01, 6.11657), (-10.0, 2.5987), (-20.0, 1.0324), (-43.15, 0.0894735), (-60.0, 0.010813))
  expect is_within_a_thousandth(pressure(:ice, temperature), published)
}

test "ice is used below freezing, and water from freezing up" {
  expect Phase.at(-0.001) == :ice
  expect Phase.at(0.0) == :water
  expect Phase.at(-0.0) == :water
  expect Phase.at(0.001) == :water
}
