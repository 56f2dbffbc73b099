test "a value goes to the nearest hundredth" {
  expect round_under(9.274, 20.0).text() == "9.27"
  expect round_under(9.276, 20.0).text() == "9.28"
  expect round_under(-9.276, 20.0).text() == "-9.28"
  expect round_under(-0.001, 20.0).text() == "0.00"
}

test "a value never rounds up past the air temperature" {
  expect round_under(20.006, 20.006).text() == "20.00"
  expect round_under(-0.001, -0.001).text() == "-0.01"
}

test "an air temperature in hundredths comes back as it was written" {
  for hundredths in -10_000..=10_000 {
    written = Celsius.units(hundredths).text()
    temperature = written.to_float() else panic("that's a number")
    expect as_read(Celsius.units(hundredths)) == temperature
    expect round_under(temperature, temperature).text() == written
  }
}
