import extra/dual { Elementary }

expect find_zero(0.0, 10.0, x => x * x - 2.0).is_near(1.41421356237, 2e-9)

test "a zero at either end is found" {
  expect find_zero(1.0, 3.0, x => x * x - 9.0) == 3.0
  expect find_zero(1.0, 3.0, x => x * x - 1.0).is_near(1.0, 2e-9)
}

test "with no zero in the range, the result is the closer end" {
  expect find_zero(1.0, 3.0, x => x - 5.0) == 3.0
  expect find_zero(1.0, 3.0, x => x + 5.0).is_near(1.0, 2e-9)
  expect find_zero(2.0, 2.0, x => x + 5.0) == 2.0
}

test "it settles where plain Newton steps would run away" {
  expect find_zero(-100.0, 100.0, x => (x - 7.0).atan()).is_near(7.0, 2e-9)
}
