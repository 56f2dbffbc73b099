import ./headers { Columns, Header }

fn instant(cell: Str) -> Instant {
  header = Header.parse("a", Columns { required: ["a"] })
  read_instant(Record.parse(cell, header), "a")
}

test "times compare as instants, to the nanosecond" {
  noon = instant("2027-01-06T12:00:00Z")
  expect noon == instant(each("2027-01-06T07:00:00-05:00", "2027-01-07 01:00:00.000+13:00"))
  expect instant("2027-01-06T13:59:59+02:00") < noon < instant("2027-01-06T12:00:00.000000001Z")
  expect instant("1969-12-31T23:59:59.1Z") < instant("1969-12-31T23:59:59.2Z")
}

test "a leap second comes between the seconds around it" {
  leap = instant("2016-12-31T23:59:60Z")
  expect leap == instant("2016-12-31T18:59:60-05:00")
  expect instant("2016-12-31T23:59:59.999999999Z") < leap
  expect leap < instant("2016-12-31T23:59:60.999999999Z") < instant("2017-01-01T00:00:00Z")
}
