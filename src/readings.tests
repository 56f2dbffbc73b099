import ./headers { Header }

const good_cells: List<Str> = [
  "hill", "2027-01-06T14:00:00Z", "-3.50", "104", "990.1", "A", "B", "A",
]

fn parse(cells: [Str], header: [Str] = columns) -> Reading {
  tolerances = Tolerances.parse("""
    model,quantity,tolerance
    A,temperature,0.5
    A,pressure,1.5
    B,temperature,2
    B,humidity,3
    """)
  record =
    Record.parse(cells.join(","), Header.parse(header.join(","), Columns { required: columns }))
  Reading.parse(record, Network { tolerances, stations: none })
}

fn parse_with(position: Size, cell: Str) -> Reading {
  var cells = copy good_cells
  cells[position] = cell
  parse(cells)
}

test "a reading has its own numbers, and the tolerances of its own sensors" {
  expect parse(good_cells) == Reading {
    observed: Observed {
      station: "hill",
      time: "2027-01-06T14:00:00Z",
      temperature: "-3.50",
      humidity: "104",
      pressure: "990.1",
    },
    air: Air { temperature: -3.5, humidity: 104.0, pressure: 990.1 },
    ratings: Air {
      temperature: Rating { tolerance: 0.5 },
      humidity: Rating { tolerance: 3.0 },
      pressure: Rating { tolerance: 1.5 },
    },
  }
}

test "any field that's empty or garbled is named" {
  position = each(0..8)
  _ = parse_with(position, each("", "\u{fffd}")) catch Fault(fault) {
    expect fault.field == columns[position]
    return
  }

  panic("the line was accepted")
}

test "of two bad fields, the same one is named wherever their columns are" {
  var cells = copy good_cells
  (cells[2], cells[4]) = ("", "")
  expect parse(cells) fails Fault { field: "temperature_c", .. }
  expect parse(cells.reversed(), header: columns.reversed()) fails Fault {
    field: "temperature_c",
    ..,
  }
}

// Reading a field panics if the header was let through without its column.
test "a header needs every column that a reading uses" {
  field = each(
    "station",
    "time",
    "temperature_c",
    "humidity_pct",
    "pressure_hpa",
    "temperature_sensor",
    "humidity_sensor",
    "pressure_sensor",
  )
  header = columns.map(name => if name == field { "other" } else { name })
  expect parse(good_cells, header: header) fails Fault { problem: :not_in_header, .. }
}

test "a time has to exist, and say its offset" {
  expect parse_with(1, "2027-01-06 09:00:00-05:00").observed.time == "2027-01-06 09:00:00-05:00"
  expect parse_with(1, each("2027-02-30T14:00:00Z", "2027-01-06T14:00:00", "noon")) fails Fault {
    field: "time",
    problem: :not_a_time(_),
  }
}

test "a sensor with no tolerance for its quantity isn't taken to be perfect" {
  expect parse_with(6, each("A", "C")) fails Fault {
    field: "humidity_sensor",
    problem: :unknown_model(_),
  }
}
