// The stated tolerance of each sensor model. One model may measure several quantities.
import ./faults { BadLine, Fault }
import ./fields { Record, is_text }
import ./headers { Columns, Header, has_columns }
import ./saturation { Phase }

pub type Quantity = temperature | humidity | pressure

const columns = Columns { required: ["model", "quantity", "tolerance"], optional: ["relative_to"] }

// A model, and what it measures.
type Sensor = (Text, Quantity)

// What a line says of its sensor. The two stay together, so a reading can't take them from
// different sensors.
pub data Rating {
  tolerance: F64,             // In °C, percentage points or hPa.
  relative_to: Phase = :ice,  // What a humidity is reported against below freezing.
}

pub type Tolerances { by_sensor: Map<Sensor, Rating> }

// It's none if the model doesn't list this quantity.
pub fn Tolerances.get(self, model: Str, quantity: Quantity) -> Rating? {
  claim every sensor: Sensor {
    if sensor.0 == model and sensor.1 == quantity { identical(result, @by_sensor.get(sensor)) }
  }

  @by_sensor.get((copy model, quantity))
}

pub spec fn is_listed(model: Str, quantity: Quantity, tolerances: Tolerances) -> Bool {
  is_text(model) and tolerances.get(model, quantity) is not none
}

// The rating of the model that a line names in this field.
pub fn Tolerances.of_sensor(self, record: Record, field: Str, quantity: Quantity) -> Rating {
  model = record.text(field)
  @get(model, quantity) else fail Fault { field, problem: :unknown_model(model) }
}

spec fn is_about(record: Record, sensor: Sensor) -> Bool {
  record.cell("model") == sensor.0 and record.cell("quantity") == sensor.1.name
}

spec fn says_water(record: Record, quantity: Quantity) -> Bool {
  quantity is :humidity and record.gives("relative_to") and record.cell("relative_to") == "water"
}

fn read_relative_to(record: Record, quantity: Quantity) -> Phase {
  claim if succeeds { (result is :water) == says_water(record, quantity) }

  // No other word is ever taken for either, and no other quantity's line is refused.
  claim fails
    == (quantity is :humidity
      and record.gives("relative_to")
      and record.cell("relative_to") != "ice"
      and record.cell("relative_to") != "water")

  if quantity is not :humidity or not record.gives("relative_to") { return :ice }
  word = record.cell("relative_to")
  Phase.from_name(word) else fail Fault { field: "relative_to", problem: :not_ice_or_water(word) }
}

fn Tolerances.add(edit self, record: Record) {
  model = record.text("model")
  word = record.text("quantity")
  quantity = Quantity.from_name(word)
    else fail Fault { field: "quantity", problem: :not_a_quantity(word) }
  tolerance = record.number("tolerance")
  if tolerance < 0.0 { fail Fault { field: "tolerance", problem: :negative } }
  if @get(model, quantity) is not none {
    fail Fault { field: "model", problem: :second_tolerance_for_sensor }
  }

  relative_to = read_relative_to(record, quantity)
  @by_sensor[(model, quantity)] = Rating { tolerance, relative_to }
}

// The rating that a line gives this sensor, if it gives one.
spec fn stated(line: Str, header: Header, sensor: Sensor) -> Rating? {
  if not line.is_blank()
      and Record.parse(line, header) returns record
      and is_about(record, sensor) {
    Rating {
      tolerance: try record.cell("tolerance").to_float(),
      relative_to: if says_water(record, sensor.1) { :water } else { :ice },
    }
  } else {
    none
  }
}

// Each rating on the lines after the header is kept as it was written, and there are no others.
spec fn holds_just(tolerances: Tolerances, header: Header, lines: [Str]) -> Bool {
  every sensor: Sensor {
    kept = tolerances.by_sensor.get(sensor)
    (every i in 1..lines.size {
      stated(lines[i], header, sensor) is none or identical(stated(lines[i], header, sensor), kept)
    }) and (kept is none or any i in 1..lines.size { stated(lines[i], header, sensor) is not none })
  }
}

// One bad line fails the whole file, since any reading might depend on it.
pub fn Tolerances.parse(text: Str) -> Tolerances {
  claim if succeeds {
    Header.of_file(text.lines(), columns) returns header
      and holds_just(result, header, text.lines())
  }

  claim if succeeds {
    has_columns(text.lines()[0], Columns { ..columns, optional: ["relative_to"] })
  }

  lines = text.lines()
  header = Header.of_file(lines, columns)
  var tolerances = Tolerances { by_sensor: Map() }
  for index, line in lines {
    invariant holds_just(tolerances, header, lines[..index])

    if index == 0 or line.is_blank() { continue }
    tolerances.add(Record.parse(line, header)) catch fault {
      fail BadLine { number: index + 1, fault }
    }
  }

  tolerances
}
