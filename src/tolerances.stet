// The stated tolerance of each sensor model. One model may measure several quantities.
import ./fields { BadLine, Fault, Header, Record }

pub type Quantity = temperature | humidity | pressure

pub type Tolerances { by_sensor: Map<(Text, Quantity), F64> }

// In °C, percentage points or hPa. It's none if the model doesn't list this quantity.
pub fn Tolerances.get(self, model: Str, quantity: Quantity) -> F64? {
  @by_sensor.get((copy model, quantity))
}

fn Tolerances.add(edit self, record: Record) {
  model = record.text("model")
  word = record.text("quantity")
  quantity = Quantity.from_name(word)
    else fail Fault { field: "quantity", problem: :not_a_quantity(word) }
  tolerance = record.number("tolerance")
  if tolerance < 0.0 { fail Fault { field: "tolerance", problem: :negative } }
  if @get(model, quantity) is not none { fail Fault { field: "model", problem: :repeated } }
  @by_sensor[(model, quantity)] = tolerance
}

// One bad line fails the whole file, since any reading might depend on it.
pub fn Tolerances.parse(text: Str) -> Tolerances {
  lines = text.lines()
  header = Header.of_file(lines, ["model", "quantity", "tolerance"])
  var tolerances = Tolerances { by_sensor: Map() }
  for index, line in lines {
    if index == 0 or line.is_blank() { continue }
    tolerances.add(header.record(line)) catch fault { fail BadLine { number: index + 1, fault } }
  }

  tolerances
}
