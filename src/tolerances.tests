const header = "model,quantity,tolerance\n"

fn refusal(text: Str) -> Text {
  _ = Tolerances.parse(text) catch bad_line { return "{bad_line}" }
  "accepted"
}

test "a model has a tolerance for each quantity that it lists, and no other" {
  tolerances = Tolerances.parse("{header}DHT22,temperature,0.5\r\n\nDHT22,humidity,2")
  expect tolerances.get("DHT22", :temperature) == Rating { tolerance: 0.5 }
  expect tolerances.get("DHT22", :humidity) == Rating { tolerance: 2.0, relative_to: :ice }
  expect tolerances.get("DHT22", :pressure) is none
  expect tolerances.get("dht22", :humidity) is none
}

test "a bad line is named, along with its field" {
  expect refusal("") == `line 1: "model" isn't in the header`
  expect refusal("{header}\nA,humidity,") == `line 3: "tolerance" is missing`
  expect refusal("{header}\u{a0},humidity,2") == `line 2: "model" is missing`
  expect refusal("{header}A,humidity,2%") == `line 2: "tolerance" isn't a number: "2%"`
  expect refusal("{header}A,humidity,-2") == `line 2: "tolerance" is negative`
  expect refusal("{header}A,wind,2")
    == `line 2: "quantity" isn't temperature, humidity or pressure: wind`
  expect refusal("{header}A,humidity,2\nA,humidity,3")
    == `line 3: "model" already has a tolerance for this quantity`
}

const wide_header = "model,quantity,tolerance,relative_to\n"

test "a humidity is relative to ice, unless its line says water" {
  (cell, relative_to) = each(
    ("water", Phase.water),
    (" water ", Phase.water),
    ("ice", Phase.ice),
    ("", Phase.ice),
    ("\u{a0}", Phase.ice),
  )
  expect Tolerances.parse("{wide_header}A,humidity,2,{cell}").get("A", :humidity)
    == Rating { tolerance: 2.0, relative_to }
}

test "on another quantity's line, relative_to is ignored" {
  quantity = each(Quantity.temperature, Quantity.pressure)
  line = "A,{quantity.name},1,{each("water", "n/a", "\u{fffd}")}"
  tolerances = Tolerances.parse("{wide_header}A,humidity,2,\n{line}")
  expect tolerances.get("A", quantity) == Rating { tolerance: 1.0 }
  expect tolerances.get("A", :humidity)?.relative_to == :ice
}

test "any other relative_to is bad, but the line's other faults are named first" {
  expect refusal(
    "{wide_header}A,humidity,2,{each("ICE", "0", "water\u{a0}", "\u{fffd}", "a\u{1b}")}"
  ).starts_with(`line 2: "relative_to" isn't ice or water: `)
  expect refusal("{wide_header},humidity,2,steam") == `line 2: "model" is missing`
  expect refusal("{wide_header}A,humidity,,steam") == `line 2: "tolerance" is missing`
  expect refusal("{wide_header}A,humidity,2,ice\nA,humidity,2,{each("steam", "water")}")
    == `line 3: "model" already has a tolerance for this quantity`
}
