const header = "model,quantity,tolerance\n"

fn refusal(text: Str) -> Text {
  _ = Tolerances.parse(text) catch bad_line { return "{bad_line}" }
  "accepted"
}

test "a model has a tolerance for each quantity that it lists, and no other" {
  tolerances = Tolerances.parse("{header}DHT22,temperature,0.5\r\n\nDHT22,humidity,2")
  expect tolerances.get("DHT22", :temperature) == 0.5
  expect tolerances.get("DHT22", :humidity) == 2.0
  expect tolerances.get("DHT22", :pressure) is none
  expect tolerances.get("dht22", :humidity) is none
}

test "a bad line is named, along with its field" {
  expect refusal("") == `line 1: "model" isn't in the header`
  expect refusal("{header}\nA,humidity,") == `line 3: "tolerance" is missing`
  expect refusal("{header}\u{a0},humidity,2") == `line 2: "model" is missing`
  expect refusal("{header}A,humidity,2%") == `line 2: "tolerance" isn't a number: "2%"`
  expect refusal("{header}A,humidity,-2") == `line 2: "tolerance" is negative`
  expect refusal("{header}A,wind,2")
    == `line 2: "quantity" isn't temperature, humidity or pressure: wind`
  expect refusal("{header}A,humidity,2\nA,humidity,3")
    == `line 3: "model" already has a tolerance for this quantity`
}
