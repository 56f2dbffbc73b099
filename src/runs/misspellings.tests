// A name that's nearly right is never ignored, whether it's a column's, a station's or a model's.
import server/scenarios
import ./helpers {
  input_header, mild_line, mild_row, noon, output, refusal, run, short_header, stations_header,
  usual_stations, usual_tolerances, water_tolerances,
}

test "a misspelled relative_to stops the run" with scenarios {
  name = each("Relative_To", "relative_to\u{a0}", "Relative To")
  line = "ridge,2027-01-06T01:00:00Z,-10.0,70,842.6,SHT31,SHT31,BMP180\n"
  expect run(input_header + line, tolerances: water_tolerances.replace("relative_to", name))
    == refusal(`tolerances: line 1: "relative_to" is misspelled in the header`)
}

// The ridge's own humidity sensor is against ice, so it shows when a line's SHT31 is used instead.
const dht22_stations = usual_stations.replace("BME280,BME280,BME280", "DHT22,DHT22,BMP180")

test "a misspelled sensor column stops the run, even beside the right name" with scenarios {
  input = """
    station,time,temperature_c,humidity_pct,pressure_hpa,humidity_sensor,humidity_sensor\u{a0}
    ridge,2027-01-06T01:00:00Z,-10.0,70,842.6,,SHT31
    """
  expect run(input, tolerances: water_tolerances, stations: dht22_stations)
    == refusal(`readings: line 1: "humidity_sensor" is misspelled in the header`)
}

test "a later header that misspells a sensor is rejected, with the lines under it" with scenarios {
  input = """
    station,time,temperature_c,humidity_pct,pressure_hpa,humidity_sensor,Humidity Sensor Age
    ridge,2027-01-06T01:00:00Z,-10.0,70,842.6,SHT31,3
    station,time,temperature_c,humidity_pct,pressure_hpa,PRESSURE_SENSOR,Humidity Sensor
    ridge,2027-01-06T02:00:00Z,-10.0,70,842.6,BMP180,SHT31
    station,time,temperature_c,humidity_pct,pressure_hpa
    ridge,2027-01-06T03:00:00Z,-10.0,70,842.6
    """
  rows = """
    ridge,2027-01-06T01:00:00Z,-10.0,70,842.6,842.6,-12.89,0.54,-10.84,0.47,
    ridge,2027-01-06T03:00:00Z,-10.0,70,842.6,842.6,-13.96,0.58,-11.11,0.47,
    """
  reason = `"humidity_sensor" is misspelled in the header`
  expect run(input, tolerances: water_tolerances, stations: dht22_stations)
    == output(rows, [(3, reason), (4, reason)], has_stations: true)
}

type Space = plain | no_break | zero_width | ideographic | tab

table Space.text(self) -> Str {
  :plain       => " "
  :no_break    => "\u{a0}"
  :zero_width  => "\u{200b}"
  :ideographic => "\u{3000}"
  :tab         => "\t"
}

// A way to write a name that keeps it alike to itself.
data Respelling { capitals: u32, before: Space?, for_underscore: Space?, after: Space? }

// The name is in ASCII and lower case.
fn Respelling.of(self, name: Str) -> Text {
  var written = copy (@before?.text() else "")
  for position, c in name.char_list() {
    if c == '_' and @for_underscore is some(space) {
      written += space.text()
    } else {
      written.push_char(if (@capitals >> position) % 2 == 1 { c.upper_ascii() } else { c })
    }
  }

  written + (@after?.text() else "")
}

test "however an optional column is respelled, it's used or refused, and never ignored" (
  respelling: Respelling,
  is_beside_right_name: Bool,
) with scenarios {
  for field in ["relative_to", "temperature_sensor", "humidity_sensor", "pressure_sensor"] {
    written = respelling.of(field)
    names = if is_beside_right_name { "{written},{field}" } else { written }
    (file, result) = if field == "relative_to" {
      ("tolerances", run(input_header, tolerances: "{names},model,quantity,tolerance"))
    } else {
      ("readings", run("{names},{short_header}", stations: usual_stations))
    }

    if written.trim() != field {
      expect result == refusal("{file}: line 1: \"{field}\" is misspelled in the header")
    } else if is_beside_right_name {
      expect result == refusal("{file}: line 1: \"{field}\" is in the header twice")
    } else {
      expect result.exit_code == 0
    }
  }
}

test "a column that's alike to a required one is still ignored" with scenarios {
  header = input_header.replace("\n", ",Humidity_sensor,Time,Relative_To\n")
  expect run(header + mild_line.replace("\n", ",X,12:00,water\n")) == output(mild_row)
}

test "a misspelled sensor isn't one of the two names that make a header" with scenarios {
  line = "harbor,{noon},20.0,50,1013.2"
  reason = `"temperature_c" is missing, as the line has fewer cells than the header`
  expect run("{short_header}station,Humidity_sensor\n{line}", stations: usual_stations)
    == output("{line},1013.2,9.27,0.75,13.84,0.50,", [(2, reason)], has_stations: true)
}

const mesa_change = "mesa,2026-12-01T00:00:00Z,1500,station,DHT22,DHT22,BMP180\n"
const mesa_file = "{short_header}mesa,{noon},30.0,15,900.0\n"

test "a station that's spelled two ways stops the run" with scenarios {
  old_mill = """
    old_mill\u{a0},2026-12-01T00:00:00Z,40,station,DHT22,DHT22,BMP180
    harbor,2026-01-01T00:00:00Z,4,station,DHT22,DHT22,BMP180
    Old Mill,soon,40,station,DHT22,DHT22,BMP180
    """
  reason = `"station" is spelled another way on an earlier line`
  expect run(mesa_file, stations: usual_stations + mesa_change.replace("mesa", "Mesa"))
    == refusal("stations: line 5: {reason}")
  expect run(mesa_file, stations: stations_header + old_mill)
    == refusal("stations: line 4: {reason}")
}

test "stations that aren't alike are kept apart, and a reading's must match" with scenarios {
  others = """
    mesa 2,2026-01-01T00:00:00Z,1500,sea_level,DHT22,DHT22,BMP180
    mesa2,2026-01-01T00:00:00Z,1000,sea_level,DHT22,DHT22,BMP180
    """
  lines = """
    mesa 2,2027-01-06T12:00:00Z,30.0,15,1013.2
    mesa2,2027-01-06T12:00:00Z,30.0,15,1013.2
    Mesa,2027-01-06T13:00:00Z,30.0,15,900.0
    """
  rows = """
    mesa,2027-01-06T12:00:00Z,30.0,15,900.0,900.0,0.57,1.89,13.94,0.60,
    mesa 2,2027-01-06T12:00:00Z,30.0,15,1013.2,845.54,0.57,1.89,13.58,0.62,
    mesa2,2027-01-06T12:00:00Z,30.0,15,1013.2,898.72,0.57,1.89,13.94,0.60,
    """
  expect run(mesa_file + lines, stations: usual_stations + mesa_change + others)
    == output(rows, [(5, `"station" isn't in the stations`)], has_stations: true)
}

test "a text-direction mark in a name is a control character" with scenarios {
  mark = each("\u{200e}", "\u{200f}", "\u{61c}", "\u{202e}", "\u{2067}")
  problem = "has a control character, or isn't UTF-8"
  expect run(input_header + mild_line.replace("hill", "חיפה{mark}"))
    == output("", [(2, "\"station\" {problem}")])
  expect run(mesa_file, stations: usual_stations + mesa_change.replace("mesa", "mesa{mark}"))
    == refusal("stations: line 5: \"station\" {problem}")
  expect run(input_header, tolerances: "{usual_tolerances}\nH{mark},humidity,2")
    == refusal("tolerances: line 11: \"model\" {problem}")
}
