// Each line of the readings gets its own row or its own rejection.
import server/scenarios
import ./helpers { Rejection, input_header, mild_line, mild_row, noon, output, run }

test "a bad line is named, and the lines around it are kept" with scenarios {
  expect run("{input_header}{mild_line}\nhill,{noon},20,,1013.25,T,H,P\n{mild_line}")
    == output(mild_row + mild_row, [(4, `"humidity_pct" is missing`)])
}

test "a station that's only a space of another kind is missing" with scenarios {
  space = each("\u{a0}", "\u{3000}", "\u{200b}")
  expect run("{input_header}{space},{noon},20,50,1013.25,T,H,P\n{mild_line}")
    == output(mild_row, [(2, `"station" is missing`)])
}

test "each kind of bad line has its own reason, and a blank one is only counted" with scenarios {
  lines = """
    \u{a0},2027-01-06T01:00:00Z,20.0,50,1013.2,DHT22,DHT22,BMP180
    harbor,2027-02-30T12:00:00Z,20.0,50,1013.2,DHT22,DHT22,BMP180
    harbor,2027-01-06T02:00:00Z,NaN,50,1013.2,DHT22,DHT22,BMP180
    harbor,2027-01-06T03:00:00Z,20,0,50,1013.2,DHT22,DHT22,BMP180
    harbor,2027-01-06T04:00:00Z,20.0,50

    harbor\u{200f},2027-01-06T05:00:00Z,20.0,50,1013.2,DHT22,DHT22,BMP180
    harbor,2027-01-06T06:00:00Z,20.0,50,1013.2,DHT22,DHT22,BMP180
    """
  row = "harbor,2027-01-06T06:00:00Z,20.0,50,1013.2,9.27,0.75,13.84,0.50,"
  rejections: [Rejection] = [
    (2, `"station" is missing`),
    (3, `"time" isn't written like 2027-01-06T14:00:00Z: 2027-02-30T12:00:00Z`),
    (4, `"temperature_c" isn't a number: NaN`),
    (5, `"pressure_sensor" should be last, but the line has more cells than the header`),
    (6, `"pressure_hpa" is missing, as the line has fewer cells than the header`),
    (8, `"station" has a control character, or isn't UTF-8`),
  ]

  expect run(input_header + lines) == output(row, rejections)
}

test "a cell loses its spaces and quotes, and even an ignored one must be CSV" with scenarios {
  lines = """
    "Old Mill, \"\"north\"\"",2027-01-06T01:00:00Z,20.0,50,1013.2,DHT22,DHT22,BMP180,
    weir,2027-01-06T02:00:00Z,6.3,88,990.4,DHT22,DHT22,BMP180,5" of snow
     weir , 2027-01-06T03:00:00Z , +6.30 ,8.8e1,"990.4", DHT22 ,DHT22,BMP180,"5"" of snow"
    """
  rows = """
    "Old Mill, \"\"north\"\"",2027-01-06T01:00:00Z,20.0,50,1013.2,9.27,0.75,13.84,0.50,
    weir,2027-01-06T03:00:00Z,+6.30,8.8e1,990.4,4.46,0.59,5.41,0.51,
    """
  expect run(input_header.replace("\n", ",note\n") + lines)
    == output(rows, [(3, `"note" can't be read, as an unquoted cell contains a quote`)])
}

test "columns may come in any order, beside others" with scenarios {
  input = """
    pressure_sensor,pressure_hpa,wind,humidity_sensor,humidity_pct,temperature_sensor,temperature_c,time,station
    P,1013.25,,H,50,T,20,{noon},hill
    """
  expect run(input) == output(mild_row)
}

// Kinds of line: what follows the station and the time, then the rest of its row, or else the field
// that its rejection names.
table Sample     | input: Str                 | row: Str                                 | bad_field: Str {
  mild           | "20,50,1013.25,T,H,P"      | "20,50,1013.25,9.27,1.00,13.84,0.58,"    | ""
  saturated      | "20.006,100,1013.25,T,H,P" | "20.006,100,1013.25,20.00,0.70,20.00,0.60," | ""
  dry            | "20,0,1013.25,T,H,P"       | "20,0,1013.25,,,5.97,0.60,dew_point_below_range" | ""
  too_humid      | "20,100.1,990,T,H,P"       | "20,100.1,990,,,,,humidity_out_of_range" | ""
  no_temperature | ",50,990,T,H,P"            | ""                                       | "temperature_c"
  bad_pressure   | "20,50,n/a,T,H,P"          | ""                                       | "pressure_hpa"
  open_quote     | `20,"50,990,T,H,P`         | ""                                       | "humidity_pct"
  cut_short      | "20,50"                    | ""                                       | "pressure_hpa"
  unknown_model  | "20,50,990,T,X,P"          | ""                                       | "humidity_sensor"
  blank          | ""                         | ""                                       | ""
}

test "each line gives its own row or its own rejection, in order" (
  samples: List<Sample>,
  is_from_windows: Bool,
  ends_with_newline: Bool,
) with scenarios {
  var input = copy input_header, rows = "", rejections = List<Text>()
  for index, sample in samples {
    start = "station{index},{noon}"
    input += if sample is :blank { "\n" } else { "{start},{sample.input}\n" }
    if sample.row != "" { rows += "{start},{sample.row}\n" }
    if sample.bad_field != "" {
      rejections.push("psychro: rejected line {index + 2}: \"{sample.bad_field}\" ")
    }
  }

  if not ends_with_newline { _ = input.pop() }
  if is_from_windows { input = "\u{feff}{input.replace("\n", "\r\n")}" }
  result = run(input)
  expect result.stdout == output(rows).stdout
  expect result.exit_code == if rejections.is_empty() { 0 } else { 1 }
  messages = result.stderr.lines()
  expect messages.size == rejections.size
  for index, message in messages { expect message.starts_with(rejections[index]) }
}

test "a damaged byte costs at most its own line" (position: u8, byte: u8) with scenarios {
  var damaged = copy mild_line.bytes
  damaged[Int(position) % (damaged.size - 1)] = byte
  result = run(concat([input_header, mild_line, damaged, mild_line]))
  expect result.stdout.starts_with(output(mild_row).stdout)
  expect result.stdout.ends_with("\n{mild_row}")

  // Every line is accounted for, and a new line break may have made one more.
  lines = damaged.utf8_lossy().lines().count(line => not line.is_blank()) + 3
  expect result.stdout.lines().size + result.stderr.lines().size == lines
  expect result.exit_code == if result.stderr.is_empty() { 0 } else { 1 }
}
