// Several files of readings may be joined, and each is read by its own header.
import random
import server/scenarios
import ./helpers {
  Rejection, input_header, mild_line, mild_row, noon, output, refusal, run, short_header,
  usual_tolerances,
}

const harbor_file = "{input_header}harbor,{noon},20.0,50,1013.2,DHT22,DHT22,BMP180\n"
const harbor_row = "harbor,{noon},20.0,50,1013.2,9.27,0.75,13.84,0.50,\n"
const ridge_file = "{input_header}ridge,{noon},-8.4,71,842.6,BME280,BME280,BME280\n"
const ridge_row = "ridge,{noon},-8.4,71,842.6,-12.25,1.08,-9.58,0.94,\n"

// The mill has its humidity before its temperature.
const mill_header = "station,time,humidity_pct,temperature_c,pressure_hpa,temperature_sensor,humidity_sensor,pressure_sensor\n"

const mill_lines: [Str] = [
  "mill,2027-01-06T12:00:00Z,50,20.0,1013.2,DHT22,DHT22,BMP180\n",
  "mill,2027-01-06T13:00:00Z,62,17.5,1012.6,DHT22,DHT22,BMP180\n",
]

const mill_rows: [Str] = [
  "mill,2027-01-06T12:00:00Z,20.0,50,1013.2,9.27,0.75,13.84,0.50,\n",
  "mill,2027-01-06T13:00:00Z,17.5,62,1012.6,10.15,0.67,13.26,0.50,\n",
]

test "each joined file is read by its own header" with scenarios {
  expect run(concat([harbor_file, mill_header, mill_lines.join(""), ridge_file]))
    == output(harbor_row + mill_rows.join("") + ridge_row)
}

test "a repeated header isn't rejected, even with no readings under it" with scenarios {
  expect run(concat([harbor_file, input_header, ridge_file, input_header]))
    == output(harbor_row + ridge_row)
}

test "a later header may come from a spreadsheet, and line numbers count on" with scenarios {
  weir_file = """
    \u{feff}"note","pressure_sensor","humidity_sensor","temperature_sensor","pressure_hpa","humidity_pct","temperature_c","time","station"
    "fog, then sun",BMP180,BME280,DHT22,990.4,88,6.3,{noon},weir

    ,BMP180,BME280,DHT22,990.1,,7.0,2027-01-06T13:00:00Z,weir
    """
  weir_row = "weir,{noon},6.3,88,990.4,4.46,0.69,5.41,0.53,\n"
  expect run(concat([harbor_file, weir_file.replace("\n", "\r\n"), "\r\n"]))
    == output(harbor_row + weir_row, [(6, `"humidity_pct" is missing`)])
}

test "a header that lacks a name is rejected, with every line under it" with scenarios {
  header = each("station,time,rh,temp,pres,t_model,rh_model,p_model\n", ` time ,"station"` + "\n")
  second = each(mill_lines[1], "\"not CSV\n")
  reason = `"temperature_c" isn't in the header`
  expect run(concat([harbor_file, header, mill_lines[0], second, ridge_file]))
    == output(harbor_row + ridge_row, [(3, reason), (4, reason), (5, reason)])
}

test "a header that repeats a name is rejected, with every line under it" with scenarios {
  file = mill_header.replace("\n", ",time\n") + mill_lines[0].replace("\n", ",12:00\n")
  reason = `"time" is in the header twice`
  expect run(concat([harbor_file, file, mill_header, mill_lines[1]]))
    == output(harbor_row + mill_rows[1], [(3, reason), (4, reason)])
}

test "a header that's run into the line before it is a bad one" with scenarios {
  unended = "harbor,2027-01-06T13:00:00Z,19.1,56,1012.8,DHT22,DHT22,BMP180"
  reason = `"station" isn't in the header`
  expect run(concat([harbor_file, unended, mill_header, mill_lines[0], ridge_file]))
    == output(harbor_row + ridge_row, [(3, reason), (4, reason)])
}

test "a run-in header that keeps all eight names is good, but no reading fits it" with scenarios {
  unended =
    "{input_header.replace("\n", ",note\n")}harbor,{noon},20.0,50,1013.2,DHT22,DHT22,BMP180,"
  reason = `"station" is missing, as the line has fewer cells than the header`
  expect run(concat([unended, mill_header, mill_lines[0], ridge_file]))
    == output(ridge_row, [(3, reason)])
}

test "a usable reading isn't a header, even with all eight names" with scenarios {
  names = ",{input_header}"
  header = input_header.replace("\n", ",a,b,c,d,e,f,g,h\n")
  expect run(header + mild_line.replace("\n", names).repeat(2)) == output(mild_row + mild_row)
}

test "a usable reading isn't a header, and nor is a bad one with one name" with scenarios {
  lines = """
    station,{noon},20.0,50,1013.2,DHT22,DHT22,BMP180,time
    mill,{noon},20.0,,1013.2,DHT22,DHT22,BMP180,humidity_pct
    ridge,{noon},-8.4,71,842.6,BME280,BME280,BME280,
    """
  rows = harbor_row.replace("harbor", "station") + ridge_row
  expect run(concat([input_header.replace("\n", ",note\n"), lines, "\n"]))
    == output(rows, [(3, `"humidity_pct" is missing`)])
}

test "a line that isn't CSV, or lacks two different names, isn't a header" with scenarios {
  line = each("time,time", "Station,TIME,temperature_c", `station,time,"note`)
  result = run("{input_header}{line}\n{mild_line}")
  expect result.exit_code == 1 and result.stdout == output(mild_row).stdout
  expect result.stderr.lines().size == 1 and result.stderr.starts_with("psychro: rejected line 2:")
}

test "a bad first header stops the run, and so does a second one in the tolerances" with scenarios {
  expect run("station,time\n{harbor_file}")
    == refusal(`readings: line 1: "temperature_c" isn't in the header`)
  expect run(harbor_file, tolerances: "{usual_tolerances}\n{usual_tolerances}")
    == refusal(`tolerances: line 11: "quantity" isn't temperature, humidity or pressure: quantity`)
}

test "without stations, a header still needs its sensors" with scenarios {
  reason = `"temperature_sensor" isn't in the header`
  expect run(short_header) == refusal("readings: line 1: {reason}")
  expect run(harbor_file + short_header) == output(harbor_row, [(3, reason)])
}

// In README.md's order.
const required_names: [Str] = [
  "station", "time", "temperature_c", "humidity_pct", "pressure_hpa", "temperature_sensor",
  "humidity_sensor", "pressure_sensor",
]

type OtherColumnCount = Int where 0 <= it <= 2
type MarkCount = Int where 0 <= it <= 2

// How many times a header has one of the required columns.
type Copies = Int where 0 <= it <= 2

// A volunteer's file, with its columns in any order.
data SentFile {
  order_seed: u64,
  other_columns: OtherColumnCount,
  byte_order_marks: MarkCount,  // A tool that doesn't know of the first mark adds a second.
  quotes_names: Bool,
  is_from_windows: Bool,
  humidities: List<u8?>,  // One for each line, which is blank if it's none.
}

// The file has each required column as many times as `copies` says.
fn SentFile.text(self, copies: [Copies; 8] = [1; 8]) -> Text {
  var positions = List<Int>.filled(@other_columns, 8), rng = random.new(@order_seed)
  for position, count in copies { positions.grow_by(count, position) }
  rng.shuffle(edit positions)

  names = positions.map(position => required_names.get(position) else "note")
  header = if @quotes_names { "\"{names.join(`","`)}\"" } else { names.join(",") }
  var text = "{"\u{feff}".repeat(@byte_order_marks)}{header}\n"
  for line in @humidities {
    if line is some(humidity) {
      cells: [Text] = ["hill", noon, "20", "{humidity}", "990", "T", "H", "P", `"fog, sun"`]
      text += positions.map(position => copy cells[position]).join(",")
    }

    text += "\n"
  }

  if @is_from_windows { text.replace("\n", "\r\n") } else { text }
}

fn rows_alone(file: SentFile) -> Text {
  result = run(file.text())
  expect result.exit_code == 0
  result.stdout.strip_prefix(output("").stdout) else panic("the output starts with its header")
}

test "joined files give just the rows that they give one at a time" (
  first: SentFile,
  others: List<SentFile>,
) with scenarios {
  files = [first] + others
  expect run(files.map(file => file.text()).join(""))
    == output(files.map(file => rows_alone(file)).join(""))
}

// Each slip changes how many times a file has one required column. Six leave it two good names.
type Position = Int where 0 <= it < 8
type Slips = List<(Position, Copies)> where it.size <= 6

test "a bad header costs every line of its own file, and no other" (files: List<(SentFile, Slips)>)
    with scenarios {
  var input = input_header + mild_line, rows = copy mild_row, rejections = List<Rejection>()
  for (file, slips) in files {
    var copies: [Copies; 8] = [1; 8]
    for (position, count) in slips { copies[position] = count }
    header_number = input.count("\n") + 1
    input += file.text(copies)

    bad = copies.find_where(count => count != 1) else {
      rows += rows_alone(file)
      continue
    }

    problem = if copies[bad] == 0 { "isn't in the header" } else { "is in the header twice" }
    for offset, is_rejected in [true] + file.humidities.map(line => line is not none) {
      if not is_rejected { continue }
      rejections.push((header_number + offset, "\"{required_names[bad]}\" {problem}"))
    }
  }

  expect run(input) == output(rows, rejections)
}
