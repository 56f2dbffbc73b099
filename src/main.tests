// These tests run the real main on a simulated machine.
import server/scenarios { CommandResult, run_command, start_command, write_file }

const tolerance_file = """
  model,quantity,tolerance
  T,temperature,0.5
  H,humidity,3
  P,pressure,1
  """

const input_header = "station,time,temperature_c,humidity_pct,pressure_hpa,temperature_sensor,humidity_sensor,pressure_sensor\n"
const output_header = "station,time,temperature_c,humidity_pct,pressure_hpa,dew_point_c,dew_point_uncertainty_c,wet_bulb_c,wet_bulb_uncertainty_c,flags\n"

const noon = "2027-01-06T12:00:00Z"
const mild_line = "hill,{noon},20,50,1013.25,T,H,P\n"
const mild_row = "hill,{noon},20,50,1013.25,9.27,1.00,13.84,0.58,\n"

fn with_tool(scene: fn()) {
  files = [("sensors", tolerance_file), ("day", "{input_header}{mild_line}")]
  scenarios.run(main, autostart: false, files: files.map(x => (x.0, x.1.bytes)), scene)
}

test "the readings come from a file or from standard input" with scenarios {
  expected = CommandResult { stdout: "{output_header}{mild_row}" }
  with_tool(() => {
    expect run_command("--tolerances sensors day") == expected
    expect run_command("-t sensors", input: "{input_header}{mild_line}") == expected
    expect run_command("-t sensors -", input: "{input_header}{mild_line}") == expected
    expect run_command("-t sensors", input: input_header) == CommandResult { stdout: output_header }
  })
}

test "a text-direction mark in a name is a control character" with scenarios {
  mark = each("\u{200e}", "\u{200f}", "\u{61c}", "\u{202e}", "\u{2067}")
  with_tool(() => {
    expect run_command("-t sensors", input: input_header + mild_line.replace("hill", "חיפה{mark}"))
      == rejecting([2], `"station" has a control character, or isn't UTF-8`, [])
    expect run_with_stations(
      mesa_file,
      network_stations + mesa_change.replace("mesa", "mesa{mark}"),
    ) == refusal(`stations: line 5: "station" has a control character, or isn't UTF-8`)
    expect run_with_tolerances("{tolerance_file}\nH{mark},humidity,2")
      == refusal(`tolerances: line 5: "model" has a control character, or isn't UTF-8`)
  })
}

fn refusal(reason: Str) -> CommandResult {
  CommandResult { exit_code: 2, stderr: "psychro: can't use the {reason}\n" }
}

test "a file that can't be used gives no rows" with scenarios {
  with_tool(() => {
    expect run_command("-t x day") == refusal(`tolerances: "x": no such file or folder`)
    expect run_command("-t sensors x") == refusal(`readings: "x": no such file or folder`)
    expect run_command("-t day day") == refusal(`tolerances: line 1: "model" isn't in the header`)
    expect run_command("-t sensors", input: each("", mild_line))
      == refusal(`readings: line 1: "station" isn't in the header`)
    expect run_command("day").exit_code == 2
  })
}

test "a reader that goes away ends the tool with 141" with scenarios {
  with_tool(() => {
    process = start_command("-t sensors day")
    process.close_output()
    expect process.wait_for_exit(1m) == 141
  })
}

type Model = a | b | c
type Tenths = Int where 0 <= it <= 100

fn tolerance_at(tenths: [Tenths; 9], model: Model, position: Size) -> F64 {
  F64(tenths[3 * Int(model) + position]) / 10.0
}

// How far mild air's values move for each unit of temperature, humidity and pressure. These were
// worked out by nudging each input and solving again by halving, in a separate program.
const dew_point_slopes = [0.919173, 0.296745, 0.0]
const wet_bulb_slopes = [0.822913, 0.138004, 0.002404]

test "each row's uncertainties come from the models that its own line names" (
  tenths: [Tenths; 9],
  stations: List<[Model; 3]>,
) with scenarios {
  var sensors = "tolerance,model,quantity\n", input = copy input_header
  for position, quantity in ["temperature", "humidity", "pressure"] {
    for model in Model.all {
      sensors += "{tolerance_at(tenths, model, position)},{model.name},{quantity}\n"
    }
  }

  for models in stations {
    input += "hill,{noon},20,50,1013.25,{models.map(model => model.name).join(",")}\n"
  }

  with_tool(() => {
    write_file("sensors", sensors)
    rows = run_command("-t sensors", input: input).stdout.lines().map(line => copy line)
    expect rows.size == stations.size + 1
    for index, models in stations {
      for (column, slopes) in [(6, dew_point_slopes), (8, wet_bulb_slopes)] {
        effects = List.filled_by(3, i => slopes[i] * tolerance_at(tenths, models[i], i))
        printed = rows[index + 1].split(',').get(column)?.to_float() else panic("that's a number")
        expect printed.is_near(effects.sum(effect => effect * effect).sqrt(), 0.00502)
      }
    }
  })
}

const network_tolerances = """
  model,quantity,tolerance
  DHT22,temperature,0.5
  DHT22,humidity,2
  BME280,temperature,1.0
  BME280,humidity,3
  BME280,pressure,1.0
  BMP180,pressure,2.5
  """

// What a run gives if it rejects these lines for one reason.
fn rejecting(numbers: [Int], reason: Str, rows: [Str]) -> CommandResult {
  CommandResult {
    exit_code: 1,
    stdout: "{output_header}{rows.join("")}",
    stderr: numbers.map(number => "psychro: rejected line {number}: {reason}\n").join(""),
  }
}

const stations_header =
  "station,from,height_m,pressure_kind,temperature_sensor,humidity_sensor,pressure_sensor\n"

const network_stations = stations_header + """
  harbor,2026-01-01T00:00:00Z,4,station,DHT22,DHT22,BMP180
  mesa,2026-06-01T00:00:00Z,1500,sea_level,DHT22,DHT22,BMP180
  ridge,2026-03-15T00:00:00Z,1480,station,BME280,BME280,BME280

  """

const short_header = "station,time,temperature_c,humidity_pct,pressure_hpa\n"
const wide_output_header = "station,time,temperature_c,humidity_pct,pressure_hpa,station_pressure_hpa,dew_point_c,dew_point_uncertainty_c,wet_bulb_c,wet_bulb_uncertainty_c,flags\n"

fn run_with_stations(input: Str, stations: Str = network_stations) -> CommandResult {
  write_file("sensors", network_tolerances)
  write_file("stations", stations)
  run_command("--tolerances sensors --stations stations", input: input)
}

// What a run with stations gives if it prints these rows, and rejects these lines.
fn giving(rows: Str, rejections: [Str] = []) -> CommandResult {
  CommandResult {
    exit_code: if rejections.is_empty() { 0 } else { 1 },
    stdout: "{wide_output_header}{rows}\n",
    stderr: rejections.map(rejection => "psychro: rejected line {rejection}\n").join(""),
  }
}

type Humidity = Int where 0 <= it <= 105
const water_tolerances = """
  model,quantity,tolerance,relative_to
  DHT22,temperature,0.5,
  DHT22,humidity,2,
  SHT31,temperature,0.3,
  SHT31,humidity,2,water
  BME280,humidity,3,ice
  BMP180,pressure,2.5,
  """

fn run_with_tolerances(tolerances: Str, lines: Str = "") -> CommandResult {
  write_file("sensors", tolerances)
  run_command("-t sensors", input: input_header + lines)
}

test "a misspelled relative_to stops the run" with scenarios {
  name = each("Relative_To", "relative_to\u{a0}", "Relative To")
  line = "ridge,2027-01-06T01:00:00Z,-10.0,70,842.6,SHT31,SHT31,BMP180\n"
  with_tool(() => {
    expect run_with_tolerances(water_tolerances.replace("relative_to", name), line)
      == refusal(`tolerances: line 1: "relative_to" is misspelled in the header`)
  })
}

fn run_with_water_sensor(input: Str) -> CommandResult {
  write_file("sensors", water_tolerances)
  write_file("stations", network_stations.replace("BME280,BME280,BME280", "DHT22,DHT22,BMP180"))
  run_command("-t sensors -s stations", input: input)
}

test "a misspelled sensor column stops the run, even beside the right name" with scenarios {
  input = """
    station,time,temperature_c,humidity_pct,pressure_hpa,humidity_sensor,humidity_sensor\u{a0}
    ridge,2027-01-06T01:00:00Z,-10.0,70,842.6,,SHT31
    """
  with_tool(() => {
    expect run_with_water_sensor(input)
      == refusal(`readings: line 1: "humidity_sensor" is misspelled in the header`)
  })
}

test "a later header that misspells a sensor is rejected, with the lines under it" with scenarios {
  input = """
    station,time,temperature_c,humidity_pct,pressure_hpa,humidity_sensor,Humidity Sensor Age
    ridge,2027-01-06T01:00:00Z,-10.0,70,842.6,SHT31,3
    station,time,temperature_c,humidity_pct,pressure_hpa,PRESSURE_SENSOR,Humidity Sensor
    ridge,2027-01-06T02:00:00Z,-10.0,70,842.6,BMP180,SHT31
    station,time,temperature_c,humidity_pct,pressure_hpa
    ridge,2027-01-06T03:00:00Z,-10.0,70,842.6
    """
  rows = """
    ridge,2027-01-06T01:00:00Z,-10.0,70,842.6,842.6,-12.89,0.54,-10.84,0.47,
    ridge,2027-01-06T03:00:00Z,-10.0,70,842.6,842.6,-13.96,0.58,-11.11,0.47,
    """
  reason = `"humidity_sensor" is misspelled in the header`
  with_tool(() => {
    expect run_with_water_sensor(input) == giving(rows, ["3: {reason}", "4: {reason}"])
  })
}

type Space = plain | no_break | zero_width | ideographic | tab

table Space.text(self) -> Str {
  :plain       => " "
  :no_break    => "\u{a0}"
  :zero_width  => "\u{200b}"
  :ideographic => "\u{3000}"
  :tab         => "\t"
}

// A way to write a name that keeps it alike to itself.
data Respelling { capitals: u32, before: Space?, for_underscore: Space?, after: Space? }

// The name is in ASCII and lower case.
fn Respelling.of(self, name: Str) -> Text {
  var written = copy (@before?.text() else "")
  for position, c in name.char_list() {
    if c == '_' and @for_underscore is some(space) {
      written += space.text()
    } else {
      written.push_char(if (@capitals >> position) % 2 == 1 { c.upper_ascii() } else { c })
    }
  }

  written + (@after?.text() else "")
}

test "however an optional column is respelled, it's used or refused, and never ignored" (
  respelling: Respelling,
  is_beside_right_name: Bool,
) with scenarios {
  with_tool(() => {
    for field in ["relative_to", "temperature_sensor", "humidity_sensor", "pressure_sensor"] {
      written = respelling.of(field)
      names = if is_beside_right_name { "{written},{field}" } else { written }
      (file, result) = if field == "relative_to" {
        ("tolerances", run_with_tolerances("{names},model,quantity,tolerance"))
      } else {
        ("readings", run_with_stations("{names},{short_header}"))
      }

      if written.trim() != field {
        expect result == refusal("{file}: line 1: \"{field}\" is misspelled in the header")
      } else if is_beside_right_name {
        expect result == refusal("{file}: line 1: \"{field}\" is in the header twice")
      } else {
        expect result.exit_code == 0
      }
    }
  })
}

test "a column that's alike to a required one is still ignored" with scenarios {
  header = input_header.replace("\n", ",Humidity_sensor,Time,Relative_To\n")
  with_tool(() => {
    expect run_command("-t sensors", input: header + mild_line.replace("\n", ",X,12:00,water\n"))
      == CommandResult { stdout: "{output_header}{mild_row}" }
  })
}

test "a misspelled sensor isn't one of the two names that make a header" with scenarios {
  line = "harbor,{noon},20.0,50,1013.2"
  with_tool(() => {
    expect run_with_stations("{short_header}station,Humidity_sensor\n{line}")
      == giving("{line},1013.2,9.27,0.75,13.84,0.50,", [
        `2: "temperature_c" is missing, as the line has fewer cells than the header`,
      ])
  })
}

const mesa_change = "mesa,2026-12-01T00:00:00Z,1500,station,DHT22,DHT22,BMP180\n"
const mesa_file = "{short_header}mesa,{noon},30.0,15,900.0\n"

test "a station that's spelled two ways stops the run" with scenarios {
  old_mill = """
    old_mill\u{a0},2026-12-01T00:00:00Z,40,station,DHT22,DHT22,BMP180
    harbor,2026-01-01T00:00:00Z,4,station,DHT22,DHT22,BMP180
    Old Mill,soon,40,station,DHT22,DHT22,BMP180
    """
  reason = `"station" is spelled another way on an earlier line`
  with_tool(() => {
    expect run_with_stations(mesa_file, network_stations + mesa_change.replace("mesa", "Mesa"))
      == refusal("stations: line 5: {reason}")
    expect run_with_stations(mesa_file, stations_header + old_mill)
      == refusal("stations: line 4: {reason}")
  })
}

test "stations that aren't alike are kept apart, and a reading's must match" with scenarios {
  others = """
    mesa 2,2026-01-01T00:00:00Z,1500,sea_level,DHT22,DHT22,BMP180
    mesa2,2026-01-01T00:00:00Z,1000,sea_level,DHT22,DHT22,BMP180
    """
  lines = """
    mesa 2,2027-01-06T12:00:00Z,30.0,15,1013.2
    mesa2,2027-01-06T12:00:00Z,30.0,15,1013.2
    Mesa,2027-01-06T13:00:00Z,30.0,15,900.0
    """
  rows = """
    mesa,2027-01-06T12:00:00Z,30.0,15,900.0,900.0,0.57,1.89,13.94,0.60,
    mesa 2,2027-01-06T12:00:00Z,30.0,15,1013.2,845.54,0.57,1.89,13.58,0.62,
    mesa2,2027-01-06T12:00:00Z,30.0,15,1013.2,898.72,0.57,1.89,13.94,0.60,
    """
  with_tool(() => {
    expect run_with_stations(mesa_file + lines, network_stations + mesa_change + others)
      == giving(rows, [`5: "station" isn't in the stations`])
  })
}

test "an option that's given twice is refused, in any form" with scenarios {
  (arguments, option) = each(
    ("-t sensors -s changes --stations stations", "--stations"),
    ("-s changes -t sensors -s stations", "--stations"),
    ("-t sensors --stations=stations -sstations", "--stations"),
    ("-t sensors -t sensors -s stations", "--tolerances"),
    ("--tolerances missing -s stations --tolerances sensors", "--tolerances"),
    ("--tolerances=sensors -s stations - -tsensors", "--tolerances"),
  )
  with_tool(() => {
    write_file("sensors", network_tolerances)
    write_file("stations", network_stations)
    write_file("changes", stations_header + mesa_change)
    result = run_command(arguments, input: mesa_file)
    expect result.exit_code == 2 and result.stdout.is_empty()
    expect result.stderr.starts_with("psychro: {option} was given twice")
  })
}

test "a temperature that's too extreme for weather is flagged, but still used" with scenarios {
  lines = """
    harbor,2027-01-06T00:00:00Z,99.9,99.9,999.9
    harbor,2027-01-06T01:00:00Z,60.0,10,1013.2
    harbor,2027-01-06T02:00:00Z,60.1,10,1013.2
    harbor,2027-01-06T03:00:00Z,-90.0,80,1013.2
    harbor,2027-01-06T04:00:00Z,-90.1,80,1013.2
    harbor,2027-01-06T05:00:00Z,-99.0,50,1013.2
    harbor,2027-01-06T06:00:00Z,68.0,50,1200.0
    harbor,2027-01-06T07:00:00Z,99.9,999,999.9
    harbor,2027-01-06T08:00:00Z,100.1,50,1013.2
    """
  rows = """
    harbor,2027-01-06T00:00:00Z,99.9,99.9,999.9,999.9,99.87,0.75,99.87,0.74,unusual_temperature
    harbor,2027-01-06T01:00:00Z,60.0,10,1013.2,1013.2,17.45,3.19,29.31,1.35,
    harbor,2027-01-06T02:00:00Z,60.1,10,1013.2,1013.2,17.53,3.19,29.36,1.35,unusual_temperature
    harbor,2027-01-06T03:00:00Z,-90.0,80,1013.2,1013.2,-91.21,0.51,-90.00,0.50,
    harbor,2027-01-06T04:00:00Z,-90.1,80,1013.2,1013.2,-91.31,0.51,-90.10,0.50,unusual_temperature
    harbor,2027-01-06T05:00:00Z,-99.0,50,1013.2,1013.2,,,-99.00,0.50,unusual_temperature dew_point_below_range
    harbor,2027-01-06T06:00:00Z,68.0,50,1200.0,1200.0,52.98,0.94,54.53,0.82,unusual_temperature unusual_pressure unusual_for_height
    harbor,2027-01-06T07:00:00Z,99.9,999,999.9,,,,,,humidity_out_of_range
    harbor,2027-01-06T08:00:00Z,100.1,50,1013.2,,,,,,temperature_out_of_range
    """
  with_tool(() => {
    expect run_with_stations(short_header + lines) == giving(rows)
  })
}
