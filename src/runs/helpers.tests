// The tests in this folder run the real main on a simulated machine, with a file for each feature.
// They all run it by `run`, and say what it should give by `output` or `refusal`.
import server/scenarios { CommandResult, run_command }
import ../main

// The input is standard input, and the tolerances and any stations are in files of those names.
// The options name those files, unless there are `arguments`.
pub fn run(
  input: [u8] = [],
  tolerances: Str = usual_tolerances,
  stations: Str? = none,
  arguments: Str? = none,
  other_files: [(Str, Str)] = [],
) -> CommandResult {
  var files = other_files.map(((name, text)) => (name, text.bytes))
  files.push(("tolerances", tolerances.bytes))
  var options = "--tolerances tolerances"
  if stations is some(text) {
    files.push(("stations", text.bytes))
    options += " --stations stations"
  }

  var result = CommandResult {}
  scenarios.run(main.main, autostart: false, files: files, () => {
    result = run_command(arguments else options, input: input)
  })

  result
}

// A line's number, and the reason that's given.
pub type Rejection = (Int, Text)

// What a run gives if it prints these rows, one on each line, and rejects these lines.
pub fn output(
  rows: Str,
  rejections: [Rejection] = [],
  has_stations: Bool = false,
) -> CommandResult {
  header = if has_stations { wide_output_header } else { output_header }
  messages = rejections.map(((number, reason)) => "psychro: rejected line {number}: {reason}\n")
  CommandResult {
    exit_code: if rejections.is_empty() { 0 } else { 1 },
    stdout: header + rows.lines().map(row => "{row}\n").join(""),
    stderr: messages.join(""),
  }
}

// What a run gives if a whole file can't be used.
pub fn refusal(reason: Str) -> CommandResult {
  CommandResult { exit_code: 2, stderr: "psychro: can't use the {reason}\n" }
}

const output_header = "station,time,temperature_c,humidity_pct,pressure_hpa,dew_point_c,dew_point_uncertainty_c,wet_bulb_c,wet_bulb_uncertainty_c,flags\n"
const wide_output_header = "station,time,temperature_c,humidity_pct,pressure_hpa,station_pressure_hpa,dew_point_c,dew_point_uncertainty_c,wet_bulb_c,wet_bulb_uncertainty_c,flags\n"

pub const usual_tolerances = """
  model,quantity,tolerance
  T,temperature,0.5
  H,humidity,3
  P,pressure,1
  DHT22,temperature,0.5
  DHT22,humidity,2
  BME280,temperature,1.0
  BME280,humidity,3
  BME280,pressure,1.0
  BMP180,pressure,2.5
  """

pub const water_tolerances = """
  model,quantity,tolerance,relative_to
  DHT22,temperature,0.5,
  DHT22,humidity,2,
  SHT31,temperature,0.3,
  SHT31,humidity,2,water
  BME280,humidity,3,ice
  BMP180,pressure,2.5,
  """

pub const input_header = "station,time,temperature_c,humidity_pct,pressure_hpa,temperature_sensor,humidity_sensor,pressure_sensor\n"

pub const noon = "2027-01-06T12:00:00Z"
pub const mild_line = "hill,{noon},20,50,1013.25,T,H,P\n"
pub const mild_row = "hill,{noon},20,50,1013.25,9.27,1.00,13.84,0.58,\n"

// With a list of stations, the readings needn't name their sensors.
pub const short_header = "station,time,temperature_c,humidity_pct,pressure_hpa\n"

pub const stations_header =
  "station,from,height_m,pressure_kind,temperature_sensor,humidity_sensor,pressure_sensor\n"

pub const usual_stations = stations_header + """
  harbor,2026-01-01T00:00:00Z,4,station,DHT22,DHT22,BMP180
  mesa,2026-06-01T00:00:00Z,1500,sea_level,DHT22,DHT22,BMP180
  ridge,2026-03-15T00:00:00Z,1480,station,BME280,BME280,BME280

  """
