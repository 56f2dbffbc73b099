// These tests run the real main on a simulated machine.
import server/scenarios { CommandResult, run_command, start_command, write_file }

const tolerance_file = """
  model,quantity,tolerance
  T,temperature,0.5
  H,humidity,3
  P,pressure,1
  """

const input_header = "station,time,temperature_c,humidity_pct,pressure_hpa,temperature_sensor,humidity_sensor,pressure_sensor\n"
const output_header = "station,time,temperature_c,humidity_pct,pressure_hpa,dew_point_c,dew_point_uncertainty_c,wet_bulb_c,wet_bulb_uncertainty_c,flags\n"

const noon = "2027-01-06T12:00:00Z"
const mild_line = "hill,{noon},20,50,1013.25,T,H,P\n"
const mild_row = "hill,{noon},20,50,1013.25,9.27,1.00,13.84,0.58,\n"

fn with_tool(scene: fn()) {
  files = [("sensors", tolerance_file), ("day", "{input_header}{mild_line}")]
  scenarios.run(main, autostart: false, files: files.map(x => (x.0, x.1.bytes)), scene)
}

test "the readings come from a file or from standard input" with scenarios {
  expected = CommandResult { stdout: "{output_header}{mild_row}" }
  with_tool(() => {
    expect run_command("--tolerances sensors day") == expected
    expect run_command("-t sensors", input: "{input_header}{mild_line}") == expected
    expect run_command("-t sensors -", input: "{input_header}{mild_line}") == expected
    expect run_command("-t sensors", input: input_header) == CommandResult { stdout: output_header }
  })
}

fn refusal(reason: Str) -> CommandResult {
  CommandResult { exit_code: 2, stderr: "psychro: can't use the {reason}\n" }
}

test "a file that can't be used gives no rows" with scenarios {
  with_tool(() => {
    expect run_command("-t x day") == refusal(`tolerances: "x": no such file or folder`)
    expect run_command("-t sensors x") == refusal(`readings: "x": no such file or folder`)
    expect run_command("-t day day") == refusal(`tolerances: line 1: "model" isn't in the header`)
    expect run_command("-t sensors", input: each("", mild_line))
      == refusal(`readings: line 1: "station" isn't in the header`)
    expect run_command("day").exit_code == 2
  })
}

test "a reader that goes away ends the tool with 141" with scenarios {
  with_tool(() => {
    process = start_command("-t sensors day")
    process.close_output()
    expect process.wait_for_exit(1m) == 141
  })
}

type Model = a | b | c
type Tenths = Int where 0 <= it <= 100

fn tolerance_at(tenths: [Tenths; 9], model: Model, position: Size) -> F64 {
  F64(tenths[3 * Int(model) + position]) / 10.0
}

// How far mild air's values move for each unit of temperature, humidity and pressure. These were
// worked out by nudging each input and solving again by halving, in a separate program.
const dew_point_slopes = [0.919173, 0.296745, 0.0]
const wet_bulb_slopes = [0.822913, 0.138004, 0.002404]

test "each row's uncertainties come from the models that its own line names" (
  tenths: [Tenths; 9],
  stations: List<[Model; 3]>,
) with scenarios {
  var sensors = "tolerance,model,quantity\n", input = copy input_header
  for position, quantity in ["temperature", "humidity", "pressure"] {
    for model in Model.all {
      sensors += "{tolerance_at(tenths, model, position)},{model.name},{quantity}\n"
    }
  }

  for models in stations {
    input += "hill,{noon},20,50,1013.25,{models.map(model => model.name).join(",")}\n"
  }

  with_tool(() => {
    write_file("sensors", sensors)
    rows = run_command("-t sensors", input: input).stdout.lines().map(line => copy line)
    expect rows.size == stations.size + 1
    for index, models in stations {
      for (column, slopes) in [(6, dew_point_slopes), (8, wet_bulb_slopes)] {
        effects = List.filled_by(3, i => slopes[i] * tolerance_at(tenths, models[i], i))
        printed = rows[index + 1].split(',').get(column)?.to_float() else panic("that's a number")
        expect printed.is_near(effects.sum(effect => effect * effect).sqrt(), 0.00502)
      }
    }
  })
}

const network_tolerances = """
  model,quantity,tolerance
  DHT22,temperature,0.5
  DHT22,humidity,2
  BME280,temperature,1.0
  BME280,humidity,3
  BME280,pressure,1.0
  BMP180,pressure,2.5
  """

const stations_header =
  "station,from,height_m,pressure_kind,temperature_sensor,humidity_sensor,pressure_sensor\n"

const network_stations = stations_header + """
  harbor,2026-01-01T00:00:00Z,4,station,DHT22,DHT22,BMP180
  mesa,2026-06-01T00:00:00Z,1500,sea_level,DHT22,DHT22,BMP180
  ridge,2026-03-15T00:00:00Z,1480,station,BME280,BME280,BME280

  """

const short_header = "station,time,temperature_c,humidity_pct,pressure_hpa\n"
const wide_output_header = "station,time,temperature_c,humidity_pct,pressure_hpa,station_pressure_hpa,dew_point_c,dew_point_uncertainty_c,wet_bulb_c,wet_bulb_uncertainty_c,flags\n"

fn run_with_stations(input: Str, stations: Str = network_stations) -> CommandResult {
  write_file("sensors", network_tolerances)
  write_file("stations", stations)
  run_command("--tolerances sensors --stations stations", input: input)
}

// What a run with stations gives if it prints these rows, and rejects these lines.
fn giving(rows: Str, rejections: [Str] = []) -> CommandResult {
  CommandResult {
    exit_code: if rejections.is_empty() { 0 } else { 1 },
    stdout: "{wide_output_header}{rows}\n",
    stderr: rejections.map(rejection => "psychro: rejected line {rejection}\n").join(""),
  }
}

const mesa_change = "mesa,2026-12-01T00:00:00Z,1500,station,DHT22,DHT22,BMP180\n"
const mesa_file = "{short_header}mesa,{noon},30.0,15,900.0\n"

test "an option that's given twice is refused, in any form" with scenarios {
  (arguments, option) = each(
    ("-t sensors -s changes --stations stations", "--stations"),
    ("-s changes -t sensors -s stations", "--stations"),
    ("-t sensors --stations=stations -sstations", "--stations"),
    ("-t sensors -t sensors -s stations", "--tolerances"),
    ("--tolerances missing -s stations --tolerances sensors", "--tolerances"),
    ("--tolerances=sensors -s stations - -tsensors", "--tolerances"),
  )
  with_tool(() => {
    write_file("sensors", network_tolerances)
    write_file("stations", network_stations)
    write_file("changes", stations_header + mesa_change)
    result = run_command(arguments, input: mesa_file)
    expect result.exit_code == 2 and result.stdout.is_empty()
    expect result.stderr.starts_with("psychro: {option} was given twice")
  })
}

test "a temperature that's too extreme for weather is flagged, but still used" with scenarios {
  lines = """
    harbor,2027-01-06T00:00:00Z,99.9,99.9,999.9
    harbor,2027-01-06T01:00:00Z,60.0,10,1013.2
    harbor,2027-01-06T02:00:00Z,60.1,10,1013.2
    harbor,2027-01-06T03:00:00Z,-90.0,80,1013.2
    harbor,2027-01-06T04:00:00Z,-90.1,80,1013.2
    harbor,2027-01-06T05:00:00Z,-99.0,50,1013.2
    harbor,2027-01-06T06:00:00Z,68.0,50,1200.0
    harbor,2027-01-06T07:00:00Z,99.9,999,999.9
    harbor,2027-01-06T08:00:00Z,100.1,50,1013.2
    """
  rows = """
    harbor,2027-01-06T00:00:00Z,99.9,99.9,999.9,999.9,99.87,0.75,99.87,0.74,unusual_temperature
    harbor,2027-01-06T01:00:00Z,60.0,10,1013.2,1013.2,17.45,3.19,29.31,1.35,
    harbor,2027-01-06T02:00:00Z,60.1,10,1013.2,1013.2,17.53,3.19,29.36,1.35,unusual_temperature
    harbor,2027-01-06T03:00:00Z,-90.0,80,1013.2,1013.2,-91.21,0.51,-90.00,0.50,
    harbor,2027-01-06T04:00:00Z,-90.1,80,1013.2,1013.2,-91.31,0.51,-90.10,0.50,unusual_temperature
    harbor,2027-01-06T05:00:00Z,-99.0,50,1013.2,1013.2,,,-99.00,0.50,unusual_temperature dew_point_below_range
    harbor,2027-01-06T06:00:00Z,68.0,50,1200.0,1200.0,52.98,0.94,54.53,0.82,unusual_temperature unusual_pressure unusual_for_height
    harbor,2027-01-06T07:00:00Z,99.9,999,999.9,,,,,,humidity_out_of_range
    harbor,2027-01-06T08:00:00Z,100.1,50,1013.2,,,,,,temperature_out_of_range
    """
  with_tool(() => {
    expect run_with_stations(short_header + lines) == giving(rows)
  })
}
