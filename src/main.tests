// These tests run the real main on a simulated machine.
import server/scenarios { CommandResult, run_command, start_command, write_file }

const tolerance_file = """
  model,quantity,tolerance
  T,temperature,0.5
  H,humidity,3
  P,pressure,1
  """

const input_header = "station,time,temperature_c,humidity_pct,pressure_hpa,temperature_sensor,humidity_sensor,pressure_sensor\n"
const output_header = "station,time,temperature_c,humidity_pct,pressure_hpa,dew_point_c,dew_point_uncertainty_c,wet_bulb_c,wet_bulb_uncertainty_c,flags\n"

const noon = "2027-01-06T12:00:00Z"
const mild_line = "hill,{noon},20,50,1013.25,T,H,P\n"
const mild_row = "hill,{noon},20,50,1013.25,9.27,1.00,13.84,0.58,\n"

fn with_tool(scene: fn()) {
  files = [("sensors", tolerance_file), ("day", "{input_header}{mild_line}")]
  scenarios.run(main, autostart: false, files: files.map(x => (x.0, x.1.bytes)), scene)
}

test "the readings come from a file or from standard input" with scenarios {
  expected = CommandResult { stdout: "{output_header}{mild_row}" }
  with_tool(() => {
    expect run_command("--tolerances sensors day") == expected
    expect run_command("-t sensors", input: "{input_header}{mild_line}") == expected
    expect run_command("-t sensors -", input: "{input_header}{mild_line}") == expected
    expect run_command("-t sensors", input: input_header) == CommandResult { stdout: output_header }
  })
}

test "a bad line is named, and the lines around it are kept" with scenarios {
  input = "{input_header}{mild_line}\nhill,{noon},20,,1013.25,T,H,P\n{mild_line}"
  with_tool(() => {
    expect run_command("-t sensors", input: input) == CommandResult {
      exit_code: 1,
      stdout: "{output_header}{mild_row}{mild_row}",
      stderr: "psychro: rejected line 4: \"humidity_pct\" is missing\n",
    }
  })
}

fn refusal(reason: Str) -> CommandResult {
  CommandResult { exit_code: 2, stderr: "psychro: can't use the {reason}\n" }
}

test "a file that can't be used gives no rows" with scenarios {
  with_tool(() => {
    expect run_command("-t x day") == refusal(`tolerances: "x": no such file or folder`)
    expect run_command("-t sensors x") == refusal(`readings: "x": no such file or folder`)
    expect run_command("-t day day") == refusal(`tolerances: line 1: "model" isn't in the header`)
    expect run_command("-t sensors", input: each("", mild_line))
      == refusal(`readings: line 1: "station" isn't in the header`)
    expect run_command("day").exit_code == 2
  })
}

test "a reader that goes away ends the tool with 141" with scenarios {
  with_tool(() => {
    process = start_command("-t sensors day")
    process.close_output()
    expect process.wait_for_exit(1m) == 141
  })
}
