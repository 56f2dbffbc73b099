// The command itself: its options, its files and its streams. Each feature's tests are in runs/.
import server/scenarios { start_command }
import ./runs/helpers {
  input_header, mild_line, mild_row, noon, output, refusal, run, short_header, stations_header,
  usual_stations, usual_tolerances,
}

const day = "{input_header}{mild_line}"

test "the readings come from a file or from standard input" with scenarios {
  expect run(arguments: "--tolerances tolerances day", other_files: [("day", day)])
    == output(mild_row)
  expect run(day, arguments: "-t tolerances") == output(mild_row)
  expect run(day, arguments: "-t tolerances -") == output(mild_row)
  expect run(input_header) == output("")
}

test "a file that can't be used gives no rows" with scenarios {
  files: [(Str, Str)] = [("day", day)]
  expect run(arguments: "-t x day", other_files: files)
    == refusal(`tolerances: "x": no such file or folder`)
  expect run(arguments: "-t tolerances x") == refusal(`readings: "x": no such file or folder`)
  expect run(arguments: "-t day day", other_files: files)
    == refusal(`tolerances: line 1: "model" isn't in the header`)
  expect run(each("", mild_line)) == refusal(`readings: line 1: "station" isn't in the header`)
  expect run(arguments: "day", other_files: files).exit_code == 2
}

test "an option that's given twice is refused, in any form" with scenarios {
  (arguments, option) = each(
    ("-t tolerances -s changes --stations stations", "--stations"),
    ("-s changes -t tolerances -s stations", "--stations"),
    ("-t tolerances --stations=stations -sstations", "--stations"),
    ("-t tolerances -t tolerances -s stations", "--tolerances"),
    ("-t tolerances --tolerances=tolerances", "--tolerances"),
    ("--tolerances missing -s stations --tolerances tolerances", "--tolerances"),
    ("--tolerances=tolerances -s stations - -ttolerances", "--tolerances"),
  )
  changes = "{stations_header}mesa,2026-12-01T00:00:00Z,1500,station,DHT22,DHT22,BMP180\n"
  result = run(
    "{short_header}mesa,{noon},30.0,15,900.0\n",
    stations: usual_stations,
    arguments: arguments,
    other_files: [("changes", changes)],
  )
  expect result.exit_code == 2 and result.stdout.is_empty()
  expect result.stderr.starts_with("psychro: {option} was given twice")
}

// This can't use `run`, which waits for the program to end.
test "a reader that goes away ends the tool with 141" with scenarios {
  files = [("tolerances", usual_tolerances.bytes), ("day", day.bytes)]
  scenarios.run(main, autostart: false, files: files, () => {
    process = start_command("-t tolerances day")
    process.close_output()
    expect process.wait_for_exit(1m) == 141
  })
}
