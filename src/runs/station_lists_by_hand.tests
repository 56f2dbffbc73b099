// A run with stations is compared with runs that have each setup written into its readings.
import server/scenarios
import ./drawn { Model, SentReading, Stamp, lettered_tolerances }
import ./helpers { Rejection, input_header, output, run, stations_header }

type Height = Int where -500 <= it <= 9000

data SentSetup { stamp: Stamp, height: Height, is_sea_level: Bool, models: [Model; 3] }

fn SentSetup.line(self) -> Text {
  kind = if @is_sea_level { "sea_level" } else { "station" }
  "{@stamp.cells()},{@height},{kind},{@models.map(model => model.name).join(",")}\n"
}

// Works out a row as README.md describes it, with none of the program's own code for stations. Its
// values come from a run without the option.
fn row_by_hand(reading: SentReading, setup: SentSetup) -> Text {
  written = reading.pressure()
  factor = (1.0 - F64(setup.height) / 44330.0).pow(5.255)
  (at_station, at_sea_level) = if setup.is_sea_level {
    (written * factor, written)
  } else {
    (written, written / factor)
  }

  models = List.filled_by(3, i => (reading.models[i] else setup.models[i]).name).join(",")
  plain =
    run("{input_header}{reading.observed(at_station)},{models}", tolerances: lettered_tolerances)
  cells = plain.stdout.lines()[1].split(',').list()

  var flags = cells[9].words().list(), shown = ""
  if not cells[9].contains("_out_of_range") {
    shown = if setup.is_sea_level { at_station.to_fixed(2) } else { "{written}" }
    if at_sea_level < 870.0 or at_sea_level > 1090.0 {
      flags.insert(flags.count(flag => flag.starts_with("unusual_")), "unusual_for_height")
    }
  }

  "{reading.observed(written)},{shown},{cells[5..9].join(",")},{flags.join(" ")}\n"
}

test "a reading gets what it would if its setup had been written in by hand" (
  drawn_setups: List<SentSetup>,
  readings: List<SentReading>,
) with scenarios {
  setups = Map.of(drawn_setups, setup => ((setup.stamp.station, setup.stamp.hour), setup)).values()
  var input = copy input_header, rows = "", rejections = List<Rejection>()
  for index, reading in readings {
    models = reading.models.map(model => model?.name else "").join(",")
    input += "{reading.observed(reading.pressure())},{models}\n"

    own = setups.filter(setup => setup.stamp.station == reading.stamp.station)
    begun = own.filter(setup => setup.stamp.hour <= reading.stamp.hour)
    if begun.max_by(setup => setup.stamp.hour) is some(setup) {
      rows += row_by_hand(reading, setup)
    } else if own.is_empty() {
      rejections.push((index + 2, `"station" isn't in the stations`))
    } else {
      rejections.push((index + 2, `"time" is before the station's first setup`))
    }
  }

  for order in [setups, setups.reversed()] {
    stations = stations_header + order.map(setup => setup.line()).join("")
    expect run(input, tolerances: lettered_tolerances, stations: stations)
      == output(rows, rejections, has_stations: true)
  }
}
