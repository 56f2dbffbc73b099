import random

const header =
  "station,from,height_m,pressure_kind,temperature_sensor,humidity_sensor,pressure_sensor\n"

const good_cells: List<Str> = ["hill", "2027-01-01T00:00:00Z", "120.5", "sea_level", "T", "H", "P"]

fn parse(text: Str) -> Stations {
  tolerances = "model,quantity,tolerance\nT,temperature,0.5\nH,humidity,3\nP,pressure,1"
  Stations.parse(text, Tolerances.parse(tolerances))
}

fn refusal(text: Str) -> Text {
  _ = parse(text) catch bad_line { return "{bad_line}" }
  "accepted"
}

fn line_with(position: Size, cell: Str) -> Text {
  var cells = copy good_cells
  cells[position] = cell
  "{cells.join(",")}\n"
}

const new_year = 1_798_761_600

test "a setup is in force from its own time, for its own station" {
  stations = parse(header + good_cells.join(","))
  expect stations.setup_at("hill", (each(new_year, 253_402_300_799), 0)) == Setup {
    height: 120.5,
    pressure_kind: :sea_level,
    ratings: Air {
      temperature: Rating { tolerance: 0.5 },
      humidity: Rating { tolerance: 3.0 },
      pressure: Rating { tolerance: 1.0 },
    },
  }

  expect stations.has("hill") and stations.setup_at("hill", (new_year - 1, 999_999_999)) is none
  other = each("Hill", "hil", "hills")
  expect not stations.has(other) and stations.setup_at(other, (new_year, 0)) is none
}

test "a bad line is named, along with its field" {
  expect refusal("") == `line 1: "station" isn't in the header`
  expect refusal(header.replace("\n", ",from")) == `line 1: "from" is in the header twice`
  expect refusal("{header}\n{line_with(2, "")}") == `line 3: "height_m" is missing`
  expect refusal(header + line_with(2, each("-500.01", "9000.01")))
    == `line 2: "height_m" is outside -500 to 9,000`
  expect refusal(header + line_with(3, "Station"))
    == `line 2: "pressure_kind" isn't station or sea_level: Station`
  expect refusal(header + line_with(5, "T"))
    == `line 2: "humidity_sensor" has no tolerance listed for its quantity: T`
  expect refusal(header + header) == `line 2: "from" isn't written like 2027-01-06T14:00:00Z: from`
  expect refusal(header + each("", line_with(2, "-500"), line_with(2, "9000"))) == "accepted"
}

test "of several bad fields, the first is named, wherever their columns are" {
  first = each(0..7)
  spoiled = each("", "\u{fffd}")
  cells = List.filled_by(7, i => if i < first { good_cells[i] } else { spoiled })
  text = "{header.trim().split(',').list().reversed().join(",")}\n{cells.reversed().join(",")}"
  expect refusal(text).starts_with("line 2: \"{header.trim().split(',').list()[first]}\" ")
}

test "a second setup for one station and instant is blamed on its time" {
  first = line_with(1, "2027-01-01T02:00:00+02:00")
  expect refusal(header + first + line_with(2, each("120.5", "9500")))
    == `line 3: "from" is the time of another setup for this station`
  expect refusal(header + first + line_with(0, "mill")) == "accepted"
  expect refusal(header + first + line_with(1, "2027-01-01T00:00:00.000000001Z")) == "accepted"
}

// A SortedMap keeps up to 512 entries in a block, so this takes more than one.
test "a long history gives the right setup at every second, in any order" (seed: u64) {
  var starts = List.filled_by(600, i => 2 * i), rng = random.new(seed), text = copy header
  rng.shuffle(edit starts)
  for start in starts {
    text += "hill,{Moment.from_seconds(new_year + start)},{start},station,T,H,P\n"
  }

  stations = parse(text)
  for second in 0..1200 {
    expect stations.setup_at("hill", (new_year + second, 0))?.height == F64(second - second % 2)
  }
}

test "a second spelling is blamed before anything else in the line's fields" {
  second = each("Old_Mill,,,,,,", "old\tmill,2027-01-02T00:00:00Z,0,station,T,H,P")
  expect refusal(header + line_with(0, "old_mill") + second)
    == `line 3: "station" is spelled another way on an earlier line`
  expect refusal(header + line_with(0, "hill") + line_with(0, " hill "))
    == `line 3: "from" is the time of another setup for this station`
}

// Each row has the ways that one station is written. No two rows are alike.
const spellings: [[Str; 4]; 3] = [
  ["mesa2", "Mesa2", "mesa2\u{a0}", "\u{200b}MESA2"],
  ["mesa 2", "mesa_2", "Mesa\u{a0}2", "\u{3000}mesa\u{200b}2"],
  ["mesa__2", "mesa  2", "mesa_ 2", "MESA _2\u{feff}"],
]

type Station = Int where 0 <= it < 3
type Spelling = Int where 0 <= it < 4

test "a list is refused at the first line that spells a station a second way" (
  lines: List<(Station, Spelling)>,
) {
  var text = copy header, expected = "accepted"
  for index, (station, spelling) in lines {
    start = Moment.from_seconds(new_year + index)
    text += "{spellings[station][spelling]},{start},0,station,T,H,P\n"
    if expected == "accepted" and lines[..index].any(x => x.0 == station and x.1 != spelling) {
      expected = "line {index + 2}: \"station\" is spelled another way on an earlier line"
    }

    expect refusal(text) == expected
  }
}
