// How each station has been set up over time: its height, its kind of pressure and its sensors.
import sorted { SortedMap }
import ./faults { BadLine, Fault }
import ./fields { Record }
import ./headers { Columns, Header }
import ./instants { Instant, instant_in, read_instant }
import ./psychrometry { Air }
import ./spelling { key_of }
import ./tolerances { Rating, Tolerances }

const columns = Columns {
  required: [
    "station", "from", "height_m", "pressure_kind", "temperature_sensor", "humidity_sensor",
    "pressure_sensor",
  ],
}

// Whether a logger writes the pressure that it measured, or reduces it to sea level first.
pub type PressureKind = station | sea_level

pub data Setup {
  height: F64,  // In meters.
  pressure_kind: PressureKind,
  ratings: Air<Rating>,
}

// The pressure at this height as a share of that at sea level, in a standard atmosphere.
fn share_of_sea_level_pressure(height: F64) -> F64 { (1.0 - height / 44330.0).pow(5.255) }

pub fn Setup.station_pressure(self, written: F64) -> F64 {
  match @pressure_kind {
    :station => written
    :sea_level => written * share_of_sea_level_pressure(@height)
  }
}

pub fn Setup.sea_level_pressure(self, written: F64) -> F64 {
  match @pressure_kind {
    :station => written / share_of_sea_level_pressure(@height)
    :sea_level => written
  }
}

fn Setup.parse(record: Record, tolerances: Tolerances) -> Setup {
  // A setup has just what its line says.
  claim if succeeds {
    identical(record.cell("height_m").to_float(), some(result.height))
      and -500.0 <= result.height <= 9000.0
      and record.cell("pressure_kind") == result.pressure_kind.name
      and identical(
        tolerances.get(record.cell("temperature_sensor"), :temperature),
        some(result.ratings.temperature),
      )
      and identical(
        tolerances.get(record.cell("humidity_sensor"), :humidity),
        some(result.ratings.humidity),
      )
      and identical(
        tolerances.get(record.cell("pressure_sensor"), :pressure),
        some(result.ratings.pressure),
      )
  }

  height = record.number("height_m")
  if not (-500.0 <= height <= 9000.0) { fail Fault { field: "height_m", problem: :not_a_height } }

  word = record.text("pressure_kind")
  pressure_kind = PressureKind.from_name(word)
    else fail Fault { field: "pressure_kind", problem: :not_a_pressure_kind(word) }
  ratings = Air {
    temperature: tolerances.of_sensor(record, "temperature_sensor", :temperature),
    humidity: tolerances.of_sensor(record, "humidity_sensor", :humidity),
    pressure: tolerances.of_sensor(record, "pressure_sensor", :pressure),
  }

  Setup { height, pressure_kind, ratings }
}

pub type Stations {
  by_name: Map<Text, SortedMap<Instant, Setup>>,  // Each one's setups, by the time that they start.
  name_keys: Set<Text>,                           // This finds an alike name without a search.
}
  claim every _, history in @by_name { history.is_valid() and history.size > 0 }
  claim every name, _ in @by_name { @name_keys.has(key_of(name)) }
  claim every key in @name_keys {
    any name, _ in @by_name { key_of(name) == key }
  }

  // No station has two spellings, which would split its setups between them.
  claim every a, _ in @by_name {
    every b, _ in @by_name { a == b or key_of(a) != key_of(b) }
  }

// The station's setup that starts at just this time.
spec fn Stations.starting(self, station: Str, start: Instant) -> Setup? {
  (try @by_name.get(station)).get(start)
}

pub fn Stations.has(self, station: Str) -> Bool {
  claim result == any start: Instant { @starting(station, start) is not none }

  prove if @by_name.get(station) is some(history) {
    history.first() is some(entry) and @starting(station, entry.key) is not none
  }

  @by_name.has(station)
}

// The station's latest setup that isn't after this time.
pub fn Stations.setup_at(self, station: Str, time: Instant) -> Setup? {
  claim if result is none {
    every start: Instant { time < start or @starting(station, start) is none }
  } else {
    any start: Instant {
      start <= time and identical(result, @starting(station, start)) and every later: Instant {
        not (start < later <= time) or @starting(station, later) is none
      }
    }
  }

  history = try @by_name.get(station)
  latest = try history.iter().at_most(time).descending().first()
  latest.value
}

fn Stations.add(edit self, record: Record, tolerances: Tolerances) {
  // A line is blamed for its spelling exactly when an earlier one has another.
  spec written = record.cell("station")
  claim (fails Fault(fault) and fault.problem is :station_spelled_two_ways)
    == any name, _ in (old @by_name) { name != written and key_of(name) == key_of(written) }

  // It adds this line's setup, and replaces none.
  claim if succeeds {
    every name: Text, from: Instant {
      if name == written and instant_in(record.cell("from")) == some(from) {
        (old self).starting(name, from) is none
          and Setup.parse(record, tolerances) returns added
          and identical(@starting(name, from), some(added))
      } else {
        identical(@starting(name, from), (old self).starting(name, from))
      }
    }
  }

  // The spelling is checked before the text. A tab is both a space and a control character, and a
  // name that has one in place of an earlier line's underscore is blamed for its spelling.
  key = key_of(record.cell("station"))
  if @name_keys.has(key) and not @by_name.has(record.cell("station")) {
    fail Fault { field: "station", problem: :station_spelled_two_ways }
  }

  station = record.text("station")
  start = read_instant(record, "from")
  if @by_name.get(station) is some(history) and history.has(start) {
    fail Fault { field: "from", problem: :second_setup_at_instant }
  }

  setup = Setup.parse(record, tolerances)
  _ = @by_name.get_or_insert(station, SortedMap.new()).put(start, setup)
  @name_keys.put(key)
}

// The setup that a line gives this station from this time, if it gives one.
spec fn stated(
  line: Str,
  header: Header,
  tolerances: Tolerances,
  station: Str,
  start: Instant,
) -> Setup? {
  if not line.is_blank()
      and Record.parse(line, header) returns record
      and record.cell("station") == station
      and instant_in(record.cell("from")) == some(start)
      and Setup.parse(record, tolerances) returns setup {
    setup
  } else {
    none
  }
}

// Each setup on the lines after the header is kept as it was written, and there are no others.
// This says nothing of the lines' order, so that has no say in which setup is in force.
spec fn holds_just(
  stations: Stations,
  header: Header,
  tolerances: Tolerances,
  lines: [Str],
) -> Bool {
  every station: Text, start: Instant {
    kept = stations.starting(station, start)
    (every i in 1..lines.size {
      setup = stated(lines[i], header, tolerances, station, start)
      setup is none or identical(setup, kept)
    })
      and (kept is none or any i in 1..lines.size {
        stated(lines[i], header, tolerances, station, start) is not none
      })
  }
}

// One bad line fails the whole file, since without it a reading could take an earlier setup.
pub fn Stations.parse(text: Str, tolerances: Tolerances) -> Stations {
  claim if succeeds {
    Header.of_file(text.lines(), columns) returns header
      and holds_just(result, header, tolerances, text.lines())
  }

  lines = text.lines()
  header = Header.of_file(lines, columns)
  var stations = Stations { by_name: Map(), name_keys: Set() }
  for index, line in lines {
    invariant holds_just(stations, header, tolerances, lines[..index])

    if index == 0 or line.is_blank() { continue }
    stations.add(Record.parse(line, header), tolerances) catch fault {
      fail BadLine { number: index + 1, fault }
    }
  }

  stations
}

// A reading never takes another station's setup, one from its future, or one that was replaced.
pub proof fn only_the_latest_setup_is_taken(
  stations: Stations,
  header: Header,
  tolerances: Tolerances,
  lines: [Str],
  station: Text,
  time: Instant,
) {
  require holds_just(stations, header, tolerances, lines)

  claim if stations.setup_at(station, time) is some(setup) {
    any start: Instant {
      start <= time
        and (any i in 1..lines.size {
          identical(stated(lines[i], header, tolerances, station, start), some(setup))
        })
        and every later: Instant {
          not (start < later <= time) or every i in 1..lines.size {
            stated(lines[i], header, tolerances, station, later) is none
          }
        }
    }
  } else {
    every start: Instant {
      time < start
        or every i in 1..lines.size { stated(lines[i], header, tolerances, station, start) is none }
    }
  }
}
