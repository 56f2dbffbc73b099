// How each station has been set up over time: its height, its kind of pressure and its sensors.
import sorted { SortedMap }
import ./fields { BadLine, Fault, Header, Instant, Record }
import ./psychrometry { Air }
import ./tolerances { Tolerances }

const columns: [Str] = [
  "station", "from", "height_m", "pressure_kind", "temperature_sensor", "humidity_sensor",
  "pressure_sensor",
]

// Whether a logger writes the pressure that it measured, or reduces it to sea level first.
pub type PressureKind = station | sea_level

pub data Setup {
  height: F64,  // In meters.
  pressure_kind: PressureKind,
  tolerance: Air<F64>,
}

// The pressure at this height as a share of that at sea level, in a standard atmosphere.
pub fn factor(height: F64) -> F64 { (1.0 - height / 44330.0).pow(5.255) }

pub fn Setup.station_pressure(self, written: F64) -> F64 {
  match @pressure_kind {
    :station => written
    :sea_level => written * factor(@height)
  }
}

pub fn Setup.sea_level_pressure(self, written: F64) -> F64 {
  match @pressure_kind {
    :station => written / factor(@height)
    :sea_level => written
  }
}

fn Setup.parse(record: Record, tolerances: Tolerances) -> Setup {
  height = record.number("height_m")
  if not (-500.0 <= height <= 9000.0) { fail Fault { field: "height_m", problem: :not_a_height } }
  word = record.text("pressure_kind")
  pressure_kind = PressureKind.from_name(word)
    else fail Fault { field: "pressure_kind", problem: :not_a_pressure_kind(word) }
  tolerance = Air {
    temperature: tolerances.of_sensor(record, "temperature_sensor", :temperature),
    humidity: tolerances.of_sensor(record, "humidity_sensor", :humidity),
    pressure: tolerances.of_sensor(record, "pressure_sensor", :pressure),
  }

  Setup { height, pressure_kind, tolerance }
}

// Each station's setups, by the time that they start.
pub type Stations { by_name: Map<Text, SortedMap<Instant, Setup>> }

pub fn Stations.has(self, station: Str) -> Bool { @by_name.has(station) }

// The station's latest setup that isn't after this time.
pub fn Stations.setup_at(self, station: Str, time: Instant) -> Setup? {
  history = try @by_name.get(station)
  latest = try history.iter().at_most(time).descending().first()
  latest.value
}

fn Stations.add(edit self, record: Record, tolerances: Tolerances) {
  station = record.text("station")
  start = record.instant("from")
  if @by_name.get(station) is some(history) and history.has(start) {
    fail Fault { field: "from", problem: :repeated_setup }
  }

  setup = Setup.parse(record, tolerances)
  _ = @by_name.get_or_insert(station, SortedMap.new()).put(start, setup)
}

// One bad line fails the whole file, since without it a reading could take an earlier setup.
pub fn Stations.parse(text: Str, tolerances: Tolerances) -> Stations {
  lines = text.lines()
  header = Header.of_file(lines, columns)
  var stations = Stations { by_name: Map() }
  for index, line in lines {
    if index == 0 or line.is_blank() { continue }
    stations.add(header.record(line), tolerances) catch fault {
      fail BadLine { number: index + 1, fault }
    }
  }

  stations
}
