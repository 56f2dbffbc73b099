// Readings and sensors for the tests that draw theirs.
import time { Timestamp }

pub type Model = a | b | c

pub const lettered_tolerances = """
  model,quantity,tolerance,relative_to
  a,temperature,0.2,water
  b,temperature,0.5,
  c,temperature,1,
  a,humidity,1,
  b,humidity,3,water
  c,humidity,5,ice
  a,pressure,1,
  b,pressure,100,ice
  c,pressure,300,water
  """

pub type StationNumber = Int where 0 <= it <= 2
pub type Hour = Int where 0 <= it <= 6
pub type Offset = Int where -1439 <= it <= 1439
pub type Temperature = Int where -105 <= it <= 60
pub type Humidity = Int where 0 <= it <= 105
pub type PressureTenths = Int where 0 <= it <= 12_000

// There are few stations and hours, so that readings often tie with setups.
pub data Stamp { station: StationNumber, hour: Hour, offset: Offset }

pub fn Stamp.cells(self) -> Text {
  time = Timestamp.of(Moment.from_seconds(1_798_761_600 + 3600 * @hour))
  "s{@station},{time.format_with_offset(@offset)}"
}

pub data SentReading {
  stamp: Stamp,
  temperature: Temperature,
  humidity: Humidity,
  pressure_tenths: PressureTenths,
  models: [Model?; 3],
}

pub fn SentReading.pressure(self) -> F64 { F64(@pressure_tenths) / 10.0 }

pub fn SentReading.observed(self, pressure: F64) -> Text {
  "{@stamp.cells()},{@temperature},{@humidity},{pressure}"
}
