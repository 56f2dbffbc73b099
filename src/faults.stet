// What can be wrong with a line of any of the three files, and the message for it.
import csv

pub type Problem =
  | missing
  | cut_short
  | extra_cells
  | bad_csv(csv.ErrorKind)
  | garbled
  | not_a_number(Text)
  | not_a_time(Text)
  | unknown_model(Text)
  | not_a_quantity(Text)
  | not_ice_or_water(Text)
  | not_a_height
  | not_a_pressure_kind(Text)
  | negative
  | second_tolerance_for_sensor
  | second_setup_at_instant
  | station_spelled_two_ways
  | unknown_station
  | before_first_setup
  | not_in_header
  | twice_in_header
  | misspelled_optional_column

// Why a line can't be used.
pub data Fault { field: Text, problem: Problem }

pub Fault is Shown {
  fn text(self) -> LogLine {
    claim result.text().starts_with(quoted_line(@field).text())

    match @problem {
      :missing => "{@field} is missing"
      :cut_short => "{@field} is missing, as the line has fewer cells than the header"
      :extra_cells => "{@field} should be last, but the line has more cells than the header"
      :bad_csv(kind) => "{@field} can't be read, as {kind.message()}"
      :garbled => "{@field} has a control character, or isn't UTF-8"
      :not_a_number(cell) => "{@field} isn't a number: {cell}"
      :not_a_time(cell) => "{@field} isn't written like 2027-01-06T14:00:00Z: {cell}"
      :unknown_model(cell) => "{@field} has no tolerance listed for its quantity: {cell}"
      :not_a_quantity(cell) => "{@field} isn't temperature, humidity or pressure: {cell}"
      :not_ice_or_water(cell) => "{@field} isn't ice or water: {cell}"
      :not_a_height => "{@field} is outside -500 to 9,000"
      :not_a_pressure_kind(cell) => "{@field} isn't station or sea_level: {cell}"
      :negative => "{@field} is negative"
      :second_tolerance_for_sensor => "{@field} already has a tolerance for this quantity"
      :second_setup_at_instant => "{@field} is the time of another setup for this station"
      :station_spelled_two_ways => "{@field} is spelled another way on an earlier line"
      :unknown_station => "{@field} isn't in the stations"
      :before_first_setup => "{@field} is before the station's first setup"
      :not_in_header => "{@field} isn't in the header"
      :twice_in_header => "{@field} is in the header twice"
      :misspelled_optional_column => "{@field} is misspelled in the header"
    }
  }
}

// Lines count from 1, which is the header.
pub data BadLine { number: Int, fault: Fault }

pub BadLine is Shown {
  fn text(self) -> LogLine { "line {@number}: {@fault}" }
}
