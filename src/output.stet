// Writes the header and the rows as CSV.
import csv
import ./readings { Observed }
import ./rows { Derived, Row }

const derived_columns: [Str] = [
  "dew_point_c", "dew_point_uncertainty_c", "wet_bulb_c", "wet_bulb_uncertainty_c", "flags",
]

const plain_columns: List<Str> = readings.observed_columns + derived_columns

const station_columns: List<Str> =
  readings.observed_columns + ["station_pressure_hpa"] + derived_columns

fn columns(has_stations: Bool) -> [Str] {
  if has_stations { station_columns } else { plain_columns }
}

pub fn header(has_stations: Bool) -> Text {
  // The printed header has the names that `shows` goes by, in the same order.
  claim result == columns(has_stations).join(",")

  columns(has_stations).join(",")
}

// What a CSV reader finds under this column's name. It's none unless the line is a single record
// with a cell for each column.
spec fn cell_under(column: Str, line: Str, names: [Str]) -> List<u8>? {
  [cells] = csv.table_of(line.bytes + ['\n'], ',') else return none
  if cells.size == names.size { cells.get(try names.find(column)) } else { none }
}

spec fn value_text(derived: Derived?) -> [u8] {
  if derived is some(shown) { shown.value.text().bytes } else { [] }
}

spec fn uncertainty_text(derived: Derived?) -> [u8] {
  if derived?.uncertainty is some(uncertainty) { uncertainty.to_fixed(2).bytes } else { [] }
}

// True if the line has each part of the row under its own column.
pub spec fn shows(line: Str, row: Row, has_stations: Bool) -> Bool {
  names = columns(has_stations)
  cell_under("station", line, names) == some(row.observed.station.bytes)
    and cell_under("time", line, names) == some(row.observed.time.bytes)
    and cell_under("temperature_c", line, names) == some(row.observed.temperature.bytes)
    and cell_under("humidity_pct", line, names) == some(row.observed.humidity.bytes)
    and cell_under("pressure_hpa", line, names) == some(row.observed.pressure.bytes)
    and match row.station_pressure {
      some(cell) => cell_under("station_pressure_hpa", line, names) == some(cell.bytes)
      none => not has_stations
    }
    and cell_under("dew_point_c", line, names) == some(value_text(row.dew_point))
    and cell_under("dew_point_uncertainty_c", line, names) == some(uncertainty_text(row.dew_point))
    and cell_under("wet_bulb_c", line, names) == some(value_text(row.wet_bulb))
    and cell_under("wet_bulb_uncertainty_c", line, names) == some(uncertainty_text(row.wet_bulb))
    and cell_under("flags", line, names) == some(row.flags.map(flag => flag.name.bytes).join(" "))
}

fn cells_of(derived: Derived?) -> List<Text> {
  Derived { value, uncertainty } = derived else return ["", ""]
  [value.text(), uncertainty?.to_fixed(2) else ""]
}

// A line of CSV, without its line ending.
pub fn line_of(row: Row) -> Text {
  claim shows(result, row, row.station_pressure is not none)

  flags = row.flags.map(flag => flag.name).join(" ")
  Observed { station, time, temperature, humidity, pressure } = row.observed
  observed: List<Text> = [station, time, temperature, humidity, pressure]
  var cells = observed + cells_of(row.dew_point) + cells_of(row.wet_bulb) + [flags]
  if row.station_pressure is some(cell) { cells.insert(observed.size, cell) }
  var text = ""
  csv.add_exact_row(edit text, cells, ',', line_ending: :lf)
  proof csv.row_round_trip(cells, ',', "\n", [], false)
  proof csv.table_splits_at_first_record(cells, text.bytes, ',')
  text.trim_suffix("\n")
}
