// Writes the header and the rows as CSV.
import csv
import ./rows { Derived, Row }

// In the order that they're printed.
type Column =
  | station
  | time
  | temperature_c
  | humidity_pct
  | pressure_hpa
  | station_pressure_hpa
  | dew_point_c
  | dew_point_uncertainty_c
  | wet_bulb_c
  | wet_bulb_uncertainty_c
  | flags

const columns_with_stations: List<Column> = copy Column.all
const columns_without_stations = Column.all.filter(column => column is not :station_pressure_hpa)

fn columns(has_stations: Bool) -> [Column] {
  if has_stations { columns_with_stations } else { columns_without_stations }
}

fn column_names(has_stations: Bool) -> List<Str> {
  columns(has_stations).map(column => column.name)
}

pub fn header(has_stations: Bool) -> Text {
  // The printed header has the names that `shows` goes by, in the same order.
  claim result == column_names(has_stations).join(",")

  column_names(has_stations).join(",")
}

// What a CSV reader finds under this column's name. It's none unless the line is a single record
// with a cell for each column.
spec fn cell_under(column: Str, line: Str, names: [Str]) -> List<u8>? {
  [cells] = csv.table_of(line.bytes + ['\n'], ',') else return none
  if cells.size == names.size { cells.get(try names.find(column)) } else { none }
}

spec fn value_text(derived: Derived?) -> [u8] {
  if derived is some(shown) { shown.value.text().bytes } else { [] }
}

spec fn uncertainty_text(derived: Derived?) -> [u8] {
  if derived?.uncertainty is some(uncertainty) { uncertainty.to_fixed(2).bytes } else { [] }
}

// True if the line has each part of the row under its own column.
pub spec fn shows(line: Str, row: Row, has_stations: Bool) -> Bool {
  names = column_names(has_stations)
  cell_under("station", line, names) == some(row.observed.station.bytes)
    and cell_under("time", line, names) == some(row.observed.time.bytes)
    and cell_under("temperature_c", line, names) == some(row.observed.temperature.bytes)
    and cell_under("humidity_pct", line, names) == some(row.observed.humidity.bytes)
    and cell_under("pressure_hpa", line, names) == some(row.observed.pressure.bytes)
    and match row.station_pressure {
      some(cell) => cell_under("station_pressure_hpa", line, names) == some(cell.bytes)
      none => not has_stations
    }
    and cell_under("dew_point_c", line, names) == some(value_text(row.dew_point))
    and cell_under("dew_point_uncertainty_c", line, names) == some(uncertainty_text(row.dew_point))
    and cell_under("wet_bulb_c", line, names) == some(value_text(row.wet_bulb))
    and cell_under("wet_bulb_uncertainty_c", line, names) == some(uncertainty_text(row.wet_bulb))
    and cell_under("flags", line, names) == some(row.flags.map(flag => flag.name.bytes).join(" "))
}

fn cell_of(row: Row, column: Column) -> Text {
  proved require column is not :station_pressure_hpa or row.station_pressure is not none

  match column {
    :station => row.observed.station
    :time => row.observed.time
    :temperature_c => row.observed.temperature
    :humidity_pct => row.observed.humidity
    :pressure_hpa => row.observed.pressure
    :station_pressure_hpa => row.station_pressure else panic("the row has this column")
    :dew_point_c => row.dew_point?.value.text() else ""
    :dew_point_uncertainty_c => row.dew_point?.uncertainty?.to_fixed(2) else ""
    :wet_bulb_c => row.wet_bulb?.value.text() else ""
    :wet_bulb_uncertainty_c => row.wet_bulb?.uncertainty?.to_fixed(2) else ""
    :flags => row.flags.map(flag => flag.name).join(" ")
  }
}

// A line of CSV, without its line ending.
pub fn line_of(row: Row) -> Text {
  claim shows(result, row, row.station_pressure is not none)

  cells = columns(row.station_pressure is not none).map(column => cell_of(row, column))
  var text = ""
  csv.add_exact_row(edit text, cells, ',', line_ending: :lf)
  proof csv.row_round_trip(cells, ',', "\n", [], false)
  proof csv.table_splits_at_first_record(cells, text.bytes, ',')
  text.trim_suffix("\n")
}
