// Splits a line of CSV into its cells. A record is always one line, so a stray quote can't swallow
// the lines after it.
import csv
import system { no_limit }
import ./faults { Fault }

// These three say how a line reads by RFC 4180, in the words of the csv package's own claims.
spec fn content_of(line: Str) -> [u8] {
  csv.skip_to_record(csv.without_bom(line.bytes, true), false)
}

pub spec fn is_csv(line: Str) -> Bool {
  content_of(line).is_empty() or csv.is_record(content_of(line), ',', no_limit)
}

pub spec fn cells_in(line: Str) -> List<List<u8>> {
  if content_of(line).is_empty() { [] } else { csv.cells_of(content_of(line), ',') }
}

// True if these are the line's cells, without the spaces around them.
pub spec fn are_cells_of(cells: [Text], line: Str) -> Bool {
  cells.size == cells_in(line).size
    and every i in 0..cells.size { cells[i] == cells_in(line)[i].trim() }
}

// What a fault calls the column at this position.
pub fn column_name(names: [Text], position: Size) -> Text {
  if names.get(position) is some(name) and not name.is_blank() { return name }
  "column {position + 1}"
}

// `names` are the columns' names, for blaming a cell that can't be read.
pub fn split(line: Str, names: [Text]) -> List<Text> {
  claim succeeds == is_csv(line)
  claim if succeeds { are_cells_of(result, line) }

  var reader = csv.reader(line, ',')
  _ = reader.next() catch e {
    // The row ends with the cell that couldn't be read.
    fail Fault { field: column_name(names, reader.row.size - 1), problem: :bad_csv(e.kind) }
  }

  reader.row.map(cell => copy cell.trim())
}
