// Reads the fields of a CSV line by their names. A record is always one line, so a stray quote
// can't swallow the lines after it.
import csv
import system { no_limit }
import ./faults { BadLine, Fault }
import ./spelling { is_misspelling }

fn column_name(names: [Text], position: Size) -> Text {
  if names.get(position) is some(name) and not name.is_blank() { return name }
  "column {position + 1}"
}

// These three say how a line reads by RFC 4180, in the words of the csv package's own claims.
spec fn content_of(line: Str) -> [u8] {
  csv.skip_to_record(csv.without_bom(line.bytes, true), false)
}

pub spec fn is_csv(line: Str) -> Bool {
  content_of(line).is_empty() or csv.is_record(content_of(line), ',', no_limit)
}

pub spec fn cells_in(line: Str) -> List<List<u8>> {
  if content_of(line).is_empty() { [] } else { csv.cells_of(content_of(line), ',') }
}

// True if these are the line's cells, without the spaces around them.
pub spec fn are_cells_of(cells: [Text], line: Str) -> Bool {
  cells.size == cells_in(line).size
    and every i in 0..cells.size { cells[i] == cells_in(line)[i].trim() }
}

// How many of the line's cells are this name.
pub spec fn times_in(line: Str, name: Str) -> Int {
  cells_in(line).count(cell => cell.trim() == name)
}

// True if one of the line's cells is alike to this name, but isn't it.
spec fn misspells(line: Str, name: Str) -> Bool {
  any written: Text {
    times_in(line, written) > 0 and is_misspelling(written, name)
  }
}

// True if the header has each required column once, and misspells or repeats no optional one.
pub spec fn has_columns(line: Str, required: [Str], optional: [Str]) -> Bool {
  (every field in required { times_in(line, field) == 1 })
    and every field in optional { not misspells(line, field) and times_in(line, field) <= 1 }
}

// True if the fault is about the first required column that this header lacks or repeats, or else
// the first optional one that it misspells or repeats.
pub spec fn is_first_fault(fault: Fault, line: Str, required: [Str], optional: [Str]) -> Bool {
  (any i in 0..required.size {
    fault.field == required[i]
      and (every earlier in 0..i { times_in(line, required[earlier]) == 1 })
      and match fault.problem {
        :not_in_header => times_in(line, required[i]) == 0
        :twice_in_header => times_in(line, required[i]) > 1
        else => false
      }
  })
    or any i in 0..optional.size {
      fault.field == optional[i]
        and has_columns(line, required, optional[..i])
        and match fault.problem {
          :misspelled_optional_column => misspells(line, optional[i])
          :twice_in_header => times_in(line, optional[i]) > 1
          else => false
        }
    }
}

fn split(line: Str, names: [Text]) -> List<Text> {
  claim succeeds == is_csv(line)
  claim if succeeds { are_cells_of(result, line) }

  var reader = csv.reader(line, ',')
  _ = reader.next() catch e {
    // The row ends with the cell that couldn't be read.
    fail Fault { field: column_name(names, reader.row.size - 1), problem: :bad_csv(e.kind) }
  }

  reader.row.map(cell => copy cell.trim())
}

// How many of these names are among the line's cells. A line that isn't CSV has no cells.
pub fn count_names(line: Str, names: [Str]) -> Int {
  claim result == if is_csv(line) { names.count(name => times_in(line, name) > 0) } else { 0 }

  cells = split(line, []) catch _ { return 0 }
  names.count(name => cells.any(cell => cell == name))
}

pub type Header { pub readonly names: List<Text> } where names.size > 0

// The columns may be in any order, and there may be others that aren't alike to an optional one.
pub fn Header.parse(line: Str, required: [Str], optional: [Str] = []) -> Header {
  require required.size > 0

  claim succeeds == (is_csv(line) and has_columns(line, required, optional))
  claim if succeeds { are_cells_of(result.names, line) }
  claim if is_csv(line) and fails Fault(fault) { is_first_fault(fault, line, required, optional) }

  // A column that was meant for an optional one is never ignored.
  claim if succeeds {
    every name in result.names {
      every field in optional { not is_misspelling(name, field) }
    }
  }

  names = split(line, [])
  for field in required {
    match names.count(name => name == field) {
      0 => fail Fault { field, problem: :not_in_header }
      1 => {}
      else => fail Fault { field, problem: :twice_in_header }
    }
  }

  for index, field in optional {
    invariant has_columns(line, required, optional[..index])

    if names.any(name => is_misspelling(name, field)) {
      fail Fault { field, problem: :misspelled_optional_column }
    }

    prove names.count(name => name == field) == times_in(line, field)
    if names.count(name => name == field) > 1 { fail Fault { field, problem: :twice_in_header } }
  }

  Header { names }
}

// The header of a whole file. An empty file has none of the required columns.
pub fn Header.of_file(lines: [Str], required: [Str], optional: [Str] = []) -> Header {
  require required.size > 0

  claim if succeeds { lines.size > 0 and are_cells_of(result.names, lines[0]) }
  claim if succeeds { has_columns(lines[0], required, optional) }

  Header.parse(lines.first() else "", required, optional) catch fault {
    fail BadLine { number: 1, fault }
  }
}

pub type Record { pub readonly names: [Text], pub readonly cells: List<Text> }
  where cells.size == names.size

// A line with too few or too many cells is refused even if it has every required field, since its
// cells may have shifted into the wrong columns.
pub fn Header.record(self, line: Str) -> Record {
  claim succeeds == (is_csv(line) and cells_in(line).size == @names.size)
  claim if succeeds { result.names == @names and are_cells_of(result.cells, line) }
  claim if is_csv(line) and @names.get(cells_in(line).size) is some(first_missing) {
    fails Fault(fault) and (first_missing.is_blank() or fault.field == first_missing)
  }

  cells = split(line, @names)
  if cells.size < @names.size {
    fail Fault { field: column_name(@names, cells.size), problem: :cut_short }
  }

  if cells.size > @names.size {
    fail Fault { field: column_name(@names, @names.size - 1), problem: :extra_cells }
  }

  Record { names: @names, cells }
}

// What's written in a column that the header has.
pub fn Record.cell(self, field: Str) -> Str {
  claim any i in 0..@names.size { @names[i] == field and result == @cells[i] }

  position = @names.find_where(name => name == field) else panic("the header has this column")
  @cells[position]
}

// Whether the line has anything but spaces in an optional column.
pub fn Record.gives(self, field: Str) -> Bool {
  claim result == ((any name in @names { name == field }) and not @cell(field).is_blank())

  @names.any(name => name == field) and not @cell(field).is_blank()
}

// Bytes that weren't UTF-8 became U+FFFD when the file was read.
fn is_garbled(cell: Str) -> Bool {
  cell.chars.any(c => c == '\u{fffd}' or c.is_unsafe_to_print())
}

pub spec fn is_text(cell: Str) -> Bool {
  not cell.is_blank() and every c in cell.chars { c != '\u{fffd}' and not c.is_unsafe_to_print() }
}

// A cell is missing if it has nothing but spaces, of any kind.
pub fn Record.text(self, field: Str) -> Str {
  claim succeeds == is_text(@cell(field))
  claim if succeeds { result == @cell(field) and not result.is_blank() }
  claim if fails Fault(fault) { fault.field == field }
  claim if fails Fault(fault) { (fault.problem is :missing) == @cell(field).is_blank() }

  cell = @cell(field)
  if cell.is_blank() { fail Fault { field, problem: :missing } }
  if is_garbled(cell) { fail Fault { field, problem: :garbled } }
  cell
}

pub fn Record.number(self, field: Str) -> F64 {
  // A number only ever comes from its own cell, so nothing stands in for one that can't be read.
  claim succeeds == (@cell(field).to_float() is not none)
  claim if succeeds { identical(some(result), @cell(field).to_float()) }
  claim if fails Fault(fault) { fault.field == field }
  claim if fails Fault(fault) { (fault.problem is :missing) == @cell(field).is_blank() }

  cell = @cell(field)
  cell.to_float()
    else fail Fault { field, problem: if cell.is_blank() { :missing } else { :not_a_number(cell) } }
}
