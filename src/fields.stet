// Reads the fields of a line by their names in its header.
import ./csv_lines { are_cells_of, cells_in, column_name, is_csv, split }
import ./faults { Fault }
import ./headers { Header }

pub type Record { pub readonly names: [Text], pub readonly cells: List<Text> }
  where cells.size == names.size

// A line with too few or too many cells is refused even if it has every required field, since its
// cells may have shifted into the wrong columns.
pub fn Record.parse(line: Str, header: Header) -> Record {
  claim succeeds == (is_csv(line) and cells_in(line).size == header.names.size)
  claim if succeeds {
    result.names == header.names and are_cells_of(result.cells, line)
  }

  claim if is_csv(line) and header.names.get(cells_in(line).size) is some(first_missing) {
    fails Fault(fault) and (first_missing.is_blank() or fault.field == first_missing)
  }

  cells = split(line, header.names)
  if cells.size < header.names.size {
    fail Fault { field: column_name(header.names, cells.size), problem: :cut_short }
  }

  if cells.size > header.names.size {
    fail Fault { field: column_name(header.names, header.names.size - 1), problem: :extra_cells }
  }

  Record { names: header.names, cells }
}

// What's written in a column that the header has.
pub fn Record.cell(self, field: Str) -> Str {
  claim any i in 0..@names.size { @names[i] == field and result == @cells[i] }

  position = @names.find_where(name => name == field) else panic("the header has this column")
  @cells[position]
}

// Whether the line has anything but spaces in an optional column.
pub fn Record.gives(self, field: Str) -> Bool {
  claim result == ((any name in @names { name == field }) and not @cell(field).is_blank())

  @names.any(name => name == field) and not @cell(field).is_blank()
}

// Bytes that weren't UTF-8 became U+FFFD when the file was read.
fn is_garbled(cell: Str) -> Bool {
  cell.chars.any(c => c == '\u{fffd}' or c.is_unsafe_to_print())
}

pub spec fn is_text(cell: Str) -> Bool {
  not cell.is_blank() and every c in cell.chars { c != '\u{fffd}' and not c.is_unsafe_to_print() }
}

// A cell is missing if it has nothing but spaces, of any kind.
pub fn Record.text(self, field: Str) -> Str {
  claim succeeds == is_text(@cell(field))
  claim if succeeds { result == @cell(field) and not result.is_blank() }
  claim if fails Fault(fault) { fault.field == field }
  claim if fails Fault(fault) { (fault.problem is :missing) == @cell(field).is_blank() }

  cell = @cell(field)
  if cell.is_blank() { fail Fault { field, problem: :missing } }
  if is_garbled(cell) { fail Fault { field, problem: :garbled } }
  cell
}

pub fn Record.number(self, field: Str) -> F64 {
  // A number only ever comes from its own cell, so nothing stands in for one that can't be read.
  claim succeeds == (@cell(field).to_float() is not none)
  claim if succeeds { identical(some(result), @cell(field).to_float()) }
  claim if fails Fault(fault) { fault.field == field }
  claim if fails Fault(fault) { (fault.problem is :missing) == @cell(field).is_blank() }

  cell = @cell(field)
  cell.to_float()
    else fail Fault { field, problem: if cell.is_blank() { :missing } else { :not_a_number(cell) } }
}
