// Checks that a header has the columns that its file needs.
import ./csv_lines { are_cells_of, cells_in, is_csv, split }
import ./faults { BadLine, Fault }
import ./spelling { is_misspelling }

// The columns that a file's header must have, and those that it may have.
pub data Columns { required: [Str], optional: [Str] = [] } where required.size > 0

// How many of the line's cells are this name.
pub spec fn times_in(line: Str, name: Str) -> Int {
  cells_in(line).count(cell => cell.trim() == name)
}

// True if one of the line's cells is alike to this name, but isn't it.
spec fn misspells(line: Str, name: Str) -> Bool {
  any written: Text {
    times_in(line, written) > 0 and is_misspelling(written, name)
  }
}

spec fn has_each_once(line: Str, names: [Str]) -> Bool {
  every name in names { times_in(line, name) == 1 }
}

spec fn misspells_or_repeats_none(line: Str, names: [Str]) -> Bool {
  every name in names { not misspells(line, name) and times_in(line, name) <= 1 }
}

// True if the header has each required column once, and misspells or repeats no optional one.
pub spec fn has_columns(line: Str, columns: Columns) -> Bool {
  has_each_once(line, columns.required) and misspells_or_repeats_none(line, columns.optional)
}

// True if the fault is about the first required column that this header lacks or repeats, or else
// the first optional one that it misspells or repeats.
pub spec fn is_first_fault(fault: Fault, line: Str, columns: Columns) -> Bool {
  Columns { required, optional } = columns
  (any i in 0..required.size {
    fault.field == required[i]
      and (every earlier in 0..i { times_in(line, required[earlier]) == 1 })
      and match fault.problem {
        :not_in_header => times_in(line, required[i]) == 0
        :twice_in_header => times_in(line, required[i]) > 1
        else => false
      }
  })
    or any i in 0..optional.size {
      fault.field == optional[i]
        and has_each_once(line, required)
        and misspells_or_repeats_none(line, optional[..i])
        and match fault.problem {
          :misspelled_optional_column => misspells(line, optional[i])
          :twice_in_header => times_in(line, optional[i]) > 1
          else => false
        }
    }
}

// How many of these names are among the line's cells. A line that isn't CSV has no cells.
pub fn count_names(line: Str, names: [Str]) -> Int {
  claim result == if is_csv(line) { names.count(name => times_in(line, name) > 0) } else { 0 }

  cells = split(line, []) catch _ { return 0 }
  names.count(name => cells.any(cell => cell == name))
}

pub type Header { pub readonly names: List<Text> } where names.size > 0

// The columns may be in any order, and there may be others that aren't alike to an optional one.
pub fn Header.parse(line: Str, columns: Columns) -> Header {
  claim succeeds == (is_csv(line) and has_columns(line, columns))
  claim if succeeds { are_cells_of(result.names, line) }
  claim if is_csv(line) and fails Fault(fault) { is_first_fault(fault, line, columns) }

  names = split(line, [])
  for field in columns.required {
    match names.count(name => name == field) {
      0 => fail Fault { field, problem: :not_in_header }
      1 => {}
      else => fail Fault { field, problem: :twice_in_header }
    }
  }

  for index, field in columns.optional {
    invariant misspells_or_repeats_none(line, columns.optional[..index])

    if names.any(name => is_misspelling(name, field)) {
      fail Fault { field, problem: :misspelled_optional_column }
    }

    prove names.count(name => name == field) == times_in(line, field)
    if names.count(name => name == field) > 1 { fail Fault { field, problem: :twice_in_header } }
  }

  Header { names }
}

// The header of a whole file. An empty file has none of the required columns.
pub fn Header.of_file(lines: [Str], columns: Columns) -> Header {
  claim if succeeds { lines.size > 0 and are_cells_of(result.names, lines[0]) }
  claim if succeeds { has_columns(lines[0], columns) }

  Header.parse(lines.first() else "", columns) catch fault { fail BadLine { number: 1, fault } }
}
