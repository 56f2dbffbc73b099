// Reads the times in the files, so that they can be compared.
import time { Timestamp }
import ./faults { Fault }
import ./fields { Record, is_text }

// Seconds since 1970, and then nanoseconds. These sort in time order, whatever offset was written.
// A leap second counts on from the second before it, so its nanoseconds start at a billion.
pub type Instant = (Int, Int)

// The instant that a cell gives, if it gives one.
pub spec fn instant_in(cell: Str) -> Instant? {
  if is_text(cell) and Timestamp.parse(cell) returns written {
    (seconds, nanos) = written.to_parts()
    seconds_start = "YYYY-MM-DD".size + "Thh:mm:".size
    is_second_60 = cell.get(seconds_start) == '6'
    if is_second_60 { (seconds - 1, nanos + 1_000_000_000) } else { (seconds, nanos) }
  } else {
    none
  }
}

pub fn read_instant(record: Record, field: Str) -> Instant {
  claim succeeds == (instant_in(record.cell(field)) is not none)
  claim if succeeds { instant_in(record.cell(field)) == some(result) }
  claim if fails Fault(fault) { fault.field == field }

  cell = record.text(field)
  written = Timestamp.parse(cell) catch _ { fail Fault { field, problem: :not_a_time(cell) } }

  (seconds, nanos) = written.to_parts()

  // A Timestamp takes 23:59:60 for the next second, which would tie it with a later time.
  is_leap_second = cell.get("2016-12-31T23:59:".size) == '6'
  if is_leap_second { (seconds - 1, nanos + 1_000_000_000) } else { (seconds, nanos) }
}
