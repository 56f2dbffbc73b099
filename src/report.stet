// Prints a row or a rejection for each line of the day's readings.
import io
import ./fields { BadLine, Fault, Header }
import ./readings { Reading, first_bad_field }
import ./rows { Row }
import ./tolerances { Tolerances }

type Outcome = blank | usable(Text) | rejected(Fault)

fn reduce(line: Str, header: Header, tolerances: Tolerances) -> Outcome {
  claim (result is :blank) == line.is_blank()

  // A line gets a row exactly when it's read as a reading, whatever its numbers are.
  claim (result is :usable(_)) == (Reading.parse returned _)

  // That's whenever it has a cell for each column and no bad field. Otherwise the fault is named.
  claim if not line.is_blank() {
    if header.record(line) returns record {
      match first_bad_field(record, tolerances) {
        none => result is :usable(_)
        some(field) => result is :rejected(fault) and fault.field == field
      }
    } else {
      header.record(line) fails Fault(fault) and result == :rejected(fault)
    }
  }

  // The text is the row of this line's own reading.
  claim if result is :usable(text) {
    header.record(line) returns record
      and Reading.parse(record, tolerances) returns reading
      and rows.shows(text, Row.of(reading))
  }

  if line.is_blank() { return :blank }
  reading = Reading.parse(header.record(line), tolerances) catch fault { return :rejected(fault) }
  :usable(Row.of(reading).line())
}

spec fn output_of(outcome: Outcome) -> [u8] {
  if outcome is :usable(row) { row.bytes + ['\n'] } else { [] }
}

fn rejection(number: Int, fault: Fault) -> LogLine {
  claim result.text() == "psychro: rejected line {number}: " + fault.text().text()

  "psychro: rejected {BadLine { number, fault }}"
}

// Takes all of the file's lines, and returns how many it rejected.
pub fn print(lines: [Str], header: Header, tolerances: Tolerances) -> Int {
  require lines.size > 0

  // After the header comes one row for each usable line, in order, and nothing else.
  claim io.printed()
    == rows.header.bytes
      + ['\n']
      + lines[1..].flat_map(line => output_of(reduce(line, header, tolerances)))
  claim result == lines[1..].count(line => reduce(line, header, tolerances) is :rejected(_))

  // Each rejected line is reported once, in order, with its own number and fault.
  claim Log.line.calls.size == result
  claim before Log.line(message) {
    any index in 1..lines.size {
      reduce(lines[index], header, tolerances) is :rejected(fault)
        and message == rejection(index + 1, fault)
        and Log.line.calls.size
          == lines[1..index].count(line => reduce(line, header, tolerances) is :rejected(_))
    }
  }

  Console.print(rows.header)
  var rejected = 0
  for index in 1..lines.size {
    invariant rejected
      == lines[1..index].count(line => reduce(line, header, tolerances) is :rejected(_))
    invariant Log.line.calls.size == rejected
    invariant io.printed()
      == rows.header.bytes
        + ['\n']
        + lines[1..index].flat_map(line => output_of(reduce(line, header, tolerances)))

    match reduce(lines[index], header, tolerances) {
      :blank => {}
      :usable(row) => Console.print(row)
      :rejected(fault) => {
        Log.line(rejection(index + 1, fault))
        rejected += 1
      }
    }
  }

  rejected
}
