// Prints a row or a rejection for each line of the day's readings. They may be several files that
// were joined, so each line is read by the nearest header above it.
import io
import ./csv_lines { are_cells_of, is_csv }
import ./faults { BadLine, Fault }
import ./fields { Record }
import ./headers { Header, count_names, has_columns, is_first_fault, times_in }
import ./output
import ./readings { Network, Reading, first_bad_field }
import ./rows { Row }

// The header in force. Nothing can be read by a bad one, so it rejects every line with its fault.
type InForce = good(Header) | bad(Fault)

type Outcome = blank | usable(Text) | rejected(Fault) | header(InForce)

// Why the line is rejected, if it is.
fn Outcome.fault(self) -> Fault? {
  if self is :rejected(fault) | :header(:bad(fault)) { fault } else { none }
}

fn reduce(line: Str, header: Header, network: Network) -> Outcome {
  claim (result is :blank) == line.is_blank()

  // A line gets a row exactly when it's read as a reading, whatever its numbers are.
  claim (result is :usable(_)) == (Reading.parse returned _)

  // That's whenever it has a cell for each column and no bad field. Otherwise the fault is named.
  claim if not line.is_blank() {
    if Record.parse(line, header) returns record {
      match first_bad_field(record, network) {
        none => result is :usable(_)
        some(field) => result is :rejected(fault) and fault.field == field
      }
    } else {
      Record.parse(line, header) fails Fault(fault) and result == :rejected(fault)
    }
  }

  // The text is the row of this line's own reading.
  claim if result is :usable(text) {
    Record.parse(line, header) returns record
      and Reading.parse(record, network) returns reading
      and output.shows(text, Row.of(reading), network.has_stations())
  }

  if line.is_blank() { return :blank }
  reading = Reading.parse(Record.parse(line, header), network) catch fault {
    return :rejected(fault)
  }

  :usable(output.line_of(Row.of(reading)))
}

// The header that this line would be, or none if it has too few of the names to be one.
fn as_header(line: Str, network: Network) -> InForce? {
  spec text = line.trim_prefix("\u{feff}")
  claim (result is not none)
    == (is_csv(text) and readings.columns.count(name => times_in(text, name) > 0) >= 2)
  claim (result is some(:good(_)))
    == (is_csv(text) and has_columns(text, network.reading_columns()))
  claim if result is some(:good(header)) { are_cells_of(header.names, text) }
  claim if result is some(:bad(fault)) { is_first_fault(fault, text, network.reading_columns()) }

  // `lines` drops a byte-order mark from the first header, so a later one loses it too.
  unmarked = line.trim_prefix("\u{feff}")
  if count_names(unmarked, readings.columns) < 2 { return none }
  header = Header.parse(unmarked, network.reading_columns()) catch fault { return :bad(fault) }
  :good(header)
}

// A usable reading is never a header, whatever names are among its cells.
fn classify(line: Str, in_force: InForce, network: Network) -> Outcome {
  // Only a blank line or a header goes without a row or a rejection.
  claim (result is :blank) == line.is_blank()
  claim if result is :header(next) { as_header(line, network) == some(next) }

  spec is_usable = in_force is :good(header) and reduce(line, header, network) is :usable(_)
  claim (result is :usable(_)) == is_usable
  claim (result is :header(_))
    == (not line.is_blank() and not is_usable and as_header(line, network) is not none)

  // Any other line is read by the header in force, or else rejected with that header's fault.
  claim if result is :usable(_) | :rejected(_) {
    match in_force {
      :good(header) => result == reduce(line, header, network)
      :bad(fault) => result == :rejected(fault)
    }
  }

  outcome: Outcome = match in_force {
    :good(header) => reduce(line, header, network)
    :bad(fault) => if line.is_blank() { :blank } else { :rejected(fault) }
  }

  if outcome is :rejected(_) and as_header(line, network) is some(next) {
    :header(next)
  } else {
    outcome
  }
}

// The header that's in force after these lines, of which `first` is the first.
spec fn in_force_after(lines: [Str], first: Header, network: Network) -> InForce {
  if lines.size <= 1 { return :good(first) }
  earlier = in_force_after(lines[..lines.size - 1], first, network)
  if classify(lines[lines.size - 1], earlier, network) is :header(next) { next } else { earlier }
}

// What becomes of the line at this index.
spec fn outcome_at(index: Int, lines: [Str], first: Header, network: Network) -> Outcome {
  if not (1 <= index < lines.size) { return :header(:good(first)) }
  classify(lines[index], in_force_after(lines[..index], first, network), network)
}

// Nothing above a good header has any say in the lines under it. Each gets what it would get if
// the input began at that header, so joining files changes none of their rows.
pub proof fn earlier_files_are_ignored(
  lines: [Str],
  first: Header,
  network: Network,
  start: Int,
  later: Header,
  index: Int,
) {
  require 0 < start < index < lines.size
  require outcome_at(start, lines, first, network) == :header(:good(later))

  claim in_force_after(lines[..index], first, network)
    == in_force_after(lines[start..index], later, network)
  claim outcome_at(index, lines, first, network)
    == outcome_at(index - start, lines[start..], later, network)

  if index > start + 1 {
    earlier_files_are_ignored(lines, first, network, start, later, index - 1)
  }
}

spec fn is_rejected(outcome: Outcome) -> Bool { outcome is :rejected(_) | :header(:bad(_)) }

spec fn output_of(outcome: Outcome) -> [u8] {
  if outcome is :usable(row) { row.bytes + ['\n'] } else { [] }
}

fn rejection(number: Int, fault: Fault) -> LogLine {
  claim result.text() == "psychro: rejected line {number}: " + fault.text().text()

  "psychro: rejected {BadLine { number, fault }}"
}

// Takes all of the input's lines, with the header on the first, and returns how many it rejected.
pub fn print(lines: [Str], first: Header, network: Network) -> Int {
  require lines.size > 0

  spec outcomes = range_list(0, lines.size).map(i => outcome_at(i, lines, first, network))

  // After the header comes one row for each usable line, in order, and nothing else.
  claim io.printed()
    == output.header(network.has_stations()).bytes
      + ['\n']
      + outcomes[1..].flat_map(outcome => output_of(outcome))
  claim result == outcomes[1..].count(outcome => is_rejected(outcome))

  // Each rejected line is reported once, in order, with its own number and fault.
  claim Log.line.calls.size == result
  claim before Log.line(message) {
    any index in 1..lines.size {
      outcomes[index] is :rejected(fault) | :header(:bad(fault))
        and message == rejection(index + 1, fault)
        and Log.line.calls.size == outcomes[1..index].count(outcome => is_rejected(outcome))
    }
  }

  Console.print(output.header(network.has_stations()))
  var in_force = InForce.good(first), rejected = 0
  for index in 1..lines.size {
    invariant in_force == in_force_after(lines[..index], first, network)
    invariant rejected == outcomes[1..index].count(outcome => is_rejected(outcome))
    invariant Log.line.calls.size == rejected
    invariant io.printed()
      == output.header(network.has_stations()).bytes
        + ['\n']
        + outcomes[1..index].flat_map(outcome => output_of(outcome))

    outcome = classify(lines[index], in_force, network)
    if outcome.fault() is some(fault) {
      Log.line(rejection(index + 1, fault))
      rejected += 1
    }

    match outcome {
      :usable(row) => Console.print(row)
      :header(next) => in_force = next
      :blank | :rejected(_) => {}
    }
  }

  rejected
}
