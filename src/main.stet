// psychro --tolerances FILE [READINGS]
//
// Exits with 1 if it rejected any line, with 2 if a whole file can't be used, and with 3 if
// output was lost.
import cli
import io
import system { Stdout }
import ./fields { Header }
import ./readings
import ./report
import ./tolerances { Tolerances }

// Adds the dew point and the wet bulb, with their uncertainties, to station readings.
data Options {
  tolerances: cli.File,       // a CSV file of each sensor model's tolerance
  readings: cli.FileOrDash?,  // a CSV file of readings, or else standard input
}

Options is cli.Cli { tolerances as "-t --tolerances FILE", readings as "READINGS" }

// Bytes that aren't UTF-8 spoil only the field that they're in.
fn read_text(path: Path?) -> Text { io.reader_or_stdin(path).read_all().utf8_lossy() }

fn main() -> u8 {
  options = cli.read<Options>("psychro") catch e { return cli.report(e) }
  tolerances = Tolerances.parse(read_text(options.tolerances.path())) catch e {
    return io.report(2, "psychro: can't use the tolerances: {e}")
  }

  text = read_text(options.readings?.path()) catch e {
    return io.report(2, "psychro: can't use the readings: {e}")
  }

  lines = text.lines()
  header = Header.of_file(lines, readings.columns) catch e {
    return io.report(2, "psychro: can't use the readings: {e}")
  }

  rejected = report.print(lines[1..], header, tolerances)

  // Without this, a full disk could look like a run that only rejected some lines.
  if Stdout.flush() is :failed(_) { return io.report(3, "psychro: the output is incomplete") }
  if rejected > 0 { 1 } else { 0 }
}
