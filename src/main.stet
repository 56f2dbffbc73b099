// psychro --tolerances FILE [--stations FILE] [READINGS]
//
// Exits with 1 if it rejected any line, with 2 if a whole file can't be used, and with 3 if
// output was lost.
import cli
import io
import system { Stdout }
import ./csv_lines { are_cells_of }
import ./headers { Header, has_columns }
import ./readings { Network }
import ./report
import ./stations { Stations }
import ./tolerances { Tolerances }

// Adds the dew point and the wet bulb, with their uncertainties, to station readings.
data Options {
  tolerances: cli.File,       // a CSV file of each sensor model's tolerance
  stations: cli.File?,        // a CSV file of each station's height and sensors
  readings: cli.FileOrDash?,  // a CSV file of readings, or else standard input
}

Options is cli.Cli {
  tolerances as "-t --tolerances FILE", stations as "-s --stations FILE", readings as "READINGS"
}

// Bytes that aren't UTF-8 spoil only the field that they're in.
fn read_text(path: Path?) -> Text { io.reader_or_stdin(path).read_all().utf8_lossy() }

fn main() -> u8 {
  // The report is given every line of the readings, so its line numbers are the file's.
  claim before report.print(lines, header, network) {
    last read_text(_) returned text
      and lines == text.lines()
      and are_cells_of(header.names, lines[0])
      and last Tolerances.parse returned parsed
      and identical(parsed, network.tolerances)
  }

  // The first header is held to the same rule as a later one.
  claim before report.print(lines, _, network) { has_columns(lines[0], network.reading_columns()) }

  // It has stations exactly when the option is given, and they're the ones that were read.
  claim before report.print(_, _, network) {
    last cli.read<Options> returned options
      and (options.stations is none) == (network.stations is none)
  }

  claim before report.print(_, _, network) {
    if network.stations is some(stations) {
      last Stations.parse returned parsed and identical(parsed, stations)
    }
  }

  // Nothing else writes to standard output, but for the help.
  claim report.print.calls.size <= 1
  claim never uses Stdout except [report.print, cli.read, cli.report, Stdout.flush]

  // Exit code 0 never hides a rejected line or lost output.
  claim after report.print(_, _, _) returned _ { Stdout.flush called }
  claim if Stdout.flush returned :failed(_) {
    result == 3
  } else {
    every report.print(_, _, _) returned rejected {
      result == if rejected > 0 { 1 } else { 0 }
    }
  }

  claim if report.print never called { cli.report called or result == 2 }

  options = cli.read<Options>("psychro", reject_repeats: true) catch e { return cli.report(e) }
  tolerances = Tolerances.parse(read_text(options.tolerances.path())) catch e {
    return io.report(2, "psychro: can't use the tolerances: {e}")
  }

  stations = options.stations.map(
    file => Stations.parse(read_text(file.path()), tolerances)
  ) catch e {
    return io.report(2, "psychro: can't use the stations: {e}")
  }

  network = Network { tolerances, stations }
  text = read_text(options.readings?.path()) catch e {
    return io.report(2, "psychro: can't use the readings: {e}")
  }

  lines = text.lines()
  header = Header.of_file(lines, network.reading_columns()) catch e {
    return io.report(2, "psychro: can't use the readings: {e}")
  }

  rejected = report.print(lines, header, network)

  // Without this, a full disk could look like a run that only rejected some lines.
  if Stdout.flush() is :failed(_) { return io.report(3, "psychro: the output is incomplete") }
  if rejected > 0 { 1 } else { 0 }
}
