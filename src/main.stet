// The command: reads the options and the sweep, and prints the report.
import cli
import io
import ./report
import ./sweep { Filter, Magnitude }

type Percent = F64 where 0 < it <= 100, "must be above 0 and at most 100"

// Fits circuit models to an impedance sweep, and reports the electrolyte's conductivity.
data Options {
  sweep: cli.FileOrDash,    // a CSV file with frequency_hz, real_ohm and imag_ohm, or -
  max_misfit: Percent = 2,  // the largest RMS error that an adequate model may have
  min_hz: Magnitude?,       // leave out lower frequencies
  max_hz: Magnitude?,       // leave out higher frequencies
  skip_lines: List<Int>,    // leave out this line of the sweep
} where is_ordered(min_hz, max_hz), "--min-hz is above --max-hz"

Options is cli.Cli {
  sweep as "SWEEP",
  max_misfit as "--max-misfit PERCENT",
  min_hz as "--min-hz HZ",
  max_hz as "--max-hz HZ",
  skip_lines as "--skip-line LINE"
}

fn is_ordered(min_hz: Magnitude?, max_hz: Magnitude?) -> Bool {
  not (min_hz is some(lowest) and max_hz is some(highest) and lowest > highest)
}

const bad_input: u8 = 2
const output_lost: u8 = 3

type BadInput { message: LogLine }

fn read_sweep(options: Options) -> sweep.Sweep {
  bytes = io.reader_or_stdin(options.sweep.path()).read_all() catch e {
    fail BadInput { message: "{e}" }
  }

  filter = Filter {
    min_hz: options.min_hz,
    max_hz: options.max_hz,
    skipped_lines: options.skip_lines,
    slack: options.max_misfit / 100,
  }

  // Instruments often write units in Latin-1, in comments and columns that aren't needed.
  text = bytes.utf8_lossy()
  measured = sweep.read(text.lines(), filter) catch e { fail BadInput { message: e.message } }
  for line in options.skip_lines {
    if not measured.left_out.any(entry => entry.line == line) {
      fail BadInput { message: "--skip-line {line}: that line isn't a measurement" }
    }
  }

  measured
}

fn main() -> u8 {
  options = cli.read<Options>("eisfit") catch e { return cli.report(e) }
  measured = read_sweep(options) catch e { return io.report(bad_input, "eisfit: {e.message}") }

  io.with_stdout(add => add(report.sweep_section(measured))) catch e {
    return io.report(output_lost, "eisfit: the report is incomplete: {e}")
  }

  0
}
