// The command: reads the options and the sweep, and prints the report or the row.
import cli
import io
import system
import ./analysis
import ./leads { Leads }
import ./model { Model }
import ./report
import ./sweep { Filter, Magnitude, Sweep }
import ./verdict { Cell, Limits }

type Percent = F64 where 0 < it <= 100, "must be above 0 and at most 100"
type ErrorPercent = F64 where 0 <= it <= 100, "must be from 0 to 100"
type Ohms = F64 where 0 <= it <= 1e30, "must be from 0 to 1e30"
type Circuits = List<Text> where it.size > 0, "is needed at least once"

// Fits circuit models to an impedance sweep, and reports the electrolyte's conductivity.
data Options {
  sweep: cli.FileOrDash,  // a CSV file with frequency_hz, real_ohm and imag_ohm, or -
  gap_cm: Magnitude,  // the distance between the electrodes
  area_cm2: Magnitude,  // the area of one electrode
  models: Circuits,  // a candidate, such as Rb-CPE or Rb-p(R1-W,C1), where Rb is the electrolyte
  tolerance: Percent = 5,  // how far adequate fits may disagree about the conductivity
  max_misfit: Percent = 2,  // the largest RMS error that an adequate model may have
  min_hz: Magnitude?,  // leave out lower frequencies
  max_hz: Magnitude?,  // leave out higher frequencies
  skip_lines: List<Int>,  // leave out this line of the sweep
  lead_ohms: Ohms?,  // the leads' resistance, to take out of the answer
  short: cli.FileOrDash?,  // a sweep of the shorted cell, to take that resistance from instead
  lead_error: ErrorPercent?,  // how far the leads' resistance may be off (10 by default)
  row: cli.AnyText?,  // print one row of CSV with this label, in place of the report
}
  where is_ordered(min_hz, max_hz), "--min-hz is above --max-hz",
    short is none or lead_ohms is none, "give either --short or --lead-ohms, and not both",
    lead_error is none or short is not none or lead_ohms is not none,
    "--lead-error needs --short or --lead-ohms",
    not are_both_stdin(sweep, short), "the sweep and the short can't both be standard input"

const default_lead_error = 10.0

Options is cli.Cli {
  sweep as "SWEEP",
  gap_cm as "--gap-cm CM",
  area_cm2 as "--area-cm2 CM2",
  models as "-m --model CIRCUIT",
  tolerance as "--tolerance PERCENT",
  max_misfit as "--max-misfit PERCENT",
  min_hz as "--min-hz HZ",
  max_hz as "--max-hz HZ",
  skip_lines as "--skip-line LINE",
  lead_ohms as "--lead-ohms OHMS",
  short as "--short FILE",
  lead_error as "--lead-error PERCENT",
  row as "--row LABEL"
}

fn is_ordered(min_hz: Magnitude?, max_hz: Magnitude?) -> Bool {
  not (min_hz is some(lowest) and max_hz is some(highest) and lowest > highest)
}

fn are_both_stdin(sweep: cli.FileOrDash, short: cli.FileOrDash?) -> Bool {
  sweep.file() is none and short is some(given) and given.file() is none
}

const reported: u8 = 0
const withheld: u8 = 1
const bad_input: u8 = 2
const output_lost: u8 = 3

type BadInput { message: LogLine }

fn parse_model(text: Str) -> Model {
  Model.parse(text) catch e {
    fail BadInput { message: "model {text}, column {e.column}: {system.unquoted_line(e.message)}" }
  }
}

fn read_file(file: cli.FileOrDash, filter: Filter) -> Sweep {
  // All of the input is read, and filtered as the caller asked.
  claim before sweep.read(lines, given) {
    identical(given, filter) and any io.Reader.read_all(_) returned input {
      lines == input.utf8_lossy().replace("\r\n", "\n").replace("\r", "\n").lines()
    }
  }

  claim if succeeds {
    any sweep.read(_, _) returned all_read { identical(result, all_read) }
  }

  bytes = io.reader_or_stdin(file.path()).read_all() catch e { fail BadInput { message: "{e}" } }

  // Instruments often write units in Latin-1, in comments and columns that aren't needed.
  // A spreadsheet's "Macintosh" CSV ends its lines with a carriage return alone.
  text = bytes.utf8_lossy().replace("\r\n", "\n").replace("\r", "\n")
  sweep.read(text.lines(), filter) catch e { fail BadInput { message: e.message } }
}

fn read_leads(options: Options, limits: Limits) -> Leads? {
  // The leads are the user's own, and there are none unless the user gave them.
  claim if succeeds {
    match result {
      none => options.lead_ohms is none and options.short is none
      some(leads) => leads.doubt == leads.ohms * ((options.lead_error else 10) / 100)
        and if leads.short is some(short) {
          any read_file(_, _) returned all_read { identical(short, all_read) }
        } else {
          options.lead_ohms == leads.ohms and options.short is none
        }
    }
  }

  // The sweep's window and skipped lines don't apply to the short, and it may be inductive.
  claim before read_file(file, filter) {
    identical(options.short, file)
      and identical(filter, Filter { inductive: :unlimited, slack: limits.max_misfit })
  }

  error = (options.lead_error else default_lead_error) / 100
  file = options.short else return options.lead_ohms.map(ohms => Leads.constant(ohms, error))
  short = read_file(file, Filter { inductive: :unlimited, slack: limits.max_misfit }) catch e {
    fail BadInput { message: "--short: {e.message}" }
  }

  if short.used.is_empty() {
    fail BadInput { message: "--short: the sweep has no usable line" }
  }

  Leads.of_short(short, error)
}

fn read_sweep(options: Options, limits: Limits, leads: Leads?) -> Sweep {
  // The sweep is filtered as the user asked, and as the leads allow.
  claim before read_file(file, filter) {
    identical(file, options.sweep)
      and identical(filter.min_hz, options.min_hz)
      and identical(filter.max_hz, options.max_hz)
      and identical(filter.short_max_hz, leads?.highest_hz())
      and filter.skipped_lines == options.skip_lines
      and filter.inductive == (if leads is none { :refused } else { :within_leads })
      and filter.slack == limits.max_misfit
  }

  claim if succeeds {
    any read_file(_, _) returned all_read { identical(result, all_read) }
  }

  filter = Filter {
    min_hz: options.min_hz,
    max_hz: options.max_hz,
    short_max_hz: leads?.highest_hz(),
    skipped_lines: options.skip_lines,
    inductive: if leads is none { :refused } else { :within_leads },
    slack: limits.max_misfit,
  }

  measured = read_file(options.sweep, filter)
  for line in options.skip_lines {
    if not measured.left_out.any(entry => entry.line == line) {
      fail BadInput { message: "--skip-line {line}: that line isn't a measurement" }
    }
  }

  measured
}

data Output { stdout: List<u8>, stderr: Text = "", code: u8 }

fn run(options: Options) -> Output {
  // The report or the row, and the exit code, are of the one analysis.
  claim analysis.analyze.calls.size <= 1
  claim if succeeds {
    any analysis.analyze(measured, _, _, limits, leads) returned outcome {
      result.code == (if outcome is :fitted(_, :determined(_, _)) { 0 } else { 1 })
        and if options.row is some(label) {
          result.stdout == report.row(system.raw_name_bytes(label.text()), outcome, limits)
            and result.stderr == report.left_out_of_row(label.text(), measured, leads)
        } else {
          result.stdout == report.text(measured, outcome, limits, leads).bytes
            and result.stderr.is_empty()
        }
    }
  }

  // That's of the user's own cell, limits, candidates and leads, and of the sweep as it was read.
  claim before analysis.analyze(measured, models, cell, limits, leads) {
    cell.gap_cm == options.gap_cm
      and cell.area_cm2 == options.area_cm2
      and limits.max_misfit == options.max_misfit / 100
      and limits.tolerance == options.tolerance / 100
      and models.size == options.models.size
      and (every i, model in models { Model.parse(options.models[i]) returns model })
      and (any read_leads(given, slack) returned known {
        identical(given, options) and identical(slack, limits) and identical(leads, known)
      })
      and any read_sweep(given, slack, known) returned all_read {
        identical(given, options)
          and identical(slack, limits)
          and identical(known, leads)
          and identical(measured, all_read)
      }
  }

  cell = Cell { gap_cm: options.gap_cm, area_cm2: options.area_cm2 }
  limits = Limits { max_misfit: options.max_misfit / 100, tolerance: options.tolerance / 100 }
  models = options.models.map(text => parse_model(text))
  leads = read_leads(options, limits)
  measured = read_sweep(options, limits, leads)
  outcome = analysis.analyze(measured, models, cell, limits, leads)
  code = if outcome.has_conductivity() { reported } else { withheld }
  label = options.row?.text()
    else return Output { stdout: report.text(measured, outcome, limits, leads).into_bytes(), code }

  Output {
    // A label that's a file's name may not be UTF-8.
    stdout: report.row(system.raw_name_bytes(label), outcome, limits),
    stderr: report.left_out_of_row(label, measured, leads),
    code,
  }
}

fn main() -> u8 {
  claim before run(options) {
    any cli.read<Options>(_, _, _, _, _) returned given { identical(options, given) }
  }

  // Without a report, only --help gives the exit code of a conductivity.
  claim run returned _ or cli.read failed _ or result == 2

  // Unless output was lost, the whole report or row is printed, with its exit code.
  claim every run(_) returned outcome {
    result == 3 or (result == outcome.code and io.printed() == outcome.stdout)
  }

  // The lines that are left out of a row are listed.
  claim after run(_) returned outcome {
    outcome.stderr.is_empty()
      or any io.print_error(text) returned _ { text == outcome.stderr.trim_suffix("\n") }
  }

  options = cli.read<Options>("eisfit") catch e { return cli.report(e) }
  output = run(options) catch e { return io.report(bad_input, "eisfit: {e.message}") }
  if not output.stderr.is_empty() { io.print_error(output.stderr.trim_suffix("\n")) }
  io.with_stdout(add => add(output.stdout)) catch e {
    return io.report(output_lost, "eisfit: the report is incomplete: {e}")
  }

  output.code
}
