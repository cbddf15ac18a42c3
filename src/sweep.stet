// Reads a frequency sweep, and decides which of its lines can be used.
import csv
import math { tau }
import ./complex { Complex }

// Instruments write numbers such as 9.9e37 for an overload, and no real reading is near these
// limits. Within them, products and ratios of readings can't overflow.
pub type Magnitude = F64 where 1e-30 <= it <= 1e30

// The most inductance that the leads are taken to have, which is that of about ten meters of wire.
pub const max_lead_henries = 1e-5

// Lines are numbered from 1, as in an editor.
pub data Point { line: Int, hz: Magnitude, ohms: Complex }
pub data LeftOut { line: Int, hz: F64?, ohms: Complex?, reason: Reason }

// A line that's left out gets the first of these that applies to it.
pub table Reason | message: Str {
  commented_out  | "commented out"
  second_header  | "a second header"
  bad_cells      | "its cells don't match the header's"
  not_a_number   | "a value is missing or isn't a number"
  skipped        | "named by --skip-line"
  bad_frequency  | "the frequency is zero, negative or out of range"
  below_window   | "below --min-hz"
  above_window   | "above --max-hz"
  above_short    | "above the short's highest frequency"
  bad_impedance  | "the impedance is zero or out of range"
  inductive      | "inductive, which no resistive or capacitive element is"
  beyond_leads   | "more inductive than any leads"
  negative_real  | "a negative real part, which no passive cell has"
}

pub fn Reason.is_inductive(self) -> Bool { self is :inductive | :beyond_leads }

// Which inductive readings can be used.
pub type Inductive = refused | within_leads | unlimited

// Says which readings are wanted.
pub data Filter {
  min_hz: F64? = none,
  max_hz: F64? = none,
  short_max_hz: F64? = none,
  skipped_lines: List<Int> = [],
  inductive: Inductive = :refused,
  // How far noise may push a reading beyond what a model can produce, as a fraction of its |Z|.
  slack: F64 = 0,
}

pub data Sweep { header_line: Int, used: List<Point>, left_out: List<LeftOut> }

pub table HeaderError | message: LogLine {
  no_header           | "the sweep is empty"
  unreadable          | "the header isn't valid CSV"
  frequency           | "the header needs one column named frequency_hz"
  real                | "the header needs one column named real_ohm"
  imaginary           | "the header needs one column named either imag_ohm or minus_imag_ohm"
}

// Where each value is in a line, as the header says.
type Layout {
  separator: csv.Separator,
  width: Size,
  frequency: Size,
  real: Size,
  imaginary: Size,
  imaginary_sign: F64,
}

// Each line is parsed alone, so that a stray quote can't swallow the lines after it.
fn cells_of(line: Str, separator: csv.Separator) -> List<Text>? {
  rows = csv.rows(line, separator) catch _ { return none }
  [cells] = rows else return none
  cells
}

fn only_column(names: [Text], wanted: [Str]) -> Size? {
  if names.count(name => wanted.has(name)) != 1 { return none }
  names.find_where(name => wanted.has(name))
}

fn Layout.of_header(header: Str) -> Layout {
  claim if succeeds { result.matches(header) }

  separator: csv.Separator = if header.has('\t') { '\t' } else { ',' }
  cells = cells_of(header, separator) else fail HeaderError.unreadable
  names = cells.map(cell => cell.trim().lower_ascii())
  frequency = only_column(names, ["frequency_hz"]) else fail HeaderError.frequency
  real = only_column(names, ["real_ohm"]) else fail HeaderError.real
  imaginary = only_column(names, ["imag_ohm", "minus_imag_ohm"]) else fail HeaderError.imaginary
  imaginary_sign = if names[imaginary] == "imag_ohm" { 1.0 } else { -1.0 }
  Layout { separator, width: names.size, frequency, real, imaginary, imaginary_sign }
}

type Use = used(Point) | left_out(LeftOut)

fn unread(line: Int, reason: Reason, hz: F64? = none) -> Use {
  :left_out(LeftOut { line, hz, ohms: none, reason })
}

// Tries each reason in the order of their table. Those that need the line's numbers come last, and
// are in `Filter.objection`.
fn judge(line: Int, text: Str, layout: Layout, filter: Filter) -> Use {
  claim match result {
    :used(point) => point.line == line and is_rightly_used(point, text, layout, filter)
    :left_out(entry) => entry.line == line and is_rightly_left_out(entry, text, layout, filter)
  }

  // A comment or a header is known by its text, and not by the cells that this layout looks at. The
  // # may be in a column that's ignored, and another sweep may have other columns.
  if text.starts_with("#") { return unread(line, :commented_out) }
  if text.lower_ascii().contains("frequency_hz") { return unread(line, :second_header) }

  cells = cells_of(text, layout.separator) else return unread(line, :bad_cells)
  if cells.size != layout.width { return unread(line, :bad_cells) }

  hz = cells[layout.frequency].trim().to_float() else return unread(line, :not_a_number)
  re = cells[layout.real].trim().to_float() else return unread(line, :not_a_number, hz)
  im = cells[layout.imaginary].trim().to_float() else return unread(line, :not_a_number, hz)
  ohms = Complex { re, im: im * layout.imaginary_sign }
  match filter.objection(line, hz, ohms) {
    some(reason) => :left_out(LeftOut { line, hz, ohms, reason })
    none => :used(Point { line, hz, ohms })
  }
}

fn Filter.objection(self, line: Int, hz: F64, ohms: Complex) -> Reason? {
  claim if result is none { Magnitude.of(hz) is not none }

  if @skipped_lines.has(line) { return :skipped }
  if Magnitude.of(hz) is none { return :bad_frequency }
  if @min_hz is some(lowest) and hz < lowest { return :below_window }
  if @max_hz is some(highest) and hz > highest { return :above_window }
  if @short_max_hz is some(highest) and hz > highest { return :above_short }
  size = Magnitude.of(ohms.abs()) else return :bad_impedance
  match @inductive {
    :unlimited => {}
    :refused => if ohms.im > @slack * size { return :inductive }
    :within_leads => if ohms.im - tau * hz * max_lead_henries > @slack * size {
      return :beyond_leads
    }
  }

  if -ohms.re > @slack * size { return :negative_real }
  none
}

// The used points are returned from the highest frequency to the lowest.
pub fn read(lines: [Str], filter: Filter) -> Sweep {
  // Only blank lines and comments come before the header.
  claim if succeeds {
    1 <= result.header_line <= lines.size
      and lines[..result.header_line - 1].all(line => line.is_blank() or line.starts_with("#"))
  }

  // After it, each line that isn't blank is either used or left out, exactly once.
  claim if succeeds {
    every line: Int {
      times_listed(result.used, result.left_out, line)
        == if result.header_line < line <= lines.size and not lines[line - 1].is_blank() {
          1
        } else {
          0
        }
    }
  }

  // Each point holds its own line's numbers, and each reason is the first that's true of its line.
  claim if succeeds {
    Layout.of_header(lines[result.header_line - 1]) returns layout
      and (every point in result.used {
        1 <= point.line <= lines.size
          and is_rightly_used(point, lines[point.line - 1], layout, filter)
      })
      and every entry in result.left_out {
        1 <= entry.line <= lines.size
          and is_rightly_left_out(entry, lines[entry.line - 1], layout, filter)
      }
  }

  // A line that's commented out is never used, and is listed as that whatever else is true of it.
  claim if succeeds {
    (every point in result.used { not lines[point.line - 1].starts_with("#") })
      and every entry in result.left_out {
        (entry.reason == :commented_out) == lines[entry.line - 1].starts_with("#")
      }
  }

  // Nor is any other line that names the frequency's column, which is listed as a second header.
  claim if succeeds {
    (every point in result.used { not is_header(lines[point.line - 1]) })
      and every entry in result.left_out {
        (entry.reason == :second_header) == is_header(lines[entry.line - 1])
      }
  }

  // The noise is judged by comparing neighbors, so the order matters.
  claim if succeeds {
    every i in 1..result.used.size { result.used[i - 1].hz >= result.used[i].hz }
  }

  header = lines.find_where(line => not line.is_blank() and not line.starts_with("#"))
    else fail HeaderError.no_header
  layout = Layout.of_header(lines[header])

  var used = List<Point>(), left_out = List<LeftOut>()
  for index in header + 1..lines.size {
    // Each line so far is listed once, and no later one is listed yet.
    invariant every line: Int {
      times_listed(used, left_out, line)
        == if header + 1 < line <= index and not lines[line - 1].is_blank() { 1 } else { 0 }
    }

    if lines[index].is_blank() { continue }
    match judge(index + 1, lines[index], layout, filter) {
      :used(point) => used.push(point)
      :left_out(entry) => left_out.push(entry)
    }
  }

  used.sort_by(point => -point.hz)
  prove every i in 1..used.size { -used[i - 1].hz <= -used[i].hz }
  Sweep { header_line: header + 1, used, left_out }
}

// The terms of the claims.

spec fn times_listed(used: [Point], left_out: [LeftOut], line: Int) -> Int {
  used.count(point => point.line == line) + left_out.count(entry => entry.line == line)
}

spec fn is_header(line: Str) -> Bool {
  not line.starts_with("#") and line.lower_ascii().contains("frequency_hz")
}

spec fn Layout.matches(self, header: Str) -> Bool {
  cells = cells_of(header, @separator) else return false
  names = cells.map(cell => cell.trim().lower_ascii())
  names.size == @width
    and names.get(@frequency) == "frequency_hz"
    and names.get(@real) == "real_ohm"
    and ((names.get(@imaginary) == "imag_ohm" and @imaginary_sign == 1)
      or (names.get(@imaginary) == "minus_imag_ohm" and @imaginary_sign == -1))
}

spec fn Layout.number_at(self, line: Str, column: Int) -> F64? {
  cells = try cells_of(line, @separator)
  if cells.size != @width { return none }
  (try cells.get(column)).trim().to_float()
}

spec fn Layout.ohms_in(self, line: Str) -> Complex? {
  re = try @number_at(line, @real)
  Complex { re, im: (try @number_at(line, @imaginary)) * @imaginary_sign }
}

spec fn applies(reason: Reason, line: Int, text: Str, layout: Layout, filter: Filter) -> Bool {
  (hz, ohms) = (layout.number_at(text, layout.frequency), layout.ohms_in(text))
  match reason {
    :commented_out => text.starts_with("#")
    :second_header => is_header(text)
    :bad_cells => cells_of(text, layout.separator)?.size != layout.width
    :not_a_number => hz is none or ohms is none
    else => hz is some(f) and ohms is some(z) and applies_to_numbers(reason, line, f, z, filter)
  }
}

spec fn applies_to_numbers(
  reason: Reason,
  line: Int,
  hz: F64,
  ohms: Complex,
  filter: Filter,
) -> Bool {
  size = ohms.re.hypot(ohms.im)
  match reason {
    :commented_out | :second_header | :bad_cells | :not_a_number => false
    :skipped => filter.skipped_lines.has(line)
    :bad_frequency => not (1e-30 <= hz <= 1e30)
    :below_window => filter.min_hz is some(lowest) and hz < lowest
    :above_window => filter.max_hz is some(highest) and hz > highest
    :above_short => filter.short_max_hz is some(highest) and hz > highest
    :bad_impedance => not (1e-30 <= size <= 1e30)
    :inductive => filter.inductive is :refused and ohms.im > filter.slack * size
    :beyond_leads =>
      filter.inductive is :within_leads and ohms.im - tau * hz * 1e-5 > filter.slack * size
    :negative_real => -ohms.re > filter.slack * size
  }
}

spec fn is_rightly_used(point: Point, text: Str, layout: Layout, filter: Filter) -> Bool {
  identical(layout.number_at(text, layout.frequency), F64(point.hz))
    and identical(layout.ohms_in(text), point.ohms)
    and every reason: Reason { not applies(reason, point.line, text, layout, filter) }
}

spec fn is_rightly_left_out(entry: LeftOut, text: Str, layout: Layout, filter: Filter) -> Bool {
  applies(entry.reason, entry.line, text, layout, filter)
    and (every other: Reason {
      if Int(other) < Int(entry.reason) { not applies(other, entry.line, text, layout, filter) }
    })
    and if entry.reason is :commented_out | :second_header {
      entry.hz is none
    } else {
      identical(entry.hz, layout.number_at(text, layout.frequency))
        and (entry.reason is :bad_cells | :not_a_number
          or identical(entry.ohms, layout.ohms_in(text)))
    }
}
