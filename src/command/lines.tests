// Which lines of the sweep and of the short are used, and how the others are listed.
import server/scenarios { run_command }
import ../main { cell, coin, numbered_rows, refusal, text_of, unit_cell, with_tool }

test "an untidy export is read, and a damaged line that's skipped is listed as damaged"
    with scenarios {
  with_tool(() => {
    options = "{cell} -m Rb-C -m Rb-CPE --min-hz 5 --skip-line 7 --skip-line 10"
    outcome = run_command("- {options}", input: text_of("untidy_export.tsv"))
    expect outcome.exit_code == 0
    expect outcome.stdout == """
      Conductivity: 4.998 mS/cm

      Models, which are adequate up to a misfit of 2.00%:
        model   parameters  misfit  adequate  Rb (ohm)
        Rb-C             2  14.86%  no           52.28
        Rb-CPE           3   0.13%  yes          50.02

      Simplest adequate model: Rb-CPE
        Rb        50.02  ohm
        CPE.Q  1.996e-5  S*s^n
        CPE.n    0.8802

      Leftover errors (measured - fitted) / |Z|, at worst 0.17% on line 5:
        line      Hz    real  imaginary
          14  100000  -0.03%      0.12%
          13   30000  -0.13%      0.10%
          12   10000  -0.06%     -0.03%
          11    3000   0.16%      0.01%
           9     300   0.11%      0.02%
           8     100   0.07%     -0.05%
           6      30  -0.12%     -0.08%
           5      10  -0.15%      0.08%

      Frequencies: 8 used, 5 left out
        line      Hz  reason
           4       3  below --min-hz
           7      50  named by --skip-line
          10    1000  a value is missing or isn't a number
          15  200000  the impedance is zero or out of range
          16       ?  its cells don't match the header's

      """
  })
}

test "every line is listed, even when there are too few to fit" with scenarios {
  with_tool(() => {
    outcome = run_command("rough.csv {cell} -m Rb -m Rb-CPE --min-hz 5 --skip-line 3")
    expect outcome.exit_code == 1
    expect outcome.stdout == """
      Conductivity withheld: these models need at least 4 different usable frequencies.

      Usable frequencies:
        line    Hz
           4  1000
           6    30
           7    10

      Frequencies: 3 used, 4 left out
        line       Hz  reason
           2  1000000  inductive, which no resistive or capacitive element is
           3    10000  named by --skip-line
           5      100  a value is missing or isn't a number
           8        1  below --min-hz

      """
  })
}

test "readings that end in a carriage return alone are each used" with scenarios {
  with_tool(() => {
    input = "frequency_hz,real_ohm,imag_ohm\n4,50,0\n3,50,0\n2,50,0\r1,50,0\r"
    expect numbered_rows(run_command("- {cell} -m Rb", input: input).stdout)
      == ["2 4", "3 3", "4 2", "5 1"]
  })
}

test "a reading that's commented out isn't used, though its first column is ignored"
    with scenarios {
  with_tool(() => {
    outcome = run_command("numbered_points.csv {unit_cell} -m Rb-C --row g")
    expect outcome.exit_code == 0 and outcome.stdout == "g,100.0,Rb-C,10.00,0.00,\n"
    expect numbered_rows(outcome.stderr) == ["2 ? commented out"]
  })
}

test "a reading of the short that's commented out is listed, and isn't used" with scenarios {
  with_tool(() => {
    short = "point,frequency_hz,real_ohm,imag_ohm\n1,1e6,0.3,0\n#2,10,9,0\n"
    scenarios.write_file("short.csv", short)
    lines = run_command("coin_cell.csv {coin} -m Rb-CPE --short short.csv").stdout.lines()
    expect lines[2] == "Leads: 0.3000 ohm, give or take 0.03000"
    expect lines.last() == "     3   ?  commented out"
  })
}

test "a second header in the short is only listed" with scenarios {
  with_tool(() => {
    scenarios.write_file("short.csv", text_of("coin_short.csv").repeat(2))
    outcome = run_command("coin_cell.csv {coin} -m Rb-CPE --short short.csv")
    expect outcome.exit_code == 0 and outcome.stdout.starts_with("Conductivity: 0.6249 mS/cm\n")
    expect outcome.stdout.lines().last() == "     5   ?  a second header"
  })
}

test "a short's comment and second header are listed after a whole report" with scenarios {
  with_tool(() => {
    command = "second_coin_cell.csv {coin} -m Rb-CPE --short -"
    outcome = run_command(command, input: text_of("edited_short.csv"))
    expect outcome.exit_code == 0
    expect outcome.stdout == """
      Conductivity: 0.6246 mS/cm

      Leads: 0.3000 ohm, give or take 0.03000

      Models, which are adequate up to a misfit of 2.00%:
        model   parameters  misfit  adequate  Rb (ohm)
        Rb-CPE           4   0.12%  yes          2.001

      Simplest adequate model: Rb-CPE
        Rb          2.001  ohm
        CPE.Q    2.002e-5  S*s^n
        CPE.n      0.8999
        leads.L  1.001e-6  H

      Leftover errors (measured - fitted) / |Z|, at worst 0.21% on line 9:
        line       Hz    real  imaginary
           2  1000000  -0.01%      0.00%
           3   300000  -0.09%      0.00%
           4   100000   0.04%      0.03%
           5    30000   0.10%     -0.08%
           6    10000  -0.04%     -0.06%
           7     3000  -0.11%     -0.01%
           8     1000   0.00%      0.04%
           9      300   0.03%      0.21%
          10      100   0.07%     -0.18%

      Frequencies: 9 used, 0 left out

      Short's frequencies: 3 used, 2 left out
        line  Hz  reason
           3   ?  commented out
           5   ?  a second header

      """
  })
}

// Each kind of line, as it follows its frequency, and the words that the report gives it.
table Line    | rest: Str    | reason: Str {
  plain       | ",50,0"      | ""
  capacitive  | ", 50 ,-0.5" | ""
  short       | ",50"        | "its cells don't match the header's"
  stray_quote | ",\"50,0"    | "its cells don't match the header's"
  overload    | ",50,OVLD"   | "a value is missing or isn't a number"
  zero        | ",0,0"       | "the impedance is zero or out of range"
  inductive   | ",50,9"      | "inductive, which no resistive or capacitive element is"
  negative    | ",-50,-9"    | "a negative real part, which no passive cell has"
}

// There are few frequencies, so that lines often share one.
type Hertz = Int where 1 <= it <= 6
type Lines = List<(Hertz, Line)?> where it.size <= 20

// Writes a comment, a header and then the lines, of which a missing one is blank.
fn as_file(lines: Lines, comment_end: Str = "\n", line_end: Str = "\n") -> Text {
  var text = "# cell 7{comment_end}frequency_hz,real_ohm,imag_ohm"
  for line in lines {
    text.add(line_end)
    if line is some((hz, kind)) { text.add("{hz}{kind.rest}") }
  }

  text
}

// Returns what `numbered_rows` should give for that file, if these kinds of line are listed.
fn expected_rows(lines: Lines, is_listed: fn(Line) -> Bool) -> List<Text> {
  var rows = List<Text>()
  for i, line in lines {
    (hz, kind) = line else continue
    shown_hz = if kind is :short | :stray_quote { "?" } else { "{hz}" }
    if is_listed(kind) { rows.push("{i + 3} {shown_hz} {kind.reason}".trim()) }
  }

  rows
}

test "the report has each measured line once, with its own frequency and reason" (lines: Lines)
    with scenarios {
  // Readings may be pasted under a header from another system.
  (comment_end, line_end) = (each("\n", "\r\n", "\r"), each("\n", "\r\n", "\r"))
  with_tool(() => {
    outcome = run_command("- {cell} -m Rb", input: as_file(lines, comment_end, line_end))
    expect numbered_rows(outcome.stdout) == expected_rows(lines, _ => true)

    usable = lines.filter_map(line => line).filter(((_, kind)) => kind.reason == "")
    unphysical = lines.count(line => line is some((_, :inductive | :negative)))
    is_fit = Set.of(usable.map(((hz, _)) => hz)).size >= 2 and unphysical <= usable.size
    expect outcome.stdout.contains("Leftover errors") == is_fit

    // A few readings that the model is 1% away from may leave Rb open, as rivals.tests shows.
    is_open = usable.any(((_, kind)) => kind is :capacitive)
      and outcome.stdout.starts_with("Conductivity withheld: the sweep doesn't determine Rb")
    expect outcome.exit_code == if is_fit and not is_open { 0 } else { 1 }
    expect outcome.stdout.contains("mS/cm") == (outcome.exit_code == 0)
  })
}

test "each line of a short is counted as used, or listed with its own reason" (lines: Lines)
    with scenarios {
  expected = expected_rows(lines, kind => kind is not :plain | :capacitive | :inductive)
  used = lines.count(line => line is not none) - expected.size
  with_tool(() => {
    outcome = run_command("rough.csv {cell} -m Rb --short -", input: as_file(lines))
    if used == 0 {
      expect outcome == refusal("--short: the sweep has no usable line")
    } else {
      paragraph = outcome.stdout.cut_text("\n\nShort's frequencies: ").1 else panic("it's missing")
      (counts, rows) = paragraph.cut('\n')
      expect counts == "{used} used, {expected.size} left out"
      expect numbered_rows(rows else "") == expected
    }
  })
}
