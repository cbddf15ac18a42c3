// These tests run the real main on a simulated machine, with the real C library.
import server/scenarios { CommandResult, run_command }
import ./cells { Scan, capacitor, parallel, resistor }
import ./complex { Complex }
import ./sweep { Point }

// 50 ohms in series with 10 microfarads, rounded, and with a few bad lines.
const rough = """
  frequency_hz,real_ohm,imag_ohm
  1e6,50,20
  1e4,50.2,-1.6
  1000,49.8,-16
  100,50,overload
  30,50,-530
  10,50,-1592
  1,50,-15915
  """

const cell = "--gap-cm 0.5 --area-cm2 2"

const check_signs =
  "Conductivity withheld: most of the sweep is inductive or negative, so check its signs."

fn with_tool(scene: fn()) {
  scenarios.run(main, autostart: false, files: [("rough.csv", rough)], scene)
}

// Returns the exit code and the first line of the report.
fn headline(points: [Point], options: Str) -> (Int, Text) {
  outcome = run_command("- {cell} {options}", input: cells.as_csv(points))
  (outcome.exit_code, outcome.stdout.cut('\n').0)
}

// Measures the readings at 1 Hz, 2 Hz and so on.
fn at_each_hertz(readings: [Complex]) -> List<Point> {
  List.filled_by(readings.size, i => Point { line: i + 2, hz: F64(i + 1), ohms: readings[i] })
}

fn refusal(message: Str) -> CommandResult {
  CommandResult { exit_code: 2, stderr: "eisfit: {message}\n" }
}

test "a whole report" with scenarios {
  with_tool(() => {
    expect run_command("rough.csv {cell} -m Rb -m Rb-CPE -m Rb-C --min-hz 5").stdout == """
      Conductivity: 4.999 mS/cm

      Models, which are adequate up to a misfit of 2.00%:
        model   parameters  misfit  adequate  Rb (ohm)
        Rb               1  72.19%  no           50.01
        Rb-CPE           3   0.29%  yes          50.01
        Rb-C             2   0.29%  yes          50.01

      Simplest adequate model: Rb-C
        Rb     50.01  ohm
        C   1.000e-5  F

      Leftover errors (measured - fitted) / |Z|, at worst 0.43% on line 4:
        line     Hz    real  imaginary
           3  10000   0.38%     -0.02%
           4   1000  -0.40%     -0.16%
           6     30   0.00%      0.09%
           7     10   0.00%     -0.04%

      Frequencies: 4 used, 3 left out
        line       Hz  reason
           2  1000000  inductive, which no resistive or capacitive element is
           5      100  a value is missing or isn't a number
           8        1  below --min-hz

      """
  })
}

const sample: [u8] = embed "../samples/blocking.csv"

test "the sample gives the results that README.md shows" with scenarios {
  scenarios.run(main, autostart: false, () => {
    scenarios.write_file("blocking.csv", sample)
    expect run_command("blocking.csv {cell} -m Rb-C -m Rb-CPE -m 'p(Rb,C)-CPE'").stdout.lines()[0]
      == "Conductivity: 4.996 mS/cm"
    expect run_command("blocking.csv {cell} -m Rb-CPE --max-hz 30").stdout.lines()[0]
      == "Conductivity withheld: the sweep doesn't determine Rb, "
        + "as Rb-CPE fits about as well with 45.98 ohm as with 48.28."
  })
}

test "every line is listed, even when there are too few to fit" with scenarios {
  with_tool(() => {
    outcome = run_command("rough.csv {cell} -m Rb -m Rb-CPE --min-hz 5 --skip-line 3")
    expect outcome.exit_code == 1
    expect outcome.stdout == """
      Conductivity withheld: these models need at least 4 different usable frequencies.

      Usable frequencies:
        line    Hz
           4  1000
           6    30
           7    10

      Frequencies: 3 used, 4 left out
        line       Hz  reason
           2  1000000  inductive, which no resistive or capacitive element is
           3    10000  named by --skip-line
           5      100  a value is missing or isn't a number
           8        1  below --min-hz

      """
  })
}

// Each kind of line, as it follows its frequency, and the words that the report gives it.
table Line    | rest: Str    | reason: Str {
  plain       | ",50,0"      | ""
  capacitive  | ", 50 ,-0.5" | ""
  short       | ",50"        | "its cells don't match the header's"
  stray_quote | ",\"50,0"    | "its cells don't match the header's"
  overload    | ",50,OVLD"   | "a value is missing or isn't a number"
  zero        | ",0,0"       | "the impedance is zero or out of range"
  inductive   | ",50,9"      | "inductive, which no resistive or capacitive element is"
  negative    | ",-50,-9"    | "a negative real part, which no passive cell has"
}

// There are few frequencies, so that lines often share one.
type Hertz = Int where 1 <= it <= 6
type Lines = List<(Hertz, Line)?> where it.size <= 20

// Returns the rows that start with a line's number, in order of that, and without their padding.
fn numbered_rows(report: Str) -> List<Text> {
  report.lines()
    .map(row => row.words().list())
    .filter(words => words.first()?.to_int() is not none)
    .sorted_by(words => words[0].to_int() else panic("it starts with a number"))
    .map(words => words.filter(word => not word.ends_with("%")).join(" "))
}

test "the report has each measured line once, with its own frequency and reason" (lines: Lines)
    with scenarios {
  // Readings may be pasted under a header from another system.
  (comment_end, line_end) = (each("\n", "\r\n", "\r"), each("\n", "\r\n", "\r"))
  var input = "# cell 7{comment_end}frequency_hz,real_ohm,imag_ohm", expected = List<Text>()
  for i, line in lines {
    input.add(line_end)
    (hz, kind) = line else continue
    input.add("{hz}{kind.rest}")
    shown_hz = if kind is :short | :stray_quote { "?" } else { "{hz}" }
    expected.push("{i + 3} {shown_hz} {kind.reason}".trim())
  }

  with_tool(() => {
    outcome = run_command("- {cell} -m Rb", input: input)
    expect numbered_rows(outcome.stdout) == expected

    usable = lines.filter_map(line => line).filter(((_, kind)) => kind.reason == "")
    unphysical = lines.count(line => line is some((_, :inductive | :negative)))
    is_fit = Set.of(usable.map(((hz, _)) => hz)).size >= 2 and unphysical <= usable.size
    expect outcome.stdout.contains("Leftover errors") == is_fit

    // A few readings that the model is 1% away from may leave Rb open, as in the next test.
    is_open = usable.any(((_, kind)) => kind is :capacitive)
      and outcome.stdout.starts_with("Conductivity withheld: the sweep doesn't determine Rb")
    expect outcome.exit_code == if is_fit and not is_open { 0 } else { 1 }
    expect outcome.stdout.contains("mS/cm") == (outcome.exit_code == 0)
  })
}

test "readings that end in a carriage return alone are each used" with scenarios {
  with_tool(() => {
    input = "frequency_hz,real_ohm,imag_ohm\n4,50,0\n3,50,0\n2,50,0\r1,50,0\r"
    expect numbered_rows(run_command("- {cell} -m Rb", input: input).stdout)
      == ["2 4", "3 3", "4 2", "5 1"]
  })
}

test "two readings that are both 1% from the model don't pin down Rb" with scenarios {
  with_tool(() => {
    expect headline(at_each_hertz(List.filled(2, Complex { re: 50, im: -0.5 })), "-m Rb")
      == (
        1,
        "Conductivity withheld: the sweep doesn't determine Rb, "
          + "as Rb fits about as well with 47.62 ohm as with 50.00.",
      )
  })
}

test "measuring one frequency again doesn't make it two" with scenarios {
  with_tool(() => {
    points = List.filled(each(0, 20), Point { line: 2, hz: 100, ohms: resistor(50) })
    expect headline(points, "-m Rb")
      == (1, "Conductivity withheld: these models need at least 2 different usable frequencies.")
  })
}

test "the flat end of a sweep with the wrong sign isn't taken for the electrolyte" with scenarios {
  with_tool(() => {
    points = Scan { top_hz: 1e4, decades: 5 }.measure(w => {
      resistor(20) + parallel(resistor(150), capacitor(-1e-5, w))
    })

    expect headline(points, "-m Rb") == (1, check_signs)
  })
}

test "a wrong sign gets no conductivity, even if most of the sweep is flat" with scenarios {
  with_tool(() => {
    points = Scan { decades: 6 }.measure(w => {
      resistor(20) + parallel(resistor(150), capacitor(-1e-7, w))
    })

    expect headline(points, "-m Rb")
      == (
        1,
        "Conductivity withheld: line 2 is inductive, and its real part is well below the "
          + "fitted Rb of 170.0 ohm, so check the signs and the leads.",
      )
  })
}

test "a sweep may have as many unphysical readings as usable ones, and no more" with scenarios {
  with_tool(() => {
    // Readings that are left out for another reason count on neither side.
    unusable = List.filled(each(0, 5), resistor(0))
    negative_count = each(0..=3)
    readings = List.filled(3, resistor(50))
      + List.filled(negative_count, resistor(-50))
      + List.filled(3 - negative_count, Complex { re: 50, im: 9 })
      + unusable
    expect headline(at_each_hertz(readings), "-m Rb") == (0, "Conductivity: 5.000 mS/cm")

    one_more = each(resistor(-50), Complex { re: 50, im: 9 })
    expect headline(at_each_hertz(readings + [one_more]), "-m Rb") == (1, check_signs)
  })
}

test "one more frequency than the largest model has parameters is just enough" with scenarios {
  with_tool(() => {
    models = each("-m Rb -m 'p(Rb,C)'", "-m 'p(Rb,C)' -m Rb")
    expect headline(at_each_hertz(List.filled(3, resistor(50))), models)
      == (0, "Conductivity: 5.000 mS/cm")
    expect headline(at_each_hertz(List.filled(2, resistor(50))), models)
      == (1, "Conductivity withheld: these models need at least 3 different usable frequencies.")
  })
}

test "an inadequate model gives no conductivity" with scenarios {
  with_tool(() => {
    points = Scan {}.measure(w => cells.blocking(w))
    expect headline(points, "-m Rb -m Rb-C") == (1, "Conductivity withheld: no model is adequate.")
    expect headline(points, "-m Rb -m Rb-C -m Rb-CPE") == (0, "Conductivity: 5.000 mS/cm")
  })
}

test "two circuits with the same impedance disagree, unless the tolerance allows it"
    with scenarios {
  with_tool(() => {
    // The second model fits this exactly too, but with 110 ohms for its Rb.
    points = Scan {}.measure(w => resistor(100) + parallel(resistor(1000), capacitor(1e-6, w)))
    models = "-m 'Rb-p(R1,C1)' -m 'p(Rb-C1,R1)'"
    expect headline(points, "{models} --tolerance 9.9")
      == (
        1,
        "Conductivity withheld: Rb-p(R1,C1) and p(Rb-C1,R1) are both adequate, "
          + "but disagree about it by more than 9.90%.",
      )
    expect headline(points, "{models} --tolerance 10.1").0 == 0
  })
}

test "one adequate model isn't enough if the sweep stops too low" with scenarios {
  with_tool(() => {
    points = Scan { top_hz: 1, decades: 2 }.measure(w => cells.blocking(w))
    expect headline(points, "-m Rb-CPE")
      == (
        1,
        "Conductivity withheld: the sweep doesn't determine Rb, "
          + "as Rb-CPE fits about as well with 47.62 ohm as with 50.00.",
      )
  })
}

test "a sweep or a model that can't be read is refused" with scenarios {
  with_tool(() => {
    expect run_command("x {cell} -m Rb") == refusal("\"x\": no such file or folder")
    expect run_command("- {cell} -m Rb", input: "") == refusal("the sweep is empty")
    expect run_command("rough.csv {cell} -m Rb --skip-line 1")
      == refusal("--skip-line 1: that line isn't a measurement")
    expect run_command("rough.csv {cell} -m Rb-L")
      == refusal("model Rb-L, column 4: expected Rb, R, C, CPE, W, Ws, Wo or p(")
  })
}

test "options that make no sense are refused" with scenarios {
  with_tool(() => {
    options = each(
      "{cell} -m Rb --min-hz 9 --max-hz 1",
      "{cell} -m Rb --min-hz 0",
      "{cell} -m Rb --max-misfit 0",
      "{cell} -m Rb --max-misfit nan",
      "{cell} -m Rb --tolerance -1",
      "--gap-cm 1 --area-cm2 0 -m Rb",
      "--gap-cm 1 -m Rb",
      cell,
    )

    expect run_command("rough.csv {options}").exit_code == 2
  })
}
