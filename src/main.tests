// These tests run the real main on a simulated machine, with the real C library.
import server/scenarios { CommandResult, run_command }
import ./cells { Scan, capacitor, parallel, resistor }
import ./complex { Complex }
import ./sweep { Point }

pub const cell = "--gap-cm 0.5 --area-cm2 2"

const check_signs =
  "Conductivity withheld: most of the sweep is inductive or negative, so check its signs."

const samples = embed "../samples/"
const sweeps = embed "command/sweeps/"

// The machine has each file of samples/ and of command/sweeps/, under its own name.
pub fn with_tool(scene: fn()) {
  scenarios.run(main, autostart: false, () => {
    for (name, bytes) in samples { scenarios.write_file(name, bytes) }
    for (name, bytes) in sweeps { scenarios.write_file(name, bytes) }
    scene()
  })
}

pub fn text_of(file: Str) -> Text { scenarios.read_file(file) else panic("there's no {file}") }

// Returns the exit code and the first line of the report.
pub fn headline(points: [Point], options: Str) -> (Int, Text) {
  outcome = run_command("- {cell} {options}", input: cells.as_csv(points))
  (outcome.exit_code, outcome.stdout.cut('\n').0)
}

// Measures the readings at 1 Hz, 2 Hz and so on.
pub fn at_each_hertz(readings: [Complex]) -> List<Point> {
  List.filled_by(readings.size, i => Point { line: i + 2, hz: F64(i + 1), ohms: readings[i] })
}

pub fn refusal(message: Str) -> CommandResult {
  CommandResult { exit_code: 2, stderr: "eisfit: {message}\n" }
}

test "a whole report" with scenarios {
  with_tool(() => {
    expect run_command("rough.csv {cell} -m Rb -m Rb-CPE -m Rb-C --min-hz 5").stdout == """
      Conductivity: 4.999 mS/cm

      Models, which are adequate up to a misfit of 2.00%:
        model   parameters  misfit  adequate  Rb (ohm)
        Rb               1  72.19%  no           50.01
        Rb-CPE           3   0.29%  yes          50.01
        Rb-C             2   0.29%  yes          50.01

      Simplest adequate model: Rb-C
        Rb     50.01  ohm
        C   1.000e-5  F

      Leftover errors (measured - fitted) / |Z|, at worst 0.43% on line 4:
        line     Hz    real  imaginary
           3  10000   0.38%     -0.02%
           4   1000  -0.40%     -0.16%
           6     30   0.00%      0.09%
           7     10   0.00%     -0.04%

      Frequencies: 4 used, 3 left out
        line       Hz  reason
           2  1000000  inductive, which no resistive or capacitive element is
           5      100  a value is missing or isn't a number
           8        1  below --min-hz

      """
  })
}

test "the sample gives the results that README.md shows" with scenarios {
  with_tool(() => {
    expect run_command("blocking.csv {cell} -m Rb-C -m Rb-CPE -m 'p(Rb,C)-CPE'").stdout.lines()[0]
      == "Conductivity: 4.996 mS/cm"
    expect run_command("blocking.csv {cell} -m Rb-CPE --max-hz 30").stdout.lines()[0]
      == "Conductivity withheld: the sweep doesn't determine Rb, "
        + "as Rb-CPE fits about as well with 45.98 ohm as with 48.28."
  })
}

// Returns the rows that start with a line's number, in order of that, and without their padding.
pub fn numbered_rows(report: Str) -> List<Text> {
  report.lines()
    .map(row => row.words().list())
    .filter(words => words.first()?.to_int() is not none)
    .sorted_by(words => words[0].to_int() else panic("it starts with a number"))
    .map(words => words.filter(word => not word.ends_with("%")).join(" "))
}

test "two readings that are both 1% from the model don't pin down Rb" with scenarios {
  with_tool(() => {
    expect headline(at_each_hertz(List.filled(2, Complex { re: 50, im: -0.5 })), "-m Rb")
      == (
        1,
        "Conductivity withheld: the sweep doesn't determine Rb, "
          + "as Rb fits about as well with 47.62 ohm as with 50.00.",
      )
  })
}

test "measuring one frequency again doesn't make it two" with scenarios {
  with_tool(() => {
    points = List.filled(each(0, 20), Point { line: 2, hz: 100, ohms: resistor(50) })
    expect headline(points, "-m Rb")
      == (1, "Conductivity withheld: these models need at least 2 different usable frequencies.")
  })
}

test "the flat end of a sweep with the wrong sign isn't taken for the electrolyte" with scenarios {
  with_tool(() => {
    points = Scan { top_hz: 1e4, decades: 5 }.measure(w => {
      resistor(20) + parallel(resistor(150), capacitor(-1e-5, w))
    })

    expect headline(points, "-m Rb") == (1, check_signs)
  })
}

test "a wrong sign gets no conductivity, even if most of the sweep is flat" with scenarios {
  with_tool(() => {
    points = Scan { decades: 6 }.measure(w => {
      resistor(20) + parallel(resistor(150), capacitor(-1e-7, w))
    })

    expect headline(points, "-m Rb")
      == (
        1,
        "Conductivity withheld: line 2 is inductive, and its real part is well below the "
          + "fitted Rb of 170.0 ohm, so check the signs and the leads.",
      )
  })
}

test "a sweep may have as many unphysical readings as usable ones, and no more" with scenarios {
  with_tool(() => {
    // Readings that are left out for another reason count on neither side.
    unusable = List.filled(each(0, 5), resistor(0))
    negative_count = each(0..=3)
    readings = List.filled(3, resistor(50))
      + List.filled(negative_count, resistor(-50))
      + List.filled(3 - negative_count, Complex { re: 50, im: 9 })
      + unusable
    expect headline(at_each_hertz(readings), "-m Rb") == (0, "Conductivity: 5.000 mS/cm")

    one_more = each(resistor(-50), Complex { re: 50, im: 9 })
    expect headline(at_each_hertz(readings + [one_more]), "-m Rb") == (1, check_signs)
  })
}

test "one more frequency than the largest model has parameters is just enough" with scenarios {
  with_tool(() => {
    models = each("-m Rb -m 'p(Rb,C)'", "-m 'p(Rb,C)' -m Rb")
    expect headline(at_each_hertz(List.filled(3, resistor(50))), models)
      == (0, "Conductivity: 5.000 mS/cm")
    expect headline(at_each_hertz(List.filled(2, resistor(50))), models)
      == (1, "Conductivity withheld: these models need at least 3 different usable frequencies.")
  })
}

test "an inadequate model gives no conductivity" with scenarios {
  with_tool(() => {
    points = Scan {}.measure(w => cells.blocking(w))
    expect headline(points, "-m Rb -m Rb-C") == (1, "Conductivity withheld: no model is adequate.")
    expect headline(points, "-m Rb -m Rb-C -m Rb-CPE") == (0, "Conductivity: 5.000 mS/cm")
  })
}

test "two circuits with the same impedance disagree, unless the tolerance allows it"
    with scenarios {
  with_tool(() => {
    // The second model fits this exactly too, but with 110 ohms for its Rb.
    points = Scan {}.measure(w => resistor(100) + parallel(resistor(1000), capacitor(1e-6, w)))
    models = "-m 'Rb-p(R1,C1)' -m 'p(Rb-C1,R1)'"
    expect headline(points, "{models} --tolerance 9.9")
      == (
        1,
        "Conductivity withheld: Rb-p(R1,C1) and p(Rb-C1,R1) are both adequate, "
          + "but disagree about it by more than 9.90%.",
      )
    expect headline(points, "{models} --tolerance 10.1").0 == 0
  })
}

test "one adequate model isn't enough if the sweep stops too low" with scenarios {
  with_tool(() => {
    points = Scan { top_hz: 1, decades: 2 }.measure(w => cells.blocking(w))
    expect headline(points, "-m Rb-CPE")
      == (
        1,
        "Conductivity withheld: the sweep doesn't determine Rb, "
          + "as Rb-CPE fits about as well with 47.62 ohm as with 50.00.",
      )
  })
}

test "a sweep or a model that can't be read is refused" with scenarios {
  with_tool(() => {
    expect run_command("x {cell} -m Rb") == refusal("\"x\": no such file or folder")
    expect run_command("- {cell} -m Rb", input: "") == refusal("the sweep is empty")
    expect run_command("rough.csv {cell} -m Rb --skip-line 1")
      == refusal("--skip-line 1: that line isn't a measurement")
    expect run_command("rough.csv {cell} -m Rb-L")
      == refusal("model Rb-L, column 4: expected Rb, R, C, CPE, W, Ws, Wo or p(")
  })
}

test "options that make no sense are refused" with scenarios {
  with_tool(() => {
    options = each(
      "{cell} -m Rb --min-hz 9 --max-hz 1",
      "{cell} -m Rb --min-hz 0",
      "{cell} -m Rb --max-misfit 0",
      "{cell} -m Rb --max-misfit nan",
      "{cell} -m Rb --tolerance -1",
      "{cell} -m Rb --lead-ohms -0.1",
      "{cell} -m Rb --lead-ohms 1.1e30",
      "{cell} -m Rb --lead-ohms nan",
      "{cell} -m Rb --lead-ohms 1 --lead-error -1",
      "{cell} -m Rb --lead-ohms 1 --lead-error 100.1",
      "{cell} -m Rb --lead-error 10",
      "--gap-cm 1 --area-cm2 0 -m Rb",
      "--gap-cm 1 -m Rb",
      cell,
    )

    expect run_command("rough.csv {options}").exit_code == 2
  })
}

pub const coin = "--gap-cm 0.0025 --area-cm2 2"

test "a short that can't be read or used is refused" with scenarios {
  with_tool(() => {
    expect run_command("rough.csv {cell} -m Rb --short x")
      == refusal("--short: \"x\": no such file or folder")
    expect run_command("rough.csv {cell} -m Rb --short -", input: "")
      == refusal("--short: the sweep is empty")
    expect run_command("rough.csv {cell} -m Rb --short -", input: "1,0.3,0")
      == refusal("--short: the header needs one column named frequency_hz")

    (options, message) = each(
      (
        "--short coin_short.csv --lead-ohms 0.3",
        "give either --short or --lead-ohms, and not both",
      ),
      ("--short -", "the sweep and the short can't both be standard input"),
    )

    outcome = run_command("- {coin} -m Rb-C -m Rb-CPE {options}", input: text_of("coin_cell.csv"))
    expect outcome.exit_code == 2 and outcome.stdout == "" and outcome.stderr.contains(message)
  })
}

pub const unit_cell = "--gap-cm 1 --area-cm2 1"

test "two sweeps in one file get no conductivity, though each has one alone" with scenarios {
  with_tool(() => {
    command = "- {unit_cell} -m Rb-CPE --row f"
    lines = text_of("two_cells.csv").lines()
    expect run_command(command, input: lines[..42].join("\n")).stdout.starts_with("f,25.00,")
    expect run_command(command, input: lines[42..].join("\n")).stdout.starts_with("f,16.67,")

    outcome = run_command(command, input: text_of("two_cells.csv"))
    expect outcome.stdout
      == "f,,,,,\"line 43 is a second header, so give each sweep its own file\"\n"
    expect outcome.exit_code == 1 and numbered_rows(outcome.stderr) == ["43 ? a second header"]
  })
}

test "a second header withholds it even if the sweeps agree, or the line is skipped"
    with scenarios {
  with_tool(() => {
    skip = each("", "--skip-line 7")
    outcome = run_command("measured_twice.csv {unit_cell} -m Rb-C {skip}")
    expect outcome.exit_code == 1
    expect outcome.stdout == """
      Conductivity withheld: line 7 is a second header, so give each sweep its own file.

      Usable frequencies:
        line      Hz
           2  100000
          11  100000
           3   10000
          10   10000
           4    1000
           9    1000
           5     100
           8     100

      Frequencies: 8 used, 2 left out
        line  Hz  reason
           6   ?  commented out
           7   ?  a second header

      """
  })
}

test "the first of several headers is named, before any other reason" with scenarios {
  with_tool(() => {
    header = "frequency_hz,real_ohm,imag_ohm\n"
    readings = each("1,50,0\n2,50,0\n", "1,50,9\n2,-50,0\n", "\n# none\n")
    expect run_command("- {cell} -m Rb", input: header + readings + header + header).stdout
      .starts_with("Conductivity withheld: line 4 is a second header")
  })
}

// With 1 microhenry, the model fits this exactly at 50 ohms.
test "inductance that spoils the true fit doesn't leave the other arc as Rb" with scenarios {
  with_tool(() => {
    expect run_command("slightly_inductive.csv {unit_cell} -m 'p(Rb,C1)-p(R1,CPE)' --row a")
      == CommandResult {
        exit_code: 1,
        stdout: "a,,\"p(Rb,C1)-p(R1,CPE)\",976.9,1.85,\"the sweep doesn't determine Rb, "
          + "as p(Rb,C1)-p(R1,CPE) fits about as well with 50.00 ohm as with 976.9\"\n",
      }
  })
}

test "a fit that mistakes diffusion for Rb is only a rival to the true one" with scenarios {
  set_time_limit(120s)
  with_tool(() => {
    model = "p(Rb,C1)-p(R1-Ws,CPE)"
    expect run_command("open_diffusion.csv {unit_cell} -m '{model}' --row d") == CommandResult {
      exit_code: 1,
      stdout: "d,,\"{model}\",999.8,0.00,\"the sweep doesn't determine Rb, "
        + "as {model} fits about as well with 15760 ohm as with 999.8\"\n",
    }
  })
}

test "a cell with finite diffusion gets its own conductivity" with scenarios {
  set_time_limit(120s)
  with_tool(() => {
    model = "p(Rb,C1)-p(R1-Ws,CPE)"
    expect run_command("determined_diffusion.csv {unit_cell} -m '{model}' --row e")
      == CommandResult { stdout: "e,1.479,\"{model}\",676.0,0.00,\n" }
  })
}
