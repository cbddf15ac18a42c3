// When the conductivity is withheld, for any reason but a rival or the leads.
import server/scenarios { run_command }
import ../cells { Scan, capacitor, parallel, resistor }
import ../complex { Complex }
import ../main { at_each_hertz, cell, headline, numbered_rows, text_of, unit_cell, with_tool }
import ../sweep { Point }

test "two sweeps in one file get no conductivity, though each has one alone" with scenarios {
  with_tool(() => {
    command = "- {unit_cell} -m Rb-CPE --row f"
    lines = text_of("two_cells.csv").lines()
    expect run_command(command, input: lines[..42].join("\n")).stdout.starts_with("f,25.00,")
    expect run_command(command, input: lines[42..].join("\n")).stdout.starts_with("f,16.67,")

    outcome = run_command(command, input: text_of("two_cells.csv"))
    expect outcome.stdout
      == "f,,,,,\"line 43 is a second header, so give each sweep its own file\"\n"
    expect outcome.exit_code == 1 and numbered_rows(outcome.stderr) == ["43 ? a second header"]
  })
}

test "a second header withholds it even if the sweeps agree, or the line is skipped"
    with scenarios {
  with_tool(() => {
    skip = each("", "--skip-line 7")
    outcome = run_command("measured_twice.csv {unit_cell} -m Rb-C {skip}")
    expect outcome.exit_code == 1
    expect outcome.stdout == """
      Conductivity withheld: line 7 is a second header, so give each sweep its own file.

      Usable frequencies:
        line      Hz
           2  100000
          11  100000
           3   10000
          10   10000
           4    1000
           9    1000
           5     100
           8     100

      Frequencies: 8 used, 2 left out
        line  Hz  reason
           6   ?  commented out
           7   ?  a second header

      """
  })
}

test "the first of several headers is named, before any other reason" with scenarios {
  with_tool(() => {
    header = "frequency_hz,real_ohm,imag_ohm\n"
    readings = each("1,50,0\n2,50,0\n", "1,50,9\n2,-50,0\n", "\n# none\n")
    expect run_command("- {cell} -m Rb", input: header + readings + header + header).stdout
      .starts_with("Conductivity withheld: line 4 is a second header")
  })
}

const check_signs =
  "Conductivity withheld: most of the sweep is inductive or negative, so check its signs."

test "a sweep that's mostly inductive has its lines listed, and isn't fitted" with scenarios {
  with_tool(() => {
    outcome = run_command("wrong_sign.csv {cell} -m Rb")
    expect outcome.exit_code == 1
    expect outcome.stdout == """
      Conductivity withheld: most of the sweep is inductive or negative, so check its signs.

      Usable frequencies:
        line   Hz
           7    1
           8  0.3

      Frequencies: 2 used, 5 left out
        line     Hz  reason
           2  10000  inductive, which no resistive or capacitive element is
           3   1000  inductive, which no resistive or capacitive element is
           4    300  inductive, which no resistive or capacitive element is
           5    100  inductive, which no resistive or capacitive element is
           6     30  inductive, which no resistive or capacitive element is

      """
  })
}

test "the flat end of a sweep with the wrong sign isn't taken for the electrolyte" with scenarios {
  with_tool(() => {
    points = Scan { top_hz: 1e4, decades: 5 }.measure(w => {
      resistor(20) + parallel(resistor(150), capacitor(-1e-5, w))
    })

    expect headline(points, "-m Rb") == (1, check_signs)
  })
}

test "a sweep may have as many unphysical readings as usable ones, and no more" with scenarios {
  with_tool(() => {
    // Readings that are left out for another reason count on neither side.
    unusable = List.filled(each(0, 5), resistor(0))
    negative_count = each(0..=3)
    readings = List.filled(3, resistor(50))
      + List.filled(negative_count, resistor(-50))
      + List.filled(3 - negative_count, Complex { re: 50, im: 9 })
      + unusable
    expect headline(at_each_hertz(readings), "-m Rb") == (0, "Conductivity: 5.000 mS/cm")

    one_more = each(resistor(-50), Complex { re: 50, im: 9 })
    expect headline(at_each_hertz(readings + [one_more]), "-m Rb") == (1, check_signs)
  })
}

test "a wrong sign gets no conductivity, even if most of the sweep is flat" with scenarios {
  with_tool(() => {
    points = Scan { decades: 6 }.measure(w => {
      resistor(20) + parallel(resistor(150), capacitor(-1e-7, w))
    })

    expect headline(points, "-m Rb")
      == (
        1,
        "Conductivity withheld: line 2 is inductive, and its real part is well below the "
          + "fitted Rb of 170.0 ohm, so check the signs and the leads.",
      )
  })
}

test "measuring one frequency again doesn't make it two" with scenarios {
  with_tool(() => {
    points = List.filled(each(0, 20), Point { line: 2, hz: 100, ohms: resistor(50) })
    expect headline(points, "-m Rb")
      == (1, "Conductivity withheld: these models need at least 2 different usable frequencies.")
  })
}

test "one more frequency than the largest model has parameters is just enough" with scenarios {
  with_tool(() => {
    models = each("-m Rb -m 'p(Rb,C)'", "-m 'p(Rb,C)' -m Rb")
    expect headline(at_each_hertz(List.filled(3, resistor(50))), models)
      == (0, "Conductivity: 5.000 mS/cm")
    expect headline(at_each_hertz(List.filled(2, resistor(50))), models)
      == (1, "Conductivity withheld: these models need at least 3 different usable frequencies.")
  })
}

test "an inadequate model gives no conductivity" with scenarios {
  with_tool(() => {
    points = Scan {}.measure(w => cells.blocking(w))
    expect headline(points, "-m Rb -m Rb-C") == (1, "Conductivity withheld: no model is adequate.")
    expect headline(points, "-m Rb -m Rb-C -m Rb-CPE") == (0, "Conductivity: 5.000 mS/cm")
  })
}

test "two models that disagree are both shown, with the simpler in full" with scenarios {
  with_tool(() => {
    models = "-m 'Rb-p(R1,C1)' -m 'p(Rb-CPE,R1)'"
    outcome = run_command("leaky_cell.csv {cell} {models} --tolerance 8")
    expect outcome.exit_code == 1
    expect outcome.stdout == """
      Conductivity withheld: Rb-p(R1,C1) and p(Rb-CPE,R1) are both adequate, but disagree about it by more than 8.00%.

      Models, which are adequate up to a misfit of 2.00%:
        model         parameters  misfit  adequate  Rb (ohm)
        Rb-p(R1,C1)            3   0.16%  yes          100.1
        p(Rb-CPE,R1)           4   0.16%  yes          110.1

      Simplest adequate model: Rb-p(R1,C1)
        Rb     100.1  ohm
        R1      1001  ohm
        C1  1.000e-6  F

      Leftover errors (measured - fitted) / |Z|, at worst 0.32% on line 9:
        line      Hz    real  imaginary
           2  100000   0.17%     -0.07%
           3   30000  -0.02%      0.01%
           4   10000   0.02%     -0.14%
           5    3000  -0.09%     -0.09%
           6    1000  -0.13%     -0.10%
           7     300  -0.04%     -0.02%
           8     100  -0.11%      0.09%
           9      30  -0.11%     -0.30%
          10      10   0.06%     -0.03%

      Frequencies: 9 used, 0 left out

      """
  })
}

test "two circuits with the same impedance disagree, unless the tolerance allows it"
    with scenarios {
  with_tool(() => {
    // The second model fits this exactly too, but with 110 ohms for its Rb.
    points = Scan {}.measure(w => resistor(100) + parallel(resistor(1000), capacitor(1e-6, w)))
    models = "-m 'Rb-p(R1,C1)' -m 'p(Rb-C1,R1)'"
    expect headline(points, "{models} --tolerance 9.9")
      == (
        1,
        "Conductivity withheld: Rb-p(R1,C1) and p(Rb-C1,R1) are both adequate, "
          + "but disagree about it by more than 9.90%.",
      )
    expect headline(points, "{models} --tolerance 10.1").0 == 0
  })
}
