// Taking the leads out, by --lead-ohms or --short, and the doubt that they leave.
import server/scenarios { CommandResult, run_command }
import ../cells { resistor }
import ../main { at_each_hertz, cell, coin, headline, unit_cell, with_tool }

test "leads with no resistance still have their inductance fitted" with scenarios {
  with_tool(() => {
    outcome = run_command("long_cables.csv {coin} -m Rb-C --lead-ohms 0")
    expect outcome.exit_code == 0
    expect outcome.stdout == """
      Conductivity: 1.250 mS/cm

      Leads: 0 ohm, give or take 0

      Models, which are adequate up to a misfit of 2.00%:
        model  parameters  misfit  adequate  Rb (ohm)
        Rb-C            3   0.14%  yes         0.9997

      Simplest adequate model: Rb-C
        Rb         0.9997  ohm
        C        9.997e-5  F
        leads.L  2.999e-6  H

      Leftover errors (measured - fitted) / |Z|, at worst 0.27% on line 10:
        line       Hz    real  imaginary
           2  1000000   0.10%     -0.09%
           3   300000  -0.06%      0.08%
           4   100000  -0.09%      0.04%
           5    30000   0.04%     -0.06%
           6    10000  -0.10%      0.03%
           7     3000   0.13%     -0.05%
           8     1000  -0.02%      0.19%
           9      300  -0.05%     -0.02%
          10      100   0.24%     -0.12%

      Frequencies: 9 used, 0 left out

      """
  })
}

test "the leads' inductance takes one more frequency" with scenarios {
  with_tool(() => {
    expect headline(at_each_hertz(List.filled(3, resistor(51))), "-m Rb --lead-ohms 1")
      == (0, "Conductivity: 5.000 mS/cm")
    expect headline(at_each_hertz(List.filled(2, resistor(51))), "-m Rb --lead-ohms 1")
      == (1, "Conductivity withheld: these models need at least 3 different usable frequencies.")
  })
}

test "an inductive line is compared with Rb once the leads have come off it" with scenarios {
  with_tool(() => {
    outcome = run_command("glitch.csv {coin} -m Rb-C --lead-ohms 0.5")
    expect outcome.exit_code == 1
    expect outcome.stdout == """
      Conductivity withheld: line 11 is inductive, and its real part is well below the fitted Rb of 5.001 ohm, so check the signs and the leads.

      Leads: 0.5000 ohm, give or take 0.05000

      Models, which are adequate up to a misfit of 2.00%:
        model  parameters  misfit  adequate  Rb (ohm)
        Rb-C            3   0.15%  yes          5.001

      Simplest adequate model: Rb-C
        Rb          5.001  ohm
        C        9.999e-5  F
        leads.L  1.000e-6  H

      Leftover errors (measured - fitted) / |Z|, at worst 0.25% on line 10:
        line       Hz    real  imaginary
           2  1000000  -0.13%      0.02%
           3   300000   0.09%     -0.06%
           4   100000  -0.15%     -0.01%
           5    30000   0.03%      0.11%
           6    10000  -0.14%     -0.13%
           7     3000   0.06%      0.05%
           8     1000   0.14%      0.10%
           9      300  -0.02%     -0.02%
          10      100   0.25%     -0.02%

      Frequencies: 9 used, 1 left out
        line    Hz  reason
          11  2000  more inductive than any leads

      """
  })
}

test "the coin cell and its short give the report that README.md shows" with scenarios {
  with_tool(() => {
    outcome = run_command("coin_cell.csv {coin} -m Rb-C -m Rb-CPE --short coin_short.csv")
    expect outcome.exit_code == 0
    expect outcome.stdout == """
      Conductivity: 0.6249 mS/cm

      Leads: 0.3000 ohm, give or take 0.03000

      Models, which are adequate up to a misfit of 2.00%:
        model   parameters  misfit  adequate  Rb (ohm)
        Rb-C             3  14.76%  no           2.163
        Rb-CPE           4   0.17%  yes          2.000

      Simplest adequate model: Rb-CPE
        Rb          2.000  ohm
        CPE.Q    2.001e-5  S*s^n
        CPE.n      0.8999
        leads.L  1.049e-6  H

      Leftover errors (measured - fitted) / |Z|, at worst 0.37% on line 10:
        line       Hz    real  imaginary
           2  1000000  -0.18%      0.03%
           3   300000   0.07%      0.02%
           4   100000   0.01%     -0.13%
           5    30000  -0.04%     -0.02%
           6    10000   0.08%      0.04%
           7     3000  -0.02%     -0.06%
           8     1000  -0.10%      0.01%
           9      300   0.12%     -0.20%
          10      100  -0.31%      0.20%

      Frequencies: 9 used, 0 left out

      Short's frequencies: 3 used, 0 left out

      """
  })
}

test "a short is interpolated, and each file's unusable lines are listed" with scenarios {
  with_tool(() => {
    outcome = run_command("rising_leads.csv {coin} -m Rb-C --short rough_short.csv --max-hz 500000")
    expect outcome.exit_code == 0
    expect outcome.stdout == """
      Conductivity: 0.4165 mS/cm

      Leads: 0.2000 ohm, give or take 0.02000

      Models, which are adequate up to a misfit of 2.00%:
        model  parameters  misfit  adequate  Rb (ohm)
        Rb-C            3   0.10%  yes          3.001

      Simplest adequate model: Rb-C
        Rb          3.001  ohm
        C        9.999e-5  F
        leads.L  9.888e-7  H

      Leftover errors (measured - fitted) / |Z|, at worst 0.14% on line 9:
        line      Hz    real  imaginary
           4  100000  -0.04%     -0.02%
           5   30000   0.08%      0.08%
           6   10000   0.11%     -0.03%
           7    3000   0.01%     -0.02%
           8    1000  -0.10%      0.02%
           9     300  -0.14%     -0.03%
          10     100   0.06%      0.02%

      Frequencies: 7 used, 2 left out
        line       Hz  reason
           2  1000000  above --max-hz
           3   300000  above the short's highest frequency

      Short's frequencies: 3 used, 2 left out
        line    Hz  reason
           5  3000  a value is missing or isn't a number
           6    10  a negative real part, which no passive cell has

      """
  })
}

test "the leads and the short are reported even if nothing is fitted" with scenarios {
  with_tool(() => {
    outcome = run_command("three_points.csv {coin} -m Rb-C --short coin_short.csv")
    expect outcome.exit_code == 1
    expect outcome.stdout == """
      Conductivity withheld: these models need at least 4 different usable frequencies.

      Leads: 0.3000 ohm, give or take 0.03000

      Usable frequencies:
        line      Hz
           2  100000
           3   10000
           4    1000

      Frequencies: 3 used, 0 left out

      Short's frequencies: 3 used, 0 left out

      """
  })
}

test "the sweep's window and skipped lines don't apply to the short, which may be piped in"
    with scenarios {
  with_tool(() => {
    options = "{cell} -m Rb-C --short - --min-hz 5 --max-hz 2e4 --skip-line 3"
    short = "frequency_hz,real_ohm,minus_imag_ohm\r1e6,1,-900\r1,0.5,0\r"
    lines = run_command("rough.csv {options}", input: short).stdout.lines()
    expect lines[2] == "Leads: 0.5000 ohm, give or take 0.05000"
    expect lines.last() == "Short's frequencies: 2 used, 0 left out"
  })
}

test "a cell that's small beside the doubt in its leads gets no conductivity" with scenarios {
  with_tool(() => {
    outcome = run_command("half_ohm.csv {coin} -m Rb-C --lead-ohms 0.3")
    expect outcome.exit_code == 1
    expect outcome.stdout == """
      Conductivity withheld: the leads may be off by 0.03000 ohm, which is too much for an Rb of 0.4999 ohm.

      Leads: 0.3000 ohm, give or take 0.03000

      Models, which are adequate up to a misfit of 2.00%:
        model  parameters  misfit  adequate  Rb (ohm)
        Rb-C            3   0.15%  yes         0.4999

      Simplest adequate model: Rb-C
        Rb         0.4999  ohm
        C        9.989e-5  F
        leads.L  4.997e-7  H

      Leftover errors (measured - fitted) / |Z|, at worst 0.24% on line 2:
        line       Hz    real  imaginary
           2  1000000   0.24%      0.00%
           3   300000   0.05%      0.07%
           4   100000   0.10%     -0.11%
           5    30000  -0.02%     -0.06%
           6    10000  -0.09%     -0.06%
           7     3000  -0.04%      0.03%
           8     1000  -0.08%      0.14%
           9      300  -0.05%     -0.21%
          10      100   0.12%      0.08%

      Frequencies: 9 used, 0 left out

      """
  })
}

test "leads that are known better give a small cell its conductivity" with scenarios {
  with_tool(() => {
    outcome = run_command("half_ohm.csv {coin} -m Rb-C --short coin_short.csv --lead-error 5")
    expect outcome.exit_code == 0
    expect outcome.stdout == """
      Conductivity: 2.501 mS/cm

      Leads: 0.3000 ohm, give or take 0.01500

      Models, which are adequate up to a misfit of 2.00%:
        model  parameters  misfit  adequate  Rb (ohm)
        Rb-C            3   0.15%  yes         0.4999

      Simplest adequate model: Rb-C
        Rb         0.4999  ohm
        C        9.989e-5  F
        leads.L  4.997e-7  H

      Leftover errors (measured - fitted) / |Z|, at worst 0.24% on line 2:
        line       Hz    real  imaginary
           2  1000000   0.24%      0.00%
           3   300000   0.05%      0.07%
           4   100000   0.10%     -0.11%
           5    30000  -0.02%     -0.06%
           6    10000  -0.09%     -0.06%
           7     3000  -0.04%      0.03%
           8     1000  -0.08%      0.14%
           9      300  -0.05%     -0.21%
          10      100   0.12%      0.08%

      Frequencies: 9 used, 0 left out

      Short's frequencies: 3 used, 0 left out

      """
  })
}

// The doubt alone is 4.5% of Rb, which is within the tolerance.
test "the noise and the doubt add up" with scenarios {
  with_tool(() => {
    options = "{coin} -m Rb-CPE --lead-ohms 0.3 --lead-error 30 --row 'cell 9'"
    expect run_command("doubtful_coin_cell.csv {options}") == CommandResult {
      exit_code: 1,
      stdout: "cell 9,,Rb-CPE,1.997,0.24,"
        + "\"the leads may be off by 0.09000 ohm, which is too much for an Rb of 1.997 ohm\"\n",
    }
  })
}

// The cell has an Rb of 5 ohms, and its leads have 2.18.
test "leads that are off by less than the doubt don't leave the other arc as Rb" with scenarios {
  with_tool(() => {
    command = "understated_leads.csv {unit_cell} -m 'p(Rb,C1)-p(R1,CPE)'"
    expect run_command("{command} --lead-ohms 2.18 --row c")
      == CommandResult { stdout: "c,200.0,\"p(Rb,C1)-p(R1,CPE)\",5.000,0.00,\n" }
    expect run_command("{command} --lead-ohms 2 --row b") == CommandResult {
      exit_code: 1,
      stdout: "b,,\"p(Rb,C1)-p(R1,CPE)\",14.51,1.73,"
        + "\"the leads may be off by 0.2000 ohm, which is too much for an Rb of 14.51 ohm\"\n",
    }
  })
}

test "the leads and their error may be at either end of their ranges" with scenarios {
  with_tool(() => {
    (options, exit_code, paragraph) = each(
      ("--lead-ohms 0.3 --lead-error 0", 0, "Leads: 0.3000 ohm, give or take 0"),
      ("--lead-ohms 0.3 --lead-error 100", 1, "Leads: 0.3000 ohm, give or take 0.3000"),
      ("--lead-ohms 1e30", 1, "Leads: 1.000e30 ohm, give or take 1.000e29"),
    )

    outcome = run_command("half_ohm.csv {coin} -m Rb-C {options}")
    expect outcome.exit_code == exit_code and outcome.stdout.lines()[2] == paragraph
  })
}
