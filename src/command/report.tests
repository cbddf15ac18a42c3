// What the whole report looks like.
import server/scenarios { run_command }
import ../main { cell, with_tool }

// The sweep is of 50 ohms in series with 10 microfarads, rounded, and with a few bad lines.
test "a whole report" with scenarios {
  with_tool(() => {
    expect run_command("rough.csv {cell} -m Rb -m Rb-CPE -m Rb-C --min-hz 5").stdout == """
      Conductivity: 4.999 mS/cm

      Models, which are adequate up to a misfit of 2.00%:
        model   parameters  misfit  adequate  Rb (ohm)
        Rb               1  72.19%  no           50.01
        Rb-CPE           3   0.29%  yes          50.01
        Rb-C             2   0.29%  yes          50.01

      Simplest adequate model: Rb-C
        Rb     50.01  ohm
        C   1.000e-5  F

      Leftover errors (measured - fitted) / |Z|, at worst 0.43% on line 4:
        line     Hz    real  imaginary
           3  10000   0.38%     -0.02%
           4   1000  -0.40%     -0.16%
           6     30   0.00%      0.09%
           7     10   0.00%     -0.04%

      Frequencies: 4 used, 3 left out
        line       Hz  reason
           2  1000000  inductive, which no resistive or capacitive element is
           5      100  a value is missing or isn't a number
           8        1  below --min-hz

      """
  })
}

test "the sample gives the results that README.md shows" with scenarios {
  with_tool(() => {
    expect run_command("blocking.csv {cell} -m Rb-C -m Rb-CPE -m 'p(Rb,C)-CPE'").stdout.lines()[0]
      == "Conductivity: 4.996 mS/cm"
    expect run_command("blocking.csv {cell} -m Rb-CPE --max-hz 30").stdout.lines()[0]
      == "Conductivity withheld: the sweep doesn't determine Rb, "
        + "as Rb-CPE fits about as well with 45.98 ohm as with 48.28."
  })
}

test "a report gives each value of finite diffusion, with its unit" with scenarios {
  with_tool(() => {
    outcome = run_command("insertion.csv {cell} -m 'Rb-p(R1,C)-Wo'")
    expect outcome.exit_code == 0
    expect outcome.stdout == """
      Conductivity: 12.50 mS/cm

      Models, which are adequate up to a misfit of 2.00%:
        model          parameters  misfit  adequate  Rb (ohm)
        Rb-p(R1,C)-Wo           5   0.12%  yes          19.99

      Simplest adequate model: Rb-p(R1,C)-Wo
        Rb         19.99  ohm
        R1         60.06  ohm
        C       1.999e-6  F
        Wo.R       89.92  ohm
        Wo.tau    0.2998  s

      Leftover errors (measured - fitted) / |Z|, at worst 0.21% on line 10:
        line      Hz    real  imaginary
           2  300000  -0.09%      0.04%
           3  100000   0.14%     -0.05%
           4   30000  -0.10%      0.00%
           5   10000   0.08%      0.13%
           6    3000  -0.11%     -0.09%
           7    1000   0.04%      0.09%
           8     300   0.10%      0.12%
           9     100  -0.07%     -0.02%
          10      30   0.20%     -0.03%
          11      10  -0.12%     -0.12%
          12       3  -0.02%      0.00%
          13       1  -0.06%     -0.03%
          14     0.3   0.01%      0.04%
          15     0.1   0.10%     -0.02%

      Frequencies: 14 used, 0 left out

      """
  })
}

test "a report shows the closest model if none is within --max-misfit" with scenarios {
  with_tool(() => {
    outcome = run_command("rough_randles.csv {cell} -m 'Rb-p(R1-W,C)' --max-misfit 1")
    expect outcome.exit_code == 1
    expect outcome.stdout == """
      Conductivity withheld: no model is adequate.

      Models, which are adequate up to a misfit of 1.00%:
        model         parameters  misfit  adequate  Rb (ohm)
        Rb-p(R1-W,C)           4   5.01%  no           20.84

      Closest model, which isn't adequate: Rb-p(R1-W,C)
        Rb     20.84  ohm
        R1     132.3  ohm
        W      434.6  ohm/s^0.5
        C   4.312e-6  F

      Leftover errors (measured - fitted) / |Z|, at worst 7.78% on line 6:
        line      Hz    real  imaginary
           2  100000  -3.57%     -0.99%
           3   30000  -2.71%     -2.67%
           4   10000  -0.34%     -4.70%
           5    3000   5.28%     -5.01%
           6    1000   7.36%      2.54%
           7     300  -3.63%      5.60%
           8     100  -3.51%     -3.33%
           9      30   2.11%     -2.77%
          10      10   3.24%      0.16%
          11       3   1.99%      2.11%
          12       1   0.20%      3.54%

      Frequencies: 11 used, 0 left out

      """
  })
}
