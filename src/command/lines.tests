// Which lines of the sweep and of the short are used, and how the others are listed.
import server/scenarios { run_command }
import ../main { cell, coin, text_of, with_tool }

test "an untidy export is read, and a damaged line that's skipped is listed as damaged"
    with scenarios {
  with_tool(() => {
    options = "{cell} -m Rb-C -m Rb-CPE --min-hz 5 --skip-line 7 --skip-line 10"
    outcome = run_command("- {options}", input: text_of("untidy_export.tsv"))
    expect outcome.exit_code == 0
    expect outcome.stdout == """
      Conductivity: 4.998 mS/cm

      Models, which are adequate up to a misfit of 2.00%:
        model   parameters  misfit  adequate  Rb (ohm)
        Rb-C             2  14.86%  no           52.28
        Rb-CPE           3   0.13%  yes          50.02

      Simplest adequate model: Rb-CPE
        Rb        50.02  ohm
        CPE.Q  1.996e-5  S*s^n
        CPE.n    0.8802

      Leftover errors (measured - fitted) / |Z|, at worst 0.17% on line 5:
        line      Hz    real  imaginary
          14  100000  -0.03%      0.12%
          13   30000  -0.13%      0.10%
          12   10000  -0.06%     -0.03%
          11    3000   0.16%      0.01%
           9     300   0.11%      0.02%
           8     100   0.07%     -0.05%
           6      30  -0.12%     -0.08%
           5      10  -0.15%      0.08%

      Frequencies: 8 used, 5 left out
        line      Hz  reason
           4       3  below --min-hz
           7      50  named by --skip-line
          10    1000  a value is missing or isn't a number
          15  200000  the impedance is zero or out of range
          16       ?  its cells don't match the header's

      """
  })
}

test "a short's comment and second header are listed after a whole report" with scenarios {
  with_tool(() => {
    command = "second_coin_cell.csv {coin} -m Rb-CPE --short -"
    outcome = run_command(command, input: text_of("edited_short.csv"))
    expect outcome.exit_code == 0
    expect outcome.stdout == """
      Conductivity: 0.6246 mS/cm

      Leads: 0.3000 ohm, give or take 0.03000

      Models, which are adequate up to a misfit of 2.00%:
        model   parameters  misfit  adequate  Rb (ohm)
        Rb-CPE           4   0.12%  yes          2.001

      Simplest adequate model: Rb-CPE
        Rb          2.001  ohm
        CPE.Q    2.002e-5  S*s^n
        CPE.n      0.8999
        leads.L  1.001e-6  H

      Leftover errors (measured - fitted) / |Z|, at worst 0.21% on line 9:
        line       Hz    real  imaginary
           2  1000000  -0.01%      0.00%
           3   300000  -0.09%      0.00%
           4   100000   0.04%      0.03%
           5    30000   0.10%     -0.08%
           6    10000  -0.04%     -0.06%
           7     3000  -0.11%     -0.01%
           8     1000   0.00%      0.04%
           9      300   0.03%      0.21%
          10      100   0.07%     -0.18%

      Frequencies: 9 used, 0 left out

      Short's frequencies: 3 used, 2 left out
        line  Hz  reason
           3   ?  commented out
           5   ?  a second header

      """
  })
}
