// When the conductivity is withheld, for any reason but the leads.
import server/scenarios { run_command }
import ../main { cell, with_tool }

test "two models that disagree are both shown, with the simpler in full" with scenarios {
  with_tool(() => {
    models = "-m 'Rb-p(R1,C1)' -m 'p(Rb-CPE,R1)'"
    outcome = run_command("leaky_cell.csv {cell} {models} --tolerance 8")
    expect outcome.exit_code == 1
    expect outcome.stdout == """
      Conductivity withheld: Rb-p(R1,C1) and p(Rb-CPE,R1) are both adequate, but disagree about it by more than 8.00%.

      Models, which are adequate up to a misfit of 2.00%:
        model         parameters  misfit  adequate  Rb (ohm)
        Rb-p(R1,C1)            3   0.16%  yes          100.1
        p(Rb-CPE,R1)           4   0.16%  yes          110.1

      Simplest adequate model: Rb-p(R1,C1)
        Rb     100.1  ohm
        R1      1001  ohm
        C1  1.000e-6  F

      Leftover errors (measured - fitted) / |Z|, at worst 0.32% on line 9:
        line      Hz    real  imaginary
           2  100000   0.17%     -0.07%
           3   30000  -0.02%      0.01%
           4   10000   0.02%     -0.14%
           5    3000  -0.09%     -0.09%
           6    1000  -0.13%     -0.10%
           7     300  -0.04%     -0.02%
           8     100  -0.11%      0.09%
           9      30  -0.11%     -0.30%
          10      10   0.06%     -0.03%

      Frequencies: 9 used, 0 left out

      """
  })
}

test "a sweep that's mostly inductive has its lines listed, and isn't fitted" with scenarios {
  with_tool(() => {
    outcome = run_command("wrong_sign.csv {cell} -m Rb")
    expect outcome.exit_code == 1
    expect outcome.stdout == """
      Conductivity withheld: most of the sweep is inductive or negative, so check its signs.

      Usable frequencies:
        line   Hz
           7    1
           8  0.3

      Frequencies: 2 used, 5 left out
        line     Hz  reason
           2  10000  inductive, which no resistive or capacitive element is
           3   1000  inductive, which no resistive or capacitive element is
           4    300  inductive, which no resistive or capacitive element is
           5    100  inductive, which no resistive or capacitive element is
           6     30  inductive, which no resistive or capacitive element is

      """
  })
}
