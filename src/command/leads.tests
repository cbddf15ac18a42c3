// Taking the leads out, by --lead-ohms or --short, and the doubt that they leave.
import server/scenarios { CommandResult, run_command }
import ../main { coin, with_tool }

// The doubt alone is 4.5% of Rb, which is within the tolerance.
test "the noise and the doubt add up" with scenarios {
  with_tool(() => {
    options = "{coin} -m Rb-CPE --lead-ohms 0.3 --lead-error 30 --row 'cell 9'"
    expect run_command("doubtful_coin_cell.csv {options}") == CommandResult {
      exit_code: 1,
      stdout: "cell 9,,Rb-CPE,1.997,0.24,"
        + "\"the leads may be off by 0.09000 ohm, which is too much for an Rb of 1.997 ohm\"\n",
    }
  })
}
