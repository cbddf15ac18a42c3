// These tests run the real main on a simulated machine.
import server/scenarios { CommandResult, run_command }

const rough = """
  frequency_hz,real_ohm,imag_ohm
  1e6,50,20
  1000,50,-16
  100,50,overload
  10,50,-1592
  1,50,-15915
  """

fn with_tool(scene: fn()) {
  scenarios.run(main, autostart: false, files: [("rough.csv", rough)], scene)
}

fn refusal(message: Str) -> CommandResult {
  CommandResult { exit_code: 2, stderr: "eisfit: {message}\n" }
}

test "every line that's left out is listed with its reason" with scenarios {
  with_tool(() => {
    expect run_command("rough.csv --min-hz 5 --skip-line 3").stdout == """
      Frequencies: 1 used, 4 left out
        line       Hz  reason
           2  1000000  inductive, which no resistive or capacitive element is
           3     1000  named by --skip-line
           4      100  a value is missing or isn't a number
           6        1  below --min-hz

      """
  })
}

test "a sweep that can't be read is refused" with scenarios {
  with_tool(() => {
    expect run_command("x") == refusal("\"x\": no such file or folder")
    expect run_command("-", input: "") == refusal("the sweep is empty")
    expect run_command("rough.csv --skip-line 1")
      == refusal("--skip-line 1: that line isn't a measurement")
  })
}

test "options that make no sense are refused" with scenarios {
  with_tool(() => {
    options = each("--min-hz 9 --max-hz 1", "--min-hz 0", "--max-misfit 0", "--max-misfit nan")
    expect run_command("rough.csv {options}").exit_code == 2
  })
}
