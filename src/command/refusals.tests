// Options and input that are refused, with exit code 2.
import server/scenarios { run_command }
import ../main { cell, coin, refusal, text_of, with_tool }

test "options that make no sense are refused" with scenarios {
  with_tool(() => {
    options = each(
      "{cell} -m Rb --min-hz 9 --max-hz 1",
      "{cell} -m Rb --min-hz 0",
      "{cell} -m Rb --max-misfit 0",
      "{cell} -m Rb --max-misfit nan",
      "{cell} -m Rb --tolerance -1",
      "{cell} -m Rb --lead-ohms -0.1",
      "{cell} -m Rb --lead-ohms 1.1e30",
      "{cell} -m Rb --lead-ohms nan",
      "{cell} -m Rb --lead-ohms 1 --lead-error -1",
      "{cell} -m Rb --lead-ohms 1 --lead-error 100.1",
      "{cell} -m Rb --lead-error 10",
      "--gap-cm 1 --area-cm2 0 -m Rb",
      "--gap-cm 1 -m Rb",
      cell,
    )

    expect run_command("rough.csv {options}").exit_code == 2
  })
}

test "a sweep or a model that can't be read is refused" with scenarios {
  with_tool(() => {
    expect run_command("x {cell} -m Rb") == refusal("\"x\": no such file or folder")
    expect run_command("- {cell} -m Rb", input: "") == refusal("the sweep is empty")
    expect run_command("rough.csv {cell} -m Rb --skip-line 1")
      == refusal("--skip-line 1: that line isn't a measurement")
    expect run_command("rough.csv {cell} -m Rb-L")
      == refusal("model Rb-L, column 4: expected Rb, R, C, CPE, W, Ws, Wo or p(")
  })
}

test "a model that names an element twice is refused" with scenarios {
  with_tool(() => {
    expect run_command("wrong_sign.csv {cell} -m 'Rb-p(R1,C)-C'")
      == refusal("model \"Rb-p(R1,C)-C\", column 12: C appears twice, so give each its own number")
  })
}

test "a short that can't be read or used is refused" with scenarios {
  with_tool(() => {
    expect run_command("rough.csv {cell} -m Rb --short x")
      == refusal("--short: \"x\": no such file or folder")
    expect run_command("rough.csv {cell} -m Rb --short -", input: "")
      == refusal("--short: the sweep is empty")
    expect run_command("rough.csv {cell} -m Rb --short -", input: "1,0.3,0")
      == refusal("--short: the header needs one column named frequency_hz")

    (options, message) = each(
      (
        "--short coin_short.csv --lead-ohms 0.3",
        "give either --short or --lead-ohms, and not both",
      ),
      ("--short -", "the sweep and the short can't both be standard input"),
    )

    outcome = run_command("- {coin} -m Rb-C -m Rb-CPE {options}", input: text_of("coin_cell.csv"))
    expect outcome.exit_code == 2 and outcome.stdout == "" and outcome.stderr.contains(message)
  })
}
