// Options and input that are refused, with exit code 2.
import server/scenarios { run_command }
import ../main { cell, refusal, with_tool }

test "a model that names an element twice is refused" with scenarios {
  with_tool(() => {
    expect run_command("wrong_sign.csv {cell} -m 'Rb-p(R1,C)-C'")
      == refusal("model \"Rb-p(R1,C)-C\", column 12: C appears twice, so give each its own number")
  })
}
