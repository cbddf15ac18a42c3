// Sweeps that one model can fit in more than one way.
import server/scenarios { CommandResult, run_command }
import ../cells { Scan }
import ../complex { Complex }
import ../main { at_each_hertz, headline, unit_cell, with_tool }

test "two readings that are both 1% from the model don't pin down Rb" with scenarios {
  with_tool(() => {
    expect headline(at_each_hertz(List.filled(2, Complex { re: 50, im: -0.5 })), "-m Rb")
      == (
        1,
        "Conductivity withheld: the sweep doesn't determine Rb, "
          + "as Rb fits about as well with 47.62 ohm as with 50.00.",
      )
  })
}

test "one adequate model isn't enough if the sweep stops too low" with scenarios {
  with_tool(() => {
    points = Scan { top_hz: 1, decades: 2 }.measure(w => cells.blocking(w))
    expect headline(points, "-m Rb-CPE")
      == (
        1,
        "Conductivity withheld: the sweep doesn't determine Rb, "
          + "as Rb-CPE fits about as well with 47.62 ohm as with 50.00.",
      )
  })
}

// With 1 microhenry, the model fits this exactly at 50 ohms.
test "inductance that spoils the true fit doesn't leave the other arc as Rb" with scenarios {
  with_tool(() => {
    expect run_command("slightly_inductive.csv {unit_cell} -m 'p(Rb,C1)-p(R1,CPE)' --row a")
      == CommandResult {
        exit_code: 1,
        stdout: "a,,\"p(Rb,C1)-p(R1,CPE)\",976.9,1.85,\"the sweep doesn't determine Rb, "
          + "as p(Rb,C1)-p(R1,CPE) fits about as well with 50.00 ohm as with 976.9\"\n",
      }
  })
}

test "a fit that mistakes diffusion for Rb is only a rival to the true one" with scenarios {
  set_time_limit(120s)
  with_tool(() => {
    model = "p(Rb,C1)-p(R1-Ws,CPE)"
    expect run_command("open_diffusion.csv {unit_cell} -m '{model}' --row d") == CommandResult {
      exit_code: 1,
      stdout: "d,,\"{model}\",999.8,0.00,\"the sweep doesn't determine Rb, "
        + "as {model} fits about as well with 15760 ohm as with 999.8\"\n",
    }
  })
}

test "a cell with finite diffusion gets its own conductivity" with scenarios {
  set_time_limit(120s)
  with_tool(() => {
    model = "p(Rb,C1)-p(R1-Ws,CPE)"
    expect run_command("determined_diffusion.csv {unit_cell} -m '{model}' --row e")
      == CommandResult { stdout: "e,1.479,\"{model}\",676.0,0.00,\n" }
  })
}
