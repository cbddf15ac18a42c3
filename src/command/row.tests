// The row that --row prints in place of the report.
import csv
import shlex
import system
import server/scenarios { CommandResult, run_command }
import ../main { cell, coin, numbered_rows, refusal, with_tool }

test "a row has the conductivity, the model, its Rb and its misfit" with scenarios {
  with_tool(() => {
    options = "{coin} -m Rb-C -m Rb-CPE --short coin_short.csv --row '25 C'"
    expect run_command("coin_cell.csv {options}")
      == CommandResult { stdout: "25 C,0.6249,Rb-CPE,2.000,0.17,\n" }
  })
}

test "a row's label may be empty, and its numbers are written as in the report" with scenarios {
  with_tool(() => {
    expect run_command("poor_conductor.csv --gap-cm 0.1 --area-cm2 2 -m Rb-C --row ''")
      == CommandResult { stdout: ",2.274e-4,Rb-C,219900,0.17,\n" }
  })
}

test "a row has the reason in place of a withheld conductivity" with scenarios {
  with_tool(() => {
    expect run_command("half_ohm.csv {coin} -m Rb-C --lead-ohms 0.3 --row '-20 C'")
      == CommandResult {
        exit_code: 1,
        stdout: "-20 C,,Rb-C,0.4999,0.15,"
          + "\"the leads may be off by 0.03000 ohm, which is too much for an Rb of 0.4999 ohm\"\n",
      }
  })
}

test "a row has the closest model if none is adequate" with scenarios {
  with_tool(() => {
    expect run_command("rough_electrodes.csv {cell} -m Rb-C --row 'cell 7'")
      == CommandResult { exit_code: 1, stdout: "cell 7,,Rb-C,53.36,16.23,no model is adequate\n" }
  })
}

test "with any other option, the row says what the report does" with scenarios {
  with_tool(() => {
    option = each(
      "",
      "--tolerance 0.01",
      "--max-misfit 0.1",
      "--min-hz 1e4",
      "--max-hz 300",
      "--skip-line 4",
      "--lead-ohms 0.3",
      "--short coin_short.csv --lead-error 50",
    )

    command = "coin_cell.csv {coin} -m Rb-C -m 'Rb - CPE' {option}"
    whole = run_command(command)
    brief = run_command("{command} --row a")
    [[_, conductivity, model, bulk_ohms, misfit, reason]] =
      csv.rows(brief.stdout, ',') else panic("it isn't one row of six cells")
    expect brief.exit_code == whole.exit_code
    expect (conductivity == "") == (reason != "")
    expect whole.stdout.lines()[0]
      == if reason == "" {
        "Conductivity: {conductivity} mS/cm"
      } else {
        "Conductivity withheld: {reason}."
      }

    if whole.stdout.contains("\nModels, ") {
      expect whole.stdout.contains(": {model}\n")
      expect whole.stdout.lines().map(line => line.words().list()).any(words => {
        words.size == 5 and words[0] == model and words[2] == "{misfit}%" and words[4] == bulk_ohms
      })
    } else {
      expect model == "" and bulk_ohms == "" and misfit == ""
    }
  })
}

test "bad options or input give no row" with scenarios {
  with_tool(() => {
    expect run_command("missing.csv {cell} -m Rb-C --row 'cell 8'")
      == refusal("\"missing.csv\": no such file or folder")

    options = each("--row", "--row a -m Rb-L", "--row a --skip-line 1", "--row a --tolerance 0")
    outcome = run_command("rough.csv {cell} -m Rb {options}")
    expect outcome.exit_code == 2 and outcome.stdout == ""
  })
}

test "a row quotes a label or a model that has a comma or a quote" with scenarios {
  with_tool(() => {
    options = "{cell} -m Rb-C -m 'Rb-p(R1,C1)' --row '1 M, \"dry\"'"
    expect run_command("one_arc.csv {options}")
      == CommandResult { stdout: "\"1 M, \"\"dry\"\"\",12.49,\"Rb-p(R1,C1)\",20.01,0.18,\n" }
  })
}

fn label_read_back(label: Str) -> Text {
  // The simulated machine takes its arguments in the escaped form that a program gets them in.
  option = shlex.join(["--row", system.decode_file_name(label)])
  outcome = run_command("- {cell} -m Rb {option}", input: "frequency_hz,real_ohm,imag_ohm\n")

  // The header keeps the reader from dropping a byte-order mark.
  [_, cells] = csv.rows("header\n" + outcome.stdout, ',') else panic("it isn't one row")
  expect cells[1..] == ["", "", "", "", "these models need at least 2 different usable frequencies"]
  cells[0]
}

test "a label may look like an option, or hold a line break" with scenarios {
  with_tool(() => {
    label =
      each("-dry", "--help", "--", "-", "-m", "=1", " a ", "a\r\nb\n", "\u{feff}a", "\u{10fe80}")
    expect label_read_back(label) == label
  })
}

test "any label reads back" (label: Text) with scenarios {
  // No command line can hold a zero byte.
  typed = label.replace("\0", "")
  with_tool(() => { expect label_read_back(typed) == typed })
}

test "the lines that are left out of a row are listed on standard error" with scenarios {
  with_tool(() => {
    command = "rising_leads.csv {coin} -m Rb-C --short rough_short.csv --max-hz 500000 --row '25 C'"
    outcome = run_command(command)
    expect outcome.exit_code == 0 and outcome.stdout == "25 C,0.4165,Rb-C,3.001,0.10,\n"
    expect outcome.stderr == """
      Frequencies for "25 C": 7 used, 2 left out
        line       Hz  reason
           2  1000000  above --max-hz
           3   300000  above the short's highest frequency
      Short's frequencies for "25 C": 3 used, 2 left out
        line    Hz  reason
           5  3000  a value is missing or isn't a number
           6    10  a negative real part, which no passive cell has

      """
  })
}

test "a row's left-out lines are the report's, whether or not anything is fitted" with scenarios {
  with_tool(() => {
    command = each(
      "rough.csv {cell} -m Rb-C",
      "rough.csv {cell} -m Rb-C --min-hz 1e5",
      "three_points.csv {coin} -m Rb-C --short rough_short.csv",
    )

    whole = run_command(command)
    left_out = whole.stdout.cut_text("\nFrequencies: ").1 else panic("it's missing")
    listed = numbered_rows(run_command("{command} --row a").stderr)
    expect whole.stderr == "" and not listed.is_empty()
    expect listed == numbered_rows(left_out.cut('\n').1 else "")
  })
}
