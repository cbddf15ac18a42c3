import csv
import ./complex { Complex }
import ./fit { fit_with }
import ./verdict { Cell }

const cell = Cell { gap_cm: 1, area_cm2: 1 }
const limits = Limits { max_misfit: 0.02, tolerance: 0.05 }

const one_point = Sweep {
  header_line: 1,
  used: [Point { line: 2, hz: 10, ohms: Complex { re: 50, im: 0 } }],
  left_out: [],
}

fn report_on(fits: [Fit]) -> Text {
  text(one_point, :fitted(fits, verdict.decide(fits, [], cell, limits)), limits)
}

test "a dispute names the two models that disagree, even if neither was chosen" {
  report = report_on([
    fit_with(1, 0.5, 500, "poor"),
    fit_with(3, 0.01, 52, "high"),
    fit_with(2, 0.015, 50, "simple"),
    fit_with(4, 0.01, 48, "low"),
  ])

  expect report.starts_with("Conductivity withheld: low and high are both adequate, but disagree")
  expect report.contains("\nSimplest adequate model: simple\n")
  expect not report.contains("mS/cm") and not report.contains("20.00")
}

test "a rival is blamed on its own model, beside that model's Rb" {
  report = report_on([
    Fit { ..fit_with(1, 0.5, 500, "poor"), rival_ohms: 400 },
    fit_with(2, 0.015, 50, "simple"),
    Fit { ..fit_with(3, 0.01, 51, "loose"), rival_ohms: 30 },
  ])

  expect report.lines()[0]
    == "Conductivity withheld: the sweep doesn't determine Rb, "
      + "as loose fits about as well with 30.00 ohm as with 51.00."
  expect report.contains("\nSimplest adequate model: simple\n")
  expect not report.contains("mS/cm") and not report.contains("20.00")
}

test "with no adequate model, the closest is shown, and marked as not adequate" {
  report = report_on([fit_with(1, 0.5, 500, "far"), fit_with(2, 0.03, 50, "near")])
  expect report.contains("\nClosest model, which isn't adequate: near\n")
  expect report.contains("at worst 3.00% on line 2")
  expect not report.contains("mS/cm") and not report.contains("20.00")
}

test "each model's row has its own Rb, and is marked adequate up to the limit itself" {
  report = report_on([fit_with(1, 0.0201, 500, "over"), fit_with(2, 0.02, 50, "at")])
  expect report.lines()[4..6].map(row => row.words().list().join(" "))
    == ["over 1 2.01% no 500.0", "at 2 2.00% yes 50.00"]
}

fn row_on(analysis: Analysis) -> Text { row("25 C", analysis, limits).utf8_lossy() }

test "a row has the chosen model's own numbers, even if another is to blame" {
  fits = [
    fit_with(1, 0.5, 500, "poor"),
    fit_with(2, 0.015, 50, "p(Rb,C)"),
    fit_with(3, 0.01, 51, "big"),
  ]
  expect row_on(:fitted(fits, :determined(1, 0.02))) == "25 C,20.00,\"p(Rb,C)\",50.00,1.50,\n"
  expect row_on(:fitted(fits, :ambiguous(1, 2, 30)))
    == "25 C,,\"p(Rb,C)\",50.00,1.50,\"the sweep doesn't determine Rb, "
      + "as big fits about as well with 30.00 ohm as with 51.00\"\n"
}

expect row_on(:not_fitted(:too_few_frequencies(4)))
  == "25 C,,,,,these models need at least 4 different usable frequencies\n"

test "a row gives each reason in the report's words, and the model that the report shows" {
  fits = [fit_with(2, 0.015, 50, "p(Rb,C)"), fit_with(3, 0.01, 60, "Rb-p(R1,C1)")]
  analysis: Analysis = each(
    :not_fitted(:second_header(43)),
    :not_fitted(:mostly_unphysical),
    :not_fitted(:too_few_frequencies(4)),
    :fitted(fits, :none_adequate(1)),
    :fitted(fits, :contradicted(0, 7)),
    :fitted(fits, :doubtful(1, 9)),
    :fitted(fits, :disputed(0, 1, 0)),
    :fitted(fits, :ambiguous(0, 1, 30)),
  )

  report = text(one_point, analysis, limits)
  [cells] = csv.rows(row_on(analysis), ',') else panic("it isn't one row")
  expect cells.size == 6 and cells[1] == ""
  expect report.lines()[0] == "Conductivity withheld: {cells[5]}."
  expect report.contains(": {cells[2]}\n") == (analysis is :fitted(_, _))
}
