// Words the results for people, as a report or as a row for a spreadsheet.
import unicode
import ./analysis { Analysis, Obstacle }
import ./csv_line { scan }
import ./fit { Fit }
import ./leads { Leads }
import ./numbers { bare_percent, percent, significant }
import ./sweep { LeftOut, Point, Sweep }
import ./verdict { Limits, Verdict }

pub fn text(sweep: Sweep, analysis: Analysis, limits: Limits, leads: Leads? = none) -> Text {
  // The first line gives the verdict's conductivity, or else says that it's withheld.
  claim if analysis is :fitted(_, :determined(_, siemens_per_cm)) {
    result.starts_with("Conductivity: {significant(siemens_per_cm * 1000)} mS/cm\n")
  } else {
    finding(analysis, limits) is :withheld(reason)
      and result.starts_with("Conductivity withheld: {reason}.\n")
  }

  // One table has a row for each used point, and another a row for each line that's left out.
  // Only the short's paragraph comes after them.
  claim any indented_table(rows, _) returned printed {
    lists_used(rows, sweep.used) and any sweep_section(_, _) returned rest {
      any short_section(_) returned last { result.ends_with(printed + "\n" + rest + last) }
    }
  }

  claim sweep.left_out.is_empty() or any indented_table(rows, _) returned printed {
    lists_left_out(rows, sweep.left_out)
      and any short_section(_) returned last { result.ends_with(printed + last) }
  }

  // That has a row for each line of the short that's left out.
  claim if leads?.short is some(short) and not short.left_out.is_empty() {
    any indented_table(rows, _) returned printed {
      lists_left_out(rows, short.left_out) and result.ends_with(printed)
    }
  }

  // The values and the leftovers that are shown are those of the model that the verdict is for.
  claim before values_section(_, fit) { is_featured(fit, analysis) }
  claim before leftovers_section(fit, _) { is_featured(fit, analysis) }

  var sections: List<Text> = match analysis {
    :not_fitted(_) => [headline(analysis, limits), used_section(sweep.used)]
    :fitted(fits, verdict) => {
      (title, shown) = featured(verdict)
      [
        headline(analysis, limits),
        models_section(fits, limits),
        values_section(title, fits[shown]),
        leftovers_section(fits[shown], sweep.used),
      ]
    }
  }

  if leads is some(known) { sections.insert(1, leads_section(known)) }

  body = sections.join("\n")
  prove body.ends_with(sections[sections.size - 1])
  body + "\n" + sweep_section("Frequencies", sweep) + short_section(leads)
}

pub fn row(label: [u8], analysis: Analysis, limits: Limits) -> List<u8> {
  // It reads back as one row of six cells, and the first is the label.
  claim scan(result).place == :ended and scan(result).cells.size == 6
  claim scan(result).cells[0] == label

  // It has the verdict's conductivity, or else none and a reason.
  claim if analysis is :fitted(_, :determined(_, siemens_per_cm)) {
    scan(result).cells[1] == significant(siemens_per_cm * 1000).bytes
      and scan(result).cells[5].is_empty()
  } else {
    scan(result).cells[1].is_empty()
      and finding(analysis, limits) is :withheld(reason)
      and scan(result).cells[5] == reason.bytes
      and not reason.is_empty()
  }

  // The model is the one that the report shows in full.
  claim if analysis is :fitted(fits, _) {
    any fit in fits {
      is_featured(fit, analysis)
        and scan(result).cells[2] == fit.name.bytes
        and scan(result).cells[3] == significant(fit.bulk_ohms).bytes
        and scan(result).cells[4] == bare_percent(fit.misfit).bytes
    }
  } else {
    every i in 2..5 { scan(result).cells[i].is_empty() }
  }

  (conductivity, reason): (Text, Text) = match finding(analysis, limits) {
    :conductivity(ms_per_cm) => (ms_per_cm, "")
    :withheld(why) => ("", why)
  }

  (model, bulk_ohms, misfit): (Text, Text, Text) = match analysis {
    :not_fitted(_) => ("", "", "")
    :fitted(fits, verdict) => {
      fit = fits[featured(verdict).1]
      (fit.name, significant(fit.bulk_ohms), bare_percent(fit.misfit))
    }
  }

  csv_line.encode([
    label,
    conductivity.bytes,
    model.bytes,
    bulk_ohms.bytes,
    misfit.bytes,
    reason.bytes,
  ])
}

// A row has no cell for the lines that were left out, so they're listed beside it.
pub fn left_out_of_row(label: Str, sweep: Sweep, leads: Leads?) -> Text {
  claim result.is_empty()
    == (sweep.left_out.is_empty() and not (leads?.short is some(short) and short.left_out.size > 0))

  claim sweep.left_out.is_empty() or any indented_table(rows, _) returned printed {
    lists_left_out(rows, sweep.left_out) and result.contains(printed)
  }

  claim if leads?.short is some(short) and not short.left_out.is_empty() {
    any indented_table(rows, _) returned printed {
      lists_left_out(rows, short.left_out) and result.ends_with(printed)
    }
  }

  var listing = ""
  if not sweep.left_out.is_empty() {
    listing.add(sweep_section("Frequencies for \"{label}\"", sweep))
  }

  if leads?.short is some(short) and not short.left_out.is_empty() {
    listing.add(sweep_section("Short's frequencies for \"{label}\"", short))
  }

  listing
}

// What the report's first line and the row both say.
type Finding = conductivity(ms_per_cm: Text) | withheld(reason: Text)

fn headline(analysis: Analysis, limits: Limits) -> Text {
  match finding(analysis, limits) {
    :conductivity(ms_per_cm) => "Conductivity: {ms_per_cm} mS/cm\n"
    :withheld(reason) => "Conductivity withheld: {reason}.\n"
  }
}

fn finding(analysis: Analysis, limits: Limits) -> Finding {
  match analysis {
    :not_fitted(obstacle) => :withheld(explain(obstacle))
    :fitted(fits, verdict) => word_verdict(fits, verdict, limits)
  }
}

fn explain(obstacle: Obstacle) -> Text {
  match obstacle {
    :second_header(line) => "line {line} is a second header, so give each sweep its own file"
    :mostly_unphysical => "most of the sweep is inductive or negative, so check its signs"
    :too_few_frequencies(needed) => {
      "these models need at least {needed} different usable frequencies"
    }
  }
}

fn word_verdict(fits: [Fit], verdict: Verdict, limits: Limits) -> Finding {
  match verdict {
    :determined(_, siemens_per_cm) => :conductivity(significant(siemens_per_cm * 1000))
    :none_adequate(_) => :withheld("no model is adequate")
    :contradicted(chosen, line) => :withheld(
      "line {line} is inductive, and its real part is well below the "
        + "fitted Rb of {significant(fits[chosen].bulk_ohms)} ohm, so check the signs and the leads"
    )
    :doubtful(chosen, doubt) => :withheld(
      "the leads may be off by {significant(doubt)} ohm, "
        + "which is too much for an Rb of {significant(fits[chosen].bulk_ohms)} ohm"
    )
    :disputed(_, first, second) => :withheld(
      "{fits[first].name} and {fits[second].name} are both adequate, "
        + "but disagree about it by more than {percent(limits.tolerance)}"
    )
    :ambiguous(_, culprit, rival_ohms) => :withheld(
      "the sweep doesn't determine Rb, as {fits[culprit].name} fits about as well "
        + "with {significant(rival_ohms)} ohm as with {significant(fits[culprit].bulk_ohms)}"
    )
  }
}

// The model that's shown in full. Even an inadequate one shows where the trouble is.
fn featured(verdict: Verdict) -> (Str, Size) {
  match verdict {
    :none_adequate(closest) => ("Closest model, which isn't adequate", closest)
    :determined(i, _)
        | :contradicted(i, _)
        | :doubtful(i, _)
        | :disputed(i, _, _)
        | :ambiguous(i, _, _) => {
      ("Simplest adequate model", i)
    }
  }
}

fn indented_table(rows: [List<Text>], alignments: [unicode.Align]) -> Text {
  unicode.format_table(rows, alignments).lines().map(line => "  {line.trim_end()}\n").join("")
}

fn leads_section(leads: Leads) -> Text {
  "Leads: {significant(leads.ohms)} ohm, give or take {significant(leads.doubt)}\n"
}

fn models_section(fits: [Fit], limits: Limits) -> Text {
  var rows: List<List<Text>> = [["model", "parameters", "misfit", "adequate", "Rb (ohm)"]]
  for fit in fits {
    rows.push([
      fit.name,
      "{fit.parameter_count}",
      percent(fit.misfit),
      if limits.is_adequate(fit) { "yes" } else { "no" },
      significant(fit.bulk_ohms),
    ])
  }

  "Models, which are adequate up to a misfit of {percent(limits.max_misfit)}:\n"
    + indented_table(rows, [:left, :right, :right, :left, :right])
}

fn values_section(title: Str, fit: Fit) -> Text {
  var rows = List<List<Text>>()
  for value in fit.values {
    rows.push([value.name, significant(value.amount), value.unit])
  }

  "{title}: {fit.name}\n" + indented_table(rows, [:left, :right])
}

fn leftovers_section(fit: Fit, points: [Point]) -> Text {
  claim any indented_table(rows, _) returned printed {
    lists_used(rows, points) and lists_leftovers(rows, fit) and result.ends_with(printed)
  }

  var rows: List<List<Text>> = [["line", "Hz", "real", "imaginary"]]
  for i, point in points {
    invariant lists_used(rows, points[..i]) and lists_leftovers(rows, fit)

    leftover = fit.leftovers[i]
    rows.push(["{point.line}", "{point.hz}", percent(leftover.re), percent(leftover.im)])
  }

  worst = fit.leftovers.find_max_by(leftover => leftover.abs()) else panic("a fit has points")
  "Leftover errors (measured - fitted) / |Z|, "
    + "at worst {percent(fit.leftovers[worst].abs())} on line {points[worst].line}:\n"
    + indented_table(rows, [:right, :right, :right, :right])
}

// Stands in for the leftovers when nothing was fitted, so that every frequency is still listed.
fn used_section(points: [Point]) -> Text {
  claim any indented_table(rows, _) returned printed {
    lists_used(rows, points) and result.ends_with(printed)
  }

  var rows: List<List<Text>> = [["line", "Hz"]]
  rows.append(points.map(point => ["{point.line}", "{point.hz}"]))
  "Usable frequencies:\n" + indented_table(rows, [:right, :right])
}

fn short_section(leads: Leads?) -> Text {
  short = leads?.short else return ""
  "\n" + sweep_section("Short's frequencies", short)
}

fn sweep_section(title: Str, sweep: Sweep) -> Text {
  claim sweep.left_out.is_empty() or any indented_table(rows, _) returned printed {
    lists_left_out(rows, sweep.left_out) and result.ends_with(printed)
  }

  summary = "{title}: {sweep.used.size} used, {sweep.left_out.size} left out\n"
  if sweep.left_out.is_empty() { return summary }

  var rows: List<List<Text>> = [["line", "Hz", "reason"]]
  for i, entry in sweep.left_out {
    invariant lists_left_out(rows, sweep.left_out[..i])

    hz = if entry.hz is some(known) { "{known}" } else { "?" }
    rows.push(["{entry.line}", hz, entry.reason.message])
  }

  summary + indented_table(rows, [:right, :right])
}

// The row never says anything but what the report's first line does.
pub proof fn row_agrees_with_report(
  label: [u8],
  sweep: Sweep,
  analysis: Analysis,
  limits: Limits,
  leads: Leads?,
) {
  claim if row(label, analysis, limits) returns line
      and text(sweep, analysis, limits, leads) returns report {
    cells = scan(line).cells
    if cells[5].is_empty() {
      report.bytes.starts_with("Conductivity: ".bytes + cells[1] + " mS/cm\n".bytes)
    } else {
      cells[1].is_empty()
        and report.bytes.starts_with("Conductivity withheld: ".bytes + cells[5] + ".\n".bytes)
    }
  }
}

// The terms of the claims. A table's first row is its heading.

spec fn is_featured(fit: Fit, analysis: Analysis) -> Bool {
  :fitted(fits, verdict) = analysis else return false
  match verdict {
    :determined(i, _)
      | :none_adequate(i)
      | :contradicted(i, _)
      | :doubtful(i, _)
      | :disputed(i, _, _)
      | :ambiguous(i, _, _) => i < fits.size and identical(fit, fits[i])
  }
}

spec fn lists_used(rows: [List<Text>], points: [Point]) -> Bool {
  rows.size == points.size + 1 and every i, point in points {
    rows[i + 1].get(0) == "{point.line}" and rows[i + 1].get(1) == "{point.hz}"
  }
}

spec fn lists_leftovers(rows: [List<Text>], fit: Fit) -> Bool {
  every i in 1..rows.size {
    fit.leftovers.get(i - 1) is some(leftover)
      and rows[i].get(2) == percent(leftover.re)
      and rows[i].get(3) == percent(leftover.im)
  }
}

spec fn lists_left_out(rows: [List<Text>], entries: [LeftOut]) -> Bool {
  rows.size == entries.size + 1 and every i, entry in entries {
    rows[i + 1].get(0) == "{entry.line}"
      and (if entry.hz is some(hz) { rows[i + 1].get(1) == "{hz}" })
      and rows[i + 1].get(2) == entry.reason.message
  }
}
