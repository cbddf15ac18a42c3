// Words the results for people.
import unicode
import ./sweep { Sweep }

fn indented_table(rows: [List<Text>], alignments: [unicode.Align]) -> Text {
  unicode.format_table(rows, alignments).lines().map(line => "  {line}\n").join("")
}

pub fn sweep_section(sweep: Sweep) -> Text {
  summary = "Frequencies: {sweep.used.size} used, {sweep.left_out.size} left out\n"
  if sweep.left_out.is_empty() { return summary }

  var rows: List<List<Text>> = [["line", "Hz", "reason"]]
  for entry in sweep.left_out {
    hz = if entry.hz is some(known) { "{known}" } else { "?" }
    rows.push(["{entry.line}", hz, entry.reason.message])
  }

  summary + indented_table(rows, [:right, :right])
}
