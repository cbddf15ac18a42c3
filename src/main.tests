// What the tests in command/ share. They run the real main on a simulated machine, with the real C
// library, and have a file for each subject.
import server/scenarios { CommandResult, run_command }
import ./cells
import ./complex { Complex }
import ./sweep { Point }

pub const cell = "--gap-cm 0.5 --area-cm2 2"
pub const coin = "--gap-cm 0.0025 --area-cm2 2"
pub const unit_cell = "--gap-cm 1 --area-cm2 1"

const samples = embed "../samples/"
const sweeps = embed "command/sweeps/"

// The machine has each file of samples/ and of command/sweeps/, under its own name.
pub fn with_tool(scene: fn()) {
  scenarios.run(main, autostart: false, () => {
    for (name, bytes) in samples { scenarios.write_file(name, bytes) }
    for (name, bytes) in sweeps { scenarios.write_file(name, bytes) }
    scene()
  })
}

pub fn text_of(file: Str) -> Text { scenarios.read_file(file) else panic("there's no {file}") }

// Returns the exit code and the first line of the report.
pub fn headline(points: [Point], options: Str) -> (Int, Text) {
  outcome = run_command("- {cell} {options}", input: cells.as_csv(points))
  (outcome.exit_code, outcome.stdout.cut('\n').0)
}

// Measures the readings at 1 Hz, 2 Hz and so on.
pub fn at_each_hertz(readings: [Complex]) -> List<Point> {
  List.filled_by(readings.size, i => Point { line: i + 2, hz: F64(i + 1), ohms: readings[i] })
}

pub fn refusal(message: Str) -> CommandResult {
  CommandResult { exit_code: 2, stderr: "eisfit: {message}\n" }
}

// Returns the rows that start with a line's number, in order of that, and without their padding.
pub fn numbered_rows(report: Str) -> List<Text> {
  report.lines()
    .map(row => row.words().list())
    .filter(words => words.first()?.to_int() is not none)
    .sorted_by(words => words[0].to_int() else panic("it starts with a number"))
    .map(words => words.filter(word => not word.ends_with("%")).join(" "))
}
