// Runs the real main on a simulated machine, for the tests in command/, which has a file for each
// feature. A whole report that they expect is in golden/, and is named beside its command.
import server/scenarios { CommandResult, run_command }

pub const small_search = "--budget 2000 --first-games 16 --levels 3 --shortlist 3"
pub const plain_ranges = "--gold 500..1000 --reinforcements 20..50 --timing 10..30"
pub const round_ranges = "--gold 500..1000/50 --reinforcements 20..50/5 --timing 10..30/5"

const reports: [(Str, Str)] = embed "golden/"

pub fn promote(arguments: Str) -> CommandResult {
  var ended = CommandResult {}
  scenarios.run(main, autostart: false, () => { ended = run_command(arguments) })
  ended
}

// Expects the command to print just what this file in golden/ has.
pub fn expect_report(file: Str, arguments: Str, exit_code: Int = 0) {
  (_, stdout) = reports.first_where(((name, _)) => name == file) else panic("no such report")
  expect promote(arguments) == CommandResult { exit_code, stdout }
}

pub fn number(cell: Str) -> Int { cell.replace(",", "").to_int() else panic("not a number") }

// The cells of each row in the table whose heading starts with these words.
pub fn table_rows(output: Str, heading: Str) -> List<List<Text>> {
  section = output.split_text("\n\n").first_where(each => each.starts_with(heading))
    else panic("no such table")
  section.lines()[2..].map(line => line.words().map(word => "{word}"))
}
