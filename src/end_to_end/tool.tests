// Runs the tool on a test's files, and says what it should print.
import server/scenarios { CommandResult, run_command, write_file }
import ./agencies { Agency }

// Call this inside `with_tool`, which is in main.tests.
pub fn run_on(
  agency: Agency,
  bookings: Str,
  stocktake: Str? = none,
  options: Str = "",
) -> CommandResult {
  write_file("agency.json", agency.text())
  write_file("bookings.csv", bookings)
  counted = stocktake else return run_command("{options} agency.json bookings.csv")
  write_file("stocktake.json", counted)
  run_command("--stocktake stocktake.json {options} agency.json bookings.csv")
}

const expected_files = embed "expected/"

// Returns the contents of a file in expected/, which has each whole output that a test expects.
pub fn expected_text(name: Str) -> Text {
  (_, contents) = expected_files.first_where(file => file.0 == name) else panic("there's no {name}")
  contents.utf8_lossy()
}

// The result of a run that prints just this file from expected/.
pub fn printed(name: Str) -> CommandResult { CommandResult { stdout: expected_text(name) } }
