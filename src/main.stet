// linen [--stocktake FILE] [--counts | --expect DATE] AGENCY BOOKINGS
//
// Exits with 1 for a mistake in a file, with 2 for a wrong command line or a file that can't be
// read, and with 3 if output was lost.
import cli
import io
import system
import time
import ./agency
import ./bookings
import ./daily_counts
import ./expectation
import ./planner
import ./report
import ./season { Day, Season }
import ./stocktake_file
import ./input

// Plans a season's sheets and towels for rental villas.
data Options {
  agency: cli.File,  // a JSON file of the season's dates, items, villas, laundries and van days
  bookings: cli.File,  // a CSV file with the columns villa, arrive, depart and maybe status
  stocktake: cli.File?,  // plan the rest of the season from this JSON file of what's there
  counts: Bool,  // print each day's counts as CSV, in place of the plan
  expect_on: time.Date?,  // print the stocktake that the plan expects that morning, in place of it
} where not counts or expect_on is none, "--counts and --expect can't be used together"

Options is cli.Cli {
  agency as "AGENCY",
  bookings as "BOOKINGS",
  stocktake as "--stocktake FILE",
  expect_on as "--expect DATE"
}

data Failure { exit_code: u8, message: Text }

fn read_text(file: cli.File) -> Text {
  io.read_text(file.path()) catch e { fail Failure { exit_code: 2, message: "{e.unquoted()}" } }
}

fn bad_file(file: cli.File, mistake: input.Mistake) -> Failure {
  Failure { exit_code: 1, message: "{file.text()}: {mistake.message}" }
}

fn read_season(options: Options) -> Season {
  agency_text = read_text(options.agency)
  bookings_text = read_text(options.bookings)
  stocktake = options.stocktake.map(file => (file, read_text(file)))
  setup = agency.read(agency_text) catch e { fail bad_file(options.agency, e) }
  whole = bookings.read(setup, bookings_text) catch e { fail bad_file(options.bookings, e) }
  (file, text) = stocktake else return whole
  stocktake_file.read(setup, whole, text) catch e { fail bad_file(file, e) }
}

fn expected_day(season: Season, date: time.Date) -> Day {
  season.day_of(date) else fail Failure {
    exit_code: 2,
    message: "--expect {date} is outside the plan's days, which are {season.date(0)} to"
      + " {season.date(season.day_count - 1)}",
  }
}

fn run(options: Options) {
  season = read_season(options)
  morning = options.expect_on.map(date => expected_day(season, date))
  outcome = planner.plan_season(season)
  output = if morning is some(day) {
    expectation.as_json(outcome.approved, day)
  } else if options.counts {
    daily_counts.as_csv(outcome.approved)
  } else {
    report.text(outcome)
  }

  io.with_stdout(add => add(output)) catch e {
    fail Failure { exit_code: 3, message: "the output is incomplete: {e.text()}" }
  }
}

fn main() -> u8 {
  options = cli.read<Options>("linen") catch e { return cli.report(e) }
  run(options) catch failure {
    return io.report(failure.exit_code, "linen: {system.unquoted_line(failure.message)}")
  }

  0
}
