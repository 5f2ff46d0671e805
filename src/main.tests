// These tests run the real main on a simulated machine, and try its command line and exit codes.
// Those in end_to_end/ do the same for one subject each.
import server/scenarios { CommandResult, run_command, start_command, write_file }
import ./end_to_end/tool { printed }
import ./samples { small_agency, small_bookings }

// Runs the scene on a machine that has the tool and the sample files.
pub fn with_tool(scene: fn()) {
  files = [("agency.json", small_agency), ("bookings.csv", small_bookings)]
  scenarios.run(main, autostart: false, files: files.map(x => (x.0, x.1.bytes)), scene)
}

test "a small season's whole report" with scenarios {
  with_tool(() => {
    expect run_command("agency.json bookings.csv") == printed("small_report.txt")
  })
}

test "the daily counts have a row for each day and item" with scenarios {
  with_tool(() => {
    output = run_command("--counts agency.json bookings.csv").stdout
    rows = output.lines()
    expect rows.size == 1 + 17 * 2
    expect rows[0] == "date,item,clean,in_use,dirty,at_laundry,held,rented"
    expect rows[1] == "2027-06-05,sheet,0,10,0,0,10,2"
    expect rows[15] == "2027-06-12,sheet,1,4,6,1,12,4"
    expect rows[16] == "2027-06-12,towel,0,6,0,6,12,0"
  })
}

test "a mistake names its file, and no plan is printed" with scenarios {
  with_tool(() => {
    write_file("bookings.csv", "villa,arrive,depart\nSol,2027-06-05,2027-06-07\n")
    expect run_command("agency.json bookings.csv") == CommandResult {
      exit_code: 1,
      stderr: "linen: bookings.csv: line 2: the agency has no villa called \"Sol\"\n",
    }

    write_file("agency.json", small_agency.replace("12.50", "0"))
    expect run_command("agency.json bookings.csv") == CommandResult {
      exit_code: 1,
      stderr: "linen: agency.json: line 11: items.sheet.buy: must be 0.01 to 10000\n",
    }
  })
}

test "a missing file or operand exits with 2" with scenarios {
  with_tool(() => {
    expect run_command("agency.json x")
      == CommandResult { exit_code: 2, stderr: "linen: x: no such file or folder\n" }
    expect run_command("agency.json").exit_code == 2
    expect run_command("--help").stdout.contains("usage")
  })
}

test "a reader that goes away ends the tool with 141" with scenarios {
  with_tool(() => {
    process = start_command("agency.json bookings.csv")
    process.close_output()
    expect process.wait_for_exit(1m) == 141
  })
}
