// These tests run the real main on a simulated machine.
import server/scenarios { CommandResult, run_command, start_command, write_file }
import ./samples { small_agency }

const small_bookings = """
  villa,arrive,depart
  Azul,2027-06-05,2027-06-07
  Brisa,2027-06-05,2027-06-12
  Azul,2027-06-12,2027-06-14
  Brisa,2027-06-14,2027-06-19
  Azul,2027-06-19,2027-06-21
  """

fn with_tool(scene: fn()) {
  files = [("agency.json", small_agency), ("bookings.csv", small_bookings)]
  scenarios.run(main, autostart: false, files: files.map(x => (x.0, x.1.bytes)), scene)
}

const small_report: [u8] = embed "../test/small_report.txt"

test "a small season's whole report" with scenarios {
  with_tool(() => {
    expect run_command("agency.json bookings.csv")
      == CommandResult { stdout: small_report.utf8_lossy() }
  })
}

test "the daily counts have a row for each day and item" with scenarios {
  with_tool(() => {
    output = run_command("--counts agency.json bookings.csv").stdout
    rows = output.lines()
    expect rows.size == 1 + 17 * 2
    expect rows[0] == "date,item,clean,in_use,dirty,at_laundry,held,rented"
    expect rows[1] == "2027-06-05,sheet,0,10,0,0,10,2"
    expect rows[15] == "2027-06-12,sheet,1,4,6,1,12,4"
    expect rows[16] == "2027-06-12,towel,0,6,0,6,12,0"
  })
}

// The laundry has room for one and a half pieces, so one is washed and the other is bought. The
// floor counts that half, and comes to 4.00 for the washes and 5.00 for half a purchase.
test "a plan that may not be the cheapest is shown with the floor" with scenarios {
  with_tool(() => {
    write_file(
      "agency.json",
      """
        \{
          "opens": "2027-06-05", "closes": "2027-06-09", "bag_kg": 1,
          "van": \{"weekdays": ["mon", "tue"]},
          "items": \{
            "sheet": \{"grams": 1000, "owned": 1, "buy": 10},
            "towel": \{"grams": 1000, "owned": 1, "buy": 10}
          },
          "laundries": \{
            "Sol": \{"turnaround_days": 1, "kg_per_day": 1.5, "prices": \{"sheet": 1, "towel": 1}}
          },
          "villas": \{"Azul": \{"sheet": 1, "towel": 1}}
        }
        """,
    )
    stays = "Azul,2027-06-05,2027-06-06\nAzul,2027-06-08,2027-06-09"
    write_file("bookings.csv", "villa,arrive,depart\n{stays}\n")
    output = run_command("agency.json bookings.csv").stdout
    expect output.contains(" €14.00\nNo plan can cost less than €9.00.\n")
  })
}

test "a season with no bookings costs nothing" with scenarios {
  with_tool(() => {
    write_file("bookings.csv", "villa,arrive,depart\n")
    result = run_command("agency.json bookings.csv")
    expect result.exit_code == 0 and result.stdout.ends_with("BAGS TO SEND\nNothing.\n")
    expect result.stdout.lines().any(line => line.words().list() == ["Total", "€0.00"])
  })
}

test "a mistake names its file, and no plan is printed" with scenarios {
  with_tool(() => {
    write_file("bookings.csv", "villa,arrive,depart\nSol,2027-06-05,2027-06-07\n")
    expect run_command("agency.json bookings.csv") == CommandResult {
      exit_code: 1,
      stderr: "linen: bookings.csv: line 2: the agency has no villa called \"Sol\"\n",
    }

    write_file("agency.json", small_agency.replace("12.50", "0"))
    expect run_command("agency.json bookings.csv") == CommandResult {
      exit_code: 1,
      stderr: "linen: agency.json: line 11: items.sheet.buy: must be 0.01 to 10000\n",
    }
  })
}

test "a missing file or operand exits with 2" with scenarios {
  with_tool(() => {
    expect run_command("agency.json x")
      == CommandResult { exit_code: 2, stderr: "linen: x: no such file or folder\n" }
    expect run_command("agency.json").exit_code == 2
    expect run_command("--help").stdout.contains("usage")
  })
}

test "a reader that goes away ends the tool with 141" with scenarios {
  with_tool(() => {
    process = start_command("agency.json bookings.csv")
    process.close_output()
    expect process.wait_for_exit(1m) == 141
  })
}
