// These tests run the real main on a simulated machine.
import server/scenarios { CommandResult, run_command, start_command, write_file }
import ./samples { small_agency }

const small_bookings = """
  villa,arrive,depart
  Azul,2027-06-05,2027-06-07
  Brisa,2027-06-05,2027-06-12
  Azul,2027-06-12,2027-06-14
  Brisa,2027-06-14,2027-06-19
  Azul,2027-06-19,2027-06-21
  """

fn with_tool(scene: fn()) {
  files = [("agency.json", small_agency), ("bookings.csv", small_bookings)]
  scenarios.run(main, autostart: false, files: files.map(x => (x.0, x.1.bytes)), scene)
}

const small_report: [u8] = embed "../test/small_report.txt"

test "a small season's whole report" with scenarios {
  with_tool(() => {
    expect run_command("agency.json bookings.csv")
      == CommandResult { stdout: small_report.utf8_lossy() }
  })
}

test "the daily counts have a row for each day and item" with scenarios {
  with_tool(() => {
    output = run_command("--counts agency.json bookings.csv").stdout
    rows = output.lines()
    expect rows.size == 1 + 17 * 2
    expect rows[0] == "date,item,clean,in_use,dirty,at_laundry,held,rented"
    expect rows[1] == "2027-06-05,sheet,0,10,0,0,10,2"
    expect rows[15] == "2027-06-12,sheet,1,4,6,1,12,4"
    expect rows[16] == "2027-06-12,towel,0,6,0,6,12,0"
  })
}

// The laundry has room for one and a half pieces, so one is washed and the other is bought. The
// floor counts that half, and comes to 4.00 for the washes and 5.00 for half a purchase.
test "a plan that may not be the cheapest is shown with the floor" with scenarios {
  with_tool(() => {
    write_file(
      "agency.json",
      """
        \{
          "opens": "2027-06-05", "closes": "2027-06-09", "bag_kg": 1,
          "van": \{"weekdays": ["mon", "tue"]},
          "items": \{
            "sheet": \{"grams": 1000, "owned": 1, "buy": 10},
            "towel": \{"grams": 1000, "owned": 1, "buy": 10}
          },
          "laundries": \{
            "Sol": \{"turnaround_days": 1, "kg_per_day": 1.5, "prices": \{"sheet": 1, "towel": 1}}
          },
          "villas": \{"Azul": \{"sheet": 1, "towel": 1}}
        }
        """,
    )
    stays = "Azul,2027-06-05,2027-06-06\nAzul,2027-06-08,2027-06-09"
    write_file("bookings.csv", "villa,arrive,depart\n{stays}\n")
    output = run_command("agency.json bookings.csv").stdout
    expect output.contains(" €14.00\nNo plan can cost less than €9.00.\n")
  })
}

test "a season with no bookings costs nothing" with scenarios {
  with_tool(() => {
    write_file("bookings.csv", "villa,arrive,depart\n")
    result = run_command("agency.json bookings.csv")
    expect result.exit_code == 0 and result.stdout.ends_with("BAGS TO SEND\nNothing.\n")
    expect result.stdout.lines().any(line => line.words().list() == ["Total", "€0.00"])
  })
}

test "a mistake names its file, and no plan is printed" with scenarios {
  with_tool(() => {
    write_file("bookings.csv", "villa,arrive,depart\nSol,2027-06-05,2027-06-07\n")
    expect run_command("agency.json bookings.csv") == CommandResult {
      exit_code: 1,
      stderr: "linen: bookings.csv: line 2: the agency has no villa called \"Sol\"\n",
    }

    write_file("agency.json", small_agency.replace("12.50", "0"))
    expect run_command("agency.json bookings.csv") == CommandResult {
      exit_code: 1,
      stderr: "linen: agency.json: line 11: items.sheet.buy: must be 0.01 to 10000\n",
    }
  })
}

test "a missing file or operand exits with 2" with scenarios {
  with_tool(() => {
    expect run_command("agency.json x")
      == CommandResult { exit_code: 2, stderr: "linen: x: no such file or folder\n" }
    expect run_command("agency.json").exit_code == 2
    expect run_command("--help").stdout.contains("usage")
  })
}

test "a reader that goes away ends the tool with 141" with scenarios {
  with_tool(() => {
    process = start_command("agency.json bookings.csv")
    process.close_output()
    expect process.wait_for_exit(1m) == 141
  })
}

// Four sheets are needed twice, and three are owned.
const one_villa = """
  \{
    "opens": "2027-06-05", "closes": "2027-07-02", "bag_kg": 10,
    "van": \{"weekdays": ["mon", "fri"]},
    "items": \{"sheet": \{"grams": 1000, "owned": 3, "buy": 10}},
    "laundries": \{"Slow": \{"turnaround_days": 2, "kg_per_day": 50, "prices": \{"sheet": 1}}},
    "villas": \{"Azul": \{"sheet": 4}}
  }
  """

const two_stays = "villa,arrive,depart\nAzul,2027-06-05,2027-06-12\nAzul,2027-06-19,2027-06-26\n"

// Adds a laundry at the end of `one_villa`'s list.
fn with_laundry(agency_text: Str, entry: Str) -> Text {
  agency_text.replace("},\n  \"villas\"", ", {entry}},\n  \"villas\"")
}

fn run_on(agency_text: Str, bookings_text: Str) -> CommandResult {
  write_file("agency.json", agency_text)
  write_file("bookings.csv", bookings_text)
  run_command("agency.json bookings.csv")
}

fn printed(report: [u8]) -> CommandResult { CommandResult { stdout: report.utf8_lossy() } }

const one_villa_report: [u8] = embed "../test/one_villa_report.txt"
const sink_report: [u8] = embed "../test/sink_report.txt"
const dear_closing_report: [u8] = embed "../test/dear_closing_report.txt"
const cheap_closing_report: [u8] = embed "../test/cheap_closing_report.txt"

test "a closing wash above the laundries' prices gets the last loads sent" with scenarios {
  home = `"Home": {"turnaround_days": 2, "kg_per_day": 1, "prices": {"sheet": 0.1}}`
  text = with_laundry(one_villa, home)
    .replace(`"kg_per_day": 50`, `"kg_per_day": 2`)
    .replace(`"buy": 10`, `"buy": 10, "closing_wash": 1.5`)
  with_tool(() => {
    expect run_on(text, two_stays) == printed(dear_closing_report)
  })
}

test "a closing wash below the laundries' prices leaves the last load unsent" with scenarios {
  text = one_villa
    .replace("2027-07-02", "2027-07-03")
    .replace(`"fri"]`, `"fri"], "extra_dates": ["2027-06-05"]`)
    .replace(`"prices"`, `"closed_dates": ["2027-07-03"], "prices"`)
    .replace(`"buy": 10`, `"buy": 10, "closing_wash": 0.25`)
  with_tool(() => {
    expect run_on(text, two_stays) == printed(cheap_closing_report)
  })
}

test "a laundry that has no room, or is never open, doesn't lower the bill" with scenarios {
  idle = `"Idle": {"turnaround_days": 2, "kg_per_day": 0, "prices": {"sheet": 0.1}}`
  shut = """
    "Shut": \{
      "turnaround_days": 1, "kg_per_day": 50, "prices": \{"sheet": 0.2},
      "closed_weekdays": ["mon", "tue", "wed", "thu", "fri", "sat", "sun"]
    }
    """
  text = with_laundry(one_villa, each(idle, shut, "{idle}, {shut}"))
  with_tool(() => { expect run_on(text, two_stays) == printed(one_villa_report) })
}

test "a small laundry sets the closing price of just the items that fit in it" with scenarios {
  sink = """
    "Sink": \{"turnaround_days": 2, "kg_per_day": 0.5, "prices": \{"sheet": 0.1, "pillowcase": 0.1}}
    """
  text = with_laundry(one_villa, sink)
    .replace("2027-07-02", "2027-06-26")
    .replace(`"buy": 10}`, `"buy": 10}, "pillowcase": {"grams": 250, "owned": 2, "buy": 3}`)
    .replace(`{"sheet": 1}`, `{"sheet": 1, "pillowcase": 0.3}`)
    .replace(`{"sheet": 4}`, `{"sheet": 4, "pillowcase": 2}`)
  with_tool(() => { expect run_on(text, two_stays) == printed(sink_report) })
}

test "an item that no laundry can take is refused, unless it has a closing wash" with scenarios {
  text = one_villa.replace(`"kg_per_day": 50`, `"kg_per_day": 0.999`)
  with_tool(() => {
    expect run_on(text, two_stays) == CommandResult {
      exit_code: 1,
      stderr: "linen: agency.json: \"sheet\" needs a \"closing_wash\", since no laundry with a price"
        + " for it is ever open with room for one\n",
    }

    // Five sheets are bought, and all eight are dirty at the close.
    priced = text.replace(`"buy": 10`, `"buy": 10, "closing_wash": 2`)
    expect run_on(priced, two_stays).stdout.contains(" €66.00\nNo plan is cheaper.\n")
  })
}
