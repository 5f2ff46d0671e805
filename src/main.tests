// These tests run the real main on a simulated machine.
import server/scenarios { CommandResult, run_command, start_command, write_file }
import ./end_to_end/tool { expected_text, printed, run_on }
import ./samples { small_agency }

const small_bookings = """
  villa,arrive,depart
  Azul,2027-06-05,2027-06-07
  Brisa,2027-06-05,2027-06-12
  Azul,2027-06-12,2027-06-14
  Brisa,2027-06-14,2027-06-19
  Azul,2027-06-19,2027-06-21
  """

fn with_tool(scene: fn()) {
  files = [("agency.json", small_agency), ("bookings.csv", small_bookings)]
  scenarios.run(main, autostart: false, files: files.map(x => (x.0, x.1.bytes)), scene)
}

test "a small season's whole report" with scenarios {
  with_tool(() => {
    expect run_command("agency.json bookings.csv") == printed("small_report.txt")
  })
}

test "the daily counts have a row for each day and item" with scenarios {
  with_tool(() => {
    output = run_command("--counts agency.json bookings.csv").stdout
    rows = output.lines()
    expect rows.size == 1 + 17 * 2
    expect rows[0] == "date,item,clean,in_use,dirty,at_laundry,held,rented"
    expect rows[1] == "2027-06-05,sheet,0,10,0,0,10,2"
    expect rows[15] == "2027-06-12,sheet,1,4,6,1,12,4"
    expect rows[16] == "2027-06-12,towel,0,6,0,6,12,0"
  })
}

// The laundry has room for one and a half pieces, so one is washed and the other is bought. The
// floor counts that half, and comes to 4.00 for the washes and 5.00 for half a purchase.
test "a plan that may not be the cheapest is shown with the floor" with scenarios {
  with_tool(() => {
    write_file(
      "agency.json",
      """
        \{
          "opens": "2027-06-05", "closes": "2027-06-09", "bag_kg": 1,
          "van": \{"weekdays": ["mon", "tue"]},
          "items": \{
            "sheet": \{"grams": 1000, "owned": 1, "buy": 10},
            "towel": \{"grams": 1000, "owned": 1, "buy": 10}
          },
          "laundries": \{
            "Sol": \{"turnaround_days": 1, "kg_per_day": 1.5, "prices": \{"sheet": 1, "towel": 1}}
          },
          "villas": \{"Azul": \{"sheet": 1, "towel": 1}}
        }
        """,
    )
    stays = "Azul,2027-06-05,2027-06-06\nAzul,2027-06-08,2027-06-09"
    write_file("bookings.csv", "villa,arrive,depart\n{stays}\n")
    output = run_command("agency.json bookings.csv").stdout
    expect output.contains(" €14.00\nNo plan can cost less than €9.00.\n")
  })
}

test "a season with no bookings costs nothing" with scenarios {
  with_tool(() => {
    write_file("bookings.csv", "villa,arrive,depart\n")
    result = run_command("agency.json bookings.csv")
    expect result.exit_code == 0 and result.stdout.ends_with("BAGS TO SEND\nNothing.\n")
    expect result.stdout.lines().any(line => line.words().list() == ["Total", "€0.00"])
  })
}

test "a mistake names its file, and no plan is printed" with scenarios {
  with_tool(() => {
    write_file("bookings.csv", "villa,arrive,depart\nSol,2027-06-05,2027-06-07\n")
    expect run_command("agency.json bookings.csv") == CommandResult {
      exit_code: 1,
      stderr: "linen: bookings.csv: line 2: the agency has no villa called \"Sol\"\n",
    }

    write_file("agency.json", small_agency.replace("12.50", "0"))
    expect run_command("agency.json bookings.csv") == CommandResult {
      exit_code: 1,
      stderr: "linen: agency.json: line 11: items.sheet.buy: must be 0.01 to 10000\n",
    }
  })
}

test "a missing file or operand exits with 2" with scenarios {
  with_tool(() => {
    expect run_command("agency.json x")
      == CommandResult { exit_code: 2, stderr: "linen: x: no such file or folder\n" }
    expect run_command("agency.json").exit_code == 2
    expect run_command("--help").stdout.contains("usage")
  })
}

test "a reader that goes away ends the tool with 141" with scenarios {
  with_tool(() => {
    process = start_command("agency.json bookings.csv")
    process.close_output()
    expect process.wait_for_exit(1m) == 141
  })
}

// Four sheets are needed twice, and three are owned.
const one_villa = """
  \{
    "opens": "2027-06-05", "closes": "2027-07-02", "bag_kg": 10,
    "van": \{"weekdays": ["mon", "fri"]},
    "items": \{"sheet": \{"grams": 1000, "owned": 3, "buy": 10}},
    "laundries": \{"Slow": \{"turnaround_days": 2, "kg_per_day": 50, "prices": \{"sheet": 1}}},
    "villas": \{"Azul": \{"sheet": 4}}
  }
  """

const two_stays = "villa,arrive,depart\nAzul,2027-06-05,2027-06-12\nAzul,2027-06-19,2027-06-26\n"

// Adds a laundry at the end of `one_villa`'s list.
fn with_laundry(agency_text: Str, entry: Str) -> Text {
  agency_text.replace("},\n  \"villas\"", ", {entry}},\n  \"villas\"")
}

test "a closing wash above the laundries' prices gets the last loads sent" with scenarios {
  home = `"Home": {"turnaround_days": 2, "kg_per_day": 1, "prices": {"sheet": 0.1}}`
  text = with_laundry(one_villa, home)
    .replace(`"kg_per_day": 50`, `"kg_per_day": 2`)
    .replace(`"buy": 10`, `"buy": 10, "closing_wash": 1.5`)
  with_tool(() => {
    expect run_on(text, two_stays) == printed("dear_closing_report.txt")
  })
}

test "a closing wash below the laundries' prices leaves the last load unsent" with scenarios {
  text = one_villa
    .replace("2027-07-02", "2027-07-03")
    .replace(`"fri"]`, `"fri"], "extra_dates": ["2027-06-05"]`)
    .replace(`"prices"`, `"closed_dates": ["2027-07-03"], "prices"`)
    .replace(`"buy": 10`, `"buy": 10, "closing_wash": 0.25`)
  with_tool(() => {
    expect run_on(text, two_stays) == printed("cheap_closing_report.txt")
  })
}

test "a laundry that has no room, or is never open, doesn't lower the bill" with scenarios {
  idle = `"Idle": {"turnaround_days": 2, "kg_per_day": 0, "prices": {"sheet": 0.1}}`
  shut = """
    "Shut": \{
      "turnaround_days": 1, "kg_per_day": 50, "prices": \{"sheet": 0.2},
      "closed_weekdays": ["mon", "tue", "wed", "thu", "fri", "sat", "sun"]
    }
    """
  text = with_laundry(one_villa, each(idle, shut, "{idle}, {shut}"))
  with_tool(() => {
    expect run_on(text, two_stays) == printed("one_villa_report.txt")
  })
}

test "a laundry that no load can go to and come back from doesn't lower the bill" with scenarios {
  midweek = """
    "Midweek": \{
      "turnaround_days": 1, "kg_per_day": 50, "prices": \{"sheet": 0.1},
      "closed_weekdays": ["mon", "fri"]
    }
    """
  far = `"Far": {"turnaround_days": 26, "kg_per_day": 50, "prices": {"sheet": 0.2}}`
  text = with_laundry(one_villa, each(midweek, far, "{midweek}, {far}"))
  with_tool(() => {
    expect run_on(text, two_stays) == printed("one_villa_report.txt")
  })
}

test "a small laundry sets the closing price of just the items that fit in it" with scenarios {
  sink = """
    "Sink": \{"turnaround_days": 2, "kg_per_day": 0.5, "prices": \{"sheet": 0.1, "pillowcase": 0.1}}
    """
  text = with_laundry(one_villa, sink)
    .replace("2027-07-02", "2027-06-26")
    .replace(`"buy": 10}`, `"buy": 10}, "pillowcase": {"grams": 250, "owned": 2, "buy": 3}`)
    .replace(`{"sheet": 1}`, `{"sheet": 1, "pillowcase": 0.3}`)
    .replace(`{"sheet": 4}`, `{"sheet": 4, "pillowcase": 2}`)
  with_tool(() => { expect run_on(text, two_stays) == printed("sink_report.txt") })
}

test "an item that no laundry can take is refused, unless it has a closing wash" with scenarios {
  text = one_villa.replace(`"kg_per_day": 50`, `"kg_per_day": 0.999`)
  with_tool(() => {
    expect run_on(text, two_stays) == CommandResult {
      exit_code: 1,
      stderr: "linen: agency.json: \"sheet\" needs a \"closing_wash\", since no laundry with a price"
        + " for it has room for one and can be sent a load that's back by the close\n",
    }

    // Five sheets are bought, and all eight are dirty at the close.
    priced = text.replace(`"buy": 10`, `"buy": 10, "closing_wash": 2`)
    expect run_on(priced, two_stays).stdout.contains(" €66.00\nNo plan is cheaper.\n")
  })
}

type Cents = Int where 0 <= it <= 250
type Room = Int where 0 <= it <= 6000
type Turnaround = Int where 1 <= it <= 3

// A laundry that's shut has each weekday either closed as such, or closed date by date.
data DrawnLaundry {
  turnaround: Turnaround,
  grams: Room,
  min_grams: Room,
  prices: [Cents?; 2],
  shut_by_weekday: [Bool; 7]?,
}

// Returns its entry for the sample agency, with no price for an item that it could take.
fn DrawnLaundry.useless_entry(self) -> Text {
  var prices = List<Text>(), weekdays = List<Text>(), dates = List<Text>()
  for at, (item, grams) in [("sheet", 800), ("towel", 500)] {
    cents = @prices[at] else continue
    if @shut_by_weekday is none and grams <= @grams { continue }
    prices.push("\"{item}\": {cents / 100}.{(cents % 100).zero_pad(2)}")
  }

  if @shut_by_weekday is some(by_weekday) {
    for day in 0..17 {
      if by_weekday[day % 7] {
        weekdays.push_unique("\"{["sat", "sun", "mon", "tue", "wed", "thu", "fri"][day % 7]}\"")
      } else {
        dates.push("\"2027-06-{(5 + day).zero_pad(2)}\"")
      }
    }
  }

  """
    "Useless": \{
      "turnaround_days": {@turnaround}, "kg_per_day": {kilograms(@grams)},
      "min_kg": {kilograms(@min_grams)},
      "closed_weekdays": [{weekdays.join(", ")}], "closed_dates": [{dates.join(", ")}],
      "prices": \{{prices.join(", ")}}
    }
    """
}

fn kilograms(grams: Room) -> Text { "{grams / 1000}.{(grams % 1000).zero_pad(3)}" }

fn report_for(agency_text: Str) -> Text {
  report.text(planner.plan_season(bookings.read(agency.read(agency_text), small_bookings)))
}

// Slow's room is drawn too, so that the items often compete for it, but it always holds a towel.
// So is its minimum, which some number of towels always meets.
test "a laundry that can't take a single piece changes nothing in the report" (
  laundry: DrawnLaundry,
  slow_grams: Room,
  slow_minimum: Room,
  has_closing_wash: Bool,
) {
  var text =
    small_agency.replace(`"kg_per_day": 20`, "\"kg_per_day\": {kilograms(max(slow_grams, 500))}")
  least = each(0, min(slow_minimum, slow_grams) / 500 * 500)
  text = text.replace(`"min_kg": 0`, "\"min_kg\": {kilograms(least)}")
  if not has_closing_wash { text = text.replace(`, "closing_wash": 0.5`, "") }
  next = each(`"Slow"`, `"Express"`)
  expect report_for(text.replace(next, "{laundry.useless_entry()}, {next}")) == report_for(text)
}

test "a holiday with last year's number, or a day off after the close, is refused" with scenarios {
  with_tool(() => {
    holiday = one_villa.replace(`"prices"`, `"closed_dates": ["2026-06-14"], "prices"`)
    expect run_on(holiday, two_stays) == CommandResult {
      exit_code: 1,
      stderr: "linen: agency.json: \"closed_dates\" of \"Slow\" lists 2026-06-14, which is outside"
        + " the season\n",
    }

    day_off = one_villa.replace(`"fri"]`, `"fri"], "off_dates": ["2027-06-07", "2027-07-03"]`)
    expect run_on(day_off, two_stays) == CommandResult {
      exit_code: 1,
      stderr: "linen: agency.json: \"off_dates\" lists 2027-07-03, which is outside the season\n",
    }
  })
}

test "cancelled bookings get no linen" with scenarios {
  rows = """
    villa;Status;arrive;depart
    Azul;;2027-06-05;2027-06-12
    Azul; CANCELLED ;2027-06-12;2027-06-19
    Azul;Canceled by guest;2027-06-19;2027-06-26
    Azul;Cancellation requested;2027-06-19;2027-06-26
    Vendida;cancelada;;
    """
  one_cancelled = rows.lines()[..3].join("\n") + "\nAzul;confirmed;2027-06-19;2027-06-26"
  with_tool(() => {
    expect run_on(one_villa, each(one_cancelled, rows)) == printed("one_villa_report.txt")
  })
}

const two_items = """
  \{
    "opens": "2027-06-05", "closes": "2027-07-05", "bag_kg": 10,
    "van": \{"weekdays": ["mon", "fri"]},
    "items": \{
      "sheet": \{"grams": 1000, "owned": 4, "buy": 10, "rent_per_week": 4.5},
      "towel": \{"grams": 500, "owned": 7, "buy": 3}
    },
    "laundries": \{
      "Slow": \{"turnaround_days": 5, "kg_per_day": 50, "prices": \{"sheet": 1, "towel": 0.5}},
      "Express": \{"turnaround_days": 1, "kg_per_day": 50, "prices": \{"sheet": 2.2, "towel": 1.2}}
    },
    "villas": \{"Azul": \{"sheet": 3, "towel": 2}, "Brisa": \{"sheet": 2, "towel": 1}}
  }
  """

const five_stays = """
  villa,arrive,depart
  Azul,2027-06-05,2027-06-12
  Brisa,2027-06-05,2027-06-15
  Azul,2027-06-12,2027-06-19
  Brisa,2027-06-15,2027-06-22
  Azul,2027-06-19,2027-06-26
  """

// This is what the plan for `two_items` and `five_stays` expects.
const on_the_18th = expected_text("june_18th_stocktake.json")

test "a plan from a stocktake has just what's still to do and to spend" with scenarios {
  with_tool(() => {
    expect run_on(two_items, five_stays, on_the_18th) == printed("as_expected_report.txt")
  })
}

test "a lost towel and a late load are made up for by buying and renting" with scenarios {
  corrected = on_the_18th
    .replace(`"sheet": 0, "towel": 1`, `"sheet": 0, "towel": 0`)
    .replace(`"back": "2027-06-18"`, `"back": "2027-06-21"`)
  with_tool(() => {
    expect run_on(two_items, five_stays, corrected) == printed("late_load_report.txt")
  })
}

const small_express = """
  \{
    "opens": "2027-06-05", "closes": "2027-06-28", "bag_kg": 10,
    "van": \{"weekdays": ["mon", "fri"]},
    "items": \{"sheet": \{"grams": 1000, "owned": 4, "buy": 10, "rent_per_week": 4.5}},
    "laundries": \{
      "Slow": \{"turnaround_days": 5, "kg_per_day": 50, "prices": \{"sheet": 1}},
      "Express": \{"turnaround_days": 1, "kg_per_day": 2, "prices": \{"sheet": 2.2}}
    },
    "villas": \{"Azul": \{"sheet": 4}, "Brisa": \{"sheet": 2}}
  }
  """

const four_stays = """
  villa,arrive,depart
  Azul,2027-06-05,2027-06-12
  Azul,2027-06-14,2027-06-21
  Azul,2027-06-21,2027-06-26
  Brisa,2027-06-25,2027-06-28
  """

// Azul changes over that day, and the load that's due is more than Express takes in a day.
const on_the_21st = """
  \{
    "date": "2027-06-21", "clean": \{"sheet": 1}, "dirty": \{"sheet": 3},
    "away": [\{"laundry": "Express", "back": "2027-06-21", "pieces": \{"sheet": 3}}],
    "rented": \{"Azul": \{"sheet": 1}}
  }
  """

test "the daily counts begin at the stocktake" with scenarios {
  with_tool(() => {
    expect run_on(small_express, four_stays, on_the_21st, "--counts")
      == printed("from_stocktake_counts.csv")
  })
}

test "a load that was away counts as back that morning" with scenarios {
  with_tool(() => {
    lines = run_on(small_express, four_stays, on_the_21st).stdout.lines()
    expect lines.any(
      line => line.words().list() == ["Mon", "2027-06-21", "sheet", "4", "0", "3", "0"]
    )
  })
}

test "a mistake in a stocktake names its file, and no plan is printed" with scenarios {
  with_tool(() => {
    no_van = on_the_21st.replace(`"Express", "back": "2027-06-21"`, `"Slow", "back": "2027-06-23"`)
    expect run_on(small_express, four_stays, no_van) == CommandResult {
      exit_code: 1,
      stderr: "linen: stocktake.json: the load that's back from \"Slow\" on 2027-06-23 is on a day"
        + " when the van doesn't run\n",
    }

    expect run_on(small_express, four_stays, on_the_21st.replace("Azul", "Brisa"))
      == CommandResult {
        exit_code: 1,
        stderr: "linen: stocktake.json: \"rented\" lists \"Brisa\", which has no stay under way."
          + " The bookings must include stays under way\n",
      }

    expect run_command("--stocktake x agency.json bookings.csv")
      == CommandResult { exit_code: 2, stderr: "linen: x: no such file or folder\n" }
  })
}

test "a stay that ended before the stocktake is still checked" with scenarios {
  with_tool(() => {
    expect run_on(small_express, four_stays + "\nAzul,2027-06-06,2027-06-07", on_the_21st)
      == CommandResult {
        exit_code: 1,
        stderr: "linen: bookings.csv: line 6: the stay overlaps the one on line 2\n",
      }
  })
}

test "the expected stocktake has the loads that are away, and the rentals under way"
    with scenarios {
  with_tool(() => {
    expect run_on(two_items, five_stays, options: "--expect 2027-06-18")
      == printed("june_18th_stocktake.json")
  })
}

test "a plan from one stocktake expects the next" with scenarios {
  with_tool(() => {
    expect run_on(small_express, four_stays, on_the_21st, "--expect 2027-06-27")
      == printed("june_27th_stocktake.json")
  })
}

test "what the plan buys is expected on its first day" with scenarios {
  with_tool(() => {
    expect run_on(one_villa, two_stays, options: "--expect 2027-06-05")
      == printed("first_day_stocktake.json")

    // One sheet is counted on the shelf, and nothing is away, so three are bought.
    short = `{"date": "2027-06-19", "clean": {"sheet": 1}, "dirty": {"sheet": 0}}`
    expect run_on(one_villa, two_stays, short, "--expect 2027-06-19") == CommandResult {
      stdout: expected_text("first_day_stocktake.json").replace("06-05", "06-19"),
    }
  })
}

test "an expected stocktake can be read back, whatever the names hold" with scenarios {
  odd = two_items.replace("towel", `55\" toalla \\ baño`).replace("Slow", `\"Río\"`)
  with_tool(() => {
    stocktake = run_on(odd, five_stays, options: "--expect 2027-06-18").stdout
    expect stocktake.contains("baño") and stocktake.contains("Río")
    expect run_on(odd, five_stays, stocktake, "--expect 2027-06-18")
      == CommandResult { stdout: stocktake }
  })
}

test "a date outside the plan's days, or --counts with it, is a wrong command line" with scenarios {
  with_tool(() => {
    date = each("2027-06-20", "2027-06-29")
    expect run_on(small_express, four_stays, on_the_21st, "--expect {date}") == CommandResult {
      exit_code: 2,
      stderr: "linen: --expect {date} is outside the plan's days, which are 2027-06-21 to 2027-06-28\n",
    }

    for words in ["2027-06-04", "2027-07-03", "2027-06-31", "soon", "2027-06-18 --counts"] {
      result = run_on(one_villa, two_stays, options: "--expect {words}")
      expect result.exit_code == 2 and result.stdout == "" and result.stderr.contains("--expect")
    }

    expect run_on(one_villa, two_stays, options: "--expect 2027-07-02").exit_code == 0
  })
}

const light_loads = """
  \{
    "opens": "2027-06-05", "closes": "2027-06-26", "bag_kg": 15,
    "van": \{"weekdays": ["mon", "thu"]},
    "items": \{
      "sheet": \{"grams": 750, "owned": 4, "buy": 16},
      "towel": \{"grams": 500, "owned": 2, "buy": 9}
    },
    "laundries": \{"Slow": \{
      "turnaround_days": 2, "kg_per_day": 50, "min_kg": 4, "prices": \{"sheet": 1.1, "towel": 0.65}
    }},
    "villas": \{"Azul": \{"sheet": 2, "towel": 2}, "Brisa": \{"sheet": 2}}
  }
  """

fn with_minimum(kg: Str) -> Text { light_loads.replace(`"min_kg": 4`, "\"min_kg\": {kg}") }

// The first stay soils 2.5 kg, and the second 1.5 kg.
const three_stays = """
  villa,arrive,depart
  Azul,2027-06-05,2027-06-08
  Brisa,2027-06-05,2027-06-12
  Azul,2027-06-19,2027-06-22
  """

test "a light load goes with the next, which weighs just the minimum" with scenarios {
  with_tool(() => {
    expect run_on(light_loads, three_stays) == printed("held_load_report.txt")
  })
}

test "pieces that never make up a load are charged for at the close" with scenarios {
  rows = three_stays.lines()[..3].join("\n")
  with_tool(() => {
    expect run_on(with_minimum("4.001"), rows) == printed("no_load_report.txt")
  })
}

test "each laundry has its own minimum" with scenarios {
  express =
    `"Express": {"turnaround_days": 1, "kg_per_day": 20, "min_kg": 1, "prices": {"towel": 1.25}}`
  text = with_laundry(with_minimum("3").replace(`, "towel": 0.65`, ""), express)
  with_tool(() => {
    expect run_on(text, three_stays) == printed("two_minimums_report.txt")
  })
}

test "a minimum of 0 is no minimum, and one below that is refused" with scenarios {
  text = each(with_minimum("0"), light_loads.replace(`"min_kg": 4, `, ""))
  with_tool(() => {
    expect run_on(text, three_stays) == printed("no_minimum_report.txt")
    expect run_on(with_minimum("-1"), three_stays) == CommandResult {
      exit_code: 1,
      stderr: "linen: agency.json: line 9: laundries.Slow.min_kg: must be 0 to 1000000\n",
    }
  })
}

test "the daily counts and the expected stocktake have held pieces as dirty" with scenarios {
  with_tool(() => {
    expect run_on(light_loads, three_stays, options: "--expect 2027-06-12")
      == printed("held_load_stocktake.json")
    expect run_command("--counts agency.json bookings.csv") == printed("held_load_counts.csv")
  })
}

test "a light load is held back after a stocktake, but one that's away may be light"
    with scenarios {
  stocktake = """
    \{
      "date": "2027-06-10", "clean": \{"sheet": 0, "towel": 1}, "dirty": \{"sheet": 2, "towel": 0},
      "away": [\{"laundry": "Slow", "back": "2027-06-14", "pieces": \{"towel": 1}}],
      "rented": \{}
    }
    """
  with_tool(() => {
    expect run_on(with_minimum("3"), three_stays, stocktake)
      == printed("held_from_stocktake_report.txt")
  })
}

// Sheets weigh 1 kg, so no number of them is from 2.1 to 2.9 kg.
test "a laundry whose minimum rules out every load doesn't lower the bill" with scenarios {
  limits = each(`"kg_per_day": 3, "min_kg": 3.001`, `"kg_per_day": 2.9, "min_kg": 2.1`)
  picky = "\"Picky\": \{\"turnaround_days\": 1, {limits}, \"prices\": \{\"sheet\": 0.1}}"
  with_tool(() => {
    expect run_on(with_laundry(one_villa, picky), two_stays) == printed("one_villa_report.txt")

    alone = run_on(one_villa.replace(`"kg_per_day": 50`, limits), two_stays)
    expect alone.exit_code == 1 and alone.stderr.contains(`"sheet" needs a "closing_wash"`)
  })
}

// Slow has room for the sheets or the towels. Sheets can be rented, so the towels should get it.
test "a laundry that's sent nothing doesn't change which items get another's room" with scenarios {
  text = """
    \{
      "opens": "2027-06-05", "closes": "2027-06-20", "bag_kg": 15,
      "van": \{"weekdays": ["tue", "fri"]},
      "items": \{
        "sheet": \{"grams": 750, "owned": 4, "buy": 16, "rent_per_week": 2},
        "towel": \{"grams": 500, "owned": 6, "buy": 9}
      },
      "laundries": \{
        "Slow": \{"turnaround_days": 2, "kg_per_day": 3, "prices": \{"sheet": 1.1, "towel": 0.65}},
        "Bulk": \{
          "turnaround_days": 2, "kg_per_day": 2000, "min_kg": 1000,
          "prices": \{"sheet": 1.1, "towel": 0.65}
        }
      },
      "villas": \{"Azul": \{"sheet": 4, "towel": 6}}
    }
    """
  rows = "villa,arrive,depart\nAzul,2027-06-05,2027-06-14\nAzul,2027-06-19,2027-06-20\n"
  with_tool(() => {
    expect run_on(text, rows, options: "--counts") == printed("unused_laundry_counts.csv")
  })
}

const three_villas = """
  \{
    "opens": "2027-06-05", "closes": "2027-06-13", "bag_kg": 15,
    "van": \{"weekdays": ["tue", "fri"]},
    "items": \{"sheet": \{"grams": 750, "owned": 4, "buy": 16, "rent_per_week": 2}},
    "laundries": \{"Slow": \{"turnaround_days": 2, "kg_per_day": 50, "prices": \{"sheet": 1.1}}},
    "villas": \{"Azul": \{"sheet": 4}, "Brisa": \{"sheet": 2}, "Cala": \{"sheet": 1}}
  }
  """

test "the expected stocktake lists a stay that rents nothing, so the bookings can't lose it"
    with scenarios {
  azul = "Azul,2027-06-05,2027-06-13\n"
  rows = "villa,arrive,depart\n{azul}Brisa,2027-06-07,2027-06-10\nCala,2027-06-10,2027-06-13\n"
  with_tool(() => {
    expect run_on(three_villas, rows, options: "--expect 2027-06-10")
      == printed("three_villas_stocktake.json")
    stocktake = expected_text("three_villas_stocktake.json")
    expect run_on(three_villas, rows.replace(azul, ""), stocktake) == CommandResult {
      exit_code: 1,
      stderr: "linen: stocktake.json: \"rented\" lists \"Azul\", which has no stay under way."
        + " The bookings must include stays under way\n",
    }
  })
}

type Arrival = Int where 5 <= it <= 12
type JuneDay = Int where 5 <= it <= 13
data DrawnStay { arrive: Arrival, depart: JuneDay }

fn june(day: Int) -> Text { "2027-06-{day.zero_pad(2)}" }

fn expected_for(season: Season, day: JuneDay) -> Text {
  morning = season.day_of(time.Date.of(2027, 6, day) else panic("that's a date"))
  expectation.as_json(planner.plan_season(season).approved, morning else panic("it's planned"))
}

// An agency with no items has no pieces in use to tell its stays by.
test "an expected stocktake is refused if, and only if, the bookings lose a stay that's under way" (
  drawn: [DrawnStay; 3],
  days: [JuneDay; 2],
  is_second_round: Bool,
) {
  no_items = three_villas
    .replace(`"sheet": {"grams": 750, "owned": 4, "buy": 16, "rent_per_week": 2}`, "")
    .replace(`"sheet": 1.1`, "")
    .replace(`"sheet": 4`, "")
    .replace(`"sheet": 2`, "")
    .replace(`"sheet": 1`, "")
  setup = agency.read(each(three_villas, no_items))
  villas = ["Azul", "Brisa", "Cala"]
  stays = drawn.map(stay => DrawnStay { ..stay, depart: max(stay.depart, stay.arrive + 1) })
  rows = List.filled_by(3, at => "{villas[at]},{june(stays[at].arrive)},{june(stays[at].depart)}\n")
  text = "villa,arrive,depart\n{rows.join("")}"

  var season = bookings.read(setup, text)
  if is_second_round {
    season = stocktake_file.read(setup, season, expected_for(season, min(days[0], days[1])))
  }

  day = max(days[0], days[1])
  stocktake = expected_for(season, day)
  for at, stay in stays {
    fewer = bookings.read(setup, text.replace(rows[at], ""))
    if stay.arrive < day <= stay.depart {
      expect stocktake_file.read(setup, fewer, stocktake) fails agency.Mistake { .. }
    } else {
      _ = stocktake_file.read(setup, fewer, stocktake)
    }
  }
}

// Only two sheets and three towels weigh just 3 kg.
test "a laundry that only takes full loads is sent the one mix that makes one" with scenarios {
  text = """
    \{
      "opens": "2027-06-05", "closes": "2027-06-13", "bag_kg": 15,
      "van": \{"weekdays": ["tue", "fri"]},
      "items": \{
        "sheet": \{"grams": 900, "owned": 4, "buy": 16},
        "towel": \{"grams": 400, "owned": 5, "buy": 9}
      },
      "laundries": \{"Slow": \{
        "turnaround_days": 2, "kg_per_day": 3, "min_kg": 3, "prices": \{"sheet": 1.1, "towel": 0.65}
      }},
      "villas": \{"Azul": \{"sheet": 4, "towel": 5}}
    }
    """
  rows = "villa,arrive,depart\nAzul,2027-06-05,2027-06-07\nAzul,2027-06-12,2027-06-13\n"
  with_tool(() => {
    expect run_on(text, rows, options: "--counts") == printed("full_load_counts.csv")
  })
}

const two_villas = """
  \{
    "opens": "2027-06-05", "closes": "2027-06-13", "bag_kg": 15,
    "van": \{"weekdays": ["tue", "fri"]},
    "items": \{
      "sheet": \{"grams": 750, "owned": 4, "buy": 16},
      "towel": \{"grams": 500, "owned": 2, "buy": 9}
    },
    "laundries": \{
      "Slow": \{"turnaround_days": 2, "kg_per_day": 50, "prices": \{"sheet": 1.1, "towel": 0.65}}},
    "villas": \{"Azul": \{"sheet": 2, "towel": 2}, "Brisa": \{"sheet": 2}}
  }
  """

fn with_notes(azul: Str, brisa: Str) -> Text {
  "villa,arrive,depart,notes\n"
    + "Azul,2027-06-05,2027-06-13,{azul}\nBrisa,2027-06-06,2027-06-13,{brisa}\n"
}

test "ditto marks that hide a booking are refused, but a note of several lines isn't"
    with scenarios {
  with_tool(() => {
    expect run_on(two_villas, with_notes(`"`, `"`)) == CommandResult {
      exit_code: 1,
      stderr: "linen: bookings.csv: line 2: a cell has several lines and dates, so it may be hiding"
        + " bookings. Is there a stray quote?\n",
    }

    long_note = "\"Paid on\n2027-05-01, by card\nCot from 2027-06-07\""
    expect run_on(two_villas, with_notes(long_note, `"2027-05-01,2027-05-20"`))
      == printed("long_notes_report.txt")
  })
}

const one_stay = "villa,arrive,depart\nAzul,2027-06-05,2027-06-13\n"

// Returns the entry of a laundry that has plenty of room.
fn big_laundry(name: Str, min_kg: Str, prices: Str) -> Text {
  """
    "{name}": \{"turnaround_days": 2, "kg_per_day": 2000, "min_kg": {min_kg}, "prices": {prices}}
    """
}

test "a laundry whose minimum is above a full changeover doesn't lower the closing price"
    with scenarios {
  plant = big_laundry("Plant", "500", `{"sheet": 0.55, "towel": 0.33}`)
  with_tool(() => {
    expect run_on(with_laundry(two_villas, plant), one_stay) == printed("plant_report.txt")
  })
}

// The two villas' sheets weigh 3 kg, and their towels 1 kg. Only Plant takes pillowcases.
test "a changeover has every villa's pieces of just the laundry's items" with scenarios {
  laundries = [
    big_laundry("Sheets", "3", `{"sheet": 0.55}`),
    big_laundry("Towels", "1.001", `{"towel": 0.33}`),
    big_laundry("Plant", "500", `{"pillowcase": 0.15}`),
  ]
  text = with_laundry(two_villas, laundries.join(", "))
    .replace(`"buy": 9}`, `"buy": 9}, "pillowcase": {"grams": 120, "owned": 2, "buy": 3}`)
    .replace(`"towel": 2}`, `"towel": 2, "pillowcase": 2}`)
  with_tool(() => {
    expect run_on(text, one_stay) == printed("changeovers_report.txt")
  })
}
