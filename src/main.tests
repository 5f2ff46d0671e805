// These tests run the real main on a simulated machine.
import json
import server/scenarios { CommandResult, run_command, start_command, write_file }
import ./end_to_end/agencies {
  Agency, Euros, Item, Kilograms, Laundry, Van, booked, every_weekday, linen, one_villa, prices,
  two_laundries, two_stays, two_villas,
}
import ./end_to_end/tool { expected_text, printed, run_on }
import ./samples { small_agency }

const small_bookings = """
  villa,arrive,depart
  Azul,2027-06-05,2027-06-07
  Brisa,2027-06-05,2027-06-12
  Azul,2027-06-12,2027-06-14
  Brisa,2027-06-14,2027-06-19
  Azul,2027-06-19,2027-06-21
  """

fn with_tool(scene: fn()) {
  files = [("agency.json", small_agency), ("bookings.csv", small_bookings)]
  scenarios.run(main, autostart: false, files: files.map(x => (x.0, x.1.bytes)), scene)
}

test "a small season's whole report" with scenarios {
  with_tool(() => {
    expect run_command("agency.json bookings.csv") == printed("small_report.txt")
  })
}

test "the daily counts have a row for each day and item" with scenarios {
  with_tool(() => {
    output = run_command("--counts agency.json bookings.csv").stdout
    rows = output.lines()
    expect rows.size == 1 + 17 * 2
    expect rows[0] == "date,item,clean,in_use,dirty,at_laundry,held,rented"
    expect rows[1] == "2027-06-05,sheet,0,10,0,0,10,2"
    expect rows[15] == "2027-06-12,sheet,1,4,6,1,12,4"
    expect rows[16] == "2027-06-12,towel,0,6,0,6,12,0"
  })
}

// The laundry has room for one and a half pieces, so one is washed and the other is bought. The
// floor counts that half, and comes to 4.00 for the washes and 5.00 for half a purchase.
test "a plan that may not be the cheapest is shown with the floor" with scenarios {
  piece = Item { grams: 1000, owned: 1, buy: 10 }
  sol = Laundry { turnaround_days: 1, kg_per_day: 1.5, prices: prices(sheet: 1, towel: 1) }
  file = Agency {
    closes: "2027-06-09",
    bag_kg: 1,
    van: Van { weekdays: ["mon", "tue"] },
    items: Map.of_pairs([("sheet", piece), ("towel", piece)]),
    laundries: Map.of_pairs([("Sol", sol)]),
    villas: Map.of_pairs([("Azul", linen(sheet: 1, towel: 1))]),
  }

  stays = booked(["Azul,2027-06-05,2027-06-06", "Azul,2027-06-08,2027-06-09"])
  with_tool(() => {
    output = run_on(file, stays).stdout
    expect output.contains(" €14.00\nNo plan can cost less than €9.00.\n")
  })
}

test "a season with no bookings costs nothing" with scenarios {
  with_tool(() => {
    write_file("bookings.csv", "villa,arrive,depart\n")
    result = run_command("agency.json bookings.csv")
    expect result.exit_code == 0 and result.stdout.ends_with("BAGS TO SEND\nNothing.\n")
    expect result.stdout.lines().any(line => line.words().list() == ["Total", "€0.00"])
  })
}

test "a mistake names its file, and no plan is printed" with scenarios {
  with_tool(() => {
    write_file("bookings.csv", "villa,arrive,depart\nSol,2027-06-05,2027-06-07\n")
    expect run_command("agency.json bookings.csv") == CommandResult {
      exit_code: 1,
      stderr: "linen: bookings.csv: line 2: the agency has no villa called \"Sol\"\n",
    }

    write_file("agency.json", small_agency.replace("12.50", "0"))
    expect run_command("agency.json bookings.csv") == CommandResult {
      exit_code: 1,
      stderr: "linen: agency.json: line 11: items.sheet.buy: must be 0.01 to 10000\n",
    }
  })
}

test "a missing file or operand exits with 2" with scenarios {
  with_tool(() => {
    expect run_command("agency.json x")
      == CommandResult { exit_code: 2, stderr: "linen: x: no such file or folder\n" }
    expect run_command("agency.json").exit_code == 2
    expect run_command("--help").stdout.contains("usage")
  })
}

test "a reader that goes away ends the tool with 141" with scenarios {
  with_tool(() => {
    process = start_command("agency.json bookings.csv")
    process.close_output()
    expect process.wait_for_exit(1m) == 141
  })
}

test "a closing wash above the laundries' prices gets the last loads sent" with scenarios {
  var file = one_villa
  file.items["sheet"].closing_wash = 1.5
  file.laundries["Slow"].kg_per_day = 2
  file.laundries["Home"] = Laundry { kg_per_day: 1, prices: prices(sheet: 0.1) }
  with_tool(() => {
    expect run_on(file, two_stays) == printed("dear_closing_report.txt")
  })
}

test "a closing wash below the laundries' prices leaves the last load unsent" with scenarios {
  var file = Agency { ..one_villa, closes: "2027-07-03" }
  file.van.extra_dates = ["2027-06-05"]
  file.laundries["Slow"].closed_dates = ["2027-07-03"]
  file.items["sheet"].closing_wash = 0.25
  with_tool(() => {
    expect run_on(file, two_stays) == printed("cheap_closing_report.txt")
  })
}

test "a laundry that has no room, or is never open, doesn't lower the bill" with scenarios {
  idle = Laundry { kg_per_day: 0, prices: prices(sheet: 0.1) }
  shut = Laundry { turnaround_days: 1, closed_weekdays: every_weekday, prices: prices(sheet: 0.2) }
  (has_idle, has_shut) = each((true, false), (false, true), (true, true))
  var file = one_villa
  if has_idle { file.laundries["Idle"] = idle }
  if has_shut { file.laundries["Shut"] = shut }
  with_tool(() => {
    expect run_on(file, two_stays) == printed("one_villa_report.txt")
  })
}

test "a laundry that no load can go to and come back from doesn't lower the bill" with scenarios {
  midweek = Laundry {
    turnaround_days: 1,
    closed_weekdays: ["mon", "fri"],
    prices: prices(sheet: 0.1),
  }

  far = Laundry { turnaround_days: 26, prices: prices(sheet: 0.2) }
  (has_midweek, has_far) = each((true, false), (false, true), (true, true))
  var file = one_villa
  if has_midweek { file.laundries["Midweek"] = midweek }
  if has_far { file.laundries["Far"] = far }
  with_tool(() => {
    expect run_on(file, two_stays) == printed("one_villa_report.txt")
  })
}

test "a small laundry sets the closing price of just the items that fit in it" with scenarios {
  var file = Agency { ..one_villa, closes: "2027-06-26" }
  file.items["pillowcase"] = Item { grams: 250, owned: 2, buy: 3 }
  file.villas["Azul"] = linen(sheet: 4, pillowcase: 2)
  file.laundries["Slow"].prices = prices(sheet: 1, pillowcase: 0.3)
  file.laundries["Sink"] = Laundry { kg_per_day: 0.5, prices: prices(sheet: 0.1, pillowcase: 0.1) }
  with_tool(() => { expect run_on(file, two_stays) == printed("sink_report.txt") })
}

test "an item that no laundry can take is refused, unless it has a closing wash" with scenarios {
  var file = one_villa
  file.laundries["Slow"].kg_per_day = 0.999
  with_tool(() => {
    expect run_on(file, two_stays) == CommandResult {
      exit_code: 1,
      stderr: "linen: agency.json: \"sheet\" needs a \"closing_wash\", since no laundry with a price"
        + " for it has room for one and can be sent a load that's back by the close\n",
    }

    // Five sheets are bought, and all eight are dirty at the close.
    file.items["sheet"].closing_wash = 2
    expect run_on(file, two_stays).stdout.contains(" €66.00\nNo plan is cheaper.\n")
  })
}

type Cents = Int where 0 <= it <= 250
type Room = Int where 0 <= it <= 6000
type Turnaround = Int where 1 <= it <= 3

// A laundry that's shut has each weekday either closed as such, or closed date by date.
data DrawnLaundry {
  turnaround: Turnaround,
  grams: Room,
  min_grams: Room,
  prices: [Cents?; 2],
  shut_by_weekday: [Bool; 7]?,
}

// Returns it as a laundry for the sample agency, with no price for an item that it could take.
fn DrawnLaundry.made_useless(self) -> Laundry {
  var priced = Map<Text, Euros>(), weekdays = List<Text>(), dates = List<Text>()
  for at, (item, grams) in [("sheet", 800), ("towel", 500)] {
    cents = @prices[at] else continue
    if @shut_by_weekday is none and grams <= @grams { continue }
    priced[item] = Euros.units(cents)
  }

  if @shut_by_weekday is some(by_weekday) {
    for day in 0..17 {
      if by_weekday[day % 7] {
        weekdays.push_unique(["sat", "sun", "mon", "tue", "wed", "thu", "fri"][day % 7])
      } else {
        dates.push("2027-06-{(5 + day).zero_pad(2)}")
      }
    }
  }

  Laundry {
    turnaround_days: @turnaround,
    kg_per_day: Kilograms.units(@grams),
    min_kg: Kilograms.units(@min_grams),
    closed_weekdays: weekdays,
    closed_dates: dates,
    prices: priced,
  }
}

fn report_for(file: Agency) -> Text {
  report.text(planner.plan_season(bookings.read(agency.read(file.text()), small_bookings)))
}

// Slow's room is drawn too, so that the items often compete for it, but it always holds a towel.
// So is its minimum, which some number of towels always meets.
test "a laundry that can't take a single piece changes nothing in the report" (
  laundry: DrawnLaundry,
  slow_grams: Room,
  slow_minimum: Room,
  has_closing_wash: Bool,
) {
  var file = json.decode_strict<Agency>(small_agency)
  least = each(0, min(slow_minimum, slow_grams) / 500 * 500)
  file.laundries["Slow"].kg_per_day = Kilograms.units(max(slow_grams, 500))
  file.laundries["Slow"].min_kg = Kilograms.units(least)
  if not has_closing_wash { file.items["towel"].closing_wash = none }

  var listed: List<(Text, Laundry)> = file.laundries.map((name, entry) => (name, entry))
  listed.insert(each(0, 1), ("Useless", laundry.made_useless()))
  expect report_for(Agency { ..file, laundries: Map.of_pairs(listed) }) == report_for(file)
}

test "a holiday with last year's number, or a day off after the close, is refused" with scenarios {
  with_tool(() => {
    var holiday = one_villa
    holiday.laundries["Slow"].closed_dates = ["2026-06-14"]
    expect run_on(holiday, two_stays) == CommandResult {
      exit_code: 1,
      stderr: "linen: agency.json: \"closed_dates\" of \"Slow\" lists 2026-06-14, which is outside"
        + " the season\n",
    }

    var day_off = one_villa
    day_off.van.off_dates = ["2027-06-07", "2027-07-03"]
    expect run_on(day_off, two_stays) == CommandResult {
      exit_code: 1,
      stderr: "linen: agency.json: \"off_dates\" lists 2027-07-03, which is outside the season\n",
    }
  })
}

test "cancelled bookings get no linen" with scenarios {
  rows = """
    villa;Status;arrive;depart
    Azul;;2027-06-05;2027-06-12
    Azul; CANCELLED ;2027-06-12;2027-06-19
    Azul;Canceled by guest;2027-06-19;2027-06-26
    Azul;Cancellation requested;2027-06-19;2027-06-26
    Vendida;cancelada;;
    """
  one_cancelled = rows.lines()[..3].join("\n") + "\nAzul;confirmed;2027-06-19;2027-06-26"
  with_tool(() => {
    expect run_on(one_villa, each(one_cancelled, rows)) == printed("one_villa_report.txt")
  })
}

const five_stays = """
  villa,arrive,depart
  Azul,2027-06-05,2027-06-12
  Brisa,2027-06-05,2027-06-15
  Azul,2027-06-12,2027-06-19
  Brisa,2027-06-15,2027-06-22
  Azul,2027-06-19,2027-06-26
  """

// This is what the plan for `two_laundries` and `five_stays` expects.
const on_the_18th = expected_text("june_18th_stocktake.json")

test "a plan from a stocktake has just what's still to do and to spend" with scenarios {
  with_tool(() => {
    expect run_on(two_laundries, five_stays, on_the_18th) == printed("as_expected_report.txt")
  })
}

test "a lost towel and a late load are made up for by buying and renting" with scenarios {
  corrected = on_the_18th
    .replace(`"sheet": 0, "towel": 1`, `"sheet": 0, "towel": 0`)
    .replace(`"back": "2027-06-18"`, `"back": "2027-06-21"`)
  with_tool(() => {
    expect run_on(two_laundries, five_stays, corrected) == printed("late_load_report.txt")
  })
}

fn small_express() -> Agency {
  var file = Agency { ..two_laundries.without_item("towel"), closes: "2027-06-28" }
  file.laundries["Express"].kg_per_day = 2
  file.villas["Azul"] = linen(sheet: 4)
  file
}

const four_stays = """
  villa,arrive,depart
  Azul,2027-06-05,2027-06-12
  Azul,2027-06-14,2027-06-21
  Azul,2027-06-21,2027-06-26
  Brisa,2027-06-25,2027-06-28
  """

// Azul changes over that day, and the load that's due is more than Express takes in a day.
const on_the_21st = """
  \{
    "date": "2027-06-21", "clean": \{"sheet": 1}, "dirty": \{"sheet": 3},
    "away": [\{"laundry": "Express", "back": "2027-06-21", "pieces": \{"sheet": 3}}],
    "rented": \{"Azul": \{"sheet": 1}}
  }
  """

test "the daily counts begin at the stocktake" with scenarios {
  with_tool(() => {
    expect run_on(small_express(), four_stays, on_the_21st, "--counts")
      == printed("from_stocktake_counts.csv")
  })
}

test "a load that was away counts as back that morning" with scenarios {
  with_tool(() => {
    lines = run_on(small_express(), four_stays, on_the_21st).stdout.lines()
    expect lines.any(
      line => line.words().list() == ["Mon", "2027-06-21", "sheet", "4", "0", "3", "0"]
    )
  })
}

test "a mistake in a stocktake names its file, and no plan is printed" with scenarios {
  with_tool(() => {
    no_van = on_the_21st.replace(`"Express", "back": "2027-06-21"`, `"Slow", "back": "2027-06-23"`)
    expect run_on(small_express(), four_stays, no_van) == CommandResult {
      exit_code: 1,
      stderr: "linen: stocktake.json: the load that's back from \"Slow\" on 2027-06-23 is on a day"
        + " when the van doesn't run\n",
    }

    expect run_on(small_express(), four_stays, on_the_21st.replace("Azul", "Brisa"))
      == CommandResult {
        exit_code: 1,
        stderr: "linen: stocktake.json: \"rented\" lists \"Brisa\", which has no stay under way."
          + " The bookings must include stays under way\n",
      }

    expect run_command("--stocktake x agency.json bookings.csv")
      == CommandResult { exit_code: 2, stderr: "linen: x: no such file or folder\n" }
  })
}

test "a stay that ended before the stocktake is still checked" with scenarios {
  with_tool(() => {
    expect run_on(small_express(), four_stays + "\nAzul,2027-06-06,2027-06-07", on_the_21st)
      == CommandResult {
        exit_code: 1,
        stderr: "linen: bookings.csv: line 6: the stay overlaps the one on line 2\n",
      }
  })
}

test "the expected stocktake has the loads that are away, and the rentals under way"
    with scenarios {
  with_tool(() => {
    expect run_on(two_laundries, five_stays, options: "--expect 2027-06-18")
      == printed("june_18th_stocktake.json")
  })
}

test "a plan from one stocktake expects the next" with scenarios {
  with_tool(() => {
    expect run_on(small_express(), four_stays, on_the_21st, "--expect 2027-06-27")
      == printed("june_27th_stocktake.json")
  })
}

test "what the plan buys is expected on its first day" with scenarios {
  with_tool(() => {
    expect run_on(one_villa, two_stays, options: "--expect 2027-06-05")
      == printed("first_day_stocktake.json")

    // One sheet is counted on the shelf, and nothing is away, so three are bought.
    short = `{"date": "2027-06-19", "clean": {"sheet": 1}, "dirty": {"sheet": 0}}`
    expect run_on(one_villa, two_stays, short, "--expect 2027-06-19") == CommandResult {
      stdout: expected_text("first_day_stocktake.json").replace("06-05", "06-19"),
    }
  })
}

test "an expected stocktake can be read back, whatever the names hold" with scenarios {
  odd = two_laundries.text().replace("towel", `55\" toalla \\ baño`).replace("Slow", `\"Río\"`)
  command = "--expect 2027-06-18 agency.json bookings.csv"
  with_tool(() => {
    write_file("agency.json", odd)
    write_file("bookings.csv", five_stays)
    stocktake = run_command(command).stdout
    expect stocktake.contains("baño") and stocktake.contains("Río")

    write_file("stocktake.json", stocktake)
    expect run_command("--stocktake stocktake.json {command}")
      == CommandResult { stdout: stocktake }
  })
}

test "a date outside the plan's days, or --counts with it, is a wrong command line" with scenarios {
  with_tool(() => {
    date = each("2027-06-20", "2027-06-29")
    expect run_on(small_express(), four_stays, on_the_21st, "--expect {date}") == CommandResult {
      exit_code: 2,
      stderr: "linen: --expect {date} is outside the plan's days, which are 2027-06-21 to 2027-06-28\n",
    }

    for words in ["2027-06-04", "2027-07-03", "2027-06-31", "soon", "2027-06-18 --counts"] {
      result = run_on(one_villa, two_stays, options: "--expect {words}")
      expect result.exit_code == 2 and result.stdout == "" and result.stderr.contains("--expect")
    }

    expect run_on(one_villa, two_stays, options: "--expect 2027-07-02").exit_code == 0
  })
}

fn with_minimum(kg: Kilograms?) -> Agency {
  var file = Agency { ..two_villas, closes: "2027-06-26", van: Van { weekdays: ["mon", "thu"] } }
  file.laundries["Slow"].min_kg = kg
  file
}

// The first stay soils 2.5 kg, and the second 1.5 kg.
const three_stays = """
  villa,arrive,depart
  Azul,2027-06-05,2027-06-08
  Brisa,2027-06-05,2027-06-12
  Azul,2027-06-19,2027-06-22
  """

test "a light load goes with the next, which weighs just the minimum" with scenarios {
  with_tool(() => {
    expect run_on(with_minimum(4), three_stays) == printed("held_load_report.txt")
  })
}

test "pieces that never make up a load are charged for at the close" with scenarios {
  rows = three_stays.lines()[..3].join("\n")
  with_tool(() => {
    expect run_on(with_minimum(4.001), rows) == printed("no_load_report.txt")
  })
}

test "each laundry has its own minimum" with scenarios {
  var file = with_minimum(3)
  file.laundries["Slow"].prices = prices(sheet: 1.1)
  file.laundries["Express"] = Laundry {
    turnaround_days: 1,
    kg_per_day: 20,
    min_kg: 1,
    prices: prices(towel: 1.25),
  }

  with_tool(() => {
    expect run_on(file, three_stays) == printed("two_minimums_report.txt")
  })
}

test "a minimum of 0 is no minimum, and one below that is refused" with scenarios {
  file = each(with_minimum(0), with_minimum(none))
  with_tool(() => {
    expect run_on(file, three_stays) == printed("no_minimum_report.txt")
    expect run_on(with_minimum(-1), three_stays) == CommandResult {
      exit_code: 1,
      stderr: "linen: agency.json: line 27: laundries.Slow.min_kg: must be 0 to 1000000\n",
    }
  })
}

test "the daily counts and the expected stocktake have held pieces as dirty" with scenarios {
  with_tool(() => {
    expect run_on(with_minimum(4), three_stays, options: "--expect 2027-06-12")
      == printed("held_load_stocktake.json")
    expect run_command("--counts agency.json bookings.csv") == printed("held_load_counts.csv")
  })
}

test "a light load is held back after a stocktake, but one that's away may be light"
    with scenarios {
  stocktake = """
    \{
      "date": "2027-06-10", "clean": \{"sheet": 0, "towel": 1}, "dirty": \{"sheet": 2, "towel": 0},
      "away": [\{"laundry": "Slow", "back": "2027-06-14", "pieces": \{"towel": 1}}],
      "rented": \{}
    }
    """
  with_tool(() => {
    expect run_on(with_minimum(3), three_stays, stocktake)
      == printed("held_from_stocktake_report.txt")
  })
}

// Sheets weigh 1 kg, so no number of them is from 2.1 to 2.9 kg.
test "a laundry whose minimum rules out every load doesn't lower the bill" with scenarios {
  (kg_per_day, min_kg) = each((Kilograms(3), Kilograms(3.001)), (Kilograms(2.9), Kilograms(2.1)))
  var beside_slow = one_villa, by_itself = one_villa
  beside_slow.laundries["Picky"] = Laundry {
    turnaround_days: 1,
    kg_per_day,
    min_kg,
    prices: prices(sheet: 0.1),
  }

  by_itself.laundries["Slow"] = Laundry { kg_per_day, min_kg, prices: prices(sheet: 1) }
  with_tool(() => {
    expect run_on(beside_slow, two_stays) == printed("one_villa_report.txt")

    alone = run_on(by_itself, two_stays)
    expect alone.exit_code == 1 and alone.stderr.contains(`"sheet" needs a "closing_wash"`)
  })
}

// Slow has room for the sheets or the towels. Sheets can be rented, so the towels should get it.
test "a laundry that's sent nothing doesn't change which items get another's room" with scenarios {
  var file = Agency { ..two_villas, closes: "2027-06-20" }
  file.items["sheet"].rent_per_week = 2
  file.items["towel"].owned = 6
  file.villas = Map.of_pairs([("Azul", linen(sheet: 4, towel: 6))])
  file.laundries["Slow"].kg_per_day = 3
  file.laundries["Bulk"] = Laundry { ..file.laundries["Slow"], kg_per_day: 2000, min_kg: 1000 }
  rows = booked(["Azul,2027-06-05,2027-06-14", "Azul,2027-06-19,2027-06-20"])
  with_tool(() => {
    expect run_on(file, rows, options: "--counts") == printed("unused_laundry_counts.csv")
  })
}

fn three_villas() -> Agency {
  var file = two_villas.without_item("towel")
  file.items["sheet"].rent_per_week = 2
  file.villas["Azul"] = linen(sheet: 4)
  file.villas["Cala"] = linen(sheet: 1)
  file
}

test "the expected stocktake lists a stay that rents nothing, so the bookings can't lose it"
    with scenarios {
  azul = "Azul,2027-06-05,2027-06-13\n"
  rows = "villa,arrive,depart\n{azul}Brisa,2027-06-07,2027-06-10\nCala,2027-06-10,2027-06-13\n"
  with_tool(() => {
    expect run_on(three_villas(), rows, options: "--expect 2027-06-10")
      == printed("three_villas_stocktake.json")
    stocktake = expected_text("three_villas_stocktake.json")
    expect run_on(three_villas(), rows.replace(azul, ""), stocktake) == CommandResult {
      exit_code: 1,
      stderr: "linen: stocktake.json: \"rented\" lists \"Azul\", which has no stay under way."
        + " The bookings must include stays under way\n",
    }
  })
}

type Arrival = Int where 5 <= it <= 12
type JuneDay = Int where 5 <= it <= 13
data DrawnStay { arrive: Arrival, depart: JuneDay }

fn june(day: Int) -> Text { "2027-06-{day.zero_pad(2)}" }

fn expected_for(season: Season, day: JuneDay) -> Text {
  morning = season.day_of(time.Date.of(2027, 6, day) else panic("that's a date"))
  expectation.as_json(planner.plan_season(season).approved, morning else panic("it's planned"))
}

// An agency with no items has no pieces in use to tell its stays by.
test "an expected stocktake is refused if, and only if, the bookings lose a stay that's under way" (
  drawn: [DrawnStay; 3],
  days: [JuneDay; 2],
  is_second_round: Bool,
) {
  setup = agency.read(each(three_villas(), three_villas().without_item("sheet")).text())
  villas = ["Azul", "Brisa", "Cala"]
  stays = drawn.map(stay => DrawnStay { ..stay, depart: max(stay.depart, stay.arrive + 1) })
  rows = List.filled_by(3, at => "{villas[at]},{june(stays[at].arrive)},{june(stays[at].depart)}\n")
  text = "villa,arrive,depart\n{rows.join("")}"

  var season = bookings.read(setup, text)
  if is_second_round {
    season = stocktake_file.read(setup, season, expected_for(season, min(days[0], days[1])))
  }

  day = max(days[0], days[1])
  stocktake = expected_for(season, day)
  for at, stay in stays {
    fewer = bookings.read(setup, text.replace(rows[at], ""))
    if stay.arrive < day <= stay.depart {
      expect stocktake_file.read(setup, fewer, stocktake) fails agency.Mistake { .. }
    } else {
      _ = stocktake_file.read(setup, fewer, stocktake)
    }
  }
}

// Only two sheets and three towels weigh just 3 kg.
test "a laundry that only takes full loads is sent the one mix that makes one" with scenarios {
  var file = two_villas
  file.items["sheet"].grams = 900
  file.items["towel"] = Item { grams: 400, owned: 5, buy: 9 }
  file.villas = Map.of_pairs([("Azul", linen(sheet: 4, towel: 5))])
  file.laundries["Slow"].kg_per_day = 3
  file.laundries["Slow"].min_kg = 3
  rows = booked(["Azul,2027-06-05,2027-06-07", "Azul,2027-06-12,2027-06-13"])
  with_tool(() => {
    expect run_on(file, rows, options: "--counts") == printed("full_load_counts.csv")
  })
}

fn with_notes(azul: Str, brisa: Str) -> Text {
  "villa,arrive,depart,notes\n"
    + "Azul,2027-06-05,2027-06-13,{azul}\nBrisa,2027-06-06,2027-06-13,{brisa}\n"
}

test "ditto marks that hide a booking are refused, but a note of several lines isn't"
    with scenarios {
  with_tool(() => {
    expect run_on(two_villas, with_notes(`"`, `"`)) == CommandResult {
      exit_code: 1,
      stderr: "linen: bookings.csv: line 2: a cell has several lines and dates, so it may be hiding"
        + " bookings. Is there a stray quote?\n",
    }

    long_note = "\"Paid on\n2027-05-01, by card\nCot from 2027-06-07\""
    expect run_on(two_villas, with_notes(long_note, `"2027-05-01,2027-05-20"`))
      == printed("long_notes_report.txt")
  })
}

const one_stay = booked(["Azul,2027-06-05,2027-06-13"])

fn big_laundry(min_kg: Kilograms, take priced: Map<Text, Euros>) -> Laundry {
  Laundry { kg_per_day: 2000, min_kg, prices: priced }
}

test "a laundry whose minimum is above a full changeover doesn't lower the closing price"
    with scenarios {
  var file = two_villas
  file.laundries["Plant"] = big_laundry(min_kg: 500, prices(sheet: 0.55, towel: 0.33))
  with_tool(() => { expect run_on(file, one_stay) == printed("plant_report.txt") })
}

// The two villas' sheets weigh 3 kg, and their towels 1 kg. Only Plant takes pillowcases.
test "a changeover has every villa's pieces of just the laundry's items" with scenarios {
  var file = two_villas
  file.items["pillowcase"] = Item { grams: 120, owned: 2, buy: 3 }
  file.villas["Azul"]["pillowcase"] = 2
  file.laundries["Sheets"] = big_laundry(min_kg: 3, prices(sheet: 0.55))
  file.laundries["Towels"] = big_laundry(min_kg: 1.001, prices(towel: 0.33))
  file.laundries["Plant"] = big_laundry(min_kg: 500, prices(pillowcase: 0.15))
  with_tool(() => {
    expect run_on(file, one_stay) == printed("changeovers_report.txt")
  })
}
