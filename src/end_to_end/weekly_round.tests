// Planning from a stocktake, and printing the one that a plan expects.
import time
import server/scenarios { CommandResult, run_command, write_file }
import ../agency
import ../bookings
import ../expectation
import ../main { with_tool }
import ../planner
import ../season { Season }
import ../stocktake_file
import ./agencies {
  Agency, Van, booked, june, linen, one_villa, two_laundries, two_stays, two_villas,
}
import ./tool { expected_text, printed, run_on }
import ../input

const five_stays = """
  villa,arrive,depart
  Azul,2027-06-05,2027-06-12
  Brisa,2027-06-05,2027-06-15
  Azul,2027-06-12,2027-06-19
  Brisa,2027-06-15,2027-06-22
  Azul,2027-06-19,2027-06-26
  """

// This is what the plan for `two_laundries` and `five_stays` expects.
const on_the_18th = expected_text("june_18th_stocktake.json")

fn small_express() -> Agency {
  var file = Agency { ..two_laundries.without_item("towel"), closes: "2027-06-28" }
  file.laundries["Express"].kg_per_day = 2
  file.villas["Azul"] = linen(sheet: 4)
  file
}

const four_stays = """
  villa,arrive,depart
  Azul,2027-06-05,2027-06-12
  Azul,2027-06-14,2027-06-21
  Azul,2027-06-21,2027-06-26
  Brisa,2027-06-25,2027-06-28
  """

// Azul changes over that day, and the load that's due is more than Express takes in a day.
const on_the_21st = """
  \{
    "date": "2027-06-21", "clean": \{"sheet": 1}, "dirty": \{"sheet": 3},
    "away": [\{"laundry": "Express", "back": "2027-06-21", "pieces": \{"sheet": 3}}],
    "rented": \{"Azul": \{"sheet": 1}}
  }
  """

fn three_villas() -> Agency {
  var file = two_villas.without_item("towel")
  file.items["sheet"].rent_per_week = 2
  file.villas["Azul"] = linen(sheet: 4)
  file.villas["Cala"] = linen(sheet: 1)
  file
}

fn four_villas() -> Agency {
  var file = Agency {
    ..three_villas(),
    closes: "2027-06-19",
    van: Van { weekdays: ["mon", "fri"] },
  }

  file.items["sheet"].owned = 6
  file.villas["Cala"] = linen(sheet: 2)
  file.villas["Adelfa"] = linen(sheet: 1)
  file
}

const stay_in_each = booked([
  "Azul,2027-06-05,2027-06-19", "Brisa,2027-06-05,2027-06-12", "Cala,2027-06-05,2027-06-10",
  "Adelfa,2027-06-11,2027-06-19",
])

// Three of those stays are under way, and Brisa's isn't listed.
const on_the_8th = """
  \{
    "date": "2027-06-08", "clean": \{"sheet": 0}, "dirty": \{"sheet": 0},
    "rented": \{"Azul": \{"sheet": 1}, "Cala": \{"sheet": 1}}
  }
  """

test "a plan from a stocktake has just what's still to do and to spend" with scenarios {
  with_tool(() => {
    expect run_on(two_laundries, five_stays, on_the_18th) == printed("as_expected_report.txt")
  })
}

test "a lost towel and a late load are made up for by buying and renting" with scenarios {
  corrected = on_the_18th
    .replace(`"sheet": 0, "towel": 1`, `"sheet": 0, "towel": 0`)
    .replace(`"back": "2027-06-18"`, `"back": "2027-06-21"`)
  with_tool(() => {
    expect run_on(two_laundries, five_stays, corrected) == printed("late_load_report.txt")
  })
}

test "the daily counts begin at the stocktake" with scenarios {
  with_tool(() => {
    expect run_on(small_express(), four_stays, on_the_21st, "--counts")
      == printed("from_stocktake_counts.csv")
  })
}

test "a load that was away counts as back that morning" with scenarios {
  with_tool(() => {
    lines = run_on(small_express(), four_stays, on_the_21st).stdout.lines()
    expect lines.any(
      line => line.words().list() == ["Mon", "2027-06-21", "sheet", "4", "0", "3", "0"]
    )
  })
}

test "a mistake in a stocktake names its file, and no plan is printed" with scenarios {
  with_tool(() => {
    no_van = on_the_21st.replace(`"Express", "back": "2027-06-21"`, `"Slow", "back": "2027-06-23"`)
    expect run_on(small_express(), four_stays, no_van) == CommandResult {
      exit_code: 1,
      stderr: "linen: stocktake.json: the load that's back from \"Slow\" on 2027-06-23 is on a day"
        + " when the van doesn't run\n",
    }

    expect run_on(small_express(), four_stays, on_the_21st.replace("Azul", "Brisa"))
      == CommandResult {
        exit_code: 1,
        stderr: "linen: stocktake.json: \"rented\" lists \"Brisa\", which has no stay under way."
          + " The bookings must include stays under way\n",
      }

    expect run_command("--stocktake x agency.json bookings.csv")
      == CommandResult { exit_code: 2, stderr: "linen: x: no such file or folder\n" }
  })
}

test "a stay that ended before the stocktake is still checked" with scenarios {
  with_tool(() => {
    expect run_on(small_express(), four_stays + "\nAzul,2027-06-06,2027-06-07", on_the_21st)
      == CommandResult {
        exit_code: 1,
        stderr: "linen: bookings.csv: line 6: the stay overlaps the one on line 2\n",
      }
  })
}

test "the expected stocktake has the loads that are away, and the rentals under way"
    with scenarios {
  with_tool(() => {
    expect run_on(two_laundries, five_stays, options: "--expect 2027-06-18")
      == printed("june_18th_stocktake.json")
  })
}

test "a plan from one stocktake expects the next" with scenarios {
  with_tool(() => {
    expect run_on(small_express(), four_stays, on_the_21st, "--expect 2027-06-27")
      == printed("june_27th_stocktake.json")
  })
}

test "stays that were under way are expected, with their rentals, until they depart"
    with scenarios {
  with_tool(() => {
    expect run_on(four_villas(), stay_in_each, on_the_8th, "--expect 2027-06-12")
      == printed("second_round_stocktake.json")
  })
}

test "the day before a stocktake can't be expected from it" with scenarios {
  with_tool(() => {
    expect run_on(four_villas(), stay_in_each, on_the_8th, "--expect 2027-06-07") == CommandResult {
      exit_code: 2,
      stderr: "linen: --expect 2027-06-07 is outside the plan's days, which are 2027-06-08 to 2027-06-19\n",
    }
  })
}

test "a booking that's added is refused if it overlaps a stay by one night" with scenarios {
  with_tool(() => {
    expect run_on(four_villas(), stay_in_each + "Brisa,2027-06-11,2027-06-18\n") == CommandResult {
      exit_code: 1,
      stderr: "linen: bookings.csv: line 6: the stay overlaps the one on line 3\n",
    }
  })
}

test "what the plan buys is expected on its first day" with scenarios {
  with_tool(() => {
    expect run_on(one_villa, two_stays, options: "--expect 2027-06-05")
      == printed("first_day_stocktake.json")

    // One sheet is counted on the shelf, and nothing is away, so three are bought.
    short = `{"date": "2027-06-19", "clean": {"sheet": 1}, "dirty": {"sheet": 0}}`
    expect run_on(one_villa, two_stays, short, "--expect 2027-06-19") == CommandResult {
      stdout: expected_text("first_day_stocktake.json").replace("06-05", "06-19"),
    }
  })
}

test "an expected stocktake can be read back, whatever the names hold" with scenarios {
  odd = two_laundries.text().replace("towel", `55\" toalla \\ baño`).replace("Slow", `\"Río\"`)
  command = "--expect 2027-06-18 agency.json bookings.csv"
  with_tool(() => {
    write_file("agency.json", odd)
    write_file("bookings.csv", five_stays)
    stocktake = run_command(command).stdout
    expect stocktake.contains("baño") and stocktake.contains("Río")

    write_file("stocktake.json", stocktake)
    expect run_command("--stocktake stocktake.json {command}")
      == CommandResult { stdout: stocktake }
  })
}

test "a date outside the plan's days, or --counts with it, is a wrong command line" with scenarios {
  with_tool(() => {
    date = each("2027-06-20", "2027-06-29")
    expect run_on(small_express(), four_stays, on_the_21st, "--expect {date}") == CommandResult {
      exit_code: 2,
      stderr: "linen: --expect {date} is outside the plan's days, which are 2027-06-21 to 2027-06-28\n",
    }

    for words in ["2027-06-04", "2027-07-03", "2027-06-31", "soon", "2027-06-18 --counts"] {
      result = run_on(one_villa, two_stays, options: "--expect {words}")
      expect result.exit_code == 2 and result.stdout == "" and result.stderr.contains("--expect")
    }

    expect run_on(one_villa, two_stays, options: "--expect 2027-07-02").exit_code == 0
  })
}

test "the expected stocktake lists a stay that rents nothing, so the bookings can't lose it"
    with scenarios {
  azul = "Azul,2027-06-05,2027-06-13\n"
  rows = "villa,arrive,depart\n{azul}Brisa,2027-06-07,2027-06-10\nCala,2027-06-10,2027-06-13\n"
  with_tool(() => {
    expect run_on(three_villas(), rows, options: "--expect 2027-06-10")
      == printed("three_villas_stocktake.json")
    stocktake = expected_text("three_villas_stocktake.json")
    expect run_on(three_villas(), rows.replace(azul, ""), stocktake) == CommandResult {
      exit_code: 1,
      stderr: "linen: stocktake.json: \"rented\" lists \"Azul\", which has no stay under way."
        + " The bookings must include stays under way\n",
    }
  })
}

type Arrival = Int where 5 <= it <= 12
type JuneDay = Int where 5 <= it <= 13
data DrawnStay { arrive: Arrival, depart: JuneDay }

fn expected_for(season: Season, day: JuneDay) -> Text {
  morning = season.day_of(time.Date.of(2027, 6, day) else panic("that's a date"))
  expectation.as_json(planner.plan_season(season).approved, morning else panic("it's planned"))
}

// An agency with no items has no pieces in use to tell its stays by.
test "an expected stocktake is refused if, and only if, the bookings lose a stay that's under way" (
  drawn: [DrawnStay; 3],
  days: [JuneDay; 2],
  is_second_round: Bool,
) {
  setup = agency.read(each(three_villas(), three_villas().without_item("sheet")).text())
  villas = ["Azul", "Brisa", "Cala"]
  stays = drawn.map(stay => DrawnStay { ..stay, depart: max(stay.depart, stay.arrive + 1) })
  rows = List.filled_by(3, at => "{villas[at]},{june(stays[at].arrive)},{june(stays[at].depart)}\n")
  text = "villa,arrive,depart\n{rows.join("")}"

  var season = bookings.read(setup, text)
  if is_second_round {
    season = stocktake_file.read(setup, season, expected_for(season, min(days[0], days[1])))
  }

  day = max(days[0], days[1])
  stocktake = expected_for(season, day)
  for at, stay in stays {
    fewer = bookings.read(setup, text.replace(rows[at], ""))
    if stay.arrive < day <= stay.depart {
      expect stocktake_file.read(setup, fewer, stocktake) fails input.Mistake { .. }
    } else {
      _ = stocktake_file.read(setup, fewer, stocktake)
    }
  }
}
