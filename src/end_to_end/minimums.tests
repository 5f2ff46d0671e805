// Laundries that have a `min_kg`.
import server/scenarios { CommandResult, run_command }
import ../main { with_tool }
import ./agencies {
  Agency, Item, Kilograms, Laundry, Van, booked, every_weekday, linen, prices, two_villas,
}
import ./tool { printed, run_on }

fn light_loads(min_kg: Kilograms?) -> Agency {
  var file = Agency { ..two_villas, closes: "2027-06-26", van: Van { weekdays: ["mon", "thu"] } }
  file.laundries["Slow"].min_kg = min_kg
  file
}

// The first stay soils 2.5 kg, and the second 1.5 kg.
const three_stays = """
  villa,arrive,depart
  Azul,2027-06-05,2027-06-08
  Brisa,2027-06-05,2027-06-12
  Azul,2027-06-19,2027-06-22
  """

test "a light load goes with the next, which weighs just the minimum" with scenarios {
  with_tool(() => {
    expect run_on(light_loads(min_kg: 4), three_stays) == printed("held_load_report.txt")
  })
}

// Brisa needs two sheets before Slow could return them.
test "a light load is topped up with a piece that could have waited" with scenarios {
  var file = Agency { ..two_villas.without_item("towel"), closes: "2027-06-14" }
  file.van.weekdays = every_weekday
  file.items["sheet"].grams = 1000
  file.villas["Azul"] = linen(sheet: 4)
  file.laundries["Slow"] = Laundry { turnaround_days: 4, prices: prices(sheet: 1) }
  file.laundries["Express"] = Laundry { turnaround_days: 1, min_kg: 2.5, prices: prices(sheet: 2) }
  rows = booked(["Azul,2027-06-05,2027-06-06", "Brisa,2027-06-08,2027-06-14"])
  with_tool(() => { expect run_on(file, rows) == printed("topped_up_report.txt") })
}

test "pieces that never make up a load are charged for at the close" with scenarios {
  rows = three_stays.lines()[..3].join("\n")
  with_tool(() => {
    expect run_on(light_loads(min_kg: 4.001), rows) == printed("no_load_report.txt")
  })
}

test "each laundry has its own minimum" with scenarios {
  var file = light_loads(min_kg: 3)
  file.laundries["Slow"].prices = prices(sheet: 1.1)
  file.laundries["Express"] = Laundry {
    turnaround_days: 1,
    kg_per_day: 20,
    min_kg: 1,
    prices: prices(towel: 1.25),
  }

  with_tool(() => {
    expect run_on(file, three_stays) == printed("two_minimums_report.txt")
  })
}

test "a minimum of 0 is no minimum, and one below that is refused" with scenarios {
  file = each(light_loads(min_kg: 0), light_loads(min_kg: none))
  with_tool(() => {
    expect run_on(file, three_stays) == printed("no_minimum_report.txt")
    expect run_on(light_loads(min_kg: -1), three_stays) == CommandResult {
      exit_code: 1,
      stderr: "linen: agency.json: line 27: laundries.Slow.min_kg: must be 0 to 1000000\n",
    }
  })
}

test "the daily counts and the expected stocktake have held pieces as dirty" with scenarios {
  with_tool(() => {
    expect run_on(light_loads(min_kg: 4), three_stays, options: "--expect 2027-06-12")
      == printed("held_load_stocktake.json")
    expect run_command("--counts agency.json bookings.csv") == printed("held_load_counts.csv")
  })
}

test "a light load is held back after a stocktake, but one that's away may be light"
    with scenarios {
  stocktake = """
    \{
      "date": "2027-06-10", "clean": \{"sheet": 0, "towel": 1}, "dirty": \{"sheet": 2, "towel": 0},
      "away": [\{"laundry": "Slow", "back": "2027-06-14", "pieces": \{"towel": 1}}],
      "rented": \{}
    }
    """
  with_tool(() => {
    expect run_on(light_loads(min_kg: 3), three_stays, stocktake)
      == printed("held_from_stocktake_report.txt")
  })
}

// Slow has room for the sheets or the towels. Sheets can be rented, so the towels should get it.
test "a laundry that's sent nothing doesn't change which items get another's room" with scenarios {
  var file = Agency { ..two_villas, closes: "2027-06-20" }
  file.items["sheet"].rent_per_week = 2
  file.items["towel"].owned = 6
  file.villas = Map.of_pairs([("Azul", linen(sheet: 4, towel: 6))])
  file.laundries["Slow"].kg_per_day = 3
  file.laundries["Bulk"] = Laundry { ..file.laundries["Slow"], kg_per_day: 2000, min_kg: 1000 }
  rows = booked(["Azul,2027-06-05,2027-06-14", "Azul,2027-06-19,2027-06-20"])
  with_tool(() => {
    expect run_on(file, rows, options: "--counts") == printed("unused_laundry_counts.csv")
  })
}

// Only two sheets and three towels weigh just 3 kg.
test "a laundry that only takes full loads is sent the one mix that makes one" with scenarios {
  var file = two_villas
  file.items["sheet"].grams = 900
  file.items["towel"] = Item { grams: 400, owned: 5, buy: 9 }
  file.villas = Map.of_pairs([("Azul", linen(sheet: 4, towel: 5))])
  file.laundries["Slow"].kg_per_day = 3
  file.laundries["Slow"].min_kg = 3
  rows = booked(["Azul,2027-06-05,2027-06-07", "Azul,2027-06-12,2027-06-13"])
  with_tool(() => {
    expect run_on(file, rows, options: "--counts") == printed("full_load_counts.csv")
  })
}
