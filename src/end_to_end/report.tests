// What the report says of a whole season.
import server/scenarios { run_command, write_file }
import ../main { with_tool }
import ./agencies { Agency, Item, Laundry, Van, booked, june, linen, prices, two_villas }
import ./tool { printed, run_on }

// The laundry has room for one and a half pieces, so one is washed and the other is bought. The
// floor counts that half, and comes to 4.00 for the washes and 5.00 for half a purchase.
test "a plan that may not be the cheapest is shown with the floor" with scenarios {
  piece = Item { grams: 1000, owned: 1, buy: 10 }
  sol = Laundry { turnaround_days: 1, kg_per_day: 1.5, prices: prices(sheet: 1, towel: 1) }
  file = Agency {
    closes: "2027-06-09",
    bag_kg: 1,
    van: Van { weekdays: ["mon", "tue"] },
    items: Map.of_pairs([("sheet", piece), ("towel", piece)]),
    laundries: Map.of_pairs([("Sol", sol)]),
    villas: Map.of_pairs([("Azul", linen(sheet: 1, towel: 1))]),
  }

  stays = booked(["Azul,2027-06-05,2027-06-06", "Azul,2027-06-08,2027-06-09"])
  with_tool(() => {
    output = run_on(file, stays).stdout
    expect output.contains(" €14.00\nNo plan can cost less than €9.00.\n")
  })
}

test "a season with no bookings costs nothing" with scenarios {
  with_tool(() => {
    write_file("bookings.csv", "villa,arrive,depart\n")
    result = run_command("agency.json bookings.csv")
    expect result.exit_code == 0 and result.stdout.ends_with("BAGS TO SEND\nNothing.\n")
    expect result.stdout.lines().any(line => line.words().list() == ["Total", "€0.00"])
  })
}

// The van is off on the 7th and the 12th, and Slow is shut on the 10th.
test "a load goes on an extra day, and days off and holidays delay its return" with scenarios {
  var file = Agency { ..two_villas.without_item("towel"), closes: "2027-06-19", bag_kg: 2.5 }
  file.van = Van {
    weekdays: ["mon", "fri"],
    extra_dates: ["2027-06-08", "2027-06-12"],
    off_dates: ["2027-06-07", "2027-06-12"],
  }

  file.items["sheet"].owned = 7
  file.villas = Map.of_pairs([("Azul", linen(sheet: 7))])
  file.laundries["Slow"] = Laundry {
    turnaround_days: 3,
    closed_weekdays: ["sun"],
    closed_dates: ["2027-06-10"],
    prices: prices(sheet: 1.1),
  }

  stays = booked(["Azul,2027-06-05,2027-06-06", "Azul,2027-06-14,2027-06-19"])
  with_tool(() => { expect run_on(file, stays) == printed("days_off_report.txt") })
}

test "rented pieces go to names with capitals first, and to accented ones last" with scenarios {
  var file = Agency { ..two_villas.without_item("towel"), van: Van { weekdays: ["mon", "fri"] } }
  file.items["sheet"] = Item { grams: 750, owned: 3, buy: 16, rent_per_week: 2 }
  file.villas = Map.of(["Ábside", "brisa", "Cala"], villa => (Text(villa), linen(sheet: 2)))
  stays = """
    villa\tarrive\tdepart
    A\u{301}bside\t2027-06-05\t2027-06-13
    \t\t
     brisa \t2027-06-05\t2027-06-13
    Cala\t2027-06-05\t2027-06-13

    """
  with_tool(() => {
    expect run_on(file, stays) == printed("first_villas_rent_report.txt")
  })
}

test "only the ten tightest dates are listed" with scenarios {
  var file = Agency {
    ..two_villas.without_item("towel"),
    closes: "2027-06-17",
    van: Van { weekdays: [] },
  }

  file.items["sheet"] = Item { grams: 750, owned: 12, buy: 16, closing_wash: 1 }
  file.villas = Map.of_pairs([("Azul", linen(sheet: 1))])
  var stays = "depart|guest|villa|arrive\n"
  for day in 5..17 {
    stays += "{june(day + 1)}|Ruiz, A.; Gil, B.|Azul|{june(day)}\n"
  }

  with_tool(() => {
    expect run_on(file, stays) == printed("ten_dates_report.txt")
  })
}
