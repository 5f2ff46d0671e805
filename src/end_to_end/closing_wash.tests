// What's charged for the pieces that are dirty at the close, and which laundries set that price.
import server/scenarios { CommandResult }
import ../main { with_tool }
import ./agencies {
  Agency, Euros, Item, Kilograms, Laundry, booked, every_weekday, linen, one_villa, prices,
  two_stays, two_villas,
}
import ./tool { printed, run_on }

const one_stay = booked(["Azul,2027-06-05,2027-06-13"])

fn big_laundry(min_kg: Kilograms, take priced: Map<Text, Euros>) -> Laundry {
  Laundry { kg_per_day: 2000, min_kg, prices: priced }
}

test "a closing wash above the laundries' prices gets the last loads sent" with scenarios {
  var file = one_villa
  file.items["sheet"].closing_wash = 1.5
  file.laundries["Slow"].kg_per_day = 2
  file.laundries["Home"] = Laundry { kg_per_day: 1, prices: prices(sheet: 0.1) }
  with_tool(() => {
    expect run_on(file, two_stays) == printed("dear_closing_report.txt")
  })
}

test "a closing wash below the laundries' prices leaves the last load unsent" with scenarios {
  var file = Agency { ..one_villa, closes: "2027-07-03" }
  file.van.extra_dates = ["2027-06-05"]
  file.laundries["Slow"].closed_dates = ["2027-07-03"]
  file.items["sheet"].closing_wash = 0.25
  with_tool(() => {
    expect run_on(file, two_stays) == printed("cheap_closing_report.txt")
  })
}

test "a laundry that has no room, or is never open, doesn't lower the bill" with scenarios {
  idle = Laundry { kg_per_day: 0, prices: prices(sheet: 0.1) }
  shut = Laundry { turnaround_days: 1, closed_weekdays: every_weekday, prices: prices(sheet: 0.2) }
  (has_idle, has_shut) = each((true, false), (false, true), (true, true))
  var file = one_villa
  if has_idle { file.laundries["Idle"] = idle }
  if has_shut { file.laundries["Shut"] = shut }
  with_tool(() => {
    expect run_on(file, two_stays) == printed("one_villa_report.txt")
  })
}

test "a laundry that no load can go to and come back from doesn't lower the bill" with scenarios {
  midweek = Laundry {
    turnaround_days: 1,
    closed_weekdays: ["mon", "fri"],
    prices: prices(sheet: 0.1),
  }

  far = Laundry { turnaround_days: 26, prices: prices(sheet: 0.2) }
  (has_midweek, has_far) = each((true, false), (false, true), (true, true))
  var file = one_villa
  if has_midweek { file.laundries["Midweek"] = midweek }
  if has_far { file.laundries["Far"] = far }
  with_tool(() => {
    expect run_on(file, two_stays) == printed("one_villa_report.txt")
  })
}

test "a small laundry sets the closing price of just the items that fit in it" with scenarios {
  var file = Agency { ..one_villa, closes: "2027-06-26" }
  file.items["pillowcase"] = Item { grams: 250, owned: 2, buy: 3 }
  file.villas["Azul"] = linen(sheet: 4, pillowcase: 2)
  file.laundries["Slow"].prices = prices(sheet: 1, pillowcase: 0.3)
  file.laundries["Sink"] = Laundry { kg_per_day: 0.5, prices: prices(sheet: 0.1, pillowcase: 0.1) }
  with_tool(() => { expect run_on(file, two_stays) == printed("sink_report.txt") })
}

test "an item that no laundry can take is refused, unless it has a closing wash" with scenarios {
  var file = one_villa
  file.laundries["Slow"].kg_per_day = 0.999
  with_tool(() => {
    expect run_on(file, two_stays) == CommandResult {
      exit_code: 1,
      stderr: "linen: agency.json: \"sheet\" needs a \"closing_wash\", since no laundry with a price"
        + " for it has room for one and can be sent a load that's back by the close\n",
    }

    // Five sheets are bought, and all eight are dirty at the close.
    file.items["sheet"].closing_wash = 2
    expect run_on(file, two_stays).stdout.contains(" €66.00\nNo plan is cheaper.\n")
  })
}

// Sheets weigh 1 kg, so no number of them is from 2.1 to 2.9 kg.
test "a laundry whose minimum rules out every load doesn't lower the bill" with scenarios {
  (kg_per_day, min_kg) = each((Kilograms(3), Kilograms(3.001)), (Kilograms(2.9), Kilograms(2.1)))
  var beside_slow = one_villa, by_itself = one_villa
  beside_slow.laundries["Picky"] = Laundry {
    turnaround_days: 1,
    kg_per_day,
    min_kg,
    prices: prices(sheet: 0.1),
  }

  by_itself.laundries["Slow"] = Laundry { kg_per_day, min_kg, prices: prices(sheet: 1) }
  with_tool(() => {
    expect run_on(beside_slow, two_stays) == printed("one_villa_report.txt")

    alone = run_on(by_itself, two_stays)
    expect alone.exit_code == 1 and alone.stderr.contains(`"sheet" needs a "closing_wash"`)
  })
}

test "a laundry whose minimum rules out every load sets no price, even if it's listed first"
    with scenarios {
  var file = Agency { ..one_villa, closes: "2027-06-19", bag_kg: 15 }
  file.items["sheet"] = Item { grams: 1000, owned: 4, buy: 16 }
  file.laundries = Map.of_pairs([
    ("Picky", Laundry { kg_per_day: 2.9, min_kg: 2.1, prices: prices(sheet: 0.1) }),
    ("Slow", Laundry { prices: prices(sheet: 1.1) }),
  ])
  stay = booked(["Azul,2027-06-05,2027-06-19"])
  with_tool(() => {
    expect run_on(file, stay) == printed("picky_first_report.txt")
  })
}

test "a laundry whose minimum is above a full changeover doesn't lower the closing price"
    with scenarios {
  var file = two_villas
  file.laundries["Plant"] = big_laundry(min_kg: 500, prices(sheet: 0.55, towel: 0.33))
  with_tool(() => { expect run_on(file, one_stay) == printed("plant_report.txt") })
}

// The two villas' sheets weigh 3 kg, and their towels 1 kg. Only Plant takes pillowcases.
test "a changeover has every villa's pieces of just the laundry's items" with scenarios {
  var file = two_villas
  file.items["pillowcase"] = Item { grams: 120, owned: 2, buy: 3 }
  file.villas["Azul"]["pillowcase"] = 2
  file.laundries["Sheets"] = big_laundry(min_kg: 3, prices(sheet: 0.55))
  file.laundries["Towels"] = big_laundry(min_kg: 1.001, prices(towel: 0.33))
  file.laundries["Plant"] = big_laundry(min_kg: 500, prices(pillowcase: 0.15))
  with_tool(() => {
    expect run_on(file, one_stay) == printed("changeovers_report.txt")
  })
}
