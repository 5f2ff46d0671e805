// What the report says of a whole season.
import server/scenarios { run_command, write_file }
import ../main { with_tool }
import ./agencies { Agency, Item, Laundry, Van, booked, linen, prices }
import ./tool { run_on }

// The laundry has room for one and a half pieces, so one is washed and the other is bought. The
// floor counts that half, and comes to 4.00 for the washes and 5.00 for half a purchase.
test "a plan that may not be the cheapest is shown with the floor" with scenarios {
  piece = Item { grams: 1000, owned: 1, buy: 10 }
  sol = Laundry { turnaround_days: 1, kg_per_day: 1.5, prices: prices(sheet: 1, towel: 1) }
  file = Agency {
    closes: "2027-06-09",
    bag_kg: 1,
    van: Van { weekdays: ["mon", "tue"] },
    items: Map.of_pairs([("sheet", piece), ("towel", piece)]),
    laundries: Map.of_pairs([("Sol", sol)]),
    villas: Map.of_pairs([("Azul", linen(sheet: 1, towel: 1))]),
  }

  stays = booked(["Azul,2027-06-05,2027-06-06", "Azul,2027-06-08,2027-06-09"])
  with_tool(() => {
    output = run_on(file, stays).stdout
    expect output.contains(" €14.00\nNo plan can cost less than €9.00.\n")
  })
}

test "a season with no bookings costs nothing" with scenarios {
  with_tool(() => {
    write_file("bookings.csv", "villa,arrive,depart\n")
    result = run_command("agency.json bookings.csv")
    expect result.exit_code == 0 and result.stdout.ends_with("BAGS TO SEND\nNothing.\n")
    expect result.stdout.lines().any(line => line.words().list() == ["Total", "€0.00"])
  })
}
