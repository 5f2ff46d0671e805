import ./plan { Fitting, Wash }
import ./samples { plain_season }
import ./season { Away, InUse, Start }
import ./timetable { Trip }

test "rent is charged for each week that's begun" {
  sheet = plain_season(20, 0, []).items[0]
  expect [1, 7, 8, 14, 15].map(nights => rent_price(sheet, 2, 2 + nights) else 0)
    == [400, 400, 800, 800, 1200]
}

test "a plan pays for purchases, washes, rentals and what it leaves dirty" {
  var season = plain_season(20, 0, [])
  season.items.push(Item { ..season.items[0], wash_prices: [300, 150], closing_price: 150 })
  plan = ItemPlan {
    bought: 5,
    fittings: [Fitting { arrive: 0, depart: 8, own: 5, rented: 3 }],
    washes: [
      Wash { trip: Trip { laundry: 0, sent: 9, back: 13 }, pieces: 2 },
      Wash { trip: Trip { laundry: 1, sent: 9, back: 10 }, pieces: 1 },
    ],
  }

  expect of_item(season.items[0], plan)
    == Cost { purchase: 5000, washing: 400, rental: 2400, closing_wash: 200 }
  expect of_season(season, [plan, plan])
    == Cost { purchase: 10_000, washing: 1150, rental: 4800, closing_wash: 500 }
  expect of_season(season, [plan, plan]).total() == 16_450
}

test "what starts dirty or in use is still to be washed, but loads away and rentals are paid for" {
  var sheet = copy plain_season(20, 0, []).items[0]
  sheet.start = Start {
    clean: 1,
    dirty: 2,
    away: [Away { laundry: 0, back: 2, pieces: 4 }],
    in_use: [InUse { depart: 1, own: 8, rented: 16 }],
  }

  expect of_item(sheet, ItemPlan { bought: 0, fittings: [], washes: [] })
    == Cost { purchase: 0, washing: 0, rental: 0, closing_wash: 1000 }
}
