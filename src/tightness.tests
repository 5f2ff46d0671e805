import ./planner
import ./samples { plain_season, stay, with_item }
import ./season { Item, Start }

test "a day that rents is tighter than an empty shelf, and that than a shelf with spares" {
  stays = [stay(0, 1, 2), stay(7, 8, 4), stay(14, 15, 5), stay(21, 22, 3)]
  approved = planner.plan_season(plain_season(23, owned: 4, stays)).approved
  expect tightest_days(approved) == [
    Pinch { day: 14, item: 0, needed: 5, rented: 1, just_back: 0, left_clean: 0 },
    Pinch { day: 7, item: 0, needed: 4, rented: 0, just_back: 0, left_clean: 0 },
    Pinch { day: 21, item: 0, needed: 3, rented: 0, just_back: 0, left_clean: 1 },
    Pinch { day: 0, item: 0, needed: 2, rented: 0, just_back: 0, left_clean: 2 },
  ]
}

test "equal days go by the larger need, and then by date" {
  stays = [stay(0, 9, 1), stay(1, 9, 1), stay(2, 9, 2)]
  approved = planner.plan_season(plain_season(10, owned: 0, stays)).approved
  expect tightest_days(approved).map(found => Int(found.day)) == [2, 0, 1]
}

test "a day is listed once, for the item with the fewest spares for its need" {
  sheets = plain_season(2, owned: 3, stays: [stay(0, 1, 2)])
  var season = with_item(sheets, Item { ..sheets.items[0], start: Start { clean: 12 } })
  season.stays[0].needs[1] = 10
  expect tightest_days(planner.plan_season(season).approved)
    == [Pinch { day: 0, item: 1, needed: 10, rented: 0, just_back: 0, left_clean: 2 }]
}
