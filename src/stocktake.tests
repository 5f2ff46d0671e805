import ./planner
import ./samples { plain_season, stay }

fn counted(day: Day, clean: Pieces, dirty: Pieces) -> Stocktake {
  Stocktake { day, clean: [clean], dirty: [dirty], away: [], rented: Map() }
}

test "stays that ended are left out, those under way are in use, and the rest are still to come" {
  long_stay = Stay { ..stay(3, 9, 4), villa: "Brisa" }
  season =
    plain_season(10, owned: 99, stays: [stay(0, 3, 1), stay(3, 4, 2), long_stay, stay(4, 6, 8)])
  stocktake = Stocktake {
    ..counted(day: 4, clean: 16, dirty: 32),
    away: [LoadAway { laundry: 1, back: 7, pieces: [64] }],
    rented: Map.of_pairs([("Brisa", [3])]),
  }

  rest = stocktake.rest_of(season)
  expect rest.date(0) == season.date(4) and rest.day_count == 6
  expect rest.stays == [stay(0, 2, 8)]
  expect rest.origin
    == :stocktake([UnderWay { villa: "Azul", depart: 0 }, UnderWay { villa: "Brisa", depart: 5 }])
  expect rest.items[0].start == Start {
    clean: 16,
    dirty: 32,
    away: [Away { laundry: 1, back: 3, pieces: 64 }],
    in_use: [InUse { depart: 0, own: 2, rented: 0 }, InUse { depart: 5, own: 1, rented: 3 }],
  }
}

test "a stocktake on opening day gives the plan for an agency that owns what's counted" {
  stays = [stay(0, 1, 3), stay(3, 7, 3), stay(9, 11, 5)]
  clean = each(0..7)
  rest = counted(day: 0, clean, dirty: 0).rest_of(plain_season(12, owned: 99, stays))
  expect planner.plan_season(rest).approved.plans
    == planner.plan_season(plain_season(12, owned: clean, stays)).approved.plans
}

test "a stocktake on closing day leaves only the closing wash" {
  season = plain_season(5, owned: 0, stays: [stay(0, 4, 3)])
  expect planner.plan_season(counted(day: 4, clean: 1, dirty: 2).rest_of(season)).total() == 500
}
