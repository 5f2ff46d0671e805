import ./planner
import ./samples { plain_season, stay }
import ./season { Grams }

// Returns the season with these minimums at the slow and express laundries.
fn with_minimums(take season: Season, slow: Grams, express: Grams) -> Season {
  season.laundries[0].min_grams = slow
  season.laundries[1].min_grams = express
  season
}

fn plan_sheets(season: Season) -> ItemPlan { planner.plan_season(season).approved.plans[0] }

// Each wash as its laundry, the day that it's sent, and its pieces.
fn ItemPlan.sends(self) -> List<(Int, Int, Int)> {
  @washes.map(wash => (Int(wash.trip.laundry), Int(wash.trip.sent), Int(wash.pieces)))
}

test "light loads wait until there's enough, and what never makes a load stays dirty" {
  season = plain_season(16, owned: 7, stays: List.filled_by(7, day => stay(day, day + 1, 1)))
  expect plan_sheets(with_minimums(season, slow: 3000, express: 0)).sends()
    == [(0, 4, 3), (0, 7, 3)]
}

test "guests who were counting on a light load get linen in the next cheapest way" {
  var season = plain_season(9, owned: 2, stays: [stay(0, 1, 2), stay(7, 8, 2)])
  expect plan_sheets(with_minimums(season, slow: 2001, express: 2000)).sends() == [(1, 2, 2)]

  season = with_minimums(season, slow: 2001, express: 2001)
  renting = plan_sheets(season)  // It costs the same to rent for either stay.
  expect renting.sends() == [] and renting.fittings.sum(fitting => fitting.rented) == 2

  season.items[0].weekly_rent = none
  expect plan_sheets(season).sends() == [] and plan_sheets(season).bought == 2
}

test "pieces that were held back don't overload the next load" {
  var season = plain_season(12, owned: 5, stays: [stay(0, 1, 2), stay(0, 3, 3)])
  season.laundries[0].daily_grams = 4000
  expect plan_sheets(with_minimums(season, slow: 3000, express: 0)).sends() == [(0, 4, 4)]
}
