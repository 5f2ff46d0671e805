import ./cost
import ./model { Tiny }

fn total(approved: Approved) -> Int { cost.of_season(approved.season, approved.plans).total() }

test "every season gets an approved plan, at a cost that's possible" (tiny: Tiny) {
  season = tiny.season(2)
  expect total(plan_season(season)) >= model.lowest_cost(season)
}

test "where the laundries have room for everything, no plan is cheaper" (tiny: Tiny) {
  var season = tiny.season(2)
  for edit laundry in season.laundries { laundry.daily_grams = 100 }
  expect total(plan_season(season)) == model.lowest_cost(season)
}
