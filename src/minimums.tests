import ./audit
import ./model { Capacity, Tiny, TinyStart }
import ./planner
import ./samples { plain_season, sends, stay, with_item, with_minimums }
import ./season { Item, Pieces, Start, Stay }

fn plan_sheets(season: Season) -> ItemPlan { planner.plan_season(season).approved.plans[0] }

test "light loads wait until there's enough, and what never makes a load stays dirty" {
  season = plain_season(16, owned: 7, stays: List.filled_by(7, day => stay(day, day + 1, 1)))
  expect sends(plan_sheets(with_minimums(season, slow: 3000, express: 0))) == [(0, 4, 3), (0, 7, 3)]
}

test "guests who were counting on a light load get linen in the next cheapest way" {
  var season = plain_season(9, owned: 2, stays: [stay(0, 1, 2), stay(7, 8, 2)])
  expect sends(plan_sheets(with_minimums(season, slow: 2001, express: 2000))) == [(1, 2, 2)]

  season = with_minimums(season, slow: 2001, express: 2001)
  renting = plan_sheets(season)  // It costs the same to rent for either stay.
  expect sends(renting) == [] and renting.fittings.sum(fitting => fitting.rented) == 2

  season.items[0].weekly_rent = none
  expect sends(plan_sheets(season)) == [] and plan_sheets(season).bought == 2
}

test "pieces that were held back don't overload the next load" {
  var season = plain_season(12, owned: 5, stays: [stay(0, 1, 2), stay(0, 3, 3)])
  season.laundries[0].daily_grams = 4000
  expect sends(plan_sheets(with_minimums(season, slow: 3000, express: 0))) == [(0, 4, 4)]
}

// Two of the first stay's four sheets are needed again before the slow laundry could return them.
fn two_in_a_hurry() -> Season {
  plain_season(10, owned: 4, stays: [stay(0, 1, 4), stay(3, 9, 2)])
}

test "a light load is topped up if that's cheaper than holding it back" {
  season = with_minimums(two_in_a_hurry(), slow: 0, express: 2500)
  expect sends(plan_sheets(season)) == [(0, 2, 1), (1, 2, 3)]
}

test "a light load is held back if topping it up saves nothing" {
  var season = with_minimums(two_in_a_hurry(), slow: 0, express: 2500)
  season.items[0].weekly_rent = 250
  expect sends(plan_sheets(season)).all(send => send.0 == 0)
}

test "a load is topped up with the item that costs least to add, wherever it's listed" {
  var season = with_minimums(two_in_a_hurry(), slow: 0, express: 5000)
  season = with_item(season, season.items[0])
  cheap = each(0, 1)
  season.items[cheap].wash_prices[1] = 150
  plans = planner.plan_season(season).approved.plans
  expect plans[cheap].pieces_sent(laundry: 1, day: 2) == 3
  expect plans[1 - cheap].pieces_sent(laundry: 1, day: 2) == 2
}

test "with minimums, no plan for one item is cheaper" (tiny: Tiny, grams: [Capacity; 2]) {
  season = model.with_few_pieces(with_minimums(tiny.season(1), grams[0], grams[1]))
  expect planner.plan_season(season).total() == model.lowest_cost(season)
}

type Weight = Int where 100 <= it <= 999
type Count = Int where 0 <= it <= 12
type Leeway = Int where 0 <= it <= 50

// The load that's known to exist has `in_load` of its pieces, and leaves `left_over` on the pile.
data DrawnItem { grams: Weight, in_load: Count, left_over: Count }

// The second stay needs all the linen that the first soiled, and only day 2's van has it back in
// time. One laundry's limits are close around the known load. The other takes any load or none, but
// is dearer, as are renting and buying.
test "a load is sent if any mix of the pile's pieces makes it, and washing is worth it" (
  drawn: [DrawnItem; 3],
  below: Leeway,
  above: Leeway,
  other_has_room: Bool,
) {
  grams = drawn.sum(item => item.grams * item.in_load)
  if grams == 0 { return }

  picky = each(0, 1)
  var season = plain_season(5, owned: 0, stays: [])
  season.laundries[picky].min_grams = grams - below
  season.laundries[picky].daily_grams = grams + above
  if not other_has_room { season.laundries[1 - picky].daily_grams = 0 }
  for edit laundry in season.laundries { laundry.turnaround = 1 }

  needs = drawn.map(item => Pieces(item.in_load + item.left_over))
  season = Season {
    ..season,
    items: List.filled_by(drawn.size, at => Item {
      ..season.items[0],
      grams: drawn[at].grams,
      start: Start { clean: needs[at] },
      wash_prices: if picky == 0 { [100, 200] } else { [200, 100] },
    }),
    stays: [Stay { ..stay(0, 1, 0), needs }, Stay { ..stay(3, 4, 0), needs }],
  }

  expect audit.grams_sent(season, planner.plan_season(season).approved.plans, picky, day: 2) > 0
}

// Plans the first item with the laundries to itself, and then gives the search these steps.
fn planned_within(season: Season, steps: Int) -> ItemPlan {
  trips = timetable.trips(season)
  plan = circuit.cheapest(season, 0, trips, timetable.capacities(season, trips))
  audit.approve(season, without_light_loads(season, trips, [plan], steps)).plans[0]
}

test "light loads still add up when the search runs out of steps" {
  season = plain_season(16, owned: 7, stays: List.filled_by(7, day => stay(day, day + 1, 1)))
  expect sends(planned_within(with_minimums(season, slow: 3000, express: 0), steps: each(0..8)))
    == [(0, 4, 3), (0, 7, 3)]
}

test "a load that's nearly enough is topped up even with no steps" {
  season = with_minimums(two_in_a_hurry(), slow: 0, express: 2500)
  expect sends(planned_within(season, steps: 0)) == [(0, 2, 1), (1, 2, 3)]
}

test "a full load is sent when the pile holds one, even with no steps" {
  var season = with_minimums(two_in_a_hurry(), slow: 0, express: 4000)
  season.laundries[1].daily_grams = 4000
  expect sends(planned_within(season, steps: 0)) == [(1, 2, 4)]
}

test "the plan is approved, wherever its pieces start and whenever the search stops" (
  tiny: Tiny,
  start: TinyStart,
  grams: [Capacity; 2],
) {
  season = with_minimums(model.with_starts(tiny.season(1), [start]), grams[0], grams[1])
  _ = planned_within(season, steps: each(0..5))
}
