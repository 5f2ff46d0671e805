import ./audit
import ./model { Cheap, Extension, Tiny, TinyStart }
import ./samples { plain_season, sends, stay }
import ./timetable

// Plans the first item with the laundries to itself, and has the plan approved.
fn plan_alone(season: Season) -> ItemPlan {
  trips = timetable.trips(season)
  room = trips.map(trip => Int(season.laundries[trip.laundry].daily_grams))
  audit.approve(season, [cheapest(season, 0, trips, room)]).plans[0]
}

test "the slow laundry is used when there's time, and as soon as it can be" {
  plan = plan_alone(plain_season(12, owned: 3, stays: [stay(0, 1, 3), stay(9, 11, 3)]))
  expect sends(plan) == [(0, 2, 3)] and plan.bought == 0
}

test "express is used for just the pieces that can't wait" {
  plan = plan_alone(plain_season(8, owned: 4, stays: [stay(0, 1, 3), stay(3, 7, 3)]))
  expect sends(plan) == [(0, 2, 1), (1, 2, 2)] and plan.bought == 0
}

test "one peak is met by renting, and a shortage that lasts is met by buying" {
  once = plan_alone(plain_season(8, owned: 1, stays: [stay(0, 7, 3)]))
  expect once.bought == 0 and once.fittings[0].rented == 2

  stays = List.filled_by(6, week => stay(7 * week, 7 * week + 2, 3))
  weekly = plan_alone(plain_season(42, owned: 1, stays))
  expect weekly.bought == 2 and weekly.fittings.all(fitting => fitting.rented == 0)
}

test "a load that's over a day's capacity is spread over several days" {
  var season = plain_season(12, owned: 5, stays: [stay(0, 1, 5), stay(9, 11, 5)])
  season.laundries[0].daily_grams = 2999
  expect sends(plan_alone(season)) == [(0, 2, 2), (0, 3, 2), (0, 4, 1)]
}

test "the highest prices and the longest stay don't overflow" {
  var season = plain_season(731, owned: 0, stays: [stay(0, 730, max_pieces)])
  season.items[0].buy_price = 1_000_000
  season.items[0].weekly_rent = 1_000_000
  season.items[0].wash_prices = [1_000_000, 1_000_000]
  season.items[0].closing_price = 1_000_000
  expect plan_alone(season).bought == max_pieces
}

test "no plan for one item is cheaper" (tiny: Tiny) {
  season = tiny.season(1)
  expect cost.of_item(season.items[0], plan_alone(season)).total() == model.lowest_cost(season)
}

test "no plan for one item is cheaper, with stays of up to 15 nights" (
  tiny: Tiny,
  extensions: [Extension; 3],
) {
  season = model.with_long_stays(tiny.season(1), extensions)
  expect cost.of_item(season.items[0], plan_alone(season)).total() == model.lowest_cost(season)
}

test "no plan for one item is cheaper, at any closing price" (tiny: Tiny, price: Cheap) {
  season = model.with_few_pieces(model.with_closing_prices(tiny.season(1), [price]))
  expect cost.of_item(season.items[0], plan_alone(season)).total() == model.lowest_cost(season)
}

test "no plan for one item is cheaper, wherever its pieces start" (tiny: Tiny, start: TinyStart) {
  season = model.with_few_pieces(model.with_starts(tiny.season(1), [start]))
  expect cost.of_item(season.items[0], plan_alone(season)).total() == model.lowest_cost(season)
}

// The start's pieces have a last wash to choose too, so there's only one stay.
test "no plan for one item is cheaper, from any start and at any closing price" (
  tiny: Tiny,
  start: TinyStart,
  price: Cheap,
) {
  var season = model.with_closing_prices(model.with_starts(tiny.season(1), [start]), [price])
  season.stays = [season.stays[1]]
  expect cost.of_item(season.items[0], plan_alone(season)).total() == model.lowest_cost(season)
}

test "a stay is rented for while its weeks cost less than buying and washing a piece" {
  nights = each(7, 8, 14, 15)
  plan = plan_alone(plain_season(16, owned: 0, stays: [stay(0, nights, 1)]))
  expect (plan.fittings[0].rented, plan.bought) == if nights <= 14 { (1, 0) } else { (0, 1) }
}
