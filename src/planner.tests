import ./model { Capacity, Cheap, Extension, Tiny, TinyStart }
import ./samples { plain_season, stay, with_item, with_minimums }
import ./season { Away, InUse, Item, Laundry, PriceCents, Start, UnderWay, max_pieces }

test "every season gets an approved plan, and no plan is under the floor" (tiny: Tiny) {
  season = tiny.season(2)
  outcome = plan_season(season)
  expect outcome.floor <= model.lowest_cost(season) <= outcome.total()
}

test "no plan is under the floor, with stays of up to 15 nights" (
  tiny: Tiny,
  extensions: [Extension; 3],
) {
  season = model.with_long_stays(tiny.season(2), extensions)
  outcome = plan_season(season)
  expect outcome.floor <= model.lowest_cost(season) <= outcome.total()
}

test "where the laundries have room for everything, no plan is cheaper" (tiny: Tiny) {
  var season = tiny.season(2)
  for edit laundry in season.laundries { laundry.daily_grams = 100 }
  outcome = plan_season(season)
  expect outcome.total() == model.lowest_cost(season) and outcome.floor == outcome.total()
}

test "at any closing price, no plan is under the floor" (tiny: Tiny, prices: [Cheap; 2]) {
  season = model.with_few_pieces(model.with_closing_prices(tiny.season(2), prices))
  outcome = plan_season(season)
  expect outcome.floor <= model.lowest_cost(season) <= outcome.total()
}

// The floor is proved, so a plan that meets it is the cheapest.
test "at any closing price, a plan meets the floor if the laundries have room" (
  tiny: Tiny,
  extensions: [Extension; 3],
  prices: [Cheap; 2],
) {
  var season = model.with_closing_prices(model.with_long_stays(tiny.season(2), extensions), prices)
  for edit laundry in season.laundries { laundry.daily_grams = 100 }
  expect plan_season(season).is_cheapest()
}

test "wherever the pieces start, no plan is under the floor" (tiny: Tiny, starts: [TinyStart; 2]) {
  season = model.with_few_pieces(model.with_starts(tiny.season(2), starts))
  outcome = plan_season(season)
  expect outcome.floor <= model.lowest_cost(season) <= outcome.total()
}

test "wherever the pieces start, a plan meets the floor if the laundries have room" (
  tiny: Tiny,
  starts: [TinyStart; 2],
  prices: [Cheap; 2],
) {
  var season = model.with_closing_prices(model.with_starts(tiny.season(2), starts), prices)
  for edit laundry in season.laundries { laundry.daily_grams = 100 }
  expect plan_season(season).is_cheapest()
}

test "with any minimums, there's an approved plan, and no plan is under the floor" (
  tiny: Tiny,
  grams: [Capacity; 2],
) {
  season = model.with_few_pieces(with_minimums(tiny.season(2), grams[0], grams[1]))
  outcome = plan_season(season)
  expect outcome.floor <= model.lowest_cost(season) <= outcome.total()
}

test "minimums that every load meets change nothing, unless it's cheaper without the highest" (
  tiny: Tiny,
  starts: [TinyStart; 2],
) {
  var season = model.with_starts(tiny.season(2), starts)
  before = plan_season(season)
  for index, edit laundry in season.laundries {
    loads = List.filled_by(before.approved.season.day_count, day => {
      audit.grams_sent(before.approved.season, before.approved.plans, index, day)
    })

    laundry.min_grams = loads.filter(grams => grams > 0).min() else 0
  }

  after = plan_season(season)
  expect after.floor == before.floor

  highest = season.laundries.map(laundry => laundry.min_grams).max() else 0
  washes = after.approved.plans.flat_map(plan => plan.washes)
  avoids_highest = washes.all(wash => season.laundries[wash.trip.laundry].min_grams < highest)
  expect after.approved.plans == before.approved.plans
    or (avoids_highest and after.total() < before.total())
}

type Place = Int where 0 <= it <= 2
type Grams = Int where 0 <= it <= 12

// `above` is how far its minimum is above all the others', and `spare` its capacity above that.
data Newcomer { place: Place, above: Grams, spare: Grams, is_quick: Bool, prices: [Cheap?; 2] }

fn Newcomer.added_to(self, take season: Season) -> Season {
  min_grams = 1 + @above + (season.laundries.map(known => Int(known.min_grams)).max() else 0)
  laundry = Laundry {
    name: "newcomer",
    turnaround: if @is_quick { 1 } else { 2 },
    daily_grams: min_grams + @spare,
    min_grams,
    is_open: List.filled(season.day_count, true),
  }

  Season {
    ..season,
    laundries: season.laundries[..@place] + [laundry] + season.laundries[@place..],
    items: List.filled_by(season.items.size, at => {
      var item = copy season.items[at]
      item.wash_prices.insert(@place, @prices[at].map(cents => PriceCents(cents)))
      item
    }),
  }
}

test "adding a laundry whose minimum is the highest never raises the total" (
  tiny: Tiny,
  grams: [Capacity; 2]?,
  starts: [TinyStart; 2]?,
  newcomer: Newcomer,
) {
  var season = tiny.season(2)
  if grams is some(drawn) { season = with_minimums(season, drawn[0], drawn[1]) }
  if starts is some(drawn) { season = model.with_starts(season, drawn) }
  expect plan_season(newcomer.added_to(season)).total() <= plan_season(season).total()
}

// Two items are each needed twice. Only one express load, of 10 kg, can be back in between.
fn contested(pieces: Int) -> Season {
  var season = plain_season(5, owned: pieces, stays: [stay(0, 1, pieces), stay(3, 4, pieces)])
  season.laundries[1].daily_grams = 10_000
  with_item(season, season.items[0])
}

test "scarce capacity goes to the item that saves the most, wherever it's listed" {
  var season = contested(10)
  dear = each(0, 1)
  season.items[dear].weekly_rent = 900
  outcome = plan_season(season)
  expect outcome.approved.plans[dear].pieces_sent(laundry: 1, day: 2) == 10

  // That's 10 express washes, 10 rentals of the other item, and 20 washes at the close.
  expect outcome.total() == 10 * 200 + 10 * 400 + 20 * 100
  expect outcome.total() - outcome.floor <= 8
}

test "what counts is the saving for each kilogram, and not for each piece" {
  var season = contested(20)
  season.items[0].weekly_rent = 500
  season.items[1].grams = 500
  expect plan_season(season).approved.plans[1].pieces_sent(laundry: 1, day: 2) == 20
}

test "the largest counts, prices and weights don't overflow" {
  var season = contested(max_pieces / 4)
  season.laundries[1].daily_grams = each(1, 100_000_000, 1_000_000_000)
  season.bag_grams = 100_000
  grams = each(1, 100_000)
  (wash_price, closing_price) = each((999_999, 999_999), (999_999, 0), (0, 1_000_000))
  for edit item in season.items {
    item = Item {
      ..item,
      grams,
      buy_price: 1_000_000,
      weekly_rent: none,
      wash_prices: [wash_price, 1_000_000],
      closing_price,
    }
  }

  outcome = plan_season(season)
  expect outcome.floor <= outcome.total()
}

test "a billion pieces that aren't there in time, and a billion more to buy, don't overflow" {
  season = plain_season(3, owned: 0, stays: [stay(0, 1, max_pieces)])
  start = each(
    Start { clean: 0, dirty: max_pieces },
    Start { clean: 0, away: [Away { laundry: 0, back: 1, pieces: max_pieces }] },
    Start { clean: 0, in_use: [InUse { depart: 0, own: max_pieces, rented: 0 }] },
  )
  sheet = Item {
    ..season.items[0],
    start,
    buy_price: 1_000_000,
    weekly_rent: none,
    closing_price: 1_000_000,
  }

  under_way = start.in_use.map(beds => UnderWay { villa: "Brisa", depart: beds.depart })
  outcome = plan_season(Season { ..season, items: [sheet], origin: :stocktake(under_way) })
  expect outcome.approved.plans[0].bought == max_pieces and outcome.is_cheapest()
}

test "an agency with no items needs no plan" {
  var season = plain_season(3, owned: 0, stays: [])
  season.items.clear()
  expect plan_season(season).total() == 0
}
