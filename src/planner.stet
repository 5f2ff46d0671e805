// Plans all of a season's items together. They compete for the laundries' capacity, and make up
// their minimum loads between them.
import ./audit { Approved }
import ./circuit
import ./cost { Cost, is_true_cost }
import ./market { Market }
import ./minimums
import ./plan { ItemPlan }
import ./rules
import ./season { Season }
import ./timetable { Trip }

// A plan, what it costs, and the cents that no plan for its season can cost less than.
pub type Outcome {
  pub readonly approved: Approved,
  pub readonly cost: Cost,
  pub readonly floor: Int,
}
  claim is_true_cost(@cost, @approved.season, @approved.plans)
  claim rules.is_floor(@approved.season, @floor)

// The search is limited by rounds and not by time, so that the same files always give the same
// plan.
const max_attempts = 8
const rounds_per_attempt = 25

fn is_close_enough(total: Int, floor: Int) -> Bool { total - floor <= total / 1000 }

// Gives each item in turn its cheapest plan, within its share and whatever no other item holds.
// A second pass hands out what the first left.
fn plan_by_shares(season: Season, trips: [Trip], market: Market) -> List<ItemPlan> {
  var free = timetable.capacities(season, trips)
  var held = market.shares(season, trips)
  for share in held {
    for at, grams in share { free[at] -= grams }
  }

  var plans = List.filled(season.items.size, ItemPlan { bought: 0, fittings: [], washes: [] })
  for _ in 0..2 {
    for item in season.heaviest_first() {
      for at, grams in held[item] { free[at] += grams }
      plans[item] = circuit.cheapest(season, item, trips, free)
      held[item] = plans[item].grams_by_trip(trips, season.items[item].grams)
      for at, grams in held[item] { free[at] -= grams }
    }
  }

  plans
}

// Returns the cheapest plans that it finds on these trips, which the market was opened for.
fn search(season: Season, trips: [Trip], edit market: Market) -> List<ItemPlan> {
  var best = plan_by_shares(season, trips, market)
  for _ in 0..max_attempts {
    best_cost = cost.of_season(season, best).total()
    if is_close_enough(best_cost, market.estimated_floor()) { break }

    for _ in 0..rounds_per_attempt { market.trade(season, trips) }
    plans = plan_by_shares(season, trips, market)
    if cost.of_season(season, plans).total() < best_cost { best = plans }
  }

  minimums.without_light_loads(season, trips, best, minimums.max_steps(season))
}

// The market shares out capacity as if there were no minimums, so a laundry that turns out to be of
// little use can mislead it. This searches again without the laundries whose minimum is highest,
// then without the next highest too, and so on. Each search is just what it would be if those
// laundries weren't listed, which is what keeps rule 10.
fn try_fewer_laundries(season: Season, trips: [Trip], take best: List<ItemPlan>) -> List<ItemPlan> {
  // With no minimums, nothing changes.
  claim if season.laundries.all(laundry => laundry.min_grams == 0) { result == old best }

  var left = copy trips
  loop {
    highest = left.map(trip => season.laundries[trip.laundry].min_grams).max() else 0
    if highest == 0 { return best }
    left.retain(trip => season.laundries[trip.laundry].min_grams < highest)

    // If no plan on these trips can be cheaper, none on fewer can.
    best_cost = cost.of_season(season, best).total()
    var market = Market.open(season, left)
    if market.estimated_floor() >= best_cost { return best }

    plans = search(season, left, edit market)
    if cost.of_season(season, plans).total() < best_cost { best = plans }
  }
}

pub fn plan_season(season: Season) -> Outcome {
  claim result.approved.season == season

  trips = timetable.trips(season)
  var market = Market.open(season, trips)
  best = try_fewer_laundries(season, trips, search(season, trips, edit market))
  approved = audit.approve(season, best) catch e { panic("the planner broke a rule: {e}") }
  Outcome {
    cost: cost.of_season(season, approved.plans),
    floor: market.proved_floor(season, trips),
    approved,
  }
}

pub fn Outcome.total(self) -> Int {
  claim result == rules.total_cost(@approved.season, @approved.plans)

  @cost.total()
}

// Whether the report may say that no plan is cheaper.
pub fn Outcome.is_cheapest(self) -> Bool {
  claim if result {
    rules.is_floor(@approved.season, rules.total_cost(@approved.season, @approved.plans))
  }

  @floor == @total()
}
