// Plans all of a season's items together. They only compete for the laundries' capacity.
import ./audit { Approved }
import ./circuit
import ./plan { ItemPlan }
import ./season { Season }
import ./timetable { Trip }

fn capacities(season: Season, trips: [Trip]) -> List<Int> {
  trips.map(trip => season.laundries[trip.laundry].daily_grams)
}

// The grams of an item that a plan sends on each trip.
fn load(season: Season, trips: [Trip], item: Size, plan: ItemPlan) -> List<Int> {
  trips.map(trip => season.items[item].grams * plan.pieces_sent(trip.laundry, trip.sent))
}

// Gives each item in turn its cheapest plan, with the capacity that the earlier ones left.
fn plan_in_turn(season: Season, trips: [Trip]) -> List<ItemPlan> {
  var free = capacities(season, trips), plans = List<ItemPlan>()
  for item in 0..season.items.size {
    plan = circuit.cheapest(season, item, trips, free)
    for at, grams in load(season, trips, item, plan) { free[at] -= grams }
    plans.push(plan)
  }

  plans
}

pub fn plan_season(season: Season) -> Approved {
  plans = plan_in_turn(season, timetable.trips(season))
  audit.approve(season, plans) catch e { panic("the planner broke a rule: {e}") }
}
