// Rids a plan of the loads that are lighter than their laundries accept.
//
// A light load can't just be left on the dirty pile, since guests may be counting on its pieces,
// and the next load may have no room for them. So its trip is held back, and its items are planned
// again without it. The earliest goes first, which lets light loads add up to one that's accepted.
import ./circuit
import ./plan { ItemPlan }
import ./season { Season }
import ./timetable { Trip }

// `loads` has each item's grams on each trip, and `is_held` has an entry for each trip.
data Draft { plans: List<ItemPlan>, loads: List<List<Int>>, is_held: List<Bool> }

fn Draft.grams(self, trip: Size) -> Int { @loads.sum(load => load[trip]) }

// Returns the position of the first trip whose load is too light.
fn Draft.first_light(self, season: Season, trips: [Trip]) -> Size? {
  for at, trip in trips {
    if 0 < @grams(at) < season.laundries[trip.laundry].min_grams { return at }
  }

  none
}

// Gives the item its cheapest plan, in the room that the other items leave.
fn Draft.replan(edit self, season: Season, trips: [Trip], item: Size) {
  var room = timetable.capacities(season, trips)
  for at, own in @loads[item] {
    room[at] = if @is_held[at] { 0 } else { room[at] - (@grams(at) - own) }
  }

  @plans[item] = circuit.cheapest(season, item, trips, room)
  @loads[item] = @plans[item].load(trips, season.items[item].grams)
}

fn Draft.hold(edit self, season: Season, trips: [Trip], trip: Size) {
  @is_held[trip] = true
  for item in season.heaviest_first() {
    if @loads[item][trip] > 0 { @replan(season, trips, item) }
  }
}

// Returns plans with no light load, which are the same plans if they had none.
pub fn keep(season: Season, trips: [Trip], take plans: List<ItemPlan>) -> List<ItemPlan> {
  loads = List.filled_by(plans.size, item => plans[item].load(trips, season.items[item].grams))
  var draft = Draft { plans, loads, is_held: List.filled(trips.size, false) }
  while draft.first_light(season, trips) is some(trip) { draft.hold(season, trips, trip) }
  draft.plans
}
