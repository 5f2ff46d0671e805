// Rids a plan of the loads that are lighter than their laundries accept.
//
// A light load can't just be left on the dirty pile, since guests may be counting on its pieces,
// and the next load may have no room for them. So its trip is held back, or it's topped up with
// pieces that could have waited, and the items are planned again around that choice.
//
// A draft is a plan with the choices that have been made so far. Several are tried:
// - The search makes one choice at a time, and compares costs, for a limited number of steps.
// - Mixing finds the pieces for a laundry that only takes full loads, or nearly full ones. The
//   search and the sweeps use it for one load, and `with_full_loads` sends every such load that it
//   can.
// - The sweeps finish a draft, by making all its remaining choices at once.
part minimums/draft, minimums/mixing, minimums/search, minimums/sweeps

import parallel
import ./circuit
import ./cost
import ./plan { ItemPlan }
import ./scales { Heap }
import ./season { Season }
import ./timetable { Trip }

// Returns plans with no light load, which are the same plans if they had none.
pub fn without_light_loads(
  season: Season,
  trips: [Trip],
  take plans: List<ItemPlan>,
  steps: Int,
) -> List<ItemPlan> {
  // With no minimums, nothing changes.
  claim if season.laundries.all(laundry => laundry.min_grams == 0) { result == old plans }

  item_grams =
    List.filled_by(plans.size, item => plans[item].grams_by_trip(trips, season.items[item].grams))
  first = Draft { plans, item_grams, choices: List.filled(trips.size, Choice.undecided) }
  if first.first_light(season, trips) is none { return first.plans }

  // The search may have run out of steps after some poor choices, so the plans as they came are
  // tried too.
  searched = first.searched(season, trips, steps)
  var drafts: List<Draft> = [searched, first]
  if trips.any(trip => has_narrow_limits(season, trip.laundry)) {
    drafts.push(searched.with_full_loads(season, trips))
    drafts.push(first.with_full_loads(season, trips))
  }

  // Of drafts that rank the same, the earliest in the list wins.
  finished = drafts.map(draft => draft.finished(season, trips))
  best = finished.min_by(draft => draft.rank(season)) else panic("there are at least two")
  best.plans
}
