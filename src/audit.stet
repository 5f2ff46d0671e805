// Decides whether a plan can be carried out. The planner only proposes, and what's shown to the
// user is an `Approved`, which only this module can make.
import ./ledger { Counts }
import ./plan { ItemPlan }
import ./rules
import ./season { Day, Season }
import ./timetable

pub type Breach =
  | wrong_linen
  | impossible_trip
  | overload(laundry: Size, day: Day)
  | light_load(laundry: Size, day: Day)

// `plans` and `counts` have an entry for each item, and each entry of `counts` has one for each
// day.
pub type Approved {
  pub readonly season: Season,
  pub readonly plans: List<ItemPlan>,
  pub readonly counts: List<List<Counts>>,
}
  claim rules.is_workable(@season, @plans) and @counts.size == @plans.size
  claim every item, plan in @plans {
    ledger.is_true_record(@counts[item], @season.items[item].start, plan, @season.day_count)
  }

// Whether each stay has just what its villa needs, from arrival to departure.
fn fits_every_stay(season: Season, item: Size, plan: ItemPlan) -> Bool {
  require item < season.items.size
  claim result == rules.covers_bookings(season, item, plan.fittings)

  if plan.fittings.size != season.stays.size { return false }
  for index, stay in season.stays {
    fitting = plan.fittings[index]
    if (fitting.arrive, fitting.depart) != (stay.arrive, stay.depart) { return false }
    if fitting.own + fitting.rented != stay.needs[item] { return false }
    if fitting.rented > 0 and season.items[item].weekly_rent is none { return false }
  }

  true
}

// Whether each wash is on one of the timetable's trips, to a laundry that takes the item.
fn has_possible_trips(season: Season, item: Size, plan: ItemPlan) -> Bool {
  require item < season.items.size
  claim result == every wash in plan.washes { rules.can_wash(season, item, wash.trip) }

  plan.washes.all(
    wash => timetable.is_possible(season, wash.trip)
      and timetable.first_day_back(season, wash.trip.laundry, wash.trip.sent) == wash.trip.back
      and season.items[item].wash_prices[wash.trip.laundry] is not none
  )
}

// The weight of all the items that go to one laundry on one day.
pub fn grams_sent(season: Season, plans: [ItemPlan], laundry: Size, day: Day) -> Int {
  require plans.size == season.items.size
  claim result == rules.grams_sent(season, plans, laundry, day)

  var grams = 0
  for item, plan in plans {
    grams += season.items[item].grams * plan.pieces_sent(laundry, day)
  }

  grams
}

// Returns the item's counts for each day.
fn check_item(season: Season, item: Size, plan: ItemPlan) -> List<Counts> {
  require item < season.items.size
  claim succeeds == rules.is_workable_alone(season, item, plan)
  claim if succeeds {
    ledger.is_true_record(result, season.items[item].start, plan, season.day_count)
  }

  if not fits_every_stay(season, item, plan) { fail Breach.wrong_linen }
  if not has_possible_trips(season, item, plan) { fail Breach.impossible_trip }
  ledger.follow(season.items[item].start, plan, season.day_count)
}

fn check_weights(season: Season, plans: [ItemPlan]) {
  require plans.size == season.items.size
  claim succeeds == (rules.keeps_capacity(season, plans) and rules.keeps_minimums(season, plans))

  for index, laundry in season.laundries {
    for day in 0..season.day_count {
      grams = grams_sent(season, plans, index, day)
      if grams > laundry.daily_grams { fail Breach.overload(index, day) }
      if 0 < grams < laundry.min_grams { fail Breach.light_load(index, day) }
    }
  }
}

pub fn approve(season: Season, take plans: List<ItemPlan>) -> Approved {
  claim succeeds == rules.is_workable(season, old plans)
  claim if succeeds { result.season == season and result.plans == old plans }

  if plans.size != season.items.size { fail Breach.wrong_linen }
  var counts = List<List<Counts>>()
  for item, plan in plans {
    invariant counts.size == item
    invariant every past in 0..item { rules.is_workable_alone(season, past, plans[past]) }

    counts.push(check_item(season, item, plan))
  }

  check_weights(season, plans)
  Approved { season, plans, counts }
}

// No guest has a bare bed: each night, the pieces in use are just what the occupied villas need,
// and what the stays that were under way at the start still have.
pub proof fn guests_have_linen(approved: Approved, item: Size, day: Day) {
  require item < approved.season.items.size, day < approved.season.day_count
  claim approved.counts[item][day].in_use
    == rules.needed_on(approved.season.stays, item, day)
      + rules.still_in_use(approved.season.items[item].start, day)

  fittings = approved.plans[item].fittings
  prove rules.needed_on(approved.season.stays, item, day)
    == fittings.sum(stay => if stay.arrive <= day < stay.depart { stay.own } else { 0 })
      + fittings.sum(stay => if stay.arrive <= day < stay.depart { stay.rented } else { 0 })
}
