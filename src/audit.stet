// Decides whether a plan can be carried out. The planner only proposes, and what's shown to the
// user is an `Approved`, which only this module can make.
import ./ledger { Counts }
import ./plan { ItemPlan }
import ./season { Day, Season }
import ./timetable

pub type Breach = wrong_linen | impossible_trip | overload(laundry: Size, day: Day)

// `plans` and `counts` have an entry for each item, and each entry of `counts` has one for each
// day.
pub type Approved {
  pub readonly season: Season,
  pub readonly plans: List<ItemPlan>,
  pub readonly counts: List<List<Counts>>,
}
  claim @plans.size == @season.items.size and @counts.size == @season.items.size
  claim every item, plan in @plans { fits_every_stay(@season, item, plan) }
  claim every item, plan in @plans { has_possible_trips(@season, item, plan) }
  claim every laundry in 0..@season.laundries.size {
    every day in 0..@season.day_count {
      grams_sent(@season, @plans, laundry, day) <= @season.laundries[laundry].daily_grams
    }
  }
  claim every item, plan in @plans {
    ledger.is_true_record(@counts[item], plan, @season.items[item].owned, @season.day_count)
  }

// Whether each stay has just what its villa needs, from arrival to departure.
fn fits_every_stay(season: Season, item: Size, plan: ItemPlan) -> Bool {
  if plan.fittings.size != season.stays.size { return false }
  for index, stay in season.stays {
    fitting = plan.fittings[index]
    if (fitting.arrive, fitting.depart) != (stay.arrive, stay.depart) { return false }
    if fitting.own + fitting.rented != stay.needs[item] { return false }
    if fitting.rented > 0 and season.items[item].weekly_rent is none { return false }
  }

  true
}

// Whether each wash is on a trip that can be made, to a laundry that takes the item.
fn has_possible_trips(season: Season, item: Size, plan: ItemPlan) -> Bool {
  plan.washes.all(
    wash => timetable.is_possible(season, wash.trip)
      and season.items[item].wash_prices[wash.trip.laundry] is not none
  )
}

// The weight of all the items that go to one laundry on one day.
pub fn grams_sent(season: Season, plans: [ItemPlan], laundry: Size, day: Day) -> Int {
  var grams = 0
  for item, plan in plans {
    grams += season.items[item].grams * plan.pieces_sent(laundry, day)
  }

  grams
}

pub fn approve(season: Season, take plans: List<ItemPlan>) -> Approved {
  if plans.size != season.items.size { fail Breach.wrong_linen }
  for item, plan in plans {
    if not fits_every_stay(season, item, plan) { fail Breach.wrong_linen }
    if not has_possible_trips(season, item, plan) { fail Breach.impossible_trip }
  }

  for index, laundry in season.laundries {
    for day in 0..season.day_count {
      if grams_sent(season, plans, index, day) > laundry.daily_grams {
        fail Breach.overload(index, day)
      }
    }
  }

  var counts = List<List<Counts>>()
  for item, plan in plans {
    counts.push(ledger.follow(plan, season.items[item].owned, season.day_count))
  }

  Approved { season, plans, counts }
}
