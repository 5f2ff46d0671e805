// The rules in NOTES.md, as the claims state them. These are written from the notes, and call none
// of the program's code, so that a slip in the code can't change what it's judged by. Keep it so.
import ./plan { Fitting, ItemPlan, Wash }
import ./season { Season }
import ./timetable { Trip }

// Whether these plans, one for each item, can be carried out together.
pub spec fn is_workable(season: Season, plans: [ItemPlan]) -> Bool {
  plans.size == season.items.size
    and (every item, plan in plans { is_workable_alone(season, item, plan) })
    and keeps_capacity(season, plans)
}

// This has all the rules but the laundries' capacity, which the items share.
pub spec fn is_workable_alone(season: Season, item: Int, plan: ItemPlan) -> Bool {
  0 <= item < season.items.size
    and covers_bookings(season, item, plan.fittings)
    and (every wash in plan.washes { can_wash(season, item, wash.trip) })
    and every day in 0..season.day_count {
      is_in_turn(plan, season.items[item].owned + plan.bought, day)
    }
}

// Rule 2: no piece goes on a bed again until it's back from washing, or in the van until the day
// after it came off a bed.
pub spec fn is_in_turn(plan: ItemPlan, stock: Int, day: Int) -> Bool {
  made_by(plan.fittings, day) <= stock + back_by(plan.washes, day)
    and sent_by(plan.washes, day) <= stripped_by(plan.fittings, day - 1)
}

// How many times one of our own pieces has been put on a bed, up to and including this day.
pub spec fn made_by(fittings: [Fitting], day: Int) -> Int {
  fittings.sum(stay => if stay.arrive <= day { stay.own } else { 0 })
}

pub spec fn stripped_by(fittings: [Fitting], day: Int) -> Int {
  fittings.sum(stay => if stay.depart <= day { stay.own } else { 0 })
}

pub spec fn sent_by(washes: [Wash], day: Int) -> Int {
  washes.sum(wash => if wash.trip.sent <= day { wash.pieces } else { 0 })
}

pub spec fn back_by(washes: [Wash], day: Int) -> Int {
  washes.sum(wash => if wash.trip.back <= day { wash.pieces } else { 0 })
}

// Rule 3: each stay has just what its villa needs from arrival to departure, and only rents what's
// for rent.
pub spec fn covers_bookings(season: Season, item: Int, fittings: [Fitting]) -> Bool {
  0 <= item < season.items.size
    and fittings.size == season.stays.size
    and every at, stay in season.stays {
      fittings[at].arrive == stay.arrive
        and fittings[at].depart == stay.depart
        and fittings[at].own + fittings[at].rented == stay.needs[item]
        and (fittings[at].rented == 0 or season.items[item].weekly_rent is not none)
    }
}

// Rule 4: the van runs and the laundry is open on both days, and the laundry has its whole
// turnaround in open days after the drop-off.
pub spec fn can_be_made(season: Season, laundry: Int, sent: Int, back: Int) -> Bool {
  0 <= laundry < season.laundries.size
    and 0 <= sent < back < season.day_count
    and season.van_runs[sent]
    and season.van_runs[back]
    and season.laundries[laundry].is_open[sent]
    and season.laundries[laundry].is_open[back]
    and season.laundries[laundry].is_open[sent + 1..back + 1].count(open => open)
      >= season.laundries[laundry].turnaround
}

// The laundry takes the item, and the load comes back on the first day that it can.
pub spec fn can_wash(season: Season, item: Int, trip: Trip) -> Bool {
  0 <= item < season.items.size
    and can_be_made(season, trip.laundry, trip.sent, trip.back)
    and (every day in 0..trip.back { not can_be_made(season, trip.laundry, trip.sent, day) })
    and season.items[item].wash_prices[trip.laundry] is not none
}

// Rule 4: no laundry is sent more in a day than it takes.
pub spec fn keeps_capacity(season: Season, plans: [ItemPlan]) -> Bool {
  every laundry in 0..season.laundries.size {
    every day in 0..season.day_count {
      grams_sent(season, plans, laundry, day) <= season.laundries[laundry].daily_grams
    }
  }
}

// The weight of all the items that go to one laundry on one day.
pub spec fn grams_sent(season: Season, plans: [ItemPlan], laundry: Int, day: Int) -> Int {
  range_list(0, min(plans.size, season.items.size))
    .sum(item => season.items[item].grams * pieces_sent(plans[item].washes, laundry, day))
}

pub spec fn pieces_sent(washes: [Wash], laundry: Int, day: Int) -> Int {
  washes.sum(wash => if wash.trip.laundry == laundry and wash.trip.sent == day {
    wash.pieces
  } else {
    0
  })
}
