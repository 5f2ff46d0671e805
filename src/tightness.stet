// Finds the days on which the linen room comes closest to running out.
import ./audit { Approved }
import ./season { Day }

// How one item stands on one day.
pub data Pinch { day: Day, item: Size, needed: Int, rented: Int, just_back: Int, left_clean: Int }

// Tighter ones sort first. What counts is the spare pieces for each one that's needed, which is
// negative if more are rented than are left. A tie goes to the larger need.
fn Pinch.rank(self) -> (F64, Int) { (F64(@left_clean - @rented) / F64(@needed), -@needed) }

// Returns how the item stands on each day of the season.
fn pinches(approved: Approved, item: Size) -> List<Pinch> {
  var days = List<Pinch>()
  for day, counts in approved.counts[item] {
    days.push(Pinch { day, item, needed: 0, rented: 0, just_back: 0, left_clean: counts.clean })
  }

  plan = approved.plans[item]
  for wash in plan.washes { days[wash.trip.back].just_back += wash.pieces }
  for load in approved.season.items[item].start.away { days[load.back].just_back += load.pieces }
  for fitting in plan.fittings {
    days[fitting.arrive].needed += fitting.own + fitting.rented
    days[fitting.arrive].rented += fitting.rented
  }

  days
}

// Returns each day on which beds are made, with its tightest item. The tightest days come first.
pub fn tightest_days(approved: Approved) -> List<Pinch> {
  by_item = List.filled_by(approved.plans.size, item => pinches(approved, item))
  var days = List<Pinch>()
  for day in 0..approved.season.day_count {
    items = by_item.map(item_days => item_days[day]).filter(pinch => pinch.needed > 0)
    days.push(items.min_by(pinch => pinch.rank()) else continue)
  }

  days.sorted_by(pinch => pinch.rank())
}
