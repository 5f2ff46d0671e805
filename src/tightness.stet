// Finds the days on which the linen room comes closest to running out.
import ./audit { Approved }
import ./ledger
import ./season { Day }

// How one item stands on a day when beds are made with it.
pub data Pinch { day: Day, item: Size, needed: Int, rented: Int, just_back: Int, left_clean: Int }

// Tighter ones sort first. What counts is the spare pieces for each one that's needed, which is
// negative if more are rented than are left. A tie goes to the larger need.
fn Pinch.rank(self) -> (F64, Int) { (F64(@left_clean - @rented) / F64(@needed), -@needed) }

fn pinch(approved: Approved, item: Size, day: Day) -> Pinch? {
  moved = ledger.moves(approved.plans[item], day)
  needed = moved.own_on + moved.rented_on
  if needed == 0 { return none }

  left_clean = approved.counts[item][day].clean
  Pinch { day, item, needed, rented: moved.rented_on, just_back: moved.back, left_clean }
}

// Returns each day on which beds are made, with its tightest item. The tightest days come first.
pub fn tightest_days(approved: Approved) -> List<Pinch> {
  var days = List<Pinch>()
  for day in 0..approved.season.day_count {
    var items = List<Pinch>()
    for item in 0..approved.plans.size { items.push(pinch(approved, item, day) else continue) }
    days.push(items.min_by(each_item => each_item.rank()) else continue)
  }

  days.sorted_by(each_day => each_day.rank())
}
