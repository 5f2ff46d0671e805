// Follows one item from shelf to bed to wash, a day at a time. The van comes in the morning, and
// the beds are changed after it has gone.
import ./plan { Fitting, ItemPlan, Wash }
import ./rules { back_by, is_in_turn, made_by, sent_by, stripped_by }
import ./season { Day, DayCount, Pieces }

// Where the pieces are at the end of a day. Rented ones are part of both `in_use` and `held`.
pub data Counts { clean: Int, in_use: Int, dirty: Int, at_laundry: Int, rented: Int, held: Int }

// A plan that uses pieces which aren't there.
pub type Shortage = of_clean(Day) | of_dirty(Day)

// The pieces that move on one day.
data Moves { sent: Int, back: Int, own_on: Int, own_off: Int, rented_on: Int, rented_off: Int }

fn moves(plan: ItemPlan, day: Day) -> Moves {
  claim result.sent == sent_by(plan.washes, day) - sent_by(plan.washes, day - 1)
  claim result.back == back_by(plan.washes, day) - back_by(plan.washes, day - 1)
  claim result.own_on == made_by(plan.fittings, day) - made_by(plan.fittings, day - 1)
  claim result.own_off == stripped_by(plan.fittings, day) - stripped_by(plan.fittings, day - 1)
  claim result.sent - result.back == away(plan.washes, day) - away(plan.washes, day - 1)
  claim result.own_on - result.own_off
    == own_on_beds(plan.fittings, day) - own_on_beds(plan.fittings, day - 1)
  claim result.rented_on - result.rented_off
    == rented_on_beds(plan.fittings, day) - rented_on_beds(plan.fittings, day - 1)

  Moves {
    sent: plan.washes.sum(wash => if wash.trip.sent == day { wash.pieces } else { 0 }),
    back: plan.washes.sum(wash => if wash.trip.back == day { wash.pieces } else { 0 }),
    own_on: plan.fittings.sum(stay => if stay.arrive == day { stay.own } else { 0 }),
    own_off: plan.fittings.sum(stay => if stay.depart == day { stay.own } else { 0 }),
    rented_on: plan.fittings.sum(stay => if stay.arrive == day { stay.rented } else { 0 }),
    rented_off: plan.fittings.sum(stay => if stay.depart == day { stay.rented } else { 0 }),
  }
}

// Returns the counts for each day, or fails on the first day that the plan can't be carried out.
pub fn follow(plan: ItemPlan, owned: Pieces, day_count: DayCount) -> List<Counts> {
  claim if succeeds { is_true_record(result, plan, owned, day_count) }
  claim succeeds == every day in 0..day_count { is_in_turn(plan, owned + plan.bought, day) }

  stock = owned + plan.bought
  var days = List<Counts>()
  var now = Counts { clean: stock, in_use: 0, dirty: 0, at_laundry: 0, rented: 0, held: stock }
  for day in 0..day_count {
    invariant days.size == day and is_true_count(now, plan, stock, day - 1)
    invariant every past, counts in days { is_true_count(counts, plan, stock, past) }
    invariant every past in 0..day { is_in_turn(plan, stock, past) }

    moved = moves(plan, day)
    if moved.sent > now.dirty { fail Shortage.of_dirty(day) }
    if moved.own_on > now.clean + moved.back { fail Shortage.of_clean(day) }

    more_rented = moved.rented_on - moved.rented_off
    now = Counts {
      clean: now.clean + moved.back - moved.own_on,
      in_use: now.in_use + moved.own_on - moved.own_off + more_rented,
      dirty: now.dirty - moved.sent + moved.own_off,
      at_laundry: now.at_laundry + moved.sent - moved.back,
      rented: now.rented + more_rented,
      held: now.held + more_rented,
    }

    days.push(now)
  }

  days
}

pub spec fn is_true_record(days: [Counts], plan: ItemPlan, owned: Int, day_count: Int) -> Bool {
  stock = owned + plan.bought
  days.size == day_count
    and (every day, counts in days { is_true_count(counts, plan, stock, day) })
    and (every day in 0..day_count { is_in_turn(plan, stock, day) })
}

// The counts add up to the stock held, and each is what the plan's dates say that it is.
spec fn is_true_count(counts: Counts, plan: ItemPlan, stock: Int, day: Int) -> Bool {
  counts.clean + counts.in_use + counts.dirty + counts.at_laundry == counts.held
    and counts.held == stock + counts.rented
    and counts.clean >= 0
    and counts.in_use >= 0
    and counts.dirty >= 0
    and counts.at_laundry >= 0
    and counts.rented == rented_on_beds(plan.fittings, day)
    and counts.in_use == own_on_beds(plan.fittings, day) + counts.rented
    and counts.at_laundry == away(plan.washes, day)
    and counts.clean == stock + back_by(plan.washes, day) - made_by(plan.fittings, day)
    and counts.dirty == stripped_by(plan.fittings, day) - sent_by(plan.washes, day)
}

spec fn own_on_beds(fittings: [Fitting], day: Int) -> Int {
  fittings.sum(stay => if stay.arrive <= day < stay.depart { stay.own } else { 0 })
}

spec fn rented_on_beds(fittings: [Fitting], day: Int) -> Int {
  fittings.sum(stay => if stay.arrive <= day < stay.depart { stay.rented } else { 0 })
}

spec fn away(washes: [Wash], day: Int) -> Int {
  washes.sum(wash => if wash.trip.sent <= day < wash.trip.back { wash.pieces } else { 0 })
}
