// Follows one item from shelf to bed to wash, a day at a time. The van comes in the morning, and
// the beds are changed after it has gone.
import ./plan { ItemPlan }
import ./rules { back_by, is_in_turn, made_by, sent_by, shelved_by, soiled_by, stripped_by }
import ./season { Day, DayCount, Start }

// Where the pieces are at the end of a day. Rented ones are part of both `in_use` and `held`.
pub data Counts { clean: Int, in_use: Int, dirty: Int, at_laundry: Int, rented: Int, held: Int }

// A plan that uses pieces which aren't there.
pub type Shortage = of_clean(Day) | of_dirty(Day)

// The pieces that move on one day.
data Moves { sent: Int, back: Int, own_on: Int, own_off: Int, rented_on: Int, rented_off: Int }

fn moves(start: Start, plan: ItemPlan, day: Day) -> Moves {
  claim result.sent == sent_by(plan.washes, day) - sent_by(plan.washes, day - 1)
  claim result.back == washed_by(start, plan, day) - washed_by(start, plan, day - 1)
  claim result.own_on == made_by(plan.fittings, day) - made_by(plan.fittings, day - 1)
  claim result.own_off == dirtied_by(start, plan, day) - dirtied_by(start, plan, day - 1)
  claim result.sent - result.back == away(start, plan, day) - away(start, plan, day - 1)
  claim result.own_on - result.own_off
    == own_on_beds(start, plan, day) - own_on_beds(start, plan, day - 1)
  claim result.rented_on - result.rented_off
    == rented_on_beds(start, plan, day) - rented_on_beds(start, plan, day - 1)

  Moves {
    sent: plan.washes.sum(wash => if wash.trip.sent == day { wash.pieces } else { 0 }),
    back: plan.washes.sum(wash => if wash.trip.back == day { wash.pieces } else { 0 })
      + start.away.sum(load => if load.back == day { load.pieces } else { 0 }),
    own_on: plan.fittings.sum(stay => if stay.arrive == day { stay.own } else { 0 }),
    own_off: plan.fittings.sum(stay => if stay.depart == day { stay.own } else { 0 })
      + start.in_use.sum(stay => if stay.depart == day { stay.own } else { 0 }),
    rented_on: plan.fittings.sum(stay => if stay.arrive == day { stay.rented } else { 0 }),
    rented_off: plan.fittings.sum(stay => if stay.depart == day { stay.rented } else { 0 })
      + start.in_use.sum(stay => if stay.depart == day { stay.rented } else { 0 }),
  }
}

// Returns the counts on the first morning, with what the plan buys on the shelf.
pub fn first_counts(start: Start, plan: ItemPlan) -> Counts {
  claim is_true_count(result, start, plan, -1)

  rented = start.in_use.sum(stay => stay.rented)
  Counts {
    clean: start.clean + plan.bought,
    in_use: start.in_use.sum(stay => stay.own) + rented,
    dirty: start.dirty,
    at_laundry: start.away.sum(load => load.pieces),
    rented,
    held: start.stock() + plan.bought + rented,
  }
}

// Returns the counts for each day, or fails on the first day that the plan can't be carried out.
pub fn follow(start: Start, plan: ItemPlan, day_count: DayCount) -> List<Counts> {
  claim if succeeds { is_true_record(result, start, plan, day_count) }
  claim succeeds == every day in 0..day_count { is_in_turn(start, plan, day) }

  var days = List<Counts>(), now = first_counts(start, plan)
  for day in 0..day_count {
    invariant days.size == day and is_true_count(now, start, plan, day - 1)
    invariant every past, counts in days { is_true_count(counts, start, plan, past) }
    invariant every past in 0..day { is_in_turn(start, plan, past) }

    moved = moves(start, plan, day)
    if moved.sent > now.dirty { fail Shortage.of_dirty(day) }
    if moved.own_on > now.clean + moved.back { fail Shortage.of_clean(day) }

    more_rented = moved.rented_on - moved.rented_off
    now = Counts {
      clean: now.clean + moved.back - moved.own_on,
      in_use: now.in_use + moved.own_on - moved.own_off + more_rented,
      dirty: now.dirty - moved.sent + moved.own_off,
      at_laundry: now.at_laundry + moved.sent - moved.back,
      rented: now.rented + more_rented,
      held: now.held + more_rented,
    }

    days.push(now)
  }

  days
}

pub spec fn is_true_record(days: [Counts], start: Start, plan: ItemPlan, day_count: Int) -> Bool {
  days.size == day_count
    and (every day, counts in days { is_true_count(counts, start, plan, day) })
    and (every day in 0..day_count { is_in_turn(start, plan, day) })
}

// The counts add up to the stock held, and each is what the start and the plan's dates say it is.
spec fn is_true_count(counts: Counts, start: Start, plan: ItemPlan, day: Int) -> Bool {
  counts.clean + counts.in_use + counts.dirty + counts.at_laundry == counts.held
    and counts.held == rules.stock(start) + plan.bought + counts.rented
    and counts.clean >= 0
    and counts.in_use >= 0
    and counts.dirty >= 0
    and counts.at_laundry >= 0
    and counts.rented == rented_on_beds(start, plan, day)
    and counts.in_use == own_on_beds(start, plan, day) + counts.rented
    and counts.at_laundry == away(start, plan, day)
    and counts.clean == plan.bought + washed_by(start, plan, day) - made_by(plan.fittings, day)
    and counts.dirty == dirtied_by(start, plan, day) - sent_by(plan.washes, day)
}

spec fn washed_by(start: Start, plan: ItemPlan, day: Int) -> Int {
  shelved_by(start, day) + back_by(plan.washes, day)
}

spec fn dirtied_by(start: Start, plan: ItemPlan, day: Int) -> Int {
  soiled_by(start, day) + stripped_by(plan.fittings, day)
}

spec fn own_on_beds(start: Start, plan: ItemPlan, day: Int) -> Int {
  plan.fittings.sum(stay => if stay.arrive <= day < stay.depart { stay.own } else { 0 })
    + start.in_use.sum(stay => if day < stay.depart { stay.own } else { 0 })
}

spec fn rented_on_beds(start: Start, plan: ItemPlan, day: Int) -> Int {
  plan.fittings.sum(stay => if stay.arrive <= day < stay.depart { stay.rented } else { 0 })
    + start.in_use.sum(stay => if day < stay.depart { stay.rented } else { 0 })
}

spec fn away(start: Start, plan: ItemPlan, day: Int) -> Int {
  plan.washes.sum(wash => if wash.trip.sent <= day < wash.trip.back { wash.pieces } else { 0 })
    + start.away.sum(load => if day < load.back { load.pieces } else { 0 })
}
