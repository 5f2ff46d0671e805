// Why no plan costs less than the floor. The last lemma is the one that `from_guess` uses.
part of floor

spec fn on_day(worth: [Size], day: Int) -> Int {
  if 0 <= day < worth.size { worth[day] } else { 0 }
}

// What one of our own pieces costs a stay with these dates.
spec fn own_price(item: Item, worth: Worth, arrive: Int, depart: Int) -> Int {
  item.closing_price * units_per_cent
    + on_day(worth.clean, arrive)
    - on_day(worth.dirty, depart + 1)
}

spec fn exact_stay_price(item: Item, worth: Worth, arrive: Int, depart: Int) -> Int {
  own = own_price(item, worth, arrive, depart)
  if item.weekly_rent is none { return own }
  min(own, rules.rent(item, arrive, depart) * units_per_cent)
}

spec fn exact_wash_gain(item: Item, worth: Worth, trip: Trip) -> Int {
  claim result >= 0

  if trip.laundry >= item.wash_prices.size or item.wash_prices[trip.laundry] is none { return 0 }
  saved = item.closing_price - rules.wash_price(item, trip.laundry)
  max(saved * units_per_cent + on_day(worth.clean, trip.back) - on_day(worth.dirty, trip.sent), 0)
}

// The worth of the pieces that start on the shelf or on their way to it.
spec fn shelf_worth(start: Start, worth: Worth) -> Int {
  start.clean * on_day(worth.clean, 0)
    + start.away.sum(load => load.pieces * on_day(worth.clean, load.back))
}

// The same for the dirty pile.
spec fn pile_worth(start: Start, worth: Worth) -> Int {
  start.dirty * on_day(worth.dirty, 0)
    + start.in_use.sum(stay => stay.own * on_day(worth.dirty, stay.depart + 1))
}

spec fn exact_start_worth(item: Item, worth: Worth) -> Int {
  shelf_worth(item.start, worth)
    + pile_worth(item.start, worth)
    - rules.unwashed(item.start) * item.closing_price * units_per_cent
}

spec fn exact_item_price(season: Season, index: Int, worth: Worth) -> Int {
  if not (0 <= index < season.items.size) { return 0 }
  item = season.items[index]
  season.stays.sum(
    stay => stay.needs[index] * exact_stay_price(item, worth, stay.arrive, stay.depart)
  ) - exact_start_worth(item, worth)
}

spec fn beyond_toll(gain: Int, grams: Int, capacity: Int, toll: Int) -> Int {
  if grams <= 0 { 0 } else { (capacity / grams) * max(gain - toll * grams, 0) }
}

spec fn exact_trip_gain(season: Season, worths: [Worth], trip: Trip, toll: Int) -> Int {
  if worths.size != season.items.size or trip.laundry >= season.laundries.size { return 0 }
  capacity = season.laundries[trip.laundry].daily_grams
  toll * capacity + range_list(0, worths.size).sum(
    at => beyond_toll(
      exact_wash_gain(season.items[at], worths[at], trip),
      season.items[at].grams,
      capacity,
      toll,
    )
  )
}

// Some pieces that are put on a shelf or a pile, or taken from it.
spec data Move { day: Int, pieces: Int }

spec fn pieces_by(moves: [Move], day: Int) -> Int {
  moves.sum(move => if move.day <= day { move.pieces } else { 0 })
}

spec fn worth_by(moves: [Move], worth: [Size], day: Int) -> Int {
  moves.sum(move => if move.day <= day { move.pieces * on_day(worth, move.day) } else { 0 })
}

proof fn worth_of_one_day(moves: [Move], worth: [Size], day: Int) {
  claim worth_by(moves, worth, day) - worth_by(moves, worth, day - 1)
    == on_day(worth, day) * (pieces_by(moves, day) - pieces_by(moves, day - 1))

  if moves.size > 0 { worth_of_one_day(moves[..moves.size - 1], worth, day) }
}

// Worth never rises, so what has gone into a store, less what has come out, covers what's left.
proof fn store_never_gains(start: Int, added: [Move], taken: [Move], worth: [Size], day: Int) {
  require start >= 0, 0 <= day < worth.size
  require every at in 1..worth.size { worth[at] <= worth[at - 1] }
  require every move in added { move.day >= 0 }, every move in taken { move.day >= 0 }
  require every past in 0..=day { pieces_by(taken, past) <= start + pieces_by(added, past) }
  claim start * worth[0] + worth_by(added, worth, day) - worth_by(taken, worth, day)
    >= worth[day] * (start + pieces_by(added, day) - pieces_by(taken, day))
  decreases day

  worth_of_one_day(added, worth, day)
  worth_of_one_day(taken, worth, day)
  if day > 0 {
    store_never_gains(start, added, taken, worth, day - 1)
    left = start + pieces_by(added, day - 1) - pieces_by(taken, day - 1)
    prove worth[day - 1] * left >= worth[day] * left
  } else {
    prove pieces_by(added, -1) == 0 and pieces_by(taken, -1) == 0
  }
}

spec fn fits(season: Season, index: Int, worth: Worth) -> Bool {
  0 <= index < season.items.size
    and worth.clean.size == season.day_count + 1
    and worth.dirty.size == season.day_count + 1
    and worth.clean[0] <= season.items[index].buy_price * units_per_cent
}

proof fn shelf_never_gains(season: Season, index: Int, plan: ItemPlan, worth: Worth) {
  require rules.is_workable_alone(season, index, plan), fits(season, index, worth)
  claim plan.fittings.sum(stay => stay.own * on_day(worth.clean, stay.arrive))
    <= shelf_worth(season.items[index].start, worth)
      + plan.bought * on_day(worth.clean, 0)
      + plan.washes.sum(wash => wash.pieces * on_day(worth.clean, wash.trip.back))

  start = season.items[index].start
  added = start.away.map(load => Move { day: load.back, pieces: load.pieces })
    + plan.washes.map(wash => Move { day: wash.trip.back, pieces: wash.pieces })
  taken = plan.fittings.map(stay => Move { day: stay.arrive, pieces: stay.own })
  last = season.day_count - 1
  store_never_gains(start.clean + plan.bought, added, taken, worth.clean, last)
  prove every stay in plan.fittings { stay.arrive <= last }
  prove worth_by(taken, worth.clean, last)
    == plan.fittings.sum(stay => stay.own * on_day(worth.clean, stay.arrive))
}

proof fn pile_never_gains(season: Season, index: Int, plan: ItemPlan, worth: Worth) {
  require rules.is_workable_alone(season, index, plan), fits(season, index, worth)
  claim plan.washes.sum(wash => wash.pieces * on_day(worth.dirty, wash.trip.sent))
    <= pile_worth(season.items[index].start, worth)
      + plan.fittings.sum(stay => stay.own * on_day(worth.dirty, stay.depart + 1))

  start = season.items[index].start
  added = start.in_use.map(stay => Move { day: stay.depart + 1, pieces: stay.own })
    + plan.fittings.map(stay => Move { day: stay.depart + 1, pieces: stay.own })
  taken = plan.washes.map(wash => Move { day: wash.trip.sent, pieces: wash.pieces })
  last = season.day_count - 1

  store_never_gains(start.dirty, added, taken, worth.dirty, last)
  prove worth_by(taken, worth.dirty, last)
    == plan.washes.sum(wash => wash.pieces * on_day(worth.dirty, wash.trip.sent))
}

// Each stay pays at least its price, however its need is split between our pieces and rented ones.
proof fn stays_pay(season: Season, index: Int, plan: ItemPlan, worth: Worth) {
  require rules.covers_bookings(season, index, plan.fittings)
  claim exact_item_price(season, index, worth) + exact_start_worth(season.items[index], worth)
    <= rules.rental_cost(season.items[index], plan) * units_per_cent
      + plan.fittings.sum(stay => stay.own) * season.items[index].closing_price * units_per_cent
      + plan.fittings.sum(stay => stay.own * on_day(worth.clean, stay.arrive))
      - plan.fittings.sum(stay => stay.own * on_day(worth.dirty, stay.depart + 1))

  item = season.items[index]
  closing = item.closing_price * units_per_cent
  prove season.stays.sum(
    stay => stay.needs[index] * exact_stay_price(item, worth, stay.arrive, stay.depart)
  )
    == plan.fittings.sum(
      stay => (stay.own + stay.rented) * exact_stay_price(item, worth, stay.arrive, stay.depart)
    )
  sum_le(
    plan.fittings,
    stay => (stay.own + stay.rented) * exact_stay_price(item, worth, stay.arrive, stay.depart),
    stay => stay.rented * rules.rent(item, stay.arrive, stay.depart) * units_per_cent
      + closing * stay.own
      + stay.own * on_day(worth.clean, stay.arrive)
      - stay.own * on_day(worth.dirty, stay.depart + 1),
  )
}

// No wash adds more worth than its price and its gain.
proof fn washes_pay(season: Season, index: Int, plan: ItemPlan, worth: Worth) {
  require 0 <= index < season.items.size
  require every wash in plan.washes { rules.can_wash(season, index, wash.trip) }
  claim plan.washes.sum(wash => wash.pieces) * season.items[index].closing_price * units_per_cent
      + plan.washes.sum(wash => wash.pieces * on_day(worth.clean, wash.trip.back))
      - plan.washes.sum(wash => wash.pieces * on_day(worth.dirty, wash.trip.sent))
    <= rules.washing_cost(season.items[index], plan) * units_per_cent + plan.washes.sum(
      wash => wash.pieces * exact_wash_gain(season.items[index], worth, wash.trip)
    )

  item = season.items[index]
  closing = item.closing_price * units_per_cent
  sum_le(
    plan.washes,
    wash => closing * wash.pieces
      + wash.pieces * on_day(worth.clean, wash.trip.back)
      - wash.pieces * on_day(worth.dirty, wash.trip.sent),
    wash => wash.pieces * rules.wash_price(item, wash.trip.laundry) * units_per_cent
      + wash.pieces * exact_wash_gain(item, worth, wash.trip),
  )
}

// What these washes gain on one trip.
spec fn gained(item: Item, worth: Worth, washes: [Wash], trip: Trip) -> Int {
  exact_wash_gain(item, worth, trip) * rules.pieces_sent(washes, trip.laundry, trip.sent)
}

// Every wash is on one of the trips, so adding up by trips misses no gain.
proof fn gains_by_trip(item: Item, worth: Worth, washes: [Wash], trips: [Trip]) {
  require every wash in washes { trips.has(wash.trip) }
  claim washes.sum(wash => wash.pieces * exact_wash_gain(item, worth, wash.trip))
    <= trips.sum(trip => gained(item, worth, washes, trip))

  if washes.last() is some(last) {
    before = washes[..washes.size - 1]
    gains_by_trip(item, worth, before, trips)
    prove every trip in trips {
      gained(item, worth, washes, trip)
        == gained(item, worth, before, trip) + gained(item, worth, [last], trip)
    }

    // No other trip takes away from what the last wash gains on its own.
    prove every trip in trips { gained(item, worth, [last], trip) >= 0 }
    prove gained(item, worth, [last], last.trip)
      == last.pieces * exact_wash_gain(item, worth, last.trip)
  }
}

proof fn item_pays(season: Season, index: Int, plan: ItemPlan, worth: Worth, trips: [Trip]) {
  require rules.is_workable_alone(season, index, plan), fits(season, index, worth)
  require timetable.is_whole(season, trips)
  claim exact_item_price(season, index, worth)
    <= rules.item_cost(season.items[index], plan) * units_per_cent
      + trips.sum(trip => gained(season.items[index], worth, plan.washes, trip))

  shelf_never_gains(season, index, plan, worth)
  pile_never_gains(season, index, plan, worth)
  stays_pay(season, index, plan, worth)
  washes_pay(season, index, plan, worth)
  gains_by_trip(season.items[index], worth, plan.washes, trips)

  // Buying adds no more worth than it costs.
  prove plan.bought * on_day(worth.clean, 0)
    <= plan.bought * season.items[index].buy_price * units_per_cent
}

// One item's part of a load gains at most its toll, and what a full load of it would gain beyond
// that.
proof fn item_gain_is_limited(gain: Int, pieces: Int, grams: Int, capacity: Int, toll: Int) {
  require grams > 0, 0 <= pieces, grams * pieces <= capacity
  claim gain * pieces <= toll * (grams * pieces) + beyond_toll(gain, grams, capacity, toll)

  // Only whole pieces are sent.
  prove pieces <= capacity / grams

  // None of them gains more than the others.
  prove pieces * max(gain - toll * grams, 0) <= (capacity / grams) * max(gain - toll * grams, 0)
}

// The items' pieces fit the laundry's capacity together, which limits what they gain on a trip.
proof fn trip_is_limited(
  season: Season,
  plans: [ItemPlan],
  worths: [Worth],
  trip: Trip,
  toll: Int,
) {
  require plans.size == season.items.size, worths.size == season.items.size, toll >= 0
  require trip.laundry < season.laundries.size
  require rules.grams_sent(season, plans, trip.laundry, trip.sent)
    <= season.laundries[trip.laundry].daily_grams
  claim range_list(0, plans.size)
      .sum(at => gained(season.items[at], worths[at], plans[at].washes, trip))
    <= exact_trip_gain(season, worths, trip, toll)

  capacity = season.laundries[trip.laundry].daily_grams
  items = range_list(0, plans.size)

  prove every at in items {
    season.items[at].grams * rules.pieces_sent(plans[at].washes, trip.laundry, trip.sent)
      <= capacity
  }

  prove every at in items {
    gained(season.items[at], worths[at], plans[at].washes, trip)
      <= toll * (
        season.items[at].grams * rules.pieces_sent(plans[at].washes, trip.laundry, trip.sent)
      )
        + beyond_toll(
          exact_wash_gain(season.items[at], worths[at], trip),
          season.items[at].grams,
          capacity,
          toll,
        )
  } by {
    // Without this, the search is a long one.
    item_gain_is_limited(
      exact_wash_gain(season.items[at], worths[at], trip),
      rules.pieces_sent(plans[at].washes, trip.laundry, trip.sent),
      season.items[at].grams,
      capacity,
      toll,
    )
  }

  sum_scaled(
    items,
    toll,
    at => season.items[at].grams * rules.pieces_sent(plans[at].washes, trip.laundry, trip.sent),
    at => toll
      * (season.items[at].grams * rules.pieces_sent(plans[at].washes, trip.laundry, trip.sent)),
  )
  prove toll * rules.grams_sent(season, plans, trip.laundry, trip.sent) <= toll * capacity
}

// What the item at `at` gains on the trip at `run`.
spec fn gain_table(
  season: Season,
  plans: [ItemPlan],
  worths: [Worth],
  trips: [Trip],
  at: Int,
  run: Int,
) -> Int {
  if not (0 <= at < season.items.size
      and at < plans.size
      and at < worths.size
      and 0 <= run < trips.size) {
    return 0
  }

  gained(season.items[at], worths[at], plans[at].washes, trips[run])
}

proof fn no_plan_is_cheaper(
  season: Season,
  plans: [ItemPlan],
  trips: [Trip],
  worths: [Worth],
  tolls: [Size],
) {
  require rules.is_workable(season, plans), timetable.is_whole(season, trips)
  require worths.size == season.items.size, tolls.size == trips.size
  require every index, worth in worths { fits(season, index, worth) }
  claim range_list(0, worths.size).sum(at => exact_item_price(season, at, worths[at]))
      - range_list(0, trips.size).sum(at => exact_trip_gain(season, worths, trips[at], tolls[at]))
    <= rules.total_cost(season, plans) * units_per_cent

  items = range_list(0, plans.size)
  runs = range_list(0, trips.size)
  prove every at in items {
    exact_item_price(season, at, worths[at])
      <= rules.item_cost(season.items[at], plans[at]) * units_per_cent
        + runs.sum(run => gain_table(season, plans, worths, trips, at, run))
  } by {
    item_pays(season, at, plans[at], worths[at], trips)
  }

  prove every run in runs {
    items.sum(at => gain_table(season, plans, worths, trips, at, run))
      <= exact_trip_gain(season, worths, trips[run], tolls[run])
  } by {
    trip_is_limited(season, plans, worths, trips[run], tolls[run])
    prove items.sum(at => gain_table(season, plans, worths, trips, at, run))
      == items.sum(at => gained(season.items[at], worths[at], plans[at].washes, trips[run]))
  }

  sum_by_rows_or_columns(
    items,
    runs,
    (at, run) => gain_table(season, plans, worths, trips, at, run),
    at => runs.sum(run => gain_table(season, plans, worths, trips, at, run)),
    run => items.sum(at => gain_table(season, plans, worths, trips, at, run)),
  )
  prove items.sum(at => exact_item_price(season, at, worths[at]))
    <= rules.total_cost(season, plans) * units_per_cent
      + items.sum(at => runs.sum(run => gain_table(season, plans, worths, trips, at, run)))

  // Added up by trips, those same gains are within what the trips can hold.
  prove runs.sum(run => items.sum(at => gain_table(season, plans, worths, trips, at, run)))
    <= runs.sum(run => exact_trip_gain(season, worths, trips[run], tolls[run]))
}
