// The rules in NOTES.md, as the claims state them. These are written from the notes, and call none
// of the program's code, so that a slip in the code can't change what it's judged by. Keep it so.
import ./plan { Fitting, ItemPlan, Wash }
import ./season { Item, Pieces, PriceCents, Season, Start, Stay, max_days }
import ./stocktake { Stocktake }
import ./timetable { Trip }

// Whether these plans, one for each item, can be carried out together.
pub spec fn is_workable(season: Season, plans: [ItemPlan]) -> Bool {
  plans.size == season.items.size
    and (every item, plan in plans { is_workable_alone(season, item, plan) })
    and keeps_capacity(season, plans)
    and keeps_minimums(season, plans)
}

// This has all the rules but the laundries' capacity and minimums, which the items share.
pub spec fn is_workable_alone(season: Season, item: Int, plan: ItemPlan) -> Bool {
  0 <= item < season.items.size
    and covers_bookings(season, item, plan.fittings)
    and (every wash in plan.washes { can_wash(season, item, wash.trip) })
    and every day in 0..season.day_count { is_in_turn(season.items[item].start, plan, day) }
}

// Rule 2: no piece goes on a bed again until it's back from washing, or in the van until the
// day after it came off a bed.
pub spec fn is_in_turn(start: Start, plan: ItemPlan, day: Int) -> Bool {
  made_by(plan.fittings, day) <= shelved_by(start, day) + plan.bought + back_by(plan.washes, day)
    and sent_by(plan.washes, day) <= soiled_by(start, day - 1) + stripped_by(plan.fittings, day - 1)
}

// Rule 9: the stock is our clean, dirty, away and in-use pieces.
pub spec fn stock(start: Start) -> Int {
  start.clean
    + start.dirty
    + start.away.sum(load => load.pieces)
    + start.in_use.sum(stay => stay.own)
}

// The pieces that were clean at the start, or were away and are back by this day.
pub spec fn shelved_by(start: Start, day: Int) -> Int {
  start.clean + start.away.sum(load => if load.back <= day { load.pieces } else { 0 })
}

// Our pieces that were dirty at the start, or were in use and are off the beds by this day.
pub spec fn soiled_by(start: Start, day: Int) -> Int {
  start.dirty + start.in_use.sum(stay => if stay.depart <= day { stay.own } else { 0 })
}

// How many times one of our own pieces has been put on a bed, up to and including this day.
pub spec fn made_by(fittings: [Fitting], day: Int) -> Int {
  fittings.sum(stay => if stay.arrive <= day { stay.own } else { 0 })
}

pub spec fn stripped_by(fittings: [Fitting], day: Int) -> Int {
  fittings.sum(stay => if stay.depart <= day { stay.own } else { 0 })
}

pub spec fn sent_by(washes: [Wash], day: Int) -> Int {
  washes.sum(wash => if wash.trip.sent <= day { wash.pieces } else { 0 })
}

pub spec fn back_by(washes: [Wash], day: Int) -> Int {
  washes.sum(wash => if wash.trip.back <= day { wash.pieces } else { 0 })
}

// Rule 3: each stay has just what its villa needs from arrival to departure, and only rents what's
// for rent.
pub spec fn covers_bookings(season: Season, item: Int, fittings: [Fitting]) -> Bool {
  0 <= item < season.items.size
    and fittings.size == season.stays.size
    and every at, stay in season.stays {
      fittings[at].arrive == stay.arrive
        and fittings[at].depart == stay.depart
        and fittings[at].own + fittings[at].rented == stay.needs[item]
        and (fittings[at].rented == 0 or season.items[item].weekly_rent is not none)
    }
}

// Rule 4: the van runs and the laundry is open on both days, and the laundry has its whole
// turnaround in open days after the drop-off.
pub spec fn can_be_made(season: Season, laundry: Int, sent: Int, back: Int) -> Bool {
  0 <= laundry < season.laundries.size
    and 0 <= sent < back < season.day_count
    and season.van_runs[sent]
    and season.van_runs[back]
    and season.laundries[laundry].is_open[sent]
    and season.laundries[laundry].is_open[back]
    and season.laundries[laundry].is_open[sent + 1..back + 1].count(open => open)
      >= season.laundries[laundry].turnaround
}

// A load comes back on the first day that it can.
pub spec fn is_timetabled(season: Season, trip: Trip) -> Bool {
  can_be_made(season, trip.laundry, trip.sent, trip.back)
    and every day in 0..trip.back { not can_be_made(season, trip.laundry, trip.sent, day) }
}

// The trip is on the timetable, and its laundry takes the item.
pub spec fn can_wash(season: Season, item: Int, trip: Trip) -> Bool {
  0 <= item < season.items.size
    and is_timetabled(season, trip)
    and season.items[item].wash_prices[trip.laundry] is not none
}

// Rule 4: no laundry is sent more in a day than it takes.
pub spec fn keeps_capacity(season: Season, plans: [ItemPlan]) -> Bool {
  every laundry in 0..season.laundries.size {
    every day in 0..season.day_count {
      grams_sent(season, plans, laundry, day) <= season.laundries[laundry].daily_grams
    }
  }
}

// Rule 4: on each day, a laundry is sent nothing, or at least its minimum.
pub spec fn keeps_minimums(season: Season, plans: [ItemPlan]) -> Bool {
  every laundry in 0..season.laundries.size {
    every day in 0..season.day_count {
      grams_sent(season, plans, laundry, day) == 0
        or grams_sent(season, plans, laundry, day) >= season.laundries[laundry].min_grams
    }
  }
}

// The weight of all the items that go to one laundry on one day.
pub spec fn grams_sent(season: Season, plans: [ItemPlan], laundry: Int, day: Int) -> Int {
  range_list(0, min(plans.size, season.items.size))
    .sum(item => season.items[item].grams * pieces_sent(plans[item].washes, laundry, day))
}

pub spec fn pieces_sent(washes: [Wash], laundry: Int, day: Int) -> Int {
  washes.sum(wash => if wash.trip.laundry == laundry and wash.trip.sent == day {
    wash.pieces
  } else {
    0
  })
}

// Rule 6: no plan for the season costs fewer cents than this.
pub spec fn is_floor(season: Season, cents: Int) -> Bool {
  every plans: List<ItemPlan> {
    if is_workable(season, plans) { cents <= total_cost(season, plans) }
  }
}

// Rule 6: what the plans cost, in cents.
pub spec fn total_cost(season: Season, plans: [ItemPlan]) -> Int {
  range_list(0, min(plans.size, season.items.size))
    .sum(item => item_cost(season.items[item], plans[item]))
}

pub spec fn item_cost(item: Item, plan: ItemPlan) -> Int {
  purchase_cost(item, plan)
    + washing_cost(item, plan)
    + rental_cost(item, plan)
    + closing_cost(item, plan)
}

pub spec fn purchase_cost(item: Item, plan: ItemPlan) -> Int { item.buy_price * plan.bought }

pub spec fn washing_cost(item: Item, plan: ItemPlan) -> Int {
  plan.washes.sum(wash => wash.pieces * wash_price(item, wash.trip.laundry))
}

pub spec fn rental_cost(item: Item, plan: ItemPlan) -> Int {
  plan.fittings.sum(stay => stay.rented * rent(item, stay.arrive, stay.depart))
}

// Each of our own pieces that was dirty or has been on a bed, and isn't sent to wash, is charged
// the closing price.
pub spec fn closing_cost(item: Item, plan: ItemPlan) -> Int {
  soiled = unwashed(item.start) + plan.fittings.sum(stay => stay.own)
  item.closing_price * (soiled - plan.washes.sum(wash => wash.pieces))
}

// Our pieces that are dirty or in use at the start. A load that's away is already paid for.
pub spec fn unwashed(start: Start) -> Int { start.dirty + start.in_use.sum(stay => stay.own) }

// No workable plan pays a price that isn't given, so the zeros here and in `rent` never count.
pub spec fn wash_price(item: Item, laundry: Int) -> Int {
  if 0 <= laundry < item.wash_prices.size { item.wash_prices[laundry] else 0 } else { 0 }
}

// The first night begins a week, and so does every seventh after it.
pub spec fn rent(item: Item, arrive: Int, depart: Int) -> Int {
  (item.weekly_rent else 0) * (1 + (depart - arrive - 1) / 7)
}

// The van can take the laundry a load and fetch it within the season.
pub spec fn is_reachable(season: Season, laundry: Int) -> Bool {
  any sent in 0..season.day_count {
    any back in 0..season.day_count { can_be_made(season, laundry, sent, back) }
  }
}

// The laundry has a price for the item, has room for a piece, and can be reached.
pub spec fn can_take(season: Season, laundry: Int, grams: Int, price: PriceCents?) -> Bool {
  0 <= laundry < season.laundries.size
    and price is not none
    and season.laundries[laundry].daily_grams >= grams
    and is_reachable(season, laundry)
}

// The laundry can take the item, and its minimum isn't above its full changeover, unless that of
// every laundry which can take it is.
pub spec fn may_set_price(season: Season, laundry: Int, grams: Int, prices: [PriceCents?]) -> Bool {
  0 <= laundry < prices.size
    and can_take(season, laundry, grams, prices[laundry])
    and (not season.laundries[laundry].min_exceeds_changeover or every at in 0..prices.size {
      if can_take(season, at, grams, prices[at]) { season.laundries[at].min_exceeds_changeover }
    })
}

// A laundry that may set the item's price charges these cents, and no such laundry charges less.
pub spec fn is_closing_price(
  cents: Int,
  season: Season,
  grams: Int,
  prices: [PriceCents?],
) -> Bool {
  prices.size == season.laundries.size
    and (any at in 0..prices.size {
      may_set_price(season, at, grams, prices) and (prices[at] else 0) == cents
    })
    and every at in 0..prices.size {
      if may_set_price(season, at, grams, prices) { cents <= (prices[at] else 0) }
    }
}

// Rule 9: the start has just the item's pieces that were counted, and each comes to hand on the day
// that the stocktake or the bookings give. Only the start's days count from the stocktake.
pub spec fn is_as_counted(start: Start, counted: Stocktake, stays: [Stay], item: Int) -> Bool {
  start.clean == entry(counted.clean, item)
    and start.dirty == entry(counted.dirty, item)
    and stock(start)
      == start.clean
        + start.dirty
        + counted.away.sum(load => entry(load.pieces, item))
        + stays.sum(stay => own_in_use(counted, stay, item))
    and every day in 0..max_days {
      shelved_by(start, day)
          == start.clean + counted.away.sum(load => if load.back <= counted.day + day {
            entry(load.pieces, item)
          } else {
            0
          })
        and soiled_by(start, day)
          == start.dirty + stays.sum(stay => if stay.depart <= counted.day + day {
            own_in_use(counted, stay, item)
          } else {
            0
          })
    }
}

// A stay that's under way has what its villa needs, and those pieces are ours unless they're
// rented.
pub spec fn own_in_use(counted: Stocktake, stay: Stay, item: Int) -> Int {
  if stay.arrive >= counted.day or stay.depart < counted.day { return 0 }
  rented = if counted.rented.get(stay.villa) is some(pieces) { entry(pieces, item) } else { 0 }
  entry(stay.needs, item) - rented
}

// Every list of pieces has an entry for each item, so the zero never counts.
pub spec fn entry(pieces: [Pieces], item: Int) -> Int {
  if 0 <= item < pieces.size { pieces[item] } else { 0 }
}

// What the villas that are occupied on this night need.
pub spec fn needed_on(stays: [Stay], item: Int, day: Int) -> Int {
  stays.sum(stay => if stay.arrive <= day < stay.depart { entry(stay.needs, item) } else { 0 })
}

// What's still on the beds on this night, of the pieces that were in use at the start.
pub spec fn still_in_use(start: Start, day: Int) -> Int {
  start.in_use.sum(stay => if day < stay.depart { stay.own + stay.rented } else { 0 })
}

// From the day `first`, the two seasons have the same calendars, laundries and prices.
pub spec fn has_same_terms(rest: Season, whole: Season, first: Int) -> Bool {
  0 <= first
    and rest.day_count == whole.day_count - first
    and rest.bag_grams == whole.bag_grams
    and rest.van_runs == whole.van_runs[first..]
    and rest.laundries.size == whole.laundries.size
    and (every at, laundry in rest.laundries {
      laundry.turnaround == whole.laundries[at].turnaround
        and laundry.daily_grams == whole.laundries[at].daily_grams
        and laundry.min_grams == whole.laundries[at].min_grams
        and laundry.is_open == whole.laundries[at].is_open[first..]
    })
    and rest.items.size == whole.items.size
    and every at, item in rest.items {
      item.grams == whole.items[at].grams
        and item.buy_price == whole.items[at].buy_price
        and item.weekly_rent == whole.items[at].weekly_rent
        and item.wash_prices == whole.items[at].wash_prices
        and item.closing_price == whole.items[at].closing_price
    }
}

// The rest of the season has each stay that arrives on the day `first` or later, and no other.
pub spec fn has_later_stays(rest: Season, whole: Season, first: Int) -> Bool {
  later = whole.stays.filter(stay => stay.arrive >= first)
  rest.stays.size == later.size and every at, stay in rest.stays {
    first + stay.arrive == later[at].arrive
      and first + stay.depart == later[at].depart
      and stay.needs == later[at].needs
  }
}
