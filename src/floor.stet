// Works out a cost that no plan can beat, from a guess at what each piece is worth on each day.
//
// Say that every stay buys its pieces from the shelf at what they're worth clean, and sells them
// back dirty. The linen room can't make money by that, except on washes whose price is less than
// the worth that they add, and a trip only holds so many of those. So a plan costs at least what
// the stays would pay, less the worth of what's held and the most that the trips could gain.
//
// That's true of any guess (it's weak duality), so the search that makes the guess needs no proof.
// A poor one only gives a lower floor.
part proofs/floor

import ./cost
import ./plan { Fitting, ItemPlan, Wash }
import ./rules
import ./season { Item, Season, Start, Stay }
import ./timetable { Trip }

pub const units_per_cent = 1_000_000

// What a piece is worth on each morning, up to the one after the season closes, in units. It never
// rises, since a piece can always be kept. A dirty piece's worth leaves out its closing wash.
pub data Worth { clean: List<Size>, dirty: List<Size> } where never_rises(clean), never_rises(dirty)

fn never_rises(worth: [Size]) -> Bool {
  every day in 1..worth.size { worth[day] <= worth[day - 1] }
}

// The least that one piece for this stay can cost, whether it's rented or taken from the shelf.
fn stay_price(item: Item, worth: Worth, stay: Stay) -> Int {
  claim result == exact_stay_price(item, worth, stay.arrive, stay.depart)

  own = item.closing_price * units_per_cent
    + worth.clean[stay.arrive]
    - worth.dirty[stay.depart + 1]
  rent = cost.rent_price(item, stay.arrive, stay.depart) else return own
  min(own, rent * units_per_cent)
}

// The worth that this trip adds to a piece, beyond its price.
fn wash_gain(item: Item, worth: Worth, trip: Trip) -> Int {
  claim result == exact_wash_gain(item, worth, trip)

  price = item.wash_prices[trip.laundry] else return 0
  saved = (item.closing_price - price) * units_per_cent
  max(saved + worth.clean[trip.back] - worth.dirty[trip.sent], 0)
}

// What our pieces are worth where they start. Those that are dirty or in use still owe a wash.
fn start_worth(item: Item, worth: Worth) -> i128 {
  claim result == exact_start_worth(item, worth)

  start = item.start
  var away: i128 = 0, in_use: i128 = 0
  for load in start.away { away += i128(load.pieces) * worth.clean[load.back] }
  for stay in start.in_use { in_use += i128(stay.own) * worth.dirty[stay.depart + 1] }

  owed = i128(start.unwashed()) * item.closing_price * units_per_cent
  i128(start.clean) * worth.clean[0] + away + i128(start.dirty) * worth.dirty[0] + in_use - owed
}

// What all the stays would pay for an item, less the worth of the pieces that it starts with.
fn item_price(season: Season, index: Size, worth: Worth) -> i128 {
  require index < season.items.size
  claim result == exact_item_price(season, index, worth)

  item = season.items[index]
  var price: i128 = 0
  for stay in season.stays {
    price += i128(stay.needs[index]) * stay_price(item, worth, stay)
  }

  price - start_worth(item, worth)
}

// The most that a trip can gain: a full load at `toll` units a gram, and for each item, what a load
// of it alone would gain beyond that.
fn trip_gain(season: Season, worths: [Worth], trip: Trip, toll: Size) -> i128 {
  require worths.size == season.items.size, trip.laundry < season.laundries.size
  claim result == exact_trip_gain(season, worths, trip, toll)

  capacity = season.laundries[trip.laundry].daily_grams
  var gain = i128(toll) * capacity
  for index, item in season.items {
    beyond_toll = max(wash_gain(item, worths[index], trip) - toll * item.grams, 0)
    gain += i128(capacity / item.grams) * beyond_toll
  }

  gain
}

// Returns the floor in cents. There's a worth for each item, and a toll for each trip.
pub fn from_guess(season: Season, trips: [Trip], worths: [Worth], tolls: [Size]) -> Int {
  proved require timetable.is_whole(season, trips)
  require worths.size == season.items.size, tolls.size == trips.size
  require every index, worth in worths {
    worth.clean.size == season.day_count + 1
      and worth.dirty.size == season.day_count + 1
      and worth.clean[0] <= season.items[index].buy_price * units_per_cent
  }

  claim rules.is_floor(season, result)

  var prices: i128 = 0, gains: i128 = 0
  for index, worth in worths {
    invariant prices == range_list(0, index).sum(at => exact_item_price(season, at, worths[at]))

    prices += item_price(season, index, worth)
  }

  for index, trip in trips {
    invariant gains
      == range_list(0, index).sum(at => exact_trip_gain(season, worths, trips[at], tolls[at]))

    gains += trip_gain(season, worths, trip, tolls[index])
  }

  units = prices - gains
  prove every plans: List<ItemPlan> {
    if rules.is_workable(season, plans) {
      units <= rules.total_cost(season, plans) * units_per_cent
    }
  } by {
    no_plan_is_cheaper(season, plans, trips, worths, tolls)
  }

  // A plan costs a whole number of cents, so this rounds up.
  Int((units + units_per_cent - 1).floor_div(units_per_cent))
}
