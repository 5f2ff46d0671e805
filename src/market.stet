// Finds out which items should get a laundry's scarce capacity, by putting a price on it.
//
// In each round, every item is planned as if it had the laundries to itself, but paid a toll by
// weight on each trip. Tolls then rise on the trips that were overloaded, and fall on the others
// (this is Lagrangian relaxation). The items' average grams approach the best way to share each
// trip, and each round also gives a cost that no plan can beat.
//
// The factors that set the steps and the averages were found by trial. They affect how cheap the
// plan is and how high the floor is, but not whether either is valid.
import parallel
import ./circuit { ticks_per_cent, units_per_tick }
import ./cost
import ./floor { units_per_cent }
import ./rules
import ./season { Item, Season }
import ./timetable { Trip }

pub type Market {
  tolls: List<Toll>,  // There's one for each trip.
  usual_rate: F64,    // What a kilogram of clean linen costs without tolls, in ticks.
  latest: Round,
  rounds: Int = 1,
  average_grams: List<List<F64>>,
  highest_floor: i128,
  best_rates: List<Size>,  // The tolls of the round that gave `highest_floor`.
}

// `rate` is in ticks for each kilogram. The others are running averages of the trip's overload in
// grams, and of its square.
data Toll { rate: F64 = 0.0, mean: F64 = 0.0, mean_square: F64 = 0.0 }

// `item_grams` has each item's grams on each trip, and `floor` is in thousandths of a tick.
data Round { item_grams: List<List<Int>>, floor: i128 }

// At this toll, no item is worth washing, even at one gram and the highest prices.
const max_rate = 2.0e12

// The ticks that each trip charges for one piece of an item.
fn tolls_for(item: Item, rates: [Size]) -> List<Int> { rates.map(rate => rate * item.grams / 1000) }

// A plan within the capacities would pay at most the tolls on full loads. So the least that the
// items can pay in costs and tolls, less those, is no more than that plan's cost.
fn play_round(season: Season, trips: [Trip], tolls: [Size]) -> Round {
  capacities = timetable.capacities(season, trips)
  answers = parallel.filled_by(season.items.size, index => {
    item = season.items[index]
    piece_tolls = tolls_for(item, tolls)
    plan = circuit.cheapest_with_tolls(season, index, trips, capacities, piece_tolls)
    by_trip = plan.grams_by_trip(trips, item.grams)
    var ticks = i128(cost.of_item(item, plan).total()) * ticks_per_cent
    for at, grams in by_trip { ticks += i128(piece_tolls[at]) * (grams / item.grams) }
    (by_trip, ticks)
  })

  var units: i128 = 0
  for (_, ticks) in answers { units += ticks * units_per_tick }
  for at, toll in tolls { units -= i128(toll) * capacities[at] }
  Round { item_grams: answers.map(answer => answer.0), floor: units }
}

// The weight of all that the stays need, and of what's still to be washed at the start.
fn grams_handled(season: Season) -> Int {
  var grams = season.items.sum(item => item.start.unwashed() * item.grams)
  for stay in season.stays {
    for item, pieces in stay.needs { grams += pieces * season.items[item].grams }
  }

  grams
}

// Plays the first round, which has no tolls.
pub fn Market.open(season: Season, trips: [Trip]) -> Market {
  no_tolls = List<Size>.filled(trips.size, 0)
  first = play_round(season, trips, no_tolls)
  Market {
    tolls: List.filled(trips.size, Toll {}),
    // It's at least a cent, or the tolls would never start to move where washing is free.
    usual_rate: max(F64(first.floor) / F64(max(grams_handled(season), 1)), F64(ticks_per_cent)),
    average_grams: first.item_grams.map(by_trip => by_trip.map(grams => F64(grams))),
    highest_floor: first.floor,
    best_rates: no_tolls,
    latest: first,
  }
}

// The highest floor of any round, in cents. It trusts the flows, so it only tells the search when
// to stop.
pub fn Market.estimated_floor(self) -> Int {
  Int((@highest_floor + units_per_cent - 1) / units_per_cent)
}

// Works that round's floor out again, in a way that's proved.
pub fn Market.proved_floor(self, season: Season, trips: [Trip]) -> Int {
  proved require timetable.is_whole(season, trips)
  claim rules.is_floor(season, result)

  capacities = timetable.capacities(season, trips)
  worths = parallel.filled_by(season.items.size, index => {
    circuit.worth(season, index, trips, capacities, tolls_for(season.items[index], @best_rates))
  })

  floor.from_guess(season, trips, worths, @best_rates)
}

// A toll moves fastest while its trip's overload keeps the same sign, and slows as the rounds go
// by. Each has a step of its own, since one step for all stalls on a long season.
fn Toll.adjust(edit self, overload: F64, usual_rate: F64, rounds: Int) {
  @mean += 0.1 * (overload - @mean)
  @mean_square += max(0.1, 1.0 / F64(rounds)) * (overload * overload - @mean_square)
  trend = @mean / (@mean_square.sqrt() + 1.0)
  step = (@rate + 2.0 * usual_rate) * 0.6 * F64(0.975).powi(rounds)
  @rate = (@rate + step * trend).clamp(0.0, max_rate)
}

// Plays one more round.
pub fn Market.trade(edit self, season: Season, trips: [Trip]) {
  for at, capacity in timetable.capacities(season, trips) {
    overload = @latest.item_grams.sum(by_trip => by_trip[at]) - capacity
    @tolls[at].adjust(F64(overload), @usual_rate, @rounds)
  }

  rates: List<Size> =
    @tolls.map(toll => toll.rate.to_int() else panic("a toll is at most max_rate"))
  @latest = play_round(season, trips, rates)
  @rounds += 1
  if @latest.floor > @highest_floor {
    @highest_floor = @latest.floor
    @best_rates = rates
  }

  weight = 3.0 / F64(@rounds + 2)  // Later rounds count for more.
  for item, by_trip in @latest.item_grams {
    edit average = @average_grams[item]
    for at, grams in by_trip { average[at] += weight * (F64(grams) - average[at]) }
  }
}

// Divides a trip's capacity among items that want these grams, in whole pieces. If they want too
// much, each is scaled down alike, and what rounding leaves goes to those nearest to another piece.
fn apportion(capacity: Int, wanted: [Int], piece_grams: [Int]) -> List<Int> {
  total = wanted.sum()
  exact = wanted.map(grams => if total <= capacity { grams } else { grams * capacity / total })
  items = List.filled_by(wanted.size, item => item)
  var shares = items.map(item => exact[item] - exact[item] % piece_grams[item])
  var left = capacity - shares.sum()
  for item in items.sorted_by(at => F64(shares[at] - exact[at]) / F64(piece_grams[at])) {
    if shares[item] < exact[item] and piece_grams[item] <= left {
      shares[item] += piece_grams[item]
      left -= piece_grams[item]
    }
  }

  shares
}

expect apportion(100, wanted: [4, 100], piece_grams: [10, 10]) == [0, 100]
expect apportion(100, wanted: [90, 60], piece_grams: [20, 10]) == [60, 40]
expect apportion(100, wanted: [25, 0], piece_grams: [10, 10]) == [30, 0]

// Returns each item's grams on each trip, which follow its averages but fit the capacity.
pub fn Market.shares(self, season: Season, trips: [Trip]) -> List<List<Int>> {
  piece_grams = season.items.map(item => Int(item.grams))
  var shares = List.filled(season.items.size, List<Int>())
  for at, capacity in timetable.capacities(season, trips) {
    wanted = @average_grams.map(
      by_trip => by_trip[at].to_int() else panic("an average is within capacity")
    )
    for item, grams in apportion(capacity, wanted, piece_grams) { shares[item].push(grams) }
  }

  shares
}
