// Finds out which items should get a laundry's scarce capacity, by putting a price on it.
//
// In each round, every item is planned as if it had the laundries to itself, but paid a toll by
// weight on each trip. Tolls then rise on the trips that were overloaded, and fall on the others
// (this is Lagrangian relaxation, by the volume algorithm). The items' average loads approach the
// best way to share each trip, and each round also gives a cost that no plan can beat.
import parallel
import ./circuit { ticks_per_cent }
import ./cost
import ./season { Season }
import ./timetable { Trip }

pub type Market {
  average_loads: List<List<F64>>,  // For each item, its grams on each trip.
  best: Round,                     // This is the round that had the highest floor.
  step_scale: F64 = 0.1,
  rounds: Int = 1,
}

// `tolls` are in ticks for each kilogram, and `floor` is in thousandths of a tick.
data Round { tolls: List<Int>, loads: List<List<Int>>, floor: i128 }

const floor_units_per_cent = ticks_per_cent * 1000

// At this toll, no item is worth washing, even at one gram and the highest prices.
const max_toll = 2_000_000_000_000

// A plan within the capacities would pay at most the tolls on full loads. So the least that the
// items can pay in costs and tolls, less those, is no more than that plan's cost.
fn play_round(season: Season, trips: [Trip], take tolls: List<Int>) -> Round {
  capacities = timetable.capacities(season, trips)
  answers = parallel.filled_by(season.items.size, index => {
    item = season.items[index]
    piece_tolls = tolls.map(toll => toll * item.grams / 1000)
    plan = circuit.cheapest_with_tolls(season, index, trips, capacities, piece_tolls)
    load = plan.load(trips, item.grams)
    var ticks = i128(cost.of_item(item, plan).total()) * ticks_per_cent
    for at, grams in load { ticks += i128(piece_tolls[at]) * (grams / item.grams) }
    (load, ticks)
  })

  var floor: i128 = 0
  for (_, ticks) in answers { floor += ticks * 1000 }
  for at, toll in tolls { floor -= i128(toll) * capacities[at] }
  Round { tolls, loads: answers.map(answer => answer.0), floor }
}

// Plays the first round, which has no tolls.
pub fn Market.open(season: Season, trips: [Trip]) -> Market {
  best = play_round(season, trips, List.filled(trips.size, 0))
  Market { average_loads: best.loads.map(load => load.map(grams => F64(grams))), best }
}

// No plan costs fewer cents than this.
pub fn Market.floor(self) -> Int {
  Int((@best.floor + floor_units_per_cent - 1) / floor_units_per_cent)
}

// Moves the best round's tolls in proportion to each trip's average overload. The step is longer
// while there's a wide gap between the floor and the cost of the best plan that's known.
fn Market.next_tolls(self, capacities: [Int], best_cost: Int) -> List<Int> {
  var overloads = List<F64>(), sum_of_squares = 1.0
  for at, capacity in capacities {
    var overload = -F64(capacity)
    for load in @average_loads { overload += load[at] }
    if @best.tolls[at] == 0 and overload < 0.0 { overload = 0.0 }  // That toll can't fall.
    overloads.push(overload)
    sum_of_squares += overload * overload
  }

  gap = F64(best_cost - @floor()) * F64(floor_units_per_cent)
  step = @step_scale * gap / sum_of_squares
  List.filled_by(
    capacities.size,
    at => (F64(@best.tolls[at]) + step * overloads[at]).to_int_clamped(0, max_toll),
  )
}

// Plays one more round. The factors here were found by trial, and only affect how soon it settles.
pub fn Market.trade(edit self, season: Season, trips: [Trip], best_cost: Int) {
  round = play_round(season, trips, @next_tolls(timetable.capacities(season, trips), best_cost))
  @rounds += 1

  weight = 3.0 / F64(@rounds + 2)  // Later rounds count for more.
  for item, load in round.loads {
    edit average = @average_loads[item]
    for at, grams in load { average[at] += weight * (F64(grams) - average[at]) }
  }

  if round.floor > @best.floor {
    @best = round
    @step_scale = min(@step_scale * 1.2, 2.0)
  } else {
    @step_scale = max(@step_scale * 0.85, 0.001)
  }
}

// Returns each item's grams on each trip: its average load, scaled down if the trip is overloaded.
pub fn Market.shares(self, capacities: [Int]) -> List<List<Int>> {
  var shares = List.filled(@average_loads.size, List<Int>())
  for at, capacity in capacities {
    wanted = @average_loads.map(load => load[at].to_int() else panic("a load is within capacity"))
    total = wanted.sum()
    for item, grams in wanted {
      shares[item].push(if total <= capacity { grams } else { grams * capacity / total })
    }
  }

  shares
}
