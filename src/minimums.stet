// Rids a plan of the loads that are lighter than their laundries accept.
//
// A light load can't just be left on the dirty pile, since guests may be counting on its pieces,
// and the next load may have no room for them. So its trip is held back, and its items are planned
// again without it. The earliest goes first, which lets light loads add up to one that's accepted.
//
// It may cost less to top a load up with pieces that could have waited, so that's tried too. The
// search follows the cheaper choice for each light load, and then goes back to try the others.
import parallel
import ./circuit
import ./cost
import ./plan { ItemPlan }
import ./season { Season }
import ./timetable { Trip }

type Choice = undecided | held | topped_up

// `loads` has each item's grams on each trip, and there's a choice for each trip.
data Draft { plans: List<ItemPlan>, loads: List<List<Int>>, choices: List<Choice> }

fn Draft.grams(self, trip: Size) -> Int { @loads.sum(load => load[trip]) }

fn Draft.cents(self, season: Season) -> Int { cost.of_season(season, @plans).total() }

// Lower is better. Of two drafts that cost the same, that's the one with fewer top-ups.
fn Draft.rank(self, season: Season) -> (Int, Int) {
  (@cents(season), @choices.count(choice => choice is :topped_up))
}

// Returns the position of the first trip whose load is too light.
fn Draft.first_light(self, season: Season, trips: [Trip]) -> Size? {
  for at, trip in trips {
    if 0 < @grams(at) < season.laundries[trip.laundry].min_grams { return at }
  }

  none
}

// Gives the item its cheapest plan, in the room that the other items leave, and with what they
// leave it to top up.
fn Draft.replan(edit self, season: Season, trips: [Trip], item: Size) {
  var room = List<Int>(), wanted = List<Int>()
  for at, trip in trips {
    laundry = season.laundries[trip.laundry]
    others = @grams(at) - @loads[item][at]
    room.push(if @choices[at] is :held { 0 } else { laundry.daily_grams - others })
    wanted.push(if @choices[at] is :topped_up { max(laundry.min_grams - others, 0) } else { 0 })
  }

  @plans[item] = circuit.cheapest_with_top_ups(season, item, trips, room, wanted)
  @loads[item] = @plans[item].load(trips, season.items[item].grams)
}

fn Draft.holding(self, season: Season, trips: [Trip], trip: Size) -> Draft {
  var draft = copy self
  draft.choices[trip] = :held
  for item in season.heaviest_first() {
    if draft.loads[item][trip] > 0 { draft.replan(season, trips, item) }
  }

  draft
}

// The grams that the loads which are to be topped up still lack.
fn Draft.shortfall(self, season: Season, trips: [Trip]) -> Int {
  var grams = 0
  for at, trip in trips {
    if @choices[at] is :topped_up {
      grams += max(season.laundries[trip.laundry].min_grams - @grams(at), 0)
    }
  }

  grams
}

// Adds the items that cost least for each gram. Returns none if the load can't be made up.
fn Draft.topping_up(self, season: Season, trips: [Trip], trip: Size) -> Draft? {
  var draft = copy self
  draft.choices[trip] = :topped_up
  loop {
    lacking = draft.shortfall(season, trips)
    if lacking == 0 { return draft }

    cents = draft.cents(season)
    options = parallel.filled_by(season.items.size, item => {
      var option = copy draft
      option.replan(season, trips, item)
      option
    })

    added = options.map(option => lacking - option.shortfall(season, trips))
    useful = season.heaviest_first().filter(item => added[item] > 0)
    cheapest =
      try useful.min_by(item => F64(options[item].cents(season) - cents) / F64(added[item]))
    draft = options[cheapest]
  }
}

fn Draft.holding_all(self, season: Season, trips: [Trip]) -> Draft {
  var draft = copy self
  while draft.first_light(season, trips) is some(trip) {
    draft = draft.holding(season, trips, trip)
  }

  draft
}

// A step takes more time and memory in a larger season. These factors were found by trial.
fn max_steps(season: Season) -> Int { 60_000 / (season.day_count + season.stays.size / 20) }

// Returns plans with no light load, which are the same plans if they had none.
pub fn keep(season: Season, trips: [Trip], take plans: List<ItemPlan>) -> List<ItemPlan> {
  loads = List.filled_by(plans.size, item => plans[item].load(trips, season.items[item].grams))
  first = Draft { plans, loads, choices: List.filled(trips.size, Choice.undecided) }
  var best = first.holding_all(season, trips)
  var untried: List<Draft> = [first]
  for _ in 0..max_steps(season) {
    draft = untried.pop() else break
    if draft.rank(season) >= best.rank(season) { continue }
    trip = draft.first_light(season, trips) else {
      best = draft
      continue
    }

    var next: List<Draft> = [draft.holding(season, trips, trip)]
    if draft.topping_up(season, trips, trip) is some(topped_up) { next.push(topped_up) }
    untried.append(next.sorted_by(option => option.rank(season)).reversed())
  }

  best.plans
}
