// Rids a plan of the loads that are lighter than their laundries accept.
//
// A light load can't just be left on the dirty pile, since guests may be counting on its pieces,
// and the next load may have no room for them. So its trip is held back, and its items are planned
// again without it. The earliest goes first, which lets light loads add up to one that's accepted.
//
// It may cost less to top a load up with pieces that could have waited, so that's tried too. The
// search follows the cheaper choice for each light load, and then goes back to try the others.
import parallel
import ./circuit
import ./cost
import ./plan { ItemPlan }
import ./season { Season }
import ./timetable { Trip }

type Choice = undecided | held | topped_up

// `loads` has each item's grams on each trip, and there's a choice for each trip.
data Draft { plans: List<ItemPlan>, loads: List<List<Int>>, choices: List<Choice> }

fn Draft.grams(self, trip: Size) -> Int { @loads.sum(load => load[trip]) }

fn Draft.cents(self, season: Season) -> Int { cost.of_season(season, @plans).total() }

// Lower is better. Of two drafts that cost the same, that's the one with fewer top-ups.
fn Draft.rank(self, season: Season) -> (Int, Int) {
  (@cents(season), @choices.count(choice => choice is :topped_up))
}

// Returns the position of the first trip whose load is too light.
fn Draft.first_light(self, season: Season, trips: [Trip]) -> Size? {
  claim if season.laundries.all(laundry => laundry.min_grams == 0) { result is none }

  for at, trip in trips {
    if 0 < @grams(at) < season.laundries[trip.laundry].min_grams { return at }
  }

  none
}

// Gives the item its cheapest plan, in the room that the other items leave, and with what they
// leave it to top up.
fn Draft.replan(edit self, season: Season, trips: [Trip], item: Size) {
  var room = List<Int>(), wanted = List<Int>()
  for at, trip in trips {
    laundry = season.laundries[trip.laundry]
    others = @grams(at) - @loads[item][at]
    room.push(if @choices[at] is :held { 0 } else { laundry.daily_grams - others })
    wanted.push(if @choices[at] is :topped_up { max(laundry.min_grams - others, 0) } else { 0 })
  }

  @plans[item] = circuit.cheapest_with_top_ups(season, item, trips, room, wanted)
  @loads[item] = @plans[item].load(trips, season.items[item].grams)
}

fn Draft.holding(self, season: Season, trips: [Trip], trip: Size) -> Draft {
  var draft = copy self
  draft.choices[trip] = :held
  for item in season.heaviest_first() {
    if draft.loads[item][trip] > 0 { draft.replan(season, trips, item) }
  }

  draft
}

// The grams that the loads which are to be topped up still lack.
fn Draft.shortfall(self, season: Season, trips: [Trip]) -> Int {
  var grams = 0
  for at, trip in trips {
    if @choices[at] is :topped_up {
      grams += max(season.laundries[trip.laundry].min_grams - @grams(at), 0)
    }
  }

  grams
}

// Adds the items that cost least for each gram. Returns none if the load can't be made up.
fn Draft.topping_up(self, season: Season, trips: [Trip], trip: Size) -> Draft? {
  var draft = copy self
  draft.choices[trip] = :topped_up
  loop {
    lacking = draft.shortfall(season, trips)
    if lacking == 0 { return draft }

    cents = draft.cents(season)
    options = parallel.filled_by(season.items.size, item => {
      var option = copy draft
      option.replan(season, trips, item)
      option
    })

    added = options.map(option => lacking - option.shortfall(season, trips))
    useful = season.heaviest_first().filter(item => added[item] > 0)
    cheapest =
      try useful.min_by(item => F64(options[item].cents(season) - cents) / F64(added[item]))
    draft = options[cheapest]
  }
}

// Makes a choice for every light load at once, and guesses that held pieces will go with their
// laundry's next load. A load that has this percentage of its minimum is topped up.
fn Draft.sweep(edit self, season: Season, trips: [Trip], percent: Int) {
  var waiting = List.filled(season.laundries.size, 0)
  for at, trip in trips {
    grams = waiting[trip.laundry] + @grams(at)
    if grams == 0 or @choices[at] is :held { continue }

    least = season.laundries[trip.laundry].min_grams
    waiting[trip.laundry] = 0
    if grams >= least { continue }
    if @choices[at] is :undecided and 100 * grams >= percent * least {
      @choices[at] = :topped_up
    } else {
      @choices[at] = :held
      waiting[trip.laundry] = grams
    }
  }

  for item in season.heaviest_first() { @replan(season, trips, item) }
}

// This is rougher than the search, but only takes a few sweeps. It has to end, since each sweep
// moves some trip's choice toward being held, and a trip that's held has no load.
fn Draft.swept(self, season: Season, trips: [Trip], percent: Int) -> Draft {
  var draft = copy self
  while draft.first_light(season, trips) is not none { draft.sweep(season, trips, percent) }
  draft
}

// A step takes more time and memory in a larger season. These factors were found by trial.
pub fn max_steps(season: Season) -> Int { 60_000 / (season.day_count + season.stays.size / 20) }

// Returns the best draft that was finished, or else the one that the search had got to.
fn Draft.searched(self, season: Season, trips: [Trip], steps: Int) -> Draft {
  var best: Draft? = none
  var untried: List<Draft> = [self]
  for _ in 0..steps {
    draft = untried.pop() else break
    if best is some(found) and draft.rank(season) >= found.rank(season) { continue }
    trip = draft.first_light(season, trips) else {
      best = draft
      continue
    }

    var next: List<Draft> = [draft.holding(season, trips, trip)]
    if draft.topping_up(season, trips, trip) is some(topped_up) { next.push(topped_up) }
    untried.append(next.sorted_by(option => option.rank(season)).reversed())
  }

  best else untried.pop() else panic("an unfinished draft can always hold a load back")
}

// Returns plans with no light load, which are the same plans if they had none.
pub fn keep(
  season: Season,
  trips: [Trip],
  take plans: List<ItemPlan>,
  steps: Int,
) -> List<ItemPlan> {
  // Rule 11: with no minimums, nothing changes.
  claim if season.laundries.all(laundry => laundry.min_grams == 0) { result == old plans }

  loads = List.filled_by(plans.size, item => plans[item].load(trips, season.items[item].grams))
  first = Draft { plans, loads, choices: List.filled(trips.size, Choice.undecided) }
  if first.first_light(season, trips) is none { return first.plans }

  // Sweeps finish what the search had no steps for. At 100%, they top nothing up.
  finished = [first.searched(season, trips, steps), first].flat_map(
    draft => [100, 60].map(percent => draft.swept(season, trips, percent))
  )
  best = finished.min_by(draft => draft.rank(season)) else panic("there are four")
  best.plans
}
