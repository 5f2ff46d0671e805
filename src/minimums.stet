// Rids a plan of the loads that are lighter than their laundries accept.
//
// A light load can't just be left on the dirty pile, since guests may be counting on its pieces,
// and the next load may have no room for them. So its trip is held back, and its items are planned
// again without it. The earliest goes first, which lets light loads add up to one that's accepted.
//
// It may cost less to top a load up with pieces that could have waited, so that's tried too. The
// search follows the cheaper choice for each light load, and then goes back to try the others.
//
// A laundry's limits may be so tight that no more pieces fit in a load that's still light. Then its
// mix of items is changed to one that has the right weight, and they're all planned around that.
import parallel
import ./circuit
import ./cost
import ./plan { ItemPlan }
import ./scales { Heap }
import ./season { Season }
import ./timetable { Trip }

// A load that's `mixed` keeps just the pieces that it has of each item.
type Choice = undecided | held | topped_up | mixed

// `loads` has each item's grams on each trip, and there's a choice for each trip.
data Draft { plans: List<ItemPlan>, loads: List<List<Int>>, choices: List<Choice> }

fn Draft.grams(self, trip: Size) -> Int { @loads.sum(load => load[trip]) }

fn Draft.cents(self, season: Season) -> Int { cost.of_season(season, @plans).total() }

// Lower is better. Of two drafts that cost the same, that's the one with fewer top-ups.
fn Draft.rank(self, season: Season) -> (Int, Int) {
  (@cents(season), @choices.count(choice => choice is :topped_up | :mixed))
}

// Returns the position of the first trip whose load is too light.
fn Draft.first_light(self, season: Season, trips: [Trip]) -> Size? {
  claim if season.laundries.all(laundry => laundry.min_grams == 0) { result is none }

  for at, trip in trips {
    if 0 < @grams(at) < season.laundries[trip.laundry].min_grams { return at }
  }

  none
}

// Gives the item its cheapest plan, in the room that the other items leave, and with what they
// leave it to top up.
fn Draft.replan(edit self, season: Season, trips: [Trip], item: Size) {
  var room = List<Int>(), wanted = List<Int>()
  for at, trip in trips {
    laundry = season.laundries[trip.laundry]
    others = @grams(at) - @loads[item][at]
    (least, most) = match @choices[at] {
      :undecided => (0, laundry.daily_grams - others)
      :held => (0, 0)
      :topped_up => (max(laundry.min_grams - others, 0), laundry.daily_grams - others)
      :mixed => (@loads[item][at], @loads[item][at])
    }

    wanted.push(least)
    room.push(most)
  }

  @plans[item] = circuit.cheapest_with_top_ups(season, item, trips, room, wanted)
  @loads[item] = @plans[item].load(trips, season.items[item].grams)
}

fn Draft.replan_all(edit self, season: Season, trips: [Trip]) {
  for item in season.heaviest_first() { @replan(season, trips, item) }
}

fn Draft.holding(self, season: Season, trips: [Trip], trip: Size) -> Draft {
  var draft = copy self
  draft.choices[trip] = :held
  for item in season.heaviest_first() {
    if draft.loads[item][trip] > 0 { draft.replan(season, trips, item) }
  }

  draft
}

// Whether one piece can take a load from under the laundry's minimum to over its capacity.
fn is_tight(season: Season, index: Size) -> Bool {
  laundry = season.laundries[index]
  leeway = laundry.daily_grams - laundry.min_grams
  season.items.any(
    item => item.wash_prices[index] is not none and leeway < item.grams <= laundry.daily_grams
  )
}

// Returns how many of the item's pieces can have been on the dirty pile by each morning, which is
// if no more are rented.
fn most_soiled(season: Season, item: Size) -> List<Int> {
  start = season.items[item].start
  var pieces = List.filled(season.day_count + 1, 0)
  pieces[0] = start.dirty
  for stay in start.in_use { pieces[stay.depart + 1] += stay.own }
  for stay in season.stays { pieces[stay.depart + 1] += stay.needs[item] }
  for morning in 1..pieces.size { pieces[morning] += pieces[morning - 1] }
  pieces
}

// The most pieces of the item that a trip can have. It may take them from other loads, unless those
// are mixed, or are earlier and would be hard to make up again.
fn Draft.at_hand(self, season: Season, trips: [Trip], item: Size, trip: Size) -> Int {
  soiled = most_soiled(season, item)
  tight = List.filled_by(season.laundries.size, laundry => is_tight(season, laundry))
  var taken = 0, spare = soiled[trips[trip].sent]
  for at, other in trips {
    is_fragile = @choices[at] is :topped_up or tight[other.laundry]
    if @choices[at] is :mixed or (at < trip and is_fragile) {
      taken += @loads[item][at] / season.items[item].grams
    }

    if at >= trip { spare = min(spare, soiled[other.sent] - taken) }
  }

  // Within a sweep, the earlier loads may have been promised more than there is.
  max(spare, 0)
}

// Gives a load for a tight laundry a mix of items that it accepts, or returns false. The items then
// have to be planned again.
fn Draft.mix(edit self, season: Season, trips: [Trip], trip: Size) -> Bool {
  index = trips[trip].laundry
  if not is_tight(season, index) { return false }

  items = season.heaviest_first().filter(item => season.items[item].wash_prices[index] is not none)
  load = items.map(item => {
    grams = season.items[item].grams
    at_hand = @at_hand(season, trips, item, trip)
    Heap { grams, pieces: min(@loads[item][trip] / grams, at_hand), at_hand }
  })

  laundry = season.laundries[index]
  mixed = scales.mix(load, laundry.min_grams, laundry.daily_grams) else return false
  for at, heap in mixed { @loads[items[at]][trip] = heap.pieces * heap.grams }
  @choices[trip] = :mixed
  true
}

// The grams that each load still lacks, if it's to be topped up.
fn Draft.shortfalls(self, season: Season, trips: [Trip]) -> List<Int> {
  List.filled_by(trips.size, at => if @choices[at] is :topped_up {
    max(season.laundries[trips[at].laundry].min_grams - @grams(at), 0)
  } else {
    0
  })
}

// Adds the items that cost least for each gram, and changes the mix if no more can be added.
// Returns none if the load can't be made up.
fn Draft.topping_up(self, season: Season, trips: [Trip], trip: Size) -> Draft? {
  var draft = copy self
  draft.choices[trip] = :topped_up
  loop {
    lacking = draft.shortfalls(season, trips)
    short = lacking.find_where(grams => grams > 0) else return draft

    cents = draft.cents(season)
    options = parallel.filled_by(season.items.size, item => {
      var option = copy draft
      option.replan(season, trips, item)
      option
    })

    added = options.map(option => lacking.sum() - option.shortfalls(season, trips).sum())
    useful = season.heaviest_first().filter(item => added[item] > 0)
    cheapest = useful.min_by(item => F64(options[item].cents(season) - cents) / F64(added[item]))
    if cheapest is some(item) {
      draft = options[item]
    } else if draft.mix(season, trips, short) {
      draft.replan_all(season, trips)
    } else {
      return none
    }
  }
}

// Makes a choice for every light load at once, and guesses that held pieces will go with their
// laundry's next load. A load that has this percentage of its minimum is topped up, and mixed in
// the next sweep if that wasn't enough.
fn Draft.sweep(edit self, season: Season, trips: [Trip], percent: Int) {
  var waiting = List.filled(season.laundries.size, 0)
  for at, trip in trips {
    grams = waiting[trip.laundry] + @grams(at)
    if grams == 0 or @choices[at] is :held { continue }

    least = season.laundries[trip.laundry].min_grams
    waiting[trip.laundry] = 0
    if grams >= least { continue }
    if @choices[at] is :topped_up and @mix(season, trips, at) { continue }
    if @choices[at] is :undecided and 100 * grams >= percent * least {
      @choices[at] = :topped_up
    } else {
      @choices[at] = :held
      waiting[trip.laundry] = grams
    }
  }

  @replan_all(season, trips)
}

// This is rougher than the search, but only takes a few sweeps. It has to end, since each sweep
// moves some trip's choice toward being held, and a trip that's held has no load.
fn Draft.swept(self, season: Season, trips: [Trip], percent: Int) -> Draft {
  var draft = copy self
  while draft.first_light(season, trips) is not none { draft.sweep(season, trips, percent) }
  draft
}

// Sends each tight laundry a load whenever the pile holds one, unless that's already decided.
fn Draft.filled(self, season: Season, trips: [Trip]) -> Draft {
  var draft = copy self
  for at, trip in trips {
    if @choices[at] is :held | :mixed or not is_tight(season, trip.laundry) { continue }
    if draft.mix(season, trips, at) { continue }
    draft.choices[at] = :held
    for edit load in draft.loads { load[at] = 0 }
  }

  draft.replan_all(season, trips)
  draft
}

// A step takes more time and memory in a larger season. These factors were found by trial.
pub fn max_steps(season: Season) -> Int { 60_000 / (season.day_count + season.stays.size / 20) }

// Returns the best draft that was finished, or else the one that the search had got to.
fn Draft.searched(self, season: Season, trips: [Trip], steps: Int) -> Draft {
  var best: Draft? = none
  var untried: List<Draft> = [self]
  for _ in 0..steps {
    draft = untried.pop() else break
    if best is some(found) and draft.rank(season) >= found.rank(season) { continue }
    trip = draft.first_light(season, trips) else {
      best = draft
      continue
    }

    var next: List<Draft> = [draft.holding(season, trips, trip)]
    if draft.topping_up(season, trips, trip) is some(topped_up) { next.push(topped_up) }
    untried.append(next.sorted_by(option => option.rank(season)).reversed())
  }

  best else untried.pop() else panic("an unfinished draft can always hold a load back")
}

// Returns plans with no light load, which are the same plans if they had none.
pub fn keep(
  season: Season,
  trips: [Trip],
  take plans: List<ItemPlan>,
  steps: Int,
) -> List<ItemPlan> {
  // With no minimums, nothing changes.
  claim if season.laundries.all(laundry => laundry.min_grams == 0) { result == old plans }

  loads = List.filled_by(plans.size, item => plans[item].load(trips, season.items[item].grams))
  first = Draft { plans, loads, choices: List.filled(trips.size, Choice.undecided) }
  if first.first_light(season, trips) is none { return first.plans }

  var drafts: List<Draft> = [first.searched(season, trips, steps), first]
  if trips.any(trip => is_tight(season, trip.laundry)) {
    drafts += drafts.map(draft => draft.filled(season, trips))
  }

  // Sweeps finish what the search had no steps for. At 100%, they top nothing up.
  finished = drafts.flat_map(draft => [100, 60].map(percent => draft.swept(season, trips, percent)))
  best = finished.min_by(draft => draft.rank(season)) else panic("there are at least four")
  best.plans
}
