// Deals with one light load at a time. The earliest goes first, which lets light loads add up to
// one that's accepted. The search follows the cheaper of holding it back and topping it up, and
// then goes back to try the other.
part of minimums

fn Draft.holding(self, season: Season, trips: [Trip], trip: Size) -> Draft {
  var draft = copy self
  draft.choices[trip] = :held
  for item in season.heaviest_first() {
    if draft.item_grams[item][trip] > 0 { draft.replan(season, trips, item) }
  }

  draft
}

// The grams that each load still lacks, if it's to be topped up.
fn Draft.shortfalls(self, season: Season, trips: [Trip]) -> List<Int> {
  List.filled_by(trips.size, at => if @choices[at] is :topped_up {
    max(season.laundries[trips[at].laundry].min_grams - @grams(at), 0)
  } else {
    0
  })
}

// Adds the items that cost least for each gram, and changes the mix if no more can be added.
// Returns none if the load can't be made up.
fn Draft.topping_up(self, season: Season, trips: [Trip], trip: Size) -> Draft? {
  var draft = copy self
  draft.choices[trip] = :topped_up
  loop {
    lacking = draft.shortfalls(season, trips)
    short = lacking.find_where(grams => grams > 0) else return draft

    cents = draft.cents(season)
    options = parallel.filled_by(season.items.size, item => {
      var option = copy draft
      option.replan(season, trips, item)
      option
    })

    added = options.map(option => lacking.sum() - option.shortfalls(season, trips).sum())
    useful = season.heaviest_first().filter(item => added[item] > 0)
    cheapest = useful.min_by(item => F64(options[item].cents(season) - cents) / F64(added[item]))
    if cheapest is some(item) {
      draft = options[item]
    } else if draft.mix(season, trips, short) {
      draft.replan_all(season, trips)
    } else {
      return none
    }
  }
}

// A step takes more time and memory in a larger season. These factors were found by trial.
pub fn max_steps(season: Season) -> Int { 60_000 / (season.day_count + season.stays.size / 20) }

// Returns the best draft that was finished, or else the one that the search had got to.
fn Draft.searched(self, season: Season, trips: [Trip], steps: Int) -> Draft {
  var best: Draft? = none
  var untried: List<Draft> = [self]
  for _ in 0..steps {
    draft = untried.pop() else break
    if best is some(found) and draft.rank(season) >= found.rank(season) { continue }
    trip = draft.first_light(season, trips) else {
      best = draft
      continue
    }

    var next: List<Draft> = [draft.holding(season, trips, trip)]
    if draft.topping_up(season, trips, trip) is some(topped_up) { next.push(topped_up) }
    untried.append(next.sorted_by(option => option.rank(season)).reversed())
  }

  best else untried.pop() else panic("an unfinished draft can always hold a load back")
}
