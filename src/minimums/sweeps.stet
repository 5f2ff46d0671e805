// Deals with all the light loads at once, by a rule of thumb. That's rougher than the search, but
// finishes any draft in a few sweeps.
part of minimums

// Makes a choice for every light load at once, and guesses that held pieces will go with their
// laundry's next load. A load that has this percentage of its minimum is topped up, and mixed in
// the next sweep if that wasn't enough.
fn Draft.sweep(edit self, season: Season, trips: [Trip], percent: Int) {
  var waiting = List.filled(season.laundries.size, 0)
  for at, trip in trips {
    grams = waiting[trip.laundry] + @grams(at)
    if grams == 0 or @choices[at] is :held { continue }

    least = season.laundries[trip.laundry].min_grams
    waiting[trip.laundry] = 0
    if grams >= least { continue }
    if @choices[at] is :topped_up and @mix(season, trips, at) { continue }
    if @choices[at] is :undecided and 100 * grams >= percent * least {
      @choices[at] = :topped_up
    } else {
      @choices[at] = :held
      waiting[trip.laundry] = grams
    }
  }

  @replan_all(season, trips)
}

// Sweeps until no load is light. That has to end, since each sweep moves some trip's choice toward
// being held, and a trip that's held has no load.
fn Draft.swept(self, season: Season, trips: [Trip], percent: Int) -> Draft {
  var draft = copy self
  while draft.first_light(season, trips) is not none { draft.sweep(season, trips, percent) }
  draft
}
