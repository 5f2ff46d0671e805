// Deals with all the light loads at once, by a rule of thumb. That's rougher than the search, but
// finishes any draft in a few sweeps.
part of minimums

// A light load that has this share of its minimum may be worth topping up. That's a guess, which
// affects how cheap the plan is, but not whether it's valid.
const nearly_enough_percent = 60

// No light load has this share of its minimum, so sweeps that ask for it top nothing up.
const whole_minimum_percent = 100

// Makes a choice for every light load at once, and guesses that held pieces will go with their
// laundry's next load. A load that has this percentage of its minimum is topped up, and mixed in
// the next sweep if that wasn't enough.
fn Draft.sweep(edit self, season: Season, trips: [Trip], percent: Int) {
  var waiting = List.filled(season.laundries.size, 0)
  for at, trip in trips {
    grams = waiting[trip.laundry] + @grams(at)
    if grams == 0 or @choices[at] is :held { continue }

    least = season.laundries[trip.laundry].min_grams
    waiting[trip.laundry] = 0
    if grams >= least { continue }
    if @choices[at] is :topped_up and @mix(season, trips, at) { continue }
    if @choices[at] is :undecided and 100 * grams >= percent * least {
      @choices[at] = :topped_up
    } else {
      @choices[at] = :held
      waiting[trip.laundry] = grams
    }
  }

  @replan_all(season, trips)
}

// Sweeps until no load is light. That has to end, since each sweep moves some trip's choice toward
// being held, and a trip that's held has no load.
fn Draft.swept(self, season: Season, trips: [Trip], percent: Int) -> Draft {
  var draft = copy self
  while draft.first_light(season, trips) is not none { draft.sweep(season, trips, percent) }
  draft
}

// Returns a draft with no light load. It's the better of holding them all back, and of topping up
// those that are nearly enough.
fn Draft.finished(self, season: Season, trips: [Trip]) -> Draft {
  held = @swept(season, trips, whole_minimum_percent)
  topped_up = @swept(season, trips, nearly_enough_percent)
  if topped_up.rank(season) < held.rank(season) { topped_up } else { held }
}
