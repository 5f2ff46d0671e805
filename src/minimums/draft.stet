// The items' plans, with what has been decided so far about each trip's load.
part of minimums

// A load that's `mixed` keeps just the pieces that it has of each item.
type Choice = undecided | held | topped_up | mixed

// `item_grams` has each item's grams on each trip, and there's a choice for each trip.
data Draft { plans: List<ItemPlan>, item_grams: List<List<Int>>, choices: List<Choice> }

fn Draft.grams(self, trip: Size) -> Int { @item_grams.sum(by_trip => by_trip[trip]) }

fn Draft.cents(self, season: Season) -> Int { cost.of_season(season, @plans).total() }

// Lower is better. Of two drafts that cost the same, that's the one with fewer top-ups.
fn Draft.rank(self, season: Season) -> (Int, Int) {
  (@cents(season), @choices.count(choice => choice is :topped_up | :mixed))
}

// Returns the position of the first trip whose load is too light.
fn Draft.first_light(self, season: Season, trips: [Trip]) -> Size? {
  claim if season.laundries.all(laundry => laundry.min_grams == 0) { result is none }

  for at, trip in trips {
    if 0 < @grams(at) < season.laundries[trip.laundry].min_grams { return at }
  }

  none
}

// Gives the item its cheapest plan, in the room that the other items leave, and with what they
// leave it to top up.
fn Draft.replan(edit self, season: Season, trips: [Trip], item: Size) {
  var room = List<Int>(), wanted = List<Int>()
  for at, trip in trips {
    laundry = season.laundries[trip.laundry]
    others = @grams(at) - @item_grams[item][at]
    (least, most) = match @choices[at] {
      :undecided => (0, laundry.daily_grams - others)
      :held => (0, 0)
      :topped_up => (max(laundry.min_grams - others, 0), laundry.daily_grams - others)
      :mixed => (@item_grams[item][at], @item_grams[item][at])
    }

    wanted.push(least)
    room.push(most)
  }

  @plans[item] = circuit.cheapest_with_top_ups(season, item, trips, room, wanted)
  @item_grams[item] = @plans[item].grams_by_trip(trips, season.items[item].grams)
}

fn Draft.replan_all(edit self, season: Season, trips: [Trip]) {
  for item in season.heaviest_first() { @replan(season, trips, item) }
}
