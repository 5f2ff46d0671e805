// A laundry's limits may be so narrow that no more pieces fit in a load that's still light. Then
// its mix of items is changed to one that has the right weight, and they're all planned around
// that.
part of minimums

// Whether one piece can take a load from under the laundry's minimum to over its capacity.
fn has_narrow_limits(season: Season, index: Size) -> Bool {
  laundry = season.laundries[index]
  leeway = laundry.daily_grams - laundry.min_grams
  season.items.any(
    item => item.wash_prices[index] is not none and leeway < item.grams <= laundry.daily_grams
  )
}

// Returns how many of the item's pieces can have been on the dirty pile by each morning, which is
// if no more are rented.
fn most_soiled(season: Season, item: Size) -> List<Int> {
  start = season.items[item].start
  var pieces = List.filled(season.day_count + 1, 0)
  pieces[0] = start.dirty
  for stay in start.in_use { pieces[stay.depart + 1] += stay.own }
  for stay in season.stays { pieces[stay.depart + 1] += stay.needs[item] }
  for morning in 1..pieces.size { pieces[morning] += pieces[morning - 1] }
  pieces
}

// The most pieces of the item that a trip can have. It may take them from other loads, unless those
// are mixed, or are earlier and would be hard to make up again.
fn Draft.at_hand(self, season: Season, trips: [Trip], item: Size, trip: Size) -> Int {
  soiled = most_soiled(season, item)
  is_narrow = List.filled_by(season.laundries.size, laundry => has_narrow_limits(season, laundry))
  var taken = 0, spare = soiled[trips[trip].sent]
  for at, other in trips {
    is_fragile = @choices[at] is :topped_up or is_narrow[other.laundry]
    if @choices[at] is :mixed or (at < trip and is_fragile) {
      taken += @item_grams[item][at] / season.items[item].grams
    }

    if at >= trip { spare = min(spare, soiled[other.sent] - taken) }
  }

  // Within a sweep, the earlier loads may have been promised more than there is.
  max(spare, 0)
}

// Gives a load a mix of items that's within its laundry's narrow limits, or returns false. The
// items then have to be planned again.
fn Draft.mix(edit self, season: Season, trips: [Trip], trip: Size) -> Bool {
  index = trips[trip].laundry
  if not has_narrow_limits(season, index) { return false }

  items = season.heaviest_first().filter(item => season.items[item].wash_prices[index] is not none)
  heaps = items.map(item => {
    grams = season.items[item].grams
    at_hand = @at_hand(season, trips, item, trip)
    Heap { grams, pieces: min(@item_grams[item][trip] / grams, at_hand), at_hand }
  })

  laundry = season.laundries[index]
  mixed = scales.mix(heaps, laundry.min_grams, laundry.daily_grams) else return false
  for at, heap in mixed { @item_grams[items[at]][trip] = heap.pieces * heap.grams }
  @choices[trip] = :mixed
  true
}

// Sends each laundry that has narrow limits a load whenever the pile holds one, unless that's
// already decided.
fn Draft.with_full_loads(self, season: Season, trips: [Trip]) -> Draft {
  var draft = copy self
  for at, trip in trips {
    if @choices[at] is :held | :mixed or not has_narrow_limits(season, trip.laundry) { continue }
    if draft.mix(season, trips, at) { continue }
    draft.choices[at] = :held
    for edit by_trip in draft.item_grams { by_trip[at] = 0 }
  }

  draft.replan_all(season, trips)
  draft
}
