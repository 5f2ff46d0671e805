import ./samples { plain_season, stay }

// Five sheets are needed twice. Only one express load, of 3.5 kg, can be back in between, so the
// best plan washes three and rents two. With the five washes at the close, that costs 19.00.
fn floor_for(clean_cents: [Int], dirty_cents: [Int], express_toll: Size) -> Int {
  var season = plain_season(5, owned: 5, stays: [stay(0, 1, 5), stay(3, 4, 5)])
  season.laundries[1].daily_grams = 3500
  trips = timetable.trips(season)
  worth = Worth {
    clean: clean_cents.map(cents => cents * units_per_cent),
    dirty: dirty_cents.map(cents => cents * units_per_cent),
  }

  from_guess(season, trips, [worth], trips.map(trip => if trip.sent == 2 {
    express_toll
  } else {
    0
  }))
}

test "a guess that nothing has any worth still counts a wash for each use" {
  expect floor_for([0; 6], [0; 6], express_toll: 0) == 1000
}

test "the best guess gives the best plan's cost, and a worse one gives less" {
  clean = [300, 300, 300, 300, 0, 0]
  dirty = [200, 200, 0, 0, 0, 0]
  expect floor_for(clean, dirty, express_toll: 0) == 1900

  // A toll of 2.00 a kilogram also counts the half that no sheet can use.
  expect floor_for(clean, dirty, express_toll: 200_000) == 1800
}
