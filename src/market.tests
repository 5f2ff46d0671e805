import ./model { Extension, Tiny, TinyStart }

type Rounds = Int where 0 <= it <= 30

// The proof would allow a floor of nothing, so this is what shows that it's a useful one.
test "the proved floor is as high as the search's estimate" (
  tiny: Tiny,
  extensions: [Extension; 3],
  starts: [TinyStart; 2]?,
  rounds: Rounds,
) {
  var season = model.with_long_stays(tiny.season(2), extensions)
  if starts is some(drawn) { season = model.with_starts(season, drawn) }
  trips = timetable.trips(season)
  var market = Market.open(season, trips)
  for _ in 0..rounds { market.trade(season, trips) }
  expect 0 <= market.proved_floor(season, trips) - market.estimated_floor() <= 1
}
