import ./samples { plain_season }

// Returns the days of the slow laundry's trips. A calendar has an x for each day that's on.
fn slow_trips(van: Str, open: Str, turnaround: Int) -> List<(Int, Int)> {
  var season = plain_season(van.size, 0, [])
  season.van_runs = van.bytes.map(day => day == 'x')
  season.laundries[0].is_open = open.bytes.map(day => day == 'x')
  season.laundries[0].turnaround = turnaround
  trips(season).filter(trip => trip.laundry == 0).map(trip => (Int(trip.sent), Int(trip.back)))
}

test "a load is back after its turnaround, if the season is still open" {
  expect slow_trips(van: "xxxx", open: "xxxx", turnaround: 2) == [(0, 2), (1, 3)]
}

test "a closed day takes no load and doesn't count as work" {
  expect slow_trips(van: "xxxxx", open: "x.xxx", turnaround: 2) == [(0, 3), (2, 4)]
}

test "a finished load waits until the van runs on an open day" {
  expect slow_trips(van: "x..xx", open: "xxx.x", turnaround: 1) == [(0, 4)]
  expect slow_trips(van: ".....", open: "xxxxx", turnaround: 1) == []
}

test "the timetable has the quickest possible trip from each day" (
  van: [Bool; 8],
  open: [Bool; 8],
) {
  var season = plain_season(8, 0, [])
  season.van_runs = copy van[..]
  season.laundries[0].is_open = copy open[..]
  season.laundries[0].turnaround = 2

  var quickest = List<Trip>()
  for sent in 0..8 {
    for laundry in 0..2 {
      for back in sent + 1..8 {
        trip = Trip { laundry, sent, back }
        if is_possible(season, trip) {
          quickest.push(trip)
          break
        }
      }
    }
  }

  expect trips(season) == quickest
}
