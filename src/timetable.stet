// When linen can go to each laundry, and when it's back.
import ./rules { can_be_made, is_timetabled }
import ./season { Day, Laundry, Season }

// The van drops a load at a laundry on the morning of `sent`, and brings it back on that of `back`.
pub data Trip { laundry: Size, sent: Day, back: Day } where sent < back

// Whether the van can drop off or fetch a load that day.
fn can_call(season: Season, laundry: Laundry, day: Day) -> Bool {
  season.van_runs[day] and laundry.is_open[day]
}

// Whether the van and the laundry can really make this trip.
pub fn is_possible(season: Season, trip: Trip) -> Bool {
  claim result == can_be_made(season, trip.laundry, trip.sent, trip.back)

  laundry = season.laundries.get(trip.laundry) else return false
  trip.back < season.day_count
    and season.van_runs[trip.sent]
    and laundry.is_open[trip.sent]
    and season.van_runs[trip.back]
    and laundry.is_open[trip.back]
    and laundry.is_open[trip.sent + 1..trip.back + 1].count(open => open) >= laundry.turnaround
}

// Returns the first day on which a load can be fetched, or none if the season closes before that.
// It's also none if no load can be dropped off on the day `sent`.
pub fn first_day_back(season: Season, index: Size, sent: Day) -> Day? {
  require index < season.laundries.size, sent < season.day_count
  claim if result is some(back) { can_be_made(season, index, sent, back) }
  claim every day in 0..(result else season.day_count) { not can_be_made(season, index, sent, day) }

  laundry = season.laundries[index]
  if not can_call(season, laundry, sent) { return none }

  var days_worked = 0
  for day in sent + 1..season.day_count {
    if laundry.is_open[day] { days_worked += 1 }
    if days_worked >= laundry.turnaround and can_call(season, laundry, day) { return day }
  }

  none
}

// Whether the van can take the laundry a load and fetch it within the season.
pub fn is_reachable(season: Season, laundry: Size) -> Bool {
  require laundry < season.laundries.size
  claim result == rules.is_reachable(season, laundry)

  for sent in 0..season.day_count {
    if first_day_back(season, laundry, sent) is not none { return true }
  }

  false
}

// These are all the trips that a plan may use, and no others.
pub spec fn is_whole(season: Season, timetable: [Trip]) -> Bool {
  (every trip in timetable { is_timetabled(season, trip) }) and every trip: Trip {
    if is_timetabled(season, trip) { timetable.has(trip) }
  }
}

// Returns a trip for each day on which each laundry can be sent a load, in order of that day.
pub fn trips(season: Season) -> List<Trip> {
  claim is_whole(season, result)

  var found = List<Trip>()
  for sent in 0..season.day_count {
    for laundry in 0..season.laundries.size {
      invariant every trip: Trip {
        found.has(trip)
          == (is_timetabled(season, trip)
            and (trip.sent < sent or (trip.sent == sent and trip.laundry < laundry)))
      }

      back = first_day_back(season, laundry, sent) else continue
      found.push(Trip { laundry, sent, back })
    }
  }

  found
}

// The grams that each of these trips can take.
pub fn capacities(season: Season, timetable: [Trip]) -> List<Int> {
  timetable.map(trip => season.laundries[trip.laundry].daily_grams)
}
