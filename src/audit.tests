import ./plan { Fitting, Wash }
import ./samples { plain_season, stay, with_item }
import ./timetable { Trip }

fn two_stays() -> Season {
  plain_season(9, owned: 3, stays: [stay(0, 1, 3), stay(6, 8, 4)])
}

// The first stay's sheets go to the slow laundry, and are back for the second, which rents one
// more.
fn sound_plan() -> ItemPlan {
  ItemPlan {
    bought: 0,
    fittings: [
      Fitting { arrive: 0, depart: 1, own: 3, rented: 0 },
      Fitting { arrive: 6, depart: 8, own: 3, rented: 1 },
    ],
    washes: [Wash { trip: Trip { laundry: 0, sent: 2, back: 6 }, pieces: 3 }],
  }
}

test "a sound plan is approved, with its counts" {
  approved = approve(two_stays(), [sound_plan()])
  expect approved.counts[0].map(day => day.at_laundry) == [0, 0, 3, 3, 3, 3, 0, 0, 0]
}

test "a plan that leaves a bed bare is refused" {
  var plan = sound_plan()
  match each(0..4) {
    0 => plan.fittings[1].rented = 0
    1 => plan.fittings[1].arrive = 7
    2 => plan.fittings[1].depart = 7
    else => plan.fittings.truncate(1)
  }

  expect approve(two_stays(), [plan]) fails Breach.wrong_linen
  expect approve(two_stays(), []) fails Breach.wrong_linen
}

test "a plan that rents what isn't for rent is refused" {
  var season = two_stays()
  season.items[0].weekly_rent = none
  expect approve(season, [sound_plan()]) fails Breach.wrong_linen
}

test "a plan whose trip can't be made is refused" {
  var season = two_stays(), plan = sound_plan()
  match each(0..6) {
    0 => season.van_runs[each(2, 6)] = false
    1 => season.laundries[0].is_open[each(2..=6)] = false
    2 => season.laundries[0].turnaround = 5
    3 => season.items[0].wash_prices[0] = none
    4 => plan.washes[0].trip.back = season.day_count
    else => plan.washes[0].trip.laundry = season.laundries.size
  }

  expect approve(season, [plan]) fails Breach.impossible_trip
}

test "a plan that leaves a load waiting at the laundry is refused" {
  var season = two_stays()
  season.laundries[0].turnaround = 3
  expect approve(season, [sound_plan()]) fails Breach.impossible_trip
}

test "a laundry's capacity is shared by all items, and by all of a day's loads" {
  var season = with_item(two_stays(), two_stays().items[0]), split = sound_plan()
  split.washes[0].pieces = 2
  split.washes.push(Wash { trip: Trip { laundry: 0, sent: 2, back: 6 }, pieces: 1 })

  season.laundries[0].daily_grams = 6000
  _ = approve(season, [sound_plan(), split])
  season.laundries[0].daily_grams = 5999
  expect approve(season, [sound_plan(), split]) fails Breach.overload(0, 2)
}

test "a laundry's minimum is met by all items together, and not on days when nothing is sent" {
  var season = with_item(two_stays(), two_stays().items[0])
  season.laundries[1].min_grams = 50_000
  season.laundries[0].min_grams = 6000
  _ = approve(season, [sound_plan(), sound_plan()])
  season.laundries[0].min_grams = 6001
  expect approve(season, [sound_plan(), sound_plan()]) fails Breach.light_load(0, 2)
}

test "a plan that needs more pieces than there are is refused" {
  var season = two_stays()
  season.items[0].start.clean = 2
  expect approve(season, [sound_plan()]) fails ledger.Shortage.of_clean(0)
}
