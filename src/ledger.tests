import ./plan { Fitting, Wash }
import ./season { Away, InUse }
import ./timetable { Trip }

// Three sheets are used from day 0 to day 1, washed, and used again from day 4 with a rented one.
fn reuse(sent: Day, back: Day) -> ItemPlan {
  ItemPlan {
    bought: 1,
    fittings: [
      Fitting { arrive: 0, depart: 1, own: 3, rented: 0 },
      Fitting { arrive: 4, depart: 5, own: 3, rented: 1 },
    ],
    washes: [Wash { trip: Trip { laundry: 0, sent, back }, pieces: 3 }],
  }
}

test "sheets go from shelf to bed to wash and back to bed" {
  days = follow(Start { clean: 3 }, reuse(sent: 2, back: 4), day_count: 6)
  expect days.map(day => day.clean) == [1, 1, 1, 1, 1, 1]
  expect days.map(day => day.in_use) == [3, 0, 0, 0, 4, 0]
  expect days.map(day => day.dirty) == [0, 3, 0, 0, 0, 3]
  expect days.map(day => day.at_laundry) == [0, 0, 3, 3, 0, 0]
  expect days.map(day => day.held) == [4, 4, 4, 4, 5, 4]
}

test "sheets that are still at the laundry can't go on a bed" {
  expect follow(Start { clean: 3 }, reuse(sent: 2, back: 5), day_count: 6) fails :of_clean(4)
}

test "sheets can't go on the van that left before they were stripped" {
  expect follow(Start { clean: 3 }, reuse(sent: 1, back: 4), day_count: 6) fails :of_dirty(1)
}

test "the shelf can be emptied, but not overdrawn" {
  expect follow(Start { clean: 2 }, reuse(sent: 2, back: 4), day_count: 6)[0].clean == 0
  expect follow(Start { clean: 1 }, reuse(sent: 2, back: 4), day_count: 6) fails :of_clean(0)
}

// One sheet is clean, two are dirty, four are away until day 2, and a stay has 8 of ours and 16
// rented ones until day 1.
fn mid_season() -> Start {
  Start {
    clean: 1,
    dirty: 2,
    away: [Away { laundry: 0, back: 2, pieces: 4 }],
    in_use: [InUse { depart: 1, own: 8, rented: 16 }],
  }
}

fn sends(pieces: Int, sent: Day) -> ItemPlan {
  wash = Wash { trip: Trip { laundry: 0, sent, back: sent + 1 }, pieces }
  ItemPlan { bought: 0, fittings: [], washes: [wash] }
}

fn makes_beds(own: Int, arrive: Day) -> ItemPlan {
  ItemPlan { bought: 0, fittings: [Fitting { arrive, depart: 3, own, rented: 0 }], washes: [] }
}

test "sheets that start dirty, away or in use are followed from there" {
  days = follow(mid_season(), sends(2, sent: 0), day_count: 4)
  expect days.map(day => day.clean) == [1, 3, 7, 7]
  expect days.map(day => day.in_use) == [24, 0, 0, 0]
  expect days.map(day => day.dirty) == [0, 8, 8, 8]
  expect days.map(day => day.at_laundry) == [6, 4, 0, 0]
  expect days.map(day => day.held) == [31, 15, 15, 15]
}

test "sheets that start dirty, away or in use can't go on a bed until they're back" {
  (arrive, clean) = each((0, 1), (1, 1), (2, 5))
  expect follow(mid_season(), makes_beds(clean, arrive), day_count: 4)[arrive].clean == 0
  expect follow(mid_season(), makes_beds(clean + 1, arrive), day_count: 4) fails :of_clean(_)
}

test "our sheets that start in use go on the van after their stay, and rented ones never do" {
  (sent, dirty) = each((0, 2), (1, 2), (2, 10))
  expect follow(mid_season(), sends(dirty, sent), day_count: 4)[sent].at_laundry >= dirty
  expect follow(mid_season(), sends(dirty + 1, sent), day_count: 4) fails :of_dirty(_)
}
