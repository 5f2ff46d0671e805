import ./timetable { Trip }

// Three sheets are used from day 0 to day 1, washed, and used again from day 4 with a rented one.
fn reuse(sent: Day, back: Day) -> ItemPlan {
  ItemPlan {
    bought: 1,
    fittings: [
      Fitting { arrive: 0, depart: 1, own: 3, rented: 0 },
      Fitting { arrive: 4, depart: 5, own: 3, rented: 1 },
    ],
    washes: [Wash { trip: Trip { laundry: 0, sent, back }, pieces: 3 }],
  }
}

test "sheets go from shelf to bed to wash and back to bed" {
  days = follow(reuse(sent: 2, back: 4), owned: 3, day_count: 6)
  expect days.map(day => day.clean) == [1, 1, 1, 1, 1, 1]
  expect days.map(day => day.in_use) == [3, 0, 0, 0, 4, 0]
  expect days.map(day => day.dirty) == [0, 3, 0, 0, 0, 3]
  expect days.map(day => day.at_laundry) == [0, 0, 3, 3, 0, 0]
  expect days.map(day => day.held) == [4, 4, 4, 4, 5, 4]
}

test "sheets that are still at the laundry can't go on a bed" {
  expect follow(reuse(sent: 2, back: 5), owned: 3, day_count: 6) fails :of_clean(4)
}

test "sheets can't go on the van that left before they were stripped" {
  expect follow(reuse(sent: 1, back: 4), owned: 3, day_count: 6) fails :of_dirty(1)
}

test "the shelf can be emptied, but not overdrawn" {
  expect follow(reuse(sent: 2, back: 4), owned: 2, day_count: 6)[0].clean == 0
  expect follow(reuse(sent: 2, back: 4), owned: 1, day_count: 6) fails :of_clean(0)
}
