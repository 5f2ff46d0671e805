import ./plan { Fitting, ItemPlan, Wash }
import ./samples { plain_season, stay, with_item }
import ./timetable { Trip }

// Buys the nine pieces that a stay needs, and sends these lots of them to the slow laundry.
fn plan_of(lots: [Pieces]) -> ItemPlan {
  ItemPlan {
    bought: 9,
    fittings: [Fitting { arrive: 0, depart: 1, own: 9, rented: 0 }],
    washes: lots.map(pieces => Wash { trip: Trip { laundry: 0, sent: 2, back: 6 }, pieces }),
  }
}

test "all of an item's pieces for one laundry and day are packed together" {
  sheets = plain_season(9, owned: 0, stays: [stay(0, 1, 9)])
  approved = audit.approve(with_item(sheets, sheets.items[0]), [plan_of([]), plan_of([3, 6])])
  batches: List<Batch> = [Batch { bags: 2, pieces_each: 4 }, Batch { bags: 1, pieces_each: 1 }]
  expect find(approved, laundry: 0, day: 2) == Load {
    lots: [Lot { pieces: 0, batches: [] }, Lot { pieces: 9, batches }],
    grams: 9000,
    back: 6,
  }

  expect find(approved, laundry: 1, day: 2) is none
  expect find(approved, laundry: 0, day: 3) is none
}
