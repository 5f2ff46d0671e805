// A plan says what's done with each item of linen over a season.
import ./season { Day, Pieces }
import ./timetable { Trip }

// The pieces that are on a villa's beds for one stay.
pub data Fitting { arrive: Day, depart: Day, own: Pieces, rented: Pieces } where arrive < depart

// The pieces that go on one trip to a laundry.
pub data Wash { trip: Trip, pieces: Pieces }

pub data ItemPlan {
  bought: Pieces,
  fittings: List<Fitting>,  // There's one for each of the season's stays.
  washes: List<Wash>,
}

pub fn ItemPlan.pieces_sent(self, laundry: Size, day: Day) -> Int {
  @washes.sum(wash => if wash.trip.laundry == laundry and wash.trip.sent == day {
    wash.pieces
  } else {
    0
  })
}

// The grams that the plan sends on each of these trips.
pub fn ItemPlan.grams_by_trip(self, trips: [Trip], piece_grams: Int) -> List<Int> {
  trips.map(trip => piece_grams * @pieces_sent(trip.laundry, trip.sent))
}
