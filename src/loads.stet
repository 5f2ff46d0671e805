// What the van takes to one laundry on one day.
import ./audit { Approved }
import ./bags { Batch }
import ./rules
import ./season { Day, Pieces }
import ./timetable

// One item's part of a load.
pub data Lot { pieces: Pieces, batches: List<Batch> }

// `lots` has an entry for each item, which has no bags if none of it is sent.
pub data Load { lots: List<Lot>, grams: Int, back: Day }

// Rule 5: the bags hold exactly these pieces, and none is empty or too heavy.
spec fn is_packed(lot: Lot, pieces: Int, piece_grams: Int, bag_grams: Int) -> Bool {
  lot.pieces == pieces
    and lot.batches.sum(batch => batch.bags * batch.pieces_each) == pieces
    and every batch in lot.batches {
      batch.bags > 0 and 0 < batch.pieces_each * piece_grams <= bag_grams
    }
}

// Returns none if nothing is sent.
pub fn find(approved: Approved, laundry: Size, day: Day) -> Load? {
  require laundry < approved.season.laundries.size, day < approved.season.day_count
  claim (result is none)
    == every plan in approved.plans { rules.pieces_sent(plan.washes, laundry, day) == 0 }
  claim if result is some(load) {
    load.grams == rules.grams_sent(approved.season, approved.plans, laundry, day)
      and load.lots.size == approved.plans.size
      and every item, plan in approved.plans {
        is_packed(
          load.lots[item],
          rules.pieces_sent(plan.washes, laundry, day),
          approved.season.items[item].grams,
          approved.season.bag_grams,
        )
      }
  }

  // The van is never sent with a load that the laundry would turn away.
  claim if result is some(load) {
    limits = approved.season.laundries[laundry]
    limits.min_grams <= load.grams <= limits.daily_grams
  }

  // The day that's given for its return is the one that the plan counts on.
  claim if result is some(load) {
    every plan in approved.plans {
      every wash in plan.washes {
        if wash.trip.laundry == laundry and wash.trip.sent == day { wash.trip.back == load.back }
      }
    }
  }

  season = approved.season
  if approved.plans.all(plan => plan.pieces_sent(laundry, day) == 0) { return none }

  var lots = List<Lot>()
  for item, plan in approved.plans {
    pieces = plan.pieces_sent(laundry, day)
    batches = bags.pack(pieces, season.items[item].grams, season.bag_grams)
    lots.push(Lot { pieces, batches })
  }

  back = timetable.first_day_back(season, laundry, day) else panic("an approved load comes back")
  Load { lots, grams: audit.grams_sent(season, approved.plans, laundry, day), back }
}
