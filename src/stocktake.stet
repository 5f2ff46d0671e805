// What's really there on one morning, and the rest of the season that it leaves to plan.
import ./rules
import ./season { Away, Day, InUse, Item, Laundry, Pieces, Season, Start, Stay, UnderWay, max_days }

// A load that's still at its laundry. `pieces` has an entry for each item.
pub data LoadAway { laundry: Size, back: Day, pieces: List<Pieces> }

// Its days count from the day that the season opens. Each list of pieces has an entry for each
// item.
pub data Stocktake {
  day: Day,
  clean: List<Pieces>,
  dirty: List<Pieces>,
  away: List<LoadAway>,
  rented: Map<Text, List<Pieces>>,  // A villa that's left out rents nothing.
}

// Whether the stay's linen is on the beds that morning.
pub fn is_under_way(stay: Stay, day: Day) -> Bool { stay.arrive < day <= stay.depart }

fn Stocktake.rented_in(self, stay: Stay, item: Size) -> Pieces {
  pieces = @rented.get(stay.villa) else return 0
  pieces[item]
}

// Returns where the item's pieces are, with days that count from the stocktake.
fn Stocktake.start(self, stays: [Stay], item: Size) -> Start {
  claim rules.is_as_counted(result, self, stays, item)
  claim every day in 0..max_days {
    rules.still_in_use(result, day)
      == stays.sum(stay => if stay.arrive < @day and @day + day < stay.depart {
        rules.entry(stay.needs, item)
      } else {
        0
      })
  }

  Start {
    clean: @clean[item],
    dirty: @dirty[item],
    away: @away.map(load => Away {
      laundry: load.laundry,
      back: load.back - @day,
      pieces: load.pieces[item],
    }),
    in_use: stays.filter(stay => is_under_way(stay, @day)).map(stay => InUse {
      depart: stay.depart - @day,
      own: stay.needs[item] - @rented_in(stay, item),
      rented: @rented_in(stay, item),
    }),
  }
}

// Returns the stays that arrive that day or later, with days that count from it.
fn still_to_come(stays: [Stay], first: Day) -> List<Stay> {
  claim every item: Size {
    every day in 0..max_days {
      rules.needed_on(result, item, day)
        == stays.sum(stay => if first <= stay.arrive <= first + day < stay.depart {
          rules.entry(stay.needs, item)
        } else {
          0
        })
    }
  }

  stays
    .filter(stay => stay.arrive >= first)
    .map(stay => Stay { ..stay, arrive: stay.arrive - first, depart: stay.depart - first })
}

// Returns a season that opens on the stocktake's day. Its closing prices are the whole season's.
pub fn Stocktake.rest_of(self, season: Season) -> Season {
  require @day < season.day_count
  claim rules.has_same_terms(result, season, @day) and rules.has_later_stays(result, season, @day)
  claim every at, item in result.items { rules.is_as_counted(item.start, self, season.stays, at) }

  // No guest is forgotten or counted twice: each night needs what it did in the whole season.
  claim every at, item in result.items {
    every day in 0..result.day_count {
      rules.needed_on(result.stays, at, day) + rules.still_in_use(item.start, day)
        == rules.needed_on(season.stays, at, @day + day)
    }
  }

  under_way = season.stays.filter(stay => is_under_way(stay, @day))
  Season {
    opens: season.date(@day),
    day_count: season.day_count - @day,
    bag_grams: season.bag_grams,
    van_runs: season.van_runs[@day..],
    items: List.filled_by(season.items.size, item => Item {
      ..season.items[item],
      start: @start(season.stays, item),
    }),
    laundries: season.laundries.map(laundry => Laundry {
      ..laundry,
      is_open: laundry.is_open[@day..],
    }),
    stays: still_to_come(season.stays, @day),
    origin: :stocktake(under_way.map(stay => UnderWay {
      villa: stay.villa,
      depart: stay.depart - @day,
    })),
  }
}
