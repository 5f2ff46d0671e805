// Tiny seasons, and their lowest cost as found by trying everything. This is written from the rules
// in NOTES.md, and calls none of the program's code.
import time
import ./season { Away, InUse, Item, Laundry, Season, Start, Stay, UnderWay }

type Few = Int where 0 <= it <= 2
type Short = Int where 1 <= it <= 2
pub type Capacity = Int where 0 <= it <= 3
pub type Cheap = Int where 0 <= it <= 6
type TinyDay = Int where 0 <= it < day_count

pub data TinyItem {
  grams: Short,
  owned: Few,
  buy: Cheap,
  rent: Cheap?,
  slow: Cheap,
  express: Cheap?,
}

pub data TinyLaundry { turnaround: Short, capacity: Capacity, closed_on: TinyDay }
pub data TinyStay { delay: Few, nights: Short, needs: [Few; 2] }

pub data Tiny {
  items: [TinyItem; 2],
  laundries: [TinyLaundry; 2],
  stays: [TinyStay; 3],
  no_van_on: TinyDay,
}

const day_count = 12

// Returns the season with its first item or with both.
pub fn Tiny.season(self, item_count: Short) -> Season {
  Season {
    opens: time.Date.of(2027, 6, 5) else panic("that's a date"),
    day_count,
    bag_grams: 3,
    van_runs: List.filled_by(day_count, day => day != @no_van_on),
    items: @items[..item_count].map(item => Item {
      name: "sheet",
      grams: item.grams,
      owned: item.owned,
      start: Start { clean: item.owned },
      buy_price: 1 + 2 * item.buy,
      weekly_rent: item.rent.map(rent => 2 * rent),
      wash_prices: [item.slow / 2, item.express.map(price => price)],
      closing_price: min(item.slow / 2, item.express else 999),
    }),
    laundries: @laundries.map(laundry => Laundry {
      name: "laundry",
      turnaround: laundry.turnaround,
      daily_grams: laundry.capacity,
      is_open: List.filled_by(day_count, day => day != laundry.closed_on),
    }),
    // The stays are spread out, so that there's often just enough time to wash between them.
    stays: List.filled_by(@stays.size, at => Stay {
      villa: "Azul",
      arrive: 3 * at + @stays[at].delay,
      depart: 3 * at + @stays[at].delay + @stays[at].nights,
      needs: @stays[at].needs[..item_count].map(need => need),
    }),
  }
}

pub fn with_closing_prices(take season: Season, prices: [Cheap]) -> Season {
  for at, edit item in season.items { item.closing_price = prices[at] }
  season
}

// Up to one piece that's dirty, one that's away until a day, and one that's in use until a day.
pub data TinyStart { is_dirty: Bool, back: TinyDay?, depart: TinyDay?, rented: Few }

// Each item that has a piece in use has it in a stay of its own, which holds no other item.
pub fn with_starts(season: Season, starts: [TinyStart]) -> Season {
  var items = copy season.items, under_way = List<UnderWay>()
  for at, drawn in starts[..items.size] {
    edit start = items[at].start
    if drawn.is_dirty { start.dirty = 1 }
    if drawn.back is some(back) { start.away.push(Away { laundry: 0, back, pieces: 1 }) }

    depart = drawn.depart else continue
    under_way.push(UnderWay { villa: "villa {at}", depart })
    for other, edit item in items {
      item.start.in_use.push(
        if other == at {
          InUse { depart, own: 1, rented: drawn.rented }
        } else {
          InUse { depart, own: 0, rented: 0 }
        }
      )
    }
  }

  Season { ..season, items, origin: :stocktake(under_way) }
}

// Returns the season with its last two stays, and at most two pieces in each. A closing price above
// a laundry's makes every piece's last wash a choice, and more pieces would take too long to try.
pub fn with_few_pieces(season: Season) -> Season {
  most = 2 / season.items.size
  Season {
    ..season,
    stays: season.stays[1..].map(stay => Stay {
      ..stay,
      needs: stay.needs.map(need => min(need, most)),
    }),
  }
}

// Nights to add to a stay of one or two, which take it to each side of a week or a fortnight.
pub table Extension | nights: Int {
  short             | 0
  week              | 6
  fortnight         | 13
}

// Returns the season with each stay made longer, by idle days after its arrival. Nothing can be
// washed on those, so the search has no more choices than before.
pub fn with_long_stays(take season: Season, extensions: [Extension; 3]) -> Season {
  for at, extension in extensions {
    season = with_idle_days(season, season.stays[at].arrive + 1, extension.nights)
  }

  season
}

fn with_idle_days(season: Season, from: Int, count: Int) -> Season {
  idle = List.filled(count, false)
  Season {
    ..season,
    day_count: season.day_count + count,
    van_runs: season.van_runs[..from] + idle + season.van_runs[from..],
    laundries: season.laundries.map(laundry => Laundry {
      ..laundry,
      is_open: laundry.is_open[..from] + idle + laundry.is_open[from..],
    }),
    stays: season.stays.map(stay => Stay {
      ..stay,
      arrive: if stay.arrive < from { stay.arrive } else { stay.arrive + count },
      depart: if stay.depart < from { stay.depart } else { stay.depart + count },
    }),
  }
}

// One piece that one stay needs.
data Use { item: Int, arrive: Int, depart: Int }

pub fn lowest_cost(season: Season) -> Int {
  var needed = List<Use>()
  for stay in season.stays.sorted_by(stay => stay.arrive) {
    for item, count in stay.needs {
      for _ in 0..count {
        needed.push(Use { item, arrive: stay.arrive, depart: stay.depart })
      }
    }
  }

  // A piece that starts dirty is like one that came off a bed on the day before.
  var soiled = List<Use>()
  for item, entry in season.items {
    for _ in 0..entry.start.dirty { soiled.push(Use { item, arrive: -2, depart: -1 }) }
    for stay in entry.start.in_use {
      for _ in 0..stay.own { soiled.push(Use { item, arrive: -1, depart: stay.depart }) }
    }
  }

  lowest_from(season, needed, soiled, List.filled(season.items.size, 0), Map())
}

// Each use gets a rented piece, an unused one, or one that an earlier use soiled and that's washed
// in between. `taken` counts each item's unused pieces that didn't have to be bought.
fn lowest_from(
  season: Season,
  needed: [Use],
  soiled: [Use],
  taken: [Int],
  grams: Map<(Int, Int), Int>,
) -> Int {
  use = needed.first() else return lowest_at_close(season, soiled, grams)
  item = season.items[use.item]
  rest = needed[1..]

  var more_taken = copy taken
  fetched = item.start.away.filter(load => load.back <= use.arrive).sum(load => load.pieces)
  is_free = taken[use.item] < item.start.clean + fetched
  if is_free { more_taken[use.item] += 1 }
  price = if is_free { 0 } else { item.buy_price }
  var best = price + lowest_from(season, rest, soiled + [use], more_taken, grams)
  if item.weekly_rent is some(weekly) {
    var rent = 0
    for _ in use.arrive..use.depart by 7 { rent += weekly }
    best = min(best, rent + lowest_from(season, rest, soiled, taken, grams))
  }

  for at, earlier in soiled {
    if earlier.item != use.item or soiled[..at].has(earlier) { continue }
    for index, laundry in season.laundries {
      wash = item.wash_prices[index] else continue
      for sent in earlier.depart + 1..use.arrive {
        if not is_back_in_time(season, laundry, sent, use.arrive) { continue }
        var more_grams = copy grams
        more_grams.get_or_insert((index, sent), 0) += item.grams
        if (more_grams.get((index, sent)) else 0) > laundry.daily_grams { continue }
        still_soiled = soiled[..at] + soiled[at + 1..] + [use]
        best = min(best, wash + lowest_from(season, rest, still_soiled, taken, more_grams))
      }
    }
  }

  best
}

// This is above the cost of any plan for a tiny season.
const not_allowed = 1_000_000

// After its last use, each piece is charged the closing price, or is washed by the close. A wash
// that costs as much can only help by making up a laundry's minimum.
fn lowest_at_close(season: Season, soiled: [Use], grams: Map<(Int, Int), Int>) -> Int {
  // No piece weighs over 2 g, so this gives up once the rest can't make up the light loads.
  var missing = 0
  for (index, _), load in grams { missing += max(season.laundries[index].min_grams - load, 0) }
  if missing > 2 * soiled.size { return not_allowed }

  use = soiled.first() else return 0
  item = season.items[use.item]
  last_day = season.day_count - 1

  var best = item.closing_price + lowest_at_close(season, soiled[1..], grams)
  for index, laundry in season.laundries {
    wash = item.wash_prices[index] else continue
    if wash >= item.closing_price and laundry.min_grams == 0 { continue }
    for sent in use.depart + 1..last_day {
      if not is_back_in_time(season, laundry, sent, last_day) { continue }
      var more_grams = copy grams
      more_grams.get_or_insert((index, sent), 0) += item.grams
      if (more_grams.get((index, sent)) else 0) > laundry.daily_grams { continue }
      best = min(best, wash + lowest_at_close(season, soiled[1..], more_grams))
    }
  }

  best
}

fn is_back_in_time(season: Season, laundry: Laundry, sent: Int, deadline: Int) -> Bool {
  if not (season.van_runs[sent] and laundry.is_open[sent]) { return false }
  var work_left: Int = laundry.turnaround
  for day in sent + 1..=deadline {
    if not laundry.is_open[day] { continue }
    work_left -= 1
    if work_left <= 0 and season.van_runs[day] { return true }
  }

  false
}
