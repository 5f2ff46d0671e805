// What the planner knows about a season. Days count from the day that it opens, and items and
// laundries are known by their positions in its lists.
import time

// The brief gives no limits. These are far beyond any agency's needs, and keep the sums exact.
pub const max_days = 731
pub const max_pieces = 1_000_000_000

pub type Day = Int where 0 <= it < max_days
pub type DayCount = Int where 1 <= it <= max_days
pub type Pieces = Int where 0 <= it <= max_pieces
pub type PriceCents = Int where 0 <= it <= 1_000_000
pub type PieceGrams = Int where 1 <= it <= 100_000
pub type Grams = Int where 0 <= it <= 1_000_000_000

// One item's pieces in a load that was sent to a laundry before the first day.
pub data Away { laundry: Size, back: Day, pieces: Pieces }

// One item's pieces on the beds of a stay that's under way, which come off on the day `depart`.
pub data InUse { depart: Day, own: Pieces, rented: Pieces }

// Where an item's pieces are on the first morning, before the van comes or anything is bought.
// `in_use` has an entry for each of the season's stays under way, in the same order.
pub data Start { clean: Pieces, dirty: Pieces = 0, away: List<Away> = [], in_use: List<InUse> = [] }

// How many of the pieces are ours.
pub fn Start.stock(self) -> Int {
  @clean + @dirty + @away.sum(load => load.pieces) + @in_use.sum(stay => stay.own)
}

// How many of our pieces are dirty, or will be when they come off the beds.
pub fn Start.unwashed(self) -> Int { @dirty + @in_use.sum(stay => stay.own) }

// A kind of linen, such as a double sheet. Prices are for one piece.
pub data Item {
  name: Text,
  grams: PieceGrams,
  owned: Pieces,  // This is only shown. A plan goes by `start`.
  start: Start,
  buy_price: PriceCents,
  weekly_rent: PriceCents?,        // This is none if the item can't be rented.
  wash_prices: List<PriceCents?>,  // There's one for each laundry, or none if it won't take it.
  closing_price: PriceCents,       // This washes a piece that's still dirty when the season closes.
} where wash_prices.any(price => price is not none)

pub data Laundry {
  name: Text,
  turnaround: DayCount,  // This counts the days that it's open, after the day of the drop-off.
  // The most that it accepts in a day. This is 0, whatever its `kg_per_day`, if its minimum rules
  // out every load of whole pieces.
  daily_grams: Grams,
  min_grams: Grams = 0,  // It accepts no load that's lighter.
  // Whether its minimum is above its full changeover. This only affects the closing prices.
  min_exceeds_changeover: Bool = false,
  is_open: List<Bool>,  // There's one for each day.
}

// A booking. Its linen goes on the beds on the day of arrival, and comes off on departure.
pub data Stay {
  villa: Text,
  arrive: Day,
  depart: Day,
  needs: List<Pieces>,  // There's one for each item.
} where arrive < depart

// A stay that arrived before the first day. Its linen is in each item's start, but the stay itself
// is kept apart, since it has to be counted and listed even if the agency has no items.
pub data UnderWay { villa: Text, depart: Day }

// After a stocktake, a season is just what's left of the agency's, and opens on the stocktake's
// day. The stays that are under way then aren't among its `stays`, since their beds are already
// made.
pub type Origin = opening_day | stocktake(stays_under_way: List<UnderWay>)

pub fn Origin.stays_under_way(self) -> [UnderWay] {
  match self {
    :opening_day => []
    :stocktake(stays) => stays
  }
}

// Whether the start has an entry for each of these stays, whose pieces come off when it departs.
fn Start.has_beds_for(self, stays: [UnderWay]) -> Bool {
  @in_use.size == stays.size and every at, stay in stays { @in_use[at].depart == stay.depart }
}

pub data Season {
  opens: time.Date,
  day_count: DayCount,
  bag_grams: Grams,
  van_runs: List<Bool>,  // There's one for each day.
  items: List<Item>,
  laundries: List<Laundry>,
  stays: List<Stay>,
  origin: Origin = :opening_day,
}
  where van_runs.size == day_count,
    laundries.all(laundry => laundry.is_open.size == day_count),
    items.all(item => item.wash_prices.size == laundries.size and item.grams <= bag_grams),
    items.all(item => item.start.away.all(load => load.back < day_count)),
    items.all(item => item.start.in_use.all(stay => stay.depart < day_count)),
    items.all(item => item.start.has_beds_for(origin.stays_under_way())),
    stays.all(stay => stay.needs.size == items.size and stay.depart < day_count)

pub fn Season.date(self, day: Day) -> time.Date {
  @opens.plus_days(day) else panic("every day of a season has a date")
}

// Returns none if the date is outside the season.
pub fn Season.day_of(self, date: time.Date) -> Day? {
  claim if result is some(day) { day < @day_count }

  day = time.days_between(@opens, date)
  if 0 <= day < @day_count { day } else { none }
}

// Returns the items' positions. Light items go last, since they can fill the gaps in a load.
pub fn Season.heaviest_first(self) -> List<Int> {
  List.filled_by(@items.size, item => item).sorted_by(item => -@items[item].grams)
}
