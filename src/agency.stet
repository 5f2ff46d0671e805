// Reads the agency's file, which has all that the planner needs apart from the bookings.
must only panic explicitly

import json { Json }
import time
import ./closing_price
import ./input { Mistake, check_items_exist, json_mistake, with_tidy_names }
import ./rules
import ./scales
import ./season {
  DayCount, Grams, Item, Laundry, PieceGrams, Pieces, PriceCents, Season, Start, max_days,
}

// `season` has no stays yet. A villa has the number of pieces that it needs of each item.
pub data Agency { season: Season, villas: Map<Text, List<Pieces>> }
  where villas.all((_, needs) => needs.size == season.items.size)

type Euros = Decimal(2)
type Price = Euros where 0 <= it <= 10_000
type BuyPrice = Euros where 0.01 <= it <= 10_000
type Thousandths = Decimal(3)
type Kilograms = Thousandths where 0 <= it <= 1_000_000
type Weekday = mon | tue | wed | thu | fri | sat | sun

data AgencyFile {
  opens: time.Date,
  closes: time.Date,
  bag_kg: Kilograms,
  van: VanEntry,
  items: Map<Text, ItemEntry>,
  laundries: Map<Text, LaundryEntry>,
  villas: Map<Text, Map<Text, Pieces>>,
}

data VanEntry {
  weekdays: List<Weekday>,
  extra_dates: List<time.Date> = [],
  off_dates: List<time.Date> = [],
}

data ItemEntry {
  grams: PieceGrams,
  owned: Pieces,
  buy: BuyPrice,
  rent_per_week: Price?,
  closing_wash: Price?,
}

data LaundryEntry {
  turnaround_days: DayCount,
  kg_per_day: Kilograms,
  min_kg: Kilograms = 0,
  closed_weekdays: List<Weekday> = [],
  closed_dates: List<time.Date> = [],
  prices: Map<Text, Price>,
}

AgencyFile is Json

fn weekday(date: time.Date) -> Weekday { Weekday.all[date.weekday() - 1] }

fn VanEntry.runs_on(self, date: time.Date) -> Bool {
  (@weekdays.has(weekday(date)) or @extra_dates.has(date)) and not @off_dates.has(date)
}

fn LaundryEntry.is_open_on(self, date: time.Date) -> Bool {
  not @closed_weekdays.has(weekday(date)) and not @closed_dates.has(date)
}

fn AgencyFile.tidy_names(edit self) {
  @items = with_tidy_names(@items, "items")
  @laundries = with_tidy_names(@laundries, "laundries")
  @villas = with_tidy_names(@villas, "villas")
  for name, edit laundry in @laundries { laundry.prices = with_tidy_names(laundry.prices, name) }
  for name, edit linen in @villas { linen = with_tidy_names(linen, name) }
}

// A date outside the season would have no effect, and is likely to have the wrong year.
fn AgencyFile.check_in_season(self, dates: [time.Date], list: Str) {
  for date in dates {
    if date < @opens or date > @closes {
      fail Mistake { message: "{list} lists {date}, which is outside the season" }
    }
  }
}

// A laundry whose minimum leaves it no load that it could accept has no room. So like any other
// that can't take a single piece, it sets no closing price, and doesn't lower the floor.
fn AgencyFile.daily_grams(self, laundry: LaundryEntry) -> Grams {
  claim result == laundry.kg_per_day.units or (result == 0 and laundry.min_kg.units > 0)

  most = laundry.kg_per_day.units
  if laundry.min_kg == 0 { return most }
  weights = laundry.prices.keys().filter_map(name => @items.get(name)?.grams)
  if scales.can_weigh(weights, laundry.min_kg.units, most) { most } else { 0 }
}

// Returns each item's weight, or none if the laundry has no price for it.
fn AgencyFile.priced_grams(self, laundry: LaundryEntry) -> List<PieceGrams?> {
  claim result.size == @items.size

  @items.map((name, item) => if laundry.prices.has(name) { item.grams } else { none })
}

fn AgencyFile.item(self, name: Str, entry: ItemEntry, season: Season) -> Item {
  require season.laundries.size == @laundries.size
  claim if succeeds {
    result.wash_prices.size == @laundries.size and result.grams <= @bag_kg.units
  }

  claim if succeeds { result.start == Start { clean: entry.owned } }
  claim if succeeds {
    if entry.closing_wash is some(given) {
      result.closing_price == given.units
    } else {
      rules.is_closing_price(result.closing_price, season, result.grams, result.wash_prices)
    }
  }

  if entry.grams > @bag_kg.units {
    fail Mistake { message: "one \"{name}\" weighs more than a bag can hold" }
  }

  wash_prices: List<PriceCents?> =
    @laundries.map((_, laundry) => laundry.prices.get(name).map(price => PriceCents(price.units)))
  if wash_prices.all(price => price is none) {
    fail Mistake { message: "no laundry has a price for \"{name}\"" }
  }

  closing_cents = entry.closing_wash.map(price => PriceCents(price.units))
    else closing_price.set_by_laundries(season, entry.grams, wash_prices)
    else fail Mistake {
      message: "\"{name}\" needs a \"closing_wash\", since no laundry with a price for it has room"
        + " for one and can be sent a load that's back by the close",
    }

  Item {
    name,
    grams: entry.grams,
    owned: entry.owned,
    start: Start { clean: entry.owned },
    buy_price: entry.buy.units,
    weekly_rent: entry.rent_per_week.map(price => PriceCents(price.units)),
    wash_prices,
    closing_price: closing_cents,
  }
}

pub fn read(text: Str) -> Agency {
  claim if succeeds { result.season.stays.is_empty() }

  var file = json.decode_strict<AgencyFile>(text) catch e { fail json_mistake(text, e) }
  file.tidy_names()
  day_count = DayCount.of(time.days_between(file.opens, file.closes) + 1)
    else fail Mistake { message: "from \"opens\" to \"closes\" must be 1 to {max_days} days" }

  item_names = Set.of(file.items.keys())
  file.check_in_season(file.van.extra_dates, `"extra_dates"`)
  file.check_in_season(file.van.off_dates, `"off_dates"`)
  for name, laundry in file.laundries {
    file.check_in_season(laundry.closed_dates, "\"closed_dates\" of \"{name}\"")
    check_items_exist(laundry.prices.keys(), name, item_names)
  }

  var villas = Map<Text, List<Pieces>>()
  for name, linen in file.villas {
    invariant every _, needs in villas { needs.size == file.items.size }

    check_items_exist(linen.keys(), name, item_names)
    villas[name] = file.items.map((item, _) => linen.get(item) else 0)
  }

  dates = file.opens.through(file.closes)
  prove dates.size == day_count
  laundries = file.laundries.map((name, entry) => Laundry {
    name,
    turnaround: entry.turnaround_days,
    daily_grams: file.daily_grams(entry),
    min_grams: entry.min_kg.units,
    min_exceeds_changeover: closing_price.exceeds_changeover(
      entry.min_kg.units,
      file.priced_grams(entry),
      villas,
    ),
    is_open: dates.map(date => entry.is_open_on(date)),
  })

  // The items come last, since their closing prices depend on the calendars.
  calendars = Season {
    opens: file.opens,
    day_count,
    bag_grams: file.bag_kg.units,
    van_runs: dates.map(date => file.van.runs_on(date)),
    items: [],
    laundries,
    stays: [],
  }

  items = file.items.map((name, entry) => file.item(name, entry, calendars))
  Agency { season: Season { ..calendars, items }, villas }
}
