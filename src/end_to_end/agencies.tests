// An agency's file as a value that a test can change a field of. These types are the tests' own,
// and allow what the program refuses. A field that's none is left out of the file.
import json { Json }

pub type Euros = Decimal(2)
pub type Kilograms = Decimal(3)

pub data Agency {
  opens: Text = "2027-06-05",  // This is a Saturday.
  closes: Text,
  bag_kg: Kilograms,
  van: Van,
  items: Map<Text, Item>,
  laundries: Map<Text, Laundry>,
  villas: Map<Text, Map<Text, Int>>,
}

pub data Van {
  weekdays: List<Text>,
  extra_dates: List<Text>? = none,
  off_dates: List<Text>? = none,
}

pub data Item {
  grams: Int,
  owned: Int,
  buy: Euros,
  rent_per_week: Euros? = none,
  closing_wash: Euros? = none,
}

pub data Laundry {
  turnaround_days: Int = 2,
  kg_per_day: Kilograms = 50,
  min_kg: Kilograms? = none,
  closed_weekdays: List<Text>? = none,
  closed_dates: List<Text>? = none,
  prices: Map<Text, Euros>,
}

pub Agency is Json

pub fn Agency.text(self) -> Text { json.pretty(json.encode(self)) }

pub const every_weekday: List<Text> = ["mon", "tue", "wed", "thu", "fri", "sat", "sun"]

fn by_item<T: Copy>(sheet: T?, towel: T?, pillowcase: T?) -> Map<Text, T> {
  var given = Map<Text, T>()
  if sheet is some(value) { given["sheet"] = value }
  if towel is some(value) { given["towel"] = value }
  if pillowcase is some(value) { given["pillowcase"] = value }
  given
}

pub fn prices(
  sheet: Euros? = none,
  towel: Euros? = none,
  pillowcase: Euros? = none,
) -> Map<Text, Euros> {
  by_item(sheet, towel, pillowcase)
}

pub fn linen(sheet: Int? = none, towel: Int? = none, pillowcase: Int? = none) -> Map<Text, Int> {
  by_item(sheet, towel, pillowcase)
}

pub fn Agency.without_item(take self, item: Str) -> Agency {
  @items.retain((name, _) => name != item)
  for _, edit laundry in @laundries { laundry.prices.retain((name, _) => name != item) }
  for _, edit needs in @villas { needs.retain((name, _) => name != item) }
  self
}

pub fn june(day: Int) -> Text { "2027-06-{day.zero_pad(2)}" }

// Returns the bookings' file with these rows.
pub fn booked(rows: [Str]) -> Text {
  "villa,arrive,depart\n" + rows.map(row => "{row}\n").join("")
}

// With `two_stays`, four sheets are needed twice, and three are owned.
pub const one_villa = Agency {
  closes: "2027-07-02",
  bag_kg: 10,
  van: Van { weekdays: ["mon", "fri"] },
  items: Map.of_pairs([("sheet", Item { grams: 1000, owned: 3, buy: 10 })]),
  laundries: Map.of_pairs([("Slow", Laundry { prices: prices(sheet: 1) })]),
  villas: Map.of_pairs([("Azul", linen(sheet: 4))]),
}

pub const two_stays = booked(["Azul,2027-06-05,2027-06-12", "Azul,2027-06-19,2027-06-26"])

pub const two_villas = Agency {
  closes: "2027-06-13",
  bag_kg: 15,
  van: Van { weekdays: ["tue", "fri"] },
  items: Map.of_pairs([
    ("sheet", Item { grams: 750, owned: 4, buy: 16 }),
    ("towel", Item { grams: 500, owned: 2, buy: 9 }),
  ]),
  laundries: Map.of_pairs([("Slow", Laundry { prices: prices(sheet: 1.1, towel: 0.65) })]),
  villas: Map.of_pairs([("Azul", linen(sheet: 2, towel: 2)), ("Brisa", linen(sheet: 2))]),
}

pub const two_laundries = Agency {
  closes: "2027-07-05",
  bag_kg: 10,
  van: Van { weekdays: ["mon", "fri"] },
  items: Map.of_pairs([
    ("sheet", Item { grams: 1000, owned: 4, buy: 10, rent_per_week: 4.5 }),
    ("towel", Item { grams: 500, owned: 7, buy: 3 }),
  ]),
  laundries: Map.of_pairs([
    ("Slow", Laundry { turnaround_days: 5, prices: prices(sheet: 1, towel: 0.5) }),
    ("Express", Laundry { turnaround_days: 1, prices: prices(sheet: 2.2, towel: 1.2) }),
  ]),
  villas: Map.of_pairs([("Azul", linen(sheet: 3, towel: 2)), ("Brisa", linen(sheet: 2, towel: 1))]),
}
