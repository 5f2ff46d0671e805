import ./samples { small_agency }

fn calendar(days: [Bool]) -> Text {
  days.map(is_on => if is_on { "x" } else { "." }).join("")
}

// Returns the message for the sample with one change.
fn mistake(from: Str, to: Str) -> Text {
  _ = read(small_agency.replace(from, to)) catch e { return e.message }
  "no mistake"
}

test "prices become cents, weights become grams, and what's left out is none" {
  agency = read(small_agency)
  expect agency.season.items == [
    Item {
      name: "sheet",
      grams: 800,
      owned: 8,
      start: Start { clean: 8 },
      buy_price: 1250,
      weekly_rent: 300,
      wash_prices: [90, 200],
      closing_price: 90,
    },
    Item {
      name: "towel",
      grams: 500,
      owned: 6,
      start: Start { clean: 6 },
      buy_price: 600,
      weekly_rent: none,
      wash_prices: [50, none],
      closing_price: 50,
    },
  ]
  expect agency.season.bag_grams == 4500
  expect agency.season.laundries.map(laundry => Int(laundry.daily_grams)) == [20_000, 2500]
  expect agency.season.laundries.map(laundry => Int(laundry.turnaround)) == [3, 1]
  expect agency.villas.values() == [[4, 6], [6, 0]]
}

test "a minimum is read like a day's capacity, and is 0 if it's left out" {
  (kg, grams) = each(("0", 0), ("0.001", 1), ("12.5", 12_500), ("1000000", 1_000_000_000))
  roomy = small_agency.replace(`"kg_per_day": 20`, `"kg_per_day": 1000000`)
  season = read(roomy.replace(`"min_kg": 0`, "\"min_kg\": {kg}")).season
  expect season.laundries.map(laundry => Int(laundry.min_grams)) == [grams, 0]
}

test "a bad minimum is refused in the same words as a bad capacity" {
  kg = each("-1", "0.0001", "1000000.001", `"four"`, "null", "true")
  message = mistake(`"min_kg": 0`, "\"min_kg\": {kg}")
  expect message.contains("Slow.min_kg")
  expect message.replace("min_kg", "kg_per_day")
    == mistake(`"kg_per_day": 20`, "\"kg_per_day\": {kg}")
}

test "a closing wash that's given is used, whether it's above or below the laundries' prices" {
  (euros, cents) = each(("0", 0), ("0.25", 25), ("1.5", 150), ("10000", 1_000_000))
  text = small_agency.replace(`"closing_wash": 0.5`, "\"closing_wash\": {euros}")
  expect read(text).season.items.map(item => Int(item.closing_price)) == [90, cents]
}

// It's open on the season's last two Mondays, or on just the last.
test "a laundry sets the closing price if it has room for just one piece, on just one trip" {
  (kg, closed, cents) =
    each(("0.799", "07", 90), ("0.8", "07", 10), ("0.8", `07", "2027-06-14`, 90))
  weekdays = `"closed_weekdays": ["tue", "wed", "thu", "fri", "sat", "sun"]`
  once = "{weekdays}, \"closed_dates\": [\"2027-06-{closed}\"]"
  text = small_agency.replace(`2.5, "prices"`, "{kg}, {once}, \"prices\"").replace("2.00", "0.10")
  expect read(text).season.items[0].closing_price == cents
}

// Express only takes sheets, of which three weigh 2.4 kg. Five towels would weigh 2.5 kg.
test "a laundry with a minimum sets the closing price if some load can meet its limits" {
  (kg, cents) = each(("2.4", 10), ("2.401", 90))
  text = small_agency.replace(`2.5, "prices"`, "2.5, \"min_kg\": {kg}, \"prices\"")
  expect read(text.replace("2.00", "0.10")).season.items[0].closing_price == cents
}

type Need = Int where 0 <= it <= 3
type WholeEuros = Int where 0 <= it <= 9
type Excess = Int where -1 <= it <= 1

// Its minimum is `excess` grams above its full changeover. It has prices for sheets and towels.
data Offer { prices: [WholeEuros?; 2], excess: Excess, has_room: Bool }

fn by_item(numbers: [Int?]) -> Text {
  members = [0, 1].filter_map(at => numbers[at].map(n => "\"{["sheet", "towel"][at]}\": {n}"))
  "\{{members.join(", ")}}"
}

test "the closing price is the lowest that a full changeover can get, or else the lowest" (
  offers: [Offer; 3],
  villas: [[Need; 2]; 2],
) {
  var laundries = List<Text>(), usual = List<Int>(), others = List<Int>()
  for at, offer in offers {
    sheets = if offer.prices[0] is none { 0 } else { villas[0][0] + villas[1][0] }
    towels = if offer.prices[1] is none { 0 } else { villas[0][1] + villas[1][1] }
    least = max(800 * sheets + 500 * towels + offer.excess, 0)
    laundries.push("""
      "{at}": \{
        "turnaround_days": 1, "kg_per_day": {if offer.has_room { 50 } else { 0 }},
        "min_kg": {Thousandths.units(least)},
        "prices": {by_item(offer.prices.map(price => price.map(euros => Int(euros))))}
      }
      """)

    euros = offer.prices[0] else continue
    if not offer.has_room { continue }
    if offer.excess <= 0 { usual.push(100 * euros) } else { others.push(100 * euros) }
  }

  linen = villas.map(needs => by_item([Int(needs[0]), Int(needs[1])]))
  text = """
    {small_agency.cut_text(`"laundries"`).0}
      "laundries": \{
        {laundries.join(", ")},
        "Towels": \{"turnaround_days": 1, "kg_per_day": 50, "prices": \{"towel": 0}}
      },
      "villas": \{"Azul": {linen[0]}, "Brisa": {linen[1]}}
    }
    """
  cents = usual.min() else others.min() else {
    expect read(text) fails Mistake { .. }
    return
  }

  // Towels have a closing wash.
  expect read(text).season.items.map(item => Int(item.closing_price)) == [cents, 50]
}

// The van runs on the season's first day, and on its last, which is 16 days later.
test "a laundry sets the closing price only if it can return a load by the close" {
  (days, cents) = each((16, 10), (17, 90))
  text = small_agency.replace(`"turnaround_days": 1`, "\"turnaround_days\": {days}")
  expect read(text.replace("2.00", "0.10")).season.items[0].closing_price == cents
}

test "weekdays and dates make each calendar" {
  season = read(small_agency).season
  expect calendar(season.van_runs) == "x.x...xxxx.x.xx.x"
  expect calendar(season.laundries[0].is_open) == "x.xxxxxx.xx.xxx.x"
  expect calendar(season.laundries[1].is_open) == "xxxxxxxxxxxxxxxxx"
}

test "a day off wins over an extra day" {
  season = read(small_agency.replace("2027-06-09", "2027-06-13")).season
  expect not season.van_runs[8]
}

test "entries that don't agree with each other are refused" {
  expect mistake("2027-06-21", each("2027-06-04", "2029-06-05"))
    == `from "opens" to "closes" must be 1 to 731 days`
  expect mistake(`{"sheet": 6}`, `{"shet": 6}`)
    == `"Brisa" lists "shet", which isn't one of the items`
  expect mistake(`{"sheet": 2.00}`, `{"mat": 2}`)
    == `"Express" lists "mat", which isn't one of the items`
  expect mistake(`, "towel": 0.50`, "") == `no laundry has a price for "towel"`
  expect mistake("4.5", "0.799") == `one "sheet" weighs more than a bag can hold`
  expect mistake("Brisa", each(" ", `a\nb`))
    == `a name in "villas" is blank or has a control character`
}

test "a bad value, a misspelled field or a repeated name is refused, and named" {
  expect mistake("12.50", each("0", "-1", "12.505", "10000.01")).contains("buy")
  expect mistake("0.5}", each("-0.01}", "0.255}", "10000.01}")).contains("closing_wash")
  expect mistake(`"turnaround_days": 1`, `"turnaround_days": 0`).contains("turnaround_days")
  expect mistake("closed_dates", "closed_days").contains("closed_days")
  expect mistake(`"wed"`, `"wednesday"`).contains("weekdays")
  expect mistake("Brisa", "Azul") == "line 24: villas.Azul: appears twice"
  expect mistake("4.5,", "4.5") == "must be JSON, but has a syntax error at line 5, column 3"
}

// `sample` is the date that the sample has in that list.
table DateList | sample: Str {
  extra_dates  | "2027-06-13"
  off_dates    | "2027-06-09"
  closed_dates | "2027-06-16"
}

// The sample season is from the 5th to the 21st of June.
test "every date that's listed is on its calendar, or else the file is refused" {
  list = each(DateList.all)
  year = each(2026, 2027, 2028)
  day = each(3..24)
  is_first = each(true, false)
  date = "{year}-06-{day.zero_pad(2)}"
  listed = if is_first { "{date}\", \"{list.sample}" } else { "{list.sample}\", \"{date}" }
  if year != 2027 or day < 5 or day > 21 {
    message = mistake(list.sample, listed)
    expect message.contains(date) and message.contains(list.name)
    expect message.contains("Slow") == (list is :closed_dates)
    return
  }

  season = read(small_agency.replace(list.sample, listed)).season
  match list {
    :extra_dates => expect season.van_runs[day - 5] == (date != DateList.off_dates.sample)
    :off_dates => expect not season.van_runs[day - 5]
    :closed_dates => expect not season.laundries[0].is_open[day - 5]
  }
}
