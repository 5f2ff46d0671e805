// Writes a plan out for the people who run the linen room.
import unicode
import zone
import ./audit { Approved }
import ./cost
import ./loads
import ./planner { Outcome }
import ./season { Day, Season }
import ./tightness

const tight_days_shown = 10

type Euros = Decimal(2)
type Kilograms = Decimal(3)

fn euros(cents: Int) -> Text { "€{Euros.units(cents).text().with_commas()}" }

fn kilograms(grams: Int) -> Text {
  "{Kilograms.units(grams).text().without_trailing_zeros()} kg"
}

fn date(season: Season, day: Day) -> Text {
  zone.format("%a %Y-%m-%d", season.date(day).start_of_day())
}

fn section(title: Str, body: Str) -> Text {
  "{title}\n{if body.is_empty() { "Nothing.\n" } else { body }}"
}

// Returns no text if there are no rows. The first `left` columns are words, and the rest numbers.
fn columns(headings: List<Text>, left: Size, rows: List<List<Text>>) -> Text {
  if rows.is_empty() { return "" }
  alignments =
    List<unicode.Align>.filled_by(headings.size, at => if at < left { :left } else { :right })
  unicode.format_table([headings] + rows, alignments)
}

fn heading(season: Season) -> Text {
  span = "{date(season, 0)} to {date(season, season.day_count - 1)}"
  under_way = season.origin.stays_under_way().size
  "Linen plan for {(under_way + season.stays.size).with_noun("stay")}, {span}\n"
}

fn purchase(approved: Approved) -> Text {
  is_counted = approved.season.origin is :stocktake(_)
  var rows = List<List<Text>>()
  for index, item in approved.season.items {
    plan = approved.plans[index]
    price = euros(cost.of_item(item, plan).purchase)
    stock = item.start.stock()
    var row: List<Text> = [item.name, "{item.owned}"]
    if is_counted { row.push("{stock}") }
    rows.push(row + ["{plan.bought}", "{stock + plan.bought}", price])
  }

  if is_counted {
    section("BUY NOW", columns(["Item", "Owned", "Counted", "Buy", "Stock", "Cost"], 1, rows))
  } else {
    section("BUY BEFORE THE SEASON", columns(["Item", "Owned", "Buy", "Stock", "Cost"], 1, rows))
  }
}

fn tightest_dates(approved: Approved) -> Text {
  headings: List<Text> = [
    "Date", "Tightest item", "Needed", "Rented", "Back that morning", "Left clean",
  ]
  days = tightness.tightest_days(approved)
  rows: List<List<Text>> = days.first_items(tight_days_shown).map(pinch => [
    date(approved.season, pinch.day),
    approved.season.items[pinch.item].name,
    "{pinch.needed}",
    "{pinch.rented}",
    "{pinch.just_back}",
    "{pinch.left_clean}",
  ])

  section("TIGHTEST DATES", columns(headings, 2, rows))
}

// Describes what's rented for the stays with these dates, which are at these positions in the
// season's list. It returns no text if nothing is.
fn rental_order(approved: Approved, arrive: Day, depart: Day, stays: [Int]) -> Text {
  season = approved.season
  var rows = List<List<Text>>()
  for index, item in season.items {
    var pieces = 0, villas = List<Text>()
    for at in stays {
      rented = approved.plans[index].fittings[at].rented
      if rented == 0 { continue }
      pieces += rented
      villas.push("{rented} for {season.stays[at].villa}")
    }

    if pieces > 0 { rows.push(["", "{pieces}", item.name, villas.join(", ")]) }
  }

  if rows.is_empty() { return "" }
  "{date(season, arrive)} to {date(season, depart)}\n{unicode.format_table(rows, [:left, :right])}"
}

fn rentals(approved: Approved) -> Text {
  stays = approved.season.stays
  positions = List.filled_by(stays.size, at => at)
  by_dates = positions.group_by(at => (stays[at].arrive, stays[at].depart))
  var body = ""
  for (arrive, depart) in by_dates.keys().sorted() {
    body += rental_order(approved, arrive, depart, by_dates[(arrive, depart)])
  }

  section("RENT", body)
}

// Describes what goes to one laundry on one day. It returns no text if nothing does.
fn load_sheet(approved: Approved, laundry: Size, day: Day) -> Text {
  season = approved.season
  load = loads.find(approved, laundry, day) else return ""
  var rows = List<List<Text>>(), bag_count = 0
  for item, lot in load.lots {
    if lot.pieces == 0 { continue }
    bag_count += lot.batches.sum(batch => batch.bags)
    packing = lot.batches.map(batch => "{batch.bags.with_noun("bag")} of {batch.pieces_each}")
    rows.push(["", "{lot.pieces}", season.items[item].name, packing.join(", ")])
  }

  amount = "{bag_count.with_noun("bag")}, {kilograms(load.grams)}"
  "{date(season, day)} to {season.laundries[laundry].name}: {amount}, back {date(season, load.back)}\n"
    + unicode.format_table(rows, [:left, :right])
}

fn bags_to_send(approved: Approved) -> Text {
  var body = ""
  for day in 0..approved.season.day_count {
    for laundry in 0..approved.season.laundries.size { body += load_sheet(approved, laundry, day) }
  }

  section("BAGS TO SEND", body)
}

fn costs(outcome: Outcome) -> Text {
  sum = outcome.cost
  rows: List<List<Text>> = [
    ["Buying", euros(sum.purchase)],
    ["Renting", euros(sum.rental)],
    ["Washing", euros(sum.washing)],
    ["Washing what's dirty at the close", euros(sum.closing_wash)],
    ["Total", euros(outcome.total())],
  ]

  verdict = if outcome.is_cheapest() {
    "No plan is cheaper."
  } else {
    "No plan can cost less than {euros(outcome.floor)}."
  }

  section("COST", "{unicode.format_table(rows, [:left, :right])}{verdict}\n")
}

pub fn text(outcome: Outcome) -> Text {
  approved = outcome.approved
  [
    heading(approved.season),
    costs(outcome),
    purchase(approved),
    tightest_dates(approved),
    rentals(approved),
    bags_to_send(approved),
  ].join("\n")
}
