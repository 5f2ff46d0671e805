// Rule 7, for drawn laundries that can't take a single piece.
import json
import ../agency
import ../bookings
import ../planner
import ../report
import ../samples { small_agency, small_bookings }
import ./agencies { Agency, Euros, Kilograms, Laundry }

type Cents = Int where 0 <= it <= 250
type Room = Int where 0 <= it <= 6000
type Turnaround = Int where 1 <= it <= 3

// A laundry that's shut has each weekday either closed as such, or closed date by date.
data DrawnLaundry {
  turnaround: Turnaround,
  grams: Room,
  min_grams: Room,
  prices: [Cents?; 2],
  shut_by_weekday: [Bool; 7]?,
}

// Returns it as a laundry for the sample agency, with no price for an item that it could take.
fn DrawnLaundry.made_useless(self) -> Laundry {
  var priced = Map<Text, Euros>(), weekdays = List<Text>(), dates = List<Text>()
  for at, (item, grams) in [("sheet", 800), ("towel", 500)] {
    cents = @prices[at] else continue
    if @shut_by_weekday is none and grams <= @grams { continue }
    priced[item] = Euros.units(cents)
  }

  if @shut_by_weekday is some(by_weekday) {
    for day in 0..17 {
      if by_weekday[day % 7] {
        weekdays.push_unique(["sat", "sun", "mon", "tue", "wed", "thu", "fri"][day % 7])
      } else {
        dates.push("2027-06-{(5 + day).zero_pad(2)}")
      }
    }
  }

  Laundry {
    turnaround_days: @turnaround,
    kg_per_day: Kilograms.units(@grams),
    min_kg: Kilograms.units(@min_grams),
    closed_weekdays: weekdays,
    closed_dates: dates,
    prices: priced,
  }
}

fn report_for(file: Agency) -> Text {
  report.text(planner.plan_season(bookings.read(agency.read(file.text()), small_bookings)))
}

// Slow's room is drawn too, so that the items often compete for it, but it always holds a towel.
// So is its minimum, which some number of towels always meets.
test "a laundry that can't take a single piece changes nothing in the report" (
  laundry: DrawnLaundry,
  slow_grams: Room,
  slow_minimum: Room,
  has_closing_wash: Bool,
) {
  var file = json.decode_strict<Agency>(small_agency)
  least = each(0, min(slow_minimum, slow_grams) / 500 * 500)
  file.laundries["Slow"].kg_per_day = Kilograms.units(max(slow_grams, 500))
  file.laundries["Slow"].min_kg = Kilograms.units(least)
  if not has_closing_wash { file.items["towel"].closing_wash = none }

  var listed: List<(Text, Laundry)> = file.laundries.map((name, entry) => (name, entry))
  listed.insert(each(0, 1), ("Useless", laundry.made_useless()))
  expect report_for(Agency { ..file, laundries: Map.of_pairs(listed) }) == report_for(file)
}
