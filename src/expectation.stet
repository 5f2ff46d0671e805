// Writes the stocktake that a plan expects on one morning, before the van comes.
import json
import ./audit { Approved }
import ./ledger { Counts }
import ./season { Day, Season }
import ./stocktake { is_under_way }

// So many pieces of the item at this position.
data Tally { item: Size, pieces: Int }

fn morning_counts(approved: Approved, item: Size, day: Day) -> Counts {
  if day > 0 { return approved.counts[item][day - 1] }
  ledger.first_counts(approved.season.items[item].start, approved.plans[item])
}

// Returns what's away for each return day and laundry. A load that's due that day isn't back yet.
fn loads_away(approved: Approved, day: Day) -> Map<(Day, Size), List<Tally>> {
  var loads = Map<(Day, Size), List<Tally>>()
  for item, plan in approved.plans {
    var away = Map<(Day, Size), Int>()
    for load in approved.season.items[item].start.away {
      if day <= load.back {
        away.get_or_insert((load.back, load.laundry), 0) += load.pieces
      }
    }

    for wash in plan.washes {
      trip = wash.trip
      if trip.sent < day <= trip.back {
        away.get_or_insert((trip.back, trip.laundry), 0) += wash.pieces
      }
    }

    for back_from, pieces in away {
      if pieces > 0 {
        loads.get_or_insert(back_from, []).push(Tally { item, pieces })
      }
    }
  }

  loads
}

// Returns the villas that have a stay under way. None has more than one.
fn occupied_villas(season: Season, day: Day) -> List<Text> {
  arrived = season.stays.filter(stay => is_under_way(stay, day)).map(stay => stay.villa)
  still_there = season.origin.stays_under_way().filter(stay => day <= stay.depart)
  arrived + still_there.map(stay => stay.villa)
}

// Returns the rented pieces on each occupied villa's beds. One that rents nothing is listed too, so
// that the stocktake is refused if its stay goes missing from the bookings.
fn rented_in_villas(approved: Approved, day: Day) -> Map<Text, List<Tally>> {
  var villas = Map.of(occupied_villas(approved.season, day), villa => (villa, List<Tally>()))
  for item, plan in approved.plans {
    for at, stay in approved.season.origin.stays_under_way() {
      pieces = approved.season.items[item].start.in_use[at].rented
      if pieces == 0 or stay.depart < day { continue }
      villas[stay.villa].push(Tally { item, pieces })
    }

    for at, stay in approved.season.stays {
      pieces = plan.fittings[at].rented
      if pieces == 0 or not is_under_way(stay, day) { continue }
      villas[stay.villa].push(Tally { item, pieces })
    }
  }

  villas
}

fn by_name(season: Season, tallies: [Tally]) -> Text {
  members = tallies.map(tally => "{json.quote(season.items[tally.item].name)}: {tally.pieces}")
  "\{{members.join(", ")}}"
}

// Gives each entry a line of its own, so that it's easy to correct.
fn on_lines(entries: [Text]) -> Text {
  if entries.is_empty() { "" } else { "\n    {entries.join(",\n    ")}\n  " }
}

pub fn as_json(approved: Approved, day: Day) -> Text {
  require day < approved.season.day_count

  season = approved.season
  var clean = List<Tally>(), dirty = List<Tally>()
  for item in 0..season.items.size {
    counts = morning_counts(approved, item, day)
    clean.push(Tally { item, pieces: counts.clean })
    dirty.push(Tally { item, pieces: counts.dirty })
  }

  loads = loads_away(approved, day)
  away = loads.keys().sorted().map(((back, laundry)) => {
    name = json.quote(season.laundries[laundry].name)
    pieces = by_name(season, loads[(back, laundry)])
    "\{\"laundry\": {name}, \"back\": \"{season.date(back)}\", \"pieces\": {pieces}}"
  })

  villas = rented_in_villas(approved, day)
  rented =
    villas.keys().sorted().map(villa => "{json.quote(villa)}: {by_name(season, villas[villa])}")
  """
    \{
      "date": "{season.date(day)}",
      "clean": {by_name(season, clean)},
      "dirty": {by_name(season, dirty)},
      "away": [{on_lines(away)}],
      "rented": \{{on_lines(rented)}}
    }

    """
}
