// Reads a stocktake's file, and checks it against the agency and its bookings.
must only panic explicitly

import json { Json }
import time
import ./agency { Agency }
import ./input { Mistake, check_items_exist, checked_name, json_mistake, with_tidy_names }
import ./season { Day, Pieces, Season, max_pieces }
import ./stocktake { LoadAway, Stocktake, is_under_way }

type PiecesByName = Map<Text, Pieces>

data StocktakeFile {
  date: time.Date,
  clean: PiecesByName,
  dirty: PiecesByName,
  away: List<AwayEntry> = [],
  rented: Map<Text, PiecesByName> = Map(),
}

data AwayEntry { laundry: Text, back: time.Date, pieces: PiecesByName }

StocktakeFile is Json

fn mistake(owner: Str, problem: Str) -> Mistake { Mistake { message: "{owner} {problem}" } }

// Returns an entry for each item, which is none if the list leaves it out.
fn by_item(season: Season, typed: PiecesByName, owner: Str) -> List<Pieces?> {
  claim if succeeds { result.size == season.items.size }

  listed = with_tidy_names(typed, owner)
  check_items_exist(listed.keys(), owner, Set.of(season.items.map(item => item.name)))
  season.items.map(item => listed.get(item.name))
}

// An item that's left out may have been forgotten, so it isn't taken as none.
fn read_count(season: Season, typed: PiecesByName, field: Str) -> List<Pieces> {
  listed = by_item(season, typed, field)
  var pieces = List<Pieces>()
  for at, item in season.items {
    pieces.push(listed[at] else fail mistake("\"{field}\"", "leaves out \"{item.name}\""))
  }

  pieces
}

fn read_load_away(season: Season, day: Day, entry: AwayEntry) -> LoadAway {
  name = checked_name(entry.laundry, "laundry")
  laundry = season.laundries.find_where(known => known.name == name)
    else fail mistake(`"away"`, "lists \"{name}\", which isn't one of the laundries")

  subject = "the load that's back from \"{name}\" on {entry.back}"
  if entry.back < season.date(day) { fail mistake(subject, "is before the stocktake's \"date\"") }
  back = season.day_of(entry.back) else fail mistake(subject, "is after the close")
  if not season.van_runs[back] {
    fail mistake(subject, "is on a day when the van doesn't run")
  }

  if not season.laundries[laundry].is_open[back] {
    fail mistake(subject, "is on a day when that laundry is shut")
  }

  pieces: List<Pieces> = by_item(season, entry.pieces, "pieces").map(count => count else 0)
  for at, item in season.items {
    if pieces[at] > 0 and item.wash_prices[laundry] is none {
      fail mistake(subject, "holds \"{item.name}\", which that laundry has no price for")
    }
  }

  LoadAway { laundry, back, pieces }
}

fn read_rental(season: Season, villa: Str, needs: [Pieces], typed: PiecesByName) -> List<Pieces> {
  require needs.size == season.items.size

  pieces: List<Pieces> = by_item(season, typed, villa).map(count => count else 0)
  for at, item in season.items {
    if pieces[at] == 0 { continue }
    gives = "gives \"{villa}\" {pieces[at]} of \"{item.name}\""
    if item.weekly_rent is none { fail mistake(`"rented"`, "{gives}, which can't be rented") }
    if pieces[at] > needs[at] {
      fail mistake(`"rented"`, "{gives}, but it needs {needs[at]}")
    }
  }

  pieces
}

fn read_rentals(
  agency: Agency,
  season: Season,
  day: Day,
  typed: Map<Text, PiecesByName>,
) -> Map<Text, List<Pieces>> {
  occupied =
    Map.of(season.stays.filter(stay => is_under_way(stay, day)), stay => (stay.villa, stay.needs))
  var rented = Map<Text, List<Pieces>>()
  for villa, pieces in with_tidy_names(typed, "rented") {
    if not agency.villas.has(villa) {
      fail mistake(`"rented"`, "lists \"{villa}\", which isn't one of the villas")
    }

    needs = occupied.get(villa) else fail mistake(
      `"rented"`,
      "lists \"{villa}\", which has no stay under way. The bookings must include stays under way",
    )
    rented[villa] = read_rental(season, villa, needs, pieces)
  }

  rented
}

// Returns the rest of the season, which is the agency's with its stays.
pub fn read(agency: Agency, season: Season, text: Str) -> Season {
  file = json.decode_strict<StocktakeFile>(text) catch e { fail json_mistake(text, e) }
  day = season.day_of(file.date)
    else fail mistake(`"date"`, "is {file.date}, which is outside the season")
  rest = Stocktake {
    day,
    clean: read_count(season, file.clean, "clean"),
    dirty: read_count(season, file.dirty, "dirty"),
    away: file.away.map(entry => read_load_away(season, day, entry)),
    rented: read_rentals(agency, season, day, file.rented),
  }.rest_of(season)

  for item in rest.items {
    if item.start.stock() > max_pieces {
      fail mistake("the stock of \"{item.name}\"", "is over {max_pieces.with_commas()}")
    }
  }

  rest
}
