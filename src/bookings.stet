// Reads the bookings, from a CSV file with the columns villa, arrive and depart.
must only panic explicitly

import csv
import time
import ./agency { Agency, Mistake, tidy_name }
import ./season { Pieces, Season, Stay, max_pieces }

data Row { villa: Text, arrive: time.Date, depart: time.Date }

Row is csv.Csv

data Booking { line: Int, stay: Stay }

fn mistake(line: Int, problem: Str) -> Mistake { Mistake { message: "line {line}: {problem}" } }

fn to_stay(agency: Agency, row: Row, line: Int) -> Stay {
  villa = tidy_name(row.villa)
  needs =
    agency.villas.get(villa) else fail mistake(line, "the agency has no villa called \"{villa}\"")
  arrive = time.days_between(agency.season.opens, row.arrive)
  depart = time.days_between(agency.season.opens, row.depart)
  if depart <= arrive { fail mistake(line, "the departure isn't after the arrival") }
  if arrive < 0 or depart >= agency.season.day_count {
    fail mistake(line, "the stay isn't wholly inside the season")
  }

  Stay { villa, arrive, depart, needs }
}

spec fn belongs(stay: Stay, season: Season) -> Bool {
  stay.needs.size == season.items.size and stay.depart < season.day_count
}

fn read_rows(agency: Agency, text: Str) -> List<Booking> {
  claim if succeeds {
    every booking in result { belongs(booking.stay, agency.season) }
  }

  // A spreadsheet in Spain saves its CSV with semicolons.
  var reader = csv.named_reader(text, csv.guess_separator(text)), bookings = List<Booking>()
  reader.rename_columns(name => name.trim().lower_ascii())
  for column in ["villa", "arrive", "depart"] {
    if not reader.names.has(column) { fail Mistake { message: "there's no column \"{column}\"" } }
  }

  while reader.next() {
    if reader.row.all(cell => cell.is_blank()) { continue }
    row = reader.decode<Row>(csv.RecordOptions { trim_cells: true })
    bookings.push(Booking { line: reader.line, stay: to_stay(agency, row, reader.line) })
  }

  bookings
}

// A booking that's listed twice would have the agency buy linen for beds that don't exist.
fn check_no_overlap(by_arrival: [Booking]) {
  var latest = Map<Text, Booking>()
  for booking in by_arrival {
    if latest.get(booking.stay.villa) is some(earlier)
        and booking.stay.arrive < earlier.stay.depart {
      fail mistake(booking.line, "the stay overlaps the one on line {earlier.line}")
    }

    latest[booking.stay.villa] = booking
  }
}

fn check_total(bookings: [Booking]) {
  var total: Pieces = 0
  for booking in bookings {
    for need in booking.stay.needs {
      total = Pieces.of(total + need) else fail Mistake {
        message: "the stays need more than {max_pieces.with_commas()} pieces in all",
      }
    }
  }
}

// Returns the agency's season with its stays, in order of arrival and then of villa.
pub fn read(agency: Agency, text: Str) -> Season {
  var bookings = read_rows(agency, text) catch e {
    fail match e {
      Mistake(found) => found
      csv.ParseError(error) => Mistake { message: "{error}" }
      csv.RecordError(error) => Mistake { message: "{error}" }
    }
  }

  bookings.sort_by(booking => (booking.stay.arrive, booking.stay.villa[..]))
  check_no_overlap(bookings)
  check_total(bookings)
  Season { ..agency.season, stays: bookings.map(booking => booking.stay) }
}
