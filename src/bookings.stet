// Reads the bookings, from a CSV file with the columns villa, arrive, depart and maybe status.
must only panic explicitly

import csv
import time
import unicode
import ./agency { Agency }
import ./input { Mistake, tidy_name }
import ./season { Pieces, Season, Stay, max_pieces }

const columns: List<Text> = ["villa", "arrive", "depart"]

const cancelled_words: List<Text> = ["cancelled", "canceled", "cancelada", "cancelado"]

// A spreadsheet in Spain saves its CSV with semicolons.
const separators: List<csv.Separator> = [',', ';', '\t', '|']

const line_breaks = ascii_set("\r\n")

data Row { villa: Text, arrive: time.Date, depart: time.Date }

// How many cells a row has, and which of them are read.
data Layout { width: Size, villa: Size, arrive: Size, depart: Size, status: Size? }
  where villa < width, arrive < width, depart < width, (status else 0) < width

data Booking { line: Int, stay: Stay }

fn mistake(line: Int, problem: Str) -> Mistake { Mistake { message: "line {line}: {problem}" } }

fn read_headings(edit reader: csv.Reader) -> List<Text> {
  if reader.next() { reader.row.map(heading => heading.trim().lower_ascii()) } else { [] }
}

// Returns the separator that finds the most of our columns in the first row. A guess from the shape
// of the rows, such as `csv.guess_separator` makes, can be misled by what other columns hold.
fn find_separator(text: Str) -> csv.Separator {
  separators.max_by(separator => {
    var reader = csv.reader(text, separator)
    headings = read_headings(edit reader) catch csv.ParseError(_) { return 0 }
    columns.count(column => headings.has(column))
  }) else panic("there are separators")
}

fn find_column(headings: [Text], column: Text) -> Size {
  claim if succeeds { result < headings.size }

  if headings.count(heading => heading == column) > 1 {
    fail Mistake { message: "there's more than one column \"{column}\"" }
  }

  headings.find(column) else fail Mistake { message: "there's no column \"{column}\"" }
}

fn Layout.of_headings(headings: [Text]) -> Layout {
  Layout {
    width: headings.size,
    villa: find_column(headings, "villa"),
    arrive: find_column(headings, "arrive"),
    depart: find_column(headings, "depart"),
    status: if headings.has("status") { find_column(headings, "status") } else { none },
  }
}

fn read_date(cell: Str, column: Str, line: Int) -> time.Date {
  time.Date.parse(cell.trim())
    else fail mistake(line, "\"{column}\" must be a date, such as 2027-06-05")
}

fn is_cancelled(status: Str) -> Bool {
  tidied = unicode.trim(status).lower_ascii()
  cancelled_words.any(word => tidied.starts_with(word))
}

// Returns none for a cancelled booking, whose villa and dates may be anything.
fn Layout.read_row(self, cells: [Text], line: Int) -> Row? {
  // A stray or missing separator would move the cells after it into the wrong columns.
  if cells.size != @width {
    fail mistake(line, "the row has {cells.size.with_noun("cell")}, but the header has {@width}")
  }

  if @status is some(at) and is_cancelled(cells[at]) { return none }

  Row {
    villa: tidy_name(cells[@villa]),
    arrive: read_date(cells[@arrive], "arrive", line),
    depart: read_date(cells[@depart], "depart", line),
  }
}

fn to_stay(agency: Agency, row: Row, line: Int) -> Stay {
  needs = agency.villas.get(row.villa)
    else fail mistake(line, "the agency has no villa called \"{row.villa}\"")
  arrive = time.days_between(agency.season.opens, row.arrive)
  depart = time.days_between(agency.season.opens, row.depart)
  if depart <= arrive { fail mistake(line, "the departure isn't after the arrival") }
  if arrive < 0 or depart >= agency.season.day_count {
    fail mistake(line, "the stay isn't wholly inside the season")
  }

  Stay { villa: row.villa, arrive, depart, needs }
}

// A stray quote makes one cell of all the rows up to the next quote, and that's valid CSV.
fn may_hide_bookings(cell: Str, separator: csv.Separator) -> Bool {
  lines = cell.split_in(line_breaks)
  if lines.size == 1 { return false }
  parts = lines.flat_map(line => line.split(separator).list())
  parts.count(part => time.Date.parse(unicode.trim(part)) is not none) >= 2
}

fn check_quotes(reader: csv.Reader, separator: csv.Separator) {
  if reader.row.any(cell => may_hide_bookings(cell, separator)) {
    fail mistake(
      reader.line,
      "a cell has several lines and dates, so it may be hiding bookings. Is there a stray quote?",
    )
  }
}

spec fn belongs(stay: Stay, season: Season) -> Bool {
  stay.needs.size == season.items.size and stay.depart < season.day_count
}

fn read_rows(agency: Agency, text: Str) -> List<Booking> {
  claim if succeeds {
    every booking in result { belongs(booking.stay, agency.season) }
  }

  separator = find_separator(text)
  var reader = csv.reader(text, separator), bookings = List<Booking>()
  headings = read_headings(edit reader)
  check_quotes(reader, separator)
  layout = Layout.of_headings(headings)
  while reader.next() {
    check_quotes(reader, separator)
    if reader.row.all(cell => cell.is_blank()) { continue }
    row = layout.read_row(reader.row, reader.line) else continue
    bookings.push(Booking { line: reader.line, stay: to_stay(agency, row, reader.line) })
  }

  bookings
}

// A booking that's listed twice would have the agency buy linen for beds that don't exist.
fn check_no_overlap(by_arrival: [Booking]) {
  var latest = Map<Text, Booking>()
  for booking in by_arrival {
    if latest.get(booking.stay.villa) is some(earlier)
        and booking.stay.arrive < earlier.stay.depart {
      fail mistake(booking.line, "the stay overlaps the one on line {earlier.line}")
    }

    latest[booking.stay.villa] = booking
  }
}

fn check_total(bookings: [Booking]) {
  var total: Pieces = 0
  for booking in bookings {
    for need in booking.stay.needs {
      total = Pieces.of(total + need) else fail Mistake {
        message: "the stays need more than {max_pieces.with_commas()} pieces in all",
      }
    }
  }
}

// Returns the agency's season with its stays, in order of arrival and then of villa.
pub fn read(agency: Agency, text: Str) -> Season {
  var bookings = read_rows(agency, text) catch e {
    fail match e {
      Mistake(found) => found
      csv.ParseError(error) => Mistake { message: "{error}" }
    }
  }

  bookings.sort_by(booking => (booking.stay.arrive, booking.stay.villa[..]))
  check_no_overlap(bookings)
  check_total(bookings)
  Season { ..agency.season, stays: bookings.map(booking => booking.stay) }
}
