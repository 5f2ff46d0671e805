import ./agency
import ./samples { small_agency }

fn stays(text: Str) -> List<Stay> { read(agency.read(small_agency), text).stays }

fn refusal_of(text: Str) -> Text {
  _ = stays(text) catch e { return e.message }
  "no mistake"
}

fn refusal(rows: Str) -> Text { refusal_of("villa,arrive,depart\n{rows}") }

test "stays get their villa's linen, and are put in order" {
  text = """
    villa,arrive,depart
    Azul,2027-06-12,2027-06-21
    Brisa,2027-06-05,2027-06-06
    Azul,2027-06-05,2027-06-12
    """

  expect stays(text) == [
    Stay { villa: "Azul", arrive: 0, depart: 7, needs: [4, 6] },
    Stay { villa: "Brisa", arrive: 0, depart: 1, needs: [6, 0] },
    Stay { villa: "Azul", arrive: 7, depart: 16, needs: [4, 6] },
  ]
}

test "a spreadsheet's export is read as it is" {
  text = "\u{feff}Guest;Depart;Arrive; Villa\r\nPérez, J;2027-06-12;2027-06-05; Azul \r\n;;;\r\n"
  expect stays(text) == [Stay { villa: "Azul", arrive: 0, depart: 7, needs: [4, 6] }]
}

test "other columns are ignored, whatever they're called and whatever they hold" {
  text = each(
    "villa,arrive,depart,Phone,Phone\nAzul,2027-06-05,2027-06-12,600,601\n",
    "villa;arrive;depart;Party (adults, kids, cots, dogs, cars)\nAzul;2027-06-05;2027-06-12;a, b\n",
    "villa,arrive,depart,notes\nAzul,2027-06-05,2027-06-12,\"Wants:\ncot; chair\nkey; map\nfan; ice\"\n",
  )
  expect stays(text) == [Stay { villa: "Azul", arrive: 0, depart: 7, needs: [4, 6] }]
}

table Remark | text: Str {
  nothing    | ""
  word       | "Phone"
  quote      | `55" TV`
  commas     | "a, b, c, d, e, f, g, h"
  semicolons | "a; b; c; d; e; f; g; h"
  bars       | "a|b|c|d|e|f|g|h"
  lines      | "a\nb; c, d\ne; f, g\nh; i, j\nk; l, m"
}

type Place = Int where 0 <= it <= 3
data OtherColumn { place: Place, cells: [Remark; 3] }
type OtherColumns = List<OtherColumn> where it.size <= 4

test "no other columns change the stays, with any separator" (others: OtherColumns) {
  var rows: List<List<Text>> = [
    ["villa", "arrive", "depart"],
    ["Azul", "2027-06-05", "2027-06-12"],
    ["Brisa", "2027-06-06", "2027-06-08"],
  ]
  for other in others {
    for at, remark in other.cells { rows[at].insert(other.place, remark.text) }
  }

  var writer = csv.Writer.for_programs(each(',', ';', '\t', '|'))
  for row in rows { writer.write_row(row) }
  expect stays(writer.take_text()) == [
    Stay { villa: "Azul", arrive: 0, depart: 7, needs: [4, 6] },
    Stay { villa: "Brisa", arrive: 1, depart: 3, needs: [6, 0] },
  ]
}

// A note as it's typed by hand, with no quoting.
table Typed | text: Str {
  empty     | ""
  plain     | "cot"
  ditto     | `"`
  opening   | `"VIP`
  closing   | `tv 55"`
}

test "whatever quotes are typed in a column of notes, no booking is lost without a refusal" (
  notes: [Typed; 4],
  place: Place,
  padding: Padding,
) {
  separator = each(",", ";", "\t", "|")
  line_end = each("\n", "\r\n")
  var rows: List<List<Text>> = [
    ["villa", "arrive", "depart"],
    ["Azul", "2027-06-05{padding.text}", "2027-06-12"],
    ["Brisa", "2027-06-06", "{padding.text}2027-06-08"],
    ["Azul", "2027-06-12", "2027-06-14"],
  ]
  for at, note in notes { rows[at].insert(place, note.text) }

  found = stays(rows.map(row => row.join(separator)).join(line_end)) catch Mistake(_) { return }
  expect found.size == 3
}

const stray_quote =
  "a cell has several lines and dates, so it may be hiding bookings. Is there a stray quote?"

test "a cell is refused just if it has a line break and two parts that are dates" {
  (note, is_refused) = each(
    ("2027-06-05\n2027-06-06", true),
    ("2027-06-05\r2027-06-06", true),
    ("a; 2027-06-05 ;\u{a0}1999-01-01\r\n", true),
    ("2027-06-05;2027-06-06", false),
    ("2027-06-05,2027-06-06\n", false),
    ("2027-06-05\n2027-06-31", false),
    ("2027-06-05\nuntil 2027-06-06", false),
  )
  row = "Brisa;2027-06-05;2027-06-12;{each("", "cancelled")};\"{note}\""
  text = "villa;arrive;depart;status;notes\nAzul;2027-06-05;2027-06-12;;\"a\nb\"\n{row}\n"
  expect refusal_of(text) == if is_refused { "line 4: {stray_quote}" } else { "no mistake" }
}

test "a stray quote is suggested in the header too, and in a row that it leaves short of cells" {
  rows = "Azul,2027-06-05,2027-06-12\nBrisa,2027-06-05,2027-06-12\""
  (text, line) = each(("villa,arrive,\"depart\n{rows}", 1), ("villa,arrive,depart\n\"{rows}", 2))
  expect refusal_of(text) == "line {line}: {stray_quote}"
}

test "a file is refused if it's unclear which cell to read" {
  column = each("villa", "arrive", " Depart")
  expect stays("villa,arrive,depart,{column}\n") fails Mistake { .. }
  expect refusal("Azul,2027-06-05,2027-06-12,2027-06-19").contains("line 2")
}

// Returns the stays in these rows, with the sample's villa Brisa given another name.
fn stays_with_villa(name: Str, rows: Str) -> List<Stay> {
  read(agency.read(small_agency.replace("Brisa", name)), "villa,arrive,depart\n{rows}").stays
}

test "a villa is found although its name has a stray space, or its accent was typed apart" {
  expect stays_with_villa("Brisa ", "Brisa ,2027-06-05,2027-06-06")
    == [Stay { villa: "Brisa", arrive: 0, depart: 1, needs: [6, 0] }]
  expect stays_with_villa("Jazmín", "Jazmi\u{301}n,2027-06-05,2027-06-06")
    == [Stay { villa: "Jazmín", arrive: 0, depart: 1, needs: [6, 0] }]
}

test "a booking isn't given the linen of another villa whose name looks the same" {
  expect stays_with_villa("Azul ", "Azul ,2027-06-05,2027-06-06") fails Mistake {
    message: `"villas" lists "Azul" twice`,
  }
}

table Padding | text: Str {
  bare        | ""
  space       | " "
  no_break    | "\u{a0}"
}

// A way to type a name that has an í, which a reader couldn't tell from the others.
data Spelling { before: Padding, is_accent_apart: Bool, after: Padding }

fn Spelling.of(self, name: Str) -> Text {
  letters = name.replace("í", if @is_accent_apart { "i\u{301}" } else { "í" })
  "{@before.text}{letters}{@after.text}"
}

// Has a villa, an item and a laundry with an accent, and spells each mention in its own way.
fn spelled_season(spellings: [Spelling; 6]) -> Season {
  text = small_agency
    .replace("Brisa", spellings[0].of("Jazmín"))
    .replace("Slow", spellings[1].of("Lavandería"))
    .replace(`towel": {`, "{spellings[2].of("cojín")}\": \{")
    .replace(`towel": 0.50`, "{spellings[3].of("cojín")}\": 0.50")
    .replace(`towel": 6`, "{spellings[4].of("cojín")}\": 6")
  rows = "villa,arrive,depart\n{spellings[5].of("Jazmín")},2027-06-05,2027-06-06"
  read(agency.read(text), rows)
}

test "how a name is typed, wherever it's mentioned, doesn't change the season" (
  spellings: [Spelling; 6],
) {
  plain = Spelling { before: :bare, is_accent_apart: false, after: :bare }
  expect spelled_season(spellings) == spelled_season([plain; 6])
}

test "no list can have one name twice, however each is typed" (first: Spelling, second: Spelling) {
  (one, other) = each(("Azul", "Brisa"), ("Slow", "Express"), ("sheet", "towel"))
  text = small_agency.replace(one, first.of("Río")).replace(other, second.of("Río"))
  expect agency.read(text) fails Mistake { .. }
}

test "there may be no bookings, but there has to be a header" {
  expect stays("villa,arrive,depart\n") == []
  expect stays("") fails Mistake { message: `there's no column "villa"` }
  expect stays("villa,arrive\n") fails Mistake { message: `there's no column "depart"` }
}

test "a booking that can't be right is refused, with its line" {
  expect refusal("Sol,2027-06-05,2027-06-12") == `line 2: the agency has no villa called "Sol"`
  expect refusal("Azul,2027-06-12,{each("2027-06-12", "2027-06-11")}")
    == "line 2: the departure isn't after the arrival"
  expect refusal(
    "Azul,{each("2027-06-04,2027-06-12", "2027-06-12,2027-06-22", "2027-06-12,9999-12-31")}"
  ) == "line 2: the stay isn't wholly inside the season"
  expect refusal("Azul,2027-06-11,2027-06-19\nAzul,2027-06-05,2027-06-12")
    == "line 2: the stay overlaps the one on line 3"
  expect refusal("Azul,2027-06-31,2027-07-01").contains("line 2")
  expect refusal("Azul,2027-06-05").contains("line 2")
}

test "a season that needs over a billion pieces is refused" {
  huge = agency.read(small_agency.replace(`{"sheet": 6}`, `{"sheet": 999999991}`))
  text = "villa,arrive,depart\nAzul,2027-06-05,2027-06-12\nBrisa,2027-06-05,2027-06-12"
  expect read(huge, text) fails Mistake {
    message: "the stays need more than 1,000,000,000 pieces in all",
  }
}

type Villa = azul | brisa
type Offset = Int where -1 <= it <= 17
type Nights = Int where -1 <= it <= 8
data Drawn { villa: Villa, arrive: Offset, nights: Nights }
type FewDrawn = List<Drawn> where it.size <= 4

fn Drawn.has_night(self, day: Int) -> Bool { @arrive <= day < @arrive + @nights }

// The sample season is the 17 days from the 5th of June.
test "every booking becomes one stay, unless a row can't be right" (rows: FewDrawn) {
  var text = "villa,arrive,depart\n", wanted = List<Stay>(), is_sound = true
  for row in rows {
    name = if row.villa is :azul { "Azul" } else { "Brisa" }
    depart = row.arrive + row.nights
    text += "{name},2027-06-{(5 + row.arrive).zero_pad(2)},2027-06-{(5 + depart).zero_pad(2)}\n"
    if not (0 <= row.arrive < depart < 17) {
      is_sound = false
      continue
    }

    needs: List<Pieces> = if row.villa is :azul { [4, 6] } else { [6, 0] }
    wanted.push(Stay { villa: name, arrive: row.arrive, depart, needs })
    for day in row.arrive..depart {
      if rows.count(other => other.villa == row.villa and other.has_night(day)) > 1 {
        is_sound = false
      }
    }
  }

  if is_sound {
    expect stays(text) == wanted.sorted_by(stay => (stay.arrive, stay.villa[..]))
  } else {
    expect stays(text) fails Mistake { .. }
  }
}

table Status | text: Str                | is_stay: Bool {
  cancelled  | "cancelled"              | false
  canceled   | "Canceled by guest"      | false
  cancelada  | "CANCELADA"              | false
  cancelado  | "Cancelado; sin cargo"   | false
  blank      | ""                       | true
  confirmed  | "confirmed"              | true
  requested  | "Cancellation requested" | true
  cut_short  | "cancel"                 | true
  denied     | "not cancelled"          | true
}

// A row that's garbled has an unknown villa and no dates.
data StatusRow { drawn: Drawn, is_garbled: Bool, status: Status, before: Padding, after: Padding }
type StatusRows = List<StatusRow> where it.size <= 4

fn StatusRow.cells(self) -> List<Text> {
  if @is_garbled { return ["Vendida", "", "soon"] }
  [
    if @drawn.villa is :azul { "Azul" } else { "Brisa" },
    "2027-06-{(5 + @drawn.arrive).zero_pad(2)}",
    "2027-06-{(5 + @drawn.arrive + @drawn.nights).zero_pad(2)}",
  ]
}

// Returns none if the file is refused.
fn stays_in_table(rows: [List<Text>], separator: csv.Separator) -> List<Stay>? {
  var writer = csv.Writer.for_programs(separator)
  for row in rows { writer.write_row(row) }
  stays(writer.take_text()) catch Mistake(_) { return none }
}

test "a file is read as if its cancelled rows and its status column weren't there" (
  rows: StatusRows,
  place: Place,
) {
  var plain: List<List<Text>> = [["villa", "arrive", "depart"]]
  var marked = copy plain
  marked[0].insert(place, each("status", " STATUS "))
  for row in rows {
    var cells = row.cells()
    if row.status.is_stay { plain.push(cells) }
    cells.insert(place, "{row.before.text}{row.status.text}{row.after.text}")
    marked.push(cells)
  }

  expect stays_in_table(marked, each(',', ';', '\t', '|')) == stays_in_table(plain, ',')
}

test "only the status decides whether a sound booking is a stay" {
  status = each(Status.all)
  padding = each(Padding.all).text
  row = "Azul,2027-06-05,2027-06-12,cancelled,{padding}{status.text}{padding}"
  expect stays("villa,arrive,depart,notes,status\n{row}").size == if status.is_stay { 1 } else { 0 }
}

test "a file is refused if it's unclear which cell is the status" {
  expect stays("villa,arrive,depart,status, Status\n") fails Mistake {
    message: `there's more than one column "status"`,
  }

  expect stays("status,villa,arrive,depart\ncancelled,Azul,2027-06-05") fails Mistake {
    message: "line 2: the row has 3 cells, but the header has 4",
  }

  expect stays("status,villa,arrive,depart\ncancelled,Azul,,,") fails Mistake {
    message: "line 2: the row has 5 cells, but the header has 4",
  }
}
