import ./agency
import ./bookings
import ./samples { small_agency }
import ./season { Away, InUse, Start, UnderWay }

// On the 12th, Azul's guests leave and others come, and Brisa's have been there for two nights.
const stays = """
  villa,arrive,depart
  Azul,2027-06-05,2027-06-12
  Brisa,2027-06-10,2027-06-14
  Azul,2027-06-12,2027-06-19
  """

// This has every field that a stocktake can have.
const sample = """
  \{
    "date": "2027-06-12",
    "clean": \{"towel": 2, "sheet": 1},
    "dirty": \{"sheet": 3, "towel": 0},
    "away": [\{"laundry": "Slow", "back": "2027-06-14", "pieces": \{"towel": 7}}],
    "rented": \{"Brisa": \{"sheet": 5}}
  }
  """

fn rest_with(agency_text: Str, text: Str) -> Season {
  setup = agency.read(agency_text)
  read(setup, bookings.read(setup, stays), text)
}

fn rest(text: Str) -> Season { rest_with(small_agency, text) }

fn refusal_of(text: Str) -> Text {
  _ = rest(text) catch e { return e.message }
  "no mistake"
}

// Returns the message for the sample with one change.
fn refusal(from: Str, to: Str) -> Text { refusal_of(sample.replace(from, to)) }

test "each item starts with what the file says, whatever is owned" {
  expect rest(sample).origin
    == :stocktake([UnderWay { villa: "Azul", depart: 0 }, UnderWay { villa: "Brisa", depart: 2 }])
  expect rest(sample).items.map(item => item.start) == [
    Start {
      clean: 1,
      dirty: 3,
      away: [Away { laundry: 0, back: 2, pieces: 0 }],
      in_use: [InUse { depart: 0, own: 4, rented: 0 }, InUse { depart: 2, own: 1, rented: 5 }],
    },
    Start {
      clean: 2,
      dirty: 0,
      away: [Away { laundry: 0, back: 2, pieces: 7 }],
      in_use: [InUse { depart: 0, own: 6, rented: 0 }, InUse { depart: 2, own: 0, rented: 0 }],
    },
  ]
}

test "a stocktake may be on any day of the season, and needs no loads or rentals" {
  day = each(4..=22)
  date = "2027-06-{day.zero_pad(2)}"
  text = `{"date": "DATE", "clean": {"sheet": 0, "towel": 0}, "dirty": {"sheet": 0, "towel": 0}}`
  expect refusal_of(text.replace("DATE", date))
    == if 5 <= day <= 21 { "no mistake" } else { "\"date\" is {date}, which is outside the season" }
}

test "the closing price is the whole season's, although no trip is left" {
  text =
    `{"date": "2027-06-21", "clean": {"sheet": 0, "towel": 0}, "dirty": {"sheet": 0, "towel": 0}}`
  expect rest(text).items[0].closing_price == 90
}

test "a count that leaves out an item, and a name that's unknown, are refused" {
  expect refusal(`"towel": 2, `, "") == `"clean" leaves out "towel"`
  expect refusal(`"sheet": 3, `, "") == `"dirty" leaves out "sheet"`
  expect refusal(`"towel": 2`, `"towl": 2`) == `"clean" lists "towl", which isn't one of the items`
  expect refusal(`"towel": 7`, `"mat": 0`) == `"pieces" lists "mat", which isn't one of the items`
  expect refusal(`"sheet": 5`, `"mat": 0`) == `"Brisa" lists "mat", which isn't one of the items`
  expect refusal("Slow", "slow") == `"away" lists "slow", which isn't one of the laundries`
  expect refusal("Brisa", "Sol") == `"rented" lists "Sol", which isn't one of the villas`
}

test "fields, names and numbers keep the agency file's rules" {
  field = each("date", "clean", "dirty", "away", "laundry", "back", "pieces", "rented")
  expect refusal("\"{field}\"", "\"{field}s\"").contains("{field}s")
  expect refusal(`"date"`, `"rented": {}, "date"`).contains("rented: appears twice")
  expect refusal("2027-06-12", "2027-06-31").contains("date")
  expect refusal(": 7", each(": -1", ": 1.5", ": 1000000001", `: "7"`)).contains("pieces.towel")
  expect refusal(`"towel": 2`, `"towel": 2, " towel": 2`) == `"clean" lists "towel" twice`
  expect refusal(`{"Brisa"`, `{"Brisa ": {}, "Brisa"`) == `"rented" lists "Brisa" twice`
  expect refusal("Slow", each(" ", `Slow\n`))
    == `a name in "laundry" is blank or has a control character`
}

test "how a name is typed doesn't change the stocktake" {
  name = each("sheet", "towel", "Slow", "Brisa")
  accented = small_agency.replace("sheet", "cojín")
  plain = sample.replace("sheet", "cojín")
  typed = sample.replace(name, " {name}\u{a0}").replace("sheet", "coji\u{301}n")
  expect rest_with(accented, typed) == rest_with(accented, plain)
}

// The van also runs on Sunday the 13th. Slow is shut then, and on Wednesday the 16th.
table refusal_on(day: Int) -> Str? {
  11             => "is before the stocktake's \"date\""
  13 or 16       => "is on a day when that laundry is shut"
  15 or 17 or 20 => "is on a day when the van doesn't run"
  22             => "is after the close"
  else           => none
}

test "a load is back on a day when it can be fetched, whatever the turnaround" {
  day = each(11..=22)
  expect refusal("2027-06-14", "2027-06-{day}") == match refusal_on(day) {
    some(problem) => "the load that's back from \"Slow\" on 2027-06-{day} {problem}"
    none => "no mistake"
  }
}

test "a load may only hold pieces that its laundry has a price for, but any weight of them" {
  express = sample.replace("Slow", "Express")
  expect refusal_of(express)
    == "the load that's back from \"Express\" on 2027-06-14 holds"
      + " \"towel\", which that laundry has no price for"
  expect refusal_of(express.replace(`"towel": 7`, `"towel": 0, "sheet": 999`)) == "no mistake"
}

test "a villa only has rented pieces during a stay, if it needs them and they're for rent" {
  no_stay = `"rented" lists "Brisa", which has no stay under way.`
    + " The bookings must include stays under way"
  expect refusal("2027-06-12", "2027-06-10") == no_stay
  expect refusal("2027-06-12", each("2027-06-11", "2027-06-14")) == "no mistake"
  expect refusal_of(sample.replace("06-14", "06-18").replace("06-12", "06-15")) == no_stay
  expect refusal(`"sheet": 5`, `"sheet": 6, "towel": 0`) == "no mistake"
  expect refusal(`"sheet": 5`, `"sheet": 7`)
    == `"rented" gives "Brisa" 7 of "sheet", but it needs 6`
  expect refusal(`"Brisa": {"sheet"`, `"Azul": {"towel"`)
    == `"rented" gives "Azul" 5 of "towel", which can't be rented`
}

// Five of our sheets are in use, and one is clean.
test "the stock may be a billion of an item, but no more" {
  expect refusal(`"sheet": 3`, `"sheet": 999999994`) == "no mistake"
  expect refusal(`"sheet": 3`, `"sheet": 999999995`) == `the stock of "sheet" is over 1,000,000,000`
  expect refusal(": 7", ": 999999993") == `the stock of "towel" is over 1,000,000,000`
}
