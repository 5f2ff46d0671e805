import ./agency
import ./samples { small_agency }

fn stays(text: Str) -> List<Stay> { read(agency.read(small_agency), text).stays }

fn refusal(rows: Str) -> Text {
  _ = stays("villa,arrive,depart\n{rows}") catch e { return e.message }
  "no mistake"
}

test "stays get their villa's linen, and are put in order" {
  text = """
    villa,arrive,depart
    Azul,2027-06-12,2027-06-21
    Brisa,2027-06-05,2027-06-06
    Azul,2027-06-05,2027-06-12
    """

  expect stays(text) == [
    Stay { villa: "Azul", arrive: 0, depart: 7, needs: [4, 6] },
    Stay { villa: "Brisa", arrive: 0, depart: 1, needs: [6, 0] },
    Stay { villa: "Azul", arrive: 7, depart: 16, needs: [4, 6] },
  ]
}

test "a spreadsheet's export is read as it is" {
  text = "\u{feff}Guest;Depart;Arrive; Villa\r\nPérez, J;2027-06-12;2027-06-05; Azul \r\n;;;\r\n"
  expect stays(text) == [Stay { villa: "Azul", arrive: 0, depart: 7, needs: [4, 6] }]
}

test "there may be no bookings, but there has to be a header" {
  expect stays("villa,arrive,depart\n") == []
  expect stays("") fails Mistake { message: `there's no column "villa"` }
  expect stays("villa,arrive\n") fails Mistake { message: `there's no column "depart"` }
}

test "a booking that can't be right is refused, with its line" {
  expect refusal("Sol,2027-06-05,2027-06-12") == `line 2: the agency has no villa called "Sol"`
  expect refusal("Azul,2027-06-12,{each("2027-06-12", "2027-06-11")}")
    == "line 2: the departure isn't after the arrival"
  expect refusal(
    "Azul,{each("2027-06-04,2027-06-12", "2027-06-12,2027-06-22", "2027-06-12,9999-12-31")}"
  ) == "line 2: the stay isn't wholly inside the season"
  expect refusal("Azul,2027-06-11,2027-06-19\nAzul,2027-06-05,2027-06-12")
    == "line 2: the stay overlaps the one on line 3"
  expect refusal("Azul,2027-06-31,2027-07-01").contains("line 2")
  expect refusal("Azul,2027-06-05").contains("line 2")
}

test "a season that needs over a billion pieces is refused" {
  huge = agency.read(small_agency.replace(`{"sheet": 6}`, `{"sheet": 999999991}`))
  text = "villa,arrive,depart\nAzul,2027-06-05,2027-06-12\nBrisa,2027-06-05,2027-06-12"
  expect read(huge, text) fails Mistake {
    message: "the stays need more than 1,000,000,000 pieces in all",
  }
}
