// Which files are refused, and which rows of the bookings count.
import server/scenarios { CommandResult }
import ../main { with_tool }
import ./agencies { one_villa, two_stays, two_villas }
import ./tool { printed, run_on }

fn with_notes(azul: Str, brisa: Str) -> Text {
  "villa,arrive,depart,notes\n"
    + "Azul,2027-06-05,2027-06-13,{azul}\nBrisa,2027-06-06,2027-06-13,{brisa}\n"
}

test "a holiday with last year's number, or a day off after the close, is refused" with scenarios {
  with_tool(() => {
    var holiday = one_villa
    holiday.laundries["Slow"].closed_dates = ["2026-06-14"]
    expect run_on(holiday, two_stays) == CommandResult {
      exit_code: 1,
      stderr: "linen: agency.json: \"closed_dates\" of \"Slow\" lists 2026-06-14, which is outside"
        + " the season\n",
    }

    var day_off = one_villa
    day_off.van.off_dates = ["2027-06-07", "2027-07-03"]
    expect run_on(day_off, two_stays) == CommandResult {
      exit_code: 1,
      stderr: "linen: agency.json: \"off_dates\" lists 2027-07-03, which is outside the season\n",
    }
  })
}

test "cancelled bookings get no linen" with scenarios {
  rows = """
    villa;Status;arrive;depart
    Azul;;2027-06-05;2027-06-12
    Azul; CANCELLED ;2027-06-12;2027-06-19
    Azul;Canceled by guest;2027-06-19;2027-06-26
    Azul;Cancellation requested;2027-06-19;2027-06-26
    Vendida;cancelada;;
    """
  one_cancelled = rows.lines()[..3].join("\n") + "\nAzul;confirmed;2027-06-19;2027-06-26"
  with_tool(() => {
    expect run_on(one_villa, each(one_cancelled, rows)) == printed("one_villa_report.txt")
  })
}

test "ditto marks that hide a booking are refused, but a note of several lines isn't"
    with scenarios {
  with_tool(() => {
    expect run_on(two_villas, with_notes(`"`, `"`)) == CommandResult {
      exit_code: 1,
      stderr: "linen: bookings.csv: line 2: a cell has several lines and dates, so it may be hiding"
        + " bookings. Is there a stray quote?\n",
    }

    long_note = "\"Paid on\n2027-05-01, by card\nCot from 2027-06-07\""
    expect run_on(two_villas, with_notes(long_note, `"2027-05-01,2027-05-20"`))
      == printed("long_notes_report.txt")
  })
}
