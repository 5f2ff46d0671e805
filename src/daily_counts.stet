// Writes where every item is at the end of each day, for a spreadsheet.
import csv
import ./audit { Approved }

pub fn as_csv(approved: Approved) -> Text {
  var writer = csv.Writer.for_people(',', line_ending: :lf)
  writer.write_row(["date", "item", "clean", "in_use", "dirty", "at_laundry", "held", "rented"])
  for day in 0..approved.season.day_count {
    for index, item in approved.season.items {
      counts = approved.counts[index][day]
      writer.write_row([
        "{approved.season.date(day)}",
        item.name,
        "{counts.clean}",
        "{counts.in_use}",
        "{counts.dirty}",
        "{counts.at_laundry}",
        "{counts.held}",
        "{counts.rented}",
      ])
    }
  }

  writer.take_text()
}
