# linen

Plans a season's sheets and towels for rental villas. It weighs slow laundry, express laundry, renting and buying, and prints the cost, what to buy before the season, the tightest dates, what to rent, and the bags to send each day.

Build it with `stet build -o tmp/linen`, and then:

    tmp/linen example/agency.json example/bookings.csv             # the plan
    tmp/linen --counts example/agency.json example/bookings.csv    # each day's counts, as CSV

The plan's list of bags begins like this:

    Thu 2027-06-03 to Slow: 5 bags, 13.22 kg, back Mon 2027-06-07
      4  double sheet  1 bag of 4
      4  single sheet  1 bag of 4

It exits with 1 for a mistake in a file, 2 for a wrong command line or a file that can't be read, and 3 if output was lost.

## The files
Both are UTF-8, and dates are written as 2027-06-05.

The **bookings** are CSV, with commas or semicolons, and the columns `villa`, `arrive` and `depart`. Other columns are ignored.

The **agency** is JSON, as in [example/agency.json](example/agency.json). Prices are euros for one piece.

| Field | What it holds |
|-|-|
| `opens`, `closes` | The season's first and last days. Close a week or two after the last departure, so that the last loads are planned too. |
| `bag_kg` | The most that a bag may weigh. |
| `van` | The `weekdays` that it runs (`mon` to `sun`), and optionally `extra_dates` and `off_dates`. |
| `items` | For each: its `grams`, how many are `owned`, the price to `buy`, and `rent_per_week` if it can be rented. |
| `laundries` | For each: `turnaround_days`, `kg_per_day`, `prices` for the items that it takes, and optionally `closed_weekdays` and `closed_dates`. |
| `villas` | For each: the pieces of each item that one stay needs. |

The whole `buy` price is charged to this season. If linen lasts you three seasons, you may want to give a third of it. [NOTES.md](NOTES.md) has the other assumptions, such as that the van comes before the beds are changed.

## How cheap it is
Where the laundries have room for everything, the plan is the cheapest there is. Where items compete for capacity it may not be, so the report also gives a cost that no plan can beat. In trials with overloaded laundries, plans were within about 1% of that.

On four cores the example takes a tenth of a second, 100 villas with overloaded laundries take 3 seconds for six months, and 500 take half a minute for a year.

## What's proved, checked and tested
**Proved**
- Clean, in-use, dirty and at-laundry counts add up to the stock held, for each item on each day. The in-use and at-laundry counts are just the pieces that the plan has on beds and away that day.
- Each trip in the timetable leaves and returns on a day when the van runs and the laundry is open, and allows the whole turnaround.
- Packing an item's load gives bags that hold exactly that load, and none is empty or too heavy.

**Checked on every run.** It's proved that a plan can't be approved without passing these checks, and only an approved plan is printed. That the planner's answer always passes is tested.
- Nothing goes on a bed before it's back from washing, or in the van before it's off the bed, and no count is negative.
- Every booking gets just what its villa needs.
- Every load is on a trip that can be made, and no laundry is sent more in a day than it takes.

**Only tested**
- How cheap the plan is, and the cost that no plan can beat. Small seasons are compared with a search of every choice.
- Reading the files, the costs, the tightest dates and the printed text. test/replay.py follows the printed report of a large season day by day, and checks it against the input files.
