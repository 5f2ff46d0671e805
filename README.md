# linen

This command plans a season's sheets and towels for an agency that rents out villas. It reads your bookings, the linen that each villa needs, your laundries' terms and the days that your van runs. Then it finds a cheap way to have enough clean linen, by slow washing, express washing, renting and buying.

## Planning a season
Run these from the top of the project. The first builds the program, and the second plans the example, which has 20 villas.

    stet build -o tmp/linen
    tmp/linen example/agency.json example/bookings.csv

The report begins with the cost:

    COST
    Buying                               €557.00
    Renting                            €3,201.00
    Washing                            €4,175.20
    Washing what's dirty at the close      €0.00
    Total                              €7,933.20
    No plan can cost less than €7,930.70.

It goes on to list what to buy before the season, the tightest dates, what to rent, and the bags to send each day:

    Thu 2027-06-03 to Slow: 5 bags, 13.22 kg, back Mon 2027-06-07
      4  double sheet  1 bag of 4
      4  single sheet  1 bag of 4

To see where every item is on each day, as CSV, add `--counts`:

    tmp/linen --counts example/agency.json example/bookings.csv

The program exits with 1 for a mistake in a file, with 2 for a wrong command line or a file that can't be read, and with 3 if output was lost.

## Your own files
Copy the two files in [example/](example), and edit them. All files are UTF-8, and dates are written as 2027-06-05.

The **bookings** are CSV, with commas or semicolons, and have the columns `villa`, `arrive` and `depart`. A column `status` can mark a row as cancelled, and any others are ignored.

The **agency** is JSON. Its prices are euros for one piece.

| Field | What it holds |
|-|-|
| `opens`, `closes` | These are the season's first and last days. Close a week or two after the last departure, so that the last loads are planned too. |
| `bag_kg` | This is the most that a bag may weigh. |
| `van` | It has the `weekdays` that it runs (`mon` to `sun`), and may have `extra_dates` and `off_dates`. |
| `items` | Each has its `grams`, how many are `owned` and the price to `buy`. It may have a `rent_per_week`, and a `closing_wash` for each piece that's left dirty at the close. |
| `laundries` | Each has its `turnaround_days`, its `kg_per_day`, and `prices` for the items that it takes. It may have `closed_weekdays`, `closed_dates`, and a `min_kg` for the lightest load that it accepts. |
| `villas` | Each has the pieces of each item that one stay needs. |

The whole `buy` price is charged to this season. If linen lasts you three seasons, you may want to give a third of it.

## The weekly round
Bookings change, towels go missing and loads run late. So each week, plan on from what's really there.

First, print the stocktake that your plan expects that morning. Give the same files that the plan was made from, since this works that plan out again.

    tmp/linen --expect 2027-06-05 example/agency.json example/bookings.csv > tmp/june-5.json

The file looks like this:

    {
      "date": "2027-06-05",
      "clean": {"double sheet": 76, "single sheet": 116, "pillowcase": 218, "bath towel": 124, "pool towel": 84},
      "dirty": {"double sheet": 0, "single sheet": 0, "pillowcase": 0, "bath towel": 0, "pool towel": 0},
      "away": [
        {"laundry": "Slow", "back": "2027-06-07", "pieces": {"double sheet": 4, "single sheet": 4, "pillowcase": 6, "bath towel": 6, "pool towel": 6}}
      ],
      "rented": {
        "Adelfa": {},
        "Azahar": {},
        "Cala": {},
        "Duna": {},
        "Jazmín": {},
        "Levante": {},
        "Romero": {}
      }
    }

Next, count the linen before the van comes or the beds are changed, and edit the file to match. It includes what the plan buys, so take off anything that you haven't bought. Bring the bookings up to date too, but keep the stays that are under way, since their beds hold some of your linen.

Then plan again. The plan runs from that date to the close, and its cost is what's still to spend. To see what's been lost, look under `BUY NOW`, and compare `Counted` with `Owned` and what you've bought.

    tmp/linen --stocktake tmp/june-5.json example/agency.json example/bookings.csv

A week later, start from that stocktake, and write the next to a new file:

    tmp/linen --stocktake tmp/june-5.json --expect 2027-06-12 example/agency.json example/bookings.csv > tmp/june-12.json

## What's proved, and what's only tested
The proofs start from the season and any stocktake as they were read, and end at the numbers that the report is given. The rules are stated apart from the code, in [src/rules.stet](src/rules.stet).

**These are proved:**
- Clean, in-use, dirty and at-laundry counts add up to the stock held, for each item on each day. The in-use and at-laundry counts are just the pieces that are on beds and away that day.
- The planner chooses from every trip to a laundry that can be made, and no others. A trip leaves and returns on days when the van runs and the laundry is open, and is back on the first such day after the whole turnaround.
- Each load's bags hold exactly what the plan sends, and none is empty or too heavy. The load's weight is right, and its return day is the one that the plan counts on.
- The total cost, and each of its four parts, is what the rules charge for the plan. The closing wash is for just the pieces that are dirty on the last day, at the price that's described below.
- No plan that keeps the rules costs less than the report says is possible, and it only says "No plan is cheaper" when none is.
- A plan from a stocktake starts with just the pieces that were counted, and each comes back, or off its bed, on the day that's given. The calendars, laundries' limits and prices don't change, each night needs the same linen as before, and nothing is charged for loads away or rentals under way.
- Where no laundry has a minimum, the steps that deal with minimums leave the plan as it is.

**These are checked on every run.** The search for a plan isn't proved, so its answer is checked before anything is printed, as are the estimates behind the lowest possible cost. If a check failed, the program would stop and print no plan. The check of the plan is proved to pass just the plans that keep these rules:
- Nothing goes on a bed before it's back from washing, or in the van before it's off the bed, and no count is negative.
- Every booking gets just what its villa needs, for the whole stay.
- Every load goes on a trip that can be made, to a laundry that takes its items. None is heavier than that laundry's `kg_per_day`, or lighter than its `min_kg`.

**These are only tested:**
- A run finishes, with a plan that passes those checks.
- The files are read as they're written, cancelled rows change nothing, and bad files are refused. So is an expected stocktake, if the bookings have lost a stay that's under way.
- The tightest dates, the list of rentals and the expected stocktake are right, and everything is printed correctly.
- The program knows whether a `min_kg` is above a full changeover, or rules out every load. The proofs of the closing price and the lowest possible cost take those answers as given.
- A laundry that can't take a single piece changes nothing, and adding one with the highest minimum never raises the total if the closing prices stay the same.
- The plan is cheap. Tiny seasons are compared with a search of every choice, and have to get the cheapest plan where the laundries have room and no minimums, or where there are minimums and just one item. With minimums and several items, the tests limit the cost of only a few chosen seasons.

To repeat all this, run `stet prove --thorough` and then `stet test --thorough --scripts`. The scripts in test/ follow the printed report day by day, and check it against the input files, for the example and hundreds of drawn seasons. Those in slow/ take minutes, and are run by hand.

## The finer rules
[NOTES.md](NOTES.md) has the rules that must always hold, and the remaining details, such as that the van comes before the beds are changed.

### Bookings and dates
A row is skipped if its status begins with `cancelled`, `canceled`, `cancelada` or `cancelado`, whatever its capitals and the spaces around it. Any other status is a stay, including a blank one and `Cancellation requested`.

A stray quote, such as a ditto mark, makes one cell of all the rows up to the next quote. So the bookings are refused if a cell seems to hold other rows.

Every date in `extra_dates`, `off_dates` and `closed_dates` has to be in the season, or the file is refused. So one list can't serve several years.

### Minimum loads
A laundry's `min_kg` counts all the items that it's sent on one day. Without it, or with 0, any load will do. A lighter load isn't sent, and its pieces stay on the dirty pile until there's enough, or until the close. If guests need them sooner, the plan uses another laundry, rents, buys, or tops the load up with pieces that could have waited.

A minimum of 10 kg at both laundries raises the example's cost from €7,933.20 to €7,938.20. With minimums of 110 kg at Slow and 40 kg at Express, they only take full loads, and it costs €9,065.20.

### The closing price
Each piece that's still dirty at the close is charged its item's `closing_wash`, if it has one. Otherwise it's charged the item's lowest price among the laundries that can take it. A laundry can if it has a price for the item and room for one piece, its `min_kg` doesn't rule out every load, and the van can take it a load and fetch it within the season. If none can, the item needs a `closing_wash`.

A laundry's *full changeover* is the weight of one stay's linen for every villa, booked or not, counting only the items that it has prices for. One whose `min_kg` is above that may be sent loads, but it only sets the closing price if all the laundries that can take the item are like that.

This can still be a price that you can't get, if your bookings never make up that laundry's minimum or too few pieces are dirty at the close. Give a `closing_wash` if so. A small cheap laundry, such as your own machine, sets the price too, and the plan then leaves the last loads unsent rather than pay more. To get them sent, give a `closing_wash` above the price of the laundry that should wash them.

### Stocktakes
A stocktake has the agency's rules for fields, names and numbers.

| Field | What it holds |
|-|-|
| `date` | This is the morning that it shows, which has to be in the season. |
| `clean`, `dirty` | These have the pieces of every item. The dirty ones can go on that day's van. |
| `away` | This may list the loads at laundries. Each is `back` on a day from `date` to the close when the van runs and its laundry is open, and only holds pieces that its laundry has a price for. |
| `rented` | This may list the rented pieces in each villa that has a stay under way, up to what it needs. They have to be items that can be rented. |

A stay is under way if it arrived before `date` and departs on or after it. Its beds hold what its villa needs, and those pieces are yours unless they're in `rented`. Stays that ended earlier are checked, and otherwise left out.

Loads away and rentals under way count as paid for, and the plan doesn't list them. So if a stay under way is extended, its rented pieces stay on uncharged, and nothing reminds you to tell the rental firm.

`--expect` lists every villa with a stay under way in `rented`, with `{}` if it rents nothing. A stocktake is refused if it lists a villa that has no such stay in the bookings. You may leave a villa out, but if its stay is then missing from the bookings, the linen on its beds looks lost.

The date for `--expect` has to be one of the plan's days. `--counts` works with `--stocktake`, but not with `--expect`.

## Limits of the search
Where the laundries have room for everything and no minimums, the plan is the cheapest there is. Otherwise it may not be, so the report also gives a cost that no plan can beat, which we call the floor. The best plan may itself be above the floor, so not all of a gap can be saved.

[slow/gaps.py](slow/gaps.py) measures these gaps, on drawn seasons with no minimums. A real season's may be wider.

| Seasons | How many | Median gap | Worst gap |
|-|-:|-:|-:|
| 100 villas for 26 weeks, with overloaded laundries | 30 | 0.3% | 1.0% |
| 50 villas for 20 weeks, overloaded | 30 | 0.3% | 1.9% |
| 20 villas for 20 weeks, overloaded | 30 | 0.6% | 3.5% |
| 6 villas for 10 weeks, overloaded | 30 | 1.5% | 9.5% |
| Up to 6 villas and 10 weeks, with all kinds of laundries and calendars | 3,000 | 0% | 11.6% |

- In a very small season a few pieces fill a load, and the planner may leave the wrong one out. The plan can then cost much more than the best.
- A `closing_wash` far above the laundries' prices can widen the gap greatly, since each piece that's left out of the last load costs that much.
- With minimums, even a small season can cost well over its best plan. A long or large one has its later light loads decided more roughly, which can cost more still. The floor doesn't count what minimums add, so it won't show how much could be saved.
- Where `min_kg` is within one piece of `kg_per_day`, a load may take a certain mix of items. The search takes the first mix that it finds, which needn't be the cheapest, and may leave none for a later load. It can find a mix whenever the pile holds one if `min_kg` is at most 1,000, and above that it may miss a rare one.
- Adding a laundry can raise the total even if it's sent nothing, unless its `min_kg` is higher than every other's. So compare the totals with and without it.
- A large season with overloaded laundries takes much longer to plan than the example. Minimums add to that, and each different `min_kg` can add a search of its own.
