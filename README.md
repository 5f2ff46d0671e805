# linen

Plans a season's sheets and towels for rental villas. It weighs slow laundry, express laundry, renting and buying, and prints the cost, what to buy before the season, the tightest dates, what to rent, and the bags to send each day. In mid-season, it plans again from a stocktake.

Build it with `stet build -o tmp/linen`, and then:

    tmp/linen example/agency.json example/bookings.csv             # the plan
    tmp/linen --counts example/agency.json example/bookings.csv    # each day's counts, as CSV

The plan's list of bags begins like this:

    Thu 2027-06-03 to Slow: 5 bags, 13.22 kg, back Mon 2027-06-07
      4  double sheet  1 bag of 4
      4  single sheet  1 bag of 4

It exits with 1 for a mistake in a file, 2 for a wrong command line or a file that can't be read, and 3 if output was lost.

## The weekly round
Bookings change, towels go missing and loads run late. So each week, plan on from what's really there.

1. **Expect.** Print the stocktake that your plan expects that morning. Give it the same files that the plan was made from, since it works that plan out again.

       tmp/linen --expect 2027-07-10 agency.json bookings.csv > july-10.json

2. **Correct.** Count the linen before the van comes or beds are changed, and edit july-10.json to match. It includes what the plan buys, so take off anything that you haven't bought. Then bring the bookings up to date, and keep the stays that are under way, since their beds hold some of your linen.

3. **Plan again.** The plan runs from that date to the close, and its cost is what's still to spend. Under `BUY NOW`, compare `Counted` with `Owned` and what you've bought, to see what's been lost.

       tmp/linen --stocktake july-10.json agency.json bookings.csv

A week later, start from that stocktake, and write the next to a new file:

    tmp/linen --stocktake july-10.json --expect 2027-07-17 agency.json bookings.csv > july-17.json

`--counts` also works with `--stocktake`, but not with `--expect`, whose date has to be one of the plan's days.

## The files
All are UTF-8, and dates are written as 2027-06-05.

The **bookings** are CSV, with commas or semicolons, and the columns `villa`, `arrive` and `depart`. There may also be a column `status`, and any others are ignored.

A row is skipped if its status begins with `cancelled`, `canceled`, `cancelada` or `cancelado`, whatever its capitals and the spaces around it. Any other status is a stay, including a blank one and `Cancellation requested`.

A stray quote, such as a ditto mark, makes one cell of all the rows up to the next quote. So the bookings are refused if any cell has a line break and, when it's split at its line breaks and the file's separator, has two or more parts that are dates, spaces aside. That includes the header and cancelled rows. The message gives the line where the row begins. Other notes of several lines are accepted.

The **agency** is JSON, as in [example/agency.json](example/agency.json). Prices are euros for one piece.

| Field | What it holds |
|-|-|
| `opens`, `closes` | The season's first and last days. Close a week or two after the last departure, so that the last loads are planned too. |
| `bag_kg` | The most that a bag may weigh. |
| `van` | The `weekdays` that it runs (`mon` to `sun`), and optionally `extra_dates` and `off_dates`. |
| `items` | For each: its `grams`, how many are `owned`, the price to `buy`, `rent_per_week` if it can be rented, and optionally `closing_wash`. |
| `laundries` | For each: `turnaround_days`, `kg_per_day`, `prices` for the items that it takes, and optionally `min_kg`, `closed_weekdays` and `closed_dates`. |
| `villas` | For each: the pieces of each item that one stay needs. |

Every date in `extra_dates`, `off_dates` and `closed_dates` has to be from `opens` to `closes`, or the file is refused. So one list can't serve several years.

A laundry's `min_kg` is the lightest load that it accepts, over all items on one day. Like `kg_per_day`, it's from 0 to 1,000,000, to the gram. Without it, or with 0, any load will do. A lighter load isn't sent: its pieces stay on the dirty pile until there's enough, or until the close. If guests need them sooner, the plan uses another laundry, rents, buys, or tops the load up with pieces that could have waited.

A minimum of 10 kg at both laundries raises the example's cost by €5.00, from €7,933.20 to €7,938.20. It then has 45 loads in place of 54, and the lightest weighs 10.05 kg.

Adding a laundry whose `min_kg` is higher than every other's never raises the total, if the closing prices stay the same. Adding any other laundry can, even if it's sent nothing, so compare the totals with and without it.

Each piece that's still dirty at the close is charged its item's `closing_wash`, from €0 to €10,000, if it has one. Otherwise it's charged the item's lowest price among the laundries that can take it: those that have a price for it, have a `kg_per_day` that holds one piece, have no `min_kg` that rules out every load of whole pieces, and can be taken a load and have it fetched by the van within the season. That's judged over the whole season, even with a stocktake. If there's no such laundry, the item needs a `closing_wash`.

A laundry's *full changeover* is the weight of one stay's linen for every villa, booked or not, counting only the items that it has prices for. One whose `min_kg` is above that sets no closing price, but may still be sent loads. If all the laundries that can take an item are like that, the lowest of their prices is used. This is only a rough test of whether you can get a price: a laundry that passes it still sets the price, even if your bookings never make up its minimum, or too few pieces are dirty at the close. Give a `closing_wash` if so.

A small cheap laundry, such as your own machine, still sets that price, and the plan then leaves the last loads unsent rather than pay more for them. To get them sent, give a `closing_wash` above the price of the laundry that should wash them.

The whole `buy` price is charged to this season. If linen lasts you three seasons, you may want to give a third of it. [NOTES.md](NOTES.md) has the other assumptions, such as that the van comes before the beds are changed.

A **stocktake** is JSON, with the agency's rules for fields, names and numbers:

    {
      "date": "2027-06-18",
      "clean": {"sheet": 0, "towel": 1},
      "dirty": {"sheet": 2, "towel": 1},
      "away": [
        {"laundry": "Slow", "back": "2027-06-21", "pieces": {"towel": 1}}
      ],
      "rented": {
        "Azul": {"sheet": 3},
        "Brisa": {}
      }
    }

| Field | What it holds |
|-|-|
| `date` | The morning that it shows, which has to be in the season. |
| `clean`, `dirty` | The pieces of every item. The dirty ones can go on that day's van. |
| `away` | Optionally, the loads at laundries. Each is `back` on a day from `date` to the close when the van runs and its laundry is open, whatever the turnaround. It may only hold pieces that its laundry has a price for. It may be any weight, and uses no capacity. |
| `rented` | Optionally, the rented pieces in each villa that has a stay under way, up to what it needs. They have to be items that can be rented. |

A stay is under way if it arrived before `date` and departs on or after it. Its beds hold what its villa needs, and those pieces are ours unless they're in `rented`. The stock is our clean, dirty, away and in-use pieces, whatever `owned` says, up to a billion of each item. Loads away and rentals under way are already paid for, and aren't listed in the plan. Stays that ended earlier are checked, and otherwise left out.

`--expect` lists every villa with a stay under way in `rented`, with `{}` if it rents nothing. A stocktake is refused if it lists a villa that has no such stay in the bookings. You may leave villas out, but those aren't checked: if such a villa's stay is missing from the bookings, the linen on its beds looks lost.

## How cheap it is
Where the laundries have room for everything and no minimums, the plan is the cheapest there is. Otherwise it may not be, so the report also gives a cost that no plan can beat, which we call the floor.

In trials, plans for 100 villas were within about 1% of the floor. Smaller seasons can be much further from it, since a few whole pieces then fill a load. slow/gaps.py measures these figures, on whole seasons that are drawn and not real, and have no minimums. They aren't limits.

| Seasons | How many | Above the floor: median | Worst |
|-|-:|-:|-:|
| 100 villas for 26 weeks, with overloaded laundries | 30 | 0.3% | 1.0% |
| 50 villas for 20 weeks, overloaded | 30 | 0.3% | 1.9% |
| 20 villas for 20 weeks, overloaded | 30 | 0.6% | 3.5% |
| 6 villas for 10 weeks, overloaded | 30 | 1.5% | 9.5% |
| Up to 6 villas and 10 weeks, with all kinds of laundries and calendars | 3,000 | 0% | 11.6% |

The best plan may itself be above the floor, so not all of a gap can be saved. But some can, because the planner may leave the wrong piece out of a full load. Of 1,500 drawn seasons with one villa and one small load, 117 cost more than their best plan, by up to €17. The worst in proportion cost €45 where €32 would do. A `closing_wash` far above the laundries' prices widens the gap, since a piece that's left out of the last load costs that much: with 20 overloaded villas, the worst of ten plans was 2% above the floor at €30 a piece, and nearly seven times the floor at €10,000.

The floor doesn't count what minimums add, so with a high `min_kg` even the best plan can be far above it. The search for which light loads to top up has a limited number of steps. In a long or large season it decides the rest more roughly, which cost 3% more in one trial of two years.

Where `min_kg` is within one piece of `kg_per_day`, a load may take a certain mix of items. With minimums of 110 kg and 40 kg, the example's laundries only take full loads, and it costs €9,065.20 with 33 loads. For a `min_kg` of up to 1,000, the search can find a mix whenever the pile holds one, and above that it may give up on a rare mix. Among other plans, it tries simply sending a load whenever there is one. But it takes the first mix that it finds for each load, which needn't be the cheapest, and may leave no mix for a later load. So such a plan can still be well above the best, most of all in a long or large season.

On four cores the example takes a tenth of a second, 100 villas with overloaded laundries take 3 seconds for six months, and 500 take half a minute for a year. Light loads add about a second to the example, a few seconds for 100 villas, and up to half a minute for 300 over two years. Each different `min_kg` can add a search of its own, so six laundries with different minimums took 100 villas 18 seconds.

## What's proved, checked and tested
The proofs start from the season and any stocktake as they were read, and end at the numbers that the report is given. So reading the files and printing are only tested, and so is that a run finishes with a plan. The rules are stated apart from the code, in [src/rules.stet](src/rules.stet).

**Proved**
- Clean, in-use, dirty and at-laundry counts add up to the stock held, for each item on each day. The in-use and at-laundry counts are just the pieces that are on beds and away that day.
- A plan from a stocktake starts with just the clean, dirty, away and in-use pieces that were counted. Each comes back, or off its bed, on the day that the stocktake or its booking gives.
- A stocktake changes no calendar, capacity, minimum or price. No guest is forgotten or counted twice: each night from then on needs the same linen as before.
- The planner chooses from every trip to a laundry that can be made, and no others. A trip leaves and returns on days when the van runs and the laundry is open, and is back on the first such day after the whole turnaround.
- Each day's bags for each laundry hold exactly what the plan sends of each item, and none is empty or too heavy. The load's weight is right, and its return day is the one that the plan counts on.
- The total cost, and each of its four parts, is what the rules charge for the plan. The closing wash is for just the pieces that are dirty on the last day. From a stocktake, nothing is charged for loads away or rentals under way.
- A piece that's dirty at the close is charged its `closing_wash`, or else its lowest price among the laundries that can take it, leaving out those whose `min_kg` is above a full changeover unless that leaves none. Whether a `min_kg` is above a full changeover, or rules out every load, is only tested.
- No plan that keeps the rules costs less than the floor, and the report only says "No plan is cheaper" when none is. This takes it as given that a laundry which was ruled out by its `min_kg` can't be used.
- Where no laundry has a minimum, the steps that deal with light loads and try fewer laundries leave the plan as it is.

**Checked on every run.** The search for a plan isn't proved, so its answer is checked before anything is printed. The check is proved to pass just the plans that keep these rules. If it failed, the program would stop and print no plan.
- Nothing goes on a bed before it's back from washing, or in the van before it's off the bed, and no count is negative. That includes the pieces that a stocktake has as dirty, away or in use.
- Every booking gets just what its villa needs, for the whole stay.
- Every load goes on a trip that can be made, to a laundry that takes its items.
- No load that the plan sends is heavier than its laundry's `kg_per_day`, or lighter than its `min_kg`.

The floor is worked out from estimates that the search makes. What its proof needs of them is checked on every run too.

**Only tested**
- That the search's answers always pass those checks.
- How cheap the plan is, and how close the floor is to it. Tiny seasons are compared with a search of every choice. They have to get the cheapest plan where the laundries have room and no minimums, or where there are minimums and just one item. With minimums and several items, the tests check that a single load is sent if any mix makes it and it's worth washing. But they limit the cost of only a few chosen seasons, and a plan can be far dearer than it need be. [REVIEWS.md](REVIEWS.md) has an example.
- That the season and the stocktake which are read are what the files say, and that bad files are refused, including bookings that stray quotes would hide.
- That the plan is the same as if the cancelled rows weren't in the file.
- That a laundry which can't take a single piece changes nothing in the report.
- That adding a laundry with the highest minimum never raises the total.
- That an expected stocktake is refused if the bookings have lost a stay that's under way.
- The stocktake that `--expect` prints, the tightest dates, the list of rentals, and how everything is printed.

test/no_minimums.py follows the printed report day by day, and checks it against the input files, for a large season and 400 small ones, half of them at the limits of each number. It goes through the weekly round for the large one and 200 small ones. test/minimums.py does both for 200 small seasons with minimums and a busy one, and test/full_loads.py for two busy ones whose laundries only take full loads. test/report_time.py checks that a very large season's report is quick to write.
