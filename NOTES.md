# Notes

## Open questions about the spec
None.

## Rules that must always hold
1. No linen appears or vanishes: clean, in-use, dirty and at-laundry counts add up to the stock held, item by item, every day.
2. Nothing is put on a bed before it's back from washing, and nothing is sent to wash before it's off the bed. That includes the pieces that a stocktake has as dirty, away or in use.
3. Every booking gets all the linen that its villa needs, for the whole stay.
4. A load is all that goes to one laundry on one day. None that the plan sends is heavier than its laundry's `kg_per_day`, lighter than its `min_kg`, or given less time than it needs. None is dropped off or fetched when its laundry is closed or the van isn't running. A load that's away at a stocktake is back on the date that I give, whatever the turnaround. It may be any weight, and uses no capacity.
5. The bags hold exactly what the plan sends, and none is too heavy.
6. The cost that I'm shown is what the plan costs, and no plan is cheaper than the report says is possible, at any closing price. From a stocktake, that's what's left to spend.
7. A laundry that can't take a single piece changes nothing in the plan or its cost. That includes one whose `min_kg` no load of whole pieces can meet, which isn't refused.
8. The plan is the same as if the cancelled rows weren't in the file. So a cancelled row's villa and dates aren't checked, it overlaps nothing, and it isn't counted as a stay.
9. A plan from a stocktake starts from just what I counted, whatever `owned` says. The stock is my clean, dirty, away and in-use pieces.
10. Adding a laundry whose `min_kg` is higher than every other's never raises the total, if the closing prices stay the same.
11. A stocktake that `--expect` printed is refused if a villa that had a stay under way has none in the bookings.

## Other rules
### The linen and the van
- All the linen that's owned is clean and on the shelf when the season opens, unless a stocktake says otherwise.
- Any number of pieces can be bought before the season opens, or on the morning of a stocktake. So there is always a plan.
- Pieces are rented for one stay, at a price for each week or part of one. The rental firm delivers them on the day of arrival and takes them away unwashed on the day of departure, without our van, and never runs out. They count as stock held, and as in use, meanwhile.
- Linen isn't changed during a stay. To change it in a long stay, list that as two bookings that meet on the day of the change.
- The van runs in the morning, before the beds are changed. What it brings back on Saturday can go on Saturday's beds, and what's stripped on Saturday waits for the next van.
- The van carries any weight at no cost, and calls at every laundry. An off date wins over an extra date.
- A laundry's capacity is the kilograms that it accepts in one day, over all items. Capacity that isn't used that day is lost.
- A turnaround counts the laundry's open days after the drop-off. The load comes back on the first day from then on when the van runs and the laundry is open, and it's only sent if that's by the day that the season closes.
- A closing price is judged over the whole season, even with a stocktake. A laundry's full changeover includes an item that it has a price for but no room for.

### Which plan is chosen
- No spare linen is held back, so a cheap plan often empties the shelf. To keep a reserve, give a lower `owned`, or in a stocktake a lower `clean`.
- Linen is sent as early as it can be without costing more, given the capacity that its item has and the loads that are held back or need a certain mix.
- A light load's pieces needn't wait for that same laundry. They're planned again, so they go with its next load if that's as cheap and there's room, and otherwise the plan takes the cheapest way that it finds. Where topping the load up costs the same as holding it back, it's held back.
- Among stays with the same dates, rented pieces go to the villas whose names sort first. Capitals sort before small letters, and accented letters after both.
- Where a laundry only takes full loads, one of the plans that's tried simply sends a load whenever the pile holds one.
- The search stops when the plan is within 0.1% of the cost that no plan can beat, or after a fixed number of rounds. Light loads are dealt with after that, in a number of steps that's set by the season's size. All this is done again without the laundries whose minimum is highest, then without the next highest too, and so on. The cheapest plan wins, or in a tie the one that was found first. The same files always give the same plan.

### What's printed
- A bag holds one kind of item. All of an item's bags in a load are full, apart from the last.
- The ten tightest dates are listed, of those on which beds are made. An item's slack is its clean pieces left, less those rented that day, for each piece needed. A date is ranked by its item with the least slack, then by the larger need, and then by the earlier date. A load that was away at the stocktake counts in "Back that morning".
- `--expect` sorts villas by name alone, in the order that decides which villas rent. It lists a load that's due back that morning as away, since the van hasn't come yet.

### Reading the files
- The bookings may also be separated by tabs or bars. Blank rows are skipped below the header, but a first line of `,,` or a space gets the bookings refused.
- The bookings are refused if `villa`, `arrive`, `depart` or `status` heads two columns, or a row has more or fewer cells than the header, even if it's cancelled.
- A cell seems to hold other rows if it has a line break and, when it's split at its line breaks and the file's separator, two or more parts are dates, spaces aside. That includes the header and cancelled rows, and the message gives the line where the row begins. Other notes of several lines are accepted.
- Only a column headed `status`, in any capitals, can cancel a row. Under any other heading, such as `Estado` or `status` with a no-break space, cancelled rows count as stays.
- A booking is refused if its villa is unknown, it has no night, it overlaps another for that villa, or it isn't wholly inside the season.
- An item is refused if no laundry has a price for it (even if it has a `closing_wash`), it's free to buy, or one piece outweighs a bag. So is a field that's unknown or repeated, and a name that's blank or has a control character.
- Spaces around a name don't count, and nor does whether an accent was typed as a character of its own. Capitals and accents do count. Two names in one list that are the same by this rule are refused.
- A stay that arrives on a stocktake's date has its rentals planned again.
- In a stocktake, a zero is no pieces, so it may be given for an item that the laundry has no price for, or that can't be rented. A load with no pieces still needs a sound laundry and date, and a villa in `rented` still needs a stay under way.
- A stocktake may list several loads for one laundry and date, which add up, and a load at a laundry that has no room for more.
- A mistake in a file is reported before an `--expect` date that's outside the plan's days.
- Prices are to the cent and weights to the gram. A `closing_wash`, a `kg_per_day` or a `min_kg` may be 0.
- So that sums stay exact, there are limits: 731 days in a season or a turnaround, €10,000 for a price or a `closing_wash`, 100 kg for a piece, 1,000 tonnes for a bag, a day's capacity or a minimum, and a billion pieces owned or counted of an item, or needed over all stays. A plan may buy past a billion, and `--expect` then prints a stocktake that `--stocktake` refuses.
