# Notes

## Open questions about the spec
The brief is silent on these, so each has a working answer that the owner may want to change.

- **When does the van run on a changeover day?** In the morning, before the beds are changed. What it brings back on Saturday can go on Saturday's beds, and what's stripped on Saturday waits for the next van.
- **What is a laundry's daily capacity?** The kilograms that it accepts in one day, over all items. Capacity that isn't used that day is lost.
- **How does renting work?** Pieces are rented for one stay, at a price for each week or part of one. The rental firm delivers them on the day of arrival and takes them away unwashed on the day of departure, without our van, and never runs out. They count as stock held, and as in use, meanwhile.
- **What about linen that's dirty when the season closes?** It's charged at the item's cheapest laundry price, so that a plan can't look cheaper by leaving the washing undone.
- **What does buying cost?** The whole price given is charged to this season, and any number can be bought before it opens. So there is always a plan.

## Rules that must always hold
1. No linen appears or vanishes: clean, in-use, dirty and at-laundry counts add up to the stock held, item by item, every day.
2. Nothing is put on a bed before it's back from washing, and nothing is sent to wash before it's off the bed.
3. Every booking gets all the linen that its villa needs, for the whole stay.
4. No laundry is sent more in a day than it takes, or given less time than it needs, and nothing is dropped off or fetched when it's closed or the van isn't running.
5. The bags hold exactly what the plan sends, and none is too heavy.
6. The cost that I'm shown is what the plan costs, and I'm not told to spend more than I need to by any margin that the report hides.
