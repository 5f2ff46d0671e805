# Reviews

Fixed since these reviews: gaps 1, 2 and 5 of the first, and the bug and gap 1 of the second. The rest still stands.

## 2027-01-08, after `min_kg` was added
I found one small bug. No plan broke a rule, misstated its cost or panicked. The gaps that are listed for the owner could cost far more than the bug.

### What I tried
- About 2,000 newly drawn seasons with minimums, small or at the limits, each followed by test/replay.py's checks and taken through the weekly round.
- 480 agencies of 1 to 10 villas, each at seven or eight minimums. A plan for a higher minimum also keeps a lower one, so it should never be the cheaper of the two.
- Minimums up to `kg_per_day` and above it, six laundries, and up to 25 items or 100 villas for a year. The slowest run took 43 seconds.
- Files that are cut short, doubled, shuffled or in other encodings and line endings, odd names and numbers, stocktakes on the first and last days, `--expect` piped into `--stocktake`, and a full disk.

### Bugs
1. **A blank row above the bookings' header gets the file refused.** This is minor, since it says so and prints no plan.
   - Input: the example, with a first line of `,,` in bookings.csv. That's how a spreadsheet saves an empty first row. A line with just a space does the same.
   - Right answer: the example's plan, at €7,933.20, since NOTES.md says that blank rows are skipped. It gives that plan if the `,,` is below the header, or the first line is wholly empty.
   - What it did: exit 1, with `there's no column "villa"`, though there is one.

### Gaps, for the owner to decide
README.md or NOTES.md allows each of these, but a user could be hurt by it. The worst is first.

1. **A laundry that only takes full loads is hardly used.** README.md says that the search may miss a load when `min_kg` is close to `kg_per_day`, but not that it can miss most of them.
   - Give the example a `min_kg` of 110 at Slow and 40 at Express. The plan costs €16,318.95 and sends 12 loads, while up to 372 kg lies dirty. Simply sending a load of exactly that weight whenever the pile holds one, and renting or buying what's short, costs €10,045.15 with 39 loads.
   - Take `write_busy_season(100, 8, 365)` from test/replay.py, and double each `kg_per_day`. With `min_kg` equal to it, the plan sends 2 loads all year and costs €441,018.41. With `min_kg` 1 kg lower, it sends 141 and costs €73,149.79.
   - The only sign is the distance from the floor, which README.md says to expect with a high minimum.
2. **A laundry whose minimum the agency never reaches still lowers the bill.** The example owns 365 kg of linen. Add a laundry with a turnaround of 3, a `kg_per_day` of 2000, a `min_kg` of 1000 and half of Slow's prices, rounded to the cent. It's sent nothing, but it sets the closing price. So the total falls from €7,933.20 to €7,682.56, while the plan buys €464 more, sends nothing after 13 September, and ends with all 902 pieces dirty. Their wash is charged at a price that the agency can't get. A `closing_wash` avoids this, but nothing prompts for one.
3. **Minimums can make a small season's plan much dearer than it need be.** README.md warns of this for long or large seasons, and its one figure is 3%. Keep just Gaviota's nine bookings in the example, and set `owned` to 8, 11, 19, 13 and 8, in the file's order. With a `min_kg` of 20 at both laundries, the plan costs €350.90. With 25 it costs €301.60, and that plan also keeps a minimum of 20. A drawn year for two villas lost 9% in the same way. This comparison showed a loss of 1% or more for 17 of the 480 agencies.
4. **Cancelled rows count as stays, without a word, unless the heading is just `status`.** With every tenth row of the example cancelled, `Status` gives 187 stays and €6,630.30. `Estado`, `Booking status`, and `status` followed by a no-break space each give 208 stays and €7,933.20. The last looks just like the right heading.
5. **Two stray quotes in an ignored column can hide bookings.** Add a column of notes to the example, with `"VIP` on line 5 and `tv 55"` on line 52. That's valid CSV for one long note, so 47 bookings get no linen, and the only sign is "161 stays" in the heading. Ditto marks (`"`) on two rows running lose one booking. It takes a file that was edited by hand, or exported without quoting.

## 2027-01-08, a second look
I found one bug, which can cost thousands of euros, and two gaps in the weekly round. No plan broke a rule or panicked. The findings above aren't repeated here.

### What I tried
- About 1,000 newly drawn seasons with no minimums, against a build from before `min_kg`. The plan, `--expect` and the plan from that stocktake were the same to the byte.
- The same seasons, half of them with minimums, plus each of four kinds of laundry that can take nothing. No report changed. Reversing the items and laundries changed no total by more than 2.5%.
- Adding a laundry that has a minimum, which should never raise the cost, since the plan needn't use it.
- 300 variants of the example with minimums, most with a high `closing_wash`. In none did I find a load worth sending among the pieces that stay dirty to the close.
- The weekly round for all 19 weeks of the example, each from the last one's stocktake, on two weekdays and at six pairs of minimums. The season's spending ended within 1.3% of the first plan's, or within 3% at minimums of 100 kg and 35 kg.
- Odd numbers for `min_kg` and `kg_per_day`, the years 0000 and 9999, names that look like formulas or need escaping, a link, a pipe, and one, two or four cores. The slowest run took 67 seconds, with 60 items and three laundries with minimums.

### Bugs
1. **Listing a laundry with a high minimum makes the plan much dearer, even if it's sent nothing.**
   - Input: `write_busy_season(100, 8, 183)` from test/replay.py, which is 100 villas for six months and costs €38,298.69. Add a last laundry, Bulk, that's a copy of Slow with a `kg_per_day` of 10000 and a `min_kg` of 2000.
   - Right answer: about €38,298.69, or less. SPEC.md asks for a cheap plan, and the program's own plan without Bulk still keeps every rule at the same cost. Bulk has Slow's prices, so no closing price changes.
   - What it did: €45,333.54, which is 18% more, with no load to Bulk. It buys €11,664 of linen in place of €7,360. With a `min_kg` of 1000, it sends Bulk 10 loads and still costs €40,431.47.
   - It isn't rare. Take `write_busy_season(20, 5, 140, seed)` for seeds 0 to 19, and give Bulk a `kg_per_day` of 2000 and a `min_kg` of 1000. All 20 cost more, by 7% to 29%, and none uses Bulk.
   - A quick case is the example with Slow's `kg_per_day` at 60. That same Bulk raises it from €8,262.60 to €8,417.15.
   - This isn't gap 2 above: the bill goes up, and a `closing_wash` doesn't help. README.md warns that a plan with minimums can be far dearer than it need be, but here no laundry that's used has one, and no owner would want to pay for a laundry's being listed.

### Gaps, for the owner to decide
README.md allows both. They come from the step "bring the bookings up to date".

1. **Bookings that list only the arrivals still to come lose all the linen that's on the beds.** A booking system's list of upcoming stays is like that. Print the example's `--expect 2027-06-26`, drop the bookings that arrive before that day, and plan from the stocktake. It says to buy €2,746 of linen now, for a total of €9,925.70, where the whole file gives nothing to buy and €6,965.70. The sign is a low `Counted`, such as 66 double sheets of 110, which README.md says to read as linen that's been lost. The mistake is only refused if a missing stay has rented pieces.
2. **If a stay that's under way is extended, its rented pieces stay on for nothing.** Print the example's `--expect 2027-09-06`, move Azahar's departure from 11 to 18 September, and plan from the stocktake. The plan keeps 8 rented pool towels for a second week, which is €24, but shows €0.00 for renting and "Nothing." under `RENT`. So nothing prompts anyone to tell the rental firm, which was to take them away on the 11th.
