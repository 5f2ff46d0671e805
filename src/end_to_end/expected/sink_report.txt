Linen plan for 2 stays, Sat 2027-06-05 to Sat 2027-06-26

COST
Buying                             €10.00
Renting                             €0.00
Washing                             €4.20
Washing what's dirty at the close   €4.20
Total                              €18.40
No plan is cheaper.

BUY BEFORE THE SEASON
Item        Owned  Buy  Stock    Cost
sheet           3    1      4  €10.00
pillowcase      2    0      2   €0.00

TIGHTEST DATES
Date            Tightest item  Needed  Rented  Back that morning  Left clean
Sat 2027-06-05  sheet               4       0                  0           0
Sat 2027-06-19  sheet               4       0                  0           0

RENT
Nothing.

BAGS TO SEND
Mon 2027-06-14 to Slow: 1 bag, 4 kg, back Fri 2027-06-18
  4  sheet  1 bag of 4
Mon 2027-06-14 to Sink: 1 bag, 0.5 kg, back Fri 2027-06-18
  2  pillowcase  1 bag of 2
