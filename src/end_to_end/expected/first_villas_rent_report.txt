Linen plan for 3 stays, Sat 2027-06-05 to Sun 2027-06-13

COST
Buying                              €0.00
Renting                            €12.00
Washing                             €0.00
Washing what's dirty at the close   €3.30
Total                              €15.30
No plan is cheaper.

BUY BEFORE THE SEASON
Item   Owned  Buy  Stock   Cost
sheet      3    0      3  €0.00

TIGHTEST DATES
Date            Tightest item  Needed  Rented  Back that morning  Left clean
Sat 2027-06-05  sheet               6       3                  0           0

RENT
Sat 2027-06-05 to Sun 2027-06-13
  3  sheet  2 for Cala, 1 for brisa

BAGS TO SEND
Nothing.
