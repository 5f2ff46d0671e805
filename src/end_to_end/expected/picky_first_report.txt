Linen plan for 1 stay, Sat 2027-06-05 to Sat 2027-06-19

COST
Buying                             €0.00
Renting                            €0.00
Washing                            €0.00
Washing what's dirty at the close  €4.40
Total                              €4.40
No plan is cheaper.

BUY BEFORE THE SEASON
Item   Owned  Buy  Stock   Cost
sheet      4    0      4  €0.00

TIGHTEST DATES
Date            Tightest item  Needed  Rented  Back that morning  Left clean
Sat 2027-06-05  sheet               4       0                  0           0

RENT
Nothing.

BAGS TO SEND
Nothing.
