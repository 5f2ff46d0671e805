Linen plan for 2 stays, Sat 2027-06-05 to Sun 2027-06-13

COST
Buying                             €0.00
Renting                            €0.00
Washing                            €0.00
Washing what's dirty at the close  €5.70
Total                              €5.70
No plan is cheaper.

BUY BEFORE THE SEASON
Item   Owned  Buy  Stock   Cost
sheet      4    0      4  €0.00
towel      2    0      2  €0.00

TIGHTEST DATES
Date            Tightest item  Needed  Rented  Back that morning  Left clean
Sat 2027-06-05  towel               2       0                  0           0
Sun 2027-06-06  sheet               2       0                  0           0

RENT
Nothing.

BAGS TO SEND
Nothing.
