Linen plan for 2 stays, Sat 2027-06-05 to Sat 2027-07-03

COST
Buying                             €10.00
Renting                             €0.00
Washing                             €4.00
Washing what's dirty at the close   €1.00
Total                              €15.00
No plan is cheaper.

BUY BEFORE THE SEASON
Item   Owned  Buy  Stock    Cost
sheet      3    1      4  €10.00

TIGHTEST DATES
Date            Tightest item  Needed  Rented  Back that morning  Left clean
Sat 2027-06-05  sheet               4       0                  0           0
Sat 2027-06-19  sheet               4       0                  0           0

RENT
Nothing.

BAGS TO SEND
Mon 2027-06-14 to Slow: 1 bag, 4 kg, back Fri 2027-06-18
  4  sheet  1 bag of 4
