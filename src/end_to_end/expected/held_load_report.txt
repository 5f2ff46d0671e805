Linen plan for 3 stays, Sat 2027-06-05 to Sat 2027-06-26

COST
Buying                             €0.00
Renting                            €0.00
Washing                            €5.70
Washing what's dirty at the close  €3.50
Total                              €9.20
No plan is cheaper.

BUY BEFORE THE SEASON
Item   Owned  Buy  Stock   Cost
sheet      4    0      4  €0.00
towel      2    0      2  €0.00

TIGHTEST DATES
Date            Tightest item  Needed  Rented  Back that morning  Left clean
Sat 2027-06-05  sheet               4       0                  0           0
Sat 2027-06-19  towel               2       0                  0           0

RENT
Nothing.

BAGS TO SEND
Mon 2027-06-14 to Slow: 2 bags, 4 kg, back Thu 2027-06-17
  4  sheet  1 bag of 4
  2  towel  1 bag of 2
