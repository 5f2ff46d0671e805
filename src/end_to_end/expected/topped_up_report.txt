Linen plan for 2 stays, Sat 2027-06-05 to Mon 2027-06-14

COST
Buying                             €0.00
Renting                            €0.00
Washing                            €7.00
Washing what's dirty at the close  €2.00
Total                              €9.00
No plan can cost less than €8.00.

BUY BEFORE THE SEASON
Item   Owned  Buy  Stock   Cost
sheet      4    0      4  €0.00

TIGHTEST DATES
Date            Tightest item  Needed  Rented  Back that morning  Left clean
Sat 2027-06-05  sheet               4       0                  0           0
Tue 2027-06-08  sheet               2       0                  3           1

RENT
Nothing.

BAGS TO SEND
Mon 2027-06-07 to Slow: 1 bag, 1 kg, back Fri 2027-06-11
  1  sheet  1 bag of 1
Mon 2027-06-07 to Express: 1 bag, 3 kg, back Tue 2027-06-08
  3  sheet  1 bag of 3
