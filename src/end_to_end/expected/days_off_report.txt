Linen plan for 2 stays, Sat 2027-06-05 to Sat 2027-06-19

COST
Buying                              €0.00
Renting                             €0.00
Washing                             €7.70
Washing what's dirty at the close   €7.70
Total                              €15.40
No plan is cheaper.

BUY BEFORE THE SEASON
Item   Owned  Buy  Stock   Cost
sheet      7    0      7  €0.00

TIGHTEST DATES
Date            Tightest item  Needed  Rented  Back that morning  Left clean
Sat 2027-06-05  sheet               7       0                  0           0
Mon 2027-06-14  sheet               7       0                  7           0

RENT
Nothing.

BAGS TO SEND
Tue 2027-06-08 to Slow: 3 bags, 5.25 kg, back Mon 2027-06-14
  7  sheet  2 bags of 3, 1 bag of 1
