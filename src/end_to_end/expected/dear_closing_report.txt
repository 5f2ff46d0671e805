Linen plan for 2 stays, Sat 2027-06-05 to Fri 2027-07-02

COST
Buying                             €20.00
Renting                             €0.00
Washing                             €4.30
Washing what's dirty at the close   €1.50
Total                              €25.80
No plan is cheaper.

BUY BEFORE THE SEASON
Item   Owned  Buy  Stock    Cost
sheet      3    2      5  €20.00

TIGHTEST DATES
Date            Tightest item  Needed  Rented  Back that morning  Left clean
Sat 2027-06-19  sheet               4       0                  0           0
Sat 2027-06-05  sheet               4       0                  0           1

RENT
Nothing.

BAGS TO SEND
Mon 2027-06-14 to Slow: 1 bag, 2 kg, back Fri 2027-06-18
  2  sheet  1 bag of 2
Mon 2027-06-14 to Home: 1 bag, 1 kg, back Fri 2027-06-18
  1  sheet  1 bag of 1
Fri 2027-06-18 to Home: 1 bag, 1 kg, back Mon 2027-06-21
  1  sheet  1 bag of 1
Mon 2027-06-28 to Slow: 1 bag, 2 kg, back Fri 2027-07-02
  2  sheet  1 bag of 2
Mon 2027-06-28 to Home: 1 bag, 1 kg, back Fri 2027-07-02
  1  sheet  1 bag of 1
