Linen plan for 5 stays, Sat 2027-06-05 to Mon 2027-06-21

COST
Buying                             €36.00
Renting                            €24.00
Washing                            €14.60
Washing what's dirty at the close  €13.20
Total                              €87.80
No plan is cheaper.

BUY BEFORE THE SEASON
Item   Owned  Buy  Stock    Cost
sheet      8    0      8   €0.00
towel      6    6     12  €36.00

TIGHTEST DATES
Date            Tightest item  Needed  Rented  Back that morning  Left clean
Sat 2027-06-12  sheet               4       4                  1           1
Mon 2027-06-14  sheet               6       2                  3           0
Sat 2027-06-05  sheet              10       2                  0           0
Sat 2027-06-19  towel               6       0                  0           0

RENT
Sat 2027-06-05 to Mon 2027-06-07
  2  sheet  2 for Azul
Sat 2027-06-12 to Mon 2027-06-14
  4  sheet  4 for Azul
Mon 2027-06-14 to Sat 2027-06-19
  2  sheet  2 for Brisa

BAGS TO SEND
Fri 2027-06-11 to Slow: 2 bags, 3.8 kg, back Fri 2027-06-18
  1  sheet  1 bag of 1
  6  towel  1 bag of 6
Fri 2027-06-11 to Express: 1 bag, 0.8 kg, back Sat 2027-06-12
  1  sheet  1 bag of 1
Sun 2027-06-13 to Express: 1 bag, 2.4 kg, back Mon 2027-06-14
  3  sheet  1 bag of 3
Mon 2027-06-14 to Slow: 1 bag, 2.4 kg, back Fri 2027-06-18
  3  sheet  1 bag of 3
