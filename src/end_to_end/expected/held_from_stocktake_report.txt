Linen plan for 2 stays, Thu 2027-06-10 to Sat 2027-06-26

COST
Buying                             €0.00
Renting                            €0.00
Washing                            €4.40
Washing what's dirty at the close  €3.50
Total                              €7.90
No plan is cheaper.

BUY NOW
Item   Owned  Counted  Buy  Stock   Cost
sheet      4        4    0      4  €0.00
towel      2        2    0      2  €0.00

TIGHTEST DATES
Date            Tightest item  Needed  Rented  Back that morning  Left clean
Sat 2027-06-19  towel               2       0                  0           0

RENT
Nothing.

BAGS TO SEND
Mon 2027-06-14 to Slow: 1 bag, 3 kg, back Thu 2027-06-17
  4  sheet  1 bag of 4
