Linen plan for 3 stays, Fri 2027-06-18 to Mon 2027-07-05

COST
Buying                              €0.00
Renting                             €4.50
Washing                             €7.00
Washing what's dirty at the close   €0.00
Total                              €11.50
No plan is cheaper.

BUY NOW
Item   Owned  Counted  Buy  Stock   Cost
sheet      4        4    0      4  €0.00
towel      7        7    0      7  €0.00

TIGHTEST DATES
Date            Tightest item  Needed  Rented  Back that morning  Left clean
Sat 2027-06-19  sheet               3       1                  0           0

RENT
Sat 2027-06-19 to Sat 2027-06-26
  1  sheet  1 for Azul

BAGS TO SEND
Fri 2027-06-18 to Slow: 2 bags, 2.5 kg, back Fri 2027-06-25
  2  sheet  1 bag of 2
  1  towel  1 bag of 1
Mon 2027-06-21 to Slow: 1 bag, 1 kg, back Mon 2027-06-28
  2  towel  1 bag of 2
Fri 2027-06-25 to Slow: 1 bag, 0.5 kg, back Fri 2027-07-02
  1  towel  1 bag of 1
Mon 2027-06-28 to Slow: 2 bags, 3 kg, back Mon 2027-07-05
  2  sheet  1 bag of 2
  2  towel  1 bag of 2
