Linen plan for 12 stays, Sat 2027-06-05 to Thu 2027-06-17

COST
Buying                              €0.00
Renting                             €0.00
Washing                             €0.00
Washing what's dirty at the close  €12.00
Total                              €12.00
No plan is cheaper.

BUY BEFORE THE SEASON
Item   Owned  Buy  Stock   Cost
sheet     12    0     12  €0.00

TIGHTEST DATES
Date            Tightest item  Needed  Rented  Back that morning  Left clean
Wed 2027-06-16  sheet               1       0                  0           0
Tue 2027-06-15  sheet               1       0                  0           1
Mon 2027-06-14  sheet               1       0                  0           2
Sun 2027-06-13  sheet               1       0                  0           3
Sat 2027-06-12  sheet               1       0                  0           4
Fri 2027-06-11  sheet               1       0                  0           5
Thu 2027-06-10  sheet               1       0                  0           6
Wed 2027-06-09  sheet               1       0                  0           7
Tue 2027-06-08  sheet               1       0                  0           8
Mon 2027-06-07  sheet               1       0                  0           9

RENT
Nothing.

BAGS TO SEND
Nothing.
