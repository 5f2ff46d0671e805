date,item,clean,in_use,dirty,at_laundry,held,rented
2027-06-05,sheet,0,4,0,0,4,0
2027-06-05,towel,0,6,0,0,6,0
2027-06-06,sheet,0,4,0,0,4,0
2027-06-06,towel,0,6,0,0,6,0
2027-06-07,sheet,0,4,0,0,4,0
2027-06-07,towel,0,6,0,0,6,0
2027-06-08,sheet,0,4,0,0,4,0
2027-06-08,towel,0,6,0,0,6,0
2027-06-09,sheet,0,4,0,0,4,0
2027-06-09,towel,0,6,0,0,6,0
2027-06-10,sheet,0,4,0,0,4,0
2027-06-10,towel,0,6,0,0,6,0
2027-06-11,sheet,0,4,0,0,4,0
2027-06-11,towel,0,6,0,0,6,0
2027-06-12,sheet,0,4,0,0,4,0
2027-06-12,towel,0,6,0,0,6,0
2027-06-13,sheet,0,4,0,0,4,0
2027-06-13,towel,0,6,0,0,6,0
2027-06-14,sheet,0,0,4,0,4,0
2027-06-14,towel,0,0,6,0,6,0
2027-06-15,sheet,0,0,4,0,4,0
2027-06-15,towel,0,0,0,6,6,0
2027-06-16,sheet,0,0,4,0,4,0
2027-06-16,towel,0,0,0,6,6,0
2027-06-17,sheet,0,0,4,0,4,0
2027-06-17,towel,0,0,0,6,6,0
2027-06-18,sheet,0,0,4,0,4,0
2027-06-18,towel,6,0,0,0,6,0
2027-06-19,sheet,0,4,4,0,8,4
2027-06-19,towel,0,6,0,0,6,0
2027-06-20,sheet,0,0,4,0,4,0
2027-06-20,towel,0,0,6,0,6,0
