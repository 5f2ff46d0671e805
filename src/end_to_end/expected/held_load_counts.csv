date,item,clean,in_use,dirty,at_laundry,held,rented
2027-06-05,sheet,0,4,0,0,4,0
2027-06-05,towel,0,2,0,0,2,0
2027-06-06,sheet,0,4,0,0,4,0
2027-06-06,towel,0,2,0,0,2,0
2027-06-07,sheet,0,4,0,0,4,0
2027-06-07,towel,0,2,0,0,2,0
2027-06-08,sheet,0,2,2,0,4,0
2027-06-08,towel,0,0,2,0,2,0
2027-06-09,sheet,0,2,2,0,4,0
2027-06-09,towel,0,0,2,0,2,0
2027-06-10,sheet,0,2,2,0,4,0
2027-06-10,towel,0,0,2,0,2,0
2027-06-11,sheet,0,2,2,0,4,0
2027-06-11,towel,0,0,2,0,2,0
2027-06-12,sheet,0,0,4,0,4,0
2027-06-12,towel,0,0,2,0,2,0
2027-06-13,sheet,0,0,4,0,4,0
2027-06-13,towel,0,0,2,0,2,0
2027-06-14,sheet,0,0,0,4,4,0
2027-06-14,towel,0,0,0,2,2,0
2027-06-15,sheet,0,0,0,4,4,0
2027-06-15,towel,0,0,0,2,2,0
2027-06-16,sheet,0,0,0,4,4,0
2027-06-16,towel,0,0,0,2,2,0
2027-06-17,sheet,4,0,0,0,4,0
2027-06-17,towel,2,0,0,0,2,0
2027-06-18,sheet,4,0,0,0,4,0
2027-06-18,towel,2,0,0,0,2,0
2027-06-19,sheet,2,2,0,0,4,0
2027-06-19,towel,0,2,0,0,2,0
2027-06-20,sheet,2,2,0,0,4,0
2027-06-20,towel,0,2,0,0,2,0
2027-06-21,sheet,2,2,0,0,4,0
2027-06-21,towel,0,2,0,0,2,0
2027-06-22,sheet,2,0,2,0,4,0
2027-06-22,towel,0,0,2,0,2,0
2027-06-23,sheet,2,0,2,0,4,0
2027-06-23,towel,0,0,2,0,2,0
2027-06-24,sheet,2,0,2,0,4,0
2027-06-24,towel,0,0,2,0,2,0
2027-06-25,sheet,2,0,2,0,4,0
2027-06-25,towel,0,0,2,0,2,0
2027-06-26,sheet,2,0,2,0,4,0
2027-06-26,towel,0,0,2,0,2,0
