date,item,clean,in_use,dirty,at_laundry,held,rented
2027-06-05,sheet,2,4,0,0,6,0
2027-06-05,towel,2,5,0,0,7,0
2027-06-06,sheet,2,4,0,0,6,0
2027-06-06,towel,2,5,0,0,7,0
2027-06-07,sheet,2,0,4,0,6,0
2027-06-07,towel,2,0,5,0,7,0
2027-06-08,sheet,2,0,2,2,6,0
2027-06-08,towel,2,0,2,3,7,0
2027-06-09,sheet,2,0,2,2,6,0
2027-06-09,towel,2,0,2,3,7,0
2027-06-10,sheet,2,0,2,2,6,0
2027-06-10,towel,2,0,2,3,7,0
2027-06-11,sheet,4,0,2,0,6,0
2027-06-11,towel,5,0,2,0,7,0
2027-06-12,sheet,0,4,2,0,6,0
2027-06-12,towel,0,5,2,0,7,0
2027-06-13,sheet,0,0,6,0,6,0
2027-06-13,towel,0,0,7,0,7,0
