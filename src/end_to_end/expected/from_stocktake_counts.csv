date,item,clean,in_use,dirty,at_laundry,held,rented
2027-06-21,sheet,0,4,3,3,10,0
2027-06-22,sheet,0,4,3,3,10,0
2027-06-23,sheet,0,4,3,3,10,0
2027-06-24,sheet,0,4,3,3,10,0
2027-06-25,sheet,0,6,3,1,10,0
2027-06-26,sheet,0,2,7,1,10,0
2027-06-27,sheet,0,2,7,1,10,0
2027-06-28,sheet,1,0,9,0,10,0
