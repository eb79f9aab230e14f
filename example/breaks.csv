date,adult,start,end
2027-01-05,Priya,15:15,15:30
