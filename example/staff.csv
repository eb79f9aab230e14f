date,adult,room,in,out
2027-01-05,Maria,Infants,07:45,12:00
2027-01-05,Jon,Infants,12:00,15:00
2027-01-05,Priya,Toddlers,07:45,16:30
2027-01-05,Jon,Toddlers,15:00,
