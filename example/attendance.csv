date,child,room,in,out
2027-01-05,Ava Lee,Infants,08:00,15:00
2027-01-05,Fay Kim,Infants,08:10,15:00
2027-01-05,Ben Ortiz,Toddlers,08:00,16:30
2027-01-05,Cy Novak,Toddlers,08:05,16:00
2027-01-05,Dee Shah,Toddlers,08:20,15:20
2027-01-05,Eli Brown,Toddlers,08:30,16:15
2027-01-05,Ava Lee,Toddlers,15:00,15:45
