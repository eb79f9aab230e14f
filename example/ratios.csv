from_months,children_per_adult
0,4
18,6
36,10
