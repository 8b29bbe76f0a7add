time,branch,check,event,course,table,item,dish,station
2027-01-06 19:00:00,Moda,41,order,mains,12,1,Adana kebap,grill
2027-01-06 19:00:00,Moda,41,order,mains,12,2,Lahmacun,oven
2027-01-06 19:06:00,Moda,41,done,,,2,,
2027-01-06 19:15:00,Moda,41,done,,,1,,
2027-01-06 19:16:00,Moda,41,pickup,mains,,,,
