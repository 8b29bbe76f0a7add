time,branch,check,event,course,table,item,dish,station,replaces
2027-01-06 19:00:00,Kadıköy,41,order,mains,12,1,Adana kebap,grill,
2027-01-06 19:00:00,Kadıköy,41,order,mains,12,2,Kıymalı pide,oven,
2027-01-06 19:00:00,Kadıköy,41,order,mains,12,3,Çoban salata,cold,
2027-01-06 19:01:00,Kadıköy,41,hold,mains,,,,,
2027-01-06 19:06:00,Kadıköy,41,fire,mains,,,,,
2027-01-06 19:08:00,Kadıköy,41,move,,7,,,,
2027-01-06 19:09:00,Kadıköy,41,done,,,3,,,
2027-01-06 19:12:00,Kadıköy,42,order,mains,3,1,Tavuk şiş,grill,
2027-01-06 19:12:00,Kadıköy,42,order,mains,3,2,Adana kebap,grill,
2027-01-06 19:12:00,Kadıköy,42,order,mains,3,3,Lahmacun,oven,
2027-01-06 19:15:00,Kadıköy,41,done,,,2,,,
2027-01-06 19:16:00,Kadıköy,41,remake,,,4,,,1
2027-01-06 19:23:00,Kadıköy,42,done,,,2,,,
2027-01-06 19:25:00,Kadıköy,42,done,,,1,,,
2027-01-06 19:28:00,Kadıköy,41,done,,,4,,,
2027-01-06 19:28:30,Kadıköy,42,done,,,3,,,
2027-01-06 19:29:00,Kadıköy,41,pickup,mains,,,,,
2027-01-06 19:30:00,Kadıköy,42,pickup,mains,,,,,
2027-01-06 19:34:00,Kadıköy,42,remake,,,4,,,1
2027-01-06 19:43:00,Kadıköy,42,done,,,4,,,
2027-01-06 19:43:20,Kadıköy,42,pickup,,,4,,,
2027-01-06 20:00:00,Beşiktaş,7,order,meze,1,1,Haydari,cold,
2027-01-06 20:01:00,Beşiktaş,8,order,meze,2,1,Ezme,cold,
2027-01-06 20:02:00,Beşiktaş,9,order,meze,5,1,Haydari,cold,
2027-01-06 20:03:00,Beşiktaş,10,order,meze,6,1,Ezme,cold,
2027-01-06 20:04:00,Beşiktaş,7,pickup,meze,,,,,
2027-01-06 20:05:00,Beşiktaş,8,pickup,meze,,,,,
2027-01-06 20:07:00,Beşiktaş,9,pickup,meze,,,,,
2027-01-06 20:08:00,Beşiktaş,10,pickup,meze,,,,,
2027-01-06 20:30:00,Beşiktaş,7,done,,,1,,,
2027-01-06 20:30:01,Beşiktaş,8,done,,,1,,,
2027-01-06 20:30:02,Beşiktaş,9,done,,,1,,,
2027-01-06 20:30:04,Beşiktaş,10,done,,,1,,,
2027-01-06 20:32:00,Beşiktaş,11,order,meze,4,1,Ezme,cold,
2027-01-06 20:35:00,Beşiktaş,11,done,,,1,,,
2027-01-06 20:35:30,Beşiktaş,11,pickup,meze,,,,,
