station,dish,target
grill,Adana kebap,12m
grill,Tavuk şiş,14m
oven,Kıymalı pide,10m
oven,Lahmacun,7m
cold,,4m
