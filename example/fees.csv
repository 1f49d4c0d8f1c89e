over,percent,plus
0,1.15,0
1000000,0.9,2500
5000000,0.7,12500
