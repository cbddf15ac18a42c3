point,frequency_hz,real_ohm,imag_ohm
#1,10000,8,-15.915
2,7940,10,-20.045
3,6310,10,-25.223
4,5010,10,-31.767
5,3980,10,-39.989
6,3160,10,-50.365
7,2510,10,-63.408
8,2000,10,-79.577
9,1580,10,-100.73
10,1260,10,-126.31
11,1000,10,-159.15
12,794,10,-200.45
13,631,10,-252.23
14,501,10,-317.67
15,398,10,-399.89
16,316,10,-503.65
17,251,10,-634.08
18,200,10,-795.77
19,158,10,-1007.3
20,126,10,-1263.1
21,100,10,-1591.5
22,79.4,10,-2004.5
23,63.1,10,-2522.3
24,50.1,10,-3176.7
25,39.8,10,-3998.9
26,31.6,10,-5036.5
27,25.1,10,-6340.8
28,20,10,-7957.7
29,15.8,10,-10073
30,12.6,10,-12631
31,10,10,-15915
