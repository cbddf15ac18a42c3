frequency_hz,real_ohm,imag_ohm
1000000,3.9651,-7.832
300000,9.2368,-18.235
100000,20.043,-39.404
30000,47.162,-91.392
10000,104.12,-195.35
3000,252.22,-439.34
1000,570.2,-882.17
300,1362.7,-1749.3
100,2870.4,-2900.7
30,5317.7,-4291.5
10,8740.3,-7034.8
