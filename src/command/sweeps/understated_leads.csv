frequency_hz,real_ohm,imag_ohm
1000000,2.2369,0.7066
300000,2.7402,-1.2765
100000,4.8429,-2.6068
30000,6.8842,-2.0287
10000,7.5532,-2.5926
3000,10.106,-5.7412
1000,16.912,-6.861
300,21.32,-3.1652
100,22.037,-1.1532
