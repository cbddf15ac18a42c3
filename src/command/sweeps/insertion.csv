frequency_hz,real_ohm,imag_ohm
300000,20.061,-0.3423
100000,20.177,-0.95257
30000,20.357,-2.9164
10000,21.512,-8.2584
3000,30.609,-23.085
1000,59.766,-30.276
300,79.88,-15.507
100,84.287,-9.1569
30,88.661,-9.8445
10,94.651,-15.273
3,105.4,-24.749
1,109.3,-51.446
0.3,109.99,-160.16
0.1,110.53,-477.74
