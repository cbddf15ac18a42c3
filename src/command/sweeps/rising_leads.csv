frequency_hz,real_ohm,imag_ohm
1000000,3.4915,6.2733
300000,3.4503,1.8706
100000,3.3995,0.60461
30000,3.3514,0.13612
10000,3.3045,-0.097988
3000,3.249,-0.51261
1000,3.1974,-1.5847
300,3.1922,-5.3055
100,3.2113,-15.914
