frequency_hz,real_ohm,imag_ohm
1000000,27.24,-31.369
300000,49.881,-51.855
100000,68.777,-119.76
30000,188.58,-324
10000,599.02,-474.98
3000,966.8,-253.73
1000,1036.4,-94.848
300,1047.7,-29.933
100,1049.4,-10.339
