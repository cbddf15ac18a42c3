frequency_hz,real_ohm,imag_ohm
1e6,50,20
1e4,50.2,-1.6
1000,49.8,-16
100,50,overload
30,50,-530
10,50,-1592
1,50,-15915
