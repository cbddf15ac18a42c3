frequency_hz,real_ohm,imag_ohm
100000,2.3,0.61
10000,2.3,-0.1
1000,2.3,-1.59
