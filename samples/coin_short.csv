frequency_hz,real_ohm,imag_ohm
1000000,0.3,6.283
10000,0.3,0.06283
100,0.3,0.0006
