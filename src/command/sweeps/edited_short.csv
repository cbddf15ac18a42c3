frequency_hz,real_ohm,imag_ohm
1000000,0.3,6.3
#1000,0.9,0
100,0.29,0
frequency_hz,real_ohm,imag_ohm
100,0.31,0
