frequency_hz,real_ohm,imag_ohm
1000,0.19,0.006
100000,0.4,0.63
1000,0.21,0.006
3000,n/a,0.02
10,-0.5,0
