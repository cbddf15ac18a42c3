frequency_hz,real_ohm,imag_ohm
3000,2.2031e+05,-5766.2
1000,2.1978e+05,-15793
300,2.1965e+05,-53076
100,2.2007e+05,-1.5949e+05
30,2.1887e+05,-5.3035e+05
