frequency_hz,real_ohm,imag_ohm
100000,10,-1.5915
10000,10,-15.915
1000,10,-159.15
100,10,-1591.5
# again, with frequency_hz rising
Frequency_Hz,Real_Ohm,Imag_Ohm
100,10,-1591.5
1000,10,-159.15
10000,10,-15.915
100000,10,-1.5915
