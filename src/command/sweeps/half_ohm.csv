frequency_hz,real_ohm,imag_ohm
1000000,0.80758,3.1379
300000,0.80049,0.93735
100000,0.80071,0.29705
30000,0.79967,0.040594
10000,0.79913,-0.12842
3000,0.79951,-0.52137
1000,0.79839,-1.5877
300,0.79706,-5.3214
100,0.81897,-15.921
