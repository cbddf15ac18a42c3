frequency_hz,real_ohm,imag_ohm
1000000,1.0178,18.822
300000,0.9961,5.6517
100000,0.99785,1.8689
30000,1.0002,0.5115
10000,0.99869,0.029535
3000,1.0011,-0.47468
1000,0.99938,-1.5696
300,0.99699,-5.3023
100,1.0383,-15.938
