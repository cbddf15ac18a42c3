frequency_hz,real_ohm,imag_ohm
100000,100.24,-1.6578
30000,100.07,-5.2903
10000,100.34,-16.054
3000,102.76,-52.99
1000,124.49,-155.39
300,319.36,-414.15
100,816.11,-450.08
30,1065.1,-185.49
10,1097.4,-63.015
