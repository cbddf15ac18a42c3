frequency_hz,real_ohm,imag_ohm
10000,20.043,1.5623
1000,21.672,15.759
300,36.612,47.151
100,99.311,75.047
30,158.93,39.25
1,170.08,1.569
0.3,170,0.43512
