frequency_hz,real_ohm,imag_ohm
1000000,0.85272,-1.8686
300000,2.0446,-4.4935
100000,4.567,-10.01
30000,11.158,-24.006
10000,25.7,-52.766
3000,65.609,-121.22
1000,153.44,-244.87
300,371.97,-491.95
100,833,-816.18
30,1607.9,-1065.9
10,2589.8,-1098.8
