frequency_hz,real_ohm,imag_ohm
1000000,2.2935,6.558
300000,2.32,1.8675
100000,2.3477,0.35735
30000,2.4392,-0.68583
10000,2.6792,-2.3061
3000,3.4104,-6.9978
1000,5.2679,-18.84
300,11.199,-55.806
100,25.565,-149.38
