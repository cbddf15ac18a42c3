frequency_hz,real_ohm,imag_ohm
1000000,2.3062,6.2487
300000,2.3163,1.7749
100000,2.3495,0.3306
30000,2.4438,-0.69646
10000,2.676,-2.3123
3000,3.4044,-6.9942
1000,5.2893,-18.832
300,11.15,-55.567
100,26.142,-149.94
