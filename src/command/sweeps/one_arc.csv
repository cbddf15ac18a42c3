frequency_hz,real_ohm,imag_ohm
1000000,20.001,-0.14521
300000,19.988,-0.51993
100000,20.045,-1.579
30000,20.236,-5.3262
10000,21.673,-15.767
3000,36.607,-47.17
1000,99.479,-74.79
300,159.02,-38.724
100,168.9,-14.418
