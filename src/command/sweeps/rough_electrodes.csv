frequency_hz,real_ohm,imag_ohm
1000000,49.968,-0.25944
300000,50.198,-0.62643
100000,50.344,-1.2635
30000,51.015,-2.8482
10000,52.348,-6.9364
3000,55.906,-18.094
1000,64.053,-43.497
300,86.773,-114.08
100,139.53,-274.53
