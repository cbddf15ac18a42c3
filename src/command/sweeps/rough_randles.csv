frequency_hz,real_ohm,imag_ohm
100000,20.123,-0.56748
30000,20.301,-1.7741
10000,20.87,-4.6918
3000,23.371,-13.532
1000,33.322,-32.942
300,74.039,-64.473
100,134.28,-67.526
30,178.03,-55.943
10,209.16,-62.736
3,254.85,-97.816
1,324.37,-162.22
