frequency_hz,real_ohm,imag_ohm
1000000,2.3231,6.2649
300000,2.318,1.7694
100000,2.3421,0.32977
30000,2.4346,-0.70151
10000,2.6772,-2.3088
3000,3.419,-7.007
1000,5.2852,-18.843
300,10.95,-55.632
100,26.108,-148.98
