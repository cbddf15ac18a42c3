frequency_hz,real_ohm,imag_ohm
1000000,5.4898,6.2847
300000,5.5058,1.8767
100000,5.4926,0.61204
30000,5.5026,0.14149
10000,5.4933,-0.10343
3000,5.5039,-0.50905
1000,5.5088,-1.5796
300,5.4992,-5.3054
100,5.5433,-15.92
2000,5,2
