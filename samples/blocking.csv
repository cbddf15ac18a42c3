# A simulated cell: 50 ohms of electrolyte between blocking electrodes, with 0.2% noise.
frequency_hz,real_ohm,imag_ohm
1000000,50.019,3.2155
100000,49.981,-0.28859
30000,50.187,-1.1456
10000,50.754,-2.9272
3000,51.615,-8.4144
1000,54.391,-22.33
300,62.392,-64.583
100,82.169,-169.52
30,141.85,-490.12
10,290.79,-1285.4
3,755.71,-3708.7
1,1910.5,-9772.2
