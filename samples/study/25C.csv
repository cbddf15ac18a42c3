# A simulated cell: 50 ohms of electrolyte between blocking electrodes, with 0.2% noise.
frequency_hz,real_ohm,imag_ohm
100000,50.083,-0.26279
30000,50.12,-1.0196
10000,50.535,-2.9696
3000,51.818,-8.4742
1000,54.254,-22.24
300,62.489,-64.414
100,82.529,-169.73
30,142.83,-489.03
10,291.56,-1288.7
