# A simulated cell: 36 ohms of electrolyte between blocking electrodes, with 0.2% noise.
frequency_hz,real_ohm,imag_ohm
100000,35.957,-0.4052
30000,36.201,-1.1425
10000,36.567,-3.0411
3000,37.614,-8.4723
1000,40.328,-22.404
300,48.222,-64.733
100,68.123,-170.16
30,127.77,OVLD
10,275.28,-1282.6
