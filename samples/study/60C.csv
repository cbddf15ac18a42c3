# A simulated cell: 25 ohms of electrolyte, whose electrodes have begun to react, with 0.2% noise.
frequency_hz,real_ohm,imag_ohm
100000,25.091,-0.4035
30000,25.24,-1.0915
10000,25.636,-2.9466
3000,26.758,-8.4526
1000,30.344,-21.795
300,46.048,-59.022
100,103.53,-126.06
30,260.68,-163.48
10,376.53,-101.33
