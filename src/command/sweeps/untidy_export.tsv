# cell 12, 25 C

Minus_Imag_Ohm	point	Real_Ohm	Frequency_Hz
3707.5	1	756.37	3
1285	2	292.93	10
489.36	3	142.52	30
311.83	4	142.14	50
169.54	5	82.418	100
64.411	6	62.388	300
22.283	7	OVLD	1000
8.4825	8	51.719	3000
2.9564	9	50.548	10000
1.0694	10	50.167	30000
0.32539	11	50.079	100000
0	12	0	200000
0	13
