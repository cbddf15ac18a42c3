frequency_hz,real_ohm,imag_ohm
1000,69.85,-188.46
794,76.737,-231.95
631,85.177,-285.23
501,95.602,-351.05
398,108.4,-431.85
316,124.18,-531.51
251,143.57,-653.92
200,167.06,-802.23
158,197.09,-991.83
126,232.58,-1215.9
100,277.1,-1497
79.4,331.81,-1842.4
63.1,398.85,-2265.7
50.1,481.66,-2788.5
39.8,583.31,-3430.3
31.6,708.69,-4221.9
25.1,862.69,-5194.2
20,1049.3,-6372.4
15.8,1287.8,-7878.4
12.6,1569.7,-9658.2
10,1923.4,-11891
7.94,2357.9,-14635
6.31,2890.5,-17997
5.01,3548.2,-22150
3.98,4355.6,-27248
3.16,5351.6,-33536
2.51,6574.8,-41259
2,8057,-50618
1.58,9951.7,-62580
1.26,12191,-76718
1,15000,-94456
0.794,18452,-1.1625e+05
0.631,22682,-1.4296e+05
0.501,27907,-1.7594e+05
0.398,34320,-2.1644e+05
0.316,42231,-2.6638e+05
0.251,51948,-3.2773e+05
0.2,63722,-4.0207e+05
0.158,78772,-4.9709e+05
0.126,96558,-6.0939e+05
0.1,1.1887e+05,-7.5029e+05
frequency_hz,real_ohm,imag_ohm
1000,89.85,-188.46
794,96.737,-231.95
631,105.18,-285.23
501,115.6,-351.05
398,128.4,-431.85
316,144.18,-531.51
251,163.57,-653.92
200,187.06,-802.23
158,217.09,-991.83
126,252.58,-1215.9
100,297.1,-1497
79.4,351.81,-1842.4
63.1,418.85,-2265.7
50.1,501.66,-2788.5
39.8,603.31,-3430.3
31.6,728.69,-4221.9
25.1,882.69,-5194.2
20,1069.3,-6372.4
15.8,1307.8,-7878.4
12.6,1589.7,-9658.2
10,1943.4,-11891
7.94,2377.9,-14635
6.31,2910.5,-17997
5.01,3568.2,-22150
3.98,4375.6,-27248
3.16,5371.6,-33536
2.51,6594.8,-41259
2,8077,-50618
1.58,9971.7,-62580
1.26,12211,-76718
1,15020,-94456
0.794,18472,-1.1625e+05
0.631,22702,-1.4296e+05
0.501,27927,-1.7594e+05
0.398,34340,-2.1644e+05
0.316,42251,-2.6638e+05
0.251,51968,-3.2773e+05
0.2,63742,-4.0207e+05
0.158,78792,-4.9709e+05
0.126,96578,-6.0939e+05
0.1,1.1889e+05,-7.5029e+05
