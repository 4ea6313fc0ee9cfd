frequency,storage,loss
0.1,966314,29878
0.2,967655,36785
0.5,969430,48423
1,970774,59615
2,972121,73395
5,973904,96616
10,975255,118948
20,976608,146443
50,978400,192774
100,979757,237333
