frequency,modulus
0.1,1.357e+07
0.2,1.740e+07
0.5,2.440e+07
1,3.162e+07
2,4.099e+07
5,5.747e+07
10,7.368e+07
20,9.362e+07
50,1.263e+08
100,1.560e+08
