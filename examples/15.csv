frequency,modulus
0.1,3.074e+07
0.2,3.985e+07
0.5,5.592e+07
1,7.175e+07
2,9.126e+07
5,1.233e+08
10,1.526e+08
20,1.861e+08
50,2.366e+08
100,2.788e+08
