frequency,modulus
0.1,7.397e+06
0.2,9.221e+06
0.5,1.257e+07
1,1.607e+07
2,2.071e+07
5,2.913e+07
10,3.778e+07
20,4.888e+07
50,6.819e+07
100,8.691e+07
