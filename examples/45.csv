frequency,modulus
0.1,4.778e+06
0.2,5.776e+06
0.5,7.587e+06
1,9.473e+06
2,1.197e+07
5,1.656e+07
10,2.134e+07
20,2.763e+07
50,3.895e+07
100,5.038e+07
