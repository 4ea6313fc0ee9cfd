frequency,storage,loss
0.1,1025037,9466
0.2,1026459,11654
0.5,1028342,15341
1,1029768,18887
2,1031197,23252
5,1033088,30609
10,1034522,37684
20,1035957,46394
50,1037857,61073
100,1039297,75189
