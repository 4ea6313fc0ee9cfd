frequency,storage,loss
0.1,995405,15849
0.2,996786,19512
0.5,998615,25686
1,1000000,31623
2,1001387,38932
5,1003224,51250
10,1004616,63096
20,1006009,77680
50,1007855,102257
100,1009253,125893
