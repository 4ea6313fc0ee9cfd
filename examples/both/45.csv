frequency,storage,loss
0.1,1055073,6181
0.2,1056537,7609
0.5,1058475,10017
1,1059943,12332
2,1061414,15182
5,1063361,19986
10,1064836,24605
20,1066313,30292
50,1068269,39877
100,1069751,49094
