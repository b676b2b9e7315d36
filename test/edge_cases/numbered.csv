#,wing,colony,district,x1,y1,x2,y2,x3,y3,x4,y4,x5,y5
1,w1,Kabale-1,Kabale,1127,590,1171,792,829,696,633,829,1411,455
2,w2,Kabale-1,Kabale,1941,806,1973,1146,1423,927,1054,1103,2440,630
3,w1,Kabale-2,Kabale,1564,1294,1413,1579,1088,1134,725,1079,2063,1430
4,w2,Kabale-2,Kabale,1594,1008,1546,1307,1117,1003,770,1058,2086,979
5,w1,Kabale-3,Kabale,1119,1211,1009,1425,763,1100,488,1062,1495,1299
6,w2,Kabale-3,Kabale,1474,746,1516,1122,919,896,523,1083,2036,542
7,w1,Wakiso-1,Wakiso,1297,819,1296,1153,777,885,390,1012,1823,705
8,w2,Wakiso-1,Wakiso,838,789,799,983,531,772,300,801,1152,782
9,w1,Wakiso-2,Wakiso,1610,593,1653,870,1177,720,895,876,2030,424
10,w2,Wakiso-2,Wakiso,1677,1283,1545,1673,1038,1153,582,1161,2317,1368
