# First season
wing,colony,district,x1,y1,x2,y2,x3,y3,x4,y4,x5,y5,x6,y6
# Kabale
1,Kabale-1,Kabale,1564,1408,1462,1212,1316,1516,1169,1008,559,990,1990,1349
2,Kabale-1,Kabale,912,1269,852,1146,762,1341,663,1031,286,1035,1175,1213
1,Kabale-2,Kabale,1360,1022,1261,912,1231,1136,1029,854,646,962,1615,883
2,Kabale-2,Kabale,1784,1149,1691,996,1607,1262,1423,882,942,926,2122,1039
# Wakiso
1,Wakiso-1,Wakiso,1736,1103,1633,973,1585,1232,1376,878,931,984,2045,965
3,Kabale-2,Wakiso,1334,829,1217,737,1220,970,968,702,593,890,1578,648
1,Wakiso-2,Wakiso,2332,805,2112,698,2183,1069,1712,712,1145,1110,2687,450
2,Wakiso-2,Wakiso,1051,1000,934,894,905,1148,674,835,241,994,1346,832
