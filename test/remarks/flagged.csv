# First season
wing,colony,district,x1,y1,x2,y2,x3,y3,x4,y4,x5,y5,x6,y6
1,Kabale-1,Kabale,1783,1312,1697,1169,1597,1426,1443,1034,965,1063,2126,1233
2,Kabale-1,Kabale,1991,920,1813,788,1791,1145,1441,723,845,950,2384,672
1,Kabale-2,Kabale,1737,1268,1592,1112,1551,1431,1270,1015,719,1172,2103,1077
2,Kabale-2,Kabale,1682,1352,1545,1155,1421,1520,1159,968,472,1064,2149,1217
1,Kabale-3,Kabale,1087,979,980,903,987,1114,761,879,423,1051,1308,811
2,Kabale-3,Kabale,1363,660,1199,557,1230,876,870,557,397,841,1661,393
# Wakiso, by the shore
# Photographed indoors
1,Wakiso-1,Wakiso,1743,1176,1654,1029,1563,1304,1380,901,886,969,2098,1060
2,Wakiso-1,Wakiso,1253,609,1166,766,1064,480,870,913,345,866,1630,720
3,Wakiso-1,Wakiso,1621,1378,1543,1184,1367,1490,1238,972,640,954,2055,1309
1,Wakiso-2,Wakiso,1631,846,1499,775,1550,1017,1253,795,906,1037,1849,623
# Found in another envelope
2,Wakiso-2,Wakiso,1631,846,1499,775,1550,1017,1253,795,906,1037,1849,623
3,Wakiso-2,Wakiso,1698,1294,1571,1107,1452,1465,1207,943,578,1003,2156,1165
