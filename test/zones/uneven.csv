wing,colony,district,Habitat,x1,y1,x2,y2,x3,y3,x4,y4,x5,y5,x6,y6,x7,y7,x8,y8,x9,y9,x10,y10,x11,y11,x12,y12,x13,y13,x14,y14,x15,y15,x16,y16,x17,y17,x18,y18,x19,y19
w1,Wakiso-2,Wakiso,Lake,1844,719,1794,743,1694,630,1658,730,1738,898,1530,677,1415,643,1425,693,1389,771,1306,756,1317,857,1361,937,1396,985,1030,906,1070,989,1024,963,1116,806,1783,611,2085,475
w1,Mukono-3,Mukono,Lake,2116,780,2055,804,1910,632,1846,775,1946,1037,1637,658,1480,609,1483,683,1423,798,1291,767,1301,931,1359,1049,1407,1137,847,958,897,1094,822,1038,987,811,2058,614,2537,446
w2,Kisoro-1,Kisoro,Hills,1232,1205,1158,1206,1134,1043,1051,1127,1036,1327,947,1002,853,919,837,967,759,1021,684,976,649,1079,660,1176,659,1253,344,968,333,1068,305,1018,481,913,1233,1074,1593,1105
w2,Kalangala-1,Kalangala,Lake,1079,1233,1021,1222,1002,1068,910,1136,881,1326,829,1002,752,903,726,953,649,993,581,930,534,1037,522,1126,516,1191,246,900,233,992,209,943,391,860,1096,1103,1447,1175
w1,Kabale-2,Kabale,Hills,1246,808,1187,824,1121,700,1070,787,1119,956,954,710,854,660,853,708,806,771,726,749,726,853,755,931,779,997,440,840,460,924,415,890,536,752,1215,689,1526,615
w1,Kalangala-2,Kalangala,Lake,1788,894,1715,924,1584,769,1532,900,1621,1138,1351,800,1200,749,1198,822,1137,912,1029,890,1045,1035,1096,1152,1133,1223,626,1064,666,1187,609,1140,763,935,1726,739,2147,597
w1,Rubanda-1,Rubanda,Hills,1430,705,1360,731,1264,598,1216,715,1293,907,1063,627,940,583,939,649,891,728,797,706,808,827,854,933,893,1006,464,864,496,968,450,936,570,754,1377,574,1734,439
w1,Kisoro-2,Kisoro,Hills,1592,1332,1502,1332,1461,1136,1364,1238,1366,1484,1241,1093,1128,995,1104,1055,1021,1128,930,1067,891,1198,897,1312,899,1408,518,1072,507,1200,478,1140,681,1001,1580,1169,2017,1194
w3,Kalangala-2,Kalangala,Lake,1651,1104,1587,1128,1473,961,1413,1081,1475,1323,1240,977,1100,908,1094,980,1021,1063,924,1034,922,1182,959,1290,992,1365,517,1161,543,1288,498,1236,660,1055,1616,945,2036,844
w1,Kisoro-1,Kisoro,Hills,2172,1186,2069,1195,2017,982,1906,1104,1931,1382,1755,941,1608,845,1597,922,1494,995,1387,945,1349,1093,1382,1233,1394,1338,916,996,917,1136,874,1067,1099,898,2156,1003,2651,985
w1,Mukono-4,Mukono,Lake,1740,674,1689,701,1576,595,1540,702,1634,874,1392,649,1269,620,1282,674,1253,762,1155,749,1185,859,1236,936,1273,986,871,922,922,1008,866,981,961,805,1673,563,1987,404
w3,Mukono-4,Mukono,Lake,1896,1081,1822,1103,1698,913,1618,1050,1703,1319,1443,940,1270,865,1278,936,1209,1053,1073,1009,1081,1168,1134,1290,1169,1373,634,1157,669,1289,606,1239,789,1023,1849,897,2325,777
w2,Mukono-3,Mukono,Lake,1720,1134,1655,1147,1579,985,1503,1077,1533,1312,1360,962,1236,887,1226,948,1158,1025,1064,973,1042,1111,1072,1211,1088,1285,680,1048,694,1167,646,1114,816,965,1696,992,2103,942
w1,Kalangala-1,Kalangala,Lake,1700,873,1655,883,1599,781,1550,848,1580,995,1457,781,1372,735,1370,781,1325,830,1261,806,1259,893,1277,958,1294,1006,1013,876,1031,949,999,917,1106,806,1678,777,1938,726
w2,Kisoro-2,Kisoro,Hills,1178,705,1126,733,1034,630,1005,730,1083,884,873,677,768,656,772,699,744,771,663,773,687,868,725,936,764,995,407,918,445,1002,403,967,484,813,1116,606,1403,469
w1,Jinja-3,Jinja,Lake,1665,1419,1593,1400,1570,1227,1460,1306,1427,1526,1365,1154,1272,1046,1245,1093,1152,1145,1074,1080,1023,1195,1014,1305,1018,1380,688,1036,667,1158,649,1084,852,991,1684,1263,2076,1335
w1,Kisoro-3,Kisoro,Hills,1327,659,1275,685,1208,588,1176,665,1233,805,1065,613,976,581,980,624,945,687,881,675,893,758,926,824,948,878,650,784,676,860,641,829,724,701,1285,572,1541,473
w3,Jinja-2,Jinja,Lake,1645,1452,1572,1449,1530,1254,1427,1347,1411,1587,1307,1198,1191,1087,1172,1152,1083,1213,992,1145,940,1278,948,1397,953,1484,572,1145,563,1266,529,1202,742,1079,1651,1284,2083,1322
w1,Jinja-1,Jinja,Lake,985,1471,935,1455,924,1312,838,1368,802,1539,775,1241,708,1152,686,1191,610,1231,555,1172,505,1257,498,1345,484,1403,261,1114,236,1203,223,1154,384,1091,1011,1352,1318,1428
w1,Kabale-1,Kabale,Hills,1551,860,1485,868,1428,746,1377,830,1416,1012,1261,748,1155,698,1149,744,1099,810,1022,787,1014,890,1040,972,1067,1037,728,871,741,959,703,914,829,786,1522,744,1845,673
w3,Wakiso-2,Wakiso,Lake,1421,1074,1373,1074,1339,952,1274,1017,1276,1172,1201,928,1124,867,1112,908,1059,949,1000,912,977,993,983,1067,991,1114,741,928,745,1007,720,968,844,880,1411,970,1684,977
w2,Wakiso-2,Wakiso,Lake,2041,1736,1956,1727,1940,1491,1804,1579,1760,1852,1705,1398,1596,1260,1568,1322,1453,1380,1366,1300,1288,1428,1267,1563,1273,1646,898,1228,871,1364,846,1288,1094,1188,2065,1546,2550,1664
w1,Rukiga-1,Rukiga,Hills,910,968,859,965,828,869,773,927,786,1067,688,850,617,799,613,835,565,880,509,853,496,932,507,1001,512,1054,268,885,273,956,252,922,360,836,900,873,1152,856
w3,Mukono-2,Mukono,Lake,1487,711,1435,741,1311,608,1263,728,1364,937,1101,660,963,615,974,683,931,775,815,755,840,888,900,981,927,1043,479,936,524,1041,468,1006,588,807,1425,580,1804,424
w1,Mukono-1,Mukono,Lake,1566,524,1517,556,1399,443,1374,551,1473,720,1223,502,1098,482,1107,532,1079,613,988,609,1020,718,1073,797,1110,843,705,790,763,883,698,851,792,671,1497,414,1813,247
w2,Mukono-4,Mukono,Lake,1859,801,1805,826,1706,713,1668,815,1750,987,1528,760,1408,724,1421,777,1382,858,1292,846,1312,954,1361,1029,1397,1085,1008,997,1042,1087,992,1060,1094,889,1803,690,2113,550
w2,Jinja-3,Jinja,Lake,1029,1439,990,1421,977,1304,908,1346,872,1488,855,1242,802,1161,781,1196,716,1222,671,1173,625,1246,612,1320,607,1368,421,1118,397,1200,390,1148,530,1102,1053,1335,1301,1407
w1,Masaka-1,Masaka,Lake,1431,1052,1389,1049,1355,936,1296,991,1291,1140,1221,901,1151,837,1132,871,1083,909,1022,873,999,958,1004,1031,1013,1077,772,880,767,954,743,916,873,841,1434,953,1697,960
w2,Mukono-2,Mukono,Lake,2140,892,2074,919,1955,739,1874,870,1952,1129,1700,751,1547,680,1550,757,1482,853,1355,815,1355,969,1404,1087,1422,1170,925,954,950,1082,892,1035,1075,831,2092,735,2558,622
w2,Jinja-2,Jinja,Lake,1245,786,1190,811,1077,692,1044,803,1129,982,886,741,761,708,772,769,731,842,635,838,658,952,710,1041,751,1091,332,1008,378,1103,329,1070,432,890,1175,660,1503,512
w1,Wakiso-1,Wakiso,Lake,1121,1414,1062,1415,1031,1262,947,1335,937,1525,854,1209,759,1125,735,1170,669,1221,597,1167,554,1279,559,1371,560,1435,257,1171,250,1266,226,1213,399,1111,1125,1286,1485,1318
w1,Jinja-2,Jinja,Lake,1456,634,1390,676,1242,537,1212,671,1333,882,1028,615,874,580,891,648,845,746,741,742,771,872,838,975,889,1032,394,962,455,1075,393,1036,505,821,1359,497,1743,296
w3,Kisoro-2,Kisoro,Hills,1761,1263,1681,1265,1632,1105,1559,1204,1571,1414,1436,1092,1326,1014,1313,1072,1248,1136,1159,1098,1144,1220,1155,1312,1173,1396,810,1151,813,1258,780,1211,937,1068,1740,1119,2118,1093
w2,Kalangala-2,Kalangala,Lake,1783,1040,1735,1045,1682,908,1617,982,1617,1161,1517,868,1422,797,1411,847,1346,896,1278,849,1252,957,1258,1041,1269,1102,970,870,961,968,936,922,1087,817,1785,918,2106,926
w1,Mukono-2,Mukono,Lake,1530,1080,1479,1093,1411,956,1341,1044,1374,1234,1221,942,1121,878,1112,934,1054,1001,969,957,952,1072,980,1163,991,1221,646,1022,656,1118,614,1077,766,944,1511,963,1862,916
