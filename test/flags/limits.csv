wing,colony,district,x1,y1,x2,y2,x3,y3,x4,y4,x5,y5,x6,y6,x7,y7,x8,y8,x9,y9,x10,y10,x11,y11,x12,y12,x13,y13,x14,y14,x15,y15,x16,y16,x17,y17,x18,y18,x19,y19
w1,Far-1,Far,1826,906,1764,913,1688,784,1635,875,1680,1191,1500,777,1398,728,1395,780,1339,844,1260,816,1246,927,1281,1012,1298,1076,937,905,960,999,926,958,1049,820,1788,771,2125,715
w1,Far-2,Far,902,996,864,994,827,880,767,942,752,1183,689,850,618,791,608,830,559,868,502,838,479,915,481,986,492,1031,249,847,248,921,222,877,348,802,900,898,1165,903
w1,Far-3,Far,1192,566,1154,586,1055,504,1030,591,1152,836,909,545,808,528,817,571,787,636,709,635,736,730,777,794,814,836,472,786,510,852,466,832,546,686,1137,474,1398,335
w1,Lake-1,Lake,1611,587,1565,610,1464,513,1439,599,1522,756,1309,547,1205,526,1217,575,1184,646,1102,642,1116,732,1167,808,1202,850,856,786,895,865,847,836,931,688,1554,487,1826,352
w1,Lake-2,Lake,1891,921,1830,935,1731,784,1674,886,1730,1101,1529,785,1408,730,1401,787,1344,861,1244,842,1243,958,1272,1063,1302,1134,889,944,920,1051,871,1007,1012,848,1855,773,2235,694
w1,Lake-3,Lake,1866,1550,1802,1540,1778,1356,1668,1427,1628,1659,1579,1273,1484,1156,1455,1209,1364,1256,1281,1178,1221,1298,1216,1420,1200,1487,888,1131,861,1250,839,1182,1054,1091,1884,1403,2303,1486
w1,Lake-4,Lake,1321,903,1282,913,1225,807,1178,884,1206,1024,1082,813,1007,769,1001,808,961,860,898,833,892,920,907,985,927,1028,657,900,664,968,639,940,739,835,1299,814,1554,760
w1,Lake-5,Lake,1338,1655,1258,1638,1230,1433,1125,1519,1075,1759,1017,1348,917,1235,886,1280,789,1341,705,1258,643,1386,624,1514,624,1588,291,1206,256,1331,239,1261,459,1165,1368,1481,1777,1587
w1,Lake-6,Lake,1978,794,1917,829,1751,670,1713,822,1839,1067,1511,736,1340,697,1363,762,1297,884,1168,857,1208,1025,1283,1146,1325,1214,768,1111,819,1230,751,1194,892,939,1914,619,2349,420
w1,Lake-7,Lake,1477,764,1432,789,1320,684,1293,783,1373,953,1156,731,1045,702,1048,754,1010,829,928,821,950,925,996,999,1026,1055,649,981,688,1059,644,1030,737,872,1420,660,1725,515
w1,Lake-8,Lake,1608,966,1557,994,1457,864,1405,964,1485,1155,1268,896,1160,847,1157,903,1112,978,1020,966,1030,1081,1077,1165,1105,1217,710,1102,742,1192,699,1160,818,993,1565,849,1887,732
w1,Lake-9,Lake,1983,1336,1915,1329,1863,1127,1754,1217,1743,1469,1625,1060,1521,939,1489,1014,1400,1072,1305,988,1256,1138,1257,1253,1268,1347,867,987,860,1110,822,1032,1051,921,1996,1164,2444,1218
w1,Lake-10,Lake,1932,1537,1870,1531,1826,1344,1718,1438,1705,1668,1613,1284,1505,1179,1478,1237,1391,1296,1299,1233,1257,1359,1248,1477,1251,1555,903,1222,883,1336,849,1277,1060,1160,1935,1382,2368,1418
w1,Lake-11,Lake,1015,1037,973,1037,939,928,876,988,878,1132,801,900,738,844,724,880,673,918,615,880,590,965,600,1032,603,1077,364,890,366,960,346,927,465,849,1013,946,1270,954
w1,Lake-12,Lake,1671,1339,1603,1340,1551,1148,1451,1244,1433,1489,1325,1084,1213,988,1186,1048,1089,1109,1003,1036,960,1174,959,1287,964,1382,579,1041,569,1170,528,1099,755,972,1663,1181,2118,1214
w1,Lake-13,Lake,1638,916,1578,929,1481,784,1415,889,1473,1105,1271,795,1137,733,1129,793,1071,876,978,838,973,975,1022,1080,1043,1148,613,973,643,1081,599,1031,742,868,1597,768,1988,675
w1,Lake-14,Lake,1666,1481,1599,1475,1580,1275,1463,1346,1404,1596,1370,1176,1278,1041,1236,1108,1141,1159,1061,1074,990,1190,960,1316,958,1391,637,995,603,1110,584,1048,814,956,1699,1320,2133,1447
w1,Lake-15,Lake,1033,833,993,849,916,731,861,813,915,977,751,733,655,687,650,729,603,785,524,768,524,862,554,949,570,1003,250,852,265,931,232,906,347,774,1005,718,1312,661
w1,Lake-16,Lake,1009,1332,956,1323,916,1192,847,1261,835,1441,754,1150,677,1078,662,1121,589,1161,525,1114,493,1217,501,1302,503,1361,224,1121,215,1209,190,1165,340,1071,1012,1211,1334,1231
w1,Lake-17,Lake,1420,1136,1369,1144,1322,1002,1250,1076,1264,1263,1151,980,1065,901,1041,954,989,1009,916,966,893,1067,910,1153,914,1212,611,999,611,1087,583,1034,729,936,1409,1023,1732,1016
w1,Lake-18,Lake,1554,1134,1489,1158,1391,976,1302,1101,1364,1341,1151,990,1006,912,1006,978,937,1060,824,1029,811,1178,849,1279,885,1369,408,1144,428,1265,383,1219,559,1033,1519,985,1957,892
w1,Lake-19,Lake,1655,1255,1564,1251,1498,1046,1391,1156,1410,1444,1228,997,1092,899,1069,981,970,1050,862,990,830,1157,841,1288,862,1375,384,1056,393,1199,350,1111,574,954,1637,1067,2137,1051
w1,Lake-20,Lake,1892,824,1835,841,1728,712,1683,819,1747,1017,1525,728,1409,675,1407,736,1355,818,1262,805,1264,923,1315,1009,1341,1074,922,933,952,1030,901,989,1033,830,1842,692,2214,577
w1,Lake-21,Lake,1945,1059,1877,1076,1801,935,1736,1025,1770,1232,1603,930,1498,869,1485,927,1424,995,1337,958,1335,1074,1361,1165,1373,1232,988,1043,1015,1145,971,1100,1121,959,1902,935,2257,877
w1,Lake-22,Lake,1337,1427,1292,1413,1285,1294,1211,1332,1179,1485,1150,1230,1095,1147,1070,1180,1011,1215,964,1158,915,1244,904,1311,901,1372,697,1115,681,1191,665,1145,810,1088,1357,1322,1630,1396
w1,Lake-23,Lake,2072,1084,1999,1095,1901,960,1841,1062,1901,1281,1687,971,1557,913,1550,984,1498,1062,1394,1031,1401,1170,1445,1265,1476,1321,1033,1164,1073,1262,1020,1225,1163,1048,2026,950,2412,838
w1,Lake-24,Lake,1565,1301,1484,1307,1396,1098,1294,1225,1326,1493,1123,1086,992,997,989,1051,887,1149,774,1086,754,1243,775,1376,782,1463,311,1165,326,1298,283,1222,490,1056,1538,1109,2028,1075
w1,Lake-25,Lake,1076,1102,1026,1092,1017,978,945,1026,932,1166,894,930,836,861,817,895,763,921,715,876,681,952,671,1023,667,1065,471,846,455,914,446,877,574,823,1084,1010,1339,1064
w1,Lake-26,Lake,1619,1260,1562,1267,1496,1107,1416,1193,1438,1414,1297,1078,1186,1004,1171,1060,1100,1120,1008,1080,991,1198,1009,1299,1028,1374,650,1136,657,1242,624,1190,791,1059,1604,1115,1991,1101
w1,Lake-27,Lake,1683,1191,1626,1196,1595,1035,1508,1104,1484,1299,1427,973,1340,885,1312,934,1246,974,1168,921,1129,1022,1124,1118,1119,1180,838,897,819,989,800,944,977,854,1694,1071,2047,1129
w1,Lake-28,Lake,1027,1279,986,1273,958,1163,894,1216,888,1357,833,1124,766,1059,747,1097,702,1129,645,1087,618,1166,614,1238,616,1284,400,1077,388,1149,369,1109,497,1040,1034,1181,1289,1212
w1,Lake-29,Lake,1575,1700,1502,1692,1478,1493,1362,1572,1316,1819,1253,1403,1154,1270,1123,1337,1019,1391,936,1311,866,1437,863,1569,847,1640,500,1246,474,1364,445,1304,687,1202,1603,1524,2062,1630
w1,Lake-30,Lake,1359,1397,1281,1390,1231,1194,1128,1285,1109,1544,1017,1125,891,1013,861,1089,770,1144,678,1074,636,1208,634,1334,638,1420,255,1074,247,1196,204,1120,435,1002,1368,1228,1812,1282
w1,Lake-31,Lake,1176,999,1129,1017,1070,893,1016,969,1039,1129,914,880,829,832,815,879,774,930,697,901,692,997,715,1072,723,1126,425,956,438,1035,409,1002,532,891,1154,902,1450,861
w1,Lake-32,Lake,1344,1397,1265,1380,1236,1199,1137,1283,1114,1528,1026,1131,923,1017,893,1087,806,1137,714,1063,661,1200,660,1312,655,1385,309,1055,292,1169,254,1103,474,987,1365,1235,1776,1293
w1,Lake-33,Lake,1593,1241,1546,1245,1486,1091,1412,1172,1416,1379,1303,1050,1198,980,1179,1027,1123,1085,1035,1040,1006,1156,1018,1250,1030,1317,696,1065,687,1159,665,1113,827,1006,1594,1115,1959,1123
w1,Lake-34,Lake,1371,710,1315,733,1208,621,1166,725,1250,903,1025,662,903,626,904,679,868,766,783,745,799,865,841,943,881,999,480,913,508,997,472,968,574,794,1309,596,1638,454
w1,Lake-35,Lake,1959,1310,1878,1308,1804,1100,1703,1201,1712,1470,1574,1036,1436,929,1412,1002,1327,1078,1211,1012,1160,1166,1179,1285,1193,1381,756,1034,755,1161,711,1105,941,953,1951,1125,2438,1133
w1,Lake-36,Lake,1509,826,1442,855,1312,703,1247,831,1347,1074,1075,734,918,689,922,752,870,857,754,832,762,982,828,1093,862,1164,369,1012,410,1141,351,1089,487,881,1437,679,1863,511
w1,Swapped-1,Swapped,1200,1420,1147,1420,1104,1255,1016,1339,995,1553,917,1200,814,1105,714,1212,793,1154,633,1154,594,1264,594,1362,598,1438,274,1140,260,1245,239,1192,418,1095,1215,1286,1591,1343
w1,Swapped-2,Swapped,1397,1390,1348,1388,1330,1242,1247,1289,1204,1470,1172,1164,1108,1077,1006,1147,1085,1120,958,1095,907,1185,893,1272,887,1320,649,1044,638,1128,618,1075,782,1016,1416,1272,1725,1349
w1,Swapped-3,Swapped,1630,803,1582,832,1474,713,1435,809,1517,989,1300,745,1187,719,1156,836,1193,764,1065,833,1089,939,1130,1018,1160,1069,776,974,812,1059,763,1028,861,866,1572,683,1892,555
w1,Three-1,Three,1740,1332,1625,1308,1658,1162,1561,1227,1517,1422,1489,1073,1414,979,1382,1020,1306,1058,1233,996,1184,1099,1154,1189,1158,1263,894,928,871,1033,851,966,1037,892,1759,1201,2115,1300
w1,Three-2,Three,1402,874,1315,889,1287,769,1239,855,1279,1012,1133,779,1038,730,1044,777,996,833,927,808,914,905,944,982,965,1030,651,883,673,968,635,930,748,811,1373,769,1657,708
w1,Three-3,Three,2142,943,2009,995,1938,810,1895,944,1985,1190,1700,872,1542,827,1533,890,1484,991,1367,975,1392,1128,1450,1240,1497,1311,962,1179,1028,1301,961,1257,1093,1022,2078,786,2509,602
w1,Two-1,Two,1897,1364,1835,1360,1783,1186,1677,1280,1681,1512,1553,1139,1437,1042,1413,1103,1332,1171,1239,1103,1209,1243,1219,1361,1210,1492,851,1133,836,1258,804,1186,1002,1060,1904,1209,2322,1214
w2,Two-1,Two,1924,828,1875,850,1786,710,1726,809,1786,1007,1599,727,1479,670,1481,726,1420,796,1332,764,1346,885,1367,982,1401,1086,1010,876,1040,977,992,931,1124,780,1894,707,2237,612
w1,Two-2,Two,2163,847,2093,880,1965,736,1914,863,2013,1087,1739,794,1590,746,1593,811,1547,902,1441,887,1453,1029,1517,1135,1570,1256,1067,1070,1111,1185,1050,1143,1190,941,2093,712,2491,548
w2,Two-2,Two,2445,857,2369,890,2206,727,2161,896,2297,1136,1944,805,1772,763,1786,838,1729,956,1609,947,1628,1101,1708,1228,1776,1372,1186,1188,1251,1323,1163,1271,1314,1024,2362,693,2809,476
