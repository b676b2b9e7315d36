wing,colony,district,x1,y1,x2,y2,x3,y3,x4,y4,x5,y5,x6,y6,x7,y7,x8,y8,x9,y9,x10,y10,x11,y11,x12,y12,x13,y13,x14,y14,x15,y15,x16,y16,x17,y17,x18,y18,x19,y19
w1,Hill-1,Hill,1937,645,1827,694,1742,545,1711,668,1817,876,1535,604,1395,568,1412,629,1362,727,1262,717,1296,848,1352,938,1397,1001,935,924,984,1014,928,988,1031,797,1854,519,2223,324
w2,Hill-1,Hill,1882,692,1755,753,1686,599,1653,720,1758,931,1478,654,1343,620,1345,694,1300,775,1190,775,1222,899,1281,992,1331,1056,858,973,909,1073,853,1032,962,842,1794,570,2177,379
w1,Hill-2,Hill,1503,656,1421,694,1364,588,1332,670,1416,831,1209,625,1108,605,1117,655,1084,719,1006,714,1022,809,1071,877,1106,919,764,853,791,936,754,907,835,753,1448,559,1721,436
w2,Hill-2,Hill,1771,918,1670,925,1650,786,1578,870,1613,1078,1456,777,1349,711,1335,772,1279,830,1198,797,1176,906,1206,1003,1220,1059,870,869,883,957,841,917,988,776,1751,791,2098,754
w1,Hill-3,Hill,1993,1080,1852,1091,1842,903,1754,1015,1775,1272,1598,892,1459,789,1454,863,1375,942,1270,893,1250,1039,1269,1159,1293,1233,849,963,862,1096,812,1039,998,868,1966,912,2406,869
w2,Hill-3,Hill,1405,1007,1490,1014,1501,891,1560,965,1553,1131,1656,870,1740,808,1749,856,1799,904,1868,861,1888,957,1880,1034,1868,1083,2149,894,2145,978,2172,940,2041,839,1421,905,1125,894
w1,Hill-4,Hill,1511,1276,1417,1281,1417,1142,1344,1217,1343,1396,1250,1105,1173,1038,1149,1085,1090,1131,1018,1083,984,1183,1000,1269,1002,1326,716,1094,711,1183,687,1143,837,1045,1510,1155,1832,1168
w2,Hill-4,Hill,1872,839,1772,874,1711,730,1660,833,1733,1029,1514,750,1395,701,1399,770,1351,843,1248,817,1252,945,1298,1027,1323,1092,919,951,952,1047,899,1009,1031,846,1822,707,2187,594
w1,Hill-5,Hill,1912,1607,1773,1563,1818,1393,1698,1464,1640,1717,1600,1286,1504,1163,1457,1217,1358,1259,1277,1183,1208,1314,1190,1440,1183,1527,838,1110,813,1239,793,1166,1030,1070,1945,1430,2390,1544
w2,Hill-5,Hill,1247,671,1178,705,1129,618,1110,693,1177,815,997,653,913,640,917,676,897,734,826,729,847,814,884,868,917,906,623,860,655,922,622,903,682,777,1195,587,1426,471
w1,Hill-6,Hill,1628,1197,1519,1180,1535,1037,1439,1114,1425,1314,1338,981,1253,891,1227,942,1156,988,1080,929,1039,1046,1043,1142,1038,1213,727,917,716,1030,691,971,870,872,1633,1063,1998,1098
w2,Hill-6,Hill,845,1355,774,1329,805,1236,737,1274,698,1408,684,1177,634,1108,613,1137,560,1164,514,1118,474,1191,466,1251,456,1302,282,1072,262,1141,252,1099,382,1055,867,1266,1104,1328
w1,Hill-7,Hill,1689,1556,1526,1525,1558,1315,1445,1406,1387,1696,1316,1217,1214,1084,1163,1159,1051,1212,958,1120,879,1275,885,1417,870,1502,471,1068,450,1209,425,1132,677,1016,1705,1380,2207,1461
w2,Hill-7,Hill,1355,1006,1279,1016,1256,914,1215,976,1243,1116,1126,911,1052,863,1048,905,1001,950,945,926,937,1008,961,1074,970,1115,710,982,722,1056,699,1022,797,925,1334,917,1583,872
w1,Hill-8,Hill,2087,1186,1939,1193,1929,993,1822,1107,1834,1362,1693,959,1555,849,1551,915,1446,986,1351,928,1301,1086,1324,1210,1341,1278,897,970,899,1104,861,1039,1080,885,2066,1027,2524,1025
w2,Hill-8,Hill,2045,1687,1906,1639,1956,1432,1814,1512,1743,1791,1726,1326,1625,1178,1587,1232,1469,1278,1388,1185,1297,1337,1279,1463,1268,1539,917,1089,868,1229,861,1142,1127,1060,2077,1509,2556,1649
w1,Lake-1,Lake,1199,1354,1149,1341,1141,1188,1045,1244,1001,1426,984,1105,914,1003,881,1055,801,1080,742,1016,690,1118,670,1215,662,1269,421,951,400,1046,382,993,570,925,1239,1223,1570,1327
w2,Lake-1,Lake,1482,1167,1407,1171,1344,972,1243,1091,1260,1340,1095,929,969,836,957,907,860,974,767,921,737,1069,742,1193,757,1275,330,963,331,1095,290,1033,500,868,1472,988,1944,982
w1,Lake-2,Lake,1289,922,1237,931,1164,800,1097,891,1140,1085,977,802,870,740,865,792,809,851,723,833,713,947,751,1037,767,1102,399,920,424,1019,385,979,527,836,1256,798,1607,728
w2,Lake-2,Lake,1564,1024,1521,1025,1473,920,1417,981,1434,1128,1329,899,1258,851,1245,892,1195,927,1134,905,1120,987,1136,1060,1144,1115,878,943,891,1018,860,992,981,890,1548,920,1820,899
w1,Lake-3,Lake,1106,1136,1060,1140,1021,1014,956,1078,962,1234,874,988,803,919,792,961,734,1001,671,965,646,1051,646,1128,657,1185,401,977,398,1055,373,1021,507,930,1100,1034,1387,1042
w2,Lake-3,Lake,1584,673,1518,698,1371,535,1327,678,1431,922,1130,599,976,543,987,621,911,722,805,699,820,857,875,974,932,1051,394,921,445,1037,375,996,519,768,1517,508,1964,324
w1,Lake-4,Lake,1186,945,1131,963,1053,840,1007,933,1060,1110,889,854,788,813,782,859,736,923,659,900,653,1013,694,1091,713,1139,371,1006,397,1092,354,1054,470,913,1155,835,1461,756
w2,Lake-4,Lake,1357,869,1313,887,1244,793,1210,863,1258,1001,1111,810,1025,776,1030,817,997,869,932,852,934,935,964,1004,985,1040,706,954,729,1019,693,990,778,873,1321,780,1562,706
w1,Lake-5,Lake,1675,1381,1624,1370,1592,1224,1518,1292,1493,1468,1442,1173,1367,1082,1341,1131,1275,1171,1215,1122,1166,1210,1169,1302,1164,1360,903,1091,892,1181,871,1125,1033,1054,1688,1255,2001,1306
w2,Lake-5,Lake,1502,987,1451,1005,1368,887,1323,967,1370,1153,1195,897,1087,847,1083,906,1040,975,955,953,960,1054,994,1140,1011,1189,657,1057,685,1146,642,1102,764,965,1466,868,1775,776
w1,Lake-6,Lake,1487,1471,1420,1467,1391,1268,1272,1353,1225,1600,1160,1176,1056,1054,1021,1121,924,1173,833,1093,776,1233,767,1353,764,1441,402,1055,375,1172,355,1098,588,996,1507,1307,1966,1394
w2,Lake-6,Lake,1777,976,1715,982,1640,838,1571,933,1606,1130,1443,830,1336,759,1319,816,1262,886,1170,852,1164,980,1189,1076,1209,1134,827,929,837,1031,804,982,957,842,1749,833,2118,776
w1,Lake-7,Lake,1795,1311,1734,1304,1692,1153,1613,1239,1606,1435,1508,1114,1413,1028,1393,1086,1328,1140,1251,1081,1213,1199,1223,1294,1232,1359,908,1110,905,1206,867,1155,1043,1040,1794,1174,2151,1186
w2,Lake-7,Lake,1442,1172,1378,1178,1327,1032,1256,1126,1267,1309,1144,1016,1048,937,1040,997,966,1052,898,1006,877,1119,890,1213,908,1263,571,1053,575,1153,542,1107,692,983,1424,1049,1772,1023
w1,Lake-8,Lake,1017,895,990,909,916,820,891,897,1008,976,792,848,708,820,711,853,682,902,625,892,632,972,660,1028,680,1066,412,986,435,1051,405,1023,480,917,987,811,1213,730
w2,Lake-8,Lake,1924,1667,1861,1653,1831,1452,1716,1539,1670,1788,1601,1370,1505,1244,1466,1299,1370,1349,1284,1278,1210,1410,1208,1528,1206,1619,854,1230,833,1354,800,1274,1033,1179,1957,1503,2391,1590
w1,Lake-9,Lake,1668,1249,1616,1245,1572,1077,1486,1157,1467,1372,1384,1021,1284,912,1258,983,1186,1030,1103,980,1066,1093,1059,1202,1064,1270,729,969,732,1082,705,1019,883,912,1679,1103,2054,1138
w2,Lake-9,Lake,1274,752,1236,772,1155,678,1125,763,1190,906,1010,713,914,688,918,739,885,794,814,790,833,873,866,943,895,985,572,914,617,990,572,960,652,830,1236,657,1488,542
w1,Lake-10,Lake,1770,940,1696,951,1589,794,1523,907,1572,1156,1340,784,1199,705,1205,774,1124,873,1015,834,1006,983,1047,1103,1068,1186,577,962,609,1086,552,1028,736,841,1725,774,2172,685
w2,Lake-10,Lake,1822,1102,1743,1127,1628,960,1559,1084,1620,1341,1363,962,1218,892,1222,956,1141,1067,1025,1023,1017,1177,1063,1300,1097,1388,574,1181,619,1290,558,1242,734,1044,1766,924,2239,823
w1,Lake-11,Lake,1878,1266,1820,1266,1716,1083,1630,1207,1674,1479,1460,1086,1318,996,1318,1079,1225,1165,1113,1124,1100,1277,1136,1412,1161,1488,670,1240,689,1367,632,1303,829,1114,1855,1088,2332,1003
w2,Lake-11,Lake,1799,1584,1733,1566,1706,1347,1577,1428,1513,1703,1471,1240,1371,1103,1339,1177,1222,1216,1126,1138,1057,1273,1043,1411,1025,1496,680,1062,642,1194,613,1106,875,1009,1840,1410,2317,1528
w1,Lake-12,Lake,1076,964,1022,968,955,837,892,923,925,1093,788,829,691,777,686,822,632,876,554,849,542,950,565,1036,581,1089,257,914,264,998,238,959,367,843,1048,844,1364,798
w2,Lake-12,Lake,1481,1208,1414,1213,1361,1031,1258,1115,1258,1353,1151,973,1032,881,1018,943,927,1000,839,948,803,1067,810,1176,814,1258,452,947,438,1068,411,1005,602,885,1484,1049,1896,1074
w1,Lake-13,Lake,2137,1192,2067,1207,1959,1023,1875,1149,1938,1413,1705,1022,1547,935,1545,1011,1471,1115,1360,1063,1344,1220,1383,1339,1407,1426,904,1181,926,1309,893,1265,1071,1059,2094,1022,2568,924
w2,Lake-13,Lake,1881,1742,1811,1722,1807,1505,1668,1583,1608,1845,1574,1397,1473,1250,1433,1312,1327,1361,1234,1270,1155,1405,1143,1537,1118,1621,780,1171,754,1315,734,1238,984,1141,1930,1566,2389,1699
w1,Lake-14,Lake,1630,985,1564,1004,1451,833,1370,954,1434,1207,1193,832,1059,756,1048,833,966,922,862,878,852,1041,893,1158,927,1237,426,1006,448,1142,398,1088,569,878,1585,813,2044,721
w2,Lake-14,Lake,1560,1285,1524,1278,1502,1163,1438,1213,1410,1357,1371,1106,1319,1037,1296,1075,1233,1101,1192,1057,1146,1138,1144,1210,1139,1257,937,1021,921,1097,900,1060,1042,997,1581,1190,1838,1242
w1,Lake-15,Lake,2139,1144,2055,1169,1946,979,1862,1108,1930,1385,1689,983,1527,907,1523,985,1452,1083,1317,1035,1329,1187,1361,1334,1394,1411,886,1170,905,1304,843,1247,1034,1049,2090,970,2576,859
w2,Lake-15,Lake,1825,1448,1751,1460,1690,1268,1595,1364,1604,1604,1474,1215,1350,1118,1329,1187,1246,1256,1149,1189,1118,1323,1123,1438,1138,1530,745,1212,734,1334,693,1272,898,1146,1818,1288,2253,1303
w1,Lake-16,Lake,1663,1423,1600,1407,1581,1237,1474,1308,1428,1523,1387,1147,1309,1039,1276,1091,1189,1142,1112,1073,1050,1184,1039,1291,1039,1357,746,1010,710,1120,685,1056,898,979,1688,1285,2078,1369
w2,Lake-16,Lake,1239,1400,1192,1385,1177,1257,1098,1309,1062,1469,1029,1184,968,1101,947,1136,880,1176,823,1126,774,1207,762,1289,759,1342,536,1074,509,1158,493,1107,648,1042,1260,1285,1556,1363
w1,Lake-17,Lake,1789,1228,1724,1227,1659,1034,1551,1138,1565,1385,1422,987,1311,878,1284,939,1195,1012,1092,957,1058,1098,1068,1214,1075,1302,659,979,655,1104,626,1036,840,900,1792,1058,2237,1079
w2,Lake-17,Lake,1895,1486,1820,1484,1785,1262,1665,1357,1631,1613,1550,1178,1448,1057,1418,1105,1324,1169,1217,1088,1165,1235,1143,1344,1147,1441,770,1046,748,1176,720,1098,960,996,1912,1313,2367,1411
w1,Lake-18,Lake,1819,808,1752,839,1626,686,1576,822,1676,1035,1401,734,1258,689,1256,758,1209,844,1095,830,1112,974,1182,1078,1212,1151,725,1019,765,1130,706,1095,842,886,1746,667,2150,493
w2,Lake-18,Lake,1316,1671,1253,1666,1235,1479,1129,1542,1079,1776,1033,1387,939,1270,908,1327,822,1373,741,1296,669,1416,667,1535,655,1612,336,1236,314,1356,290,1289,506,1200,1353,1523,1764,1609
w1,Lake-19,Lake,1415,924,1372,936,1288,826,1237,920,1303,1083,1114,855,1011,816,1017,857,973,928,895,914,907,1016,942,1097,964,1145,611,1038,644,1119,605,1087,704,948,1371,803,1677,704
w2,Lake-19,Lake,1969,1678,1900,1658,1867,1456,1737,1538,1708,1808,1634,1368,1518,1247,1494,1309,1386,1372,1290,1290,1233,1428,1221,1557,1218,1646,847,1251,833,1387,796,1305,1038,1198,1995,1493,2459,1566
w1,Lake-20,Lake,1845,571,1796,595,1700,492,1671,588,1755,757,1531,532,1418,511,1430,559,1393,642,1304,630,1330,736,1377,805,1416,863,1040,793,1073,874,1029,843,1120,681,1791,466,2084,315
w2,Lake-20,Lake,1741,1125,1661,1146,1535,971,1468,1096,1550,1371,1277,965,1114,899,1125,985,1029,1091,912,1049,915,1207,969,1338,1007,1422,470,1220,507,1352,441,1290,626,1071,1682,948,2165,813
w1,Lake-21,Lake,1331,1432,1277,1426,1269,1285,1185,1341,1149,1505,1119,1223,1061,1142,1036,1178,973,1211,911,1153,867,1239,859,1317,848,1377,632,1105,615,1189,593,1139,758,1087,1346,1326,1642,1399
w2,Lake-21,Lake,1995,847,1932,872,1845,727,1790,830,1841,1038,1652,740,1533,681,1535,740,1483,806,1388,777,1383,907,1421,997,1442,1060,1052,891,1081,992,1027,950,1169,798,1957,717,2315,636
w1,Lake-22,Lake,1493,1172,1426,1180,1326,1008,1247,1120,1295,1371,1097,1007,957,930,958,988,871,1078,771,1038,759,1183,789,1298,818,1374,355,1136,379,1260,336,1207,520,1033,1453,1004,1898,930
w2,Lake-22,Lake,2050,536,1974,572,1813,424,1768,569,1906,809,1573,499,1404,472,1416,530,1371,647,1243,650,1271,798,1359,904,1401,970,844,890,910,1005,851,968,975,738,1947,366,2378,158
w1,Lake-23,Lake,988,1132,930,1126,887,997,813,1058,812,1237,722,959,644,889,629,920,565,969,494,930,466,1021,479,1112,474,1170,193,933,191,1025,170,977,313,879,983,1013,1296,1036
w2,Lake-23,Lake,1806,1179,1747,1179,1699,1047,1627,1119,1633,1303,1521,1021,1441,943,1419,989,1361,1038,1283,1001,1259,1096,1279,1191,1282,1255,969,1023,974,1114,946,1074,1093,961,1795,1056,2124,1061
w1,Lake-24,Lake,2099,1065,2022,1076,1936,898,1847,1010,1887,1252,1696,879,1560,798,1551,860,1491,949,1359,899,1356,1041,1373,1166,1409,1247,944,980,960,1109,905,1051,1096,871,2067,909,2517,844
w2,Lake-24,Lake,1172,1052,1118,1059,1065,916,988,998,1010,1185,887,897,788,821,774,870,715,938,631,890,619,1001,633,1092,646,1154,317,932,313,1028,286,981,435,863,1162,930,1502,913
w1,Lake-25,Lake,1776,1486,1714,1474,1681,1306,1588,1375,1566,1593,1497,1243,1407,1143,1372,1191,1302,1242,1213,1180,1167,1293,1157,1398,1171,1469,857,1155,827,1262,815,1195,1001,1114,1794,1341,2168,1394
w2,Lake-25,Lake,2143,774,2081,812,1927,669,1887,799,2018,1024,1694,743,1529,712,1542,787,1511,885,1394,887,1423,1022,1483,1128,1541,1191,1017,1114,1074,1238,1009,1188,1135,968,2051,619,2453,400
w1,Lake-26,Lake,1994,908,1936,927,1847,786,1787,888,1844,1093,1641,800,1536,749,1536,807,1470,881,1383,853,1378,972,1409,1066,1442,1132,1045,968,1074,1067,1023,1020,1150,866,1956,779,2313,681
w2,Lake-26,Lake,1626,890,1566,912,1445,759,1385,876,1464,1115,1212,789,1079,728,1081,802,1020,895,909,865,905,1005,963,1110,992,1185,518,1017,551,1135,507,1081,645,891,1573,741,1998,600
w1,Lake-27,Lake,1612,743,1581,760,1503,679,1473,755,1537,875,1378,706,1286,681,1296,722,1268,779,1203,767,1218,851,1254,905,1272,946,994,877,1018,947,992,920,1058,809,1571,664,1796,558
w2,Lake-27,Lake,1807,1448,1749,1438,1728,1281,1629,1346,1600,1542,1552,1199,1470,1103,1442,1159,1361,1195,1294,1129,1240,1243,1234,1335,1226,1398,947,1085,926,1182,909,1125,1091,1049,1827,1324,2185,1391
w1,Lake-28,Lake,1525,1045,1483,1056,1407,952,1373,1030,1409,1183,1257,962,1160,917,1162,965,1117,1025,1044,995,1049,1100,1076,1170,1097,1221,782,1092,805,1181,771,1141,881,1021,1497,946,1777,868
w2,Lake-28,Lake,1458,851,1399,866,1279,709,1223,823,1289,1070,1058,713,911,648,908,715,834,809,726,760,732,920,775,1023,809,1106,338,914,365,1042,313,979,481,804,1420,698,1851,583
