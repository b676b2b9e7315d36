wing,colony,district,zone,x1,y1,x2,y2,x3,y3,x4,y4,x5,y5,x6,y6,x7,y7,x8,y8,x9,y9,x10,y10,x11,y11,x12,y12,x13,y13,x14,y14,x15,y15,x16,y16,x17,y17,x18,y18,x19,y19
w1,Kabale-1,Kabale,Hills,2006,749,1940,790,1777,637,1748,772,1871,1014,1542,705,1377,660,1386,726,1340,841,1218,830,1250,982,1313,1086,1364,1164,827,1057,880,1176,815,1137,947,908,1922,594,2346,394
w1,Kabale-2,Kabale,Hills,1808,924,1747,941,1674,798,1611,891,1651,1087,1479,794,1377,734,1369,784,1312,856,1222,820,1217,939,1236,1032,1258,1098,892,907,904,1010,870,962,1008,822,1774,799,2132,732
w1,Kabale-3,Kabale,Hills,1595,1145,1555,1151,1511,1039,1459,1103,1472,1240,1379,1020,1310,972,1300,1002,1253,1047,1199,1016,1183,1095,1187,1164,1193,1209,955,1043,963,1112,936,1077,1043,998,1586,1054,1838,1044
w1,Kabale-4,Kabale,Hills,2127,803,2053,833,1947,677,1881,792,1959,1020,1724,698,1593,635,1586,698,1526,784,1420,757,1422,894,1468,1000,1491,1074,1039,896,1066,1008,1019,966,1163,781,2065,657,2477,546
w1,Kabale-5,Kabale,Hills,1630,1214,1577,1209,1551,1072,1473,1142,1461,1311,1396,1027,1322,952,1300,984,1236,1029,1177,987,1138,1075,1139,1158,1137,1220,882,970,871,1054,848,1013,999,931,1632,1102,1938,1138
w1,Kabale-6,Kabale,Hills,2095,634,2018,665,1863,505,1812,647,1939,893,1614,567,1453,521,1463,589,1413,704,1279,685,1305,839,1373,954,1421,1036,869,909,932,1032,861,985,993,754,1999,473,2453,274
w1,Kabale-7,Kabale,Hills,1040,786,997,805,911,697,869,787,940,942,750,727,650,693,648,737,617,800,537,793,549,889,585,966,614,1013,275,913,306,992,263,961,358,822,999,679,1279,579
w1,Kabale-8,Kabale,Hills,1777,777,1718,802,1622,664,1563,771,1637,964,1420,678,1297,635,1294,689,1250,761,1147,736,1156,858,1196,950,1219,1012,816,870,844,965,796,926,929,760,1722,651,2095,549
w1,Kabale-9,Kabale,Hills,1536,1266,1471,1278,1410,1115,1329,1211,1359,1423,1203,1096,1093,1028,1081,1078,1016,1145,924,1106,905,1229,923,1328,937,1397,564,1160,572,1272,537,1217,699,1078,1514,1126,1891,1093
w1,Kabale-10,Kabale,Hills,1287,931,1243,937,1189,829,1135,903,1171,1055,1037,826,952,779,954,818,906,872,839,847,840,940,856,1009,865,1051,589,910,600,985,570,952,677,844,1265,829,1540,783
w1,Kabale-11,Kabale,Hills,1980,1306,1888,1318,1804,1100,1698,1225,1735,1512,1539,1061,1394,956,1378,1033,1288,1121,1168,1062,1140,1222,1152,1357,1177,1440,690,1115,699,1261,652,1196,866,1015,1947,1120,2454,1094
w1,Kabale-12,Kabale,Hills,1602,1492,1550,1477,1535,1318,1442,1373,1401,1580,1362,1233,1292,1140,1260,1181,1179,1218,1110,1151,1059,1255,1047,1354,1038,1414,777,1094,752,1193,731,1131,919,1069,1636,1362,1978,1451
w1,Kabale-13,Kabale,Hills,1016,1044,967,1044,926,924,861,995,878,1149,772,902,696,842,684,880,631,932,563,897,549,985,557,1057,565,1111,296,925,299,1004,273,967,399,871,1003,936,1291,930
w1,Kabale-14,Kabale,Hills,1558,1142,1514,1141,1490,1035,1429,1092,1432,1226,1362,1006,1297,950,1282,981,1235,1017,1179,984,1159,1059,1159,1124,1164,1173,947,988,941,1054,922,1018,1040,944,1556,1054,1807,1066
w1,Kabale-15,Kabale,Hills,1672,885,1611,902,1502,758,1449,878,1533,1081,1297,790,1166,740,1168,792,1113,879,1014,859,1018,985,1070,1084,1093,1148,663,994,697,1103,643,1060,779,881,1614,742,1996,626
w1,Kabale-16,Kabale,Hills,1365,969,1312,992,1215,859,1163,957,1240,1148,1033,882,916,835,913,887,862,961,775,941,786,1051,822,1143,841,1207,458,1057,492,1153,444,1115,563,965,1323,846,1666,743
w1,Kisoro-1,Kisoro,Hills,1708,685,1643,717,1506,595,1475,715,1575,932,1284,654,1136,619,1145,689,1102,786,991,773,1020,907,1083,1008,1135,1072,637,983,690,1093,629,1059,752,843,1623,548,2011,352
w1,Kisoro-2,Kisoro,Hills,1951,1745,1879,1733,1860,1515,1727,1595,1667,1856,1634,1400,1533,1264,1496,1326,1381,1377,1304,1287,1217,1422,1207,1552,1187,1640,845,1201,810,1330,790,1249,1047,1163,1991,1578,2459,1707
w1,Rubanda-1,Rubanda,Hills,1683,845,1610,873,1483,721,1433,847,1526,1088,1248,764,1101,721,1107,794,1052,895,938,865,956,1018,1013,1122,1054,1195,549,1067,594,1182,536,1136,677,920,1613,688,2036,526
w1,Rubanda-2,Rubanda,Hills,1697,1537,1630,1530,1597,1345,1495,1430,1470,1659,1390,1279,1291,1169,1263,1234,1179,1279,1090,1217,1045,1346,1036,1454,1044,1525,704,1194,690,1311,657,1245,863,1144,1712,1384,2120,1443
w1,Rukiga-1,Rukiga,Hills,1684,876,1623,890,1527,748,1461,853,1527,1061,1321,758,1203,699,1199,765,1138,839,1041,811,1044,936,1084,1037,1112,1097,694,934,723,1037,676,993,817,828,1637,736,2013,642
w1,Rukiga-2,Rukiga,Hills,1273,937,1221,953,1142,809,1080,905,1115,1109,952,812,835,748,833,801,774,870,684,843,677,958,708,1052,723,1114,349,928,364,1030,326,984,470,840,1252,808,1603,743
w1,Kalangala-1,Kalangala,Lake,1112,1343,1062,1335,1054,1203,974,1252,935,1419,909,1142,844,1063,822,1097,757,1132,702,1078,658,1162,650,1239,642,1296,425,1036,405,1118,389,1071,543,1009,1132,1236,1419,1304
w1,Kalangala-2,Kalangala,Lake,1150,1117,1092,1122,1044,984,970,1056,966,1243,878,944,787,871,768,918,701,970,628,928,605,1032,611,1118,617,1180,312,948,309,1038,282,992,441,889,1140,1000,1484,1006
w1,Kalangala-3,Kalangala,Lake,1396,871,1354,895,1270,805,1245,890,1310,1027,1132,844,1034,822,1046,862,1015,925,946,917,964,1005,1003,1066,1027,1110,723,1049,754,1119,716,1096,791,962,1345,783,1586,659
w1,Kalangala-4,Kalangala,Lake,935,1082,895,1072,885,970,821,1013,795,1145,767,917,711,858,691,890,646,914,592,877,564,945,557,1010,554,1053,366,849,351,917,338,877,465,821,949,990,1188,1040
w1,Kalangala-5,Kalangala,Lake,919,897,883,909,820,817,785,884,813,1016,696,819,616,780,614,823,577,868,512,853,511,932,535,990,551,1037,291,922,305,985,275,962,370,858,895,812,1136,757
w1,Kalangala-6,Kalangala,Lake,1936,832,1878,856,1774,736,1732,832,1805,1034,1582,767,1468,727,1470,785,1420,865,1323,850,1349,967,1394,1051,1424,1113,1023,1003,1055,1096,1005,1064,1118,887,1875,710,2223,576
w1,Kalangala-7,Kalangala,Lake,2053,960,1982,988,1866,826,1809,953,1880,1198,1630,855,1483,796,1480,866,1422,961,1308,941,1324,1083,1375,1187,1403,1259,917,1103,956,1218,903,1165,1052,963,1989,810,2414,665
w1,Kalangala-8,Kalangala,Lake,2254,835,2184,855,2056,704,1999,831,2089,1071,1824,738,1673,691,1680,764,1620,867,1503,836,1519,984,1579,1088,1609,1162,1115,1019,1157,1139,1095,1100,1245,883,2181,682,2609,517
w1,Kalangala-9,Kalangala,Lake,984,1362,944,1351,934,1237,866,1283,826,1424,808,1180,750,1109,731,1142,675,1174,624,1125,586,1199,577,1273,571,1315,377,1090,358,1161,347,1117,484,1067,999,1264,1258,1323
w1,Kalangala-10,Kalangala,Lake,1427,742,1384,765,1292,673,1264,765,1336,909,1139,712,1041,688,1048,734,1016,797,935,790,960,884,1004,957,1027,999,694,931,732,1008,690,984,772,839,1375,645,1643,518
w1,Kalangala-11,Kalangala,Lake,1584,1383,1506,1379,1449,1201,1360,1293,1351,1533,1229,1157,1118,1059,1096,1126,1012,1190,920,1129,893,1264,906,1380,906,1454,526,1161,516,1279,484,1222,677,1081,1571,1219,2000,1217
w1,Kalangala-12,Kalangala,Lake,1742,743,1687,763,1570,645,1526,754,1608,951,1378,686,1251,650,1259,703,1209,782,1106,776,1133,895,1181,983,1211,1047,793,932,830,1038,777,996,894,817,1682,619,2035,472
w1,Kalangala-13,Kalangala,Lake,1507,736,1441,759,1331,629,1287,741,1364,943,1129,667,997,622,1004,684,963,772,855,759,880,882,928,972,962,1036,528,919,568,1018,514,980,639,803,1442,606,1804,459
w1,Kalangala-14,Kalangala,Lake,1734,638,1667,673,1542,543,1499,679,1611,883,1319,609,1178,582,1189,648,1149,746,1039,736,1072,870,1141,956,1186,1022,705,956,755,1053,694,1019,806,806,1651,503,2023,301
w1,Kalangala-15,Kalangala,Lake,1991,867,1920,897,1776,746,1723,886,1830,1131,1528,801,1372,753,1382,829,1324,934,1200,917,1226,1066,1296,1179,1338,1254,801,1125,850,1252,785,1204,919,977,1913,715,2350,521
w1,Kalangala-16,Kalangala,Lake,1143,1435,1089,1419,1078,1264,982,1324,930,1510,914,1186,837,1083,809,1136,735,1169,664,1101,610,1202,600,1299,588,1358,340,1043,318,1137,296,1083,487,1017,1170,1307,1516,1400
w1,Masaka-1,Masaka,Lake,1889,884,1843,902,1751,783,1706,875,1763,1046,1585,802,1479,759,1480,808,1434,877,1354,855,1359,958,1397,1039,1417,1093,1067,966,1091,1050,1051,1014,1164,873,1847,772,2156,683
w1,Masaka-2,Masaka,Lake,1843,1023,1766,1034,1676,868,1600,981,1655,1219,1448,862,1315,788,1307,854,1234,936,1132,897,1123,1035,1150,1148,1183,1220,725,997,753,1119,704,1063,874,898,1801,866,2232,793
w1,Mukono-1,Mukono,Lake,1366,1257,1319,1254,1289,1125,1219,1184,1209,1353,1135,1079,1058,1007,1043,1045,981,1087,920,1044,889,1135,889,1215,891,1266,636,1038,628,1120,606,1075,748,993,1372,1147,1672,1180
w1,Mukono-2,Mukono,Lake,1890,1151,1830,1167,1758,1015,1687,1110,1727,1319,1555,1009,1448,942,1436,1006,1373,1071,1283,1030,1270,1154,1294,1253,1319,1318,932,1113,950,1217,910,1169,1065,1022,1867,1020,2231,964
w1,Wakiso-1,Wakiso,Lake,2116,1278,2045,1276,1989,1072,1881,1179,1870,1434,1745,1019,1627,906,1609,976,1506,1041,1414,974,1365,1115,1374,1245,1380,1329,976,984,965,1109,920,1048,1152,912,2118,1106,2578,1132
w1,Wakiso-2,Wakiso,Lake,1428,1112,1379,1128,1298,1005,1248,1089,1292,1268,1128,1002,1028,951,1019,1001,974,1063,891,1036,885,1147,912,1228,934,1287,588,1125,606,1220,573,1176,697,1046,1401,990,1723,928
