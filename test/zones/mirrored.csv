wing,colony,district,zone,x1,y1,x2,y2,x3,y3,x4,y4,x5,y5,x6,y6,x7,y7,x8,y8,x9,y9,x10,y10,x11,y11,x12,y12,x13,y13,x14,y14,x15,y15,x16,y16,x17,y17,x18,y18,x19,y19
w1,Kabale-1,Kabale,Hills,1614,1175,1566,1176,1521,1057,1461,1121,1488,1287,1371,1031,1289,979,1280,1016,1224,1064,1163,1028,1144,1117,1153,1198,1165,1248,886,1062,885,1141,861,1103,990,1005,1605,1067,1896,1057
w2,Kabale-1,Kabale,Hills,1512,1343,1446,1358,1366,1181,1281,1277,1335,1518,1149,1152,1021,1072,1011,1133,928,1209,834,1153,810,1291,835,1406,844,1477,436,1221,434,1334,394,1274,585,1129,1496,1196,1920,1164
w1,Kabale-2,Kabale,Hills,988,818,949,843,860,758,838,839,930,961,729,795,632,778,642,821,616,876,542,876,568,960,608,1014,634,1058,331,1002,362,1072,324,1055,398,920,938,730,1179,611
w2,Kabale-2,Kabale,Hills,881,951,834,958,796,841,737,902,760,1055,665,811,589,755,572,799,524,834,465,797,447,883,454,949,457,1001,216,812,209,889,189,854,309,772,875,855,1144,863
w1,Kisoro-1,Kisoro,Hills,1570,880,1512,898,1412,771,1372,873,1456,1069,1216,797,1100,755,1099,808,1050,886,956,861,968,986,1014,1079,1040,1132,632,1006,666,1105,614,1071,741,891,1518,747,1869,636
w2,Kisoro-1,Kisoro,Hills,1643,1224,1587,1218,1573,1077,1493,1131,1476,1315,1420,1010,1357,924,1329,966,1263,1000,1208,939,1162,1035,1151,1123,1144,1177,911,901,889,985,867,944,1038,872,1664,1113,1964,1177
w1,Kisoro-2,Kisoro,Hills,2261,1195,2172,1207,2088,1021,2008,1136,2072,1397,1854,1006,1712,911,1700,971,1616,1064,1507,1011,1484,1165,1515,1282,1527,1364,1068,1087,1085,1213,1030,1162,1234,991,2231,1035,2689,977
w2,Kisoro-2,Kisoro,Hills,1856,1040,1773,1047,1680,876,1602,984,1668,1245,1440,860,1304,774,1286,834,1210,919,1095,875,1079,1025,1110,1143,1126,1223,665,955,681,1085,629,1031,824,860,1821,877,2285,817
w1,Rubanda-1,Rubanda,Hills,1592,1113,1540,1123,1487,1014,1437,1081,1477,1232,1345,1003,1264,951,1253,994,1208,1045,1140,1018,1130,1108,1153,1179,1163,1225,885,1074,894,1153,869,1115,979,1008,1570,1017,1841,973
w2,Rubanda-1,Rubanda,Hills,1476,1384,1428,1373,1413,1250,1341,1296,1326,1454,1282,1185,1222,1110,1197,1144,1136,1179,1087,1134,1038,1210,1032,1288,1029,1333,818,1093,801,1170,785,1124,932,1058,1492,1280,1764,1345
w1,Rubanda-2,Rubanda,Hills,1369,1180,1324,1182,1265,1075,1219,1140,1253,1295,1124,1058,1046,1006,1041,1046,990,1092,925,1064,908,1152,926,1227,940,1271,664,1110,676,1188,641,1149,769,1041,1354,1077,1629,1051
w2,Rubanda-2,Rubanda,Hills,1837,1438,1773,1428,1742,1257,1640,1329,1633,1558,1544,1177,1456,1066,1429,1123,1338,1173,1263,1104,1204,1218,1202,1337,1197,1394,878,1065,861,1174,835,1117,1047,1013,1858,1293,2249,1369
w1,Rukiga-1,Rukiga,Hills,1888,1387,1816,1377,1768,1165,1661,1270,1671,1544,1534,1096,1415,981,1398,1044,1289,1104,1193,1032,1135,1177,1129,1299,1135,1389,739,1016,728,1146,692,1070,925,953,1906,1211,2372,1274
w2,Rukiga-1,Rukiga,Hills,1422,1214,1376,1218,1324,1092,1271,1167,1301,1334,1173,1076,1084,1020,1085,1057,1026,1106,960,1071,940,1167,953,1247,968,1298,688,1109,688,1197,658,1154,789,1055,1412,1104,1704,1090
w1,Rukiga-2,Rukiga,Hills,2131,1288,2060,1301,1985,1101,1884,1202,1924,1481,1738,1058,1611,963,1592,1026,1504,1102,1400,1039,1368,1188,1379,1320,1395,1403,949,1090,957,1218,908,1146,1120,995,2127,1117,2594,1105
w2,Rukiga-2,Rukiga,Hills,1054,1451,1004,1448,982,1301,902,1361,884,1552,820,1234,749,1150,726,1186,652,1230,588,1166,547,1265,533,1354,528,1414,279,1128,262,1223,238,1164,409,1094,1078,1336,1402,1401
w1,Kalangala-1,Kalangala,Lake,1908,1724,1841,1705,1825,1495,1703,1561,1639,1818,1608,1390,1518,1254,1488,1314,1374,1360,1293,1270,1219,1398,1201,1520,1190,1599,867,1195,832,1303,811,1227,1054,1154,1948,1552,2390,1682
w2,Kalangala-1,Kalangala,Lake,1509,779,1458,794,1355,678,1309,772,1388,967,1173,709,1054,670,1058,724,1013,806,925,788,934,902,981,985,1014,1038,628,936,655,1029,603,988,728,828,1453,658,1785,528
w1,Kalangala-2,Kalangala,Lake,1051,1470,995,1456,976,1294,890,1358,853,1551,815,1229,742,1136,715,1179,637,1217,570,1154,521,1250,512,1348,503,1408,252,1103,230,1199,209,1139,388,1074,1077,1340,1411,1417
w2,Kalangala-2,Kalangala,Lake,1568,956,1511,978,1397,842,1351,949,1434,1153,1201,871,1071,835,1082,888,1030,972,938,959,947,1079,990,1172,1026,1232,597,1105,639,1203,587,1164,711,993,1513,816,1875,694
w1,Masaka-1,Masaka,Lake,1551,673,1501,711,1374,575,1328,698,1420,896,1164,622,1028,577,1036,643,991,728,889,724,914,848,965,941,1002,1003,552,894,598,996,537,960,658,769,1487,548,1847,391
w2,Masaka-1,Masaka,Lake,1483,979,1409,1009,1305,836,1234,957,1294,1188,1073,849,941,777,933,854,872,931,763,902,761,1044,799,1152,829,1226,369,1016,400,1139,344,1091,506,911,1427,830,1846,731
w1,Masaka-2,Masaka,Lake,1357,1426,1316,1421,1300,1289,1228,1337,1189,1488,1177,1226,1116,1147,1093,1180,1026,1208,979,1152,934,1233,922,1308,914,1359,712,1099,698,1175,681,1131,828,1080,1377,1327,1646,1410
w2,Masaka-2,Masaka,Lake,1572,711,1508,754,1345,606,1303,751,1428,975,1113,671,945,634,954,707,909,808,790,800,818,955,893,1053,942,1126,397,1035,466,1147,387,1105,526,875,1482,567,1915,362
w1,Mukono-1,Mukono,Lake,784,1208,744,1201,732,1079,657,1126,623,1272,602,1019,541,943,524,979,458,1003,406,951,371,1035,362,1102,354,1153,160,913,138,984,128,940,269,883,804,1107,1065,1178
w2,Mukono-1,Mukono,Lake,1350,960,1317,973,1256,878,1212,948,1251,1084,1121,882,1041,843,1038,882,999,929,936,911,938,993,962,1052,971,1098,710,981,723,1047,696,1017,790,915,1328,873,1575,822
w1,Mukono-2,Mukono,Lake,1288,1370,1228,1370,1187,1202,1098,1276,1078,1503,984,1141,886,1043,861,1107,783,1159,696,1096,653,1215,665,1316,666,1395,328,1100,324,1207,286,1144,484,1036,1294,1226,1693,1265
w2,Mukono-2,Mukono,Lake,1678,1131,1630,1130,1583,1012,1525,1077,1531,1237,1437,989,1360,921,1340,967,1293,1014,1227,976,1202,1063,1213,1138,1229,1190,958,1003,962,1082,933,1044,1061,947,1665,1025,1952,1024
w1,Wakiso-1,Wakiso,Lake,1405,1143,1465,1145,1507,998,1587,1071,1589,1260,1692,950,1774,868,1795,921,1862,977,1941,920,1972,1031,1970,1124,1957,1183,2270,931,2274,1028,2305,979,2139,871,1405,1012,1061,1037
w2,Wakiso-1,Wakiso,Lake,1395,1292,1462,1290,1518,1092,1626,1194,1638,1445,1762,1034,1878,929,1897,999,1985,1072,2090,987,2133,1135,2133,1262,2118,1340,2518,1008,2532,1136,2566,1066,2350,931,1393,1119,937,1150
w1,Wakiso-2,Wakiso,Lake,1914,759,1949,775,2026,696,2047,767,1993,890,2151,722,2232,697,2221,736,2257,789,2320,781,2308,861,2273,914,2247,951,2525,887,2499,951,2533,928,2461,809,1954,678,1728,581
w2,Wakiso-2,Wakiso,Lake,1171,904,1232,920,1344,781,1394,892,1332,1103,1549,799,1681,743,1672,805,1743,890,1838,861,1837,992,1789,1093,1753,1159,2192,998,2160,1105,2213,1061,2074,881,1227,762,835,650
