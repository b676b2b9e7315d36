wing,colony,district,zone,x1,y1,x2,y2,x3,y3,x4,y4,x5,y5,x6,y6,x7,y7,x8,y8,x9,y9,x10,y10,x11,y11,x12,y12,x13,y13,x14,y14,x15,y15,x16,y16,x17,y17,x18,y18,x19,y19
w1,H01-1,H01,Hills,1659,1677,1600,1674,1581,1471,1468,1555,1424,1801,1370,1374,1270,1259,1241,1308,1141,1361,1063,1280,996,1393,981,1515,977,1601,649,1207,618,1320,599,1260,832,1179,1704,1529,2120,1644
w2,H01-1,H01,Hills,1393,1387,1346,1382,1328,1238,1250,1294,1219,1473,1177,1166,1107,1077,1085,1117,1007,1156,956,1095,905,1184,896,1268,892,1326,652,1045,634,1127,618,1079,781,1022,1418,1276,1725,1356
w1,H02-1,H02,Hills,1281,1528,1208,1521,1179,1318,1059,1401,1047,1664,951,1240,841,1122,810,1178,715,1239,623,1173,575,1304,570,1425,564,1506,199,1132,174,1256,148,1186,368,1074,1304,1359,1750,1429
w2,H02-1,H02,Hills,1818,909,1766,919,1686,784,1629,873,1684,1062,1503,781,1399,728,1393,778,1338,843,1255,822,1251,929,1279,1015,1302,1076,935,905,959,994,920,955,1045,816,1788,773,2125,712
w1,H03-1,H03,Hills,1509,931,1440,944,1339,771,1267,889,1330,1131,1109,772,968,701,964,766,894,851,793,814,780,955,807,1068,840,1145,377,925,402,1049,350,985,526,813,1469,766,1899,682
w2,H03-1,H03,Hills,1193,569,1154,588,1057,500,1029,593,1119,728,906,546,805,528,813,573,788,636,714,637,737,728,777,795,814,833,473,790,511,857,463,834,549,688,1137,476,1397,334
w1,H04-1,H04,Hills,1736,1595,1658,1575,1637,1364,1517,1440,1473,1710,1420,1247,1322,1117,1283,1181,1165,1233,1080,1140,1011,1268,989,1413,985,1492,644,1069,609,1202,585,1119,835,1026,1769,1419,2225,1540
w2,H04-1,H04,Hills,1894,922,1831,937,1731,785,1676,888,1746,1104,1531,785,1411,726,1408,792,1344,867,1242,839,1239,952,1270,1065,1303,1128,892,944,923,1056,870,1005,1012,847,1852,781,2234,696
w1,H05-1,H05,Hills,1465,852,1426,872,1343,776,1305,855,1379,1004,1196,799,1096,768,1097,808,1066,873,988,856,1001,950,1039,1018,1057,1065,738,975,769,1052,730,1024,824,888,1426,760,1696,657
w2,H05-1,H05,Hills,1321,901,1282,915,1224,810,1176,883,1218,1022,1087,815,1004,766,1001,808,959,857,895,834,890,918,913,984,923,1027,656,896,664,971,638,940,742,835,1297,814,1557,761
w1,H06-1,H06,Hills,1566,1352,1480,1359,1407,1136,1307,1246,1309,1530,1154,1072,1026,959,998,1027,901,1103,798,1023,742,1182,749,1318,754,1410,313,1043,301,1180,267,1110,496,965,1564,1165,2057,1208
w2,H06-1,H06,Hills,1990,789,1914,831,1750,667,1718,819,1856,1060,1508,735,1340,704,1354,768,1299,885,1170,865,1208,1024,1276,1144,1322,1215,769,1104,819,1226,760,1187,887,943,1910,616,2341,432
w1,H07-1,H07,Hills,1009,1291,967,1283,960,1168,895,1211,867,1349,840,1109,793,1041,768,1072,712,1096,668,1048,630,1119,617,1188,609,1234,431,1003,412,1067,403,1030,535,984,1029,1205,1274,1269
w2,H07-1,H07,Hills,1609,965,1556,990,1455,865,1411,964,1495,1150,1272,896,1161,850,1159,906,1110,984,1022,964,1032,1079,1076,1164,1106,1219,709,1103,743,1191,698,1156,817,997,1559,851,1892,730
w1,H08-1,H08,Hills,1833,1040,1776,1054,1692,910,1630,1003,1691,1199,1501,910,1391,836,1382,897,1325,963,1233,920,1227,1043,1252,1138,1277,1200,893,1008,912,1108,875,1059,1024,919,1804,909,2163,854
w2,H08-1,H08,Hills,1937,1541,1872,1534,1819,1346,1718,1430,1729,1672,1609,1288,1504,1177,1476,1243,1391,1300,1301,1227,1257,1363,1254,1477,1262,1555,896,1223,882,1337,848,1272,1061,1159,1941,1381,2366,1423
w1,H09-1,H09,Hills,1254,1355,1194,1346,1172,1188,1077,1253,1059,1457,993,1118,915,1024,888,1069,812,1114,738,1048,683,1157,685,1251,678,1316,399,1004,377,1103,362,1048,539,969,1268,1223,1619,1297
w2,H09-1,H09,Hills,1671,1334,1603,1338,1549,1144,1445,1244,1453,1490,1323,1089,1212,985,1189,1047,1096,1108,1000,1034,957,1177,959,1291,966,1377,573,1042,571,1162,531,1100,753,971,1671,1180,2118,1213
w1,H10-1,H10,Hills,1323,1425,1264,1417,1236,1247,1143,1318,1125,1535,1047,1180,960,1079,930,1130,847,1175,775,1114,724,1230,724,1335,715,1398,405,1084,391,1188,372,1131,559,1041,1346,1286,1719,1350
w2,H10-1,H10,Hills,1668,1491,1600,1478,1584,1278,1467,1347,1420,1599,1373,1177,1279,1045,1238,1100,1140,1151,1063,1066,989,1192,971,1320,958,1398,635,994,606,1114,584,1044,817,958,1708,1325,2140,1445
w1,H11-1,H11,Hills,2392,823,2331,854,2183,693,2119,830,2260,1076,1927,748,1762,695,1766,764,1715,868,1589,857,1609,1003,1682,1126,1719,1206,1180,1060,1229,1184,1168,1145,1309,910,2317,654,2767,481
w2,H11-1,H11,Hills,1005,1327,957,1329,917,1191,843,1258,854,1441,753,1151,672,1074,657,1116,589,1158,520,1115,491,1214,500,1305,499,1362,222,1122,216,1210,188,1168,344,1073,1008,1208,1329,1232
w1,H12-1,H12,Hills,1044,1259,999,1254,982,1128,913,1180,906,1339,842,1080,781,1003,756,1047,700,1081,645,1034,610,1118,612,1193,603,1244,381,1013,368,1089,355,1044,491,980,1054,1161,1328,1200
w2,H12-1,H12,Hills,1555,1137,1487,1162,1392,980,1306,1099,1389,1346,1151,989,1008,905,1001,980,937,1060,821,1029,815,1174,860,1283,885,1371,409,1148,432,1268,386,1206,565,1036,1515,985,1956,892
w1,H13-1,H13,Hills,2021,990,1958,1012,1862,882,1816,984,1904,1178,1669,910,1549,867,1549,928,1501,999,1408,981,1425,1105,1465,1195,1495,1251,1092,1129,1130,1225,1079,1182,1199,1017,1965,865,2310,751
w2,H13-1,H13,Hills,1894,826,1828,841,1731,707,1680,813,1766,1014,1526,726,1409,678,1409,740,1352,817,1257,799,1266,926,1307,1013,1338,1078,920,937,954,1039,904,985,1037,826,1845,691,2208,581
w1,H14-1,H14,Hills,975,1383,924,1373,908,1240,827,1287,801,1463,757,1167,697,1088,667,1129,599,1159,543,1102,502,1195,493,1272,480,1331,248,1057,231,1145,214,1095,379,1033,987,1270,1285,1342
w2,H14-1,H14,Hills,1345,1425,1295,1413,1288,1294,1214,1334,1186,1490,1152,1228,1098,1149,1072,1183,1010,1213,962,1159,919,1241,907,1312,900,1368,694,1112,677,1191,664,1145,809,1091,1359,1318,1627,1394
w1,H15-1,H15,Hills,2031,1269,1958,1270,1868,1099,1783,1205,1830,1458,1629,1071,1497,982,1480,1063,1399,1145,1298,1089,1277,1240,1307,1353,1331,1426,870,1170,890,1287,841,1232,1034,1066,2010,1109,2457,1063
w2,H15-1,H15,Hills,1569,1301,1479,1301,1391,1105,1294,1227,1340,1497,1124,1081,995,985,978,1056,885,1147,768,1089,751,1247,777,1373,794,1454,310,1167,332,1292,278,1227,487,1054,1539,1119,2028,1081
w1,H16-1,H16,Hills,1546,820,1480,854,1362,737,1331,853,1454,1023,1176,793,1050,771,1060,824,1024,908,927,901,954,1015,1011,1104,1048,1159,621,1094,674,1183,620,1153,718,971,1466,705,1805,534
w2,H16-1,H16,Hills,1628,1258,1555,1264,1495,1103,1413,1199,1460,1410,1297,1081,1184,1002,1169,1061,1104,1123,1010,1079,998,1196,1013,1299,1024,1372,652,1134,656,1240,627,1191,790,1057,1605,1118,2001,1097
w1,L01-1,L01,Lake,1599,801,1560,826,1455,724,1426,819,1507,981,1294,765,1187,737,1195,792,1160,859,1075,858,1099,950,1145,1028,1171,1073,814,1006,849,1086,808,1056,895,901,1548,696,1840,564
w2,L01-1,L01,Lake,1026,1274,986,1275,957,1159,895,1214,885,1356,833,1119,768,1056,748,1093,701,1127,642,1086,618,1166,614,1236,614,1280,400,1078,387,1147,371,1113,501,1040,1034,1181,1292,1216
w1,L02-1,L02,Lake,1783,1038,1698,1067,1612,869,1510,986,1557,1266,1341,854,1190,762,1182,835,1090,930,975,886,955,1043,994,1172,1013,1253,510,977,524,1114,478,1062,683,868,1746,859,2253,795
w2,L02-1,L02,Lake,1350,1392,1279,1398,1236,1200,1126,1288,1110,1539,1012,1133,893,1014,867,1084,772,1144,682,1078,631,1208,636,1336,633,1415,253,1062,244,1185,202,1121,434,1000,1361,1223,1817,1281
w1,L03-1,L03,Lake,1241,1029,1196,1041,1145,927,1092,995,1113,1143,1005,914,932,866,918,905,874,951,810,927,800,1013,815,1078,824,1130,558,967,565,1040,543,1009,656,911,1223,934,1493,906
w2,L03-1,L03,Lake,1348,1393,1272,1389,1237,1196,1139,1284,1105,1523,1025,1125,922,1021,890,1079,805,1134,713,1067,661,1202,666,1315,656,1392,302,1048,289,1164,256,1104,474,988,1362,1236,1786,1294
w1,L04-1,L04,Lake,1122,617,1085,634,995,540,965,625,1038,775,842,574,741,552,751,598,720,656,645,651,664,746,703,811,732,857,402,780,432,856,397,831,477,695,1081,522,1348,406
w2,L04-1,L04,Lake,1366,710,1319,732,1204,617,1169,722,1259,904,1023,656,903,629,903,683,867,760,782,749,797,867,845,946,882,1001,480,908,509,995,470,965,574,799,1310,595,1643,455
w1,L05-1,L05,Lake,1495,1291,1441,1280,1418,1142,1340,1198,1312,1376,1267,1078,1192,995,1169,1038,1106,1080,1038,1021,991,1118,990,1197,984,1258,739,993,727,1076,706,1034,868,960,1509,1173,1818,1229
w2,L05-1,L05,Lake,1508,829,1442,853,1307,701,1250,828,1350,1068,1080,731,914,686,926,756,878,855,756,837,765,984,828,1087,862,1164,369,1012,411,1135,353,1096,495,882,1436,673,1864,508
w1,L06-1,L06,Lake,1782,555,1734,586,1615,474,1585,585,1681,762,1428,525,1310,502,1318,558,1278,637,1188,634,1220,749,1263,834,1308,882,890,817,944,906,882,868,975,690,1715,436,2043,277
w2,L06-1,L06,Lake,1403,870,1354,888,1286,773,1239,858,1278,1013,1129,773,1044,732,1040,776,995,829,923,810,918,905,938,980,963,1028,651,886,675,971,634,930,746,807,1372,767,1660,708
w1,L07-1,L07,Lake,1263,1131,1222,1122,1203,1009,1145,1059,1119,1202,1075,966,1018,897,996,929,940,961,892,917,853,996,852,1061,854,1110,642,895,634,966,620,927,750,862,1280,1038,1533,1082
w2,L07-1,L07,Lake,1896,1365,1830,1363,1777,1183,1686,1279,1677,1511,1552,1142,1440,1048,1408,1099,1335,1168,1242,1108,1204,1248,1219,1356,1222,1433,842,1132,840,1254,804,1190,1004,1052,1902,1210,2325,1217
w1,L08-1,L08,Lake,897,1406,847,1401,840,1267,761,1318,728,1483,694,1206,630,1124,606,1170,540,1198,484,1144,447,1232,438,1311,430,1362,208,1107,193,1184,178,1136,330,1075,915,1298,1205,1365
w2,L08-1,L08,Lake,851,1196,810,1189,795,1062,721,1107,687,1264,655,1004,601,920,574,958,511,987,459,935,417,1020,407,1098,401,1143,188,895,169,971,159,926,308,873,868,1092,1148,1161
w1,L09-1,L09,Lake,1280,1448,1237,1436,1221,1297,1148,1355,1106,1513,1080,1235,1028,1154,996,1189,927,1224,875,1169,829,1257,818,1331,810,1383,594,1115,576,1202,559,1151,718,1096,1297,1340,1587,1410
w2,L09-1,L09,Lake,1334,1074,1281,1087,1172,927,1110,1036,1161,1261,958,934,840,869,826,929,758,1006,667,978,668,1113,692,1209,718,1280,286,1082,316,1193,264,1152,424,977,1294,927,1693,843
w1,L10-1,L10,Lake,1706,911,1647,928,1528,764,1454,883,1522,1131,1288,775,1147,711,1143,779,1072,867,973,830,966,977,1007,1093,1030,1171,544,965,577,1090,522,1041,696,843,1665,751,2098,646
w2,L10-1,L10,Lake,1358,626,1318,644,1219,546,1189,637,1260,790,1070,582,961,552,971,600,930,666,860,654,871,750,917,821,940,872,596,786,633,867,590,840,683,691,1309,526,1587,409
w1,L11-1,L11,Lake,1721,1239,1638,1258,1535,1060,1453,1194,1508,1472,1270,1058,1126,984,1129,1044,1038,1146,924,1107,920,1265,949,1382,978,1462,479,1218,499,1353,450,1287,646,1106,1678,1064,2159,984
w2,L11-1,L11,Lake,1092,1195,1038,1189,1014,1060,941,1120,926,1284,864,1014,795,941,780,980,716,1014,657,969,625,1064,626,1139,623,1192,387,952,371,1037,355,991,501,923,1092,1086,1378,1126
w1,L12-1,L12,Lake,1318,1003,1271,1004,1220,895,1162,960,1182,1115,1072,881,994,824,982,861,935,915,862,887,850,971,869,1047,881,1101,607,935,612,1012,588,972,699,875,1300,898,1580,875
w2,L12-1,L12,Lake,1795,1166,1727,1168,1649,985,1551,1093,1576,1338,1413,958,1290,870,1269,930,1195,1014,1086,962,1058,1099,1088,1216,1104,1299,670,1025,680,1148,642,1085,822,934,1774,995,2216,971
w1,L13-1,L13,Lake,1580,800,1513,831,1392,687,1342,817,1447,1027,1177,741,1040,703,1052,773,1001,862,894,846,925,979,980,1074,1017,1139,557,1033,595,1142,543,1107,664,907,1505,661,1887,493
w2,L13-1,L13,Lake,2115,1075,2053,1099,1949,942,1884,1057,1953,1283,1736,959,1598,897,1595,969,1540,1051,1431,1016,1445,1159,1480,1252,1513,1324,1065,1153,1090,1263,1045,1215,1192,1042,2074,928,2473,820
w1,L14-1,L14,Lake,1868,1659,1787,1644,1766,1437,1645,1521,1596,1789,1534,1339,1428,1220,1391,1277,1282,1340,1200,1250,1128,1402,1117,1528,1107,1607,733,1204,716,1330,690,1253,932,1146,1893,1481,2356,1575
w2,L14-1,L14,Lake,1293,985,1235,999,1152,861,1095,953,1133,1161,963,849,844,794,844,848,780,916,696,883,690,1014,712,1102,728,1163,346,975,372,1075,332,1030,470,883,1260,854,1624,784
w1,L15-1,L15,Lake,2198,646,2125,676,1992,528,1936,667,2049,900,1750,570,1600,532,1613,605,1554,700,1426,690,1450,837,1517,949,1552,1020,1046,894,1093,1012,1031,961,1169,748,2124,495,2555,313
w2,L15-1,L15,Lake,1094,810,1046,821,976,730,940,805,995,946,835,744,748,716,751,758,718,817,645,800,651,881,684,956,701,997,408,901,434,976,398,943,490,821,1052,715,1309,629
w1,L16-1,L16,Lake,2012,1408,1943,1414,1854,1218,1762,1340,1782,1606,1601,1186,1458,1073,1437,1152,1347,1242,1237,1178,1201,1337,1223,1472,1243,1554,770,1237,769,1383,725,1314,941,1141,1988,1226,2485,1210
w2,L16-1,L16,Lake,905,1328,864,1325,849,1212,782,1261,760,1403,721,1163,661,1093,642,1129,588,1162,538,1117,503,1188,498,1266,497,1307,296,1093,280,1161,266,1128,396,1067,912,1234,1167,1285
