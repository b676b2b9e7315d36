wing,colony,district,zone,x1,y1,x2,y2,x3,y3,x4,y4,x5,y5,x6,y6,x7,y7,x8,y8,x9,y9,x10,y10,x11,y11,x12,y12,x13,y13,x14,y14,x15,y15,x16,y16,x17,y17,x18,y18,x19,y19
w1,Kabale-1,Kabale,Hills,1520,1001,1468,1006,1422,898,1372,965,1392,1119,1277,882,1199,833,1188,873,1140,919,1077,887,1064,975,1077,1045,1089,1097,823,927,829,1006,802,966,920,871,1503,907,1776,889
w1,Kabale-2,Kabale,Hills,1337,703,1304,729,1225,648,1206,723,1277,838,1099,685,1016,668,1024,710,995,760,932,753,953,836,989,888,1014,924,732,880,767,945,731,919,794,801,1291,622,1509,511
w1,Kisoro-1,Kisoro,Hills,1822,1280,1773,1285,1719,1150,1653,1225,1671,1409,1553,1119,1466,1044,1454,1090,1387,1141,1310,1104,1281,1202,1296,1291,1310,1350,1000,1124,999,1216,969,1176,1123,1070,1823,1160,2148,1162
w1,Kisoro-2,Kisoro,Hills,1508,1561,1434,1552,1402,1349,1278,1445,1263,1694,1151,1258,1053,1135,1020,1209,924,1262,821,1186,770,1327,758,1463,765,1537,373,1157,352,1290,321,1218,567,1098,1535,1390,1990,1461
w1,Rubanda-1,Rubanda,Hills,982,1305,935,1296,933,1176,861,1219,832,1366,802,1107,749,1038,725,1072,666,1094,613,1049,573,1124,564,1198,550,1247,363,997,342,1067,330,1025,467,977,1004,1205,1261,1286
w1,Rubanda-2,Rubanda,Hills,2305,1200,2237,1224,2138,1026,2052,1142,2101,1420,1886,1004,1731,930,1724,988,1643,1078,1528,1025,1511,1179,1539,1310,1562,1394,1070,1113,1093,1252,1046,1189,1240,1000,2272,1031,2761,970
w1,Rukiga-1,Rukiga,Hills,2085,894,2031,916,1910,778,1861,898,1958,1098,1710,819,1581,776,1585,831,1531,922,1434,897,1453,1020,1498,1124,1525,1183,1091,1053,1128,1149,1074,1114,1206,931,2025,759,2401,624
w1,Rukiga-2,Rukiga,Hills,1725,1485,1648,1487,1592,1285,1485,1389,1492,1657,1356,1229,1233,1110,1206,1178,1106,1257,1012,1182,970,1327,983,1455,987,1539,571,1183,563,1325,524,1245,741,1120,1730,1320,2201,1343
w1,Kalangala-1,Kalangala,Lake,1987,981,1905,995,1799,815,1727,942,1782,1200,1549,825,1408,749,1395,817,1325,918,1210,879,1206,1025,1244,1144,1277,1225,772,1003,801,1133,749,1070,932,883,1942,810,2405,707
w1,Kalangala-2,Kalangala,Lake,1575,1149,1520,1153,1454,1013,1396,1102,1409,1289,1280,990,1183,928,1164,980,1105,1034,1030,1002,1012,1102,1024,1198,1037,1251,707,1041,715,1138,678,1092,834,969,1557,1021,1899,1002
w1,Masaka-1,Masaka,Lake,1713,1057,1659,1066,1591,931,1529,1012,1546,1205,1410,906,1318,842,1300,893,1239,948,1160,900,1139,1021,1154,1114,1172,1170,835,964,842,1051,800,1009,961,883,1691,935,2033,899
w1,Masaka-2,Masaka,Lake,1608,1007,1546,1024,1452,884,1393,981,1468,1190,1249,900,1135,844,1130,903,1080,970,979,946,990,1080,1022,1170,1054,1232,647,1077,671,1178,626,1137,764,969,1565,866,1929,772
w1,Mukono-1,Mukono,Lake,875,1199,826,1192,807,1057,730,1113,701,1279,665,993,596,916,569,956,502,996,446,940,402,1026,396,1100,390,1162,163,900,146,983,125,929,286,870,890,1093,1188,1155
w1,Mukono-2,Mukono,Lake,1247,1032,1189,1040,1134,902,1067,984,1087,1168,956,873,864,810,847,860,789,919,715,879,688,979,707,1076,718,1141,394,924,398,1015,368,970,513,854,1235,909,1574,888
w1,Wakiso-1,Wakiso,Lake,1624,1732,1541,1716,1542,1505,1414,1575,1339,1828,1315,1393,1235,1255,1187,1317,1078,1357,990,1276,917,1404,896,1522,879,1610,558,1177,521,1300,505,1230,745,1145,1659,1567,2109,1707
w1,Wakiso-2,Wakiso,Lake,1731,974,1678,992,1598,875,1550,959,1595,1143,1421,879,1324,834,1318,884,1269,953,1191,924,1186,1038,1219,1112,1242,1166,890,1027,920,1114,876,1074,990,939,1695,858,2008,781
w1,Gulu-1,Gulu,Plains,1271,1068,1225,1073,1193,951,1129,1015,1125,1170,1051,922,972,858,965,901,904,940,846,901,815,985,829,1064,831,1121,585,914,580,989,560,948,689,866,1269,971,1544,979
w1,Gulu-2,Gulu,Plains,1595,1302,1542,1300,1515,1162,1438,1228,1425,1401,1354,1121,1278,1041,1260,1085,1196,1134,1132,1084,1096,1181,1102,1266,1097,1333,836,1081,828,1165,799,1122,957,1036,1595,1186,1906,1216
w1,Kitgum-1,Kitgum,Plains,1963,714,1899,743,1766,594,1710,719,1804,973,1531,628,1379,586,1374,654,1319,752,1197,726,1224,880,1272,991,1326,1084,806,921,847,1045,787,990,937,785,1896,560,2330,396
w1,Kitgum-2,Kitgum,Plains,1332,1386,1268,1386,1208,1215,1123,1310,1129,1543,990,1177,877,1080,855,1141,778,1207,684,1146,646,1283,668,1403,674,1478,283,1175,289,1293,252,1228,445,1102,1331,1237,1745,1246
w1,Lira-1,Lira,Plains,1922,1462,1859,1460,1816,1297,1722,1373,1713,1592,1614,1239,1518,1141,1502,1197,1413,1255,1331,1192,1290,1316,1294,1420,1293,1507,959,1196,952,1306,920,1246,1111,1134,1921,1324,2320,1344
w1,Lira-2,Lira,Plains,1486,1522,1430,1510,1401,1348,1304,1415,1270,1630,1216,1270,1132,1171,1096,1226,1014,1277,947,1207,888,1320,888,1412,876,1502,584,1169,559,1280,540,1216,738,1129,1501,1384,1877,1451
w1,Soroti-1,Soroti,Plains,1432,1449,1381,1439,1361,1300,1278,1354,1241,1534,1205,1227,1134,1145,1110,1184,1032,1224,972,1168,927,1258,927,1341,910,1421,666,1123,646,1210,628,1160,793,1091,1448,1333,1765,1404
w1,Soroti-2,Soroti,Plains,1856,732,1805,755,1693,626,1645,726,1721,932,1494,655,1372,606,1372,672,1320,747,1227,736,1236,853,1283,947,1322,1023,902,879,934,980,886,939,1013,763,1798,598,2158,469
w1,Hoima-1,Hoima,Forest,1339,1088,1274,1094,1206,928,1139,1020,1153,1252,999,906,895,829,880,889,803,955,717,906,693,1034,713,1137,726,1206,339,963,353,1071,314,1020,489,883,1321,942,1715,913
w1,Hoima-2,Hoima,Forest,1414,982,1349,1003,1248,835,1184,953,1231,1177,1032,842,900,777,894,842,831,919,729,881,729,1014,760,1126,785,1198,339,998,369,1111,320,1052,482,896,1372,830,1786,750
w1,Kibaale-1,Kibaale,Forest,1477,1062,1419,1068,1367,922,1299,1003,1311,1197,1185,900,1087,830,1074,881,1009,939,929,887,912,1002,922,1086,933,1156,613,934,616,1025,582,978,733,861,1457,938,1807,924
w1,Kibaale-2,Kibaale,Forest,1390,905,1323,928,1230,769,1156,876,1208,1100,1006,772,880,701,871,764,801,846,698,805,692,942,727,1048,759,1124,316,912,333,1027,292,984,452,807,1352,767,1761,685
w1,Masindi-1,Masindi,Forest,2205,1055,2124,1075,2012,891,1941,1030,2001,1286,1760,905,1604,837,1601,918,1529,1003,1410,980,1411,1123,1455,1243,1495,1334,977,1124,1007,1251,954,1198,1130,996,2146,881,2615,776
w1,Masindi-2,Masindi,Forest,1781,533,1721,562,1564,422,1520,573,1643,803,1312,488,1148,455,1164,547,1124,651,986,645,1026,792,1101,894,1150,968,595,880,663,1001,595,964,723,725,1693,374,2128,156
