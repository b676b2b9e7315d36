wing,colony,district,x1,y1,x2,y2,x3,y3,x4,y4,x5,y5,x6,y6,x7,y7,x8,y8,x9,y9,x10,y10,x11,y11,x12,y12,x13,y13,x14,y14,x15,y15,x16,y16,x17,y17,x18,y18,x19,y19
1,Kabale-1,Kabale,1687,919,1595,930,1507,787,1454,899,1535,1112,1311,802,1179,759,1181,824,1133,909,1036,875,1052,991,1083,1104,1109,1170,695,1017,721,1110,692,1067,817,911,1629,772,1991,658
2,Kabale-1,Kabale,1642,999,1551,995,1492,829,1413,932,1454,1157,1288,797,1167,719,1145,788,1086,872,985,806,977,938,987,1058,999,1131,604,880,613,984,588,934,753,795,1627,830,2031,805
3,Kabale-1,Kabale,1416,590,1331,616,1226,473,1183,594,1278,796,1026,500,897,465,902,528,856,622,760,589,781,710,816,813,854,882,427,757,457,850,414,802,537,648,1352,443,1719,312
4,Kabale-1,Kabale,1293,1074,1216,1068,1160,928,1090,1017,1122,1204,987,899,890,830,876,881,813,953,741,894,728,1006,732,1109,745,1176,414,955,420,1043,396,998,535,892,1274,934,1616,914
1,Kabale-2,Kabale,1607,877,1511,889,1433,716,1366,845,1426,1060,1209,720,1100,660,1091,719,1026,798,924,751,928,887,951,1008,967,1076,556,861,570,971,538,916,690,767,1568,712,1961,649
2,Kabale-2,Kabale,1495,848,1421,878,1335,748,1299,853,1381,1024,1159,788,1060,752,1065,801,1020,873,938,850,960,958,992,1054,1025,1096,662,999,688,1076,655,1040,756,902,1437,726,1746,617
3,Kabale-2,Kabale,1238,1240,1160,1230,1135,1081,1063,1156,1064,1342,965,1043,889,968,805,1064,871,1015,733,1011,717,1105,707,1205,712,1262,430,1022,423,1102,406,1058,558,975,1236,1103,1559,1132
4,Kabale-2,Kabale,1315,740,1235,756,1167,613,1118,717,1171,897,980,622,885,568,878,620,826,687,741,646,750,763,765,863,788,919,441,748,452,842,422,795,543,669,1283,609,1614,544
1,Kabale-3,Kabale,1481,950,1384,964,1312,783,1247,903,1297,1137,1101,782,976,711,963,769,896,848,796,811,800,944,823,1062,838,1119,421,909,430,1005,403,943,554,806,1446,796,1861,734
2,Kabale-3,Kabale,1372,1433,1285,1419,1276,1249,1188,1328,1164,1538,1096,1189,1015,1088,983,1140,903,1188,836,1124,796,1233,788,1340,782,1404,485,1102,474,1181,460,1132,629,1050,1384,1291,1751,1356
3,Kabale-3,Kabale,1295,1259,1208,1256,1194,1094,1114,1174,1106,1370,1027,1048,941,962,919,1010,841,1062,773,1000,746,1113,743,1211,737,1270,441,1007,437,1089,425,1034,573,950,1296,1128,1644,1165
4,Kabale-3,Kabale,1420,717,1346,739,1276,613,1242,709,1300,869,1119,635,1020,594,1020,641,974,702,897,687,910,777,945,866,956,913,620,799,646,864,614,825,718,703,1377,603,1677,516
1,Kabale-4,Kabale,1580,1039,1497,1052,1411,900,1345,1013,1408,1227,1208,898,1082,834,1081,903,1013,979,921,941,927,1055,954,1179,971,1252,562,1061,583,1155,540,1102,686,953,1541,881,1921,800
2,Kabale-4,Kabale,1390,977,1310,998,1223,849,1170,968,1244,1169,1023,863,899,801,900,864,841,955,754,919,763,1027,796,1144,816,1212,406,1055,438,1140,393,1094,525,947,1350,828,1716,734
3,Kabale-4,Kabale,1482,705,1404,741,1290,581,1245,720,1341,924,1080,622,941,565,946,639,888,728,795,703,815,824,855,945,892,1016,444,883,476,976,428,935,563,758,1420,551,1804,417
4,Kabale-4,Kabale,1265,1125,1191,1120,1163,976,1079,1054,1097,1232,996,926,908,852,889,907,811,949,753,900,731,1000,733,1103,726,1169,442,927,437,1009,414,957,564,871,1262,989,1592,1005
1,Kabale-5,Kabale,1616,691,1539,718,1437,580,1402,696,1496,884,1245,622,1119,580,1128,630,1080,735,979,704,1010,819,1043,920,1093,982,672,866,705,958,664,927,775,751,1557,549,1906,408
2,Kabale-5,Kabale,1273,1248,1198,1242,1167,1082,1089,1169,1089,1370,990,1039,905,952,879,1001,805,1063,732,993,711,1106,704,1211,711,1279,398,1008,395,1102,368,1054,529,957,1279,1107,1631,1126
3,Kabale-5,Kabale,1381,1165,1298,1170,1243,1009,1174,1116,1204,1316,1058,994,948,920,934,979,866,1057,780,994,779,1113,778,1224,804,1291,432,1064,451,1158,416,1113,567,984,1361,1018,1733,988
4,Kabale-5,Kabale,1735,1349,1635,1346,1587,1144,1492,1269,1516,1510,1361,1118,1234,1007,1216,1076,1132,1167,1028,1091,1017,1232,1011,1360,1030,1444,615,1142,618,1249,593,1198,777,1051,1729,1163,2174,1165
1,Kabale-6,Kabale,1182,870,1123,887,1056,782,1020,865,1080,1009,911,800,820,763,818,810,780,877,711,853,725,934,751,1022,773,1065,470,967,491,1034,464,1001,553,885,1147,767,1406,677
2,Kabale-6,Kabale,1405,1281,1322,1267,1302,1105,1210,1184,1207,1390,1109,1056,1026,961,997,1015,922,1075,848,1009,818,1107,811,1229,812,1291,492,1010,490,1101,473,1041,636,959,1410,1136,1779,1173
3,Kabale-6,Kabale,988,888,923,883,896,766,836,826,844,983,751,735,678,667,662,711,607,755,546,717,528,797,532,886,537,935,278,739,280,809,263,764,387,690,984,771,1265,783
4,Kabale-6,Kabale,1501,1042,1414,1058,1352,913,1289,1011,1347,1204,1160,910,1047,851,1044,906,987,990,898,945,906,1051,926,1168,947,1225,575,1052,593,1138,562,1090,700,967,1466,897,1814,833
1,Kabale-7,Kabale,1325,864,1253,883,1181,753,1134,844,1192,1025,1012,766,907,707,902,763,854,829,771,802,789,906,804,998,825,1054,483,914,506,993,468,950,579,823,1287,741,1611,667
2,Kabale-7,Kabale,1613,591,1536,618,1441,484,1397,595,1487,796,1234,512,1111,472,1122,539,1068,625,975,601,1004,716,1035,822,1065,879,649,764,692,852,641,816,758,643,1565,457,1920,321
3,Kabale-7,Kabale,1145,1072,1077,1085,1033,955,974,1032,1007,1208,868,937,776,873,770,931,710,981,634,947,645,1043,643,1133,661,1191,355,1013,363,1087,338,1049,455,937,1133,956,1443,926
4,Kabale-7,Kabale,1518,981,1443,987,1380,849,1328,935,1371,1134,1195,839,1099,769,1093,828,1031,897,949,856,945,969,961,1058,975,1123,630,940,646,1023,614,978,741,856,1496,847,1839,796
1,Kabale-8,Kabale,1309,1376,1230,1356,1194,1201,1112,1280,1109,1504,1013,1140,909,1049,886,1098,814,1154,730,1089,696,1220,694,1324,694,1398,367,1108,357,1203,341,1146,516,1036,1326,1216,1704,1255
2,Kabale-8,Kabale,1284,632,1226,642,1141,544,1112,621,1180,779,1001,554,899,524,902,567,865,634,787,608,803,707,830,786,856,837,537,735,558,798,530,767,621,638,1244,514,1518,422
3,Kabale-8,Kabale,1720,986,1619,978,1540,811,1464,925,1521,1174,1319,793,1184,719,1163,789,1095,870,986,816,990,963,1012,1093,1040,1170,595,933,605,1039,577,981,743,814,1683,805,2114,749
4,Kabale-8,Kabale,1186,985,1122,969,1093,855,1037,919,1045,1078,963,823,887,757,868,802,814,840,756,792,736,884,735,967,739,1016,495,818,493,889,475,844,602,763,1186,869,1463,890
1,Kabale-9,Kabale,1251,908,1187,908,1158,784,1093,854,1096,1014,1013,748,936,685,918,726,862,775,807,729,787,816,780,902,791,949,536,745,532,824,518,782,638,702,1251,795,1533,806
2,Kabale-9,Kabale,1332,658,1269,681,1198,570,1157,656,1215,815,1044,580,950,541,944,586,905,654,836,631,851,718,865,804,895,851,577,732,598,803,569,770,661,654,1295,551,1575,471
3,Kabale-9,Kabale,1343,1043,1276,1046,1233,921,1171,1001,1195,1173,1074,898,982,837,979,882,919,938,855,900,850,995,845,1085,863,1133,572,945,572,1021,554,982,678,889,1336,923,1626,902
4,Kabale-9,Kabale,1401,756,1344,775,1268,654,1224,746,1276,918,1108,662,1005,624,1006,667,961,734,881,709,894,806,910,895,937,943,610,816,627,890,602,854,704,730,1370,636,1668,563
1,Kalangala-1,Kalangala,1143,1020,1077,1027,1030,876,960,963,978,1151,860,854,766,783,757,837,699,890,618,843,608,947,614,1041,620,1089,324,885,318,964,304,924,431,825,1135,898,1456,888
2,Kalangala-1,Kalangala,1642,1058,1563,1068,1484,894,1410,1006,1448,1241,1264,888,1137,814,1129,878,1054,961,959,903,955,1039,974,1160,997,1228,578,1007,589,1108,557,1060,717,920,1617,897,2016,837
3,Kalangala-1,Kalangala,1425,560,1372,579,1280,473,1250,573,1334,724,1131,508,1025,482,1030,530,1000,601,915,578,938,676,976,753,1002,793,673,718,700,788,670,758,752,629,1377,451,1650,336
4,Kalangala-1,Kalangala,1634,944,1558,955,1471,769,1397,901,1437,1136,1244,757,1105,684,1105,751,1029,838,915,776,918,914,932,1042,957,1104,525,875,539,980,503,929,667,783,1607,778,2035,717
5,Kalangala-1,Kalangala,1471,1042,1399,1047,1347,879,1269,981,1287,1188,1157,846,1050,772,1040,831,962,902,875,833,867,949,868,1066,879,1124,537,887,533,982,519,930,669,816,1465,901,1825,888
6,Kalangala-1,Kalangala,1537,982,1463,1004,1367,828,1306,957,1369,1177,1156,846,1039,790,1032,856,972,940,865,893,877,1019,908,1137,933,1188,520,1025,539,1119,507,1076,635,925,1497,835,1870,743
7,Kalangala-1,Kalangala,1507,711,1438,733,1352,600,1310,710,1382,887,1177,627,1066,586,1069,642,1023,722,928,682,949,796,985,890,1011,939,650,824,674,907,643,870,746,734,1457,587,1768,482
8,Kalangala-1,Kalangala,1210,931,1155,929,1132,792,1066,863,1060,1026,984,758,911,690,896,735,837,781,775,723,759,812,750,899,757,941,516,730,504,805,492,765,615,693,1221,820,1494,842
1,Kalangala-2,Kalangala,1508,842,1430,871,1334,724,1280,837,1365,1038,1152,747,1025,697,1026,755,969,839,883,816,894,925,920,1035,951,1080,550,952,571,1048,536,1002,656,846,1457,716,1811,594
2,Kalangala-2,Kalangala,1210,1066,1147,1071,1108,940,1044,1011,1059,1181,966,915,882,852,870,895,812,940,743,901,728,986,732,1077,737,1122,465,928,469,1006,447,965,570,874,1206,960,1500,957
3,Kalangala-2,Kalangala,1694,964,1617,970,1530,805,1447,917,1507,1147,1317,797,1194,717,1185,786,1114,859,1011,817,1006,941,1032,1068,1046,1121,622,913,641,1024,607,970,766,815,1667,796,2069,736
4,Kalangala-2,Kalangala,1264,703,1202,714,1133,604,1087,691,1144,843,988,616,893,576,891,619,849,683,775,661,786,748,808,832,824,864,514,753,532,828,506,793,604,675,1230,591,1509,516
5,Kalangala-2,Kalangala,1583,904,1514,928,1413,785,1366,903,1450,1098,1221,816,1101,771,1104,832,1051,916,949,886,973,1001,1005,1105,1037,1160,632,1034,662,1132,628,1089,737,931,1535,767,1886,640
6,Kalangala-2,Kalangala,1168,730,1102,744,1035,625,986,721,1047,879,883,645,784,596,784,649,735,709,661,685,672,776,691,862,713,902,396,782,415,864,387,828,482,702,1130,620,1418,539
7,Kalangala-2,Kalangala,1254,916,1193,912,1166,786,1099,855,1101,1007,1027,753,956,687,940,731,887,767,824,727,805,810,801,892,803,932,562,735,555,814,543,769,663,693,1252,809,1523,823
8,Kalangala-2,Kalangala,1180,629,1120,649,1024,540,992,638,1074,796,872,577,768,545,775,596,740,661,657,648,677,744,710,827,738,866,396,787,426,866,391,828,480,693,1124,519,1411,396
1,Kalangala-3,Kalangala,1491,1076,1419,1067,1368,903,1283,997,1285,1206,1183,855,1083,764,1064,824,985,888,904,822,886,941,870,1042,882,1107,548,842,546,931,521,882,691,779,1488,928,1860,955
2,Kalangala-3,Kalangala,1309,1022,1251,1020,1212,869,1133,949,1124,1132,1047,814,968,734,946,786,877,835,801,777,778,884,760,979,777,1034,485,778,475,859,458,811,616,732,1316,894,1646,930
3,Kalangala-3,Kalangala,1418,1216,1351,1207,1307,1029,1206,1120,1199,1340,1115,964,1014,866,990,926,907,988,821,917,789,1038,773,1147,785,1215,445,909,436,1003,421,946,606,857,1427,1064,1817,1108
4,Kalangala-3,Kalangala,1394,1092,1335,1095,1280,938,1194,1024,1204,1217,1103,901,1010,820,994,882,925,938,848,879,831,990,823,1087,834,1146,515,908,519,992,496,949,646,849,1379,958,1740,962
5,Kalangala-3,Kalangala,1261,1107,1210,1113,1162,988,1099,1064,1116,1225,1016,962,931,906,922,952,867,1005,796,965,795,1055,788,1132,805,1176,530,999,529,1069,511,1029,638,941,1247,994,1542,988
6,Kalangala-3,Kalangala,1387,1073,1322,1081,1273,924,1186,1015,1201,1214,1094,889,995,808,975,863,912,930,828,870,818,986,807,1078,819,1143,496,906,500,991,481,942,634,841,1370,942,1724,940
7,Kalangala-3,Kalangala,1446,1002,1383,1016,1307,879,1248,979,1290,1160,1133,875,1020,816,1020,871,965,939,880,904,886,1013,894,1106,920,1155,567,990,581,1068,545,1027,683,907,1412,874,1746,817
8,Kalangala-3,Kalangala,1638,1030,1571,1050,1474,895,1409,1012,1469,1223,1275,892,1149,832,1151,904,1087,985,985,940,1002,1062,1010,1178,1046,1234,632,1055,652,1149,620,1107,765,958,1589,887,1976,804
1,Masaka-1,Masaka,1377,814,1305,850,1197,711,1152,831,1251,1019,1004,745,870,721,884,771,836,863,747,838,768,961,813,1061,838,1102,418,1012,462,1102,415,1056,528,897,1310,678,1661,530
2,Masaka-1,Masaka,1430,747,1357,773,1244,639,1208,755,1295,950,1049,672,923,634,932,687,884,779,790,755,809,876,846,983,872,1021,456,917,496,1006,458,965,561,795,1368,607,1729,475
3,Masaka-1,Masaka,1305,912,1248,914,1202,789,1146,868,1168,1026,1055,771,975,717,973,759,920,815,855,767,842,859,847,940,856,980,582,813,592,882,573,845,695,750,1293,803,1576,783
4,Masaka-1,Masaka,1559,703,1493,734,1394,594,1352,712,1433,894,1202,621,1081,591,1087,640,1044,726,953,702,973,817,1007,915,1032,958,635,851,672,941,638,899,746,744,1503,569,1843,444
1,Masaka-2,Masaka,1422,1027,1351,1022,1284,855,1211,966,1234,1182,1083,830,979,756,960,812,894,875,810,828,794,942,797,1060,811,1116,440,872,449,966,427,926,580,805,1409,875,1791,862
2,Masaka-2,Masaka,1743,803,1662,828,1537,677,1494,806,1600,1032,1313,718,1178,667,1177,740,1132,820,1018,811,1046,933,1086,1057,1125,1106,656,982,695,1080,652,1042,775,862,1678,651,2069,500
3,Masaka-2,Masaka,1537,813,1460,842,1341,692,1300,816,1401,1028,1130,731,997,679,1003,745,948,833,842,818,867,941,907,1058,941,1109,480,990,524,1085,489,1045,604,872,1471,661,1851,509
4,Masaka-2,Masaka,1234,1236,1182,1225,1159,1097,1092,1158,1083,1323,1017,1051,955,976,930,1016,877,1052,820,1007,793,1087,778,1175,785,1217,546,993,540,1063,528,1022,659,958,1246,1122,1525,1163
1,Masaka-3,Masaka,1743,770,1658,791,1553,627,1487,749,1569,971,1341,646,1208,580,1211,657,1150,742,1040,704,1052,840,1096,951,1117,1010,667,858,704,946,670,901,801,742,1689,603,2085,505
2,Masaka-3,Masaka,1067,1089,996,1075,982,919,897,985,876,1175,818,859,745,772,717,825,643,866,577,803,547,906,534,999,532,1050,262,780,256,863,247,821,390,750,1090,956,1404,1009
3,Masaka-3,Masaka,1174,799,1115,824,1033,706,992,797,1130,916,879,730,780,691,778,736,741,810,658,787,678,881,706,964,731,1004,400,908,429,975,401,948,490,820,1129,684,1410,586
4,Masaka-3,Masaka,1224,1047,1158,1039,1131,898,1054,962,1051,1148,971,847,899,769,876,821,814,868,749,807,727,906,721,998,720,1048,445,816,444,890,428,850,574,773,1231,924,1540,954
1,Masaka-4,Masaka,1378,865,1318,883,1227,748,1181,843,1251,1030,1060,762,951,721,959,769,898,842,821,812,834,916,857,1008,876,1057,522,923,547,1006,519,970,622,828,1338,738,1660,649
2,Masaka-4,Masaka,1599,1312,1517,1294,1492,1088,1381,1182,1370,1436,1283,1013,1178,909,1164,963,1049,1016,966,950,934,1076,914,1200,911,1263,563,921,552,1034,529,965,732,862,1615,1136,2054,1197
3,Masaka-4,Masaka,1501,851,1425,866,1338,699,1272,806,1330,1029,1137,699,1006,633,1004,688,934,771,846,728,844,855,872,958,885,1015,481,830,506,926,464,873,607,730,1464,691,1853,625
4,Masaka-4,Masaka,1292,1028,1232,1027,1194,891,1122,965,1137,1141,1040,860,959,795,945,838,880,882,817,838,807,937,799,1021,809,1063,530,862,536,940,512,898,643,807,1289,906,1594,909
1,Masaka-5,Masaka,1208,1306,1144,1286,1102,1128,1008,1221,1014,1423,915,1079,816,996,795,1052,727,1104,647,1041,621,1157,616,1266,623,1319,303,1065,300,1145,282,1100,445,1004,1213,1156,1575,1182
2,Masaka-5,Masaka,1129,1111,1076,1100,1055,963,975,1036,968,1198,907,915,834,835,811,887,748,923,688,869,664,966,651,1045,650,1096,409,864,399,935,386,892,526,825,1145,996,1441,1037
3,Masaka-5,Masaka,1441,1254,1368,1249,1301,1063,1205,1192,1242,1424,1072,1046,954,960,936,1037,861,1106,765,1047,758,1193,761,1307,779,1368,367,1123,379,1226,352,1180,522,1036,1430,1087,1851,1057
4,Masaka-5,Masaka,1608,1264,1524,1255,1453,1068,1357,1190,1403,1434,1225,1045,1097,949,1082,1028,1002,1105,896,1034,897,1185,911,1306,915,1374,501,1113,509,1216,480,1160,659,1024,1587,1091,2021,1061
1,Masaka-6,Masaka,1224,1168,1168,1150,1156,1006,1068,1074,1048,1243,997,948,933,864,908,914,833,951,770,895,754,985,726,1074,727,1126,487,874,469,942,466,904,608,835,1239,1045,1546,1095
2,Masaka-6,Masaka,1331,1060,1268,1050,1242,894,1155,978,1144,1152,1068,841,1002,751,972,805,898,854,835,792,808,890,790,983,791,1044,523,776,514,857,499,808,654,735,1340,933,1674,977
3,Masaka-6,Masaka,1315,662,1263,679,1186,572,1155,665,1215,805,1035,597,946,558,947,608,910,676,832,656,856,740,884,816,905,857,598,772,623,834,594,804,684,680,1268,559,1539,464
4,Masaka-6,Masaka,1667,784,1588,798,1475,644,1427,782,1505,988,1263,682,1136,614,1139,692,1073,779,969,750,997,869,1028,983,1060,1045,621,896,656,987,613,949,745,777,1607,637,1994,512
1,Masaka-7,Masaka,1572,1196,1500,1182,1458,992,1350,1086,1351,1328,1236,922,1129,826,1111,893,1010,954,931,877,900,1006,883,1136,892,1202,516,891,512,987,493,939,679,816,1584,1018,2000,1059
2,Masaka-7,Masaka,1043,1012,992,993,967,871,897,927,886,1089,825,814,759,740,744,785,674,821,623,767,599,859,579,939,586,982,350,759,337,821,332,786,464,721,1055,894,1332,942
3,Masaka-7,Masaka,1443,1379,1369,1359,1327,1178,1230,1267,1222,1506,1118,1112,1018,1012,995,1078,901,1139,813,1062,792,1192,766,1314,782,1378,420,1074,410,1167,395,1110,584,1007,1457,1214,1864,1258
4,Masaka-7,Masaka,1516,976,1447,983,1335,827,1271,956,1358,1188,1099,845,972,788,980,866,913,952,801,914,827,1054,850,1173,888,1238,428,1075,456,1168,421,1128,552,957,1466,808,1872,693
1,Masaka-8,Masaka,1419,1353,1327,1333,1298,1131,1200,1231,1166,1475,1091,1058,987,946,976,1009,864,1063,782,986,747,1116,722,1242,720,1308,378,965,360,1069,344,1002,547,907,1440,1177,1860,1250
2,Masaka-8,Masaka,1293,935,1228,943,1163,809,1107,902,1143,1078,997,801,902,742,901,788,841,852,762,815,769,919,777,1006,792,1058,472,892,484,965,462,925,585,817,1264,811,1581,768
3,Masaka-8,Masaka,1434,874,1373,891,1295,763,1249,860,1304,1030,1129,771,1019,716,1029,768,979,842,897,805,910,907,931,1003,950,1047,617,912,632,985,606,947,718,827,1399,750,1707,680
4,Masaka-8,Masaka,1576,845,1500,876,1394,726,1342,853,1432,1058,1182,753,1051,701,1062,765,1004,862,898,825,929,949,966,1061,990,1114,558,989,596,1082,557,1028,674,870,1517,698,1898,574
1,Wakiso-1,Wakiso,1342,1400,1261,1384,1234,1198,1128,1287,1118,1512,1038,1131,938,1035,925,1086,828,1140,756,1075,710,1196,699,1306,706,1366,377,1060,358,1164,347,1097,521,1015,1356,1243,1743,1294
2,Wakiso-1,Wakiso,1516,1228,1449,1223,1410,1034,1316,1137,1311,1349,1218,985,1114,881,1096,948,1019,1001,938,935,898,1056,888,1167,901,1231,563,942,547,1046,547,986,706,887,1522,1076,1917,1113
3,Wakiso-1,Wakiso,1456,1022,1388,1029,1296,863,1234,978,1287,1192,1102,854,976,782,977,849,899,922,811,877,803,1017,826,1117,851,1176,449,980,458,1073,440,1018,578,883,1423,876,1820,812
4,Wakiso-1,Wakiso,1752,734,1681,761,1553,608,1510,742,1613,954,1341,641,1200,603,1205,670,1159,762,1050,735,1079,869,1123,982,1158,1040,696,929,729,1031,693,973,809,802,1686,583,2081,426
1,Wakiso-2,Wakiso,1476,1456,1402,1445,1361,1238,1248,1334,1224,1584,1159,1162,1049,1049,1018,1105,921,1170,835,1095,790,1219,772,1343,769,1416,418,1064,403,1170,385,1105,593,1003,1501,1283,1934,1369
2,Wakiso-2,Wakiso,1256,1013,1200,1020,1130,870,1066,975,1091,1158,959,854,862,784,842,845,781,911,707,862,697,963,706,1066,719,1120,385,926,395,1005,371,961,502,854,1249,880,1583,859
3,Wakiso-2,Wakiso,1510,946,1444,957,1369,796,1299,904,1339,1110,1174,787,1059,718,1045,784,980,858,899,811,896,925,913,1032,922,1084,559,899,566,983,539,929,678,803,1495,793,1858,756
4,Wakiso-2,Wakiso,1269,1192,1217,1189,1177,1058,1111,1135,1113,1296,1030,1025,953,957,941,1003,878,1055,822,1005,802,1095,801,1177,802,1223,549,1020,547,1088,530,1052,657,974,1271,1080,1557,1098
1,Wakiso-3,Wakiso,1257,1240,1201,1235,1175,1102,1104,1167,1105,1329,1030,1056,958,985,944,1029,881,1077,819,1019,800,1112,794,1191,793,1235,547,1021,536,1085,534,1048,660,977,1266,1126,1554,1160
2,Wakiso-3,Wakiso,1250,789,1302,802,1360,676,1415,761,1376,921,1521,669,1610,617,1610,664,1666,724,1732,687,1738,788,1718,866,1708,907,2006,759,1991,831,2014,795,1900,687,1269,677,984,636
3,Wakiso-3,Wakiso,1374,692,1319,723,1215,596,1175,705,1264,868,1042,625,926,591,930,646,896,732,799,706,828,821,871,905,896,949,515,857,548,935,516,896,610,748,1321,569,1629,447
4,Wakiso-3,Wakiso,1332,1427,1255,1426,1223,1234,1118,1316,1111,1546,1020,1160,915,1051,896,1116,798,1182,718,1099,679,1234,676,1344,674,1404,325,1091,318,1187,311,1135,493,1037,1348,1266,1746,1323
1,Wakiso-4,Wakiso,1438,831,1373,855,1268,713,1217,831,1309,1029,1070,747,953,703,956,764,907,847,803,814,834,933,873,1040,898,1088,494,971,522,1061,491,1014,596,862,1377,691,1724,568
2,Wakiso-4,Wakiso,1293,840,1236,848,1176,724,1126,807,1152,970,1020,710,935,653,924,702,872,756,797,715,800,817,812,903,817,948,528,776,533,855,512,812,629,710,1271,730,1566,692
3,Wakiso-4,Wakiso,1437,1034,1367,1037,1305,885,1229,987,1264,1180,1120,859,1010,782,999,842,926,903,839,849,832,972,843,1088,856,1137,503,918,504,1004,489,955,637,843,1417,895,1784,872
4,Wakiso-4,Wakiso,1635,1045,1551,1058,1470,872,1386,1004,1441,1248,1227,872,1095,796,1081,855,1008,940,903,893,901,1038,926,1164,946,1230,502,992,516,1109,482,1047,649,896,1595,879,2038,818
1,Wakiso-5,Wakiso,1453,807,1384,819,1303,685,1254,783,1317,968,1117,696,1018,644,1010,695,955,777,874,742,885,855,916,940,931,994,573,860,590,946,561,897,672,766,1409,672,1739,582
2,Wakiso-5,Wakiso,1623,957,1544,972,1464,804,1394,926,1455,1139,1246,802,1127,737,1119,796,1046,884,952,839,951,967,976,1078,1001,1138,586,940,601,1046,574,986,719,844,1594,802,1984,732
3,Wakiso-5,Wakiso,1678,887,1608,898,1511,743,1458,866,1516,1079,1296,750,1180,688,1171,751,1106,845,1009,797,1027,930,1054,1034,1077,1098,655,920,674,1026,645,974,778,820,1640,726,2021,639
4,Wakiso-5,Wakiso,1109,1345,1051,1330,1036,1181,958,1254,939,1426,878,1122,812,1040,786,1084,711,1128,652,1067,621,1163,607,1253,608,1305,358,1046,345,1130,334,1079,476,1015,1136,1215,1440,1270
1,Wakiso-6,Wakiso,1226,1076,1173,1066,1137,935,1065,1011,1063,1177,980,890,900,825,884,864,823,913,765,865,741,963,732,1050,741,1098,467,876,464,951,455,912,583,828,1229,951,1536,980
2,Wakiso-6,Wakiso,1609,956,1539,958,1451,808,1387,919,1442,1129,1248,794,1127,738,1123,796,1054,882,964,837,969,958,988,1069,1011,1127,604,933,624,1031,595,980,730,848,1578,800,1956,734
3,Wakiso-6,Wakiso,1416,848,1352,866,1255,742,1208,853,1291,1031,1069,769,948,731,958,790,907,865,819,842,844,955,881,1054,903,1102,513,994,540,1071,509,1033,612,887,1360,714,1695,599
4,Wakiso-6,Wakiso,1123,1167,1062,1163,1019,1035,952,1110,969,1281,860,1001,776,942,767,983,705,1041,639,993,625,1093,628,1185,638,1226,348,1028,348,1105,333,1058,459,971,1115,1041,1418,1046
1,Wakiso-7,Wakiso,1481,785,1427,798,1334,674,1292,773,1371,951,1169,695,1061,651,1062,709,1014,777,930,756,947,856,975,953,998,992,643,875,667,953,631,918,740,778,1446,664,1761,566
2,Wakiso-7,Wakiso,1207,1169,1142,1168,1089,1028,1020,1113,1053,1307,922,1002,827,933,811,990,756,1048,674,1005,667,1106,675,1202,686,1247,370,1053,371,1123,350,1089,488,983,1199,1048,1520,1031
3,Wakiso-7,Wakiso,980,1077,931,1068,906,932,831,995,831,1170,765,887,688,816,673,859,607,899,551,847,528,933,516,1023,517,1069,272,838,262,909,250,868,386,798,999,967,1290,1005
4,Wakiso-7,Wakiso,1283,1009,1217,1010,1164,845,1086,936,1109,1142,981,807,876,736,861,791,789,851,706,802,692,912,696,1023,703,1069,361,839,364,923,337,875,499,769,1280,873,1644,864
1,Wakiso-8,Wakiso,1783,717,1711,741,1604,575,1541,705,1622,932,1385,592,1248,520,1236,598,1189,695,1077,656,1099,783,1123,904,1155,961,700,801,736,900,696,855,828,684,1747,555,2141,450
2,Wakiso-8,Wakiso,1320,623,1269,641,1179,535,1143,631,1224,782,1018,559,912,518,918,574,888,646,799,629,817,723,853,807,882,846,544,761,571,829,546,803,625,674,1277,510,1554,396
3,Wakiso-8,Wakiso,1331,1168,1264,1156,1229,981,1133,1070,1117,1288,1040,918,952,801,921,866,846,925,760,851,728,973,708,1079,720,1144,398,837,380,924,371,876,546,796,1352,1015,1724,1071
4,Wakiso-8,Wakiso,1309,903,1248,899,1209,770,1139,846,1155,1013,1049,740,969,669,949,720,895,771,823,723,813,819,814,906,826,951,543,758,542,832,527,798,652,704,1307,780,1597,779
