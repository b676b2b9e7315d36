wing,colony,district,zone,x1,y1,x2,y2,x3,y3,x4,y4,x5,y5,x6,y6,x7,y7,x8,y8,x9,y9,x10,y10,x11,y11,x12,y12,x13,y13,x14,y14,x15,y15,x16,y16,x17,y17,x18,y18,x19,y19
1,Kibaale-1,Kibaale,Forest,1404,921,1346,938,1244,815,1199,913,1278,1099,1072,829,959,788,965,839,913,920,827,892,851,999,875,1098,894,1141,527,1028,546,1106,517,1065,633,928,1363,799,1689,689
2,Kibaale-1,Kibaale,Forest,1390,1374,1319,1367,1269,1181,1172,1275,1171,1510,1065,1122,956,1029,935,1080,841,1154,768,1080,734,1205,728,1335,726,1385,365,1086,357,1189,343,1136,530,1032,1400,1211,1810,1255
1,Kibaale-2,Kibaale,Forest,1258,1077,1195,1088,1133,948,1067,1039,1103,1213,968,929,867,872,847,929,801,988,726,942,723,1045,733,1132,743,1186,425,1005,431,1084,410,1047,538,944,1235,952,1566,921
2,Kibaale-2,Kibaale,Forest,1411,1309,1328,1306,1284,1122,1189,1214,1191,1446,1085,1063,975,964,947,1027,872,1088,787,1013,758,1140,748,1254,745,1326,405,1020,377,1122,367,1064,551,969,1416,1154,1825,1191
1,Kibaale-3,Kibaale,Forest,1257,554,1199,574,1102,469,1069,561,1154,725,941,499,838,464,835,509,805,594,724,575,750,669,784,754,805,795,458,721,487,788,454,758,543,618,1200,443,1488,315
2,Kibaale-3,Kibaale,Forest,1473,801,1414,817,1321,709,1291,802,1364,967,1159,738,1056,702,1056,752,1022,829,935,809,962,905,992,990,1013,1030,668,940,697,1023,662,989,757,850,1425,684,1716,573
1,Masindi-1,Masindi,Forest,1637,1213,1544,1224,1471,1046,1393,1161,1416,1396,1242,1008,1122,932,1101,992,1017,1075,922,1020,906,1166,919,1290,936,1346,497,1094,516,1207,490,1152,657,1002,1615,1053,2058,1010
2,Masindi-1,Masindi,Forest,1674,1132,1587,1140,1501,979,1435,1095,1484,1322,1282,970,1169,896,1150,962,1079,1041,983,998,982,1135,1010,1249,1026,1306,596,1098,617,1208,584,1152,738,1007,1642,978,2052,903
1,Masindi-2,Masindi,Forest,1115,1056,1067,1046,1046,920,974,981,970,1135,904,870,839,802,825,845,762,888,704,836,678,917,672,1004,671,1037,438,830,428,896,423,860,551,784,1134,952,1406,982
2,Masindi-2,Masindi,Forest,1052,1005,998,1005,962,872,890,946,905,1108,803,838,730,778,720,817,661,877,588,824,571,923,579,1008,585,1045,314,861,316,933,302,894,429,797,1054,896,1347,888
1,Masindi-3,Masindi,Forest,1318,713,1271,724,1186,620,1151,708,1220,852,1035,643,946,610,959,658,914,720,844,704,861,789,888,874,913,912,597,828,625,882,596,855,681,742,1285,606,1546,499
2,Masindi-3,Masindi,Forest,1414,1193,1342,1178,1310,1011,1226,1090,1209,1293,1124,947,1040,858,1023,914,942,968,865,898,841,1016,813,1118,831,1175,518,887,513,977,498,928,655,843,1430,1048,1793,1088
1,Kabale-1,Kabale,Hills,1340,875,1279,894,1211,756,1157,858,1208,1041,1038,761,934,715,934,765,875,840,799,806,805,911,827,1004,850,1061,510,906,528,991,491,944,608,824,1308,747,1627,681
2,Kabale-1,Kabale,Hills,1623,1031,1532,1042,1465,864,1391,985,1423,1214,1246,853,1125,778,1114,834,1042,920,950,872,948,1000,957,1117,980,1190,576,956,584,1056,555,996,709,866,1591,870,1993,835
1,Kabale-2,Kabale,Hills,1298,1054,1213,1052,1162,898,1091,996,1112,1200,979,861,870,790,858,842,794,903,709,861,700,975,709,1081,716,1151,361,910,371,998,347,957,498,840,1284,908,1643,891
2,Kabale-2,Kabale,Hills,1290,935,1226,948,1160,840,1124,930,1173,1078,1016,848,915,811,917,856,877,915,801,895,816,981,841,1060,857,1115,548,996,570,1058,543,1028,638,915,1253,824,1525,745
1,Kabale-3,Kabale,Hills,1246,978,1174,979,1120,842,1055,937,1092,1129,936,831,832,773,819,831,767,897,689,851,685,960,701,1057,721,1120,371,933,388,1023,365,969,493,848,1219,851,1562,802
2,Kabale-3,Kabale,Hills,1465,899,1395,917,1320,785,1273,892,1342,1069,1139,805,1028,767,1030,821,986,892,903,868,911,973,945,1058,983,1121,607,1002,640,1080,607,1038,714,899,1418,771,1742,672
1,Kabale-4,Kabale,Hills,1724,822,1637,851,1524,676,1474,810,1565,1053,1305,709,1156,655,1156,714,1101,814,1003,787,1009,915,1047,1046,1081,1110,607,951,635,1055,595,993,737,826,1668,666,2087,525
2,Kabale-4,Kabale,Hills,1434,1260,1348,1260,1320,1089,1237,1175,1231,1388,1138,1038,1043,943,1018,996,942,1049,871,996,842,1097,831,1212,829,1273,517,989,508,1087,496,1024,659,940,1434,1111,1807,1154
1,Kabale-5,Kabale,Hills,1566,1000,1467,1003,1399,840,1336,958,1384,1182,1187,836,1063,769,1060,836,988,925,889,867,900,1001,914,1114,938,1190,530,984,540,1077,500,1031,655,891,1532,832,1935,766
2,Kabale-5,Kabale,Hills,1206,1092,1124,1082,1110,925,1009,1011,1012,1201,919,864,836,781,821,839,739,892,669,829,642,942,626,1036,632,1112,337,836,315,920,305,869,471,790,1214,949,1561,986
1,Kabale-6,Kabale,Hills,1261,786,1194,800,1120,677,1074,786,1140,945,954,699,853,658,852,710,806,777,726,738,742,842,768,938,787,988,445,869,465,939,443,900,543,785,1221,667,1531,584
2,Kabale-6,Kabale,Hills,1651,717,1556,755,1437,589,1389,739,1498,957,1209,644,1064,603,1069,664,1018,769,904,731,937,873,981,997,1022,1063,532,949,573,1044,522,989,663,810,1569,560,1982,400
1,Kisoro-1,Kisoro,Hills,1523,710,1442,744,1334,604,1294,723,1395,928,1134,641,997,602,1007,661,967,757,858,735,897,853,936,965,971,1016,533,910,578,1001,538,961,645,783,1459,571,1819,429
2,Kisoro-1,Kisoro,Hills,1305,764,1241,774,1171,655,1127,745,1179,916,1006,655,914,612,911,661,865,724,787,699,798,793,817,889,830,933,508,790,530,870,505,834,613,707,1274,646,1571,581
1,Kisoro-2,Kisoro,Hills,1403,807,1325,832,1224,689,1176,797,1261,993,1025,711,907,673,915,719,858,812,765,782,786,894,819,1000,843,1068,431,941,462,1027,416,977,545,829,1350,655,1711,545
2,Kisoro-2,Kisoro,Hills,1141,987,1075,977,1065,850,996,908,981,1062,928,796,856,729,845,761,778,802,727,753,702,839,690,918,684,971,455,739,444,806,438,765,569,705,1154,874,1436,920
1,Kisoro-3,Kisoro,Hills,1321,1087,1246,1092,1206,944,1130,1027,1151,1218,1036,909,936,840,926,893,866,949,785,897,785,1005,774,1101,788,1167,466,941,478,1027,452,976,597,877,1316,954,1652,954
2,Kisoro-3,Kisoro,Hills,1472,916,1371,937,1302,776,1234,893,1295,1110,1084,775,964,704,956,771,895,853,797,817,805,939,820,1055,843,1131,427,935,454,1025,407,971,561,829,1434,767,1827,694
1,Kisoro-4,Kisoro,Hills,1476,753,1392,785,1311,652,1267,754,1342,943,1116,669,1002,625,1012,680,961,759,862,735,883,842,913,942,941,1002,550,868,580,954,542,912,659,765,1429,619,1769,515
2,Kisoro-4,Kisoro,Hills,1582,894,1492,916,1412,759,1357,870,1421,1081,1206,757,1082,699,1081,765,1021,840,916,802,931,929,948,1045,976,1108,555,928,590,1017,550,962,692,821,1545,744,1937,658
1,Kisoro-5,Kisoro,Hills,1450,663,1379,687,1279,548,1233,650,1316,851,1086,571,966,522,979,578,924,667,827,640,847,747,875,859,911,922,504,786,537,872,496,836,618,683,1394,527,1754,408
2,Kisoro-5,Kisoro,Hills,1315,1161,1233,1166,1177,1006,1103,1089,1138,1309,979,976,868,898,866,958,790,1034,706,979,697,1096,702,1207,715,1282,350,1036,359,1127,326,1083,485,963,1292,1009,1689,987
1,Kisoro-6,Kisoro,Hills,1542,908,1465,911,1385,756,1319,861,1361,1076,1188,742,1081,673,1066,734,1000,806,898,759,906,896,914,999,925,1075,533,849,553,952,512,905,667,767,1517,755,1913,713
2,Kisoro-6,Kisoro,Hills,1368,1130,1288,1128,1222,970,1148,1073,1178,1288,1027,944,923,871,904,935,834,1001,741,942,727,1075,730,1181,751,1259,367,1015,377,1111,354,1063,508,939,1348,980,1751,960
1,Rubanda-1,Rubanda,Hills,1451,1278,1367,1261,1340,1092,1243,1181,1234,1389,1140,1031,1051,925,1029,984,945,1046,871,962,836,1088,821,1203,822,1271,499,962,487,1054,480,998,653,907,1464,1125,1849,1184
2,Rubanda-1,Rubanda,Hills,1699,1000,1616,1012,1530,854,1469,980,1534,1188,1321,872,1186,800,1193,866,1129,960,1033,904,1050,1041,1070,1148,1096,1218,675,1032,704,1131,675,1079,806,932,1656,841,2044,763
1,Rubanda-2,Rubanda,Hills,1330,743,1252,758,1159,614,1117,737,1188,928,979,639,858,590,860,652,808,728,710,692,734,818,756,911,785,978,390,831,422,925,390,867,506,730,1286,603,1633,497
2,Rubanda-2,Rubanda,Hills,1072,1025,1008,1027,960,905,904,993,940,1147,814,895,726,844,718,891,664,950,597,907,598,1004,604,1080,619,1136,331,969,337,1046,321,1001,426,904,1056,911,1340,877
1,Rubanda-3,Rubanda,Hills,1561,908,1470,914,1423,752,1347,859,1380,1068,1222,737,1123,659,1109,722,1044,783,956,735,955,853,956,959,974,1028,613,792,622,887,592,837,742,715,1541,762,1905,743
2,Rubanda-3,Rubanda,Hills,1199,989,1132,979,1118,854,1045,923,1045,1085,968,808,897,742,881,792,824,826,763,780,743,869,735,952,742,1009,489,782,485,854,469,817,601,741,1205,873,1491,901
1,Rubanda-4,Rubanda,Hills,1695,795,1602,805,1521,645,1464,770,1526,986,1306,662,1180,591,1174,662,1112,735,1010,702,1031,834,1053,946,1067,1011,635,824,681,929,634,878,781,732,1651,643,2048,547
2,Rubanda-4,Rubanda,Hills,1177,957,1113,952,1079,833,1022,901,1035,1058,940,804,864,743,844,786,794,827,736,783,726,877,723,954,718,1001,464,807,477,884,456,837,572,764,1171,853,1451,850
1,Rubanda-5,Rubanda,Hills,1499,797,1400,819,1297,670,1252,803,1351,1014,1085,705,950,656,948,725,889,819,791,790,822,909,861,1030,898,1099,440,965,480,1059,429,1012,570,841,1424,643,1826,509
2,Rubanda-5,Rubanda,Hills,1333,1032,1251,1032,1216,902,1148,980,1168,1159,1062,878,972,805,952,852,894,903,829,864,813,958,818,1050,824,1109,532,901,538,976,511,933,654,844,1316,914,1634,908
1,Rubanda-6,Rubanda,Hills,1540,1222,1459,1215,1416,1041,1327,1141,1350,1357,1218,1006,1122,929,1105,984,1037,1045,949,988,939,1114,933,1211,940,1291,592,1028,600,1114,572,1062,737,961,1536,1069,1911,1067
2,Rubanda-6,Rubanda,Hills,1412,845,1324,862,1242,695,1184,817,1256,1023,1049,711,919,642,923,711,871,795,772,753,787,876,801,981,826,1059,420,870,443,964,409,919,546,774,1370,694,1750,606
1,Rukiga-1,Rukiga,Hills,1271,733,1202,753,1127,638,1093,739,1166,892,969,669,870,630,877,687,839,749,763,734,782,827,804,903,831,957,500,857,529,925,494,892,593,771,1225,626,1503,521
2,Rukiga-1,Rukiga,Hills,1205,1057,1134,1041,1114,897,1036,975,1030,1159,949,850,874,766,854,819,785,869,719,814,694,913,683,1000,682,1057,415,811,405,892,389,845,543,766,1219,933,1529,965
1,Rukiga-2,Rukiga,Hills,1459,887,1375,903,1283,741,1222,875,1296,1077,1069,767,949,706,948,771,900,854,800,817,808,952,840,1058,859,1112,454,953,483,1055,434,1003,566,855,1410,739,1782,639
2,Rukiga-2,Rukiga,Hills,1178,1115,1103,1113,1070,971,1000,1063,1022,1231,900,956,823,887,808,940,756,993,679,943,667,1050,671,1140,678,1191,389,989,386,1077,370,1026,493,930,1165,987,1474,976
1,Rukiga-3,Rukiga,Hills,1344,959,1264,974,1197,821,1128,925,1174,1130,1006,816,891,751,873,820,826,880,737,844,732,963,755,1056,773,1126,392,936,414,1025,388,983,527,846,1311,815,1677,757
2,Rukiga-3,Rukiga,Hills,1693,712,1602,734,1513,576,1452,697,1530,910,1308,589,1181,530,1173,597,1127,676,1030,648,1029,781,1073,879,1087,944,667,777,699,879,664,829,803,676,1642,559,2026,461
1,Rukiga-4,Rukiga,Hills,1476,769,1399,786,1319,657,1274,764,1353,938,1143,684,1035,642,1034,702,1003,771,911,750,927,855,957,947,993,1000,616,884,648,961,618,932,718,791,1423,639,1738,527
2,Rukiga-4,Rukiga,Hills,1092,1040,1030,1038,982,907,922,986,947,1159,824,888,738,819,721,874,681,926,605,884,595,976,599,1069,612,1120,318,929,322,1004,306,971,429,873,1074,916,1380,894
1,Rukiga-5,Rukiga,Hills,1566,707,1466,720,1379,577,1338,688,1396,901,1168,597,1044,532,1043,600,992,694,893,649,908,782,942,893,962,950,531,799,569,884,535,836,663,687,1509,561,1887,450
2,Rukiga-5,Rukiga,Hills,1387,945,1315,950,1261,822,1209,904,1235,1079,1104,805,1007,744,1004,788,949,856,878,811,872,913,883,1002,889,1054,586,872,596,952,581,912,699,806,1367,826,1672,792
1,Rukiga-6,Rukiga,Hills,1631,1086,1525,1095,1445,913,1368,1045,1438,1284,1207,912,1077,831,1069,903,1008,998,890,950,901,1083,917,1211,952,1288,488,1067,513,1175,474,1114,655,953,1590,919,2025,825
2,Rukiga-6,Rukiga,Hills,1652,781,1554,803,1446,651,1396,780,1502,1000,1218,686,1069,625,1077,701,1038,794,910,773,943,902,990,1023,1029,1091,545,954,588,1062,552,1011,678,821,1575,615,1983,462
1,Jinja-1,Jinja,Lake,1606,1260,1521,1253,1454,1060,1358,1186,1397,1435,1224,1046,1103,952,1090,1030,1001,1106,904,1038,902,1192,909,1304,920,1367,498,1103,506,1218,487,1169,656,1023,1589,1086,2022,1065
2,Jinja-1,Jinja,Lake,1767,1122,1689,1131,1612,926,1519,1061,1558,1300,1377,915,1249,827,1232,904,1158,976,1054,914,1046,1069,1053,1185,1074,1245,636,984,652,1102,621,1061,800,900,1755,959,2195,922
1,Jinja-2,Jinja,Lake,1325,1063,1264,1049,1247,894,1154,970,1142,1154,1071,839,999,753,975,805,904,850,834,789,810,889,792,984,792,1045,523,778,507,853,503,817,647,736,1345,928,1674,977
2,Jinja-2,Jinja,Lake,1312,666,1260,680,1190,569,1150,660,1214,807,1037,595,945,561,949,607,913,671,830,654,857,738,886,816,906,856,599,773,616,835,600,809,679,683,1270,553,1538,464
1,Jinja-3,Jinja,Lake,1696,793,1615,809,1500,647,1435,774,1530,1011,1259,677,1116,620,1124,699,1060,790,945,750,965,887,1002,1017,1041,1075,557,921,593,1027,547,973,691,788,1639,631,2057,495
2,Jinja-3,Jinja,Lake,1573,1189,1497,1181,1458,991,1351,1083,1348,1321,1237,926,1125,823,1102,893,1013,951,936,879,895,1002,881,1136,886,1197,522,884,514,988,491,935,686,814,1585,1020,2009,1056
1,Jinja-4,Jinja,Lake,1476,939,1391,955,1314,795,1245,897,1292,1120,1117,786,997,715,988,782,923,855,833,808,828,934,849,1046,878,1106,472,913,493,1001,467,962,601,814,1442,796,1827,741
2,Jinja-4,Jinja,Lake,1170,667,1115,686,1024,575,990,661,1054,825,873,596,773,558,771,604,735,668,663,648,674,739,706,822,733,870,398,768,424,841,402,803,485,673,1128,558,1408,468
1,Kalangala-1,Kalangala,Lake,1451,1013,1385,1019,1319,874,1241,974,1290,1165,1129,858,1021,787,1023,844,951,916,876,867,869,985,882,1080,890,1124,541,943,556,1029,531,977,670,866,1424,879,1767,841
2,Kalangala-1,Kalangala,Lake,1205,667,1152,684,1064,570,1022,672,1100,833,895,601,784,562,799,611,753,688,676,663,685,764,725,849,744,890,399,799,427,870,399,839,495,706,1161,551,1449,445
1,Kalangala-2,Kalangala,Lake,1272,1178,1202,1174,1168,1014,1083,1102,1083,1301,976,972,892,880,871,942,799,997,731,935,699,1048,695,1149,702,1201,384,956,373,1047,359,990,522,897,1278,1038,1625,1062
2,Kalangala-2,Kalangala,Lake,1542,1422,1464,1410,1415,1205,1302,1326,1318,1573,1175,1156,1074,1047,1037,1119,953,1192,859,1116,832,1266,827,1383,832,1450,435,1143,425,1252,406,1186,611,1061,1556,1239,1992,1268
1,Kalangala-3,Kalangala,Lake,1434,802,1368,833,1262,699,1224,817,1310,994,1074,738,945,700,961,753,903,836,820,820,848,931,884,1037,912,1074,512,993,544,1068,503,1029,607,879,1374,668,1724,528
2,Kalangala-3,Kalangala,Lake,1261,1147,1202,1147,1167,1010,1094,1084,1095,1255,1010,961,920,887,910,936,839,979,777,933,754,1031,744,1124,754,1170,467,950,477,1025,455,977,600,891,1269,1025,1588,1048
1,Kalangala-4,Kalangala,Lake,1263,1034,1201,1027,1179,886,1104,963,1103,1127,1021,842,944,767,932,816,859,857,801,805,775,904,776,990,775,1039,512,809,505,888,490,851,628,768,1270,908,1569,943
2,Kalangala-4,Kalangala,Lake,1376,902,1308,907,1222,764,1170,875,1223,1071,1036,772,915,709,920,770,853,842,772,815,771,928,801,1028,825,1076,435,924,455,1017,429,969,555,822,1342,753,1698,681
1,Masaka-1,Masaka,Lake,1234,804,1177,823,1093,714,1057,813,1136,961,932,743,829,715,831,768,802,840,726,819,749,915,775,995,805,1033,466,959,491,1031,456,999,543,872,1182,692,1465,586
2,Masaka-1,Masaka,Lake,1643,966,1556,965,1488,786,1396,906,1445,1146,1244,763,1127,681,1110,753,1035,843,925,779,923,919,936,1047,958,1112,513,876,524,986,490,929,660,778,1617,794,2060,746
1,Masaka-2,Masaka,Lake,1617,1194,1531,1195,1456,1008,1362,1123,1401,1378,1224,973,1103,879,1089,955,1003,1037,896,974,891,1108,891,1251,914,1303,486,1044,488,1148,456,1089,643,945,1604,1017,2039,992
2,Masaka-2,Masaka,Lake,1378,1048,1309,1053,1233,889,1156,988,1201,1197,1035,866,939,795,931,860,861,927,772,887,768,996,773,1114,796,1160,430,950,435,1042,402,998,549,870,1365,899,1718,863
1,Masaka-3,Masaka,Lake,1423,1029,1351,1022,1312,852,1219,944,1229,1155,1113,802,1016,727,990,782,924,841,839,788,823,901,819,1011,829,1063,485,806,486,907,461,851,629,748,1425,877,1793,890
2,Masaka-3,Masaka,Lake,1440,1368,1370,1356,1346,1175,1245,1258,1221,1475,1149,1098,1063,1003,1030,1059,952,1114,872,1037,840,1152,818,1267,813,1328,508,1020,487,1110,470,1056,657,973,1459,1217,1843,1280
1,Masaka-4,Masaka,Lake,1591,1369,1514,1373,1473,1176,1364,1284,1367,1523,1254,1110,1140,1002,1120,1076,1018,1147,934,1062,903,1197,885,1323,898,1383,520,1067,514,1170,489,1126,693,1002,1608,1213,2035,1246
2,Masaka-4,Masaka,Lake,1425,1374,1352,1366,1333,1177,1223,1272,1213,1479,1141,1111,1040,998,1017,1062,922,1119,856,1042,811,1161,792,1269,799,1331,484,1016,464,1110,443,1060,643,966,1454,1219,1832,1284
1,Mukono-1,Mukono,Lake,1192,777,1133,801,1060,688,1016,777,1086,926,905,706,819,670,811,720,776,775,700,754,712,853,742,928,763,965,448,867,471,933,443,902,535,785,1153,674,1429,583
2,Mukono-1,Mukono,Lake,1594,723,1518,754,1426,597,1376,716,1457,909,1228,620,1115,564,1100,630,1054,707,952,668,964,790,1000,892,1030,956,617,810,647,898,609,856,739,698,1550,586,1920,477
1,Mukono-2,Mukono,Lake,1486,1114,1407,1117,1346,934,1256,1051,1282,1279,1126,908,1012,822,996,885,927,954,827,898,814,1024,813,1152,834,1212,434,947,438,1053,419,987,590,869,1476,955,1885,935
2,Mukono-2,Mukono,Lake,1343,1174,1281,1171,1237,1009,1147,1102,1150,1310,1043,963,942,881,923,941,860,1001,777,935,749,1051,750,1165,757,1214,423,958,418,1056,404,995,561,902,1349,1033,1720,1046
1,Mukono-3,Mukono,Lake,1542,1071,1469,1075,1410,918,1329,1020,1360,1234,1209,893,1103,821,1088,877,1018,944,927,895,921,1015,926,1127,946,1181,575,960,588,1063,560,1016,715,884,1517,916,1902,892
2,Mukono-3,Mukono,Lake,1531,1105,1460,1108,1417,931,1324,1039,1332,1253,1212,892,1114,811,1099,860,1018,920,930,869,910,981,905,1098,918,1156,564,896,561,992,542,939,713,826,1528,949,1922,968
1,Mukono-4,Mukono,Lake,1449,858,1375,879,1268,730,1212,850,1295,1066,1057,755,929,709,928,768,878,852,773,819,788,951,826,1053,863,1118,429,979,456,1077,425,1027,550,864,1390,704,1769,593
2,Mukono-4,Mukono,Lake,1363,901,1295,921,1195,788,1155,898,1224,1094,1009,814,896,765,894,820,849,906,747,865,769,992,802,1087,838,1144,437,1020,473,1104,437,1054,543,915,1313,769,1654,662
1,Wakiso-1,Wakiso,Lake,1087,869,1044,875,973,756,924,829,964,990,825,758,735,708,729,751,685,811,619,779,621,869,634,947,656,998,358,857,373,924,353,891,452,789,1064,755,1341,701
2,Wakiso-1,Wakiso,Lake,1381,747,1321,762,1256,626,1198,716,1245,890,1081,637,987,581,983,624,930,694,848,659,853,764,875,853,888,904,557,749,576,829,553,792,663,678,1351,624,1664,563
1,Wakiso-2,Wakiso,Lake,1454,558,1389,588,1290,458,1246,574,1341,747,1099,486,993,446,1000,506,952,592,859,569,885,676,926,773,952,819,558,718,594,801,561,773,661,619,1389,428,1722,305
2,Wakiso-2,Wakiso,Lake,1504,846,1439,880,1309,722,1259,855,1372,1069,1089,766,956,717,960,785,904,885,793,856,830,985,872,1098,909,1159,443,1043,485,1145,438,1098,566,916,1429,691,1828,540
1,Wakiso-3,Wakiso,Lake,1230,1225,1163,1226,1134,1064,1052,1140,1050,1326,980,1012,900,936,877,988,804,1033,748,982,720,1081,708,1169,707,1222,444,973,435,1050,418,1008,559,933,1238,1097,1560,1140
2,Wakiso-3,Wakiso,Lake,1657,984,1592,1010,1494,839,1432,959,1489,1176,1296,837,1170,772,1169,843,1102,918,1015,886,1011,1006,1034,1114,1057,1175,656,986,675,1079,638,1037,782,895,1626,833,2019,763
1,Wakiso-4,Wakiso,Lake,1185,1118,1118,1118,1084,973,1012,1054,1020,1234,924,937,840,865,825,910,757,965,692,922,676,1014,683,1106,682,1156,391,931,394,1014,377,973,508,880,1181,996,1492,1013
2,Wakiso-4,Wakiso,Lake,1309,1024,1251,1034,1207,874,1137,962,1150,1155,1034,846,951,773,939,822,868,881,794,827,779,932,791,1026,785,1081,482,855,487,942,466,898,601,800,1312,892,1638,903
