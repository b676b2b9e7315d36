wing,colony,district,x1,y1,x2,y2,x3,y3
w1,Hill-1,Hill,1198,897,1022,867,1288,909
w2,Hill-1,Hill,1426,834,1301,851,1498,827
w3,Hill-1,Hill,1696,719,1493,768,1802,686
w4,Hill-1,Hill,1771,827,1531,810,1895,824
w5,Hill-1,Hill,1273,710,1105,713,1368,692
w1,Hill-2,Hill,1525,813,1276,837,1668,804
w2,Hill-2,Hill,1557,1493,1333,1405,1686,1540
w3,Hill-2,Hill,1448,965,1190,948,1596,981
w4,Hill-2,Hill,1786,1214,1574,1171,1904,1244
w5,Hill-2,Hill,1934,947,1664,960,2085,941
w1,Hill-3,Hill,1122,916,983,889,1205,927
w2,Hill-3,Hill,1731,1300,1531,1207,1850,1353
w3,Hill-3,Hill,1550,998,1316,989,1681,994
w4,Hill-3,Hill,1611,1230,1437,1175,1711,1257
w5,Hill-3,Hill,1508,980,1297,978,1637,971
w1,Hill-4,Hill,1062,1255,863,1174,1176,1294
w2,Hill-4,Hill,1133,565,984,608,1215,548
w3,Hill-4,Hill,1687,805,1423,849,1825,770
w4,Hill-4,Hill,1743,622,1508,679,1860,582
w5,Hill-4,Hill,1446,741,1308,753,1514,727
w1,Lake-1,Lake,1503,1030,1377,1027,1580,1032
w2,Lake-1,Lake,1311,1244,1117,1186,1418,1279
w3,Lake-1,Lake,1396,1238,1139,1167,1538,1280
w4,Lake-1,Lake,962,889,828,902,1040,883
w5,Lake-1,Lake,1700,968,1433,967,1849,966
w1,Lake-2,Lake,1562,701,1412,714,1636,686
w2,Lake-2,Lake,1089,707,930,718,1173,704
w3,Lake-2,Lake,1308,1172,1151,1104,1389,1208
w4,Lake-2,Lake,1897,1110,1635,1103,2046,1116
w5,Lake-2,Lake,1534,542,1402,577,1602,518
w1,Lake-3,Lake,879,1077,756,1043,944,1093
w2,Lake-3,Lake,1119,987,911,957,1230,1012
w3,Lake-3,Lake,1840,736,1641,781,1952,703
w4,Lake-3,Lake,1325,913,1080,890,1446,924
w5,Lake-3,Lake,934,787,778,811,1012,772
w1,Lake-4,Lake,1547,644,1356,708,1660,619
w2,Lake-4,Lake,1747,966,1540,978,1862,976
w3,Lake-4,Lake,1295,818,1071,844,1414,807
w4,Lake-4,Lake,932,935,791,924,1009,947
w5,Lake-4,Lake,1461,638,1322,667,1539,635
