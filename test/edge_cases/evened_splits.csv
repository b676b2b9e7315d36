wing,colony,district,x1,y1,x2,y2,x3,y3,x4,y4,zone
w1,F1-1,F1,1846,1214,1692,1565,841,1047,2448,1334,Forest
w1,F2-1,F2,2042,1221,1967,1587,993,1222,2666,1197,Forest
w1,F3-1,F3,1543,670,1563,958,802,910,1978,529,Forest
w1,F4-1,F4,1753,1596,1559,1955,742,1301,2369,1791,Forest
w1,H1-1,H1,1397,683,1423,882,861,878,1695,572,Hills
w1,H2-1,H2,2071,922,2062,1288,1095,1091,2660,847,Hills
w1,H3-1,H3,2158,1084,2081,1476,1068,1128,2794,1060,Hills
w1,H4-1,H4,1370,1269,1249,1603,433,1202,1893,1329,Hills
w1,L1-1,L1,1622,464,1684,699,1031,763,1963,289,Lake
w1,L2-1,L2,1834,1006,1794,1326,953,1079,2353,968,Lake
w1,L3-1,L3,1490,980,1438,1190,898,967,1840,988,Lake
w1,L4-1,L4,1540,1136,1407,1420,723,925,2027,1264,Lake
w1,L5-1,L5,1170,1374,1038,1636,392,1164,1628,1499,Lake
w1,L6-1,L6,1503,767,1561,1096,673,1115,1987,566,Lake
w1,L7-1,L7,1178,1463,995,1780,234,1169,1726,1633,Lake
