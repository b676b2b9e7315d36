wing,colony,district,x1,y1,x2,y2,x3,y3,x4,y4,x5,y5,x6,y6
# Marked in March
#1,Kabale-1,Kabale,1020,902,902,793,884,1041,655,735,258,882,1291,739
#2,Kabale-1,Kabale,1494,1606,1380,1362,1201,1743,1010,1123,287,1119,2025,1500
#1,Kabale-2,Kabale,1643,876,1499,742,1481,1057,1174,684,668,879,1973,672
#2,Kabale-2,Kabale,1482,1475,1410,1295,1255,1562,1132,1100,609,1050,1871,1433
#1,Wakiso-1,Wakiso,1007,855,896,779,909,977,688,766,374,932,1199,688
#2,Wakiso-1,Wakiso,1140,958,1055,843,1001,1060,843,760,463,829,1399,855
#1,Wakiso-2,Wakiso,1518,1356,1365,1182,1299,1512,1021,1072,439,1221,1915,1169
#2,Wakiso-2,Wakiso,1174,1450,1097,1306,984,1537,860,1157,407,1151,1508,1391
