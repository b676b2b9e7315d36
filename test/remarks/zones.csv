# Hills against lake
#
wing,colony,district,x1,y1,x2,y2,x3,y3,x4,y4,x5,y5,x6,y6,zone
# Marked in March
1,Kabale-1,Kabale,2072,785,1888,662,1928,1040,1447,678,879,1082,2415,416,Hills
1,Kisoro-1,Kisoro,2011,876,1893,748,1871,1051,1558,704,1084,911,2340,661,Hills
1,Rubanda-1,Rubanda,1619,942,1537,865,1525,1070,1316,847,1003,992,1826,788,Hills
1,Rukiga-1,Rukiga,1442,801,1282,667,1304,1027,898,682,378,1013,1774,496,Hills
   # The camera changed here
1,Jinja-1,Jinja,2314,1294,2158,1075,2078,1466,1759,942,1068,1111,2793,1068,Lake
1,Masaka-1,Masaka,2126,568,1928,470,1997,812,1576,524,1092,866,2430,251,Lake
1,Mukono-1,Mukono,1201,987,1073,841,1021,1136,772,746,259,886,1549,820,Lake
1,Wakiso-1,Wakiso,1629,1245,1556,1078,1430,1353,1296,917,789,922,2006,1180,Lake
#Still to mark: Mbale