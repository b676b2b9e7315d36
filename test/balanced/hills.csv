1,H1,Hills,1003,329,954,348,885,213,821,276,822,463,697,184,590,125,604,160,520,221,432,182,453,307,469,382,491,433,120,239,159,336,115,312,241,159,961,206,1328,166
2,H1,Hills,1005,331,946,330,887,185,819,296,870,485,713,186,620,115,584,184,548,243,478,210,427,305,453,410,459,479,152,273,131,364,107,298,267,201,1007,204,1320,174
1,H2,Hills,1008,308,972,360,864,190,822,263,847,482,681,174,596,102,595,179,522,219,452,211,424,303,443,408,454,478,128,247,150,344,117,296,267,174,963,202,1341,167
2,H2,Hills,1004,352,930,318,906,208,820,307,845,468,727,194,614,138,595,167,546,247,458,181,458,307,477,380,496,434,140,261,140,354,103,314,245,188,1009,208,1309,171
1,H3,Hills,1000,310,929,356,888,180,832,301,821,457,681,205,586,97,581,179,514,238,433,182,456,313,458,383,499,460,131,261,143,367,88,304,249,204,999,221,1327,151
2,H3,Hills,1008,348,971,318,882,218,806,271,869,493,727,167,624,143,609,163,558,226,475,206,422,297,464,407,451,448,137,249,147,331,132,304,259,156,971,189,1325,189
1,H4,Hills,998,316,951,321,893,200,832,282,854,494,705,173,629,143,596,183,534,219,455,196,444,294,464,415,481,453,128,241,154,373,134,319,277,201,985,212,1302,155
2,H4,Hills,1010,342,947,355,877,200,810,288,834,456,703,199,583,99,596,161,538,245,457,192,436,314,456,375,469,457,142,269,138,329,86,291,235,161,985,198,1346,185
1,H5,Hills,991,350,973,315,890,182,845,306,864,493,687,181,595,134,611,152,549,211,459,200,462,323,458,394,452,435,123,255,126,348,122,301,239,184,966,222,1314,160
2,H5,Hills,1019,308,925,361,880,220,797,266,826,457,723,189,613,106,577,194,519,253,451,190,418,289,464,396,500,475,147,253,162,354,98,311,273,176,1004,188,1336,178
1,H6,Hills,1025,309,935,354,871,213,796,267,835,469,695,175,616,127,597,179,549,229,465,183,445,291,474,375,453,438,149,233,127,339,103,287,237,186,987,194,1345,186
2,H6,Hills,985,351,965,320,901,187,844,301,855,481,717,195,594,111,593,163,521,237,445,207,435,317,444,413,497,472,121,279,163,363,119,325,273,176,985,214,1307,156
1,H7,Hills,988,347,956,362,903,220,818,287,860,493,709,169,600,134,598,172,525,216,464,171,444,300,483,413,455,451,133,243,152,373,89,316,274,203,984,208,1342,150
2,H7,Hills,1024,313,942,314,867,180,822,285,832,457,701,203,612,106,590,172,547,250,444,219,434,310,439,379,495,457,137,267,138,325,129,294,236,157,986,202,1308,190
1,H8,Hills,1019,339,940,329,882,179,818,276,847,480,687,177,593,117,581,195,524,254,444,219,454,309,481,405,477,453,123,271,147,355,111,310,268,159,979,182,1312,151
2,H8,Hills,991,321,962,347,886,221,824,294,841,472,725,193,615,125,609,149,546,210,466,173,424,299,439,385,473,455,147,241,143,343,107,298,242,203,991,228,1338,187
1,H9,Hills,983,353,934,333,893,208,799,301,852,454,693,208,595,112,603,175,514,229,459,218,429,327,453,379,456,460,130,257,148,330,99,289,262,204,1004,198,1324,185
2,H9,Hills,1029,309,964,345,877,190,841,269,840,498,717,162,617,126,589,169,558,233,449,172,453,281,465,409,492,452,140,253,140,370,121,319,248,156,964,210,1324,153
1,H10,Hills,1005,317,953,332,889,206,828,295,834,475,699,178,582,126,594,171,530,254,447,203,415,281,444,410,485,439,145,231,130,329,86,294,260,177,984,216,1302,177
2,H10,Hills,1007,345,947,342,879,194,810,275,854,477,711,190,628,116,596,175,540,208,465,185,463,329,476,378,467,469,125,277,158,371,134,316,250,181,986,194,1346,163
1,H11,Hills,992,320,927,332,889,197,799,299,855,457,708,179,596,111,614,179,537,254,446,191,418,282,462,373,492,474,121,279,157,342,95,327,278,182,993,228,1322,182
2,H11,Hills,1018,338,975,346,883,203,841,271,835,493,700,189,612,129,576,165,533,210,462,197,462,328,456,417,460,436,149,231,133,360,127,281,230,178,977,180,1328,160
1,H12,Hills,989,322,928,325,863,178,827,301,824,481,711,194,623,143,609,180,536,230,465,210,426,300,446,376,494,439,147,236,148,348,115,310,247,172,989,200,1334,156
2,H12,Hills,1021,336,974,353,907,224,813,267,866,471,701,176,587,95,581,164,532,232,447,178,454,312,472,416,456,471,125,272,144,352,107,300,261,188,981,212,1316,186
1,H13,Hills,1017,327,933,347,863,203,826,276,850,489,721,178,583,116,607,185,546,214,461,179,434,327,484,388,456,458,154,235,145,328,119,312,279,196,988,192,1321,167
2,H13,Hills,993,335,965,329,907,199,812,296,840,463,691,192,629,124,583,157,524,248,447,211,448,285,436,402,492,452,118,275,147,372,103,298,231,162,980,216,1331,171
1,H14,Hills,991,347,951,338,881,180,812,273,822,470,701,200,606,132,590,150,520,234,447,198,421,312,450,384,499,437,155,263,128,373,126,288,271,156,980,224,1305,173
2,H14,Hills,1017,313,951,336,889,222,826,295,866,478,709,170,604,110,602,194,552,230,463,194,459,298,470,408,453,475,115,245,162,327,94,322,239,204,992,184,1345,167
1,H15,Hills,998,337,955,331,878,210,830,264,833,466,712,170,589,104,615,160,555,237,475,196,457,281,445,397,455,442,159,271,131,345,97,323,240,165,964,215,1310,181
2,H15,Hills,1012,325,945,345,890,190,808,306,859,484,698,198,619,134,573,186,515,227,437,194,423,329,475,395,497,468,111,239,157,355,121,289,272,195,1006,197,1340,161
1,H16,Hills,994,331,932,340,886,186,797,278,827,458,687,171,599,104,596,170,548,211,444,171,440,289,466,385,454,453,146,263,127,370,105,310,232,204,982,215,1347,174
2,H16,Hills,1016,331,968,334,886,212,843,292,863,490,721,201,611,136,596,174,520,251,468,219,442,319,454,403,494,457,126,249,163,328,113,298,278,158,986,197,1301,166
1,H17,Hills,1018,332,955,348,896,195,825,270,854,479,705,173,629,133,589,195,558,220,450,181,435,298,447,379,453,470,113,257,160,338,92,317,231,165,969,207,1337,190
2,H17,Hills,994,328,945,328,876,205,817,300,834,469,705,197,581,105,601,149,512,246,460,209,443,312,471,411,495,442,155,253,130,364,126,293,279,193,1003,205,1313,152
1,H18,Hills,1004,339,970,331,865,205,830,297,849,471,690,199,619,109,590,176,543,244,454,211,436,318,458,415,488,477,134,275,143,344,105,298,243,163,999,213,1315,192
2,H18,Hills,1006,321,930,345,903,195,810,271,841,479,720,173,591,131,598,166,527,220,456,179,444,292,462,375,460,433,138,235,149,356,115,312,269,197,971,197,1335,148
1,H19,Hills,1002,352,967,329,878,203,813,289,829,481,702,195,593,135,605,180,539,248,434,175,443,309,471,410,469,433,125,255,144,339,90,305,263,168,963,216,1333,153
2,H19,Hills,1008,308,933,347,890,197,827,281,861,469,708,175,619,105,587,162,531,218,476,215,439,303,449,380,481,475,143,255,144,361,130,307,247,190,1005,194,1319,187
1,H20,Hills,1007,352,950,359,896,200,796,279,844,482,705,185,608,120,612,192,517,245,462,181,436,295,437,394,455,470,110,240,127,339,106,309,248,167,963,183,1336,192
2,H20,Hills,1001,308,950,317,874,202,844,289,846,466,707,183,600,122,578,154,553,219,448,211,444,315,485,396,495,440,158,272,165,361,114,303,260,191,1009,229,1316,148
