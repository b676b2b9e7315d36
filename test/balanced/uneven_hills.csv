1,H1,Hills,1018,329,968,347,875,181,813,263,840,489,694,196,588,142,596,170,538,215,476,209,447,326,469,385,451,459,158,235,151,349,97,304,235,156,1000,198,1335,176
2,H1,Hills,990,331,934,327,893,219,829,309,850,463,718,174,622,98,592,172,532,251,436,179,431,284,453,405,499,451,110,273,141,351,121,306,277,204,972,212,1313,164
3,H1,Hills,989,347,954,333,874,206,842,263,853,478,722,188,585,114,601,163,513,220,473,192,449,295,462,411,480,475,148,234,147,356,89,296,253,186,1009,198,1338,183
4,H1,Hills,1019,313,948,341,894,194,800,309,837,474,690,182,625,126,587,179,557,246,439,196,429,315,460,379,470,435,120,274,145,344,129,314,259,174,963,212,1310,157
5,H1,Hills,982,331,928,314,888,189,799,281,821,489,704,176,601,122,596,164,511,242,445,211,451,301,457,397,479,432,153,239,167,372,131,289,276,156,975,216,1313,170
6,H1,Hills,1026,329,974,360,880,211,843,291,869,463,708,194,609,118,592,178,559,224,467,177,427,309,465,393,471,478,115,269,125,328,87,321,236,204,997,194,1335,170
7,H1,Hills,1026,317,962,337,870,178,828,306,827,478,706,174,587,110,604,181,551,210,442,188,463,307,438,379,492,472,112,258,143,333,112,324,245,193,996,212,1320,185
8,H1,Hills,982,343,940,337,898,222,814,266,863,474,706,196,623,130,584,161,519,256,470,200,415,303,484,411,458,438,156,250,149,367,106,286,267,167,976,198,1328,155
9,H1,Hills,982,318,938,359,889,191,828,298,835,462,687,190,620,98,604,156,515,256,471,181,442,310,470,373,468,446,146,231,142,365,94,286,264,176,1002,196,1302,184
10,H1,Hills,1026,342,964,315,879,209,814,274,855,490,725,180,590,142,584,186,555,210,441,207,436,300,452,417,482,464,122,277,150,335,124,324,248,184,970,214,1346,156
11,H1,Hills,997,334,941,313,892,189,822,293,826,467,701,188,603,129,600,175,538,231,446,202,422,318,447,391,491,445,118,253,156,337,125,284,267,203,996,221,1326,185
12,H1,Hills,1011,326,961,361,876,211,820,279,864,485,711,182,607,111,588,167,532,235,466,186,456,292,475,399,459,465,150,255,136,363,93,326,245,157,976,189,1322,155
1,H2,Hills,993,321,926,340,901,182,823,308,841,493,693,193,607,116,591,182,527,216,462,173,454,319,441,371,465,432,146,255,151,345,118,290,251,182,969,205,1318,192
2,H2,Hills,1017,341,972,336,869,218,815,262,851,457,715,177,603,124,599,162,541,248,448,217,428,293,479,419,485,480,124,257,139,357,102,322,259,180,1003,205,1330,148
1,H3,Hills,1024,315,948,334,890,209,834,273,860,489,724,195,601,136,604,184,557,225,459,173,449,317,441,419,491,468,148,277,156,329,107,297,255,203,1008,224,1316,159
2,H3,Hills,986,345,950,340,882,191,806,297,830,461,684,173,611,102,588,160,513,237,451,219,429,291,479,371,459,440,122,235,132,369,111,315,255,155,964,186,1334,179
1,H4,Hills,982,341,934,360,878,219,818,292,862,493,710,167,617,145,590,162,549,245,473,176,462,322,442,379,466,458,125,262,156,332,120,295,254,187,1006,212,1349,168
2,H4,Hills,1028,319,968,314,894,183,820,276,828,457,698,201,591,97,602,182,519,219,439,214,416,286,478,411,482,452,143,250,134,368,100,313,256,173,964,198,1301,172
1,H5,Hills,1000,330,946,320,897,201,844,297,848,492,723,163,629,122,611,179,520,251,444,197,456,302,443,407,470,438,140,246,151,362,109,312,249,175,1007,227,1338,158
2,H5,Hills,1008,330,954,356,875,201,796,273,844,460,687,209,581,118,581,165,550,213,468,195,424,308,479,385,480,474,132,264,137,338,109,298,263,185,961,183,1312,180
1,H6,Hills,1026,324,960,359,885,212,800,298,847,491,690,209,592,116,591,149,550,234,450,182,423,288,466,420,497,449,121,237,156,343,99,329,232,172,983,190,1313,166
2,H6,Hills,982,336,942,317,885,188,840,270,841,459,720,163,618,124,601,197,520,230,462,208,455,322,454,372,455,461,149,273,134,357,123,281,276,190,987,222,1337,172
1,H7,Hills,989,319,962,353,881,194,804,295,855,455,697,185,626,143,606,193,533,226,455,183,429,311,448,393,457,466,146,267,159,358,132,306,273,156,994,192,1320,149
2,H7,Hills,1021,339,938,323,887,206,836,277,835,493,713,183,584,99,584,151,539,238,453,209,451,301,470,397,491,444,124,243,133,340,88,302,239,204,976,218,1332,189
1,H8,Hills,1018,308,952,331,899,198,834,292,828,475,701,200,620,118,596,176,513,241,433,199,422,299,454,391,487,470,152,266,126,331,113,281,239,159,963,202,1316,155
2,H8,Hills,990,354,948,345,869,200,808,278,860,477,709,170,592,122,594,168,557,223,475,191,460,313,466,397,463,440,118,244,164,367,109,327,273,201,1005,208,1332,185
1,H9,Hills,984,344,951,346,896,207,800,302,846,463,715,176,604,105,573,165,549,246,439,213,432,301,468,399,477,463,142,247,152,360,131,302,268,194,993,203,1305,172
2,H9,Hills,1024,318,951,332,874,193,840,266,842,487,693,194,604,133,617,179,521,216,473,179,448,309,454,391,475,445,130,265,140,340,87,306,244,166,975,205,1347,168
1,H10,Hills,992,307,947,341,861,217,832,267,857,466,720,208,598,139,588,196,557,211,436,191,444,324,451,396,488,445,112,241,131,371,123,305,272,180,987,222,1331,159
2,H10,Hills,1018,353,951,337,909,183,810,303,833,482,692,164,612,101,600,150,513,251,472,197,436,286,471,392,462,463,160,271,159,329,97,305,238,178,983,190,1317,181
1,H11,Hills,1024,349,973,333,868,225,833,275,866,457,714,173,601,112,597,168,555,214,466,203,448,320,437,397,473,449,154,236,148,343,129,322,257,155,992,196,1329,162
2,H11,Hills,988,311,927,343,902,177,807,295,824,495,696,197,611,128,595,178,513,252,444,185,432,292,483,393,477,461,114,274,144,355,89,288,253,203,980,214,1323,178
1,H12,Hills,1014,309,929,355,860,217,837,306,840,455,693,168,585,119,608,195,541,236,449,174,459,300,479,383,469,431,131,260,155,364,86,330,252,164,974,214,1328,193
2,H12,Hills,996,353,971,321,908,181,803,264,852,493,719,202,627,119,582,147,531,226,459,216,423,308,439,409,481,479,141,250,133,336,134,282,256,198,998,198,1322,149
1,H13,Hills,1002,322,946,362,894,183,800,264,847,495,720,187,600,100,589,160,540,234,440,216,447,282,451,389,485,436,115,242,148,338,103,294,233,162,994,204,1342,167
2,H13,Hills,1008,338,954,316,876,217,840,304,843,453,690,181,610,142,601,182,532,232,468,176,435,330,469,403,463,474,155,268,144,362,119,318,277,198,976,204,1310,173
1,H14,Hills,1000,327,946,357,892,182,836,274,860,463,722,163,587,129,575,163,518,240,454,196,450,285,441,394,489,443,144,258,140,340,121,294,237,177,968,188,1311,187
2,H14,Hills,1012,331,956,321,878,216,802,298,828,489,688,207,625,113,615,181,554,222,456,192,430,323,481,398,463,469,124,250,150,362,99,316,273,181,1002,222,1339,155
1,H15,Hills,1029,320,964,335,908,217,813,301,835,479,704,194,615,103,580,167,512,244,436,205,453,285,479,405,463,451,116,252,150,356,110,281,255,169,990,201,1335,192
2,H15,Hills,981,338,936,341,860,181,829,269,855,471,708,174,593,137,608,179,558,222,474,185,427,325,441,385,489,457,152,256,140,346,112,329,253,189,980,207,1317,146
1,H16,Hills,1000,333,943,353,899,201,803,273,857,481,727,169,606,118,582,158,538,214,431,200,464,296,457,401,483,479,118,260,151,329,94,300,259,167,972,217,1309,160
2,H16,Hills,1012,325,955,321,871,199,837,299,831,469,685,201,602,122,608,186,534,250,479,190,416,314,463,387,469,433,152,250,137,371,126,310,249,195,998,195,1341,182
1,H17,Hills,1025,354,958,322,872,181,807,283,827,463,707,201,603,123,588,178,512,212,476,218,442,313,469,393,463,451,144,260,136,375,109,294,238,163,994,189,1316,171
2,H17,Hills,987,306,942,354,900,221,831,287,865,485,703,171,607,115,600,168,556,252,434,172,438,297,451,397,487,459,126,250,154,327,111,314,272,197,976,221,1334,169
1,H18,Hills,1006,319,935,345,878,215,808,278,862,488,689,203,582,110,607,186,535,244,443,185,436,288,435,401,466,479,117,274,126,368,126,291,260,181,976,203,1306,154
2,H18,Hills,1004,341,965,333,892,187,830,294,828,462,721,167,626,130,581,158,535,220,467,205,446,322,483,389,484,433,153,234,164,334,94,319,250,181,994,205,1344,188
1,H19,Hills,998,323,926,315,886,203,825,294,849,454,717,193,611,141,611,180,533,229,464,219,463,285,450,407,468,441,144,241,168,359,108,325,265,176,972,186,1336,184
2,H19,Hills,1012,339,972,361,886,195,817,276,841,496,693,177,599,97,579,162,535,235,446,171,415,323,468,381,480,469,128,267,122,341,112,287,245,184,996,222,1312,156
1,H20,Hills,1008,343,972,315,901,220,797,306,859,457,681,194,617,134,597,170,544,212,447,189,422,299,473,381,460,446,136,263,135,339,88,287,234,192,970,198,1342,175
2,H20,Hills,1004,315,928,359,869,180,843,262,833,493,727,178,593,108,593,172,526,254,463,199,458,311,445,407,488,462,134,247,153,359,134,323,274,168,998,214,1308,167
