1,P1,Plain,1005,333,952,334,884,197,813,285,839,480,701,181,615,110,591,179,534,220,452,205,434,310,471,396,482,461,143,264,148,341,111,304,261,175,987,211,1312,171
2,P1,Plain,1007,329,950,342,888,203,825,287,849,470,711,189,597,130,597,167,536,244,458,185,448,300,447,394,488,449,127,246,144,357,109,306,249,183,983,199,1336,167
1,P2,Plain,1011,325,945,338,879,212,818,282,842,475,709,186,603,113,592,161,524,236,460,202,438,312,462,398,482,464,146,249,157,346,118,298,262,169,977,199,1320,179
2,P2,Plain,999,337,955,338,891,190,822,286,846,475,701,186,607,129,596,183,546,226,450,190,442,298,460,394,488,444,124,259,133,354,102,312,248,191,995,211,1330,161
1,P3,Plain,1017,330,951,325,881,195,810,294,842,467,705,195,610,126,600,167,528,243,466,187,445,300,454,386,480,442,147,254,156,349,103,315,264,176,972,197,1329,181
2,P3,Plain,993,330,947,349,891,203,832,276,848,483,703,175,600,114,590,175,542,223,444,205,433,312,468,404,488,466,123,256,134,351,117,293,244,184,996,211,1321,161
1,P4,Plain,1008,340,945,327,882,204,821,285,841,482,708,194,610,119,594,172,540,225,450,190,442,294,472,401,478,462,142,247,149,347,119,305,251,173,974,209,1319,179
2,P4,Plain,1000,320,955,349,888,194,819,287,847,466,704,174,600,119,598,170,530,239,458,200,438,316,450,391,492,448,130,263,141,355,101,305,257,185,996,201,1333,159
1,P5,Plain,1005,325,946,334,896,190,813,290,844,474,699,178,617,128,588,165,540,225,446,201,449,294,471,385,486,453,127,243,154,352,111,307,253,184,980,197,1313,178
2,P5,Plain,1005,333,954,344,874,210,827,280,846,474,711,192,595,114,600,181,532,237,464,189,433,316,449,405,484,457,143,267,138,348,109,305,259,178,990,213,1337,162
1,P6,Plain,1009,329,939,347,897,205,828,282,852,471,702,193,593,124,605,173,524,236,460,208,438,295,455,384,491,462,130,253,140,353,112,305,252,172,991,200,1333,167
2,P6,Plain,1001,331,961,327,873,193,810,288,838,479,708,175,617,114,583,169,546,228,448,184,442,313,465,406,479,448,138,257,148,345,106,307,260,186,979,212,1317,175
1,P7,Plain,1016,327,944,329,877,190,808,286,835,486,700,183,599,129,584,183,523,227,468,183,433,298,458,403,487,457,143,247,145,341,112,294,262,174,974,192,1319,177
2,P7,Plain,992,335,954,347,893,210,832,282,857,464,712,185,611,111,608,163,545,239,444,205,449,314,462,387,485,455,125,261,145,359,108,316,250,186,994,216,1331,163
1,P8,Plain,1012,328,958,331,886,211,810,277,841,479,697,182,608,118,585,173,539,244,446,183,449,308,463,396,478,466,133,265,146,337,106,293,265,179,978,211,1324,166
2,P8,Plain,998,330,942,345,882,189,830,293,849,471,715,188,604,122,605,171,529,220,464,207,431,302,457,394,494,442,139,245,142,361,116,317,245,183,992,199,1324,172
1,P9,Plain,1005,340,959,334,888,203,813,284,835,483,693,195,617,125,599,162,540,220,449,205,447,307,462,384,473,460,133,246,152,343,100,298,258,173,989,211,1321,182
2,P9,Plain,1007,320,941,344,880,197,829,286,855,465,717,175,595,117,591,182,532,242,463,183,431,303,456,406,497,450,139,264,140,357,122,310,252,187,983,199,1327,158
1,P10,Plain,1008,332,941,339,883,208,819,287,850,479,715,195,600,121,590,172,532,230,462,185,450,306,448,396,487,451,140,255,149,360,121,302,264,184,981,201,1314,173
2,P10,Plain,1002,328,961,339,887,194,823,285,840,471,697,177,608,119,600,172,536,234,448,207,428,304,472,394,485,461,128,253,139,340,99,310,248,178,987,211,1338,167
1,P11,Plain,996,334,948,339,878,201,815,285,833,474,698,179,600,124,607,173,548,221,455,186,444,292,463,404,487,459,135,249,152,360,104,309,265,185,978,198,1334,173
2,P11,Plain,1012,324,952,339,892,201,823,287,857,478,712,191,608,118,583,169,524,243,457,204,436,316,459,388,485,451,135,259,138,342,116,299,243,175,994,214,1316,169
1,P12,Plain,1016,337,947,330,895,204,814,285,837,467,703,176,610,124,594,171,532,224,447,205,443,302,449,405,494,458,136,267,141,359,97,315,246,172,989,200,1326,182
2,P12,Plain,994,321,953,346,877,196,826,285,855,481,707,196,600,114,594,173,540,242,461,185,437,310,469,383,474,452,134,245,149,341,121,295,264,188,983,208,1326,158
1,P13,Plain,1011,323,939,346,896,205,816,295,852,476,703,191,613,124,597,173,537,241,444,184,430,300,470,388,474,458,148,252,148,347,108,305,257,186,989,207,1336,172
2,P13,Plain,999,337,963,330,876,195,824,275,838,476,705,179,595,116,593,169,533,221,466,204,450,312,450,400,494,452,124,260,142,355,110,303,255,176,981,205,1314,166
1,P14,Plain,1010,332,953,328,894,207,822,273,843,464,695,196,606,112,587,166,527,232,454,197,431,308,463,392,481,458,123,258,158,338,114,314,259,186,974,212,1321,170
2,P14,Plain,998,330,949,350,874,191,820,297,849,486,713,172,602,126,603,178,541,232,456,191,449,300,457,400,489,452,145,254,134,360,104,298,251,172,996,196,1331,170
1,P15,Plain,1007,321,944,331,882,192,822,278,844,468,697,178,615,123,587,183,533,221,446,184,440,302,457,407,488,463,129,242,147,354,118,303,245,175,993,200,1325,179
2,P15,Plain,1001,339,954,345,890,208,816,294,846,484,713,194,595,117,603,161,539,243,466,208,442,308,463,385,480,447,141,266,143,346,104,307,265,185,977,208,1325,161
1,P16,Plain,1009,341,961,340,895,209,820,274,852,463,700,193,599,113,590,180,527,237,447,201,445,295,467,384,493,465,140,257,133,351,113,314,254,178,994,204,1316,159
2,P16,Plain,1001,321,941,334,875,193,820,296,840,487,710,177,611,127,602,164,543,227,461,189,433,315,451,406,475,447,130,255,157,349,109,296,254,184,976,206,1336,179
1,P17,Plain,1012,323,943,343,883,195,810,294,837,468,712,191,594,122,602,182,541,243,446,196,440,302,468,390,479,460,126,261,145,341,114,316,260,172,977,215,1335,167
2,P17,Plain,1000,337,957,333,885,205,832,276,853,484,698,181,616,120,588,164,529,223,464,194,442,306,452,400,491,448,144,251,143,361,104,296,250,188,991,195,1315,173
1,P18,Plain,1015,319,959,348,882,194,811,289,853,469,706,182,608,115,592,179,529,239,461,206,433,295,456,390,483,447,123,267,153,341,99,300,262,176,981,214,1315,159
2,P18,Plain,997,341,939,328,888,204,829,279,835,479,702,188,602,123,600,165,541,223,451,184,445,315,462,398,487,465,145,243,137,361,123,310,248,184,987,198,1333,183
1,P19,Plain,1006,342,952,336,876,202,817,293,856,474,706,184,607,130,587,171,540,231,460,187,445,295,471,386,493,457,128,264,152,354,118,296,256,189,982,193,1323,170
2,P19,Plain,1006,318,948,338,892,198,821,275,836,478,702,184,601,110,605,173,530,235,450,201,435,313,449,402,477,451,142,246,140,346,102,312,252,171,990,217,1327,172
1,P20,Plain,1015,340,949,337,890,212,811,279,846,464,706,195,602,115,586,162,532,231,452,198,429,294,472,392,475,461,134,247,135,358,106,300,259,168,990,194,1318,179
2,P20,Plain,995,318,949,337,880,190,829,289,842,486,704,175,610,125,604,184,536,233,456,192,451,318,450,396,497,451,138,263,153,340,114,310,251,190,980,216,1330,161
