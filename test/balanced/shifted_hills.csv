1,H1,Hills,990,347,946,357,862,191,803,275,852,490,707,163,615,137,579,171,548,252,468,200,421,328,462,416,456,460,152,277,136,340,102,324,273,170,996,188,1300,155
2,H1,Hills,1022,311,954,319,908,211,835,293,838,474,701,205,595,101,609,175,522,212,442,190,459,282,456,376,492,450,120,233,154,360,116,284,237,192,974,224,1348,183
1,H2,Hills,1003,311,927,335,889,182,808,270,836,478,689,185,600,132,603,161,519,246,466,183,460,328,438,377,478,472,156,246,156,329,118,291,277,170,990,189,1350,151
2,H2,Hills,1007,351,975,343,881,218,834,300,854,488,719,185,612,108,587,185,551,220,444,207,420,284,480,413,474,436,114,264,136,369,104,321,233,190,982,221,1302,187
1,H3,Hills,1014,325,954,316,863,213,797,263,862,502,697,184,582,139,588,149,551,255,438,201,445,318,474,379,465,474,155,255,164,329,98,325,257,198,965,212,1334,148
2,H3,Hills,994,335,948,360,909,189,843,307,826,462,715,186,628,101,604,197,521,209,472,187,437,290,446,413,483,438,117,253,128,371,124,285,255,164,1003,200,1318,190
1,H4,Hills,991,352,941,331,876,218,813,291,843,496,702,205,624,124,608,196,554,242,433,198,447,307,472,399,484,470,148,262,140,330,129,304,270,164,987,193,1312,176
2,H4,Hills,1017,306,957,345,894,180,825,279,845,470,710,167,586,116,584,148,514,222,479,192,435,305,446,391,468,440,124,248,150,370,91,306,240,196,983,217,1340,164
1,H5,Hills,1027,323,962,329,888,207,819,293,849,459,682,164,593,119,605,192,550,231,440,173,449,297,445,383,490,479,118,245,140,363,98,283,262,198,993,197,1342,153
2,H5,Hills,985,337,938,345,880,191,821,279,843,507,728,204,617,121,583,150,522,231,470,219,429,315,473,407,458,431,152,265,152,337,124,329,248,160,975,215,1306,187
1,H6,Hills,1014,309,959,329,898,191,805,271,863,496,721,180,614,112,571,186,557,254,436,179,434,296,462,419,483,476,129,239,137,359,131,311,275,177,985,221,1329,153
2,H6,Hills,994,351,943,347,870,209,833,297,829,470,687,188,598,128,619,158,515,212,474,213,444,314,458,371,467,434,141,271,153,343,89,301,233,185,983,189,1321,187
1,H7,Hills,1021,320,952,315,871,180,804,292,833,502,688,193,586,129,599,178,515,231,475,202,418,307,439,418,463,458,112,242,147,348,134,324,242,162,987,206,1306,168
2,H7,Hills,989,340,946,361,897,220,836,280,855,464,722,177,622,109,591,166,553,233,433,188,462,301,479,374,489,454,156,268,143,352,88,284,268,200,983,204,1344,172
1,H8,Hills,1019,343,949,327,894,197,818,291,844,487,686,207,581,106,597,158,539,237,437,212,440,290,458,406,455,459,134,259,140,327,105,315,248,204,1003,200,1318,173
2,H8,Hills,991,319,953,349,874,203,824,277,846,481,724,165,629,132,591,186,531,229,471,178,438,320,462,384,495,449,136,251,150,373,115,295,262,158,965,212,1332,167
1,H9,Hills,1002,312,954,325,889,177,803,287,843,473,712,178,581,113,619,161,537,208,450,218,444,297,442,411,499,468,124,248,154,343,86,313,237,177,1004,190,1324,148
2,H9,Hills,1008,350,946,349,881,225,839,283,847,493,696,194,629,127,573,183,533,254,458,170,434,313,478,379,451,444,144,264,134,355,132,295,271,181,966,220,1326,194
1,H10,Hills,999,348,936,326,902,188,797,307,858,484,725,206,584,131,613,153,532,245,472,213,423,283,438,391,467,476,157,274,152,355,90,293,276,197,978,210,1329,157
2,H10,Hills,1011,310,962,352,868,212,843,261,832,484,685,166,628,111,577,191,538,221,440,179,457,327,482,399,481,434,113,238,140,347,128,315,234,163,992,198,1321,183
1,H11,Hills,999,336,969,347,906,190,805,285,851,499,714,166,617,140,587,178,540,236,437,178,464,316,471,397,480,453,140,268,143,349,104,319,244,179,973,194,1314,188
2,H11,Hills,1009,324,931,331,862,212,835,283,841,465,696,204,593,100,601,166,530,226,473,210,416,294,449,393,470,455,130,240,145,351,118,291,264,181,997,216,1336,152
1,H12,Hills,1011,306,971,336,896,209,807,281,824,475,684,160,585,122,592,179,555,230,470,187,435,299,463,394,498,440,120,262,168,365,103,323,231,196,976,207,1340,165
2,H12,Hills,999,354,931,340,874,193,833,291,866,493,728,208,623,118,596,163,515,234,442,205,445,311,457,394,452,470,148,246,124,337,117,287,279,162,996,201,1310,177
1,H13,Hills,983,351,968,344,891,195,799,287,858,486,716,205,619,107,574,176,519,238,466,202,438,323,440,384,486,451,119,254,132,374,112,296,233,192,1000,196,1312,179
2,H13,Hills,1029,309,930,332,881,205,839,285,834,480,694,165,591,135,616,166,549,226,446,188,444,287,482,408,464,459,153,256,158,328,106,314,279,168,972,212,1336,161
1,H14,Hills,996,323,952,336,869,176,812,262,867,485,697,171,621,143,573,179,525,247,476,181,443,295,464,405,472,436,111,237,135,371,103,296,235,192,993,190,1305,174
2,H14,Hills,1014,339,948,338,903,224,830,308,823,483,715,199,591,95,617,163,547,217,432,209,437,313,458,383,480,476,159,271,155,327,117,314,275,168,977,222,1347,168
1,H15,Hills,1014,318,940,337,887,178,795,265,837,461,685,192,617,136,581,166,519,233,462,172,438,286,472,400,457,469,143,268,127,347,131,281,250,198,1001,188,1345,167
2,H15,Hills,996,342,960,341,883,220,843,305,855,505,725,178,595,102,611,180,553,229,448,218,442,324,450,388,495,441,125,242,163,355,87,329,258,160,969,222,1305,171
1,H16,Hills,990,320,944,333,874,219,822,282,842,479,712,191,619,140,586,155,519,234,474,215,422,325,449,394,493,473,114,277,131,338,88,296,275,173,1006,227,1309,183
2,H16,Hills,1022,342,956,343,896,179,818,288,848,487,696,179,591,100,604,189,549,230,434,173,460,287,471,396,457,439,158,235,157,360,132,314,233,187,966,181,1343,157
1,H17,Hills,988,346,937,336,887,218,803,286,849,484,702,203,627,115,575,177,527,256,473,193,416,328,446,399,454,477,150,264,127,369,129,289,248,180,983,212,1341,160
2,H17,Hills,1020,314,963,340,883,182,837,286,841,484,710,169,581,127,615,167,543,208,437,197,464,280,476,393,494,431,120,248,163,331,91,323,264,180,989,198,1307,182
1,H18,Hills,1021,309,928,314,873,177,832,303,838,467,686,188,617,101,591,180,556,235,467,200,446,315,456,405,453,459,147,249,131,327,120,283,238,174,987,192,1312,169
2,H18,Hills,989,349,970,360,899,223,808,267,850,497,724,182,591,141,601,164,514,231,443,192,432,295,464,385,497,451,121,259,159,373,100,327,274,186,983,218,1338,171
1,H19,Hills,1018,353,947,331,910,185,817,296,847,480,728,167,613,128,611,156,532,250,468,208,416,302,467,383,494,448,137,245,149,336,92,298,263,185,969,225,1347,187
2,H19,Hills,992,305,953,343,862,213,823,274,841,484,682,201,597,114,579,186,538,214,444,182,464,306,453,405,456,460,133,265,139,364,128,310,247,175,1001,183,1303,151
1,H20,Hills,989,330,972,318,870,202,804,290,825,459,686,181,592,99,590,171,534,234,457,204,423,289,439,382,476,477,152,250,128,368,113,300,268,164,964,196,1321,158
2,H20,Hills,1023,330,928,360,900,198,838,280,865,507,724,189,616,141,600,175,534,228,453,184,459,323,483,406,474,433,118,262,160,330,107,312,244,194,1004,214,1327,184
