1,L1,Lake,999,334,948,332,882,202,814,289,851,470,699,190,611,117,594,165,532,233,448,202,437,311,459,403,469,457,129,253,141,344,113,309,257,179,983,209,1324,176
2,L1,Lake,1011,326,954,342,890,200,826,283,839,480,709,182,601,123,598,177,536,231,462,190,445,299,463,389,483,453,143,255,151,356,107,299,255,179,987,201,1324,166
1,L2,Lake,999,329,953,338,893,203,820,290,839,470,712,189,600,124,588,168,541,225,452,189,443,302,452,400,471,448,138,254,138,344,111,313,262,184,980,203,1330,171
2,L2,Lake,1013,329,947,340,879,197,818,282,851,482,698,179,612,118,600,176,529,237,458,201,437,306,466,390,479,462,130,254,152,356,109,299,248,176,988,207,1322,171
1,L3,Lake,1009,331,946,343,883,205,813,291,840,478,707,188,598,115,600,173,534,227,459,201,439,306,461,396,474,458,135,251,148,355,117,311,251,186,988,201,1318,166
2,L3,Lake,1001,327,952,333,887,197,827,279,848,470,705,182,612,123,590,169,536,237,451,189,443,306,459,394,476,452,135,261,144,347,103,301,257,174,982,207,1330,174
1,L4,Lake,1011,325,951,345,883,199,825,283,841,476,711,188,607,117,593,170,533,237,461,199,435,303,458,389,469,461,133,259,141,353,109,304,256,179,991,202,1333,163
2,L4,Lake,1001,335,949,331,887,199,815,285,849,474,697,180,605,121,599,174,537,227,451,189,445,309,462,401,479,447,135,251,147,349,109,306,254,181,979,210,1319,175
1,L5,Lake,1009,328,943,340,889,198,820,277,847,477,705,185,608,126,597,169,536,238,454,197,440,309,460,399,480,459,132,262,151,346,105,310,258,173,992,205,1330,170
2,L5,Lake,1003,332,957,336,881,202,820,291,841,471,705,183,602,114,593,175,532,224,454,195,438,301,460,389,468,451,140,250,141,352,117,298,250,185,980,205,1320,170
1,L6,Lake,1004,334,944,334,890,196,825,281,847,483,708,182,598,115,603,169,539,229,454,198,442,299,458,392,479,450,142,257,148,343,102,303,255,178,984,207,1319,178
2,L6,Lake,1006,326,954,342,878,202,817,291,845,469,704,188,612,125,589,177,533,237,454,192,438,311,464,396,473,458,130,255,142,355,116,307,255,184,984,203,1333,164
1,L7,Lake,1010,334,948,344,882,195,823,285,847,477,704,182,611,122,594,169,532,226,451,195,433,303,467,397,468,454,141,247,141,343,110,301,254,174,981,211,1322,173
2,L7,Lake,1000,328,952,334,888,205,817,285,843,473,704,188,599,120,594,173,540,238,459,193,447,307,453,395,480,458,129,261,151,357,110,311,258,186,991,199,1326,169
1,L8,Lake,1012,327,950,343,886,203,821,279,839,481,706,182,607,118,590,175,532,234,450,193,445,311,466,392,476,455,130,255,144,353,114,305,248,180,992,204,1331,162
2,L8,Lake,1000,335,950,335,884,197,819,293,853,471,704,190,601,122,600,171,538,232,458,197,433,301,454,396,472,457,140,255,146,347,106,307,262,180,978,206,1319,176
1,L9,Lake,1012,333,954,342,886,194,826,282,844,472,704,178,599,115,600,177,530,231,458,189,438,308,467,393,481,450,138,249,151,349,102,302,254,176,984,212,1328,168
2,L9,Lake,998,327,946,332,882,206,812,288,846,478,708,190,613,125,590,167,542,233,450,203,440,300,453,395,471,458,132,261,139,351,116,308,258,186,986,198,1322,172
1,L10,Lake,1011,329,955,331,893,196,825,287,843,475,700,189,612,118,593,177,534,228,457,190,437,303,466,399,468,450,137,250,146,347,107,300,257,185,984,209,1333,170
2,L10,Lake,997,331,947,345,879,204,817,283,847,473,708,181,600,120,597,169,538,234,453,200,445,307,452,391,482,458,131,260,146,353,115,310,253,173,984,199,1319,168
1,L11,Lake,1008,335,957,338,892,207,816,290,852,475,711,182,604,125,597,171,528,228,454,198,434,300,465,401,478,457,134,261,150,348,107,301,260,187,990,209,1328,170
2,L11,Lake,1004,323,945,338,878,193,826,280,840,477,699,188,606,115,593,173,540,236,456,192,446,308,453,391,472,453,138,249,140,352,113,307,248,173,982,203,1322,172
1,L12,Lake,1007,331,954,336,879,204,819,286,839,472,702,193,606,124,601,169,538,228,451,198,445,311,459,397,482,451,138,260,140,350,106,303,261,183,982,206,1321,173
2,L12,Lake,1001,329,944,338,889,198,823,284,851,478,706,179,602,114,591,175,530,236,459,190,437,299,461,391,470,459,132,252,148,348,114,307,249,179,988,206,1329,167
1,L13,Lake,1012,334,944,342,880,202,822,279,847,482,708,185,610,127,588,177,541,235,456,197,436,302,462,393,470,460,137,250,141,358,117,300,260,180,990,211,1328,169
2,L13,Lake,998,324,956,334,892,200,818,293,841,468,704,187,598,115,602,167,529,231,454,193,442,308,458,397,480,452,135,260,147,344,103,310,250,180,980,201,1322,171
1,L14,Lake,1001,331,946,334,888,206,821,290,849,479,705,180,601,127,593,165,537,236,456,201,434,305,459,394,482,450,136,255,143,349,115,302,253,183,991,207,1324,176
2,L14,Lake,1007,329,954,344,882,194,817,280,839,469,705,192,609,115,597,179,533,230,456,189,448,303,461,396,468,462,132,257,147,351,103,308,257,177,977,203,1326,164
1,L15,Lake,998,330,945,333,889,196,819,290,849,469,702,185,599,125,590,173,537,230,453,200,443,311,457,397,479,458,141,252,150,349,104,299,257,173,981,200,1326,165
2,L15,Lake,1010,330,953,345,883,202,819,280,841,481,708,183,611,113,598,169,535,234,459,190,437,299,465,393,473,452,127,256,138,351,118,311,253,187,991,208,1322,173
1,L16,Lake,1007,336,944,334,882,194,821,289,840,471,704,186,604,113,602,167,540,229,451,193,445,312,460,400,471,450,128,249,149,344,112,308,253,184,991,212,1322,165
2,L16,Lake,1001,326,956,342,886,204,819,279,852,481,706,184,604,127,588,179,528,233,459,195,435,298,462,390,479,462,142,261,141,356,110,300,259,178,979,200,1330,175
1,L17,Lake,1005,325,945,341,883,193,828,285,847,477,701,180,601,116,597,172,532,231,462,198,433,312,466,391,477,452,141,257,143,358,103,307,250,174,989,206,1317,170
2,L17,Lake,1005,335,957,333,887,205,814,285,845,471,711,190,609,124,591,172,538,233,448,192,447,298,454,399,473,458,129,251,147,344,115,301,260,184,983,202,1331,170
1,L18,Lake,999,336,956,334,892,194,826,279,851,470,706,192,603,125,591,173,540,232,463,187,437,300,459,391,476,455,131,249,143,355,113,309,258,181,991,199,1321,173
2,L18,Lake,1011,326,946,342,878,206,814,289,839,480,704,178,607,117,599,171,530,234,449,201,443,312,459,399,474,455,139,261,145,343,109,303,250,177,977,209,1329,167
1,L19,Lake,1012,336,950,334,879,196,819,290,851,482,712,190,604,113,596,170,529,237,452,197,438,312,465,391,468,449,142,255,138,354,105,301,254,186,987,211,1332,167
2,L19,Lake,998,322,948,340,891,206,819,280,839,468,698,180,606,127,592,172,541,225,460,195,440,300,457,401,480,461,128,255,152,344,115,309,258,174,983,199,1318,171
1,L20,Lake,1005,338,954,338,881,194,826,291,838,480,712,183,606,122,589,166,533,230,447,190,435,301,453,389,481,451,138,259,147,351,113,298,260,188,991,204,1329,177
2,L20,Lake,1005,324,946,338,887,206,814,277,850,470,698,187,602,118,603,180,537,234,461,202,445,307,465,403,469,457,132,251,143,351,107,312,248,174,979,206,1321,163
