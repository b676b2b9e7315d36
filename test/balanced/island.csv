1,I1,Island,1006,334,955,337,873,193,810,287,837,475,708,179,609,116,608,176,525,237,463,187,428,309,465,392,481,459,135,254,150,345,119,314,247,186,982,210,1336,167
2,I1,Island,1004,326,943,339,897,207,832,283,853,475,704,191,599,124,584,166,545,229,447,205,452,301,455,398,471,453,135,256,140,355,99,296,261,176,988,200,1316,173
1,I2,Island,1007,322,938,330,894,202,828,275,839,487,710,197,595,110,590,160,529,235,463,205,451,308,470,395,475,457,144,245,155,352,110,305,254,180,982,196,1329,169
2,I2,Island,1001,338,962,346,876,198,812,297,849,463,700,173,615,132,602,184,543,227,447,185,431,302,452,397,475,451,128,263,137,346,112,305,256,178,988,214,1321,171
1,I3,Island,1007,319,940,341,886,194,825,292,844,475,709,181,613,110,593,176,544,221,455,190,434,310,461,399,478,448,132,257,140,359,108,298,253,184,980,202,1315,167
2,I3,Island,1003,341,960,335,886,206,815,280,846,475,701,187,597,130,597,168,526,241,455,200,448,300,459,391,472,462,136,251,150,341,112,312,259,174,992,206,1333,175
1,I4,Island,995,337,956,342,896,192,831,284,848,486,700,176,603,126,592,176,531,222,443,188,436,309,469,403,471,452,140,261,144,347,100,302,242,174,998,208,1331,166
2,I4,Island,1015,323,944,334,872,206,811,284,844,466,712,192,607,112,598,168,541,244,465,200,444,299,451,389,479,456,130,247,146,351,120,310,266,186,974,204,1319,174
