wing,colony,district,x1,y1,x2,y2,x3,y3,x4,y4
w1,Gulu-1,Gulu,883,199,843,477,130,258,1322,174
w1,Gulu-2,Gulu,890,198,848,478,130,259,1330,170
w1,Gulu-3,Gulu,887,205,846,478,139,250,1329,169
w1,Gulu-4,Gulu,883,197,841,473,136,253,1322,167
w1,Gulu-5,Gulu,882,201,847,469,140,255,1322,170
w1,Hoima-1,Hoima,883,202,847,480,133,254,1323,165
w1,Hoima-2,Hoima,883,201,842,477,134,256,1330,169
w1,Hoima-3,Hoima,889,196,846,476,135,259,1323,169
w1,Hoima-4,Hoima,890,201,847,471,139,254,1320,174
w1,Hoima-5,Hoima,880,200,843,471,134,252,1329,173
w1,Jinja-1,Jinja,885,197,850,476,131,251,1328,166
w1,Jinja-2,Jinja,884,196,846,475,140,256,1328,172
w1,Jinja-3,Jinja,883,200,842,480,133,257,1324,165
w1,Jinja-4,Jinja,889,203,842,473,134,258,1324,175
w1,Jinja-5,Jinja,884,204,845,471,137,253,1321,172
w1,Kabale-1,Kabale,887,201,844,471,135,252,1327,170
w1,Kabale-2,Kabale,880,199,842,480,137,256,1328,171
w1,Kabale-3,Kabale,880,196,850,477,135,258,1322,173
w1,Kabale-4,Kabale,886,197,844,473,133,254,1330,171
w1,Kabale-5,Kabale,889,202,845,471,136,254,1320,171
w1,Kabale-6,Kabale,888,205,845,478,134,256,1323,164
w1,Lira-1,Lira,886,199,847,470,140,259,1325,171
w1,Lira-2,Lira,880,197,845,478,137,252,1321,168
w1,Lira-3,Lira,886,204,850,476,130,254,1329,169
w1,Lira-4,Lira,885,201,841,476,131,253,1330,174
w1,Lira-5,Lira,890,196,843,475,135,257,1324,165
w1,Lira-6,Lira,883,203,844,475,137,255,1321,173
