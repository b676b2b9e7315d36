1,L20,Lake,4987,3460,4987,3511,4843,3584,4940,3639,5129,3627,4832,3753,4771,3859,4815,3876,4879,3932,4839,4018,4950,4030,5038,4012,5100,3984,4908,4327,5000,4318,4947,4352,4837,4205,4853,3474,4826,3136
2,L3,Lake,7626,5412,7479,5430,7284,5022,7104,5268,7167,5841,6738,4977,6459,4800,6393,4938,6231,5142,5976,4998,5952,5349,6000,5613,6051,5787,5028,5214,5055,5472,4932,5334,5394,4953,7569,5052,8613,4953
1,H19,Hills,7464,5263,7359,5194,7092,4816,6897,5074,6945,5650,6564,4792,6237,4612,6273,4747,6075,4951,5760,4732,5787,5134,5871,5437,5865,5506,4833,4972,4890,5224,4728,5122,5247,4711,7347,4855,8457,4666
1,H7,Hills,5622,1991,5667,2087,5241,2246,5442,2501,6060,2375,5088,2828,4983,3155,5097,3161,5229,3380,5094,3563,5481,3623,5820,3506,5934,3590,5310,4556,5700,4499,5529,4688,5190,4133,5205,2003,5031,929
2,H14,Hills,6391,5599,6259,5645,6135,5417,6009,5563,6089,5929,5775,5313,5565,5193,5561,5361,5461,5433,5283,5361,5275,5569,5297,5789,5263,5923,4587,5463,4681,5627,4545,5617,4835,5381,6341,5341,7047,5307
2,H13,Hills,7222,5694,7138,5676,6964,5286,6679,5577,6763,6078,6316,5265,6130,5061,5992,5160,5815,5433,5584,5322,5587,5544,5551,5895,5719,6045,4597,5514,4684,5805,4552,5583,4936,5175,7183,5337,8236,5202
2,H2,Hills,5063,2590,4995,2738,4775,2786,4973,2958,5295,2908,4747,3144,4635,3370,4693,3408,4853,3506,4721,3682,4973,3682,5119,3644,5227,3606,4881,4318,5067,4318,4987,4392,4735,4108,4775,2580,4701,1980
2,L13,Lake,5079,2784,5099,2868,4831,2996,5017,3144,5367,3098,4805,3372,4661,3584,4765,3576,4893,3722,4817,3872,5047,3896,5225,3864,5335,3820,4951,4510,5119,4486,5051,4574,4791,4280,4833,2820,4773,2136
1,L11,Lake,6467,5157,6365,5163,6235,4901,6083,5067,6155,5437,5873,4851,5659,4737,5645,4829,5507,4943,5359,4883,5319,5087,5381,5289,5407,5401,4719,5009,4751,5183,4665,5089,4971,4861,6431,4905,7107,4827
2,H15,Hills,4056,5928,4036,5861,4191,5806,4075,5724,3897,5775,4183,5614,4247,5535,4195,5489,4154,5431,4187,5353,4052,5339,3986,5391,3913,5413,4142,5027,4026,5073,4092,5037,4186,5188,4184,5922,4220,6256
2,L12,Lake,5439,2299,5457,2413,5177,2523,5349,2655,5737,2599,5139,2889,5009,3097,5131,3119,5253,3241,5161,3383,5379,3427,5563,3379,5699,3361,5285,4037,5477,4005,5395,4073,5139,3803,5193,2325,5115,1643
1,L3,Lake,1493,3663,1682,3627,1871,4041,2081,3783,2000,3222,2399,4092,2726,4311,2720,4137,2918,3975,3143,4053,3203,3738,3137,3468,3098,3282,4115,3903,4076,3591,4169,3723,3767,4098,1556,4053,566,4158
2,L19,Lake,6336,5371,6236,5407,6122,5139,5978,5287,6018,5663,5736,5087,5552,4981,5524,5071,5422,5177,5260,5117,5220,5327,5254,5529,5300,5649,4596,5237,4644,5415,4570,5345,4856,5075,6306,5125,6976,5069
2,L17,Lake,3730,4238,3778,4240,3848,4368,3921,4288,3890,4102,4024,4383,4126,4449,4144,4401,4197,4340,4287,4381,4288,4275,4281,4174,4262,4115,4606,4322,4588,4229,4620,4272,4475,4389,3752,4371,3404,4403
1,L7,Lake,2819,4007,2943,3987,3075,4285,3193,4105,3145,3721,3431,4311,3617,4431,3651,4337,3775,4223,3937,4285,3973,4069,3905,3881,3903,3767,4557,4181,4557,3989,4619,4073,4331,4327,2877,4253,2195,4329
2,H19,Hills,4221,5802,4182,5727,4332,5684,4248,5621,4060,5655,4354,5502,4424,5413,4367,5381,4311,5325,4314,5270,4226,5233,4149,5243,4054,5275,4274,4937,4168,4938,4222,4924,4339,5041,4335,5799,4342,6113
2,H11,Hills,5946,1653,5970,1782,5541,2058,5745,2184,6411,2202,5499,2607,5319,2871,5427,2979,5562,3108,5523,3321,5916,3321,6183,3339,6240,3327,5625,4260,6012,4308,5775,4326,5466,4017,5472,1776,5412,723
2,H20,Hills,6587,4835,6485,4853,6333,4623,6273,4797,6277,5151,5999,4585,5785,4463,5741,4527,5691,4657,5481,4641,5473,4849,5555,5011,5575,5099,4901,4763,4915,4941,4813,4825,5105,4601,6603,4677,7217,4515
2,L15,Lake,3591,6560,3561,6446,3847,6306,3691,6178,3289,6222,3885,5956,4025,5762,3913,5736,3783,5610,3871,5458,3653,5414,3465,5470,3347,5486,3739,4794,3549,4816,3629,4776,3877,5046,3835,6522,3905,7184
2,L20,Lake,2403,3844,2521,3816,2639,4080,2785,3938,2713,3552,3017,4118,3209,4256,3207,4132,3339,4024,3491,4088,3523,3878,3483,3686,3475,3578,4149,3990,4127,3790,4199,3868,3917,4144,2455,4080,1771,4166
2,L5,Lake,1294,3387,1432,3375,1660,3777,1843,3510,1780,2970,2188,3834,2497,4041,2524,3858,2707,3711,2941,3798,2989,3480,2923,3216,2899,3030,3883,3633,3880,3327,3952,3489,3553,3828,1363,3768,343,3873
2,L2,Lake,3890,5466,3879,5400,4022,5332,3937,5271,3737,5304,4040,5151,4101,5065,4043,5053,3982,4982,4018,4911,3913,4890,3829,4919,3757,4932,3965,4583,3863,4605,3920,4562,4043,4701,4012,5441,4048,5775
2,H10,Hills,2285,3746,2405,3752,2541,4048,2679,3886,2591,3482,2877,4056,3043,4204,3107,4086,3219,4020,3369,4066,3373,3778,3347,3680,3365,3498,4049,3882,3983,3694,4031,3804,3799,4074,2327,4048,1607,4110
2,H12,Hills,1831,3490,1972,3439,2173,3826,2455,3697,2296,3085,2791,3970,3133,4213,3151,4006,3298,3802,3553,3964,3532,3562,3478,3250,3526,3085,4519,3682,4462,3442,4573,3598,4111,3934,1951,3862,946,3940
1,L9,Lake,3378,7411,3351,7237,3795,7033,3531,6853,2961,6907,3843,6487,4032,6172,3846,6175,3684,5965,3810,5749,3453,5689,3198,5776,3027,5818,3630,4789,3330,4828,3471,4681,3849,5137,3741,7327,3873,8359
1,L16,Lake,3195,4104,3258,4106,3320,4246,3381,4151,3362,3969,3498,4254,3598,4327,3600,4273,3662,4211,3751,4247,3757,4128,3742,4040,3731,3990,4074,4191,4053,4096,4090,4132,3949,4256,3211,4228,2880,4275
2,L8,Lake,4122,5523,4122,5473,4260,5407,4164,5342,3986,5376,4267,5227,4335,5124,4286,5123,4225,5061,4260,4981,4156,4956,4061,4977,4000,4995,4202,4663,4110,4669,4150,4629,4277,4785,4251,5501,4281,5842
1,H4,Hills,4829,3275,4834,3322,4713,3380,4795,3441,5007,3419,4686,3568,4656,3644,4696,3677,4732,3739,4709,3818,4807,3829,4928,3809,4966,3792,4754,4145,4886,4119,4832,4139,4714,3996,4725,3288,4668,2971
1,L1,Lake,5438,2341,5434,2443,5174,2575,5348,2711,5710,2637,5150,2941,5004,3117,5100,3151,5236,3275,5174,3443,5392,3465,5576,3421,5684,3401,5276,4081,5458,4057,5388,4113,5128,3825,5188,2373,5122,1691
1,L4,Lake,3303,4362,3363,4342,3431,4488,3489,4404,3473,4211,3603,4499,3707,4570,3721,4517,3781,4450,3853,4488,3879,4384,3856,4298,3845,4226,4181,4428,4173,4334,4205,4383,4058,4508,3323,4485,2981,4524
2,H16,Hills,3853,4623,3901,4620,3983,4742,4026,4662,4006,4464,4148,4753,4258,4818,4273,4780,4349,4703,4401,4735,4427,4635,4415,4551,4375,4497,4743,4705,4706,4626,4756,4656,4591,4796,3883,4757,3568,4788
2,L10,Lake,5880,4708,5830,4722,5762,4581,5700,4660,5730,4850,5591,4558,5483,4497,5480,4546,5421,4611,5336,4577,5328,4684,5335,4768,5365,4835,5014,4637,5029,4730,4998,4687,5136,4550,5867,4576,6202,4545
1,L10,Lake,3839,4201,3895,4199,3957,4334,4025,4243,4007,4055,4150,4341,4238,4412,4257,4353,4316,4302,4393,4340,4413,4227,4384,4131,4382,4080,4713,4280,4704,4183,4743,4230,4593,4345,3866,4321,3517,4360
2,L16,Lake,2464,3731,2554,3699,2694,3975,2828,3825,2762,3421,3054,4015,3258,4129,3290,4025,3410,3917,3548,3993,3596,3787,3542,3603,3508,3459,4182,3861,4184,3671,4246,3783,3948,4027,2508,3983,1806,4033
1,L5,Lake,3911,6599,3887,6467,4171,6359,4013,6221,3613,6275,4197,5991,4315,5797,4229,5775,4091,5653,4173,5489,3949,5461,3769,5501,3649,5541,4043,4845,3875,4883,3947,4791,4221,5097,4157,6565,4227,7241
1,L12,Lake,2736,3848,2842,3838,2992,4102,3112,3938,3072,3566,3346,4124,3538,4262,3548,4172,3674,4054,3848,4114,3860,3888,3832,3716,3786,3608,4474,3990,4470,3810,4538,3904,4228,4144,2786,4098,2108,4164
1,L15,Lake,5222,3388,5225,3441,5088,3497,5182,3567,5361,3537,5077,3684,5017,3787,5065,3796,5122,3849,5092,3933,5203,3943,5289,3929,5350,3907,5144,4245,5241,4236,5191,4282,5065,4129,5092,3405,5057,3060
2,H17,Hills,2867,3594,2965,3594,3103,3840,3221,3650,3187,3312,3445,3856,3693,4040,3653,3952,3831,3758,3935,3832,3969,3626,3913,3428,3865,3366,4545,3744,4595,3522,4603,3664,4297,3864,2849,3840,2229,3946
2,L1,Lake,5431,1323,5479,1494,5053,1686,5302,1878,5893,1839,4999,2229,4822,2553,4984,2562,5146,2748,5023,2970,5350,3021,5620,2967,5812,2907,5218,3927,5521,3903,5350,4035,4990,3591,5056,1395,4951,384
1,H15,Hills,4957,3662,4951,3705,4830,3782,4884,3830,5086,3827,4790,3948,4724,4071,4780,4045,4857,4105,4816,4185,4901,4203,5017,4215,5062,4205,4891,4501,4965,4529,4943,4563,4785,4420,4835,3696,4801,3350
2,L11,Lake,6589,5311,6471,5341,6337,5051,6233,5225,6261,5619,5979,5041,5793,4895,5767,5011,5661,5137,5493,5049,5473,5281,5487,5447,5525,5571,4857,5163,4861,5369,4807,5279,5077,5011,6545,5071,7225,5009
1,H14,Hills,5521,2602,5503,2682,5187,2822,5373,2960,5767,2940,5227,3182,5091,3372,5127,3404,5295,3544,5223,3690,5451,3742,5595,3684,5701,3586,5353,4274,5573,4328,5403,4332,5139,4042,5275,2624,5173,1974
1,H3,Hills,6905,5418,6763,5510,6681,5158,6569,5400,6547,5712,6267,5208,6077,4992,6067,5156,5933,5274,5771,5162,5817,5424,5821,5564,5903,5718,5167,5320,5191,5532,5081,5406,5403,5206,6903,5240,7559,5100
1,H20,Hills,6703,5548,6589,5562,6481,5244,6281,5402,6377,5808,6099,5214,5905,5084,5913,5228,5723,5334,5613,5206,5561,5434,5563,5632,5599,5784,4909,5324,4943,5522,4901,5462,5185,5178,6615,5210,7361,5228
2,H7,Hills,5744,1535,5747,1781,5345,2006,5660,2141,6176,2111,5414,2504,5123,2771,5321,2837,5555,2966,5462,3275,5735,3305,5942,3290,6176,3122,5606,4196,5780,4193,5687,4220,5276,3899,5411,1649,5375,683
1,H5,Hills,4380,5931,4415,5913,4548,5830,4424,5785,4237,5804,4549,5627,4596,5535,4578,5551,4519,5489,4530,5399,4407,5402,4336,5398,4295,5392,4475,5063,4382,5066,4429,5062,4546,5179,4508,5906,4570,6254
1,L18,Lake,3907,7514,3913,7385,4333,7193,4078,6995,3505,7070,4339,6635,4540,6326,4396,6290,4219,6137,4354,5906,4015,5828,3742,5894,3550,5945,4168,4910,3850,4946,3988,4856,4372,5291,4318,7490,4396,8480
2,H3,Hills,5235,3713,5205,3750,5105,3839,5158,3915,5380,3852,5054,3994,5030,4097,5050,4112,5113,4163,5093,4246,5184,4299,5294,4257,5335,4270,5136,4584,5218,4574,5191,4589,5043,4462,5076,3750,5076,3396
2,L4,Lake,3585,7381,3597,7225,3993,7039,3735,6823,3168,6925,4050,6469,4227,6193,4068,6175,3909,5989,4023,5731,3663,5713,3387,5764,3249,5815,3837,4783,3543,4819,3672,4705,4047,5140,3960,7315,4065,8335
1,H8,Hills,5742,1718,5712,1955,5262,2129,5553,2321,6165,2234,5256,2714,5076,2996,5310,3032,5487,3203,5382,3443,5652,3413,5940,3332,6084,3344,5538,4406,5790,4334,5655,4442,5202,3971,5271,1838,5178,839
2,H1,Hills,3404,4534,3463,4535,3522,4680,3590,4569,3539,4380,3696,4679,3789,4750,3825,4681,3861,4622,3931,4655,3982,4560,3956,4455,3950,4386,4257,4592,4278,4501,4302,4567,4142,4664,3402,4661,3089,4691
1,H12,Hills,4827,3232,4830,3293,4683,3358,4806,3394,4986,3397,4699,3510,4648,3598,4685,3612,4735,3685,4715,3756,4805,3795,4881,3775,4944,3727,4741,4074,4853,4073,4815,4106,4677,3974,4705,3232,4661,2887
1,H6,Hills,1836,3419,2106,3284,2298,3707,2523,3545,2406,2939,2826,3821,3063,3965,3120,3809,3264,3659,3516,3797,3576,3473,3489,3221,3552,3032,4464,3647,4530,3329,4602,3485,4200,3788,1950,3764,876,3788
1,H9,Hills,6894,5525,6796,5485,6714,5235,6526,5421,6632,5727,6314,5235,6118,5043,6134,5169,5956,5277,5846,5255,5786,5473,5834,5577,5840,5739,5188,5333,5224,5479,5126,5397,5452,5227,6936,5215,7576,5189
1,L14,Lake,2926,3740,3036,3734,3152,3990,3286,3822,3230,3444,3518,4042,3726,4148,3742,4072,3854,3930,4016,4000,4060,3792,4010,3614,3964,3502,4656,3892,4642,3704,4698,3798,4422,4036,2946,3988,2280,4050
1,L17,Lake,5868,1316,5916,1496,5472,1682,5748,1847,6324,1790,5433,2228,5241,2528,5409,2540,5586,2735,5487,2945,5829,3032,6066,2933,6249,2900,5664,3908,5967,3902,5814,4022,5415,3581,5511,1364,5403,380
2,H9,Hills,1221,3354,1416,3246,1677,3711,1785,3474,1788,2787,2157,3795,2457,3903,2541,3774,2634,3582,2961,3765,2949,3438,2913,3054,2832,2925,3888,3522,3888,3171,3945,3324,3564,3813,1416,3651,336,3822
2,H18,Hills,4266,5936,4242,5860,4392,5833,4316,5740,4108,5771,4414,5650,4456,5521,4421,5528,4367,5457,4408,5386,4295,5374,4212,5392,4154,5390,4352,5068,4231,5079,4275,5045,4390,5199,4390,5901,4439,6265
1,H17,Hills,1786,3229,1975,3181,2152,3640,2365,3415,2278,2788,2725,3706,2953,3826,3073,3640,3166,3565,3490,3682,3535,3331,3499,3088,3481,2815,4501,3454,4360,3211,4564,3274,4147,3730,1933,3604,829,3655
2,L7,Lake,1714,3317,1858,3299,2050,3686,2263,3446,2185,2882,2602,3737,2917,3941,2932,3782,3094,3587,3337,3722,3373,3380,3355,3116,3274,2927,4327,3518,4261,3230,4384,3368,3940,3743,1741,3704,736,3794
1,H13,Hills,4479,5409,4459,5325,4603,5255,4530,5218,4317,5242,4628,5113,4690,4975,4621,4999,4592,4938,4627,4853,4479,4826,4418,4876,4348,4848,4571,4546,4478,4537,4494,4511,4610,4671,4614,5380,4639,5713
1,H1,Hills,6463,5209,6365,5247,6227,4977,6099,5103,6101,5477,5851,4919,5637,4801,5665,4871,5497,4993,5321,4915,5363,5165,5395,5315,5439,5417,4697,5029,4775,5223,4687,5175,4939,4869,6379,4963,7113,4883
1,L19,Lake,4113,6351,4117,6227,4393,6085,4205,5965,3821,6029,4405,5751,4559,5535,4445,5519,4311,5385,4391,5231,4161,5203,4003,5257,3887,5263,4275,4611,4077,4603,4183,4537,4413,4835,4363,6301,4451,6991
1,L6,Lake,6558,5048,6438,5048,6330,4772,6200,4942,6244,5346,5966,4744,5746,4610,5756,4718,5628,4838,5458,4776,5434,4978,5466,5164,5508,5280,4834,4894,4846,5066,4754,4986,5060,4736,6518,4794,7188,4736
2,H4,Hills,1868,3426,2057,3387,2267,3852,2468,3588,2396,3084,2789,3855,3149,4155,3110,3969,3284,3717,3527,3876,3590,3510,3530,3327,3491,3081,4472,3645,4484,3465,4640,3579,4193,3969,1943,3858,860,3897
2,L18,Lake,5579,2260,5611,2390,5339,2526,5505,2654,5887,2604,5283,2874,5161,3068,5269,3084,5395,3222,5329,3384,5551,3396,5725,3364,5837,3334,5449,4004,5613,3992,5533,4064,5281,3782,5345,2328,5261,1624
1,L2,Lake,6267,4933,6175,4951,6055,4681,5909,4855,5947,5215,5693,4653,5469,4523,5445,4611,5351,4725,5173,4653,5155,4879,5173,5075,5211,5171,4545,4783,4545,4963,4491,4901,4793,4643,6229,4681,6929,4617
1,H18,Hills,1690,3520,1792,3544,2107,3922,2212,3646,2155,3124,2632,3940,2845,4210,2932,4009,3073,3805,3340,3904,3394,3583,3328,3292,3238,3106,4300,3712,4273,3505,4387,3643,3973,4048,1705,3898,757,3961
1,H16,Hills,3866,7564,3839,7378,4301,7240,4025,6973,3485,7063,4346,6643,4547,6379,4349,6370,4226,6226,4346,5914,3992,5902,3704,5980,3500,5944,4070,5020,3749,4963,3929,4897,4247,5278,4214,7528,4337,8623
2,L9,Lake,7913,5340,7757,5355,7565,4977,7355,5223,7457,5793,7043,4929,6758,4734,6689,4860,6545,5058,6269,4968,6239,5259,6278,5544,6332,5733,5315,5142,5336,5412,5267,5283,5693,4917,7877,4953,8885,4875
1,L13,Lake,4246,6927,4230,6791,4510,6663,4356,6547,3950,6597,4544,6319,4660,6123,4560,6079,4444,5985,4520,5815,4310,5775,4128,5827,3994,5843,4414,5177,4198,5185,4314,5137,4554,5423,4492,6883,4576,7559
1,H11,Hills,5006,2326,5030,2456,4760,2532,4964,2712,5280,2600,4724,2894,4588,3118,4724,3082,4874,3236,4748,3418,4930,3474,5112,3386,5314,3326,4924,4068,5050,3996,5020,4120,4730,3754,4822,2324,4730,1666
1,H10,Hills,5100,2914,5130,3018,4878,3146,5056,3268,5416,3256,4822,3526,4718,3760,4808,3736,4974,3864,4872,4030,5028,4094,5286,4036,5344,3954,4928,4634,5124,4664,5054,4752,4820,4404,4898,2956,4820,2320
2,L14,Lake,1287,3700,1446,3655,1662,4105,1857,3847,1791,3280,2193,4111,2481,4342,2517,4150,2709,3997,2940,4120,2964,3778,2925,3499,2904,3301,3912,3916,3867,3634,3999,3763,3537,4156,1377,4078,330,4195
2,H6,Hills,5431,4727,5411,4696,5347,4563,5290,4677,5301,4857,5163,4571,5040,4487,5039,4539,4967,4613,4891,4583,4881,4693,4890,4789,4943,4848,4567,4655,4609,4739,4565,4701,4719,4552,5431,4590,5753,4532
1,L8,Lake,6420,4960,6296,4992,6168,4712,6038,4864,6074,5268,5808,4670,5610,4542,5576,4656,5460,4774,5296,4692,5286,4928,5328,5090,5348,5216,4656,4816,4684,5012,4624,4916,4892,4666,6380,4714,7058,4630
2,H8,Hills,5388,2607,5440,2665,5188,2817,5334,2941,5690,2907,5132,3139,4996,3359,5044,3371,5166,3497,5092,3657,5344,3741,5516,3711,5656,3643,5228,4295,5432,4303,5342,4375,5152,4105,5202,2607,5120,1913
1,H2,Hills,7552,5717,7444,5873,7120,5363,6994,5582,7069,6239,6571,5315,6316,5099,6313,5330,6094,5450,5884,5426,5800,5702,5857,6017,5890,6227,4912,5534,4978,5825,4879,5681,5329,5315,7417,5399,8551,5294
2,H5,Hills,5598,1818,5757,2100,5334,2235,5472,2484,6045,2397,5241,2706,4992,3036,5256,3144,5433,3318,5244,3522,5541,3621,5862,3483,6099,3375,5433,4434,5736,4389,5607,4581,5202,4056,5238,1863,5208,867
2,L6,Lake,3643,6345,3611,6241,3891,6089,3713,5967,3357,6023,3919,5741,4045,5557,3941,5511,3821,5399,3911,5241,3673,5209,3503,5261,3379,5279,3785,4593,3585,4617,3681,4565,3927,4843,3889,6301,3967,6999
