view,column,row,x,y
v1,0,0,669.674,1985.811
v1,1,0,1027.299,1818.395
v1,2,0,1411.945,1643.48
v1,3,0,1818.285,1465.342
v1,4,0,2237.298,1287.142
v1,5,0,2660.07,1114.132
v1,6,0,3074.759,950.096
v1,7,0,3472.683,798.519
v1,8,0,3846.412,661.131
v1,0,1,887.571,2330.614
v1,1,1,1237.281,2177.156
v1,2,1,1610.834,2016.089
v1,3,1,2002.413,1848.601
v1,4,1,2404.687,1679.326
v1,5,1,2808.183,1511.36
v1,6,1,3204.189,1348.865
v1,7,1,3583.798,1194.981
v1,8,1,3941.152,1052.126
v1,0,2,1098.545,2644.525
v1,1,2,1439.107,2504.3
v1,2,2,1800.037,2354.857
v1,3,2,2175.565,2198.841
v1,4,2,2559.312,2037.817
v1,5,2,2943.502,1876.021
v1,6,2,3319.456,1716.586
v1,7,2,3680.598,1562.883
v1,8,2,4021.386,1416.494
v1,0,3,1299.418,2928.078
v1,1,3,1629.41,2798.891
v1,2,3,1976.603,2660.49
v1,3,3,2335.462,2513.74
v1,4,3,2700.268,2361.591
v1,5,3,3064.706,2205.858
v1,6,3,3420.846,2051.038
v1,7,3,3763.931,1898.811
v1,8,3,4088.74,1751.672
v1,0,4,1487.833,3180.878
v1,1,4,1806.682,3061.203
v1,2,4,2139.227,2932.302
v1,3,4,2481.193,2794.85
v1,4,4,2827.435,2650.549
v1,5,4,3172.264,2502.281
v1,6,4,3510.127,2352.206
v1,7,4,3835.142,2202.565
v1,8,4,4143.911,2056.732
v1,0,5,1663.388,3406.305
v1,1,5,1969.663,3294.226
v1,2,5,2287.319,3173.589
v1,3,5,2613.076,3044.171
v1,4,5,2941.843,2907.671
v1,5,5,3267.726,2766.162
v1,6,5,3587.52,2621.351
v1,7,5,3896.401,2476.41
v1,8,5,4189.66,2333.016
v2,0,0,2511.083,620.676
v2,1,0,2927.264,691.491
v2,2,0,3317.079,764.993
v2,3,0,3676.534,840.16
v2,4,0,4004.051,913.74
v2,5,0,4299.55,985.123
v2,6,0,4564.838,1052.887
v2,7,0,4802.547,1117.005
v2,8,0,5015.841,1176.42
v2,0,1,2471.478,1037.685
v2,1,1,2898.361,1098.566
v2,2,1,3297.996,1160.691
v2,3,1,3665.551,1222.185
v2,4,1,3998.47,1282.083
v2,5,1,4298.527,1338.946
v2,6,1,4566.862,1392.405
v2,7,1,4806.485,1441.774
v2,8,1,5020.708,1488.073
v2,0,2,2432.286,1478.238
v2,1,2,2867.689,1527.496
v2,2,2,3274.463,1575.765
v2,3,2,3647.67,1621.807
v2,4,2,3985.816,1665.845
v2,5,2,4289.264,1706.263
v2,6,2,4560.564,1742.856
v2,7,2,4801.427,1776.963
v2,8,2,5017.338,1807.73
v2,0,3,2394.44,1933.756
v2,1,3,2835.077,1970.402
v2,2,3,3246.365,2002.642
v2,3,3,3623.847,2032.199
v2,4,3,3965.336,2057.933
v2,5,3,4271.208,2080.367
v2,6,3,4544.306,2100.099
v2,7,3,4787.859,2117.252
v2,8,3,5004.749,2132.139
v2,0,4,2359.188,2393.415
v2,1,4,2801.23,2415.929
v2,2,4,3214.148,2432.786
v2,3,4,3593.051,2444.635
v2,4,4,3936.721,2452.19
v2,5,4,4244.719,2456.875
v2,6,4,4519.66,2458.434
v2,7,4,4764.472,2458.949
v2,8,4,4983.274,2458.104
v2,0,5,2327.343,2844.998
v2,1,5,2766.803,2854.34
v2,2,5,3178.74,2855.912
v2,3,5,3557.203,2850.872
v2,4,5,3900.734,2841.208
v2,5,5,4209.329,2828.381
v2,6,5,4485.666,2813.199
v2,7,5,4732.196,2796.946
v2,8,5,4953.087,2780.871
v3,0,0,1550.968,2604.6
v3,1,0,1903.087,2516.868
v3,2,0,2277.418,2420.483
v3,3,0,2668.563,2316.415
v3,4,0,3070.526,2206.71
v3,5,0,3474.851,2092.853
v3,6,0,3872.239,1977.616
v3,7,0,4255.741,1863.097
v3,8,0,4618.304,1751.545
v3,0,1,1714.074,2882.506
v3,1,1,2053.394,2805.119
v3,2,1,2411.22,2719.025
v3,3,1,2783.206,2624.758
v3,4,1,3163.797,2523.858
v3,5,1,3545.31,2416.761
v3,6,1,3921.335,2306.546
v3,7,1,4284.081,2194.847
v3,8,1,4628.981,2084.053
v3,0,2,1864.506,3129.874
v3,1,2,2190.225,3060.863
v3,2,2,2531.902,2983.163
v3,3,2,2885.403,2897.013
v3,4,2,3244.881,2803.192
v3,5,2,3605.363,2703.034
v3,6,2,3960.15,2598.181
v3,7,2,4303.656,2490.398
v3,8,2,4632.318,2381.878
v3,0,3,2002.822,3348.956
v3,1,3,2314.765,3286.737
v3,2,3,2640.882,3215.789
v3,3,3,2975.529,3136.596
v3,4,3,3315.558,3048.989
v3,5,3,3655.76,2955.446
v3,6,3,3991.245,2856.0
v3,7,3,4317.035,2752.719
v3,8,3,4629.316,2647.238
v3,0,4,2129.27,3543.362
v3,1,4,2428.22,3485.848
v3,2,4,2737.726,3420.9
v3,3,4,3055.782,3347.979
v3,4,4,3377.833,3266.102
v3,5,4,3699.396,3177.762
v3,6,4,4016.279,3083.697
v3,7,4,4325.064,2985.211
v3,8,4,4622.555,2883.688
v3,2,5,2825.502,3601.914
v3,3,5,3127.095,3533.41
v3,4,5,3431.671,3457.356
v3,5,5,3735.9,3374.278
v3,6,5,4036.343,3285.384
v3,7,5,4329.692,3191.59
v3,8,5,4613.149,3094.517
v4,0,0,4129.564,3503.415
v4,1,0,4416.246,3211.801
v4,2,0,4659.533,2947.995
v4,3,0,4866.395,2711.916
v4,4,0,5041.74,2501.548
v4,5,0,5191.171,2314.496
v4,6,0,5320.209,2147.967
v4,7,0,5431.656,1999.943
v4,1,1,4383.081,3486.52
v4,2,1,4617.408,3228.675
v4,3,1,4819.577,2993.728
v4,4,1,4992.771,2780.946
v4,5,1,5142.546,2589.351
v4,6,1,5272.543,2416.44
v4,7,1,5386.022,2260.7
v4,2,2,4575.972,3470.97
v4,3,2,4772.351,3240.648
v4,4,2,4943.441,3029.311
v4,5,2,5092.853,2835.496
v4,6,2,5223.954,2659.641
v4,7,2,5338.501,2499.508
v4,8,2,5439.993,2353.62
v4,3,3,4727.222,3457.539
v4,4,3,4895.254,3249.487
v4,5,3,5043.554,3057.775
v4,6,3,5174.095,2880.619
v4,7,3,5290.204,2717.91
v4,8,3,5393.131,2568.748
v4,4,4,4848.9,3445.837
v4,5,4,4995.374,3256.523
v4,6,4,5126.035,3080.93
v4,7,4,5242.213,2917.802
v4,8,4,5345.629,2766.767
v4,4,5,4805.27,3620.967
v4,5,5,4949.019,3436.037
v4,6,5,5078.561,3262.431
v4,7,5,5194.723,3100.206
v4,8,5,5298.78,2949.178
v5,6,0,1902.716,76.003
v5,7,0,2131.177,199.442
v5,8,0,2346.299,319.102
v5,4,1,1284.516,80.345
v5,5,1,1544.125,203.439
v5,6,1,1791.487,323.433
v5,7,1,2025.601,439.752
v5,8,1,2246.065,552.137
v5,2,2,601.692,111.16
v5,3,2,889.343,232.44
v5,4,2,1165.327,350.508
v5,5,2,1429.671,465.698
v5,6,2,1682.17,578.409
v5,7,2,1920.871,686.99
v5,8,2,2145.44,791.325
v5,1,3,176.623,286.129
v5,2,3,481.1,404.167
v5,3,3,771.667,517.102
v5,4,3,1050.576,627.022
v5,5,3,1318.81,734.278
v5,6,3,1575.216,838.438
v5,7,3,1817.877,938.553
v5,8,3,2046.814,1034.094
v5,1,4,62.453,592.153
v5,2,4,367.96,701.374
v5,3,4,660.282,805.834
v5,4,4,941.997,907.722
v5,5,4,1212.858,1006.196
v5,6,4,1471.922,1101.493
v5,7,4,1717.724,1192.616
v5,8,4,1949.567,1279.507
v5,2,5,264.235,999.787
v5,3,5,557.269,1096.361
v5,4,5,840.077,1189.458
v5,5,5,1112.715,1279.522
v5,6,5,1373.652,1364.952
v5,7,5,1621.595,1447.065
v5,8,5,1855.622,1524.458
v6,0,0,440.971,1715.143
v6,1,0,674.267,1720.814
v6,2,0,921.81,1726.749
v6,3,0,1183.703,1733.42
v6,4,0,1459.865,1740.619
v6,5,0,1748.181,1748.218
v6,6,0,2046.31,1756.532
v6,7,0,2351.599,1764.928
v6,8,0,2661.126,1773.84
v6,0,1,355.082,1961.341
v6,1,1,593.582,1973.054
v6,2,1,847.059,1984.851
v6,3,1,1116.728,1997.155
v6,4,1,1401.873,2009.037
v6,5,1,1700.858,2020.716
v6,6,1,2010.622,2032.034
v6,7,1,2328.653,2042.171
v6,8,1,2651.253,2052.394
v6,0,2,269.237,2224.7
v6,1,2,513.313,2243.455
v6,2,2,773.292,2261.958
v6,3,2,1050.198,2280.538
v6,4,2,1343.838,2298.241
v6,5,2,1652.876,2314.819
v6,6,2,1974.459,2330.035
v6,7,2,2304.622,2343.053
v6,8,2,2640.832,2354.249
v6,0,3,184.181,2504.287
v6,1,3,434.209,2530.913
v6,2,3,700.509,2557.132
v6,3,3,984.634,2583.103
v6,4,3,1286.384,2607.742
v6,5,3,1605.429,2630.125
v6,6,3,1937.976,2650.101
v6,7,3,2281.189,2666.15
v6,8,3,2629.645,2678.098
v6,0,4,100.005,2800.365
v6,1,4,356.907,2834.509
v6,2,4,629.76,2869.409
v6,3,4,921.222,2903.333
v6,4,4,1231.829,2935.467
v6,5,4,1560.035,2964.172
v6,6,4,1903.226,2989.499
v6,7,4,2257.833,3008.907
v6,8,4,2618.461,3022.505
v6,0,5,15.758,3112.331
v6,1,5,281.309,3153.634
v6,2,5,562.665,3196.705
v6,3,5,861.604,3239.139
v6,4,5,1180.229,3279.045
v6,5,5,1517.06,3315.42
v6,6,5,1870.28,3345.728
v6,7,5,2235.248,3368.949
v6,8,5,2606.734,3384.112
v7,0,0,2168.248,1572.232
v7,1,0,2496.436,1525.472
v7,2,0,2826.277,1479.689
v7,3,0,3153.176,1436.252
v7,4,0,3472.887,1394.584
v7,5,0,3782.051,1355.739
v7,6,0,4077.172,1320.304
v7,7,0,4356.62,1287.88
v7,8,0,4619.111,1258.095
v7,0,1,2226.569,1853.889
v7,1,1,2541.569,1809.663
v7,2,1,2857.466,1765.57
v7,3,1,3170.424,1722.123
v7,4,1,3477.238,1679.397
v7,5,1,3774.145,1638.066
v7,6,1,4058.865,1599.291
v7,7,1,4329.153,1562.099
v7,8,1,4584.216,1527.545
v7,0,2,2281.877,2111.702
v7,1,2,2583.005,2070.578
v7,2,2,2885.25,2027.659
v7,3,2,3185.136,1984.931
v7,4,2,3478.807,1941.584
v7,5,2,3763.962,1899.01
v7,6,2,4038.043,1857.633
v7,7,2,4299.302,1816.895
v7,8,2,4546.002,1778.176
v7,0,3,2333.852,2347.331
v7,1,3,2622.258,2307.889
v7,2,3,2910.777,2267.121
v7,3,3,3197.377,2224.818
v7,4,3,3478.717,2181.646
v7,5,3,3752.219,2138.382
v7,6,3,4015.965,2095.033
v7,7,3,4267.86,2052.447
v7,8,3,4507.305,2010.582
v7,0,4,2382.026,2561.862
v7,1,4,2657.336,2524.398
v7,2,4,2933.696,2484.608
v7,3,4,3207.403,2443.413
v7,4,4,3476.77,2401.165
v7,5,4,3739.077,2357.273
v7,6,4,3992.89,2312.836
v7,7,4,4235.989,2268.941
v7,8,4,4467.696,2224.85
v7,0,5,2426.792,2756.404
v7,1,5,2690.236,2721.002
v7,2,5,2954.034,2683.17
v7,3,5,3216.253,2642.843
v7,4,5,3473.704,2600.783
v7,5,5,3725.353,2557.228
v7,6,5,3969.087,2513.079
v7,7,5,4203.568,2467.814
v7,8,5,4428.635,2422.822
v8,0,0,1199.517,459.604
v8,1,0,1607.99,440.609
v8,2,0,2002.426,431.435
v8,3,0,2376.042,430.783
v8,4,0,2725.328,437.592
v8,5,0,3047.677,449.382
v8,6,0,3342.569,464.928
v8,7,0,3610.405,483.738
v8,8,0,3853.528,504.341
v8,0,1,1222.452,845.254
v8,1,1,1642.153,816.933
v8,2,1,2045.07,796.544
v8,3,1,2426.846,783.914
v8,4,1,2781.817,777.546
v8,5,1,3108.076,776.472
v8,6,1,3405.786,779.478
v8,7,1,3675.262,785.341
v8,8,1,3918.326,793.567
v8,0,2,1256.609,1256.944
v8,1,2,1683.761,1217.353
v8,2,2,2094.639,1184.525
v8,3,2,2481.81,1157.792
v8,4,2,2840.795,1137.092
v8,5,2,3169.687,1120.614
v8,6,2,3468.593,1108.465
v8,7,2,3738.068,1099.957
v8,8,2,3980.57,1093.86
v8,0,3,1301.947,1687.445
v8,1,3,1734.649,1636.413
v8,2,3,2149.63,1589.744
v8,3,3,2539.679,1547.42
v8,4,3,2900.543,1510.554
v8,5,3,3230.7,1477.844
v8,6,3,3528.921,1449.544
v8,7,3,3797.78,1425.072
v8,8,3,4039.043,1403.629
v8,0,4,1360.215,2128.373
v8,1,4,1794.19,2064.962
v8,2,4,2209.622,2004.224
v8,3,4,2599.962,1946.698
v8,4,4,2960.691,1892.317
v8,5,4,3289.457,1842.488
v8,6,4,3586.419,1797.136
v8,7,4,3853.905,1755.864
v8,8,4,4093.224,1718.763
v8,0,5,1429.204,2569.552
v8,1,5,1860.696,2494.95
v8,2,5,2274.093,2420.23
v8,3,5,2661.176,2346.618
v8,4,5,3019.083,2275.623
v8,5,5,3345.518,2208.868
v8,6,5,3640.133,2146.591
v8,7,5,3905.069,2088.796
v8,8,5,4141.998,2035.766
