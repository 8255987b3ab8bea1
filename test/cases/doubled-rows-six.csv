view,column,row,x,y
v0,0,0,941.942,620.008
v0,1,0,883.356,621.151
v0,2,0,823.631,622.489
v0,3,0,763.628,623.087
v0,4,0,703.558,624.054
v0,5,0,643.562,624.668
v0,6,0,583.393,624.966
v0,7,0,523.646,625.191
v0,8,0,463.408,625.307
v0,0,2,942.266,560.120
v0,1,2,883.192,561.516
v0,2,2,823.417,562.438
v0,3,2,763.694,563.434
v0,4,2,703.139,564.262
v0,5,2,642.888,564.792
v0,6,2,582.445,565.461
v0,7,2,522.301,565.576
v0,8,2,462.458,565.700
v0,0,4,942.228,500.621
v0,1,4,883.167,501.709
v0,2,4,823.318,502.392
v0,3,4,763.038,503.235
v0,4,4,703.004,504.163
v0,5,4,642.317,504.476
v0,6,4,581.826,505.092
v0,7,4,521.809,505.296
v0,8,4,461.557,505.485
v0,0,6,942.424,440.547
v0,1,6,883.059,441.315
v0,2,6,823.030,442.031
v0,3,6,762.952,442.750
v0,4,6,702.570,443.225
v0,5,6,641.942,443.720
v0,6,6,581.345,444.370
v0,7,6,520.972,444.777
v0,8,6,460.541,445.285
v0,0,8,942.085,380.226
v0,1,8,882.624,380.901
v0,2,8,822.729,381.579
v0,3,8,762.470,382.142
v0,4,8,702.055,382.483
v0,5,8,641.247,383.302
v0,6,8,580.806,383.429
v0,7,8,520.132,384.021
v0,8,8,459.986,384.452
v0,0,10,941.735,319.913
v0,1,10,882.076,320.565
v0,2,10,822.447,320.680
v0,3,10,762.093,321.348
v0,4,10,701.308,321.555
v0,5,10,640.537,322.298
v0,6,10,580.083,322.566
v0,7,10,519.706,323.196
v0,8,10,459.479,323.843
v1,0,0,776.018,343.406
v1,1,0,780.242,317.712
v1,2,0,783.746,292.748
v1,3,0,787.328,267.542
v1,4,0,791.430,242.278
v1,5,0,794.889,217.036
v1,6,0,798.505,192.023
v1,7,0,802.266,167.190
v1,8,0,805.585,142.161
v1,0,1,801.227,347.132
v1,1,1,805.059,321.562
v1,2,1,808.719,296.345
v1,3,1,812.382,271.258
v1,4,1,816.089,245.888
v1,5,1,819.715,220.849
v1,6,1,823.141,195.933
v1,7,1,826.943,170.581
v1,8,1,830.632,145.756
v1,0,2,825.910,350.528
v1,1,2,830.026,325.851
v1,2,2,833.725,300.126
v1,3,2,837.305,275.023
v1,4,2,840.964,249.766
v1,5,2,844.582,224.679
v1,6,2,848.199,199.946
v1,7,2,852.079,175.088
v1,8,2,855.264,149.760
v1,0,3,851.111,354.533
v1,1,3,854.984,329.513
v1,2,3,858.456,304.417
v1,3,3,862.526,278.859
v1,4,3,865.948,254.085
v1,5,3,869.459,228.686
v1,6,3,872.937,203.761
v1,7,3,876.610,178.815
v1,8,3,880.381,153.458
v1,0,4,876.158,358.217
v1,1,4,880.068,332.878
v1,2,4,883.352,307.671
v1,3,4,887.123,282.927
v1,4,4,890.587,257.619
v1,5,4,894.356,232.659
v1,6,4,898.026,207.698
v1,7,4,901.601,183.186
v1,8,4,904.774,157.886
v1,0,5,900.379,362.056
v1,1,5,904.409,336.862
v1,2,5,907.986,311.659
v1,3,5,912.063,286.594
v1,4,5,915.851,261.656
v1,5,5,919.126,236.508
v1,6,5,922.505,211.563
v1,7,5,925.904,186.773
v1,8,5,929.788,162.002
v2,0,0,1018.462,50.148
v2,1,0,1044.601,98.938
v2,2,0,1070.815,147.334
v2,3,0,1096.735,195.843
v2,4,0,1122.251,244.844
v2,5,0,1147.389,293.535
v2,6,0,1172.213,342.092
v2,7,0,1196.427,389.815
v2,8,0,1220.381,437.805
v2,0,1,971.450,75.513
v2,1,1,997.947,123.951
v2,2,1,1024.101,172.732
v2,3,1,1050.318,221.714
v2,4,1,1076.010,270.361
v2,5,1,1101.629,319.282
v2,6,1,1126.470,368.116
v2,7,1,1150.811,416.545
v2,8,1,1175.023,464.460
v2,0,2,924.142,100.684
v2,1,2,950.560,149.678
v2,2,2,977.343,198.314
v2,3,2,1003.210,247.673
v2,4,2,1029.066,296.638
v2,5,2,1054.651,345.820
v2,6,2,1080.098,394.414
v2,7,2,1104.709,442.975
v2,8,2,1129.165,490.955
v2,0,3,875.905,126.358
v2,1,3,902.749,175.396
v2,2,3,929.223,224.746
v2,3,3,955.457,273.927
v2,4,3,981.578,322.817
v2,5,3,1007.380,372.354
v2,6,3,1033.038,420.951
v2,7,3,1057.631,469.694
v2,8,3,1082.811,517.903
v2,0,4,827.869,152.259
v2,1,4,854.435,201.515
v2,2,4,880.938,250.893
v2,3,4,907.259,300.208
v2,4,4,933.471,349.462
v2,5,4,959.442,398.747
v2,6,4,985.306,448.060
v2,7,4,1010.375,496.474
v2,8,4,1035.285,544.600
v2,0,5,778.895,178.642
v2,1,5,805.823,227.801
v2,2,5,832.054,277.275
v2,3,5,858.669,326.984
v2,4,5,885.022,376.104
v2,5,5,911.072,425.308
v2,6,5,936.847,474.668
v2,7,5,962.657,523.293
v2,8,5,987.512,571.333
v3,1,0,429.260,16.504
v3,2,0,456.263,57.829
v3,3,0,483.664,99.908
v3,4,0,511.236,141.985
v3,5,0,539.037,184.796
v3,6,0,566.974,227.802
v3,7,0,595.047,270.832
v3,8,0,623.196,313.938
v3,0,1,360.419,3.291
v3,1,1,386.637,44.665
v3,2,1,414.035,86.066
v3,3,1,441.106,128.046
v3,4,1,468.454,170.329
v3,5,1,496.085,213.182
v3,6,1,524.102,255.933
v3,7,1,552.026,299.500
v3,8,1,580.479,342.577
v3,0,2,318.195,31.582
v3,1,2,344.830,72.345
v3,2,2,371.078,113.895
v3,3,2,398.409,155.877
v3,4,2,425.852,198.908
v3,5,2,453.235,241.428
v3,6,2,481.037,284.112
v3,7,2,509.277,327.771
v3,8,2,537.369,370.827
v3,0,3,276.851,59.415
v3,1,3,302.433,100.627
v3,2,3,329.547,142.480
v3,3,3,355.926,184.647
v3,4,3,383.407,227.018
v3,5,3,410.789,269.922
v3,6,3,438.415,312.604
v3,7,3,466.340,356.007
v3,8,3,494.283,399.328
v3,0,4,235.143,87.932
v3,1,4,261.251,129.077
v3,2,4,287.284,170.902
v3,3,4,314.266,212.794
v3,4,4,340.778,255.399
v3,5,4,368.317,298.233
v3,6,4,396.015,341.209
v3,7,4,423.594,384.085
v3,8,4,451.794,427.344
v3,0,5,194.186,115.923
v3,1,5,219.943,157.142
v3,2,5,245.774,199.024
v3,3,5,272.321,241.324
v3,4,5,299.072,283.744
v3,5,5,326.569,326.359
v3,6,5,354.004,368.971
v3,7,5,381.468,412.072
v3,8,5,409.450,455.414
v4,0,0,281.140,43.451
v4,1,0,316.389,60.976
v4,2,0,351.473,78.548
v4,3,0,387.401,96.865
v4,4,0,423.151,115.172
v4,5,0,459.581,133.278
v4,6,0,496.194,151.836
v4,7,0,532.987,170.520
v4,8,0,569.772,189.454
v4,0,1,262.539,79.693
v4,1,1,297.239,97.504
v4,2,1,332.796,115.308
v4,3,1,368.241,133.305
v4,4,1,404.205,151.893
v4,5,1,440.568,170.508
v4,6,1,477.027,189.143
v4,7,1,513.871,207.777
v4,8,1,550.562,226.397
v4,0,2,243.956,116.160
v4,1,2,278.818,133.966
v4,2,2,313.814,151.846
v4,3,2,349.744,170.137
v4,4,2,385.471,188.463
v4,5,2,421.626,207.494
v4,6,2,458.173,225.598
v4,7,2,494.528,244.701
v4,8,2,532.076,263.291
v4,0,3,225.046,152.503
v4,1,3,259.946,170.653
v4,2,3,295.190,188.711
v4,3,3,330.707,207.111
v4,4,3,366.346,225.428
v4,5,3,402.791,244.310
v4,6,3,439.218,263.083
v4,7,3,475.833,281.926
v4,8,3,512.870,300.871
v4,0,4,206.738,188.931
v4,1,4,241.272,206.924
v4,2,4,276.537,225.366
v4,3,4,312.070,243.733
v4,4,4,347.693,262.800
v4,5,4,384.113,281.270
v4,6,4,420.456,300.078
v4,7,4,456.858,318.981
v4,8,4,493.827,338.032
v4,0,5,188.195,225.536
v4,1,5,222.971,243.814
v4,2,5,258.247,262.133
v4,3,5,293.539,280.702
v4,4,5,329.273,299.478
v4,5,5,365.491,318.385
v4,6,5,401.484,337.107
v4,7,5,438.295,356.136
v4,8,5,474.869,375.335
v5,0,0,515.722,326.326
v5,1,0,506.479,349.754
v5,2,0,496.865,373.375
v5,3,0,487.650,396.548
v5,4,0,478.091,419.735
v5,5,0,468.939,442.727
v5,6,0,459.786,466.148
v5,7,0,450.496,489.467
v5,8,0,441.558,512.321
v5,0,1,492.618,316.921
v5,1,1,483.209,340.090
v5,2,1,473.860,363.769
v5,3,1,464.763,386.941
v5,4,1,455.294,410.041
v5,5,1,445.891,433.780
v5,6,1,436.785,456.552
v5,7,1,427.308,479.939
v5,8,1,418.431,503.060
v5,0,2,470.045,307.544
v5,1,2,460.258,330.495
v5,2,2,450.839,353.967
v5,3,2,441.581,377.238
v5,4,2,431.951,400.754
v5,5,2,422.908,424.121
v5,6,2,413.716,447.234
v5,7,2,404.367,470.243
v5,8,2,395.132,493.425
v5,0,3,446.690,297.880
v5,1,3,437.082,321.104
v5,2,3,427.747,344.677
v5,3,3,418.399,367.956
v5,4,3,409.001,391.265
v5,5,3,399.958,414.417
v5,6,3,390.638,437.489
v5,7,3,381.769,460.978
v5,8,3,372.490,483.893
v5,0,4,423.543,288.720
v5,1,4,414.181,311.841
v5,2,4,404.871,335.346
v5,3,4,395.948,358.545
v5,4,4,386.517,381.450
v5,5,4,377.033,405.203
v5,6,4,367.806,427.948
v5,7,4,359.061,451.038
v5,8,4,349.870,474.410
v5,0,5,400.696,279.200
v5,1,5,391.788,302.351
v5,2,5,382.213,325.724
v5,3,5,372.620,349.161
v5,4,5,363.471,372.391
v5,5,5,354.376,395.504
v5,6,5,345.436,418.669
v5,7,5,336.061,441.530
v5,8,5,327.173,464.926
