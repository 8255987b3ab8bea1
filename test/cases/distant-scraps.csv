view,column,row,x,y
v0,0,0,999.237,473.635
v0,1,0,971.560,460.718
v0,2,0,944.052,447.512
v0,3,0,916.335,434.909
v0,4,0,888.608,421.631
v0,5,0,861.307,408.774
v0,6,0,834.113,396.514
v0,7,0,807.117,383.559
v0,8,0,780.445,370.788
v0,0,1,1006.310,453.879
v0,1,1,978.566,440.194
v0,2,1,950.150,427.621
v0,3,1,922.502,414.455
v0,4,1,894.645,401.296
v0,5,1,867.169,388.699
v0,6,1,839.476,376.302
v0,7,1,812.458,363.339
v0,8,1,785.259,350.575
v0,0,2,1013.842,433.781
v0,1,2,984.889,420.460
v0,2,2,956.914,407.723
v0,3,2,928.834,394.521
v0,4,2,901.046,381.195
v0,5,2,872.802,368.078
v0,6,2,845.484,355.205
v0,7,2,817.560,342.545
v0,8,2,790.128,330.325
v0,0,3,1020.702,412.362
v0,1,3,992.465,399.755
v0,2,3,963.630,386.409
v0,3,3,935.633,373.687
v0,4,3,907.193,360.323
v0,5,3,878.731,347.339
v0,6,3,851.139,334.735
v0,7,3,822.851,321.625
v0,8,3,795.142,308.845
v0,0,4,1028.211,391.946
v0,1,4,999.109,378.513
v0,2,4,970.410,365.152
v0,3,4,941.564,352.326
v0,4,4,913.217,339.310
v0,5,4,884.781,326.252
v0,6,4,856.394,313.109
v0,7,4,828.701,300.091
v0,8,4,800.070,287.156
v0,0,5,1035.775,370.795
v0,1,5,1006.544,357.173
v0,2,5,977.233,343.797
v0,3,5,948.369,330.965
v0,4,5,919.923,317.635
v0,5,5,891.059,304.542
v0,6,5,862.641,291.290
v0,7,5,834.296,278.523
v0,8,5,806.114,265.346
v1,0,0,723.235,379.058
v1,1,0,690.881,352.362
v1,2,0,658.772,326.500
v1,3,0,626.848,300.269
v1,4,0,595.564,274.416
v1,5,0,564.430,249.283
v1,6,0,533.303,223.630
v1,7,0,502.417,198.627
v1,8,0,472.193,174.278
v1,0,1,739.321,349.605
v1,1,1,706.503,322.447
v1,2,1,673.977,296.052
v1,3,1,641.992,270.228
v1,4,1,609.942,243.909
v1,5,1,578.308,218.368
v1,6,1,546.707,193.088
v1,7,1,515.662,168.069
v1,8,1,485.418,142.797
v1,0,2,755.594,318.540
v1,1,2,722.283,292.001
v1,2,2,689.458,265.282
v1,3,2,656.912,239.173
v1,4,2,624.303,212.854
v1,5,2,592.711,187.290
v1,6,2,560.606,161.680
v1,7,2,529.761,136.507
v1,8,2,497.787,111.071
v1,0,3,772.342,287.034
v1,1,3,738.057,260.530
v1,2,3,705.075,233.831
v1,3,3,672.335,207.125
v1,4,3,639.316,180.770
v1,5,3,606.924,154.829
v1,6,3,574.923,129.351
v1,7,3,542.866,103.857
v1,8,3,511.472,78.904
v1,0,4,789.197,255.221
v1,1,4,754.936,228.310
v1,2,4,721.150,201.622
v1,3,4,687.978,174.563
v1,4,4,654.341,148.672
v1,5,4,621.712,122.568
v1,6,4,589.340,96.922
v1,7,4,557.049,71.379
v1,8,4,524.833,45.751
v1,0,5,806.673,222.914
v1,1,5,771.867,195.489
v1,2,5,737.587,168.430
v1,3,5,703.681,141.941
v1,4,5,670.120,114.994
v1,5,5,636.624,88.819
v1,6,5,604.034,63.293
v1,7,5,571.693,37.524
v1,8,5,539.003,11.863
v2,0,0,1008.076,170.325
v2,1,0,985.787,190.839
v2,2,0,962.848,211.553
v2,3,0,938.982,232.572
v2,4,0,914.606,254.542
v2,5,0,890.710,276.681
v2,6,0,865.077,299.065
v2,7,0,839.223,322.154
v2,8,0,812.946,345.824
v2,0,1,978.283,139.918
v2,1,1,955.337,159.845
v2,2,1,932.015,180.262
v2,3,1,908.078,201.153
v2,4,1,883.832,221.944
v2,5,1,858.921,243.692
v2,6,1,833.586,265.967
v2,7,1,807.166,289.056
v2,8,1,780.465,312.447
v2,0,2,948.888,109.203
v2,1,2,925.584,128.677
v2,2,2,901.623,149.159
v2,3,2,877.450,168.939
v2,4,2,852.934,190.392
v2,5,2,827.695,211.504
v2,6,2,801.911,233.246
v2,7,2,775.601,255.815
v2,8,2,748.324,278.718
v2,0,3,918.699,78.798
v2,1,3,894.884,98.246
v2,2,3,871.380,117.551
v2,3,3,847.239,137.330
v2,4,3,822.002,158.041
v2,5,3,796.280,179.141
v2,6,3,770.462,200.749
v2,7,3,743.881,222.801
v2,8,3,716.521,244.897
v2,0,4,888.897,48.204
v2,1,4,865.385,67.132
v2,2,4,841.269,86.425
v2,3,4,816.437,106.196
v2,4,4,791.046,126.305
v2,5,4,765.609,147.025
v2,6,4,739.172,167.939
v2,7,4,712.385,189.481
v2,8,4,684.634,211.149
v2,0,5,859.404,17.711
v2,1,5,835.690,36.714
v2,2,5,811.171,55.644
v2,3,5,786.148,74.812
v2,4,5,760.908,94.479
v2,5,5,734.304,114.811
v2,6,5,707.780,135.515
v2,7,5,680.684,156.614
v2,8,5,652.423,178.153
v3,0,0,898.316,249.407
v3,1,0,929.730,230.360
v3,2,0,961.316,210.885
v3,3,0,992.614,191.745
v3,4,0,1024.365,172.626
v3,5,0,1056.152,153.298
v3,6,0,1087.897,133.784
v3,7,0,1119.598,114.028
v3,8,0,1151.514,94.398
v3,0,1,915.374,278.705
v3,1,1,947.030,259.715
v3,2,1,978.456,240.111
v3,3,1,1010.232,221.308
v3,4,1,1041.869,201.280
v3,5,1,1074.232,182.232
v3,6,1,1105.997,162.836
v3,7,1,1138.502,143.203
v3,8,1,1170.321,123.822
v3,0,2,932.610,308.546
v3,1,2,964.525,289.707
v3,2,2,996.187,270.038
v3,3,2,1027.727,250.953
v3,4,2,1059.870,231.726
v3,5,2,1092.548,211.977
v3,6,2,1124.486,192.189
v3,7,2,1156.818,172.483
v3,8,2,1189.247,153.284
v3,0,3,949.818,339.243
v3,1,3,982.141,319.625
v3,2,3,1013.865,300.252
v3,3,3,1046.111,281.227
v3,4,3,1078.119,261.522
v3,5,3,1110.879,242.306
v3,6,3,1142.958,222.203
v3,7,3,1175.439,202.546
v3,8,3,1207.959,182.859
v3,0,4,967.409,369.063
v3,1,4,999.760,350.309
v3,2,4,1031.813,330.666
v3,3,4,1064.448,311.410
v3,4,4,1096.492,291.788
v3,5,4,1129.247,272.218
v3,6,4,1161.898,252.773
v3,7,4,1194.929,233.092
v3,8,4,1226.999,213.200
v3,0,5,985.175,400.238
v3,1,5,1017.828,381.493
v3,2,5,1050.125,361.719
v3,3,5,1082.850,342.289
v3,4,5,1115.201,322.901
v3,5,5,1147.849,302.870
v3,6,5,1180.862,283.370
v3,7,5,1213.962,263.819
v3,8,5,1247.030,243.821
v4,0,0,396.198,410.347
v4,1,0,385.403,405.985
v4,2,0,375.099,401.956
v4,0,1,399.486,398.173
v4,1,1,388.975,394.300
v4,2,1,378.886,389.786
v5,0,0,510.151,152.795
v5,1,0,518.276,148.395
v5,2,0,526.926,144.341
v5,0,1,517.160,162.773
v5,1,1,525.809,158.600
v5,2,1,534.727,154.459
