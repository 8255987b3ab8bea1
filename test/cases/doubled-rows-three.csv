view,column,row,x,y
v0,0,0,652.456,583.149
v0,1,0,669.479,560.746
v0,2,0,686.763,537.701
v0,3,0,704.175,514.636
v0,4,0,721.343,491.601
v0,5,0,739.179,468.068
v0,6,0,756.459,444.575
v0,7,0,774.089,420.679
v0,8,0,791.724,397.035
v0,0,2,675.303,598.251
v0,1,2,692.445,575.806
v0,2,2,709.637,552.769
v0,3,2,726.875,530.133
v0,4,2,744.511,507.009
v0,5,2,761.669,483.633
v0,6,2,778.922,460.671
v0,7,2,796.522,437.160
v0,8,2,814.018,413.464
v0,0,4,698.073,613.002
v0,1,4,714.964,590.701
v0,2,4,731.945,567.861
v0,3,4,749.465,545.010
v0,4,4,766.469,522.324
v0,5,4,783.871,499.544
v0,6,4,801.255,476.161
v0,7,4,818.534,453.106
v0,8,4,835.856,429.531
v0,0,6,720.166,627.453
v0,1,6,737.520,605.181
v0,2,6,754.141,582.848
v0,3,6,771.426,560.010
v0,4,6,788.650,537.483
v0,5,6,806.052,515.166
v0,6,6,823.053,491.469
v0,7,6,840.166,468.684
v0,8,6,857.699,445.476
v0,0,8,742.316,641.331
v0,1,8,759.594,619.519
v0,2,8,776.163,597.402
v0,3,8,793.250,574.945
v0,4,8,810.574,552.452
v0,5,8,827.691,529.922
v0,6,8,844.708,507.239
v0,7,8,862.012,484.252
v0,8,8,879.209,461.263
v0,0,10,764.019,655.688
v0,1,10,780.970,633.485
v0,2,10,797.698,611.588
v0,3,10,814.623,589.294
v0,4,10,831.787,567.297
v0,5,10,849.050,544.931
v0,6,10,866.289,522.313
v0,7,10,883.410,499.460
v0,8,10,900.229,477.121
v1,0,0,1271.290,224.526
v1,1,0,1236.453,261.303
v1,2,0,1201.237,298.998
v1,3,0,1165.103,336.531
v1,4,0,1128.957,374.377
v1,5,0,1092.250,412.152
v1,6,0,1055.653,449.968
v1,7,0,1018.249,487.945
v1,8,0,980.652,525.825
v1,0,1,1242.722,186.068
v1,1,1,1207.473,223.807
v1,2,1,1171.549,261.381
v1,3,1,1135.554,299.458
v1,4,1,1098.380,337.570
v1,5,1,1061.489,376.053
v1,6,1,1023.587,414.654
v1,7,1,985.979,453.017
v1,8,1,947.760,491.455
v1,0,2,1213.487,146.662
v1,1,2,1177.461,184.501
v1,2,2,1141.036,222.994
v1,3,2,1104.111,261.373
v1,4,2,1066.662,299.849
v1,5,2,1028.890,338.838
v1,6,2,990.469,377.949
v1,7,2,952.400,417.006
v1,8,2,913.639,455.798
v1,0,3,1182.735,106.685
v1,1,3,1146.340,144.558
v1,2,3,1109.392,183.133
v1,3,3,1071.864,222.259
v1,4,3,1033.916,261.371
v1,5,3,995.579,300.796
v1,6,3,956.786,340.260
v1,7,3,917.555,379.638
v1,8,3,878.759,419.290
v1,0,4,1150.790,65.610
v1,1,4,1113.787,103.819
v1,2,4,1076.372,142.694
v1,3,4,1038.211,182.256
v1,4,4,999.631,221.623
v1,5,4,960.866,261.531
v1,6,4,921.475,301.230
v1,7,4,882.044,341.701
v1,8,4,842.335,381.902
v1,0,5,1118.333,23.059
v1,1,5,1080.543,61.939
v1,2,5,1042.566,101.307
v1,3,5,1003.791,140.914
v1,4,5,964.627,180.883
v1,5,5,924.940,221.353
v1,6,5,885.239,261.637
v1,7,5,845.249,302.275
v1,8,5,805.268,343.116
v2,1,0,1106.738,29.942
v2,2,0,1111.186,82.281
v2,3,0,1114.948,133.369
v2,4,0,1118.540,184.420
v2,5,0,1122.129,234.347
v2,6,0,1125.358,283.606
v2,7,0,1128.421,332.038
v2,8,0,1131.042,379.602
v2,1,1,1060.305,35.623
v2,2,1,1064.940,88.111
v2,3,1,1069.267,139.903
v2,4,1,1073.638,191.304
v2,5,1,1077.498,241.915
v2,6,1,1080.965,291.649
v2,7,1,1084.164,340.621
v2,8,1,1087.267,388.067
v2,1,2,1012.881,41.738
v2,2,2,1017.855,94.434
v2,3,2,1022.461,147.020
v2,4,2,1027.084,198.509
v2,5,2,1031.209,249.471
v2,6,2,1035.502,299.484
v2,7,2,1039.124,348.677
v2,8,2,1042.388,396.608
v2,1,3,963.766,47.776
v2,2,3,969.194,101.150
v2,3,3,974.606,154.011
v2,4,3,979.617,206.113
v2,5,3,984.572,257.285
v2,6,3,988.968,307.472
v2,7,3,993.080,357.120
v2,8,3,996.990,405.405
v2,1,4,914.279,53.859
v2,2,4,920.137,107.987
v2,3,4,925.920,161.243
v2,4,4,931.108,213.778
v2,5,4,936.446,265.390
v2,6,4,941.563,316.005
v2,7,4,945.904,365.532
v2,8,4,950.454,414.784
v2,0,5,856.982,5.884
v2,1,5,863.583,60.804
v2,2,5,869.948,115.127
v2,3,5,876.028,168.682
v2,4,5,881.794,221.434
v2,5,5,887.672,273.189
v2,6,5,893.050,324.246
v2,7,5,898.154,374.549
v2,8,5,903.101,423.567
