view,column,row,x,y
v1,0,0,82.65,97.507
v1,1,0,114.88,86.487
v1,2,0,149.1,74.52
v1,3,0,185.932,62.083
v1,4,0,225.136,49.468
v1,5,0,266.023,36.394
v1,6,0,310.394,22.803
v1,7,0,356.858,8.897
v1,0,1,94.277,144.832
v1,1,1,126.369,134.596
v1,2,1,161.152,124.21
v1,3,1,197.904,113.204
v1,4,1,236.998,102.004
v1,5,1,278.347,90.14
v1,6,1,322.518,78.195
v1,7,1,369.084,65.777
v1,8,1,418.897,53.193
v1,0,2,106.253,191.586
v1,1,2,139.208,183.233
v1,2,2,173.689,173.518
v1,3,2,210.32,164.198
v1,4,2,249.467,153.709
v1,5,2,290.848,143.908
v1,6,2,335.116,133.072
v1,7,2,381.609,122.146
v1,8,2,431.344,111.042
v1,0,3,119.077,238.058
v1,1,3,151.798,230.761
v1,2,3,186.417,222.633
v1,3,3,223.151,214.286
v1,4,3,262.474,205.68
v1,5,3,303.942,197.023
v1,6,3,348.204,187.631
v1,7,3,394.671,178.502
v1,8,3,444.109,168.745
v1,0,4,132.047,283.528
v1,1,4,164.821,277.521
v1,2,4,199.824,271.144
v1,3,4,236.928,264.059
v1,4,4,275.573,256.832
v1,5,4,317.431,249.622
v1,6,4,361.597,241.652
v1,7,4,407.808,233.751
v1,8,4,456.637,225.383
v1,0,5,145.843,329.109
v1,1,5,178.578,323.697
v1,2,5,213.283,318.342
v1,3,5,250.071,312.979
v1,4,5,289.393,307.159
v1,5,5,331.06,300.875
v1,6,5,374.861,294.817
v1,7,5,420.997,288.048
v1,8,5,469.85,281.341
v2,0,0,818.163,33.339
v2,1,0,871.928,35.609
v2,2,0,925.99,38.428
v2,3,0,980.465,41.228
v2,4,0,1034.824,44.874
v2,5,0,1089.004,49.632
v2,6,0,1142.857,53.96
v2,7,0,1196.224,59.097
v2,8,0,1248.884,64.377
v2,0,1,816.694,86.858
v2,1,1,869.489,89.358
v2,2,1,923.154,92.488
v2,3,1,976.959,95.9
v2,4,1,1030.768,99.533
v2,5,1,1084.461,104.164
v2,6,1,1138.005,108.743
v2,7,1,1190.511,113.825
v2,8,1,1242.89,119.322
v2,0,2,814.464,139.266
v2,1,2,866.725,142.117
v2,2,2,919.887,145.663
v2,3,2,973.23,149.58
v2,4,2,1026.507,153.669
v2,5,2,1079.425,157.72
v2,6,2,1132.309,163.021
v2,7,2,1184.424,167.455
v2,8,2,1235.822,173.08
v2,0,3,812.262,191.0
v2,1,3,864.026,194.496
v2,2,3,916.468,198.059
v2,3,3,969.194,201.938
v2,4,3,1021.412,206.533
v2,5,3,1073.846,211.095
v2,6,3,1126.052,215.352
v2,7,3,1177.557,220.475
v2,8,3,1228.361,225.542
v2,0,4,810.27,241.015
v2,1,4,860.994,245.137
v2,2,4,912.843,248.903
v2,3,4,964.321,253.26
v2,4,4,1016.16,257.948
v2,5,4,1068.067,262.664
v2,6,4,1119.298,267.24
v2,7,4,1170.386,272.218
v2,8,4,1220.268,277.237
v2,0,5,807.524,290.839
v2,1,5,857.878,294.728
v2,2,5,908.599,299.194
v2,3,5,959.831,303.502
v2,4,5,1010.619,308.186
v2,5,5,1061.522,312.52
v2,6,5,1112.416,317.476
v2,7,5,1162.565,322.198
v2,8,5,1211.377,327.253
v3,0,0,74.388,420.62
v3,1,0,107.242,420.014
v3,2,0,141.985,418.924
v3,3,0,178.867,417.357
v3,4,0,218.677,416.36
v3,5,0,261.015,415.153
v3,6,0,305.914,413.096
v3,7,0,354.305,411.576
v3,8,0,405.219,409.743
v3,0,1,89.269,466.357
v3,1,1,122.158,466.428
v3,2,1,156.932,466.737
v3,3,1,193.832,466.853
v3,4,1,233.477,467.249
v3,5,1,275.785,467.163
v3,6,1,320.596,467.286
v3,7,1,367.972,466.569
v3,8,1,418.706,466.308
v3,0,2,104.294,510.374
v3,1,2,137.284,512.088
v3,2,2,172.023,513.519
v3,3,2,209.106,514.824
v3,4,2,248.568,516.619
v3,5,2,290.418,517.453
v3,6,2,335.074,518.658
v3,7,2,382.234,519.507
v3,8,2,432.327,520.357
v3,0,3,119.694,553.457
v3,1,3,152.209,556.091
v3,2,3,187.054,558.464
v3,3,3,224.125,560.883
v3,4,3,263.873,563.375
v3,5,3,305.073,565.91
v3,6,3,349.171,568.035
v3,7,3,396.326,570.279
v3,8,3,445.747,572.073
v3,0,4,134.645,594.967
v3,1,4,167.132,598.015
v3,2,4,202.051,601.666
v3,3,4,239.114,605.063
v3,4,4,278.14,608.544
v3,5,4,319.64,612.003
v3,6,4,363.302,615.641
v3,7,4,409.36,618.445
v3,8,4,458.003,621.086
v3,0,5,149.643,634.836
v3,1,5,182.535,639.103
v3,2,5,217.522,643.003
v3,3,5,254.037,647.683
v3,4,5,292.731,651.781
v3,5,5,333.853,656.004
v3,6,5,377.34,660.229
v3,7,5,422.994,664.318
v3,8,5,470.812,668.106
v4,0,0,823.827,394.268
v4,1,0,878.446,399.762
v4,2,0,934.162,405.65
v4,3,0,989.591,411.186
v4,4,0,1045.09,416.911
v4,5,0,1100.138,422.135
v4,6,0,1154.571,427.971
v4,7,0,1208.28,433.611
v4,8,0,1260.937,438.724
v4,0,1,820.185,444.108
v4,1,1,873.875,450.173
v4,2,1,927.889,456.466
v4,3,1,982.504,461.748
v4,4,1,1036.839,467.613
v4,5,1,1090.654,473.35
v4,6,1,1144.025,478.918
v4,7,1,1196.712,483.923
v4,8,1,1248.538,489.272
v4,0,2,816.555,492.149
v4,1,2,868.687,498.442
v4,2,2,921.977,504.533
v4,3,2,974.984,510.76
v4,4,2,1028.256,516.532
v4,5,2,1081.039,521.981
v4,6,2,1133.446,527.452
v4,7,2,1185.107,532.667
v4,8,2,1236.091,537.58
v4,0,3,812.504,538.005
v4,1,3,863.68,544.76
v4,2,3,915.687,550.983
v4,3,3,967.548,557.045
v4,4,3,1019.634,562.813
v4,5,3,1071.387,568.312
v4,6,3,1122.782,574.017
v4,7,3,1173.316,578.871
v4,8,3,1223.172,583.7
v4,0,4,808.851,581.752
v4,1,4,858.79,588.829
v4,2,4,909.537,595.085
v4,3,4,960.031,601.237
v4,4,4,1011.318,607.372
v4,5,4,1061.897,612.65
v4,6,4,1111.904,617.714
v4,7,4,1161.481,623.076
v4,8,4,1210.595,627.324
v4,0,5,804.928,623.379
v4,1,5,854.011,630.4
v4,2,5,903.355,637.104
v4,3,5,953.022,643.444
v4,4,5,1002.665,649.123
v4,5,5,1052.054,654.52
v4,6,5,1101.173,660.086
v4,7,5,1150.019,664.993
v4,8,5,1198.329,669.413
v5,0,0,439.232,195.754
v5,1,0,489.464,201.802
v5,2,0,541.143,208.791
v5,3,0,594.838,215.435
v5,4,0,650.169,222.928
v5,5,0,707.648,230.791
v5,6,0,765.512,239.462
v5,7,0,825.123,248.015
v5,8,0,885.429,257.11
v5,0,1,439.048,248.703
v5,1,1,487.913,256.084
v5,2,1,538.669,263.401
v5,3,1,591.497,271.257
v5,4,1,646.014,279.286
v5,5,1,702.071,287.946
v5,6,1,759.512,296.642
v5,7,1,817.411,305.549
v5,8,1,876.75,315.208
v5,0,2,438.329,300.357
v5,1,2,486.56,308.16
v5,2,2,536.614,316.131
v5,3,2,588.681,324.466
v5,4,2,641.797,333.557
v5,5,2,696.999,342.435
v5,6,2,752.825,351.843
v5,7,2,810.063,361.444
v5,8,2,867.953,370.929
v5,0,3,438.432,349.967
v5,1,3,486.048,358.635
v5,2,3,535.013,367.49
v5,3,3,585.539,376.571
v5,4,3,638.011,386.035
v5,5,3,691.686,395.51
v5,6,3,746.873,405.022
v5,7,3,802.461,414.832
v5,8,3,858.948,424.787
v5,0,4,438.6,397.957
v5,1,4,485.082,407.155
v5,2,4,533.355,416.67
v5,3,4,583.087,426.444
v5,4,4,634.566,435.812
v5,5,4,686.468,445.862
v5,6,4,740.314,455.939
v5,7,4,794.983,466.025
v5,8,4,850.599,475.891
v5,0,5,439.225,444.396
v5,1,5,484.605,453.877
v5,2,5,532.111,463.784
v5,3,5,580.554,473.878
v5,4,5,630.938,483.801
v5,5,5,682.145,493.851
v5,6,5,734.618,504.236
v5,7,5,787.932,514.413
v5,8,5,841.782,524.595
v6,0,0,440.614,220.223
v6,1,0,489.818,217.822
v6,2,0,539.987,216.017
v6,3,0,591.122,214.03
v6,4,0,643.023,212.669
v6,5,0,695.184,211.097
v6,6,0,747.395,210.0
v6,7,0,799.427,209.064
v6,8,0,851.707,208.518
v6,0,1,433.667,261.716
v6,1,1,484.515,259.975
v6,2,1,536.192,258.198
v6,3,1,588.661,256.824
v6,4,1,641.947,255.231
v6,5,1,695.318,253.951
v6,6,1,749.325,252.805
v6,7,1,803.138,251.82
v6,8,1,856.613,250.801
v6,0,2,426.778,305.758
v6,1,2,478.636,304.384
v6,2,2,532.129,303.031
v6,3,2,585.982,301.78
v6,4,2,640.588,300.162
v6,5,2,695.978,299.113
v6,6,2,751.353,297.837
v6,7,2,806.543,297.166
v6,8,2,861.881,295.819
v6,0,3,419.37,352.623
v6,1,3,473.037,351.586
v6,2,3,527.539,350.332
v6,3,3,592.136,349.558
v6,4,3,639.289,348.081
v6,5,3,696.04,347.317
v6,6,3,752.916,346.103
v6,7,3,809.992,345.024
v6,8,3,866.73,343.99
v6,0,4,412.571,401.983
v6,1,4,467.249,401.293
v6,2,4,522.983,400.681
v6,3,4,579.704,399.843
v6,4,4,638.039,398.804
v6,5,4,696.503,397.963
v6,6,4,754.719,396.993
v6,7,4,813.527,395.851
v6,8,4,871.864,394.95
v6,0,5,405.064,453.806
v6,1,5,461.151,453.47
v6,2,5,518.725,453.346
v6,3,5,577.205,452.93
v6,4,5,636.468,452.454
v6,5,5,696.945,451.851
v6,6,5,756.867,450.756
v6,7,5,817.004,449.669
v6,8,5,876.896,448.484
