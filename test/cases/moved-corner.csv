view,column,row,x,y
v0,0,0,484.586,328.008
v0,1,0,452.267,307.906
v0,2,0,419.548,287.613
v0,3,0,387.089,267.153
v0,4,0,355.065,246.829
v0,5,0,323.022,227.137
v0,6,0,291.037,207.075
v0,7,0,259.554,187.448
v0,8,0,206.653,178.006
v0,0,1,504.633,295.815
v0,1,1,471.968,275.312
v0,2,1,439.201,255.045
v0,3,1,407.010,234.976
v0,4,1,374.422,214.685
v0,5,1,342.022,193.907
v0,6,1,310.277,174.087
v0,7,1,278.442,154.166
v0,8,1,247.505,134.593
v0,0,2,524.818,263.238
v0,1,2,491.954,242.663
v0,2,2,459.156,222.230
v0,3,2,426.393,201.618
v0,4,2,394.071,181.124
v0,5,2,361.649,161.140
v0,6,2,329.673,140.937
v0,7,2,297.688,120.801
v0,8,2,266.334,101.504
v0,0,3,545.229,230.494
v0,1,3,512.330,209.745
v0,2,3,479.725,188.973
v0,3,3,446.749,168.270
v0,4,3,413.929,147.910
v0,5,3,381.382,127.424
v0,6,3,349.199,107.583
v0,7,3,317.454,87.531
v0,8,3,285.816,68.164
v0,0,4,565.859,197.675
v0,1,4,532.851,176.698
v0,2,4,500.325,155.891
v0,3,4,467.197,135.221
v0,4,4,434.465,114.749
v0,5,4,401.733,94.164
v0,6,4,369.242,73.965
v0,7,4,337.443,54.297
v0,8,4,305.424,34.467
v0,0,5,586.893,164.856
v0,1,5,553.816,143.904
v0,2,5,520.950,122.840
v0,3,5,488.074,102.000
v0,4,5,454.962,81.266
v0,5,5,422.451,60.909
v0,6,5,389.951,40.618
v0,7,5,357.478,20.681
v0,8,5,325.871,1.730
v1,0,0,338.943,429.613
v1,1,0,319.260,430.914
v1,2,0,299.869,431.471
v1,3,0,280.663,432.569
v1,4,0,261.690,433.154
v1,5,0,242.791,433.886
v1,6,0,223.977,434.333
v1,7,0,205.603,435.451
v1,8,0,187.310,436.339
v1,0,1,336.900,410.273
v1,1,1,317.165,410.864
v1,2,1,297.752,412.037
v1,3,1,278.273,412.772
v1,4,1,259.145,413.438
v1,5,1,240.239,414.256
v1,6,1,221.823,415.357
v1,7,1,202.762,416.144
v1,8,1,184.568,416.916
v1,0,2,334.648,390.107
v1,1,2,314.879,390.934
v1,2,2,295.276,392.159
v1,3,2,276.214,392.850
v1,4,2,256.725,393.631
v1,5,2,237.865,394.463
v1,6,2,219.040,395.442
v1,7,2,200.793,396.339
v1,8,2,182.155,397.593
v1,0,3,332.795,370.038
v1,1,3,312.855,371.320
v1,2,3,293.247,372.054
v1,3,3,273.970,372.892
v1,4,3,254.386,374.137
v1,5,3,235.367,374.843
v1,6,3,216.863,375.605
v1,7,3,198.192,376.793
v1,8,3,179.720,377.696
v1,0,4,330.635,349.791
v1,1,4,310.713,350.927
v1,2,4,291.508,351.781
v1,3,4,271.686,352.985
v1,4,4,252.467,353.900
v1,5,4,233.431,354.694
v1,6,4,214.419,355.706
v1,7,4,195.542,356.865
v1,8,4,177.271,358.065
v1,0,5,328.688,329.536
v1,1,5,308.769,330.420
v1,2,5,289.367,331.498
v1,3,5,269.887,332.473
v1,4,5,250.351,333.877
v1,5,5,231.012,334.755
v1,6,5,212.180,335.854
v1,7,5,193.251,336.697
v1,8,5,174.915,338.022
v2,0,0,806.701,471.098
v2,1,0,804.529,491.930
v2,2,0,802.407,512.578
v2,3,0,800.123,532.763
v2,4,0,798.213,552.801
v2,5,0,796.045,572.563
v2,6,0,793.813,592.125
v2,7,0,791.768,611.458
v2,8,0,789.650,630.286
v2,0,1,785.497,470.475
v2,1,1,783.441,491.109
v2,2,1,781.452,512.074
v2,3,1,779.337,532.246
v2,4,1,777.379,552.489
v2,5,1,775.168,572.304
v2,6,1,773.112,591.653
v2,7,1,771.122,611.169
v2,8,1,769.077,629.893
v2,0,2,764.169,470.018
v2,1,2,762.011,490.771
v2,2,2,760.055,511.839
v2,3,2,758.135,532.052
v2,4,2,756.355,551.989
v2,5,2,754.667,571.648
v2,6,2,752.417,591.548
v2,7,2,750.570,610.841
v2,8,2,748.805,629.866
v2,0,3,742.418,469.081
v2,1,3,740.548,490.294
v2,2,3,738.924,510.811
v2,3,3,736.982,531.217
v2,4,3,735.127,551.478
v2,5,3,733.486,571.538
v2,6,3,731.753,591.070
v2,7,3,729.939,610.711
v2,8,3,727.884,629.672
v2,0,4,720.826,468.505
v2,1,4,719.077,489.341
v2,2,4,717.105,510.047
v2,3,4,715.675,530.824
v2,4,4,713.727,550.984
v2,5,4,712.183,571.051
v2,6,4,710.347,590.632
v2,7,4,708.863,609.893
v2,8,4,707.032,629.216
v2,0,5,698.703,467.801
v2,1,5,697.496,488.899
v2,2,5,695.725,509.542
v2,3,5,694.041,530.055
v2,4,5,692.441,550.306
v2,5,5,690.745,570.428
v2,6,5,689.449,590.160
v2,7,5,687.886,609.864
v2,8,5,686.493,628.774
v3,0,0,1089.034,42.154
v3,1,0,1090.369,74.064
v3,2,0,1091.341,106.234
v3,3,0,1092.178,137.960
v3,4,0,1092.728,170.112
v3,5,0,1092.857,202.266
v3,6,0,1092.993,233.741
v3,7,0,1092.529,265.419
v3,8,0,1092.498,296.769
v3,0,1,1060.583,41.267
v3,1,1,1062.104,73.725
v3,2,1,1063.064,106.341
v3,3,1,1063.923,138.500
v3,4,1,1064.453,170.840
v3,5,1,1065.038,202.860
v3,6,1,1064.940,234.702
v3,7,1,1064.899,266.696
v3,8,1,1064.601,298.308
v3,0,2,1031.597,41.184
v3,1,2,1032.901,73.912
v3,2,2,1034.147,106.070
v3,3,2,1034.958,138.833
v3,4,2,1035.757,171.392
v3,5,2,1035.909,203.740
v3,6,2,1036.605,236.052
v3,7,2,1036.527,268.300
v3,8,2,1036.477,300.191
v3,0,3,1002.052,40.863
v3,1,3,1003.288,73.679
v3,2,3,1004.469,106.484
v3,3,3,1005.443,139.278
v3,4,3,1006.081,172.364
v3,5,3,1006.993,205.044
v3,6,3,1007.295,237.364
v3,7,3,1007.551,269.951
v3,8,3,1007.380,301.933
v3,0,4,971.448,40.874
v3,1,4,972.876,73.841
v3,2,4,974.254,106.923
v3,3,4,975.321,140.114
v3,4,4,976.353,173.001
v3,5,4,976.945,205.696
v3,6,4,977.328,238.895
v3,7,4,977.575,271.351
v3,8,4,977.945,303.642
v3,0,5,941.020,40.771
v3,1,5,942.246,74.286
v3,2,5,943.405,107.560
v3,3,5,944.554,140.920
v3,4,5,945.625,173.985
v3,5,5,945.918,207.228
v3,6,5,946.722,240.135
v3,7,5,947.168,272.973
v3,8,5,947.546,305.373
v4,0,0,646.454,200.773
v4,1,0,637.066,235.315
v4,2,0,627.476,269.354
v4,3,0,618.509,303.094
v4,4,0,609.411,337.377
v4,5,0,600.381,370.249
v4,6,0,591.625,403.240
v4,7,0,582.553,435.908
v4,8,0,574.171,467.958
v4,0,1,611.959,191.108
v4,1,1,602.802,226.007
v4,2,1,593.548,260.573
v4,3,1,584.439,294.733
v4,4,1,575.281,328.414
v4,5,1,566.418,361.841
v4,6,1,558.046,394.819
v4,7,1,549.284,427.321
v4,8,1,541.077,459.877
v4,0,2,577.303,182.189
v4,1,2,568.171,216.940
v4,2,2,559.002,251.327
v4,3,2,550.250,285.157
v4,4,2,541.375,319.467
v4,5,2,532.615,353.217
v4,6,2,524.323,386.314
v4,7,2,516.021,418.968
v4,8,2,507.969,451.267
v4,0,3,542.932,172.893
v4,1,3,533.586,207.382
v4,2,3,524.784,241.987
v4,3,3,516.167,276.492
v4,4,3,507.238,310.727
v4,5,3,498.831,344.162
v4,6,3,490.730,377.615
v4,7,3,482.373,410.582
v4,8,3,474.622,442.790
v4,0,4,508.283,163.795
v4,1,4,499.028,198.739
v4,2,4,490.232,232.982
v4,3,4,481.646,267.747
v4,4,4,473.326,301.750
v4,5,4,465.002,335.648
v4,6,4,456.795,369.206
v4,7,4,449.254,402.005
v4,8,4,441.581,434.349
v4,0,5,473.562,154.789
v4,1,5,464.628,189.565
v4,2,5,456.022,224.352
v4,3,5,447.744,258.741
v4,4,5,439.239,292.788
v4,5,5,431.219,326.802
v4,6,5,423.295,360.149
v4,7,5,415.792,393.244
v4,8,5,408.330,425.814
v5,0,0,813.173,242.951
v5,1,0,804.091,276.401
v5,2,0,794.971,309.534
v5,3,0,785.645,342.183
v5,4,0,776.565,375.178
v5,5,0,767.370,407.121
v5,6,0,758.242,439.070
v5,7,0,749.005,470.401
v5,8,0,740.025,501.228
v5,0,1,780.305,233.933
v5,1,1,771.837,267.751
v5,2,1,762.502,300.880
v5,3,1,753.539,333.942
v5,4,1,744.526,367.045
v5,5,1,735.206,399.461
v5,6,1,726.332,431.728
v5,7,1,717.073,463.158
v5,8,1,708.310,493.949
v5,0,2,747.543,225.278
v5,1,2,738.834,259.138
v5,2,2,729.435,292.711
v5,3,2,720.876,325.601
v5,4,2,711.427,359.072
v5,5,2,703.028,391.588
v5,6,2,693.560,423.911
v5,7,2,685.452,455.618
v5,8,2,676.316,487.234
v5,0,3,714.398,216.520
v5,1,3,705.279,250.329
v5,2,3,696.421,283.927
v5,3,3,687.465,317.800
v5,4,3,678.491,350.804
v5,5,3,669.855,383.653
v5,6,3,661.226,416.317
v5,7,3,652.519,448.116
v5,8,3,644.069,479.642
v5,0,4,680.594,207.144
v5,1,4,671.642,241.836
v5,2,4,662.829,275.785
v5,3,4,654.020,309.221
v5,4,4,645.119,342.548
v5,5,4,636.329,375.704
v5,6,4,628.225,408.224
v5,7,4,619.907,440.582
v5,8,4,611.290,472.242
v5,0,5,646.642,198.845
v5,1,5,637.731,232.974
v5,2,5,629.149,267.344
v5,3,5,620.468,300.989
v5,4,5,611.791,334.373
v5,5,5,603.684,367.550
v5,6,5,595.020,400.592
v5,7,5,586.782,432.535
v5,8,5,578.958,464.810
v6,0,0,454.482,276.267
v6,1,0,441.952,299.645
v6,2,0,429.689,322.604
v6,3,0,418.023,345.509
v6,4,0,405.822,368.196
v6,5,0,394.445,390.701
v6,6,0,382.711,412.829
v6,7,0,371.500,434.928
v6,8,0,360.426,456.231
v6,0,1,431.102,263.687
v6,1,1,418.621,287.043
v6,2,1,406.803,310.144
v6,3,1,394.624,332.821
v6,4,1,382.793,355.601
v6,5,1,371.372,378.328
v6,6,1,360.091,400.801
v6,7,1,348.918,422.422
v6,8,1,338.046,444.018
v6,0,2,407.879,250.646
v6,1,2,395.170,274.102
v6,2,2,383.834,297.477
v6,3,2,371.464,320.337
v6,4,2,360.027,343.400
v6,5,2,348.372,365.718
v6,6,2,336.962,388.145
v6,7,2,326.326,410.116
v6,8,2,315.507,432.258
v6,0,3,384.560,238.257
v6,1,3,372.279,261.430
v6,2,3,360.556,284.777
v6,3,3,348.556,307.747
v6,4,3,336.947,330.701
v6,5,3,325.788,353.417
v6,6,3,314.492,375.865
v6,7,3,303.884,397.693
v6,8,3,293.357,419.588
v6,0,4,361.553,225.313
v6,1,4,349.456,248.749
v6,2,4,337.525,272.117
v6,3,4,325.861,295.273
v6,4,4,314.359,317.967
v6,5,4,303.427,340.767
v6,6,4,292.239,363.435
v6,7,4,281.394,385.523
v6,8,4,271.206,407.481
v6,0,5,338.624,212.586
v6,1,5,326.789,236.259
v6,2,5,314.735,259.594
v6,3,5,303.421,282.576
v6,4,5,291.730,305.660
v6,5,5,280.563,328.352
v6,6,5,269.764,350.698
v6,7,5,259.239,373.261
v6,8,5,248.933,395.236
v7,0,0,480.815,128.128
v7,1,0,502.639,132.372
v7,2,0,524.202,136.630
v7,3,0,545.772,140.926
v7,4,0,567.542,145.251
v7,5,0,589.240,149.612
v7,6,0,610.910,153.978
v7,7,0,632.407,158.196
v7,8,0,654.204,162.858
v7,0,1,476.782,150.152
v7,1,1,498.151,153.932
v7,2,1,519.639,158.493
v7,3,1,541.328,162.708
v7,4,1,563.289,166.805
v7,5,1,584.944,171.231
v7,6,1,606.559,175.692
v7,7,1,628.146,179.715
v7,8,1,649.588,184.348
v7,0,2,472.608,171.995
v7,1,2,493.924,175.933
v7,2,2,515.700,180.274
v7,3,2,537.523,184.453
v7,4,2,559.319,188.669
v7,5,2,580.668,192.875
v7,6,2,602.286,197.409
v7,7,2,623.628,201.900
v7,8,2,644.986,205.878
v7,0,3,468.364,193.710
v7,1,3,489.847,197.517
v7,2,3,511.534,201.887
v7,3,3,533.187,206.267
v7,4,3,554.620,210.393
v7,5,3,576.389,214.576
v7,6,3,597.912,218.542
v7,7,3,619.538,223.009
v7,8,3,640.751,227.246
v7,0,4,464.677,215.445
v7,1,4,485.936,219.548
v7,2,4,507.253,223.917
v7,3,4,529.094,227.787
v7,4,4,550.637,231.885
v7,5,4,572.141,235.941
v7,6,4,593.776,240.633
v7,7,4,615.108,244.547
v7,8,4,636.328,249.168
v7,0,5,460.605,236.831
v7,1,5,482.079,240.989
v7,2,5,503.357,245.272
v7,3,5,525.069,249.381
v7,4,5,546.713,253.678
v7,5,5,567.958,257.642
v7,6,5,589.333,261.689
v7,7,5,610.901,266.127
v7,8,5,632.157,270.506
v8,0,0,905.043,313.008
v8,1,0,926.117,309.353
v8,2,0,946.803,305.283
v8,3,0,967.268,301.879
v8,4,0,987.826,298.327
v8,5,0,1007.787,294.739
v8,6,0,1027.834,291.102
v8,7,0,1047.113,287.929
v8,8,0,1066.222,284.330
v8,0,1,907.522,334.846
v8,1,1,928.302,331.033
v8,2,1,949.221,327.518
v8,3,1,969.623,323.677
v8,4,1,989.795,319.902
v8,5,1,1009.920,316.624
v8,6,1,1029.827,312.649
v8,7,1,1049.083,309.050
v8,8,1,1068.281,305.678
v8,0,2,910.030,356.774
v8,1,2,931.020,352.801
v8,2,2,951.483,348.859
v8,3,2,971.758,345.219
v8,4,2,991.936,341.383
v8,5,2,1012.139,337.369
v8,6,2,1031.385,333.986
v8,7,2,1050.918,330.107
v8,8,2,1069.688,326.638
v8,0,3,912.366,377.911
v8,1,3,933.154,374.085
v8,2,3,953.885,370.181
v8,3,3,974.178,366.355
v8,4,3,994.068,362.384
v8,5,3,1013.501,358.857
v8,6,3,1033.352,354.873
v8,7,3,1052.697,350.951
v8,8,3,1071.690,347.657
v8,0,4,914.376,399.391
v8,1,4,935.370,395.425
v8,2,4,955.838,391.441
v8,3,4,976.178,387.297
v8,4,4,995.785,384.178
v8,5,4,1015.698,379.790
v8,6,4,1034.935,375.837
v8,7,4,1054.390,371.949
v8,8,4,1072.916,368.258
v8,0,5,916.609,420.461
v8,1,5,937.182,416.519
v8,2,5,957.474,412.474
v8,3,5,977.757,408.438
v8,4,5,997.628,404.398
v8,5,5,1017.222,400.180
v8,6,5,1036.485,396.496
v8,7,5,1055.527,392.808
v8,8,5,1074.303,388.698
v9,0,0,517.495,652.971
v9,1,0,496.770,629.914
v9,2,0,475.704,605.770
v9,3,0,454.818,581.052
v9,4,0,433.712,556.096
v9,5,0,412.218,530.546
v9,6,0,390.587,504.817
v9,7,0,368.909,478.366
v9,8,0,347.076,452.012
v9,0,1,543.210,635.603
v9,1,1,522.596,611.293
v9,2,1,501.627,587.045
v9,3,1,480.520,562.430
v9,4,1,459.666,537.449
v9,5,1,438.065,511.847
v9,6,1,416.700,485.351
v9,7,1,394.936,458.798
v9,8,1,373.458,432.088
v9,0,2,568.974,617.247
v9,1,2,548.678,593.410
v9,2,2,528.009,568.663
v9,3,2,506.993,543.621
v9,4,2,485.866,518.310
v9,5,2,464.521,492.203
v9,6,2,443.004,465.670
v9,7,2,421.041,439.037
v9,8,2,399.618,411.632
v9,0,3,595.140,599.388
v9,1,3,574.982,574.593
v9,2,3,554.407,549.888
v9,3,3,533.743,524.563
v9,4,3,512.409,498.619
v9,5,3,491.311,472.251
v9,6,3,469.658,445.300
v9,7,3,448.272,418.348
v9,8,3,426.532,390.992
v9,0,4,621.541,580.414
v9,1,4,601.983,555.892
v9,2,4,581.222,530.660
v9,3,4,560.655,505.021
v9,4,4,539.669,478.847
v9,5,4,518.403,452.282
v9,6,4,497.041,425.418
v9,7,4,475.351,397.717
v9,8,4,454.004,370.231
v9,0,5,648.761,561.464
v9,1,5,628.811,536.254
v9,2,5,608.617,511.192
v9,3,5,588.118,485.472
v9,4,5,567.218,458.761
v9,5,5,546.149,432.182
v9,6,5,524.586,404.549
v9,7,5,503.184,377.170
v9,8,5,481.317,349.304
v10,0,0,927.751,121.282
v10,1,0,957.617,140.075
v10,2,0,986.613,158.235
v10,3,0,1014.703,176.575
v10,4,0,1042.400,194.598
v10,5,0,1069.202,212.119
v10,6,0,1095.143,229.512
v10,7,0,1120.097,246.595
v10,8,0,1144.837,263.334
v10,0,1,910.760,153.239
v10,1,1,940.902,171.458
v10,2,1,969.727,189.623
v10,3,1,998.517,207.611
v10,4,1,1025.903,224.968
v10,5,1,1052.742,242.819
v10,6,1,1079.058,259.635
v10,7,1,1104.353,276.183
v10,8,1,1129.308,292.906
v10,0,2,893.548,184.879
v10,1,2,923.576,202.969
v10,2,2,952.620,221.198
v10,3,2,981.458,238.429
v10,4,2,1009.330,255.886
v10,5,2,1036.279,273.009
v10,6,2,1062.732,289.487
v10,7,2,1088.088,306.594
v10,8,2,1113.195,322.554
v10,0,3,876.074,216.973
v10,1,3,906.115,234.996
v10,2,3,935.396,252.463
v10,3,3,964.085,269.796
v10,4,3,991.943,286.973
v10,5,3,1019.600,303.711
v10,6,3,1046.309,320.150
v10,7,3,1071.818,336.378
v10,8,3,1096.877,351.937
v10,0,4,858.248,249.024
v10,1,4,888.586,266.728
v10,2,4,918.166,283.765
v10,3,4,947.045,301.027
v10,4,4,975.068,318.012
v10,5,4,1002.731,334.471
v10,6,4,1029.185,350.130
v10,7,4,1055.228,366.401
v10,8,4,1080.473,381.797
v10,0,5,840.537,281.153
v10,1,5,871.025,298.369
v10,2,5,900.537,315.646
v10,3,5,929.593,332.317
v10,4,5,957.783,348.579
v10,5,5,985.327,365.000
v10,6,5,1012.285,380.713
v10,7,5,1038.169,396.092
v10,8,5,1063.837,411.256
