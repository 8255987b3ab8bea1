view,column,row,x,y
v1,4,0,686.143,13.357
v1,5,0,759.639,31.389
v1,6,0,827.942,48.865
v1,7,0,890.61,65.746
v1,8,0,947.501,81.908
v1,0,1,317.852,35.136
v1,1,1,410.066,49.731
v1,2,1,499.084,64.128
v1,3,1,582.374,79.031
v1,4,1,661.054,94.304
v1,5,1,733.725,108.481
v1,6,1,801.313,122.577
v1,7,1,863.437,136.305
v1,8,1,920.011,149.331
v1,0,2,302.85,124.608
v1,1,2,392.566,136.095
v1,2,2,478.907,147.897
v1,3,2,560.467,159.603
v1,4,2,637.01,171.077
v1,5,2,708.657,182.457
v1,6,2,775.157,193.316
v1,7,2,836.772,203.918
v1,8,2,893.475,214.226
v1,0,3,290.161,208.261
v1,1,3,377.249,217.188
v1,2,3,460.542,226.274
v1,3,3,539.893,235.257
v1,4,3,614.836,244.206
v1,5,3,685.236,252.5
v1,6,3,750.24,260.753
v1,7,3,810.969,268.399
v1,8,3,867.278,276.085
v1,0,4,279.775,286.263
v1,1,4,363.736,293.14
v1,2,4,444.291,299.771
v1,3,4,521.13,306.285
v1,4,4,594.076,312.626
v1,5,4,662.783,318.67
v1,6,4,727.033,324.312
v1,7,4,786.529,329.716
v1,8,4,842.253,334.573
v1,0,5,271.031,358.396
v1,1,5,351.367,363.297
v1,2,5,429.262,367.996
v1,3,5,504.129,372.533
v1,4,5,574.836,376.45
v1,5,5,641.612,380.567
v1,6,5,704.301,384.197
v1,7,5,763.411,387.09
v1,8,5,818.053,390.524
v2,0,0,247.154,309.516
v2,1,0,291.429,329.27
v2,2,0,339.771,350.15
v2,3,0,391.967,372.999
v2,4,0,448.532,397.524
v2,5,0,509.717,423.406
v2,6,0,575.681,450.908
v2,7,0,646.09,480.524
v2,8,0,721.034,511.355
v2,0,1,237.279,371.725
v2,1,1,280.946,393.187
v2,2,1,327.93,416.187
v2,3,1,378.969,440.874
v2,4,1,434.121,466.765
v2,5,1,493.378,495.312
v2,6,1,557.353,524.345
v2,7,1,625.583,555.322
v2,8,1,698.256,587.69
v2,0,2,228.642,431.617
v2,1,2,271.179,455.051
v2,2,2,317.124,479.668
v2,3,2,366.6,505.861
v2,4,2,420.333,534.005
v2,5,2,478.218,563.344
v2,6,2,540.287,594.262
v2,7,2,606.287,625.818
v2,8,2,676.324,659.5
v2,0,3,221.212,489.496
v2,1,3,262.611,514.001
v2,2,3,307.311,540.432
v2,3,3,355.97,568.223
v2,4,3,408.18,597.262
v2,5,3,464.082,627.753
v2,6,3,524.369,659.884
v2,7,3,588.31,692.7
v2,0,4,214.385,544.944
v2,1,4,255.186,570.899
v2,2,4,299.074,598.009
v2,3,4,346.067,626.776
v2,4,4,396.937,656.922
v2,5,4,451.232,688.376
v2,0,5,208.421,597.946
v2,1,5,248.224,624.764
v2,2,5,291.289,652.866
v2,3,5,337.265,682.397
v2,4,5,386.882,713.263
v3,0,0,655.562,377.125
v3,1,0,721.429,372.697
v3,2,0,789.536,368.381
v3,3,0,859.576,363.72
v3,4,0,931.213,358.75
v3,5,0,1003.732,354.055
v3,6,0,1076.827,349.001
v3,7,0,1149.585,344.105
v3,8,0,1221.459,338.961
v3,0,1,655.681,444.652
v3,1,1,722.508,441.242
v3,2,1,791.529,438.554
v3,3,1,862.176,434.777
v3,4,1,934.957,430.902
v3,5,1,1008.393,426.788
v3,6,1,1083.026,422.328
v3,7,1,1156.539,417.8
v3,8,1,1229.453,412.571
v3,0,2,655.597,513.343
v3,1,2,723.069,511.822
v3,2,2,793.021,509.792
v3,3,2,864.79,507.355
v3,4,2,938.376,504.431
v3,5,2,1012.669,501.252
v3,6,2,1087.747,497.287
v3,7,2,1162.662,493.029
v3,8,2,1236.263,488.476
v3,0,3,655.622,582.865
v3,1,3,723.491,583.086
v3,2,3,794.109,582.229
v3,3,3,866.605,581.292
v3,4,3,940.956,579.325
v3,5,3,1015.984,577.061
v3,6,3,1091.304,573.535
v3,7,3,1167.037,569.437
v3,8,3,1241.33,564.891
v3,0,4,655.591,653.43
v3,1,4,724.009,654.766
v3,2,4,794.801,655.419
v3,3,4,867.74,655.279
v3,4,4,942.545,654.735
v3,5,4,1017.605,652.982
v3,6,4,1093.994,650.19
v3,7,4,1169.907,646.89
v3,8,4,1245.227,642.169
v3,8,5,1247.089,719.75
v4,0,0,582.391,235.503
v4,1,0,644.749,218.895
v4,2,0,710.883,202.021
v4,3,0,779.953,184.204
v4,4,0,851.926,166.613
v4,5,0,926.924,148.443
v4,6,0,1002.991,130.071
v4,7,0,1080.588,112.118
v4,8,0,1158.525,94.863
v4,0,1,609.034,292.934
v4,1,1,670.388,278.459
v4,2,1,734.924,263.235
v4,3,1,802.472,247.88
v4,4,1,872.596,232.087
v4,5,1,944.841,215.891
v4,6,1,1018.947,199.902
v4,7,1,1094.09,182.982
v4,8,1,1169.357,166.907
v4,0,2,634.052,347.013
v4,1,2,694.434,334.46
v4,2,2,757.17,321.203
v4,3,2,823.457,307.614
v4,4,2,891.319,293.361
v4,5,2,961.578,278.961
v4,6,2,1033.226,264.125
v4,7,2,1105.737,249.065
v4,8,2,1178.37,234.104
v4,0,3,657.824,397.97
v4,1,3,716.725,387.048
v4,2,3,778.214,375.575
v4,3,3,841.898,363.477
v4,4,3,908.478,350.763
v4,5,3,976.276,337.892
v4,6,3,1045.673,324.281
v4,7,3,1115.614,310.789
v4,8,3,1186.109,296.695
v4,0,4,680.068,445.728
v4,1,4,737.324,436.426
v4,2,4,797.254,426.253
v4,3,4,859.676,415.482
v4,4,4,923.601,404.4
v4,5,4,989.127,392.714
v4,6,4,1056.414,380.408
v4,7,4,1124.145,368.069
v4,8,4,1191.873,355.222
v4,0,5,701.268,490.411
v4,1,5,756.755,482.037
v4,2,5,815.16,473.41
v4,3,5,875.551,464.189
v4,4,5,937.481,454.307
v4,5,5,1001.15,443.714
v4,6,5,1065.659,432.91
v4,7,5,1131.058,421.52
v4,8,5,1196.523,409.459
v5,0,0,170.009,180.459
v5,1,0,215.217,176.912
v5,2,0,262.46,173.115
v5,3,0,311.009,169.589
v5,4,0,361.866,166.097
v5,5,0,413.981,162.693
v5,6,0,467.954,159.563
v5,7,0,522.73,156.457
v5,8,0,578.757,154.373
v5,0,1,180.26,229.995
v5,1,1,224.782,227.128
v5,2,1,271.468,224.169
v5,3,1,319.606,221.401
v5,4,1,369.837,218.671
v5,5,1,421.133,216.021
v5,6,1,473.98,213.547
v5,7,1,527.832,211.313
v5,8,1,582.932,208.671
v5,0,2,190.886,277.634
v5,1,2,235.036,275.203
v5,2,2,280.605,273.333
v5,3,2,328.35,271.116
v5,4,2,377.486,269.434
v5,5,2,428.224,267.126
v5,6,2,480.05,265.312
v5,7,2,532.869,263.135
v5,8,2,587.053,261.613
v5,0,3,201.322,323.974
v5,1,3,244.942,322.686
v5,2,3,290.29,321.038
v5,3,3,337.284,319.778
v5,4,3,385.723,318.105
v5,5,3,435.514,316.646
v5,6,3,486.196,315.102
v5,7,3,538.078,313.634
v5,8,3,590.891,312.269
v5,0,4,211.876,368.675
v5,1,4,255.412,367.866
v5,2,4,300.042,366.676
v5,3,4,345.807,365.959
v5,4,4,393.294,364.917
v5,5,4,442.154,364.387
v5,6,4,491.977,362.943
v5,7,4,542.972,361.78
v5,8,4,594.774,361.028
v5,0,5,222.634,411.511
v5,1,5,265.71,411.413
v5,2,5,309.396,411.082
v5,3,5,354.511,410.543
v5,4,5,400.963,410.099
v5,5,5,449.325,409.508
v5,6,5,498.023,408.911
v5,7,5,548.076,407.997
v5,8,5,598.403,407.443
v6,5,0,1131.101,33.426
v6,6,0,1191.298,68.706
v6,7,0,1247.461,102.667
v6,3,1,966.342,35.638
v6,4,1,1034.728,70.335
v6,5,1,1099.723,104.851
v6,6,1,1160.49,138.26
v6,7,1,1217.079,170.702
v6,8,1,1270.213,201.629
v6,0,2,706.91,8.65
v6,1,2,784.974,42.447
v6,2,2,860.444,76.614
v6,3,2,933.233,110.415
v6,4,2,1001.978,143.956
v6,5,2,1067.343,176.591
v6,6,2,1128.629,208.045
v6,7,2,1185.607,238.479
v6,8,2,1238.772,267.608
v6,0,3,674.163,87.697
v6,1,3,751.78,120.319
v6,2,3,827.146,153.13
v6,3,3,899.843,185.508
v6,4,3,968.498,216.933
v6,5,3,1034.315,247.921
v6,6,3,1095.662,277.489
v6,7,3,1152.931,306.19
v6,8,3,1206.635,332.702
v6,0,4,641.916,165.983
v6,1,4,718.963,197.51
v6,2,4,793.668,228.562
v6,3,4,865.972,259.384
v6,4,4,935.094,289.094
v6,5,4,1000.529,318.343
v6,6,4,1062.141,345.567
v6,7,4,1119.894,372.004
v6,8,4,1173.93,397.05
v6,0,5,610.592,242.619
v6,1,5,686.608,272.873
v6,2,5,760.849,302.659
v6,3,5,832.553,331.728
v6,4,5,901.121,359.658
v6,5,5,966.687,386.75
v6,6,5,1027.966,412.313
v6,7,5,1086.14,436.714
v6,8,5,1140.543,459.714
