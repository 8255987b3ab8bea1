view,column,row,x,y
v1,0,0,199.522,248.467
v1,1,0,250.022,253.45
v1,2,0,302.34,258.998
v1,3,0,357.428,264.417
v1,4,0,415.031,270.575
v1,5,0,474.874,276.698
v1,6,0,536.168,283.672
v1,7,0,599.174,290.611
v1,8,0,663.806,297.691
v1,0,1,183.068,302.993
v1,1,1,233.83,309.207
v1,2,1,287.422,315.794
v1,3,1,342.952,322.345
v1,4,1,401.272,329.416
v1,5,1,461.886,337.06
v1,6,1,523.901,344.292
v1,7,1,588.459,352.196
v1,8,1,653.968,360.019
v1,0,2,167.201,359.38
v1,1,2,217.827,366.845
v1,2,2,271.901,374.852
v1,3,2,328.153,382.525
v1,4,2,386.986,390.698
v1,5,2,448.544,399.358
v1,6,2,512.156,407.675
v1,7,2,577.449,416.46
v1,8,2,644.204,424.648
v1,0,3,151.296,417.539
v1,1,3,202.771,426.308
v1,2,3,256.738,435.413
v1,3,3,313.755,444.725
v1,4,3,373.305,454.238
v1,5,3,435.389,463.643
v1,6,3,499.562,473.097
v1,7,3,566.223,482.618
v1,8,3,633.833,492.031
v1,0,4,135.99,476.666
v1,1,4,187.803,487.113
v1,2,4,241.844,497.895
v1,3,4,298.928,508.265
v1,4,4,359.301,518.65
v1,5,4,422.198,529.496
v1,6,4,487.175,540.167
v1,7,4,554.408,551.036
v1,8,4,622.886,561.04
v1,0,5,121.296,537.714
v1,1,5,172.827,549.217
v1,2,5,227.722,561.333
v1,3,5,285.462,573.24
v1,4,5,346.052,584.916
v1,5,5,409.383,596.971
v1,6,5,474.946,608.707
v1,7,5,542.684,620.251
v1,8,5,611.823,631.467
v2,0,0,243.968,187.867
v2,1,0,301.308,187.857
v2,2,0,359.914,188.643
v2,3,0,421.092,189.776
v2,4,0,483.502,190.846
v2,5,0,547.391,192.359
v2,6,0,612.243,194.326
v2,7,0,677.773,196.73
v2,8,0,743.343,199.486
v2,0,1,247.633,248.76
v2,1,1,303.572,249.697
v2,2,1,362.032,251.186
v2,3,1,422.118,252.94
v2,4,1,483.853,254.72
v2,5,1,547.133,256.636
v2,6,1,610.973,258.867
v2,7,1,675.428,261.085
v2,8,1,740.078,263.833
v2,0,2,251.546,307.913
v2,1,2,306.883,309.976
v2,2,2,364.716,311.887
v2,3,2,423.494,314.117
v2,4,2,484.401,316.356
v2,5,2,546.452,318.902
v2,6,2,609.691,321.775
v2,7,2,672.942,323.825
v2,8,2,736.762,326.689
v2,0,3,256.375,365.863
v2,1,3,310.705,368.031
v2,2,3,367.499,370.988
v2,3,3,425.956,373.782
v2,4,3,485.542,376.384
v2,5,3,546.559,379.499
v2,6,3,608.311,382.102
v2,7,3,670.732,384.922
v2,8,3,733.357,387.531
v2,0,4,261.184,421.275
v2,1,4,314.818,424.938
v2,2,4,370.639,427.886
v2,3,4,427.938,431.534
v2,4,4,486.799,434.619
v2,5,4,546.32,437.866
v2,6,4,607.378,440.67
v2,7,4,668.517,443.27
v2,8,4,730.049,446.213
v2,0,5,266.563,474.987
v2,1,5,319.685,479.323
v2,2,5,374.073,482.69
v2,3,5,430.676,486.432
v2,4,5,487.881,490.015
v2,5,5,546.962,493.453
v2,6,5,606.615,496.272
v2,7,5,666.283,499.346
v2,8,5,726.538,501.875
v3,0,0,550.86,146.005
v3,1,0,608.127,145.48
v3,2,0,663.948,145.423
v3,3,0,716.881,145.462
v3,4,0,768.34,146.088
v3,5,0,817.475,146.772
v3,6,0,864.105,147.266
v3,7,0,908.351,148.552
v3,8,0,950.992,149.774
v3,0,1,555.912,203.782
v3,1,1,614.016,202.107
v3,2,1,669.783,201.32
v3,3,1,723.578,200.518
v3,4,1,775.035,199.618
v3,5,1,824.347,199.124
v3,6,1,871.669,198.738
v3,7,1,916.027,198.831
v3,8,1,958.569,198.972
v3,0,2,561.213,263.06
v3,1,2,619.689,260.643
v3,2,2,675.57,258.044
v3,3,2,729.771,256.192
v3,4,2,781.655,254.701
v3,5,2,831.281,252.715
v3,6,2,878.298,251.769
v3,7,2,923.085,250.42
v3,8,2,965.938,249.068
v3,0,3,566.348,323.421
v3,1,3,625.222,319.998
v3,2,3,681.841,316.351
v3,3,3,736.401,313.372
v3,4,3,788.212,310.402
v3,5,3,837.66,307.459
v3,6,3,885.318,305.074
v3,7,3,930.053,302.546
v3,8,3,972.646,300.168
v3,0,4,572.128,384.45
v3,1,4,630.945,379.982
v3,2,4,687.825,375.486
v3,3,4,742.326,371.222
v3,4,4,794.558,366.973
v3,5,4,844.27,362.918
v3,6,4,891.818,359.164
v3,7,4,936.623,355.271
v3,8,4,979.167,351.675
v3,0,5,578.283,446.252
v3,1,5,637.155,440.651
v3,2,5,693.974,434.917
v3,3,5,748.439,429.6
v3,4,5,800.94,424.041
v3,5,5,850.688,418.817
v3,6,5,898.033,413.624
v3,7,5,942.832,408.955
v3,8,5,985.373,403.931
v4,0,0,368.874,184.982
v4,1,0,404.012,169.517
v4,2,0,440.896,153.628
v4,3,0,480.082,136.891
v4,4,0,521.147,119.838
v4,5,0,565.036,101.54
v4,6,0,610.604,83.19
v4,7,0,658.616,63.92
v4,8,0,708.982,44.854
v4,0,1,370.189,228.649
v4,1,1,405.518,214.363
v4,2,1,443.067,198.847
v4,3,1,482.846,183.235
v4,4,1,525.013,166.7
v4,5,1,569.709,149.324
v4,6,1,616.294,131.901
v4,7,1,665.651,113.446
v4,8,1,717.198,94.502
v4,0,2,371.502,274.028
v4,1,2,407.388,260.313
v4,2,2,445.534,246.22
v4,3,2,486.418,231.298
v4,4,2,529.136,216.069
v4,5,2,574.417,199.598
v4,6,2,622.405,182.741
v4,7,2,673.095,165.221
v4,8,2,725.872,147.239
v4,0,3,373.472,321.02
v4,1,3,409.476,308.353
v4,2,3,448.544,295.425
v4,3,3,490.046,281.496
v4,4,3,533.489,267.081
v4,5,3,579.616,251.894
v4,6,3,628.768,236.0
v4,7,3,680.077,219.571
v4,8,3,734.331,202.199
v4,0,4,375.293,368.712
v4,1,4,412.443,357.626
v4,2,4,451.597,345.818
v4,3,4,493.943,333.396
v4,4,4,537.93,319.848
v4,5,4,585.411,306.168
v4,6,4,635.19,291.462
v4,7,4,687.709,276.084
v4,8,4,743.042,259.936
v4,0,5,377.887,418.234
v4,1,5,415.368,407.998
v4,2,5,455.401,397.789
v4,3,5,497.96,386.413
v4,4,5,543.37,374.745
v4,5,5,591.38,361.899
v4,6,5,641.872,348.941
v4,7,5,695.818,334.492
v4,8,5,752.242,319.691
v5,0,0,667.579,234.474
v5,1,0,719.672,235.545
v5,2,0,772.627,236.737
v5,3,0,825.9,238.253
v5,4,0,879.218,239.924
v5,5,0,933.269,241.72
v5,6,0,986.139,243.673
v5,7,0,1038.942,245.818
v5,8,0,1090.827,248.04
v5,0,1,663.151,282.648
v5,1,1,716.082,284.017
v5,2,1,769.835,285.802
v5,3,1,824.007,287.301
v5,4,1,878.533,289.499
v5,5,1,933.358,291.439
v5,6,1,987.676,293.311
v5,7,1,1041.19,295.865
v5,8,1,1094.402,298.38
v5,0,2,658.106,332.582
v5,1,2,712.198,334.591
v5,2,2,766.919,336.73
v5,3,2,821.864,339.198
v5,4,2,877.583,341.149
v5,5,2,933.356,343.16
v5,6,2,988.486,345.607
v5,7,2,1043.723,347.899
v5,8,2,1097.482,349.961
v5,0,3,653.146,384.882
v5,1,3,707.657,387.421
v5,2,3,763.658,389.556
v5,3,3,819.811,392.075
v5,4,3,876.507,394.753
v5,5,3,932.964,397.025
v5,6,3,989.273,399.402
v5,7,3,1044.962,401.735
v5,8,3,1099.857,403.787
v5,0,4,647.726,438.506
v5,1,4,703.565,441.283
v5,2,4,759.786,444.666
v5,3,4,817.112,447.177
v5,4,4,874.578,449.93
v5,5,4,932.384,452.865
v5,6,4,989.431,455.326
v5,7,4,1045.872,457.383
v5,8,4,1101.671,459.21
v5,0,5,642.682,493.76
v5,1,5,698.765,497.468
v5,2,5,756.508,500.575
v5,3,5,814.184,504.097
v5,4,5,872.396,507.001
v5,5,5,930.713,509.864
v5,6,5,989.142,512.294
v5,7,5,1046.307,514.307
v5,8,5,1103.122,516.4
v6,0,0,637.069,349.818
v6,1,0,686.526,335.248
v6,2,0,737.572,320.645
v6,3,0,789.257,305.592
v6,4,0,842.035,290.419
v6,5,0,894.783,275.068
v6,6,0,948.02,259.404
v6,7,0,1001.504,243.945
v6,8,0,1054.692,228.602
v6,0,1,645.248,398.372
v6,1,1,696.224,384.387
v6,2,1,748.073,370.101
v6,3,1,801.026,354.918
v6,4,1,854.686,339.991
v6,5,1,909.28,324.497
v6,6,1,963.993,308.839
v6,7,1,1018.162,293.067
v6,8,1,1072.796,277.833
v6,0,2,653.609,449.413
v6,1,2,705.645,435.561
v6,2,2,759.116,420.838
v6,3,2,813.257,406.833
v6,4,2,868.152,391.825
v6,5,2,923.688,376.472
v6,6,2,979.929,360.705
v6,7,2,1035.782,345.142
v6,8,2,1091.222,329.248
v6,0,3,662.611,502.182
v6,1,3,715.428,488.796
v6,2,3,769.895,474.658
v6,3,3,825.484,460.205
v6,4,3,881.925,445.329
v6,5,3,938.746,430.412
v6,6,3,995.939,415.038
v6,7,3,1053.09,399.082
v6,8,3,1109.498,382.892
v6,0,4,671.648,556.038
v6,1,4,725.957,543.395
v6,2,4,781.418,529.917
v6,3,4,838.221,516.203
v6,4,4,895.858,501.584
v6,5,4,953.812,486.316
v6,6,4,1012.161,470.666
v6,7,4,1070.283,454.876
v6,8,4,1128.068,438.634
v6,0,5,681.224,612.25
v6,1,5,736.524,600.167
v6,2,5,792.771,586.994
v6,3,5,851.016,573.483
v6,4,5,909.441,559.196
v6,5,5,968.896,544.358
v6,6,5,1027.951,528.823
v6,7,5,1087.278,512.688
v6,8,5,1146.291,496.359
v7,0,0,344.534,139.834
v7,1,0,388.792,133.052
v7,2,0,434.665,126.131
v7,3,0,483.048,118.823
v7,4,0,533.193,112.259
v7,5,0,585.596,105.41
v7,6,0,639.951,98.287
v7,7,0,695.969,91.968
v7,8,0,752.891,85.486
v7,0,1,339.185,187.778
v7,1,1,383.555,182.099
v7,2,1,430.298,175.727
v7,3,1,479.368,169.572
v7,4,1,530.429,163.095
v7,5,1,583.775,157.191
v7,6,1,638.792,151.061
v7,7,1,695.815,145.244
v7,8,1,754.534,139.729
v7,0,2,333.747,236.996
v7,1,2,378.785,232.004
v7,2,2,426.15,226.938
v7,3,2,475.797,221.795
v7,4,2,527.3,216.358
v7,5,2,581.832,210.99
v7,6,2,637.478,205.715
v7,7,2,696.017,200.581
v7,8,2,755.212,195.443
v7,0,3,328.933,287.98
v7,1,3,374.022,284.149
v7,2,3,422.149,280.019
v7,3,3,471.959,276.231
v7,4,3,524.563,271.502
v7,5,3,579.569,267.188
v7,6,3,636.321,262.685
v7,7,3,695.455,258.482
v7,8,3,756.311,254.16
v7,0,4,324.142,340.499
v7,1,4,369.937,337.497
v7,2,4,418.336,334.789
v7,3,4,468.973,331.746
v7,4,4,522.17,328.591
v7,5,4,577.613,325.177
v7,6,4,635.527,321.464
v7,7,4,694.992,318.201
v7,8,4,756.911,314.786
v7,0,5,319.66,394.154
v7,1,5,365.753,392.713
v7,2,5,414.595,390.779
v7,3,5,465.902,388.951
v7,4,5,519.531,387.128
v7,5,5,575.663,384.407
v7,6,5,634.273,382.486
v7,7,5,695.021,379.838
v7,8,5,757.637,377.464
