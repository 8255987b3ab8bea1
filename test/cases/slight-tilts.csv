view,column,row,x,y
v1,0,0,132.197,73.264
v1,1,0,164.585,76.26
v1,2,0,197.547,78.957
v1,3,0,231.815,81.92
v1,4,0,266.359,84.648
v1,5,0,302.18,88.249
v1,6,0,338.669,91.593
v1,7,0,375.627,96.16
v1,8,0,413.549,99.766
v1,0,1,128.224,110.235
v1,1,1,160.328,112.779
v1,2,1,193.421,116.046
v1,3,1,227.636,119.619
v1,4,1,261.873,122.648
v1,5,1,297.942,126.528
v1,6,1,334.042,130.311
v1,7,1,370.899,134.25
v1,8,1,408.595,138.782
v1,0,2,124.042,147.416
v1,1,2,156.514,150.378
v1,2,2,189.128,153.762
v1,3,2,223.37,157.457
v1,4,2,258.082,160.901
v1,5,2,293.247,164.833
v1,6,2,329.835,168.903
v1,7,2,366.159,173.268
v1,8,2,403.477,177.901
v1,0,3,121.058,183.94
v1,1,3,152.717,187.394
v1,2,3,185.542,191.053
v1,3,3,219.093,194.857
v1,4,3,253.874,198.812
v1,5,3,289.083,203.212
v1,6,3,325.098,207.602
v1,7,3,361.872,212.018
v1,8,3,399.207,216.762
v1,0,4,117.846,220.429
v1,1,4,150.158,224.629
v1,2,4,182.93,228.102
v1,3,4,216.39,232.172
v1,4,4,250.716,236.665
v1,5,4,285.343,241.368
v1,6,4,321.322,246.057
v1,7,4,358.07,250.009
v1,8,4,394.432,254.872
v1,0,5,115.154,256.934
v1,1,5,146.737,260.615
v1,2,5,179.977,265.267
v1,3,5,213.292,269.967
v1,4,5,246.939,274.362
v1,5,5,282.216,278.839
v1,6,5,317.73,283.598
v1,7,5,354.058,288.887
v1,8,5,390.638,293.794
v2,0,0,859.261,109.219
v2,1,0,896.797,103.07
v2,2,0,934.039,97.078
v2,3,0,970.824,91.584
v2,4,0,1007.328,86.048
v2,5,0,1043.574,81.005
v2,6,0,1079.125,76.569
v2,7,0,1114.77,71.45
v2,8,0,1149.496,66.901
v2,0,1,865.742,146.535
v2,1,1,903.327,140.018
v2,2,1,940.73,134.684
v2,3,1,977.712,129.11
v2,4,1,1014.349,123.85
v2,5,1,1050.5,118.41
v2,6,1,1086.302,113.245
v2,7,1,1122.072,108.735
v2,8,1,1156.294,103.89
v2,0,2,872.025,183.769
v2,1,2,909.746,178.123
v2,2,2,946.77,171.891
v2,3,2,984.384,166.774
v2,4,2,1020.935,160.99
v2,5,2,1057.122,156.05
v2,6,2,1092.794,150.637
v2,7,2,1127.937,145.618
v2,8,2,1162.55,140.643
v2,0,3,878.262,222.195
v2,1,3,915.991,215.938
v2,2,3,953.259,210.209
v2,3,3,990.368,204.312
v2,4,3,1027.255,198.94
v2,5,3,1063.409,193.929
v2,6,3,1099.049,188.255
v2,7,3,1134.044,183.338
v2,8,3,1168.76,177.749
v2,0,4,884.379,259.776
v2,1,4,921.732,254.184
v2,2,4,959.464,248.178
v2,3,4,996.32,242.537
v2,4,4,1032.957,236.594
v2,5,4,1069.511,231.005
v2,6,4,1104.882,225.858
v2,7,4,1140.152,220.25
v2,8,4,1174.725,215.221
v2,0,5,890.178,297.963
v2,1,5,927.969,292.205
v2,2,5,964.88,286.156
v2,3,5,1002.156,279.918
v2,4,5,1038.601,274.608
v2,5,5,1074.6,269.032
v2,6,5,1110.881,263.147
v2,7,5,1146.007,258.671
v2,8,5,1180.133,252.555
v3,0,0,141.055,428.503
v3,1,0,170.048,432.476
v3,2,0,200.495,437.131
v3,3,0,232.132,441.084
v3,4,0,264.051,445.38
v3,5,0,297.769,449.964
v3,6,0,332.111,454.068
v3,7,0,367.529,458.622
v3,8,0,403.969,462.951
v3,0,1,137.7,464.641
v3,1,1,166.451,469.268
v3,2,1,197.114,473.756
v3,3,1,228.048,478.534
v3,4,1,260.435,483.692
v3,5,1,294.027,488.227
v3,6,1,328.716,493.127
v3,7,1,363.362,497.758
v3,8,1,400.578,502.654
v3,0,2,134.922,500.58
v3,1,2,163.694,505.297
v3,2,2,193.881,510.303
v3,3,2,225.092,515.777
v3,4,2,257.35,521.142
v3,5,2,290.76,526.439
v3,6,2,325.207,531.897
v3,7,2,360.498,536.744
v3,8,2,396.556,542.58
v3,0,3,132.091,536.274
v3,1,3,161.267,541.773
v3,2,3,191.04,547.557
v3,3,3,222.339,553.282
v3,4,3,254.595,558.821
v3,5,3,287.912,564.695
v3,6,3,322.222,570.285
v3,7,3,357.163,576.09
v3,8,3,393.801,581.846
v3,0,4,129.304,571.81
v3,1,4,158.93,577.72
v3,2,4,188.507,583.845
v3,3,4,219.742,589.981
v3,4,4,251.954,595.612
v3,5,4,285.358,602.037
v3,6,4,318.851,608.686
v3,7,4,354.296,614.353
v3,8,4,390.695,620.637
v3,0,5,127.738,606.956
v3,1,5,156.526,613.527
v3,2,5,186.484,619.936
v3,3,5,217.433,626.232
v3,4,5,249.521,633.016
v3,5,5,282.85,639.458
v3,6,5,316.73,645.782
v3,7,5,351.623,652.529
v3,8,5,387.794,658.655
v4,0,0,890.854,423.15
v4,1,0,928.187,429.02
v4,2,0,964.406,434.655
v4,3,0,1000.261,440.152
v4,4,0,1035.277,445.775
v4,5,0,1069.36,451.183
v4,6,0,1103.468,456.697
v4,7,0,1136.017,461.257
v4,8,0,1167.622,466.353
v4,0,1,886.3,461.18
v4,1,1,923.381,466.939
v4,2,1,959.539,472.577
v4,3,1,995.638,477.861
v4,4,1,1030.846,483.142
v4,5,1,1065.202,488.761
v4,6,1,1099.527,493.047
v4,7,1,1132.29,498.068
v4,8,1,1164.294,503.01
v4,0,2,881.041,499.68
v4,1,2,918.094,505.081
v4,2,2,954.961,510.842
v4,3,2,991.019,515.967
v4,4,2,1026.406,521.091
v4,5,2,1061.463,525.917
v4,6,2,1094.93,530.649
v4,7,2,1128.264,535.266
v4,8,2,1160.602,539.295
v4,0,3,875.632,538.51
v4,1,3,912.59,543.892
v4,2,3,949.839,548.898
v4,3,3,986.298,554.186
v4,4,3,1021.639,558.919
v4,5,3,1056.087,563.523
v4,6,3,1090.503,567.765
v4,7,3,1123.691,571.966
v4,8,3,1155.723,575.955
v4,0,4,869.859,577.213
v4,1,4,907.441,582.71
v4,2,4,944.148,587.701
v4,3,4,981.03,592.64
v4,4,4,1016.507,596.971
v4,5,4,1050.989,601.553
v4,6,4,1085.731,605.567
v4,7,4,1118.947,609.465
v4,8,4,1151.41,612.973
v4,0,5,864.105,616.39
v4,1,5,901.141,621.414
v4,2,5,938.563,625.903
v4,3,5,975.43,631.229
v4,4,5,1010.637,635.2
v4,5,5,1045.874,639.154
v4,6,5,1080.086,642.953
v4,7,5,1113.947,646.578
v4,8,5,1146.274,649.827
v5,0,0,482.109,255.773
v5,1,0,522.356,256.621
v5,2,0,562.492,257.975
v5,3,0,601.768,259.599
v5,4,0,641.433,261.07
v5,5,0,680.416,262.228
v5,6,0,719.118,263.932
v5,7,0,757.403,265.443
v5,8,0,794.829,267.067
v5,0,1,480.71,295.162
v5,1,1,520.805,296.599
v5,2,1,561.449,298.155
v5,3,1,600.947,299.172
v5,4,1,640.552,300.415
v5,5,1,680.171,301.635
v5,6,1,719.068,302.83
v5,7,1,757.423,303.978
v5,8,1,794.444,305.386
v5,0,2,479.648,335.856
v5,1,2,520.257,336.444
v5,2,2,560.464,337.583
v5,3,2,600.361,339.039
v5,4,2,640.456,340.168
v5,5,2,679.261,340.921
v5,6,2,718.754,342.094
v5,7,2,757.163,343.444
v5,8,2,794.558,344.252
v5,0,3,478.237,376.446
v5,1,3,519.545,377.389
v5,2,3,559.871,378.164
v5,3,3,599.859,379.185
v5,4,3,639.673,380.068
v5,5,3,679.19,380.906
v5,6,3,718.579,381.646
v5,7,3,757.032,382.679
v5,8,3,794.476,383.388
v5,0,4,477.336,416.708
v5,1,4,518.246,418.005
v5,2,4,558.75,418.825
v5,3,4,598.794,419.295
v5,4,4,639.152,420.315
v5,5,4,678.427,421.273
v5,6,4,718.165,421.804
v5,7,4,756.184,422.109
v5,8,4,794.082,422.846
v5,0,5,476.996,457.936
v5,1,5,517.711,459.349
v5,2,5,558.282,459.604
v5,3,5,598.698,460.382
v5,4,5,638.87,460.397
v5,5,5,678.126,461.057
v5,6,5,717.35,461.07
v5,7,5,755.873,461.497
v5,8,5,793.886,461.647
v6,0,0,464.286,251.472
v6,1,0,503.894,244.424
v6,2,0,544.38,237.963
v6,3,0,584.071,231.146
v6,4,0,623.56,224.838
v6,5,0,663.067,218.478
v6,6,0,701.646,212.515
v6,7,0,740.093,206.314
v6,8,0,777.864,200.927
v6,0,1,470.507,291.699
v6,1,1,511.058,284.541
v6,2,1,550.677,277.761
v6,3,1,590.805,270.943
v6,4,1,629.982,264.756
v6,5,1,669.276,258.152
v6,6,1,707.675,251.906
v6,7,1,746.452,245.782
v6,8,1,783.751,239.437
v6,0,2,477.999,331.726
v6,1,2,517.812,324.477
v6,2,2,557.894,317.834
v6,3,2,597.411,310.704
v6,4,2,636.647,304.198
v6,5,2,675.719,297.363
v6,6,2,714.207,290.744
v6,7,2,752.441,284.98
v6,8,2,789.745,278.944
v6,0,3,485.399,371.877
v6,1,3,525.0,364.606
v6,2,3,564.262,357.524
v6,3,3,603.939,350.665
v6,4,3,643.228,343.871
v6,5,3,682.101,336.443
v6,6,3,720.451,330.111
v6,7,3,758.423,323.338
v6,8,3,795.532,317.186
v6,0,4,492.281,411.598
v6,1,4,531.956,404.256
v6,2,4,571.273,397.236
v6,3,4,610.382,389.809
v6,4,4,649.456,382.854
v6,5,4,688.184,375.747
v6,6,4,726.597,368.615
v6,7,4,764.174,362.286
v6,8,4,801.239,355.24
v6,0,5,499.452,450.108
v6,1,5,538.782,443.126
v6,2,5,578.048,435.876
v6,3,5,617.016,428.908
v6,4,5,655.719,421.747
v6,5,5,694.343,414.812
v6,6,5,732.616,407.487
v6,7,5,769.93,400.283
v6,8,5,806.78,393.304
