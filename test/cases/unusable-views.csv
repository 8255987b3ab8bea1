view,column,row,x,y
v1,0,0,37.193,96.452
v1,1,0,79.606,85.169
v1,2,0,123.546,74.371
v1,3,0,169.816,63.015
v1,4,0,217.903,51.788
v1,5,0,268.313,40.434
v1,6,0,319.83,29.643
v1,7,0,373.58,18.602
v1,8,0,428.872,8.264
v1,0,1,54.443,145.02
v1,1,1,96.449,134.828
v1,2,1,140.195,124.655
v1,3,1,185.829,114.308
v1,4,1,233.243,104.383
v1,5,1,282.551,93.969
v1,6,1,333.548,83.968
v1,7,1,386.549,73.783
v1,8,1,441.21,63.783
v1,0,2,71.758,192.109
v1,1,2,112.91,182.668
v1,2,2,156.471,173.876
v1,3,2,201.629,164.424
v1,4,2,248.323,154.882
v1,5,2,297.006,145.796
v1,6,2,347.44,136.416
v1,7,2,399.479,127.574
v1,8,2,452.994,118.429
v1,0,3,88.985,237.333
v1,1,3,130.107,229.361
v1,2,3,172.698,221.538
v1,3,3,217.468,212.754
v1,4,3,263.629,204.261
v1,5,3,311.467,195.967
v1,6,3,361.474,187.66
v1,7,3,412.559,178.977
v1,8,3,464.998,170.466
v1,0,4,106.209,281.794
v1,1,4,146.653,274.462
v1,2,4,188.954,267.327
v1,3,4,232.898,259.413
v1,4,4,278.62,251.942
v1,5,4,326.138,244.314
v1,6,4,374.972,236.749
v1,7,4,425.129,228.741
v1,8,4,476.36,221.36
v1,0,5,123.116,324.486
v1,1,5,163.289,317.765
v1,2,5,205.057,311.35
v1,3,5,248.647,304.502
v1,4,5,293.793,297.437
v1,5,5,340.351,290.793
v1,6,5,388.239,283.789
v1,7,5,437.664,276.794
v1,8,5,488.014,269.551
v2,0,0,839.281,16.464
v2,1,0,889.457,22.94
v2,2,0,940.907,30.169
v2,3,0,993.384,37.987
v2,4,0,1046.905,46.707
v2,5,0,1100.565,56.064
v2,6,0,1154.984,65.544
v2,7,0,1209.977,76.347
v2,8,0,1264.975,87.176
v2,0,1,832.814,67.468
v2,1,1,882.308,74.909
v2,2,1,933.103,83.05
v2,3,1,985.378,91.255
v2,4,1,1038.023,100.449
v2,5,1,1091.616,110.26
v2,6,1,1145.288,120.385
v2,7,1,1199.73,131.212
v2,8,1,1253.66,142.96
v2,0,2,825.528,118.199
v2,1,2,875.011,126.548
v2,2,2,925.367,134.811
v2,3,2,976.372,144.163
v2,4,2,1028.964,153.912
v2,5,2,1081.895,163.922
v2,6,2,1134.901,174.506
v2,7,2,1188.527,186.031
v2,8,2,1241.907,197.563
v2,0,3,818.897,168.336
v2,1,3,867.091,176.815
v2,2,3,916.721,185.962
v2,3,3,967.712,196.02
v2,4,3,1019.084,206.074
v2,5,3,1071.261,217.099
v2,6,3,1123.888,227.899
v2,7,3,1176.676,239.577
v2,8,3,1229.565,251.047
v2,0,4,811.707,217.238
v2,1,4,859.417,226.652
v2,2,4,908.444,236.576
v2,3,4,958.569,246.941
v2,4,4,1009.381,257.671
v2,5,4,1060.772,268.667
v2,6,4,1112.591,279.965
v2,7,4,1164.844,292.277
v2,8,4,1216.748,303.864
v2,0,5,804.617,265.278
v2,1,5,851.755,275.124
v2,2,5,900.061,286.044
v2,3,5,949.091,296.326
v2,4,5,999.012,308.076
v2,5,5,1049.759,319.205
v2,6,5,1100.852,331.137
v2,7,5,1151.938,343.153
v2,8,5,1203.583,355.53
v3,0,0,132.753,448.651
v3,1,0,160.975,440.392
v3,2,0,191.063,431.388
v3,3,0,222.623,422.198
v3,4,0,256.219,412.235
v3,5,0,292.826,401.53
v3,6,0,331.591,390.619
v3,7,0,372.576,379.139
v3,8,0,416.414,366.134
v3,0,1,131.197,493.692
v3,1,1,159.35,486.778
v3,2,1,189.682,478.935
v3,3,1,221.747,470.976
v3,4,1,256.098,462.458
v3,5,1,292.657,452.956
v3,6,1,331.991,443.215
v3,7,1,373.654,432.848
v3,8,1,418.105,421.667
v3,0,2,129.764,539.698
v3,1,2,158.318,533.993
v3,2,2,188.778,527.724
v3,3,2,221.15,520.766
v3,4,2,256.041,513.873
v3,5,2,292.977,506.032
v3,6,2,332.465,497.644
v3,7,2,374.939,488.665
v3,8,2,420.319,478.967
v3,0,3,129.1,586.917
v3,1,3,158.081,582.101
v3,2,3,188.437,577.494
v3,3,3,221.184,572.481
v3,4,3,256.379,566.649
v3,5,3,293.931,560.279
v3,6,3,334.09,553.568
v3,7,3,376.8,546.14
v3,8,3,422.785,537.826
v3,0,4,129.138,634.523
v3,1,4,157.984,631.438
v3,2,4,189.015,627.975
v3,3,4,221.633,624.513
v3,4,4,257.269,620.278
v3,5,4,295.026,615.352
v3,6,4,335.873,610.471
v3,7,4,379.321,604.909
v3,8,4,426.089,598.114
v3,0,5,129.227,682.573
v3,1,5,158.43,681.291
v3,2,5,189.746,679.273
v3,3,5,223.139,677.054
v3,4,5,258.676,674.313
v3,5,5,297.318,671.489
v3,6,5,338.541,668.156
v3,7,5,382.451,664.103
v3,8,5,429.551,659.814
v4,0,0,825.238,394.195
v4,1,0,875.638,401.077
v4,2,0,924.843,408.375
v4,3,0,974.051,414.798
v4,4,0,1022.499,421.247
v4,5,0,1068.93,427.666
v4,6,0,1115.004,433.873
v4,7,0,1159.67,439.762
v4,8,0,1203.034,445.759
v4,0,1,821.584,440.579
v4,1,1,872.76,447.221
v4,2,1,924.131,454.214
v4,3,1,974.098,460.748
v4,4,1,1023.327,467.331
v4,5,1,1071.115,473.274
v4,6,1,1117.914,479.395
v4,7,1,1163.41,484.715
v4,8,1,1207.446,490.629
v4,0,2,817.669,488.476
v4,1,2,869.973,495.453
v4,2,2,922.371,502.15
v4,3,2,973.505,508.804
v4,4,2,1023.842,515.229
v4,5,2,1072.773,521.285
v4,6,2,1120.664,526.762
v4,7,2,1167.101,532.411
v4,8,2,1211.835,537.203
v4,0,3,813.232,538.729
v4,1,3,867.071,546.177
v4,2,3,920.256,552.785
v4,3,3,972.639,559.246
v4,4,3,1023.841,565.026
v4,5,3,1074.116,570.594
v4,6,3,1123.059,576.511
v4,7,3,1170.142,581.139
v4,8,3,1215.791,585.898
v4,0,4,808.141,591.501
v4,1,4,863.214,598.579
v4,2,4,917.73,604.989
v4,3,4,971.482,611.614
v4,4,4,1023.771,617.261
v4,5,4,1074.884,622.625
v4,6,4,1124.426,627.632
v4,7,4,1172.767,632.076
v4,8,4,1219.269,636.105
v4,0,5,802.748,645.826
v4,1,5,858.89,652.761
v4,2,5,914.771,659.472
v4,3,5,969.567,665.648
v4,4,5,1022.889,671.351
v4,5,5,1075.185,676.153
v4,6,5,1125.613,680.809
v4,7,5,1174.56,684.441
v4,8,5,1222.199,688.044
v5,0,0,415.047,211.795
v5,1,0,471.516,215.824
v5,2,0,526.083,220.061
v5,3,0,578.151,224.398
v5,4,0,628.19,228.566
v5,5,0,676.024,232.724
v5,6,0,721.415,236.62
v5,7,0,764.817,240.556
v5,8,0,805.744,244.503
v5,0,1,416.966,267.204
v5,1,1,474.133,270.248
v5,2,1,528.911,274.095
v5,3,1,582.395,276.641
v5,4,1,632.993,279.701
v5,5,1,681.008,282.857
v5,6,1,727.26,285.856
v5,7,1,770.596,288.526
v5,8,1,812.204,291.699
v5,0,2,418.312,325.343
v5,1,2,476.463,327.189
v5,2,2,532.591,329.24
v5,3,2,586.201,331.084
v5,4,2,637.524,333.0
v5,5,2,686.305,334.567
v5,6,2,732.957,337.015
v5,7,2,776.866,338.435
v5,8,2,818.598,339.894
v5,0,3,420.338,384.73
v5,1,3,479.373,385.828
v5,2,3,536.118,386.15
v5,3,3,590.474,386.902
v5,4,3,642.25,387.553
v5,5,3,691.682,387.412
v5,6,3,738.589,387.828
v5,7,3,782.988,388.746
v5,8,3,825.202,388.938
v5,0,4,422.854,445.936
v5,1,4,482.887,445.587
v5,2,4,540.112,444.875
v5,3,4,595.33,444.156
v5,4,4,647.3,443.14
v5,5,4,697.142,442.149
v5,6,4,744.317,441.333
v5,7,4,789.004,440.084
v5,8,4,831.172,439.064
v5,0,5,426.193,508.618
v5,1,5,486.602,506.39
v5,2,5,544.671,504.713
v5,3,5,599.593,502.258
v5,4,5,652.608,500.022
v5,5,5,702.497,497.548
v5,6,5,750.375,495.3
v5,7,5,795.346,492.845
v5,8,5,837.577,489.951
v6,0,0,445.518,148.148
v6,1,0,504.842,157.542
v6,2,0,561.168,167.008
v6,3,0,615.119,176.206
v6,4,0,666.206,185.044
v6,5,0,714.94,194.126
v6,6,0,761.207,202.481
v6,7,0,804.661,210.985
v6,8,0,846.007,218.91
v6,0,1,435.261,210.011
v6,1,1,494.287,218.179
v6,2,1,550.814,226.058
v6,3,1,604.443,233.763
v6,4,1,655.805,241.48
v6,5,1,704.652,248.656
v6,6,1,750.607,255.986
v6,7,1,793.857,262.436
v6,8,1,835.27,269.091
v6,0,2,426.105,271.275
v6,1,2,484.721,277.866
v6,2,2,540.482,284.149
v6,3,2,593.956,290.447
v6,4,2,645.25,296.621
v6,5,2,694.032,302.241
v6,6,2,739.567,308.007
v6,7,2,783.317,313.458
v6,8,2,824.511,318.562
v6,0,3,416.887,331.217
v6,1,3,475.171,336.503
v6,2,3,530.776,341.393
v6,3,3,584.004,346.446
v6,4,3,634.979,350.929
v6,5,3,682.872,355.518
v6,6,3,729.018,359.641
v6,7,3,772.275,363.354
v6,8,3,813.262,367.256
v6,0,4,408.862,389.793
v6,1,4,466.093,393.786
v6,2,4,521.343,397.654
v6,3,4,574.305,401.062
v6,4,4,624.84,404.501
v6,5,4,672.562,407.572
v6,6,4,718.339,410.309
v6,7,4,761.757,413.019
v6,8,4,802.453,415.36
v6,0,5,401.174,446.965
v6,1,5,458.213,450.043
v6,2,5,512.798,452.247
v6,3,5,564.963,454.467
v6,4,5,614.759,456.312
v6,5,5,662.401,457.851
v6,6,5,707.916,459.442
v6,7,5,750.923,460.908
v6,8,5,791.982,461.987
scrap,0,0,37.193,96.452
scrap,1,0,79.606,85.169
scrap,2,0,123.546,74.371
scrap,3,0,169.816,63.015
scrap,4,0,217.903,51.788
line,0,2,825.528,118.199
line,1,2,875.011,126.548
line,2,2,925.367,134.811
line,3,2,976.372,144.163
line,4,2,1028.964,153.912
line,5,2,1081.895,163.922
line,6,2,1134.901,174.506
line,7,2,1188.527,186.031
line,8,2,1241.907,197.563
jumbled,0,0,550.814,226.058
jumbled,1,0,426.105,271.275
jumbled,2,0,435.261,210.011
jumbled,3,0,791.982,461.987
jumbled,4,0,614.759,456.312
jumbled,5,0,416.887,331.217
jumbled,6,0,401.174,446.965
jumbled,7,0,466.093,393.786
jumbled,8,0,750.923,460.908
jumbled,0,1,624.84,404.501
jumbled,1,1,662.401,457.851
jumbled,2,1,783.317,313.458
jumbled,3,1,718.339,410.309
jumbled,4,1,682.872,355.518
jumbled,5,1,475.171,336.503
jumbled,6,1,634.979,350.929
jumbled,7,1,835.27,269.091
jumbled,8,1,593.956,290.447
jumbled,0,2,704.652,248.656
jumbled,1,2,540.482,284.149
jumbled,2,2,484.721,277.866
jumbled,3,2,666.206,185.044
jumbled,4,2,561.168,167.008
jumbled,5,2,824.511,318.562
jumbled,6,2,604.443,233.763
jumbled,7,2,813.262,367.256
jumbled,8,2,714.94,194.126
jumbled,0,3,846.007,218.91
jumbled,1,3,655.805,241.48
jumbled,2,3,458.213,450.043
jumbled,3,3,521.343,397.654
jumbled,4,3,445.518,148.148
jumbled,5,3,408.862,389.793
jumbled,6,3,761.207,202.481
jumbled,7,3,772.275,363.354
jumbled,8,3,739.567,308.007
jumbled,0,4,761.757,413.019
jumbled,1,4,584.004,346.446
jumbled,2,4,694.032,302.241
jumbled,3,4,804.661,210.985
jumbled,4,4,494.287,218.179
jumbled,5,4,615.119,176.206
jumbled,6,4,564.963,454.467
jumbled,7,4,750.607,255.986
jumbled,8,4,530.776,341.393
jumbled,0,5,504.842,157.542
jumbled,1,5,729.018,359.641
jumbled,2,5,672.562,407.572
jumbled,3,5,707.916,459.442
jumbled,4,5,802.453,415.36
jumbled,5,5,645.25,296.621
jumbled,6,5,512.798,452.247
jumbled,7,5,793.857,262.436
jumbled,8,5,574.305,401.062
steep,0,0,432.043,350.238
steep,1,0,485.108,350.214
steep,2,0,538.882,350.196
steep,3,0,593.137,350.185
steep,4,0,647.636,350.182
steep,5,0,702.137,350.185
steep,6,0,756.398,350.196
steep,7,0,810.18,350.214
steep,8,0,863.255,350.238
steep,0,1,442.963,352.27
steep,1,1,493.423,352.258
steep,2,1,544.491,352.249
steep,3,1,595.969,352.243
steep,4,1,647.655,352.241
steep,5,1,699.343,352.243
steep,6,1,750.825,352.248
steep,7,1,801.899,352.258
steep,8,1,852.369,352.27
steep,0,2,452.843,354.107
steep,1,2,500.936,354.103
steep,2,2,549.553,354.1
steep,3,2,598.523,354.099
steep,4,2,647.672,354.098
steep,5,2,696.823,354.099
steep,6,2,745.796,354.1
steep,7,2,794.419,354.103
steep,8,2,842.52,354.107
steep,0,3,461.822,355.775
steep,1,3,507.756,355.778
steep,2,3,554.144,355.78
steep,3,3,600.838,355.781
steep,4,3,647.687,355.781
steep,5,3,694.538,355.781
steep,6,3,741.235,355.78
steep,7,3,787.628,355.778
steep,8,3,833.569,355.775
steep,0,4,470.019,357.295
steep,1,4,513.974,357.303
steep,2,4,558.327,357.309
steep,3,4,602.946,357.313
steep,4,4,647.701,357.314
steep,5,4,692.457,357.313
steep,6,4,737.08,357.309
steep,7,4,781.437,357.303
steep,8,4,825.398,357.295
steep,0,5,477.529,358.688
steep,1,5,519.667,358.7
steep,2,5,562.153,358.708
steep,3,5,604.875,358.713
steep,4,5,647.714,358.715
steep,5,5,690.555,358.713
steep,6,5,733.278,358.708
steep,7,5,775.769,358.7
steep,8,5,817.912,358.688
again,8,5,837.577,489.951
again,7,5,795.346,492.845
again,6,5,750.375,495.3
again,5,5,702.497,497.548
again,4,5,652.608,500.022
again,3,5,599.593,502.258
again,2,5,544.671,504.713
again,1,5,486.602,506.39
again,0,5,426.193,508.618
again,8,4,831.172,439.064
again,7,4,789.004,440.084
again,6,4,744.317,441.333
again,5,4,697.142,442.149
again,4,4,647.3,443.14
again,3,4,595.33,444.156
again,2,4,540.112,444.875
again,1,4,482.887,445.587
again,0,4,422.854,445.936
again,8,3,825.202,388.938
again,7,3,782.988,388.746
again,6,3,738.589,387.828
again,5,3,691.682,387.412
again,4,3,642.25,387.553
again,3,3,590.474,386.902
again,2,3,536.118,386.15
again,1,3,479.373,385.828
again,0,3,420.338,384.73
again,8,2,818.598,339.894
again,7,2,776.866,338.435
again,6,2,732.957,337.015
again,5,2,686.305,334.567
again,4,2,637.524,333.0
again,3,2,586.201,331.084
again,2,2,532.591,329.24
again,1,2,476.463,327.189
again,0,2,418.312,325.343
again,8,1,812.204,291.699
again,7,1,770.596,288.526
again,6,1,727.26,285.856
again,5,1,681.008,282.857
again,4,1,632.993,279.701
again,3,1,582.395,276.641
again,2,1,528.911,274.095
again,1,1,474.133,270.248
again,0,1,416.966,267.204
again,8,0,805.744,244.503
again,7,0,764.817,240.556
again,6,0,721.415,236.62
again,5,0,676.024,232.724
again,4,0,628.19,228.566
again,3,0,578.151,224.398
again,2,0,526.083,220.061
again,1,0,471.516,215.824
again,0,0,415.047,211.795
