view,column,row,x,y
v1,0,0,37.431,97.184
v1,1,0,79.407,86.384
v1,2,0,123.223,74.919
v1,3,0,169.432,63.327
v1,4,0,217.675,51.954
v1,5,0,267.107,40.57
v1,6,0,319.336,29.162
v1,7,0,372.755,17.961
v1,8,0,428.278,7.162
v1,0,1,54.632,145.786
v1,1,1,95.944,135.49
v1,2,1,139.78,125.297
v1,3,1,185.328,114.786
v1,4,1,232.827,104.428
v1,5,1,282.023,93.793
v1,6,1,333.286,83.5
v1,7,1,385.976,73.184
v1,8,1,440.717,63.171
v1,0,2,71.765,192.73
v1,1,2,113.437,184.009
v1,2,2,156.435,174.138
v1,3,2,201.276,164.917
v1,4,2,248.183,154.815
v1,5,2,296.702,145.725
v1,6,2,347.292,135.956
v1,7,2,399.081,126.474
v1,8,2,452.866,117.208
v1,0,3,89.336,238.38
v1,1,3,130.275,230.37
v1,2,3,172.871,221.698
v1,3,3,217.22,213.008
v1,4,3,263.65,204.292
v1,5,3,311.544,195.784
v1,6,3,361.36,186.829
v1,7,3,412.307,178.446
v1,8,3,464.942,169.76
v1,0,4,106.632,282.085
v1,1,4,147.125,274.988
v1,2,4,189.556,267.644
v1,3,4,233.675,259.742
v1,4,4,278.77,251.872
v1,5,4,326.345,244.22
v1,6,4,375.31,236.031
v1,7,4,425.207,228.156
v1,8,4,476.414,220.077
v1,0,5,124.325,325.039
v1,1,5,164.274,318.134
v1,2,5,205.855,311.365
v1,3,5,249.053,304.686
v1,4,5,294.173,297.671
v1,5,5,340.859,290.336
v1,6,5,388.723,283.393
v1,7,5,437.783,275.926
v1,8,5,488.24,268.727
v2,0,0,821.574,41.749
v2,1,0,871.819,41.964
v2,2,0,923.205,42.638
v2,3,0,975.926,43.232
v2,4,0,1029.513,44.645
v2,5,0,1083.938,47.181
v2,6,0,1139.063,49.335
v2,7,0,1194.722,52.375
v2,8,0,1250.69,55.654
v2,0,1,821.444,93.175
v2,1,1,870.942,94.048
v2,2,1,922.145,95.496
v2,3,1,974.397,97.196
v2,4,1,1027.622,99.118
v2,5,1,1081.73,102.069
v2,6,1,1136.696,105.028
v2,7,1,1191.617,108.577
v2,8,1,1247.391,112.645
v2,0,2,820.533,143.862
v2,1,2,869.718,145.517
v2,2,2,926.626,147.846
v2,3,2,972.61,150.545
v2,4,2,1025.475,153.441
v2,5,2,1078.959,156.346
v2,6,2,1133.39,160.575
v2,7,2,1188.019,164.029
v2,8,2,1242.875,168.78
v2,0,3,819.619,194.257
v2,1,3,868.523,196.984
v2,2,3,918.912,199.789
v2,3,3,970.46,202.938
v2,4,3,1022.424,206.848
v2,5,3,1075.556,210.788
v2,6,3,1129.412,214.505
v2,7,3,1183.504,219.182
v2,8,3,1237.804,223.909
v2,0,4,818.876,243.312
v2,1,4,866.95,247.087
v2,2,4,916.937,250.544
v2,3,4,967.405,254.644
v2,4,4,1019.132,259.139
v2,5,4,1071.848,263.738
v2,6,4,1124.811,268.285
v2,7,4,1178.535,273.33
v2,8,4,1231.928,278.517
v2,0,5,817.332,292.546
v2,1,5,865.237,296.496
v2,2,5,914.276,301.088
v2,3,5,964.653,305.593
v2,4,5,1015.453,310.555
v2,5,5,1067.258,315.254
v2,6,5,1119.944,320.667
v2,7,5,1172.755,325.941
v2,8,5,1225.071,331.641
v3,0,0,138.78,434.271
v3,1,0,167.044,429.276
v3,2,0,196.914,423.539
v3,3,0,228.617,417.054
v3,4,0,262.932,410.853
v3,5,0,299.457,404.141
v3,6,0,338.241,396.264
v3,7,0,380.248,388.595
v3,8,0,424.558,380.274
v3,0,1,134.955,479.8
v3,1,1,163.293,475.522
v3,2,1,193.311,471.233
v3,3,1,225.248,466.487
v3,4,1,259.733,461.745
v3,5,1,296.714,456.233
v3,6,1,336.068,450.628
v3,7,1,377.917,443.869
v3,8,1,423.133,437.242
v3,0,2,131.532,525.8
v3,1,2,160.036,523.37
v3,2,2,190.162,520.43
v3,3,2,222.527,517.128
v3,4,2,257.199,514.065
v3,5,2,294.238,509.782
v3,6,2,334.127,505.597
v3,7,2,376.65,500.774
v3,8,2,422.339,495.659
v3,0,3,128.852,573.009
v3,1,3,156.979,571.859
v3,2,3,187.39,570.26
v3,3,3,220.022,568.51
v3,4,3,255.384,566.627
v3,5,3,292.321,564.57
v3,6,3,332.371,561.877
v3,7,3,375.801,559.064
v3,8,3,421.948,555.554
v3,0,4,126.189,620.707
v3,1,4,154.427,620.473
v3,2,4,185.132,620.705
v3,3,4,218.076,620.54
v3,4,4,253.154,620.308
v3,5,4,290.971,619.897
v3,6,4,331.327,619.497
v3,7,4,374.589,618.083
v3,8,4,421.093,616.315
v3,0,5,124.119,668.727
v3,1,5,152.951,670.335
v3,2,5,183.99,671.5
v3,3,5,216.748,673.369
v3,4,5,251.97,674.572
v3,5,5,290.018,675.812
v3,6,5,330.963,676.956
v3,7,5,374.758,677.853
v3,8,5,421.568,678.323
v4,0,0,811.802,412.067
v4,1,0,862.377,414.086
v4,2,0,912.85,416.386
v4,3,0,961.928,418.244
v4,4,0,1010.085,420.228
v4,5,0,1056.938,421.672
v4,6,0,1102.464,423.715
v4,7,0,1146.673,425.57
v4,8,0,1189.306,426.917
v4,0,1,813.162,459.098
v4,1,1,865.152,461.252
v4,2,1,916.227,463.526
v4,3,1,966.728,464.708
v4,4,1,1015.865,466.425
v4,5,1,1063.512,467.996
v4,6,1,1109.871,469.407
v4,7,1,1154.812,470.288
v4,8,1,1198.236,471.555
v4,0,2,814.451,508.631
v4,1,2,867.243,510.589
v4,2,2,919.916,512.222
v4,3,2,971.062,513.903
v4,4,2,1021.297,515.079
v4,5,2,1069.955,515.918
v4,6,2,1117.258,516.798
v4,7,2,1162.944,517.468
v4,8,2,1207.163,517.895
v4,0,3,815.176,560.268
v4,1,3,869.373,562.27
v4,2,3,923.083,563.586
v4,3,3,975.335,564.63
v4,4,3,1026.541,565.311
v4,5,3,1076.213,565.7
v4,6,3,1124.42,566.309
v4,7,3,1170.76,566.118
v4,8,3,1215.507,565.972
v4,0,4,816.101,614.002
v4,1,4,871.4,615.913
v4,2,4,926.149,616.802
v4,3,4,979.267,617.434
v4,4,4,1031.816,617.95
v4,5,4,1082.347,617.56
v4,6,4,1131.079,616.959
v4,7,4,1178.253,616.704
v4,8,4,1223.939,615.417
v4,0,5,816.499,669.671
v4,1,5,873.245,671.114
v4,2,5,928.852,671.975
v4,3,5,983.341,672.266
v4,4,5,1036.359,671.753
v4,5,5,1087.714,670.878
v4,6,5,1137.465,670.157
v4,7,5,1185.713,668.823
v4,8,5,1232.319,667.098
v5,0,0,439.796,181.242
v5,1,0,494.762,194.095
v5,2,0,547.494,207.25
v5,3,0,598.511,219.362
v5,4,0,647.469,231.575
v5,5,0,694.995,243.381
v5,6,0,739.518,255.204
v5,7,0,782.664,266.12
v5,8,0,823.705,276.806
v5,0,1,432.661,233.873
v5,1,1,488.336,246.551
v5,2,1,542.213,258.517
v5,3,1,594.416,270.327
v5,4,1,644.588,281.589
v5,5,1,692.684,292.749
v5,6,1,738.733,303.217
v5,7,1,782.058,313.186
v5,8,1,823.954,323.227
v5,0,2,424.707,289.165
v5,1,2,481.822,300.736
v5,2,2,537.07,311.81
v5,3,2,590.574,322.555
v5,4,2,641.386,333.357
v5,5,2,690.639,343.254
v5,6,2,737.045,353.008
v5,7,2,781.631,362.319
v5,8,2,823.936,370.921
v5,0,3,417.373,346.382
v5,1,3,475.924,357.271
v5,2,3,532.141,367.658
v5,3,3,577.154,377.579
v5,4,3,638.357,387.198
v5,5,3,688.094,396.173
v5,6,3,735.836,404.565
v5,7,3,780.701,412.686
v5,8,3,823.475,420.44
v5,0,4,409.996,405.876
v5,1,4,469.419,415.734
v5,2,4,526.961,425.192
v5,3,4,582.197,434.209
v5,4,4,635.415,442.15
v5,5,4,685.366,450.148
v5,6,4,733.727,457.602
v5,7,4,779.592,464.559
v5,8,4,823.363,470.859
v5,0,5,403.066,467.555
v5,1,5,463.323,476.128
v5,2,5,522.053,484.376
v5,3,5,577.962,492.099
v5,4,5,632.044,498.99
v5,5,5,683.247,505.409
v5,6,5,732.158,511.639
v5,7,5,778.561,517.21
v5,8,5,822.414,522.42
v6,0,0,414.636,191.437
v6,1,0,475.652,188.925
v6,2,0,533.973,186.651
v6,3,0,589.944,184.879
v6,4,0,643.339,183.699
v6,5,0,694.331,182.145
v6,6,0,742.778,181.519
v6,7,0,788.872,180.731
v6,8,0,832.197,180.433
v6,0,1,415.95,253.87
v6,1,1,475.903,250.166
v6,2,1,533.69,246.626
v6,3,1,588.708,243.506
v6,4,1,641.956,240.555
v6,5,1,692.401,237.964
v6,6,1,740.485,235.97
v6,7,1,786.067,233.752
v6,8,1,829.337,232.137
v6,0,2,417.868,314.655
v6,1,2,476.695,309.722
v6,2,2,533.894,305.27
v6,3,2,588.332,300.426
v6,4,2,640.633,296.785
v6,5,2,690.546,292.922
v6,6,2,738.102,289.37
v6,7,2,783.13,285.686
v6,8,2,825.825,283.046
v6,0,3,420.098,373.41
v6,1,3,478.431,367.751
v6,2,3,533.959,361.815
v6,3,3,587.602,356.458
v6,4,3,639.375,350.944
v6,5,3,688.497,345.907
v6,6,3,735.597,341.121
v6,7,3,780.205,336.443
v6,8,3,822.194,332.154
v6,0,4,422.566,430.693
v6,1,4,479.678,423.922
v6,2,4,534.323,417.124
v6,3,4,587.39,410.548
v6,4,4,638.074,403.77
v6,5,4,686.716,397.798
v6,6,4,732.783,391.75
v6,7,4,776.892,386.074
v6,8,4,818.439,380.369
v6,0,5,425.385,485.604
v6,1,5,481.056,477.47
v6,2,5,535.265,469.96
v6,3,5,586.86,462.659
v6,4,5,637.067,455.165
v6,5,5,684.771,447.882
v6,6,5,730.094,440.808
v6,7,5,773.739,434.136
v6,8,5,815.084,427.367
