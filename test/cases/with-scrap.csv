view,column,row,x,y
v1,0,0,76.6,374.496
v1,1,0,128.682,362.704
v1,2,0,182.473,350.173
v1,3,0,238.339,337.424
v1,4,0,295.402,324.477
v1,5,0,353.471,311.978
v1,6,0,412.5,298.808
v1,7,0,471.952,286.053
v1,8,0,532.07,273.724
v1,0,1,99.022,423.305
v1,1,1,150.136,411.825
v1,2,1,202.989,400.025
v1,3,1,257.313,388.058
v1,4,1,312.544,375.7
v1,5,1,369.444,363.508
v1,6,1,426.755,351.072
v1,7,1,484.893,338.848
v1,8,1,543.074,326.321
v1,0,2,120.836,469.256
v1,1,2,170.929,458.639
v1,2,2,222.442,447.32
v1,3,2,275.569,435.904
v1,4,2,329.757,424.384
v1,5,2,384.936,412.455
v1,6,2,440.738,400.548
v1,7,2,496.844,388.529
v1,8,2,553.293,376.38
v1,0,3,141.939,512.446
v1,1,3,191.098,502.303
v1,2,3,241.513,491.905
v1,3,3,293.595,480.826
v1,4,3,346.252,470.025
v1,5,3,399.791,458.442
v1,6,3,454.36,447.083
v1,7,3,508.905,435.272
v1,8,3,563.362,423.657
v1,0,4,162.922,553.223
v1,1,4,210.783,543.834
v1,2,4,259.993,533.706
v1,3,4,310.552,523.688
v1,4,4,362.105,512.935
v1,5,4,414.362,501.947
v1,6,4,466.818,491.114
v1,7,4,519.845,479.447
v1,8,4,573.087,467.808
v1,0,5,182.902,591.803
v1,1,5,229.894,582.595
v1,2,5,277.938,573.451
v1,3,5,327.212,563.354
v1,4,5,377.159,553.067
v1,5,5,427.691,542.589
v1,6,5,479.319,531.728
v1,7,5,530.261,520.7
v1,8,5,581.953,509.516
v2,0,0,807.484,169.983
v2,1,0,861.832,180.065
v2,2,0,919.539,191.475
v2,3,0,980.215,204.012
v2,4,0,1043.684,217.332
v2,5,0,1109.516,231.84
v2,6,0,1177.883,247.573
v2,7,0,1248.435,264.185
v2,0,1,788.08,226.158
v2,1,1,842.453,238.262
v2,2,1,899.991,251.518
v2,3,1,960.606,265.739
v2,4,1,1024.194,281.555
v2,5,1,1090.685,297.544
v2,6,1,1159.704,315.206
v2,7,1,1230.318,333.759
v2,0,2,768.301,283.717
v2,1,2,822.431,297.765
v2,2,2,879.917,313.253
v2,3,2,939.899,329.563
v2,4,2,1004.138,346.526
v2,5,2,1070.463,365.084
v2,6,2,1139.379,384.337
v2,7,2,1210.434,404.808
v2,0,3,747.404,342.081
v2,1,3,801.263,358.199
v2,2,3,858.412,375.835
v2,3,3,918.858,394.007
v2,4,3,982.303,413.151
v2,5,3,1048.746,433.518
v2,6,3,1117.839,454.763
v2,7,3,1188.711,476.666
v2,8,3,1261.104,499.667
v2,0,4,726.661,401.148
v2,1,4,780.223,419.062
v2,2,4,836.994,438.257
v2,3,4,896.493,458.315
v2,4,4,959.346,480.045
v2,5,4,1025.281,502.539
v2,6,4,1094.268,525.652
v2,7,4,1164.598,549.295
v2,8,4,1237.181,573.922
v2,0,5,705.981,459.836
v2,1,5,758.484,480.061
v2,2,5,814.53,501.172
v2,3,5,873.513,523.777
v2,4,5,936.133,547.097
v2,5,5,1001.42,571.391
v2,6,5,1069.457,596.176
v2,7,5,1139.839,621.979
v2,8,5,1211.66,647.813
v3,0,0,564.522,312.146
v3,1,0,621.522,308.318
v3,2,0,674.967,304.939
v3,3,0,725.204,301.564
v3,4,0,772.117,298.397
v3,5,0,816.208,295.673
v3,6,0,857.423,292.82
v3,7,0,895.794,290.74
v3,8,0,931.698,288.576
v3,0,1,567.01,377.751
v3,1,1,623.541,371.506
v3,2,1,676.58,365.922
v3,3,1,726.475,360.725
v3,4,1,773.138,356.057
v3,5,1,817.206,351.394
v3,6,1,858.091,346.849
v3,7,1,896.137,342.795
v3,8,1,931.431,338.788
v3,0,2,569.664,441.59
v3,1,2,625.517,433.703
v3,2,2,678.325,426.359
v3,3,2,727.981,419.025
v3,4,2,774.046,412.688
v3,5,2,817.75,406.109
v3,6,2,858.289,400.109
v3,7,2,896.167,394.36
v3,8,2,931.637,389.303
v3,0,3,572.703,504.247
v3,1,3,627.838,494.673
v3,2,3,679.867,485.315
v3,3,3,728.917,476.406
v3,4,3,774.85,467.913
v3,5,3,818.088,460.291
v3,6,3,858.162,452.446
v3,7,3,895.712,445.259
v3,8,3,930.809,438.392
v3,0,4,575.194,565.065
v3,1,4,630.106,554.016
v3,2,4,681.164,542.813
v3,3,4,729.984,532.745
v3,4,4,775.381,522.752
v3,5,4,817.883,513.421
v3,6,4,857.918,504.084
v3,7,4,895.046,495.31
v3,8,4,930.425,487.09
v3,0,5,578.368,623.803
v3,1,5,632.078,611.155
v3,2,5,682.683,599.155
v3,3,5,730.754,587.097
v3,4,5,775.399,575.686
v3,5,5,817.59,564.75
v3,6,5,857.324,554.278
v3,7,5,894.298,544.232
v3,8,5,928.816,534.533
v4,0,0,795.522,299.687
v4,1,0,853.079,323.608
v4,2,0,912.187,348.399
v4,3,0,972.14,374.628
v4,4,0,1031.718,400.292
v4,5,0,1091.866,426.739
v4,6,0,1151.386,453.085
v4,7,0,1210.218,479.267
v4,8,0,1267.934,505.59
v4,0,1,774.726,356.386
v4,1,1,831.113,381.048
v4,2,1,888.895,406.203
v4,3,1,946.895,431.785
v4,4,1,1005.844,457.787
v4,5,1,1064.502,484.42
v4,6,1,1122.834,510.409
v4,7,1,1180.476,536.035
v4,8,1,1237.336,561.527
v4,0,2,753.89,411.064
v4,1,2,809.19,436.027
v4,2,2,865.738,461.496
v4,3,2,922.146,487.215
v4,4,2,979.482,512.754
v4,5,2,1037.519,538.888
v4,6,2,1094.023,564.813
v4,7,2,1150.876,590.401
v4,8,2,1206.613,615.424
v4,0,3,734.558,463.623
v4,1,3,787.96,488.808
v4,2,3,842.709,514.4
v4,3,3,898.308,539.924
v4,4,3,954.215,565.835
v4,5,3,1010.535,591.407
v4,6,3,1065.935,617.033
v4,7,3,1121.529,642.099
v4,8,3,1176.205,666.706
v4,0,4,715.248,513.796
v4,1,4,767.319,539.098
v4,2,4,820.821,564.342
v4,3,4,874.495,590.245
v4,4,4,929.742,615.682
v4,5,4,984.093,641.064
v4,6,4,1038.519,666.56
v4,7,4,1092.62,691.037
v4,8,4,1146.294,715.253
v4,0,5,697.108,561.844
v4,1,5,747.643,587.19
v4,2,5,799.483,612.138
v4,3,5,852.345,637.792
v4,4,5,905.286,663.564
v4,5,5,958.716,688.38
v4,6,5,1012.073,712.922
v5,0,0,303.289,405.708
v5,1,0,346.829,406.588
v5,2,0,391.721,406.863
v5,3,0,438.668,407.517
v5,4,0,488.189,407.964
v5,5,0,539.704,407.995
v5,6,0,592.88,408.5
v5,7,0,647.822,408.78
v5,8,0,704.436,408.947
v5,0,1,300.873,456.795
v5,1,1,343.978,458.313
v5,2,1,389.313,459.858
v5,3,1,436.803,461.474
v5,4,1,486.317,462.604
v5,5,1,537.918,464.111
v5,6,1,591.354,465.876
v5,7,1,646.739,466.254
v5,8,1,703.135,467.749
v5,0,2,298.57,507.622
v5,1,2,341.749,510.533
v5,2,2,387.336,513.194
v5,3,2,434.974,515.762
v5,4,2,484.6,518.096
v5,5,2,536.443,520.788
v5,6,2,589.792,522.7
v5,7,2,645.609,524.546
v5,8,2,702.112,526.569
v5,0,3,297.228,559.014
v5,1,3,340.622,562.761
v5,2,3,385.959,566.468
v5,3,3,433.577,570.074
v5,4,3,483.439,573.649
v5,5,3,535.186,576.815
v5,6,3,588.463,579.838
v5,7,3,643.956,582.831
v5,8,3,700.999,585.387
v5,0,4,296.024,609.792
v5,1,4,339.093,614.979
v5,2,4,384.676,619.797
v5,3,4,432.312,623.916
v5,4,4,481.849,628.459
v5,5,4,534.122,632.544
v5,6,4,586.98,636.684
v5,7,4,642.748,640.854
v5,8,4,699.902,643.702
v5,0,5,295.533,660.714
v5,1,5,338.496,666.433
v5,2,5,384.062,672.058
v5,3,5,431.447,677.592
v5,4,5,481.169,683.01
v5,5,5,532.829,688.36
v5,6,5,585.955,693.181
v5,7,5,641.448,697.735
v5,8,5,698.286,701.868
scrap,0,0,884.0,100.0
scrap,1,0,909.5,102.25
scrap,2,0,935.0,104.5
scrap,3,0,960.5,106.75
scrap,4,0,986.0,109.0
scrap,5,0,1011.5,111.25
scrap,6,0,1037.0,113.5
scrap,7,0,1062.5,115.75
scrap,8,0,1088.0,118.0
