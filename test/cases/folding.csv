view,column,row,x,y
v1,0,0,380.279,244.404
v1,1,0,433.589,245.555
v1,2,0,490.604,246.838
v1,3,0,552.558,248.326
v1,4,0,617.978,250.561
v1,5,0,687.488,252.74
v1,6,0,761.2,255.788
v1,7,0,839.018,259.022
v1,8,0,919.218,262.496
v1,0,1,381.249,309.494
v1,1,1,434.185,313.107
v1,2,1,491.123,316.855
v1,3,1,551.657,320.525
v1,4,1,616.942,324.908
v1,5,1,685.977,329.504
v1,6,1,759.047,334.289
v1,7,1,835.798,339.539
v1,8,1,915.568,345.164
v1,0,2,382.743,374.268
v1,1,2,435.263,379.476
v1,2,2,491.696,385.294
v1,3,2,551.801,391.551
v1,4,2,616.141,397.802
v1,5,2,685.082,404.459
v1,6,2,756.425,411.661
v1,7,2,832.177,418.529
v1,8,2,910.939,426.211
v1,0,3,384.277,437.645
v1,1,3,436.735,445.253
v1,2,3,492.513,452.674
v1,3,3,551.866,460.608
v1,4,3,615.533,469.533
v1,5,3,682.926,477.617
v1,6,3,753.669,486.536
v1,7,3,828.423,495.428
v1,8,3,905.724,504.239
v1,0,4,386.858,499.207
v1,1,4,438.542,508.149
v1,2,4,493.378,518.087
v1,3,4,552.523,527.993
v1,4,4,614.803,538.192
v1,5,4,680.679,548.629
v1,6,4,750.972,558.781
v1,7,4,823.961,569.121
v1,8,4,899.515,579.546
v1,0,5,389.643,559.073
v1,1,5,440.531,569.654
v1,2,5,494.876,581.106
v1,3,5,552.733,592.43
v1,4,5,614.502,604.335
v1,5,5,679.0,615.885
v1,6,5,747.873,627.898
v1,7,5,819.193,639.603
v1,8,5,893.083,651.039
v2,0,0,328.28,106.056
v2,1,0,388.625,116.678
v2,2,0,449.122,128.007
v2,3,0,510.126,139.57
v2,4,0,570.904,151.355
v2,5,0,630.823,164.09
v2,6,0,690.057,176.307
v2,7,0,747.662,189.022
v2,8,0,804.254,201.392
v2,0,1,318.354,166.573
v2,1,1,378.159,177.51
v2,2,1,438.479,188.405
v2,3,1,498.656,199.826
v2,4,1,558.71,211.576
v2,5,1,618.25,223.553
v2,6,1,676.8,235.028
v2,7,1,733.845,246.667
v2,8,1,789.907,258.471
v2,0,2,309.781,226.446
v2,1,2,368.824,237.187
v2,2,2,428.272,247.864
v2,3,2,487.558,258.995
v2,4,2,546.787,270.25
v2,5,2,605.617,281.509
v2,6,2,663.859,292.411
v2,7,2,720.324,303.657
v2,8,2,775.738,314.235
v2,0,3,301.42,284.675
v2,1,3,359.797,295.302
v2,2,3,418.131,306.215
v2,3,3,477.134,316.92
v2,4,3,535.64,327.658
v2,5,3,593.653,338.213
v2,6,3,651.081,348.76
v2,7,3,706.766,359.105
v2,8,3,761.889,369.29
v2,0,4,294.316,341.488
v2,1,4,351.348,352.047
v2,2,4,409.258,362.345
v2,3,4,467.062,372.725
v2,4,4,524.651,383.016
v2,5,4,581.907,393.174
v2,6,4,638.511,403.061
v2,7,4,693.95,412.843
v2,8,4,747.988,422.236
v2,0,5,288.051,396.44
v2,1,5,344.02,407.145
v2,2,5,400.823,417.151
v2,3,5,457.696,426.811
v2,4,5,514.655,436.758
v2,5,5,571.017,446.381
v2,6,5,626.423,455.914
v2,7,5,681.058,464.878
v2,8,5,734.592,473.404
v3,0,0,415.913,284.013
v3,1,0,466.342,279.575
v3,2,0,519.827,275.547
v3,3,0,575.844,271.107
v3,4,0,635.33,266.744
v3,5,0,697.707,261.984
v3,6,0,762.221,257.199
v3,7,0,829.734,252.969
v3,8,0,899.075,248.643
v3,0,1,409.777,341.358
v3,1,1,460.976,338.949
v3,2,1,514.64,336.061
v3,3,1,571.89,333.248
v3,4,1,632.008,330.17
v3,5,1,695.021,327.116
v3,6,1,761.399,323.782
v3,7,1,829.839,320.801
v3,8,1,900.843,317.502
v3,0,2,404.284,400.544
v3,1,2,455.081,399.517
v3,2,2,509.744,398.389
v3,3,2,567.694,397.261
v3,4,2,628.394,395.617
v3,5,2,692.768,394.333
v3,6,2,759.754,392.362
v3,7,2,829.606,390.678
v3,8,2,901.452,388.841
v3,0,3,398.543,460.988
v3,1,3,450.268,462.08
v3,2,3,505.38,462.484
v3,3,3,563.507,462.766
v3,4,3,625.453,463.296
v3,5,3,689.901,463.224
v3,6,3,757.985,463.467
v3,7,3,828.555,462.908
v3,8,3,901.728,462.13
v3,0,4,393.585,522.673
v3,1,4,445.35,525.019
v3,2,4,500.982,527.324
v3,3,4,559.738,529.816
v3,4,4,621.448,531.937
v3,5,4,687.083,533.841
v3,6,4,756.002,535.384
v3,7,4,827.213,536.257
v3,8,4,901.002,537.262
v3,0,5,389.485,584.663
v3,1,5,440.952,589.05
v3,2,5,496.887,593.491
v3,3,5,555.745,597.693
v3,4,5,618.223,601.61
v3,5,5,684.053,605.156
v3,6,5,753.294,608.219
v3,7,5,825.287,611.045
v3,8,5,899.642,613.384
v4,0,0,601.924,15.878
v4,1,0,653.157,23.134
v4,2,0,706.89,31.466
v4,3,0,762.437,40.426
v4,4,0,820.432,50.635
v4,5,0,880.05,61.452
v4,6,0,941.126,73.238
v4,7,0,1003.225,86.467
v4,8,0,1065.891,101.087
v4,0,1,582.786,65.124
v4,1,1,634.618,74.002
v4,2,1,688.57,83.1
v4,3,1,744.899,93.464
v4,4,1,803.32,104.368
v4,5,1,864.048,116.15
v4,6,1,925.981,129.385
v4,7,1,989.368,143.389
v4,8,1,1053.278,158.461
v4,0,2,563.68,116.353
v4,1,2,615.175,126.267
v4,2,2,669.812,137.055
v4,3,2,726.277,148.201
v4,4,2,785.3,160.768
v4,5,2,846.956,173.903
v4,6,2,909.877,187.873
v4,7,2,974.289,203.106
v4,8,2,1039.444,219.085
v4,0,3,543.652,169.559
v4,1,3,595.631,181.06
v4,2,3,650.087,192.485
v4,3,3,707.68,205.368
v4,4,3,766.789,219.033
v4,5,3,828.672,233.687
v4,6,3,892.68,249.101
v4,7,3,957.428,265.016
v4,8,3,1023.942,282.117
v4,0,4,523.808,223.847
v4,1,4,575.391,236.689
v4,2,4,630.272,249.999
v4,3,4,687.512,264.418
v4,4,4,747.458,279.69
v4,5,4,809.727,295.199
v4,6,4,873.749,312.087
v4,7,4,939.909,329.583
v4,8,4,1006.874,347.453
v4,0,5,503.38,279.69
v4,1,5,555.257,294.082
v4,2,5,609.982,309.014
v4,3,5,667.352,324.529
v4,4,5,727.432,341.003
v4,5,5,789.977,358.839
v4,6,5,854.623,376.794
v4,7,5,920.739,395.212
v4,8,5,988.269,414.192
v5,0,0,314.325,262.912
v5,1,0,358.552,245.701
v5,2,0,405.083,228.167
v5,3,0,453.698,209.851
v5,4,0,504.732,191.155
v5,5,0,557.366,171.99
v5,6,0,611.805,152.533
v5,7,0,668.169,133.218
v5,8,0,725.751,113.439
v5,0,1,308.924,306.634
v5,1,1,354.75,290.016
v5,2,1,402.51,272.585
v5,3,1,452.847,254.373
v5,4,1,505.332,235.73
v5,5,1,559.911,216.676
v5,6,1,616.701,197.4
v5,7,1,675.103,177.373
v5,8,1,735.184,157.461
v5,0,2,304.201,353.424
v5,1,2,350.758,336.879
v5,2,2,400.257,319.871
v5,3,2,452.21,302.346
v5,4,2,506.28,284.132
v5,5,2,563.308,264.749
v5,6,2,622.194,245.115
v5,7,2,683.088,225.223
v5,8,2,745.318,205.079
v5,0,3,298.867,402.968
v5,1,3,347.333,387.482
v5,2,3,397.957,371.184
v5,3,3,451.688,353.604
v5,4,3,507.808,335.55
v5,5,3,566.623,317.021
v5,6,3,627.966,297.539
v5,7,3,691.142,277.488
v5,8,3,756.371,257.287
v5,0,4,294.112,455.901
v5,1,4,343.341,441.169
v5,2,4,395.662,425.338
v5,3,4,451.055,408.783
v5,4,4,509.595,391.394
v5,5,4,570.451,372.881
v5,6,4,634.193,353.825
v5,7,4,700.505,334.252
v5,8,4,768.071,313.882
v5,0,5,289.918,511.87
v5,1,5,340.134,498.175
v5,2,5,393.833,483.565
v5,3,5,450.915,467.646
v5,4,5,511.484,451.1
v5,5,5,574.471,433.562
v5,6,5,641.016,414.997
v5,7,5,710.023,395.202
v5,8,5,780.597,375.345
v6,0,0,526.368,172.045
v6,1,0,584.589,148.775
v6,2,0,644.827,125.534
v6,3,0,707.224,102.174
v6,4,0,771.037,78.342
v6,5,0,836.524,54.953
v6,6,0,902.172,31.839
v6,7,0,967.616,9.807
v6,0,1,547.857,233.435
v6,1,1,606.321,211.482
v6,2,1,667.228,188.937
v6,3,1,729.913,166.124
v6,4,1,793.942,143.476
v6,5,1,859.462,120.421
v6,6,1,925.773,97.782
v6,7,1,991.574,75.88
v6,8,1,1056.344,55.049
v6,0,2,568.958,294.583
v6,1,2,628.09,274.0
v6,2,2,689.059,252.455
v6,3,2,751.921,230.881
v6,4,2,816.39,208.899
v6,5,2,882.536,186.71
v6,6,2,948.787,164.726
v6,7,2,1014.607,142.448
v6,8,2,1079.464,122.092
v6,0,3,590.394,355.733
v6,1,3,649.602,336.288
v6,2,3,710.701,316.495
v6,3,3,773.824,295.955
v6,4,3,838.418,274.783
v6,5,3,904.209,253.081
v6,6,3,970.207,231.8
v6,7,3,1036.556,210.292
v6,8,3,1101.428,189.667
v6,0,4,611.751,416.246
v6,1,4,671.003,398.366
v6,2,4,731.967,379.539
v6,3,4,795.098,360.078
v6,4,4,859.679,339.671
v6,5,4,925.186,319.432
v6,6,4,991.242,298.459
v6,7,4,1056.948,277.571
v6,8,4,1121.396,256.84
v6,0,5,633.011,476.085
v6,1,5,692.208,459.292
v6,2,5,753.516,441.541
v6,3,5,816.055,423.5
v6,4,5,880.392,403.823
v6,5,5,945.264,384.362
v6,6,5,1011.144,364.332
v6,7,5,1076.303,343.996
v6,8,5,1139.836,323.667
