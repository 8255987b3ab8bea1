view,column,row,x,y
v1,0,0,467.118,13.861
v1,1,0,542.804,10.795
v1,2,0,616.845,8.119
v1,3,0,688.618,6.997
v1,4,0,757.287,6.392
v1,5,0,822.88,6.755
v1,6,0,885.269,7.757
v1,7,0,943.904,9.54
v1,8,0,999.165,11.245
v1,0,1,474.269,79.914
v1,1,1,552.659,75.825
v1,2,1,628.596,72.226
v1,3,1,702.215,69.541
v1,4,1,772.319,68.038
v1,5,1,839.268,67.082
v1,6,1,902.523,66.9
v1,7,1,962.224,67.231
v1,8,1,1018.12,67.662
v1,0,2,482.226,150.698
v1,1,2,562.791,145.396
v1,2,2,640.94,140.732
v1,3,2,715.83,136.927
v1,4,2,787.852,133.62
v1,5,2,855.662,131.234
v1,6,2,920.013,129.431
v1,7,2,980.574,128.406
v1,8,2,1036.984,127.31
v1,0,3,491.51,226.523
v1,1,3,573.727,219.641
v1,2,3,653.911,213.46
v1,3,3,730.558,207.769
v1,4,3,803.858,203.257
v1,5,3,872.788,198.928
v1,6,3,937.843,195.265
v1,7,3,998.946,192.682
v1,8,3,1055.904,189.485
v1,0,4,501.327,306.332
v1,1,4,585.682,297.761
v1,2,4,667.371,290.169
v1,3,4,745.386,282.939
v1,4,4,819.81,276.103
v1,5,4,889.936,270.376
v1,6,4,955.557,264.573
v1,7,4,1017.393,259.807
v1,8,4,1074.554,254.901
v1,0,5,512.623,389.713
v1,1,5,598.268,379.647
v1,2,5,681.266,370.247
v1,3,5,760.72,360.927
v1,4,5,835.793,352.658
v1,5,5,906.675,344.341
v1,6,5,973.395,336.737
v1,7,5,1035.116,329.636
v1,8,5,1092.521,322.887
v2,0,0,562.699,55.169
v2,1,0,632.178,40.231
v2,2,0,697.465,27.079
v2,3,0,758.021,15.505
v2,4,0,814.958,5.199
v2,0,1,588.496,127.453
v2,1,1,657.681,110.281
v2,2,1,722.803,94.771
v2,3,1,782.853,80.762
v2,4,1,839.431,68.555
v2,5,1,891.775,57.464
v2,6,1,940.457,47.291
v2,7,1,985.009,38.447
v2,8,1,1026.409,30.093
v2,0,2,614.71,201.915
v2,1,2,683.661,182.473
v2,2,2,748.383,164.387
v2,3,2,808.51,148.019
v2,4,2,863.876,133.549
v2,5,2,915.643,119.85
v2,6,2,963.407,107.619
v2,7,2,1007.562,96.67
v2,8,2,1048.335,86.908
v2,0,3,641.396,277.76
v2,1,3,709.957,255.782
v2,2,3,773.978,235.509
v2,3,3,832.836,216.901
v2,4,3,888.165,199.494
v2,5,3,939.041,183.702
v2,6,3,985.654,169.102
v2,7,3,1029.382,155.972
v2,8,3,1069.433,143.993
v2,0,4,668.333,353.836
v2,1,4,735.895,329.687
v2,2,4,798.982,306.818
v2,3,4,857.267,285.537
v2,4,4,911.552,265.83
v2,5,4,961.779,247.82
v2,6,4,1008.22,230.875
v2,7,4,1051.069,215.881
v2,8,4,1090.076,201.622
v2,0,5,695.027,430.071
v2,1,5,761.528,403.755
v2,2,5,823.725,378.141
v2,3,5,881.338,354.683
v2,4,5,934.728,333.117
v2,5,5,983.905,312.387
v2,6,5,1029.365,293.183
v2,7,5,1071.108,276.059
v2,8,5,1109.726,259.621
v3,0,0,114.686,357.082
v3,1,0,161.479,352.317
v3,2,0,209.592,346.998
v3,3,0,259.228,342.278
v3,4,0,310.027,337.086
v3,5,0,362.155,332.222
v3,6,0,414.571,326.89
v3,7,0,468.703,322.025
v3,8,0,522.493,316.751
v3,0,1,112.421,407.557
v3,1,1,159.728,403.284
v3,2,1,208.43,398.832
v3,3,1,258.739,393.947
v3,4,1,310.501,389.218
v3,5,1,363.053,384.251
v3,6,1,416.897,379.314
v3,7,1,471.408,373.942
v3,8,1,526.331,368.96
v3,0,2,110.346,459.304
v3,1,2,158.067,455.683
v3,2,2,207.674,451.257
v3,3,2,258.891,447.107
v3,4,2,310.907,442.995
v3,5,2,364.624,437.929
v3,6,2,419.036,433.288
v3,7,2,474.674,428.185
v3,8,2,530.257,422.711
v3,0,3,109.151,512.488
v3,1,3,157.68,509.287
v3,2,3,207.552,505.328
v3,3,3,259.258,501.753
v3,4,3,312.375,497.496
v3,5,3,366.281,493.334
v3,6,3,421.928,488.794
v3,7,3,477.953,483.614
v3,8,3,534.654,478.674
v3,0,4,108.58,566.552
v3,1,4,157.421,563.705
v3,2,4,208.348,560.824
v3,3,4,260.232,557.109
v3,4,4,314.167,553.91
v3,5,4,368.909,549.419
v3,6,4,424.896,545.286
v3,7,4,482.081,540.232
v3,8,4,538.797,534.926
v3,0,5,108.885,621.484
v3,1,5,158.459,619.319
v3,2,5,209.529,616.769
v3,3,5,262.294,613.948
v3,4,5,316.46,610.882
v3,5,5,372.023,606.947
v3,6,5,428.667,602.847
v3,7,5,485.799,598.056
v3,8,5,543.555,593.079
v4,0,0,675.131,183.703
v4,1,0,732.665,179.433
v4,2,0,786.124,175.603
v4,3,0,835.137,172.093
v4,4,0,880.72,169.156
v4,5,0,922.636,166.627
v4,6,0,961.891,164.63
v4,7,0,997.876,162.425
v4,8,0,1031.058,160.929
v4,0,1,691.733,252.142
v4,1,1,749.025,244.791
v4,2,1,802.507,238.461
v4,3,1,851.483,233.263
v4,4,1,896.96,228.039
v4,5,1,938.831,222.886
v4,6,1,977.621,218.905
v4,7,1,1012.895,215.356
v4,8,1,1045.787,211.687
v4,0,2,708.526,321.539
v4,1,2,765.766,311.947
v4,2,2,818.83,303.28
v4,3,2,867.685,294.948
v4,4,2,912.728,287.772
v4,5,2,953.983,280.768
v4,6,2,992.439,274.192
v4,7,2,1027.421,268.695
v4,8,2,1059.993,263.105
v4,0,3,725.178,392.202
v4,1,3,782.257,380.066
v4,2,3,834.839,368.46
v4,3,3,883.553,357.902
v4,4,3,928.093,348.009
v4,5,3,969.069,338.823
v4,6,3,1006.95,330.528
v4,7,3,1041.657,322.756
v4,8,3,1073.793,315.143
v4,0,4,742.23,463.433
v4,1,4,798.717,448.524
v4,2,4,850.599,434.214
v4,3,4,898.731,420.952
v4,4,4,943.084,408.897
v4,5,4,983.405,397.458
v4,6,4,1020.955,386.987
v4,7,4,1055.08,377.212
v4,8,4,1087.255,367.816
v4,0,5,758.628,534.829
v4,1,5,814.777,516.819
v4,2,5,866.333,500.28
v4,3,5,913.878,484.65
v4,4,5,957.168,469.989
v4,5,5,997.194,456.533
v4,6,5,1034.214,443.458
v4,7,5,1068.426,431.647
v4,8,5,1099.607,420.571
v5,0,0,301.181,120.277
v5,1,0,358.827,136.509
v5,2,0,418.839,153.741
v5,3,0,481.681,171.425
v5,4,0,546.145,191.021
v5,5,0,612.737,210.963
v5,6,0,680.807,231.622
v5,7,0,749.659,253.234
v5,8,0,819.077,274.725
v5,0,1,270.756,174.581
v5,1,1,329.129,191.756
v5,2,1,390.27,210.561
v5,3,1,453.795,229.912
v5,4,1,520.168,250.603
v5,5,1,588.208,271.646
v5,6,1,658.349,293.578
v5,7,1,728.937,315.838
v5,8,1,800.052,338.572
v5,0,2,239.795,232.042
v5,1,2,298.44,250.731
v5,2,2,360.397,270.885
v5,3,2,425.495,292.048
v5,4,2,493.062,313.59
v5,5,2,562.651,336.176
v5,6,2,634.05,359.528
v5,7,2,706.408,382.703
v5,8,2,779.58,406.296
v5,0,3,208.027,292.006
v5,1,3,267.288,312.634
v5,2,3,330.165,334.186
v5,3,3,396.208,356.754
v5,4,3,464.683,380.156
v5,5,3,535.799,404.058
v5,6,3,608.823,428.755
v5,7,3,682.932,453.125
v5,8,3,758.255,477.211
v5,0,4,175.859,354.731
v5,1,4,236.057,376.926
v5,2,4,299.357,401.023
v5,3,4,365.621,424.871
v5,4,4,435.638,449.875
v5,5,4,508.228,475.25
v5,6,4,582.439,500.929
v5,7,4,658.357,526.466
v5,8,4,734.761,551.855
v5,0,5,144.233,420.151
v5,1,5,204.162,444.436
v5,2,5,268.171,469.756
v5,3,5,335.486,495.957
v5,4,5,406.155,522.547
v5,5,5,479.52,549.423
v5,6,5,554.992,576.304
v5,7,5,632.365,602.927
v5,8,5,710.49,628.827
v6,0,0,659.047,182.311
v6,1,0,715.319,194.617
v6,2,0,772.451,206.485
v6,3,0,829.117,219.097
v6,4,0,886.689,232.322
v6,5,0,943.975,245.313
v6,6,0,1000.151,259.089
v6,7,0,1055.655,272.375
v6,8,0,1110.108,286.138
v6,0,1,644.602,233.965
v6,1,1,701.547,246.331
v6,2,1,759.516,259.477
v6,3,1,818.054,272.271
v6,4,1,876.738,285.804
v6,5,1,934.386,299.251
v6,6,1,991.99,313.248
v6,7,1,1048.748,326.51
v6,8,1,1103.985,340.076
v6,0,2,629.45,287.701
v6,1,2,687.626,300.9
v6,2,2,746.472,314.286
v6,3,2,805.968,327.935
v6,4,2,865.004,341.592
v6,5,2,924.848,355.311
v6,6,2,983.25,369.159
v6,7,2,1040.939,382.77
v6,8,2,1097.341,396.547
v6,0,3,613.617,343.59
v6,1,3,672.52,357.374
v6,2,3,732.544,371.239
v6,3,3,793.078,385.182
v6,4,3,853.428,399.41
v6,5,3,913.753,413.815
v6,6,3,973.391,427.675
v6,7,3,1032.089,441.399
v6,8,3,1089.355,454.688
v6,0,4,597.443,401.368
v6,1,4,657.497,415.809
v6,2,4,718.163,430.653
v6,3,4,779.463,445.11
v6,4,4,840.791,459.458
v6,5,4,901.812,473.635
v6,6,4,962.688,488.228
v6,7,4,1022.407,501.686
v6,8,4,1080.696,514.882
v6,0,5,581.259,460.715
v6,1,5,641.786,475.728
v6,2,5,703.181,491.258
v6,3,5,765.311,506.283
v6,4,5,827.523,520.894
v6,5,5,889.465,535.612
v6,6,5,950.917,549.602
v6,7,5,1011.396,563.352
v6,8,5,1070.67,576.16
v7,0,0,611.366,237.034
v7,1,0,663.059,213.139
v7,2,0,716.539,188.388
v7,3,0,770.624,163.94
v7,4,0,825.795,139.113
v7,5,0,882.204,113.892
v7,6,0,938.783,89.26
v7,7,0,995.263,64.345
v7,8,0,1051.463,40.18
v7,0,1,625.019,286.433
v7,1,1,677.983,262.853
v7,2,1,732.839,238.012
v7,3,1,789.419,213.438
v7,4,1,846.39,188.484
v7,5,1,904.24,163.095
v7,6,1,962.783,137.79
v7,7,1,1021.295,112.52
v7,8,1,1079.044,87.823
v7,0,2,639.036,338.818
v7,1,2,694.29,315.401
v7,2,2,750.584,290.847
v7,3,2,808.74,266.193
v7,4,2,867.729,240.613
v7,5,2,927.797,215.087
v7,6,2,987.794,189.547
v7,7,2,1047.611,164.386
v7,8,2,1107.869,138.651
v7,0,3,653.717,393.988
v7,1,3,710.68,370.794
v7,2,3,769.382,346.718
v7,3,3,829.141,321.955
v7,4,3,889.934,296.39
v7,5,3,951.677,270.694
v7,6,3,1013.884,244.921
v7,7,3,1075.753,218.906
v7,8,3,1136.875,193.003
v7,0,4,669.637,452.174
v7,1,4,728.151,429.442
v7,2,4,788.627,405.698
v7,3,4,849.904,380.673
v7,4,4,912.938,355.316
v7,5,4,976.496,329.357
v7,6,4,1040.269,303.306
v7,7,4,1104.186,277.011
v7,8,4,1166.568,250.545
v7,0,5,686.227,512.479
v7,1,5,746.137,490.474
v7,2,5,808.214,466.647
v7,3,5,871.672,442.465
v7,4,5,936.335,417.477
v7,5,5,1001.804,391.456
v7,6,5,1067.611,364.963
v7,7,5,1132.792,338.137
v7,8,5,1197.035,311.173
