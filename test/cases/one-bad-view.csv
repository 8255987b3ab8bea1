view,column,row,x,y
v1,0,0,131.408,317.288
v1,1,0,192.204,299.516
v1,2,0,255.084,281.439
v1,3,0,319.958,263.596
v1,4,0,385.515,245.26
v1,5,0,452.072,227.611
v1,6,0,518.6,210.169
v1,7,0,585.029,193.242
v1,8,0,651.032,176.975
v1,0,1,153.029,380.376
v1,1,1,213.215,363.446
v1,2,1,275.742,345.883
v1,3,1,339.487,328.266
v1,4,1,404.489,310.384
v1,5,1,469.898,293.408
v1,6,1,535.357,275.775
v1,7,1,600.901,258.705
v1,8,1,665.436,242.382
v1,0,2,175.323,441.317
v1,1,2,234.879,424.965
v1,2,2,296.419,408.34
v1,3,2,359.193,390.858
v1,4,2,423.088,373.81
v1,5,2,487.369,356.639
v1,6,2,551.941,339.271
v1,7,2,616.406,322.322
v1,8,2,679.678,305.544
v1,0,3,197.826,500.152
v1,1,3,256.773,484.825
v1,2,3,317.378,468.7
v1,3,3,378.837,451.928
v1,4,3,441.533,434.973
v1,5,3,504.755,417.724
v1,6,3,568.263,401.009
v1,7,3,630.783,383.86
v1,8,3,692.916,366.939
v1,0,4,220.159,556.625
v1,1,4,278.055,541.875
v1,2,4,337.41,526.146
v1,3,4,398.143,510.218
v1,4,4,459.767,493.889
v1,5,4,521.501,476.995
v1,6,4,583.62,460.108
v1,7,4,645.2,442.875
v1,8,4,706.053,426.047
v1,0,5,242.12,610.379
v1,1,5,299.403,596.318
v1,2,5,357.795,581.238
v1,3,5,417.308,565.738
v1,4,5,477.527,549.652
v1,5,5,538.401,533.076
v1,6,5,598.633,516.253
v1,7,5,658.924,499.634
v1,8,5,718.643,482.657
v2,0,0,644.74,247.462
v2,1,0,724.089,223.403
v2,2,0,795.443,201.62
v2,3,0,859.919,182.517
v2,4,0,918.285,165.506
v2,5,0,970.658,150.317
v2,6,0,1017.675,137.3
v2,7,0,1060.254,124.429
v2,8,0,1098.545,114.028
v2,0,1,662.859,341.409
v2,1,1,739.307,313.573
v2,2,1,808.559,288.013
v2,3,1,871.265,264.921
v2,4,1,927.869,244.282
v2,5,1,978.802,225.938
v2,6,1,1025.142,209.218
v2,7,1,1066.644,194.041
v2,8,1,1104.516,180.409
v2,0,2,679.551,430.238
v2,1,2,753.235,399.044
v2,2,2,820.03,370.679
v2,3,2,880.971,344.544
v2,4,2,936.211,320.672
v2,5,2,986.243,299.155
v2,6,2,1031.132,279.547
v2,7,2,1071.832,261.697
v2,8,2,1108.967,245.197
v2,0,3,695.44,513.398
v2,1,3,766.446,479.998
v2,2,3,830.983,448.879
v2,3,3,890.244,420.135
v2,4,3,943.425,393.708
v2,5,3,992.146,369.66
v2,6,3,1036.321,347.126
v2,7,3,1076.321,326.726
v2,8,3,1112.791,307.763
v2,0,4,710.263,591.002
v2,1,4,778.405,555.731
v2,2,4,840.656,522.498
v2,3,4,897.678,491.953
v2,4,4,949.789,462.904
v2,5,4,996.787,436.194
v2,6,4,1040.374,412.027
v2,7,4,1079.404,389.33
v2,8,4,1115.248,368.614
v2,0,5,723.477,662.462
v2,1,5,788.878,625.821
v2,2,5,849.009,591.203
v2,3,5,904.327,558.503
v2,4,5,955.01,528.74
v2,5,5,1000.956,500.265
v2,6,5,1043.309,473.64
v2,7,5,1081.94,449.163
v2,8,5,1116.977,426.748
v3,0,0,287.872,219.192
v3,1,0,333.139,194.59
v3,2,0,381.644,168.496
v3,3,0,432.474,141.655
v3,4,0,486.882,113.677
v3,5,0,542.823,85.099
v3,6,0,601.99,56.416
v3,7,0,662.837,27.278
v3,0,1,305.286,275.104
v3,1,1,351.416,250.882
v3,2,1,400.772,226.318
v3,3,1,452.894,200.656
v3,4,1,507.948,173.784
v3,5,1,565.64,146.147
v3,6,1,625.224,117.667
v3,7,1,688.244,88.916
v3,8,1,752.356,59.583
v3,0,2,323.405,331.7
v3,1,2,370.712,308.968
v3,2,2,420.913,285.318
v3,3,2,473.714,260.682
v3,4,2,529.795,235.103
v3,5,2,588.535,208.443
v3,6,2,649.788,180.931
v3,7,2,712.878,153.027
v3,8,2,778.67,124.399
v3,0,3,348.523,389.209
v3,1,3,390.672,367.91
v3,2,3,441.507,345.889
v3,3,3,495.405,322.486
v3,4,3,552.365,297.788
v3,5,3,611.962,272.652
v3,6,3,674.279,246.098
v3,7,3,738.65,218.776
v3,8,3,805.528,191.175
v3,0,4,362.434,447.413
v3,1,4,411.346,427.814
v3,2,4,463.055,407.143
v3,3,4,517.981,384.809
v3,4,4,575.699,361.891
v3,5,4,636.287,337.474
v3,6,4,699.088,312.428
v3,7,4,764.51,286.188
v3,8,4,832.336,259.439
v3,0,5,383.056,506.132
v3,1,5,432.896,487.83
v3,2,5,485.155,468.562
v3,3,5,540.473,447.994
v3,4,5,599.205,426.301
v3,5,5,660.567,403.296
v3,6,5,724.408,379.452
v3,7,5,790.511,354.398
v3,8,5,858.641,328.653
v4,0,0,455.273,293.108
v4,1,0,511.907,311.158
v4,2,0,570.561,329.65
v4,3,0,631.889,349.408
v4,4,0,695.352,369.504
v4,5,0,760.691,390.047
v4,6,0,827.012,411.188
v4,7,0,894.499,432.845
v4,8,0,962.097,454.236
v4,0,1,432.964,353.139
v4,1,1,489.168,372.498
v4,2,1,548.371,392.615
v4,3,1,609.657,413.068
v4,4,1,672.816,434.712
v4,5,1,738.162,456.413
v4,6,1,805.191,478.38
v4,7,1,872.608,500.833
v4,8,1,940.938,523.141
v4,0,2,410.755,413.771
v4,1,2,466.634,434.345
v4,2,2,525.375,456.149
v4,3,2,586.692,478.074
v4,4,2,650.139,500.414
v4,5,2,715.523,523.038
v4,6,2,782.575,546.328
v4,7,2,850.43,569.083
v4,8,2,918.601,591.817
v4,0,3,388.685,474.978
v4,1,3,444.629,496.964
v4,2,3,502.89,519.723
v4,3,3,564.037,542.862
v4,4,3,627.642,566.347
v4,5,3,692.611,590.159
v4,6,3,759.046,613.555
v4,7,3,827.141,637.521
v4,8,3,895.22,660.951
v4,0,4,367.62,535.933
v4,1,4,422.763,559.224
v4,2,4,480.838,582.922
v4,3,4,541.566,607.497
v4,4,4,604.347,631.982
v4,5,4,669.373,656.773
v4,6,4,735.635,681.109
v4,7,4,803.377,705.447
v4,0,5,346.674,596.328
v4,1,5,401.636,620.915
v4,2,5,459.131,645.87
v4,3,5,519.046,671.359
v4,4,5,581.307,696.964
v5,0,0,336.899,88.672
v5,1,0,400.819,110.658
v5,2,0,462.441,132.415
v5,3,0,520.597,153.139
v5,4,0,575.527,172.934
v5,5,0,627.813,192.116
v5,6,0,676.75,210.333
v5,7,0,722.531,227.542
v5,8,0,765.339,244.052
v5,0,1,320.681,153.299
v5,1,1,386.638,174.036
v5,2,1,449.577,194.48
v5,3,1,509.416,213.924
v5,4,1,566.195,232.105
v5,5,1,619.104,250.19
v5,6,1,669.041,266.825
v5,7,1,715.911,282.672
v5,8,1,759.53,297.211
v5,0,2,305.193,220.716
v5,1,2,372.553,240.831
v5,2,2,437.386,259.496
v5,3,2,498.735,277.105
v5,4,2,556.047,294.273
v5,5,2,610.57,309.862
v5,6,2,661.405,325.194
v5,7,2,709.461,338.94
v5,8,2,753.757,352.42
v5,0,3,289.559,291.986
v5,1,3,359.019,309.589
v5,2,3,424.808,326.676
v5,3,3,487.41,342.463
v5,4,3,546.145,357.661
v5,5,3,601.473,371.535
v5,6,3,653.689,384.986
v5,7,3,702.281,397.394
v5,8,3,747.431,408.627
v5,0,4,274.513,364.554
v5,1,4,345.15,380.77
v5,2,4,413.048,395.646
v5,3,4,476.513,410.136
v5,4,4,536.497,422.936
v5,5,4,592.947,434.712
v5,6,4,645.723,446.424
v5,7,4,695.005,456.402
v5,8,4,740.702,466.13
v5,0,5,260.384,439.514
v5,1,5,332.325,453.765
v5,2,5,400.731,466.685
v5,3,5,465.336,478.721
v5,4,5,526.64,489.561
v5,5,5,583.833,499.108
v5,6,5,637.339,508.297
v5,7,5,687.599,516.686
v5,8,5,733.808,524.34
v6,0,0,268.608,187.803
v6,1,0,334.327,216.088
v6,2,0,399.011,244.018
v6,3,0,461.315,271.042
v6,4,0,521.753,296.88
v6,5,0,579.802,321.832
v6,6,0,634.994,345.993
v6,7,0,687.451,368.648
v6,8,0,737.221,390.079
v6,0,1,240.179,254.824
v6,1,1,307.051,282.318
v6,2,1,372.318,309.209
v6,3,1,435.354,334.421
v6,4,1,497.016,359.52
v6,5,1,555.725,383.204
v6,6,1,611.78,405.632
v6,7,1,665.076,427.366
v6,8,1,715.191,447.034
v6,0,2,213.015,322.694
v6,1,2,280.118,349.05
v6,2,2,346.1,374.602
v6,3,2,410.056,399.266
v6,4,2,471.875,422.478
v6,5,2,531.742,444.787
v6,6,2,588.345,465.983
v6,7,2,642.744,485.848
v6,8,2,693.723,504.14
v6,0,3,186.903,390.985
v6,1,3,254.389,416.081
v6,2,3,320.98,440.208
v6,3,3,385.101,463.804
v6,4,3,447.656,485.961
v6,5,3,507.845,506.337
v6,6,3,565.229,526.036
v6,7,3,620.137,544.325
v6,8,3,671.603,561.038
v6,0,4,161.737,458.53
v6,1,4,229.369,482.827
v6,2,4,296.133,505.881
v6,3,4,360.893,528.021
v6,4,4,423.91,548.419
v6,5,4,484.14,567.606
v6,6,4,542.254,585.58
v6,7,4,597.426,602.316
v6,8,4,649.987,617.601
v6,0,5,138.157,525.47
v6,1,5,205.915,548.636
v6,2,5,272.776,570.593
v6,3,5,337.55,591.093
v6,4,5,400.451,610.109
v6,5,5,461.48,627.742
v6,6,5,519.481,644.211
v6,7,5,575.14,659.77
v6,8,5,628.022,673.206
