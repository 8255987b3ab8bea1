view,column,row,x,y
v1,0,0,357.032,161.995
v1,1,0,443.229,175.51
v1,2,0,528.498,190.055
v1,3,0,611.905,204.414
v1,4,0,692.325,219.154
v1,5,0,770.077,233.559
v1,6,0,843.804,247.476
v1,7,0,913.18,261.712
v1,8,0,978.786,274.759
v1,0,1,346.095,245.854
v1,1,1,429.937,258.641
v1,2,1,513.641,271.568
v1,3,1,594.909,284.578
v1,4,1,674.206,297.734
v1,5,1,750.773,309.891
v1,6,1,823.235,322.287
v1,7,1,892.535,333.847
v1,8,1,957.553,344.898
v1,0,2,336.017,326.2
v1,1,2,418.259,338.231
v1,2,2,499.523,349.747
v1,3,2,579.453,361.46
v1,4,2,657.197,372.401
v1,5,2,732.383,383.514
v1,6,2,803.946,393.29
v1,7,2,871.85,403.089
v1,8,2,935.796,412.392
v1,0,3,327.659,402.135
v1,1,3,407.576,413.158
v1,2,3,486.86,424.079
v1,3,3,565.198,434.287
v1,4,3,640.894,444.03
v1,5,3,714.234,453.405
v1,6,3,784.363,461.994
v1,7,3,851.373,469.715
v1,8,3,914.776,477.219
v1,0,4,320.347,474.26
v1,1,4,398.039,484.363
v1,2,4,475.523,493.919
v1,3,4,551.316,503.238
v1,4,4,625.47,511.616
v1,5,4,696.876,519.384
v1,6,4,765.631,526.461
v1,7,4,831.592,533.059
v1,8,4,893.77,538.432
v1,0,5,314.904,541.025
v1,1,5,390.073,550.844
v1,2,5,464.677,559.666
v1,3,5,538.779,567.632
v1,4,5,610.558,575.068
v1,5,5,680.575,581.819
v1,6,5,748.052,587.318
v1,7,5,812.254,592.316
v1,8,5,873.568,596.787
v2,0,0,666.935,343.159
v2,1,0,728.129,351.828
v2,2,0,785.959,359.728
v2,3,0,839.885,366.746
v2,4,0,890.85,373.827
v2,5,0,938.205,380.194
v2,6,0,982.643,386.375
v2,7,0,1023.934,391.996
v2,8,0,1062.438,397.533
v2,0,1,674.193,405.182
v2,1,1,736.823,412.133
v2,2,1,795.957,418.049
v2,3,1,851.533,423.978
v2,4,1,902.943,429.296
v2,5,1,951.154,434.88
v2,6,1,996.498,439.261
v2,7,1,1037.993,443.263
v2,8,1,1076.891,447.284
v2,0,2,681.522,471.279
v2,1,2,746.028,476.614
v2,2,2,806.587,480.571
v2,3,2,863.07,484.606
v2,4,2,915.869,488.381
v2,5,2,964.479,491.757
v2,6,2,1010.389,494.377
v2,7,2,1052.663,496.932
v2,8,2,1091.519,498.566
v2,0,3,689.21,541.261
v2,1,3,755.844,544.12
v2,2,3,817.332,546.379
v2,3,3,874.979,548.344
v2,4,3,928.539,550.066
v2,5,3,978.052,551.009
v2,6,3,1024.015,551.785
v2,7,3,1066.875,552.564
v2,8,3,1105.831,552.67
v2,0,4,697.297,614.925
v2,1,4,765.102,615.767
v2,2,4,828.492,615.755
v2,3,4,886.877,615.269
v2,4,4,941.416,614.485
v2,5,4,991.909,613.139
v2,6,4,1038.037,612.018
v2,7,4,1080.913,610.15
v2,8,4,1120.307,608.489
v2,0,5,705.785,692.779
v2,1,5,774.908,690.582
v2,2,5,839.465,687.965
v2,3,5,898.997,684.41
v2,4,5,954.214,681.064
v2,5,5,1004.986,677.594
v2,6,5,1051.735,673.923
v2,7,5,1094.824,670.077
v2,8,5,1134.4,666.132
v3,0,0,405.877,249.279
v3,1,0,480.613,241.525
v3,2,0,557.598,234.341
v3,3,0,635.941,227.575
v3,4,0,715.564,220.455
v3,5,0,795.062,214.319
v3,6,0,873.954,208.318
v3,7,0,951.867,203.307
v3,8,0,1027.549,198.364
v3,0,1,420.269,320.726
v3,1,1,492.849,313.851
v3,2,1,567.674,307.941
v3,3,1,644.226,301.43
v3,4,1,721.243,295.455
v3,5,1,798.962,289.335
v3,6,1,876.118,283.591
v3,7,1,951.277,277.642
v3,8,1,1025.305,272.783
v3,0,2,433.673,388.207
v3,1,2,504.708,382.853
v3,2,2,577.471,377.28
v3,3,2,651.961,371.825
v3,4,2,726.829,366.139
v3,5,2,802.087,360.204
v3,6,2,876.557,354.452
v3,7,2,950.5,348.648
v3,8,2,1022.344,343.125
v3,0,3,447.215,452.128
v3,1,3,516.421,447.726
v3,2,3,586.476,442.922
v3,3,3,659.137,437.895
v3,4,3,731.857,432.758
v3,5,3,804.687,426.886
v3,6,3,877.207,421.6
v3,7,3,948.728,415.453
v3,8,3,1018.328,409.33
v3,0,4,460.495,511.918
v3,1,4,527.328,508.308
v3,2,4,595.987,504.41
v3,3,4,665.783,499.413
v3,4,4,736.48,494.831
v3,5,4,806.999,489.346
v3,6,4,877.313,483.653
v3,7,4,946.737,478.016
v3,8,4,1013.877,471.995
v3,0,5,472.947,568.175
v3,1,5,537.995,565.086
v3,2,5,604.667,561.557
v3,3,5,672.255,557.29
v3,4,5,740.197,552.884
v3,5,5,808.511,547.876
v3,6,5,876.486,542.594
v3,7,5,943.516,536.477
v3,8,5,1009.085,530.201
v4,0,0,138.796,27.995
v4,1,0,179.578,26.237
v4,2,0,223.613,24.764
v4,3,0,271.025,23.314
v4,4,0,321.766,22.46
v4,5,0,376.302,21.875
v4,6,0,434.417,21.806
v4,7,0,496.897,22.677
v4,8,0,563.257,23.896
v4,0,1,124.957,83.687
v4,1,1,165.183,83.75
v4,2,1,209.187,84.036
v4,3,1,256.442,84.403
v4,4,1,307.295,85.172
v4,5,1,361.422,87.022
v4,6,1,420.328,88.649
v4,7,1,483.112,91.493
v4,8,1,549.927,94.512
v4,0,2,111.53,141.118
v4,1,2,152.053,142.821
v4,2,2,195.453,145.008
v4,3,2,242.826,147.065
v4,4,2,293.357,150.099
v4,5,2,347.951,153.484
v4,6,2,406.387,157.838
v4,7,2,469.231,162.269
v4,8,2,536.516,167.682
v4,0,3,99.398,199.226
v4,1,3,138.975,202.64
v4,2,3,182.631,207.034
v4,3,3,229.348,211.658
v4,4,3,279.909,216.301
v4,5,3,334.356,222.039
v4,6,3,392.965,228.299
v4,7,3,455.642,235.104
v4,8,3,522.935,242.606
v4,0,4,87.685,258.202
v4,1,4,127.33,263.811
v4,2,4,170.617,269.917
v4,3,4,216.989,276.453
v4,4,4,267.518,283.714
v4,5,4,321.321,291.601
v4,6,4,380.116,300.135
v4,7,4,442.616,309.212
v4,8,4,509.66,318.656
v4,0,5,76.793,317.754
v4,1,5,116.98,325.315
v4,2,5,159.587,333.653
v4,3,5,205.665,342.359
v4,4,5,255.401,351.621
v4,5,5,309.408,361.582
v4,6,5,367.515,372.576
v4,7,5,430.117,383.714
v4,8,5,497.032,395.797
v5,0,0,243.9,335.146
v5,1,0,317.398,314.414
v5,2,0,390.199,294.236
v5,3,0,462.729,274.609
v5,4,0,533.914,255.646
v5,5,0,603.269,237.222
v5,6,0,670.75,219.847
v5,7,0,735.331,203.811
v5,8,0,796.98,188.304
v5,0,1,260.895,406.635
v5,1,1,335.529,385.66
v5,2,1,409.636,363.891
v5,3,1,483.244,342.93
v5,4,1,555.919,322.716
v5,5,1,626.774,303.006
v5,6,1,694.641,284.189
v5,7,1,760.168,266.303
v5,8,1,822.2,249.172
v5,0,2,279.474,481.198
v5,1,2,355.221,458.716
v5,2,2,431.184,436.87
v5,3,2,506.137,414.336
v5,4,2,579.619,392.68
v5,5,2,650.81,371.386
v5,6,2,719.857,350.942
v5,7,2,785.802,331.417
v5,8,2,848.222,312.56
v5,0,3,299.709,557.94
v5,1,3,376.776,534.82
v5,2,3,453.584,511.387
v5,3,3,529.55,488.106
v5,4,3,603.56,464.601
v5,5,3,675.659,442.021
v5,6,3,745.322,419.861
v5,7,3,811.708,398.633
v5,8,3,874.576,378.19
v5,0,4,321.861,635.912
v5,1,4,399.814,612.474
v5,2,4,477.251,588.01
v5,3,4,554.184,563.451
v5,4,4,629.13,538.976
v5,5,4,701.706,514.773
v5,6,4,771.258,490.454
v5,7,4,837.579,467.436
v5,8,4,900.841,444.906
v5,0,5,345.418,715.31
v5,1,5,423.953,691.184
v5,2,5,502.078,665.635
v5,3,5,579.336,640.13
v5,4,5,654.541,614.255
v5,5,5,727.282,588.22
v5,6,5,797.386,562.922
v5,7,5,863.821,537.427
v5,8,5,927.019,513.318
v6,0,0,792.247,355.254
v6,1,0,839.083,348.372
v6,2,0,883.105,342.085
v6,3,0,924.254,336.083
v6,4,0,963.071,330.15
v6,5,0,999.337,325.057
v6,6,0,1033.477,320.025
v6,7,0,1065.227,315.832
v6,8,0,1095.151,310.892
v6,0,1,810.778,408.917
v6,1,1,857.85,400.626
v6,2,1,901.843,392.799
v6,3,1,943.011,384.94
v6,4,1,981.799,377.8
v6,5,1,1017.904,371.433
v6,6,1,1051.579,365.133
v6,7,1,1083.427,358.954
v6,8,1,1113.045,353.123
v6,0,2,829.761,464.615
v6,1,2,876.454,454.45
v6,2,2,920.867,444.599
v6,3,2,961.724,435.66
v6,4,2,1000.344,426.617
v6,5,2,1036.219,418.66
v6,6,2,1070.118,410.602
v6,7,2,1101.376,403.47
v6,8,2,1131.232,396.043
v6,0,3,848.891,521.634
v6,1,3,895.562,509.709
v6,2,3,939.838,498.135
v6,3,3,980.727,486.955
v6,4,3,1019.103,476.447
v6,5,3,1054.775,466.87
v6,6,3,1088.236,457.572
v6,7,3,1119.471,448.881
v6,8,3,1148.5,440.312
v6,0,4,867.427,579.61
v6,1,4,914.629,565.926
v6,2,4,958.5,552.437
v6,3,4,999.451,539.871
v6,4,4,1037.583,527.524
v6,5,4,1073.327,515.975
v6,6,4,1106.416,504.92
v6,7,4,1137.362,494.831
v6,8,4,1166.086,484.784
v6,0,5,887.083,638.895
v6,1,5,933.995,622.712
v6,2,5,977.4,607.307
v6,3,5,1018.037,592.947
v6,4,5,1056.015,579.138
v6,5,5,1091.282,565.8
v6,6,5,1124.156,553.038
v6,7,5,1154.718,541.369
v6,8,5,1183.076,530.194
