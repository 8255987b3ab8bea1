view,column,row,x,y
v1,0,1,201.46,34.51
v1,1,1,255.45,22.97
v1,2,1,311.92,10.87
v1,0,2,212.69,112.98
v1,1,2,266.36,103.34
v1,2,2,323.19,93.31
v1,3,2,382.29,82.97
v1,4,2,444.43,71.82
v1,5,2,510.04,60.77
v1,6,2,578.76,49.03
v1,7,2,650.86,37.4
v1,8,2,727.14,24.58
v1,0,3,223.77,191.12
v1,1,3,277.87,183.24
v1,2,3,334.24,174.88
v1,3,3,393.5,166.72
v1,4,3,455.52,157.55
v1,5,3,520.76,148.78
v1,6,3,589.2,139.23
v1,7,3,661.38,129.47
v1,8,3,737.24,119.41
v1,0,4,235.75,268.44
v1,1,4,289.48,262.24
v1,2,4,345.57,255.99
v1,3,4,404.34,249.37
v1,4,4,466.83,242.41
v1,5,4,532.0,235.48
v1,6,4,599.96,228.26
v1,7,4,672.01,220.69
v1,8,4,747.59,213.17
v1,0,5,247.26,344.8
v1,1,5,300.99,340.17
v1,2,5,357.39,335.77
v1,3,5,416.28,331.09
v1,4,5,477.96,326.37
v1,5,5,543.34,321.53
v1,6,5,611.13,316.2
v1,7,5,682.61,310.88
v1,8,5,757.84,305.46
v2,0,0,1374.7,676.53
v2,1,0,1463.58,679.35
v2,2,0,1556.1,682.4
v2,3,0,1651.88,685.51
v2,4,0,1751.26,688.1
v2,5,0,1853.9,691.02
v2,0,1,1370.41,765.43
v2,1,1,1459.88,770.46
v2,2,1,1552.52,775.23
v2,3,1,1649.05,780.24
v2,4,1,1748.94,785.13
v2,5,1,1852.25,789.81
v2,0,2,1365.89,855.76
v2,1,2,1455.3,862.27
v2,2,2,1548.52,868.93
v2,3,2,1645.69,876.0
v2,4,2,1746.3,883.13
v2,5,2,1850.27,890.08
v2,0,3,1360.64,946.69
v2,1,3,1450.61,955.29
v2,2,3,1544.44,964.18
v2,3,3,1642.02,972.95
v2,4,3,1743.17,981.81
v2,5,3,1847.24,991.11
v2,0,4,1355.31,1038.15
v2,1,4,1445.95,1048.52
v2,2,4,1539.83,1059.66
v2,3,4,1637.93,1070.34
v3,0,2,1168.4,77.95
v3,1,2,1273.19,75.85
v3,2,2,1379.04,73.44
v3,3,2,1485.37,71.6
v3,4,2,1592.33,70.42
v3,5,2,1698.96,69.18
v3,6,2,1805.5,68.48
v3,7,2,1911.34,68.33
v3,0,3,1169.39,178.42
v3,1,3,1271.24,176.61
v3,2,3,1374.81,174.62
v3,3,3,1478.46,173.46
v3,4,3,1582.74,172.27
v3,5,3,1686.77,171.28
v3,6,3,1790.88,170.7
v3,7,3,1894.14,170.36
v3,0,4,1170.17,273.54
v3,1,4,1269.78,272.38
v3,2,4,1370.39,271.4
v3,3,4,1471.73,270.15
v3,4,4,1573.0,269.12
v3,5,4,1674.74,268.86
v3,6,4,1776.24,268.33
v3,7,4,1877.52,268.05
v3,0,5,1170.26,364.61
v3,1,5,1267.95,363.86
v3,2,5,1365.92,363.27
v3,3,5,1464.54,362.74
v3,4,5,1563.81,361.84
v3,5,5,1662.81,361.64
v3,6,5,1761.83,361.07
v3,7,5,1860.78,361.02
v4,2,0,28.05,699.18
v4,3,0,91.18,704.32
v4,4,0,159.66,710.16
v4,5,0,232.85,716.0
v4,6,0,311.89,722.43
v4,7,0,397.08,728.83
v4,8,0,489.13,736.35
v4,2,1,39.28,801.64
v4,3,1,102.64,810.46
v4,4,1,170.56,820.08
v4,5,1,244.01,829.32
v4,6,1,322.88,839.85
v4,7,1,407.72,851.03
v4,8,1,499.44,862.88
v4,2,2,51.08,902.88
v4,3,2,114.05,914.95
v4,4,2,182.38,927.63
v4,5,2,255.3,941.34
v4,6,2,334.08,955.57
v4,7,2,418.74,970.54
v4,8,2,510.2,986.65
v4,1,3,3.75,988.16
v4,2,3,62.95,1002.34
v4,3,3,126.12,1017.8
v4,4,3,194.29,1033.75
v4,5,3,267.12,1050.67
v4,6,3,345.67,1068.51
v5,0,0,444.7,247.59
v5,1,0,579.57,248.63
v5,2,0,713.06,249.79
v5,3,0,845.56,252.09
v5,4,0,976.66,253.8
v5,5,0,1105.6,255.86
v5,6,0,1232.05,258.52
v5,7,0,1355.81,261.63
v5,8,0,1477.29,264.5
v5,0,1,454.92,370.02
v5,1,1,585.14,370.94
v5,2,1,714.76,371.9
v5,3,1,842.92,372.64
v5,4,1,969.51,373.72
v5,5,1,1094.64,375.2
v5,6,1,1217.3,376.79
v5,7,1,1337.68,378.1
v5,8,1,1455.12,379.78
v5,0,2,464.8,485.08
v5,1,2,590.97,485.35
v5,2,2,716.14,485.89
v5,3,2,840.33,486.21
v5,4,2,963.11,486.6
v5,5,2,1084.19,486.51
v5,6,2,1203.31,487.19
v5,7,2,1319.56,487.72
v5,8,2,1434.11,488.02
v5,0,3,474.67,593.09
v5,1,3,596.89,592.98
v5,2,3,718.09,592.73
v5,3,3,837.74,592.16
v5,4,3,957.02,591.53
v5,5,3,1074.37,591.69
v5,6,3,1189.54,591.09
v5,7,3,1302.82,590.7
v5,8,3,1413.93,590.22
v5,0,4,484.12,694.01
v5,1,4,602.25,693.52
v5,2,4,719.72,692.46
v5,3,4,835.87,691.87
v5,4,4,951.18,690.99
v5,5,4,1065.05,689.88
v5,6,4,1176.62,688.55
v5,7,4,1286.95,687.33
v5,8,4,1394.88,686.14
v5,0,5,493.55,788.38
v5,1,5,607.77,787.17
v5,2,5,721.44,786.6
v5,3,5,834.12,785.11
v5,4,5,945.87,783.78
v5,5,5,1055.99,782.25
v5,6,5,1164.48,780.54
v5,7,5,1271.34,778.32
v5,8,5,1376.57,776.24
v6,0,0,513.58,316.17
v6,1,0,601.64,311.84
v6,2,0,693.08,307.71
v6,3,0,787.97,303.45
v6,4,0,886.85,299.28
v6,5,0,988.81,294.94
v6,6,0,1094.35,290.75
v6,7,0,1203.33,286.86
v6,8,0,1315.89,282.36
v6,0,1,490.96,402.57
v6,1,1,580.66,399.82
v6,2,1,673.71,397.32
v6,3,1,770.4,394.63
v6,4,1,871.16,392.03
v6,5,1,975.69,389.25
v6,6,1,1083.53,386.58
v6,7,1,1195.75,383.8
v6,8,1,1311.3,381.14
v6,0,2,467.47,493.24
v6,1,2,558.65,492.14
v6,2,2,653.78,491.41
v6,3,2,752.25,490.32
v6,4,2,854.99,489.38
v6,5,2,962.16,488.64
v6,6,2,1072.81,487.24
v6,7,2,1187.62,486.77
v6,8,2,1306.32,485.84
v6,0,3,443.16,588.17
v6,1,3,535.83,588.81
v6,2,3,632.56,590.28
v6,3,3,733.28,590.61
v6,4,3,838.73,591.95
v6,5,3,947.59,592.8
v6,6,3,1060.96,594.0
v6,7,3,1178.9,594.79
v6,8,3,1300.61,595.8
v6,0,4,418.0,687.07
v6,1,4,512.32,690.06
v6,2,4,610.55,693.23
v6,3,4,713.44,696.44
v6,4,4,820.97,699.81
v6,5,4,932.41,703.0
v6,6,4,1048.81,706.22
v6,7,4,1169.42,709.0
v6,8,4,1294.57,712.33
v6,0,5,391.79,790.73
v6,1,5,487.71,796.2
v6,2,5,587.74,801.46
v6,3,5,692.9,807.22
v6,4,5,802.35,812.49
v6,5,5,916.88,818.31
v6,6,5,1035.5,824.18
v6,7,5,1159.49,829.65
v6,8,5,1287.7,835.05
v7,0,0,522.79,261.25
v7,1,0,633.47,268.43
v7,2,0,738.65,275.11
v7,3,0,838.5,281.96
v7,4,0,933.62,288.43
v7,5,0,1023.68,294.74
v7,6,0,1109.79,301.08
v7,7,0,1191.31,306.75
v7,8,0,1268.56,312.92
v7,0,2,528.09,370.13
v7,1,2,640.08,374.87
v7,2,2,746.8,378.89
v7,3,2,847.96,383.14
v7,4,2,944.12,387.38
v7,5,2,1035.29,391.18
v7,6,2,1121.79,395.05
v7,7,2,1203.97,398.32
v7,8,2,1281.78,402.15
v7,0,4,534.35,482.6
v7,1,4,647.67,484.22
v7,2,4,755.41,485.64
v7,3,4,857.45,486.86
v7,4,4,954.48,488.17
v7,5,4,1046.5,489.65
v7,6,4,1133.53,490.79
v7,7,4,1216.45,492.25
v7,8,4,1295.28,493.68
v7,0,6,540.67,598.06
v7,1,6,655.32,596.47
v7,2,6,764.28,595.06
v7,3,6,867.5,593.72
v7,4,6,965.57,592.47
v7,5,6,1058.02,590.9
v7,6,6,1146.05,589.22
v7,7,6,1229.33,587.93
v7,8,6,1308.28,587.35
v7,0,8,547.98,716.91
v7,1,8,663.88,711.63
v7,2,8,773.73,707.22
v7,3,8,877.94,702.52
v7,4,8,976.29,698.61
v7,5,8,1070.24,694.1
v7,6,8,1158.48,689.99
v7,7,8,1242.16,686.16
v7,8,8,1321.72,682.19
v7,0,10,555.26,837.92
v7,1,10,672.41,829.72
v7,2,10,783.51,821.86
v7,3,10,888.45,813.99
v7,4,10,988.13,806.84
v7,5,10,1082.18,799.14
v7,6,10,1171.09,792.6
v7,7,10,1255.41,785.92
v7,8,10,1335.08,779.38
