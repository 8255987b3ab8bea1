view,column,row,x,y
v1,2,1,51.17,29.44
v1,3,1,163.01,28.09
v1,4,1,275.54,26.9
v1,5,1,388.66,25.87
v1,6,1,502.29,25.0
v1,7,1,616.36,24.28
v1,8,1,730.79,23.73
v1,2,2,49.87,142.58
v1,3,2,161.86,141.47
v1,4,2,274.53,140.5
v1,5,2,387.79,139.65
v1,6,2,501.57,138.94
v1,7,2,615.79,138.35
v1,8,2,730.35,137.9
v1,2,3,48.83,256.12
v1,3,3,160.93,255.25
v1,4,3,273.71,254.49
v1,5,3,387.1,253.83
v1,6,3,500.99,253.27
v1,7,3,615.33,252.82
v1,8,3,730.01,252.47
v1,2,4,48.03,369.96
v1,3,4,160.23,369.34
v1,4,4,273.1,368.78
v1,5,4,386.57,368.31
v1,6,4,500.56,367.91
v1,7,4,614.99,367.59
v1,8,4,729.76,367.35
v1,2,5,47.5,484.04
v1,3,5,159.75,483.65
v1,4,5,272.69,483.31
v1,5,5,386.23,483.03
v1,6,5,500.28,482.79
v1,7,5,614.76,482.6
v1,8,5,729.6,482.46
v2,0,0,1311.2,768.9
v2,1,0,1426.52,761.91
v2,2,0,1534.78,755.32
v2,3,0,1636.55,749.11
v2,4,0,1732.35,743.25
v2,5,0,1822.63,737.71
v2,6,0,1907.83,732.47
v2,0,1,1285.35,888.72
v2,1,1,1398.22,878.31
v2,2,1,1504.4,868.48
v2,3,1,1604.4,859.17
v2,4,1,1698.69,850.36
v2,5,1,1787.71,842.01
v2,6,1,1871.85,834.09
v2,0,2,1260.92,1001.71
v2,1,2,1371.41,988.29
v2,2,2,1475.54,975.58
v2,3,2,1573.79,963.53
v2,4,2,1666.59,952.09
v2,5,2,1754.35,941.23
v2,6,2,1837.42,930.9
v2,7,2,1916.15,921.07
v2,2,3,1448.12,1077.04
v2,3,3,1544.64,1062.55
v2,4,3,1635.97,1048.77
v2,5,3,1722.46,1035.66
v2,6,3,1804.45,1023.17
v2,7,3,1882.27,1011.27
v3,0,2,1280.78,59.95
v3,1,2,1387.48,60.26
v3,2,2,1494.01,60.71
v3,3,2,1600.3,61.28
v3,4,2,1706.3,61.98
v3,5,2,1811.92,62.81
v3,6,2,1917.11,63.77
v3,0,3,1281.01,166.19
v3,1,3,1387.83,166.46
v3,2,3,1494.48,166.83
v3,3,3,1600.89,167.32
v3,4,3,1707.0,167.91
v3,5,3,1812.74,168.6
v3,6,3,1918.05,169.41
v3,0,4,1281.21,272.75
v3,1,4,1388.12,272.98
v3,2,4,1494.87,273.28
v3,3,4,1601.38,273.68
v3,4,4,1707.58,274.15
v3,5,4,1813.42,274.72
v3,6,4,1918.83,275.37
v3,0,5,1281.37,379.57
v3,1,5,1388.36,379.75
v3,2,5,1495.18,379.99
v3,3,5,1601.76,380.29
v3,4,5,1708.04,380.66
v3,5,5,1813.95,381.09
v3,6,5,1919.43,381.58
v4,2,0,97.99,779.73
v4,3,0,196.81,775.08
v4,4,0,292.18,770.58
v4,5,0,384.22,766.23
v4,6,0,473.06,762.03
v4,7,0,558.83,757.97
v4,8,0,641.65,754.04
v4,1,1,3.95,864.37
v4,2,1,104.24,858.18
v4,3,1,201.09,852.19
v4,4,1,294.62,846.38
v4,5,1,384.94,840.76
v4,6,1,472.18,835.31
v4,7,1,556.46,830.03
v4,8,1,637.89,824.92
v4,1,2,12.12,941.11
v4,2,2,110.37,933.66
v4,3,2,205.31,926.43
v4,4,2,297.05,919.41
v4,5,2,385.71,912.6
v4,6,2,471.4,906.0
v4,7,2,554.23,899.6
v4,8,2,634.31,893.39
v4,1,3,20.09,1014.92
v4,2,3,116.37,1006.3
v4,3,3,209.46,997.93
v4,4,3,299.47,989.79
v4,5,3,386.51,981.9
v4,6,3,470.69,974.23
v4,7,3,552.11,966.78
v4,8,3,630.88,959.55
v4,2,4,122.24,1076.24
v4,3,4,213.54,1066.82
v4,4,4,301.88,1057.66
v4,5,4,387.35,1048.75
v4,6,4,470.06,1040.1
v4,7,4,550.11,1031.68
v4,8,4,627.6,1023.51
v5,0,0,553.14,201.01
v5,1,0,688.44,200.48
v5,2,0,824.15,200.11
v5,3,0,960.15,199.91
v5,4,0,1096.31,199.87
v5,5,0,1232.47,199.98
v5,6,0,1368.51,200.27
v5,7,0,1504.3,200.71
v5,8,0,1639.69,201.32
v5,0,1,552.62,336.45
v5,1,1,688.06,336.08
v5,2,1,823.91,335.83
v5,3,1,960.06,335.7
v5,4,1,1096.35,335.68
v5,5,1,1232.65,335.78
v5,6,1,1368.83,336.0
v5,7,1,1504.76,336.34
v5,8,1,1640.29,336.79
v5,0,2,552.28,472.24
v5,1,2,687.82,472.03
v5,2,2,823.77,471.9
v5,3,2,960.01,471.84
v5,4,2,1096.39,471.85
v5,5,2,1232.79,471.93
v5,6,2,1369.07,472.09
v5,7,2,1505.09,472.32
v5,8,2,1640.71,472.62
v5,0,3,552.14,608.24
v5,1,3,687.72,608.2
v5,2,3,823.72,608.19
v5,3,3,960.01,608.2
v5,4,3,1096.44,608.24
v5,5,3,1232.89,608.3
v5,6,3,1369.22,608.39
v5,7,3,1505.28,608.51
v5,8,3,1640.96,608.66
v5,0,4,552.17,744.33
v5,1,4,687.76,744.45
v5,2,4,823.77,744.55
v5,3,4,960.06,744.64
v5,4,4,1096.49,744.7
v5,5,4,1232.95,744.75
v5,6,4,1369.28,744.78
v5,7,4,1505.35,744.79
v5,8,4,1641.03,744.78
v5,0,5,552.39,880.37
v5,1,5,687.94,880.65
v5,2,5,823.91,880.87
v5,3,5,960.15,881.02
v5,4,5,1096.55,881.11
v5,5,5,1232.97,881.14
v5,6,5,1369.26,881.11
v5,7,5,1505.29,881.01
v5,8,5,1640.93,880.85
v6,0,0,610.71,303.35
v6,1,0,710.91,308.41
v6,2,0,806.91,313.32
v6,3,0,898.91,318.08
v6,4,0,987.12,322.7
v6,5,0,1071.74,327.18
v6,6,0,1152.95,331.51
v6,7,0,1230.92,335.72
v6,8,0,1305.83,339.8
v6,0,1,606.33,401.0
v6,1,1,704.6,403.88
v6,2,1,798.83,406.68
v6,3,1,889.21,409.42
v6,4,1,975.95,412.08
v6,5,1,1059.22,414.67
v6,6,1,1139.2,417.19
v6,7,1,1216.05,419.63
v6,8,1,1289.93,422.02
v6,0,2,602.22,494.72
v6,1,2,698.61,495.59
v6,2,2,791.11,496.45
v6,3,2,879.92,497.31
v6,4,2,965.21,498.15
v6,5,2,1047.16,498.99
v6,6,2,1125.93,499.82
v6,7,2,1201.69,500.63
v6,8,2,1274.57,501.43
v6,0,3,598.35,584.71
v6,1,3,692.91,583.72
v6,2,3,783.74,582.79
v6,3,3,871.01,581.91
v6,4,3,954.89,581.07
v6,5,3,1035.55,580.29
v6,6,3,1113.14,579.54
v6,7,3,1187.81,578.83
v6,8,3,1259.71,578.16
v6,0,4,594.7,671.15
v6,1,4,687.49,668.45
v6,2,4,776.68,665.86
v6,3,4,862.46,663.37
v6,4,4,944.96,660.98
v6,5,4,1024.36,658.68
v6,6,4,1100.79,656.48
v6,7,4,1174.41,654.36
v6,8,4,1245.33,652.31
v6,0,5,591.26,754.21
v6,1,5,682.32,749.93
v6,2,5,769.93,745.81
v6,3,5,854.25,741.83
v6,4,5,935.41,738.0
v6,5,5,1013.57,734.31
v6,6,5,1088.88,730.75
v6,7,5,1161.45,727.31
v6,8,5,1231.42,724.0
