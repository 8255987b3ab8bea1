view,column,row,x,y
v1,0,0,1499.36,796.77
v1,1,0,1536.83,803.51
v1,2,0,1586.96,814.95
v1,3,0,1653.46,832.46
v1,4,0,1742.12,856.86
v1,5,0,1858.58,889.72
v1,0,1,1483.31,807.4
v1,1,1,1516.06,812.98
v1,2,1,1559.58,822.51
v1,3,1,1616.67,837.7
v1,4,1,1691.92,859.01
v1,5,1,1790.08,888.23
v1,6,1,1917.22,926.81
v1,0,2,1468.88,817.78
v1,1,2,1498.0,822.41
v1,2,2,1535.71,830.57
v1,3,2,1585.72,843.41
v1,4,2,1650.54,862.17
v1,5,2,1733.76,887.8
v1,6,2,1842.19,922.19
v1,0,3,1456.14,828.04
v1,1,3,1482.44,831.27
v1,2,3,1515.94,838.5
v1,3,3,1559.33,849.54
v1,4,3,1615.21,866.12
v1,5,3,1687.6,888.63
v1,6,3,1780.45,918.88
v1,7,3,1898.74,958.5
v1,0,4,1444.74,837.78
v1,1,4,1468.32,840.39
v1,2,4,1498.12,846.43
v1,3,4,1536.64,855.59
v1,4,4,1585.73,870.19
v1,5,4,1648.48,890.41
v1,6,4,1728.73,917.17
v1,7,4,1830.56,952.04
v1,0,5,1433.87,846.89
v1,1,5,1455.59,848.84
v1,2,5,1482.51,853.83
v1,3,5,1516.91,862.34
v1,4,5,1560.19,874.74
v1,5,5,1615.32,892.44
v1,6,5,1685.27,916.75
v1,7,5,1773.77,947.85
v1,8,5,1884.71,987.97
v2,2,0,7.28,902.09
v2,3,0,164.94,853.65
v2,4,0,274.61,820.75
v2,5,0,351.11,798.24
v2,6,0,403.68,784.33
v2,7,0,440.45,776.11
v2,8,0,465.79,771.83
v2,2,1,20.31,923.4
v2,3,1,173.2,872.51
v2,4,1,280.77,837.87
v2,5,1,355.69,814.85
v2,6,1,407.9,799.88
v2,7,1,444.63,790.71
v2,8,1,470.23,786.27
v2,2,2,31.52,944.56
v2,3,2,180.75,892.09
v2,4,2,285.58,855.16
v2,5,2,359.83,830.83
v2,6,2,411.79,814.86
v2,7,2,448.58,805.23
v2,8,2,474.34,799.77
v2,2,3,40.82,965.36
v2,3,3,186.62,910.7
v2,4,3,290.09,872.74
v2,5,3,363.42,846.83
v2,6,3,415.34,829.47
v2,7,3,452.18,819.12
v2,8,3,478.51,813.18
v2,2,4,48.53,986.65
v2,3,4,191.57,929.82
v2,4,4,293.83,890.02
v2,5,4,366.6,862.41
v2,6,4,418.24,844.28
v2,7,4,455.55,832.92
v2,8,4,482.49,826.42
v2,2,5,55.01,1007.81
v2,3,5,195.94,948.79
v2,4,5,297.02,907.09
v2,5,5,369.39,878.26
v2,6,5,421.27,858.75
v2,7,5,459.18,846.43
v2,8,5,486.44,839.37
v3,0,0,1347.84,211.54
v3,1,0,1383.38,206.94
v3,2,0,1444.36,183.17
v3,3,0,1563.25,119.27
v3,0,1,1357.82,239.33
v3,1,1,1387.56,240.35
v3,2,1,1435.0,228.69
v3,3,1,1527.02,188.88
v3,4,1,1719.18,91.36
v3,0,2,1369.16,267.75
v3,1,2,1395.18,272.21
v3,2,2,1432.76,267.59
v3,3,2,1504.37,244.42
v3,4,2,1655.83,179.52
v3,0,3,1380.84,297.7
v3,1,3,1403.97,302.91
v3,2,3,1434.57,303.58
v3,3,3,1491.38,291.18
v3,4,3,1612.06,248.98
v3,5,3,1877.75,145.64
v3,0,4,1391.9,329.95
v3,1,4,1413.27,335.68
v3,2,4,1439.39,338.57
v3,3,4,1484.69,332.64
v3,4,4,1581.79,306.14
v3,5,4,1799.79,235.48
v3,0,5,1401.93,363.9
v3,1,5,1422.81,369.28
v3,2,5,1445.37,373.33
v3,3,5,1482.4,371.26
v3,4,5,1561.6,355.5
v3,5,5,1742.64,308.14
v4,5,0,218.67,84.53
v4,6,0,338.96,143.15
v4,7,0,420.93,181.29
v4,8,0,477.64,204.3
v4,4,1,166.44,104.82
v4,5,1,299.12,164.71
v4,6,1,389.0,203.2
v4,7,1,451.04,227.04
v4,8,1,493.72,239.94
v4,3,2,107.15,124.25
v4,4,2,254.07,184.24
v4,5,2,354.7,223.98
v4,6,2,422.97,248.76
v4,7,2,469.88,262.54
v4,8,2,501.92,269.22
v4,2,3,38.05,141.27
v4,3,3,203.29,202.75
v4,4,3,316.7,243.31
v4,5,3,393.08,269.63
v4,6,3,444.7,284.31
v4,7,3,480.87,291.6
v4,8,3,506.14,293.8
v4,2,4,144.61,220.1
v4,3,4,272.96,262.13
v4,4,4,360.03,289.44
v4,5,4,419.25,305.48
v4,6,4,459.0,314.23
v4,7,4,486.72,317.36
v4,8,4,506.61,316.51
v4,1,5,76.66,236.43
v4,2,5,222.92,279.97
v4,3,5,322.83,308.18
v4,4,5,390.5,326.05
v4,5,5,436.16,335.99
v4,6,5,467.29,340.15
v4,7,5,489.13,340.49
v4,8,5,505.54,338.12
