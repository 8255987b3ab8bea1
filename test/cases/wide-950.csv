view,column,row,x,y
v1,0,0,229.66,66.85
v1,1,0,276.28,53.1
v1,2,0,318.83,33.09
v1,3,0,361.85,8.53
v1,0,1,244.21,131.36
v1,1,1,278.07,111.95
v1,2,1,313.1,89.07
v1,3,1,352.47,63.9
v1,4,1,398.59,37.62
v1,5,1,453.06,11.37
v1,0,2,244.49,186.85
v1,1,2,273.38,167.3
v1,2,2,306.43,145.91
v1,3,2,345.82,123.5
v1,4,2,393.17,100.88
v1,5,2,449.45,78.81
v1,6,2,515.05,58.05
v1,7,2,589.78,39.3
v1,8,2,672.88,23.22
v1,0,3,242.35,241.54
v1,1,3,270.24,224.45
v1,2,3,303.85,206.46
v1,3,3,344.73,188.12
v1,4,3,393.92,169.98
v1,5,3,451.98,152.55
v1,6,3,518.98,136.34
v1,7,3,594.55,121.81
v1,8,3,677.86,109.4
v1,0,4,242.64,297.66
v1,1,4,271.4,284.04
v1,2,4,306.61,270.05
v1,3,4,349.34,256.06
v1,4,4,400.26,242.39
v1,5,4,459.64,229.41
v1,6,4,527.38,217.42
v1,7,4,602.97,206.74
v1,8,4,685.61,197.65
v1,0,5,246.92,355.03
v1,1,5,277.29,345.1
v1,2,5,314.34,335.07
v1,3,5,358.8,325.16
v1,4,5,411.05,315.58
v1,5,5,471.2,306.55
v1,6,5,539.0,298.27
v1,7,5,613.94,290.92
v1,8,5,695.21,284.68
v2,0,0,1510.42,809.16
v2,1,0,1550.96,787.2
v2,2,0,1583.69,767.94
v2,3,0,1610.3,751.01
v2,4,0,1632.11,736.09
v2,5,0,1650.12,722.9
v2,6,0,1665.12,711.2
v2,7,0,1677.73,700.77
v2,8,0,1688.43,691.44
v2,0,1,1509.56,904.82
v2,1,1,1549.54,875.66
v2,2,1,1581.92,849.99
v2,3,1,1608.33,827.36
v2,4,1,1630.05,807.37
v2,5,1,1648.07,789.66
v2,6,1,1663.14,773.91
v2,7,1,1675.86,759.87
v2,8,1,1686.72,747.29
v2,0,2,1501.7,990.89
v2,1,2,1541.72,956.37
v2,2,2,1574.35,925.69
v2,3,2,1601.16,898.47
v2,4,2,1623.35,874.29
v2,5,2,1641.87,852.77
v2,6,2,1657.46,833.57
v2,7,2,1670.72,816.38
v2,8,2,1682.1,800.94
v2,0,3,1487.41,1064.74
v2,1,3,1528.05,1027.2
v2,2,3,1561.54,993.38
v2,3,3,1589.31,963.02
v2,4,3,1612.5,935.81
v2,5,3,1632.02,911.41
v2,6,3,1648.59,889.5
v2,7,3,1662.77,869.77
v2,8,3,1675.03,851.98
v2,2,4,1545.0,1052.61
v2,3,4,1574.13,1020.64
v2,4,4,1598.72,991.62
v2,5,4,1619.6,965.33
v2,6,4,1637.48,941.51
v2,7,4,1652.91,919.91
v2,8,4,1666.32,900.3
v2,3,5,1558.22,1072.7
v2,4,5,1584.22,1042.76
v2,5,5,1606.55,1015.35
v2,6,5,1625.85,990.27
v2,7,5,1642.62,967.34
v2,8,5,1657.29,946.36
v3,0,0,1588.75,56.39
v3,1,0,1606.96,61.02
v3,2,0,1626.22,64.56
v3,3,0,1647.96,66.15
v3,4,0,1674.26,64.61
v3,5,0,1708.1,58.3
v3,6,0,1753.75,45.03
v3,7,0,1817.19,21.82
v3,0,1,1598.05,75.0
v3,1,1,1616.01,79.89
v3,2,1,1634.77,83.87
v3,3,1,1655.73,86.15
v3,4,1,1680.93,85.6
v3,5,1,1713.34,80.69
v3,6,1,1757.23,69.31
v3,7,1,1818.59,48.63
v3,8,1,1905.88,14.79
v3,0,2,1607.43,94.51
v3,1,2,1625.18,99.57
v3,2,2,1643.5,103.9
v3,3,2,1663.74,106.75
v3,4,2,1687.92,107.05
v3,5,2,1719.01,103.36
v3,6,2,1761.26,93.69
v3,7,2,1820.73,75.32
v3,8,2,1905.96,44.55
v3,0,3,1616.84,114.99
v3,1,3,1634.42,120.15
v3,2,3,1652.34,124.72
v3,3,3,1671.93,128.01
v3,4,3,1695.18,129.03
v3,5,3,1725.04,126.41
v3,6,3,1765.78,118.25
v3,7,3,1823.53,101.98
v3,8,3,1906.94,74.05
v3,0,4,1626.21,136.48
v3,1,4,1643.66,141.66
v3,2,4,1661.23,146.39
v3,3,4,1680.23,150.01
v3,4,4,1702.62,151.62
v3,5,4,1731.35,149.9
v3,6,4,1770.73,143.09
v3,7,4,1826.94,128.72
v3,8,4,1908.79,103.4
v3,0,5,1635.48,159.02
v3,1,5,1652.83,164.16
v3,2,5,1670.1,168.95
v3,3,5,1688.56,172.81
v3,4,5,1710.17,174.87
v3,5,5,1737.89,173.92
v3,6,5,1776.04,168.28
v3,7,5,1830.9,155.61
v3,8,5,1911.47,132.7
v4,0,0,233.66,742.15
v4,1,0,238.59,748.5
v4,2,0,243.94,755.24
v4,3,0,249.75,762.39
v4,4,0,256.08,769.99
v4,5,0,263.0,778.08
v4,6,0,270.58,786.71
v4,7,0,278.91,795.92
v4,8,0,288.1,805.76
v4,0,1,237.97,771.42
v4,1,1,243.14,778.59
v4,2,1,248.73,786.18
v4,3,1,254.79,794.24
v4,4,1,261.4,802.79
v4,5,1,268.61,811.88
v4,6,1,276.49,821.56
v4,7,1,285.14,831.88
v4,8,1,294.65,842.88
v4,0,2,242.98,799.98
v4,1,2,248.41,807.9
v4,2,2,254.28,816.29
v4,3,2,260.65,825.17
v4,4,2,267.57,834.58
v4,5,2,275.11,844.57
v4,6,2,283.35,855.19
v4,7,2,292.36,866.48
v4,8,2,302.26,878.51
v4,0,3,248.62,827.77
v4,1,3,254.36,836.38
v4,2,3,260.55,845.48
v4,3,3,267.25,855.09
v4,4,3,274.53,865.27
v4,5,3,282.44,876.06
v4,6,3,291.07,887.49
v4,7,3,300.49,899.63
v4,8,3,310.82,912.52
v4,0,4,254.85,854.74
v4,1,4,260.91,863.96
v4,2,4,267.45,873.69
v4,3,4,274.52,883.96
v4,4,4,282.18,894.8
v4,5,4,290.5,906.27
v4,6,4,299.55,918.4
v4,7,4,309.42,931.24
v4,8,4,320.21,944.84
v4,0,5,261.58,880.86
v4,1,5,267.99,890.62
v4,2,5,274.9,900.9
v4,3,5,282.36,911.72
v4,4,5,290.42,923.13
v4,5,5,299.17,935.17
v4,6,5,308.66,947.86
v4,7,5,319.0,961.27
v4,8,5,330.27,975.42
v5,0,0,534.24,261.8
v5,1,0,641.28,267.73
v5,2,0,746.2,276.32
v5,3,0,845.67,286.52
v5,4,0,937.88,297.56
v5,5,0,1022.06,308.9
v5,6,0,1098.12,320.18
v5,7,0,1166.35,331.17
v5,8,0,1227.27,341.71
v5,0,1,526.45,365.87
v5,1,1,638.79,370.07
v5,2,1,748.23,375.91
v5,3,1,851.33,382.71
v5,4,1,946.31,389.97
v5,5,1,1032.52,397.36
v5,6,1,1109.98,404.65
v5,7,1,1179.1,411.7
v5,8,1,1240.52,418.42
v5,0,2,522.52,479.96
v5,1,2,639.08,481.52
v5,2,2,752.15,483.66
v5,3,2,858.15,486.12
v5,4,2,955.32,488.72
v5,5,2,1043.09,491.35
v5,6,2,1121.57,493.92
v5,7,2,1191.31,496.4
v5,8,2,1253.0,498.76
v5,0,3,523.19,601.48
v5,1,3,642.54,599.84
v5,2,3,758.09,597.58
v5,3,3,866.1,594.99
v5,4,3,964.77,592.25
v5,5,3,1053.56,589.5
v5,6,3,1132.66,586.8
v5,7,3,1202.69,584.22
v5,8,3,1264.42,581.78
v5,0,4,529.13,726.74
v5,1,4,649.5,721.83
v5,2,4,766.16,714.94
v5,3,4,875.11,706.98
v5,4,4,974.47,698.55
v5,5,4,1063.68,690.06
v5,6,4,1142.96,681.77
v5,7,4,1212.96,673.83
v5,8,4,1274.51,666.32
v5,0,5,540.85,850.97
v5,1,5,660.18,843.43
v5,2,5,776.34,832.3
v5,3,5,885.04,819.16
v5,4,5,984.19,805.12
v5,5,5,1073.17,790.92
v5,6,5,1152.17,777.0
v5,7,5,1221.81,763.65
v5,8,5,1282.95,751.02
v6,0,0,668.28,236.91
v6,1,0,731.58,218.85
v6,2,0,803.53,199.88
v6,3,0,884.89,180.29
v6,4,0,976.1,160.61
v6,5,0,1076.96,141.7
v6,6,0,1186.17,124.92
v6,7,0,1300.56,112.23
v6,8,0,1414.22,106.31
v6,0,1,655.57,317.8
v6,1,1,719.52,303.92
v6,2,1,792.67,289.21
v6,3,1,875.95,273.86
v6,4,1,970.03,258.21
v6,5,1,1074.99,242.89
v6,6,1,1189.75,228.87
v6,7,1,1311.29,217.68
v6,8,1,1433.5,211.47
v6,0,2,644.01,403.7
v6,1,2,708.37,394.87
v6,2,2,782.37,385.45
v6,3,2,867.11,375.53
v6,4,2,963.45,365.31
v6,5,2,1071.69,355.17
v6,6,2,1190.99,345.7
v6,7,2,1318.44,337.87
v6,8,2,1447.81,333.12
v6,0,3,633.9,493.44
v6,1,3,698.42,490.34
v6,2,3,772.9,487.02
v6,3,3,858.59,483.5
v6,4,3,956.47,479.85
v6,5,3,1067.03,476.2
v6,6,3,1189.57,472.75
v6,7,3,1321.27,469.85
v6,8,3,1455.71,468.02
v6,0,4,625.54,585.58
v6,1,4,689.96,588.66
v6,2,4,764.56,591.98
v6,3,4,850.63,595.5
v6,4,4,949.27,599.16
v6,5,4,1061.04,602.84
v6,6,4,1185.29,606.32
v6,7,4,1319.17,609.25
v6,8,4,1456.03,611.11
v6,0,5,619.19,678.46
v6,1,5,683.29,687.9
v6,2,5,757.63,698.04
v6,3,5,843.51,708.79
v6,4,5,942.06,719.96
v6,5,5,1053.8,731.15
v6,6,5,1178.04,741.68
v6,7,5,1311.73,750.43
v6,8,5,1447.88,755.69
