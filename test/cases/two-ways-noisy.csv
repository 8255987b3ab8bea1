view,column,row,x,y
v1,1,1,23.58,71.75
v1,2,1,115.2,64.6
v1,3,1,210.35,58.13
v1,4,1,309.29,51.76
v1,5,1,411.43,46.04
v1,6,1,516.91,41.28
v1,7,1,624.99,37.97
v1,8,1,735.24,35.15
v1,1,2,17.24,173.42
v1,2,2,109.1,167.63
v1,3,2,204.4,162.15
v1,4,2,303.69,157.23
v1,5,2,406.71,152.94
v1,6,2,512.84,148.81
v1,7,2,622.08,145.61
v1,8,2,733.83,143.33
v1,1,3,12.41,276.41
v1,2,3,104.25,272.42
v1,3,3,199.92,268.45
v1,4,3,299.81,264.71
v1,5,3,403.22,261.67
v1,6,3,510.41,258.47
v1,7,3,620.15,256.75
v1,8,3,731.91,255.02
v1,1,4,8.76,381.42
v1,2,4,100.75,378.87
v1,3,4,196.81,376.33
v1,4,4,297.21,373.94
v1,5,4,400.24,372.22
v1,6,4,508.08,370.6
v1,7,4,618.33,369.16
v1,8,4,730.97,368.33
v1,1,5,7.28,487.13
v1,2,5,98.96,486.54
v1,3,5,195.38,485.29
v1,4,5,295.3,484.67
v1,5,5,399.42,483.8
v1,6,5,506.89,483.31
v1,7,5,617.74,482.86
v1,8,5,730.17,482.7
v2,0,0,1327.84,764.46
v2,1,0,1432.53,754.41
v2,2,0,1527.03,745.02
v2,3,0,1612.7,736.22
v2,4,0,1690.92,727.77
v2,5,0,1761.43,719.86
v2,6,0,1825.8,712.44
v2,7,0,1884.77,705.58
v2,0,1,1299.93,885.12
v2,1,1,1402.73,870.23
v2,2,1,1496.69,856.83
v2,3,1,1581.93,843.39
v2,4,1,1659.67,831.08
v2,5,1,1730.48,819.38
v2,6,1,1795.32,808.33
v2,7,1,1854.7,797.82
v2,8,1,1909.0,788.08
v2,0,2,1272.74,997.78
v2,1,2,1374.15,979.22
v2,2,2,1466.84,961.83
v2,3,2,1551.46,944.78
v2,4,2,1628.86,928.98
v2,5,2,1699.87,913.6
v2,6,2,1764.8,899.41
v2,7,2,1824.3,886.25
v2,8,2,1879.51,873.36
v2,2,3,1437.67,1059.77
v2,3,3,1521.52,1040.32
v2,4,3,1598.55,1021.09
v2,5,3,1669.26,1003.19
v2,6,3,1734.35,986.4
v2,7,3,1794.23,970.12
v2,8,3,1849.45,955.21
v2,6,4,1704.13,1068.36
v2,7,4,1764.14,1050.16
v2,8,4,1819.83,1033.09
v3,6,1,1833.5,6.26
v3,7,1,1917.71,13.37
v3,0,2,1272.21,71.72
v3,1,2,1373.47,74.88
v3,2,2,1472.57,78.5
v3,3,2,1569.18,83.27
v3,4,2,1662.76,88.45
v3,5,2,1752.93,93.82
v3,6,2,1840.18,100.0
v3,0,3,1274.75,172.67
v3,1,3,1376.62,175.4
v3,2,3,1476.28,178.45
v3,3,3,1573.34,182.21
v3,4,3,1667.41,186.27
v3,5,3,1758.01,190.72
v3,6,3,1845.77,195.66
v3,0,4,1276.76,276.05
v3,1,4,1379.16,278.18
v3,2,4,1479.65,280.47
v3,3,4,1576.77,282.68
v3,4,4,1671.35,285.75
v3,5,4,1762.29,289.09
v3,6,4,1850.06,292.93
v3,0,5,1277.86,381.14
v3,1,5,1380.88,382.13
v3,2,5,1481.72,383.61
v3,3,5,1579.44,385.39
v3,4,5,1673.72,386.78
v3,5,5,1765.26,388.99
v3,6,5,1852.82,391.16
v4,1,0,62.52,765.81
v4,2,0,149.33,763.29
v4,3,0,235.8,760.94
v4,4,0,320.83,758.29
v4,5,0,404.46,754.97
v4,6,0,486.32,752.09
v4,7,0,566.39,748.81
v4,8,0,644.59,745.34
v4,1,1,69.58,841.45
v4,2,1,154.98,838.19
v4,3,1,239.49,834.9
v4,4,1,322.71,831.46
v4,5,1,404.98,827.51
v4,6,1,485.5,823.6
v4,7,1,564.03,819.06
v4,8,1,640.21,814.77
v4,1,2,77.34,914.22
v4,2,2,161.01,910.31
v4,3,2,243.7,905.75
v4,4,2,325.43,901.91
v4,5,2,405.58,897.14
v4,6,2,484.53,891.95
v4,7,2,561.69,886.83
v4,8,2,636.69,881.41
v4,0,3,2.33,987.69
v4,1,3,85.24,983.53
v4,2,3,167.72,979.16
v4,3,3,248.31,974.03
v4,4,3,328.2,968.93
v4,5,3,407.24,963.24
v4,6,3,484.12,957.69
v4,7,3,559.99,951.51
v4,8,3,633.57,944.99
v4,0,4,12.13,1054.34
v4,1,4,93.73,1049.64
v4,2,4,173.95,1043.93
v4,3,4,253.58,1038.73
v4,4,4,331.84,1033.14
v4,5,4,408.91,1027.11
v4,6,4,484.64,1020.19
v4,7,4,558.45,1013.98
v4,8,4,630.68,1006.81
v4,7,5,557.47,1072.97
v4,8,5,628.11,1065.31
v5,0,0,560.8,207.58
v5,1,0,692.01,204.92
v5,2,0,825.3,203.07
v5,3,0,960.14,202.51
v5,4,0,1094.79,202.85
v5,5,0,1228.16,204.94
v5,6,0,1359.01,207.14
v5,7,0,1486.48,211.19
v5,8,0,1609.55,215.28
v5,0,1,558.23,339.14
v5,1,1,689.91,337.54
v5,2,1,824.32,336.32
v5,3,1,959.91,336.17
v5,4,1,1095.51,336.38
v5,5,1,1230.09,337.82
v5,6,1,1361.65,339.09
v5,7,1,1489.82,341.31
v5,8,1,1613.07,344.25
v5,0,2,556.86,472.73
v5,1,2,689.07,472.16
v5,2,2,823.88,472.04
v5,3,2,960.22,471.95
v5,4,2,1096.09,471.77
v5,5,2,1230.82,472.15
v5,6,2,1362.96,472.98
v5,7,2,1491.42,473.54
v5,8,2,1615.03,474.48
v5,0,3,557.04,607.02
v5,1,3,689.09,607.84
v5,2,3,823.67,607.97
v5,3,3,959.82,608.39
v5,4,3,1096.17,608.12
v5,5,3,1230.89,607.75
v5,6,3,1363.02,606.93
v5,7,3,1491.43,606.51
v5,8,3,1614.93,605.64
v5,0,4,558.4,740.62
v5,1,4,689.98,742.42
v5,2,4,824.28,743.51
v5,3,4,959.81,743.76
v5,4,4,1095.67,743.56
v5,5,4,1229.96,742.43
v5,6,4,1361.8,740.55
v5,7,4,1489.89,738.61
v5,8,4,1613.0,735.89
v5,0,5,560.56,872.33
v5,1,5,691.73,875.16
v5,2,5,825.35,876.76
v5,3,5,959.81,877.3
v5,4,5,1095.02,876.9
v5,5,5,1228.13,875.13
v5,6,5,1359.0,872.62
v5,7,5,1486.57,869.24
v5,8,5,1609.5,864.71
v6,0,0,454.52,182.83
v6,1,0,596.54,192.53
v6,2,0,732.44,202.99
v6,3,0,860.38,213.58
v6,4,0,980.45,224.75
v6,5,0,1092.22,235.7
v6,6,0,1195.81,246.34
v6,7,0,1292.24,257.24
v6,8,0,1381.27,267.12
v6,0,1,449.13,327.11
v6,1,1,590.7,332.94
v6,2,1,725.27,339.05
v6,3,1,852.75,345.23
v6,4,1,972.21,351.91
v6,5,1,1083.61,358.34
v6,6,1,1187.24,364.94
v6,7,1,1283.29,371.21
v6,8,1,1372.06,377.37
v6,0,2,445.28,469.66
v6,1,2,585.28,471.82
v6,2,2,719.02,473.88
v6,3,2,845.39,475.65
v6,4,2,964.13,478.21
v6,5,2,1074.76,479.9
v6,6,2,1177.71,482.26
v6,7,2,1273.33,484.11
v6,8,2,1361.98,486.16
v6,0,3,443.56,609.11
v6,1,3,581.72,607.39
v6,2,3,713.78,605.51
v6,3,3,838.56,603.45
v6,4,3,956.12,601.36
v6,5,3,1065.94,599.44
v6,6,3,1168.16,597.26
v6,7,3,1262.96,595.31
v6,8,3,1351.11,593.28
v6,0,4,443.38,744.16
v6,1,4,579.83,738.86
v6,2,4,709.33,733.25
v6,3,4,832.32,727.36
v6,4,4,948.21,721.31
v6,5,4,1056.92,715.48
v6,6,4,1158.15,709.43
v6,7,4,1252.42,703.59
v6,8,4,1339.94,698.07
v6,0,5,445.02,873.58
v6,1,5,578.35,864.87
v6,2,5,705.68,856.18
v6,3,5,826.55,846.47
v6,4,5,940.83,837.35
v6,5,5,1048.01,827.84
v6,6,5,1148.07,818.42
v6,7,5,1241.54,809.17
v6,8,5,1328.16,799.98
