view,column,row,x,y
v1,0,0,77.5,58.74
v1,1,0,148.06,57.04
v1,2,0,219.38,55.61
v1,3,0,291.55,54.55
v1,4,0,364.51,53.92
v1,5,0,438.16,53.77
v1,6,0,512.36,54.1
v1,7,0,586.95,54.94
v1,8,0,661.76,56.28
v1,0,1,76.3,132.79
v1,1,1,146.58,131.2
v1,2,1,217.72,129.9
v1,3,1,289.76,128.95
v1,4,1,362.62,128.4
v1,5,1,436.19,128.27
v1,6,1,510.32,128.59
v1,7,1,584.85,129.36
v1,8,1,659.58,130.56
v1,0,2,75.76,206.92
v1,1,2,145.79,205.51
v1,2,2,216.74,204.37
v1,3,2,288.61,203.55
v1,4,2,361.34,203.09
v1,5,2,434.78,203.01
v1,6,2,508.79,203.31
v1,7,2,583.19,203.99
v1,8,2,657.79,205.06
v1,0,3,75.94,281.04
v1,1,3,145.71,279.83
v1,2,3,216.44,278.87
v1,3,3,288.13,278.2
v1,4,3,360.67,277.83
v1,5,3,433.94,277.78
v1,6,3,507.77,278.06
v1,7,3,581.98,278.67
v1,8,3,656.39,279.6
v1,0,4,76.85,354.99
v1,1,4,146.35,354.01
v1,2,4,216.85,353.24
v1,3,4,288.3,352.71
v1,4,4,360.62,352.44
v1,5,4,433.65,352.43
v1,6,4,507.24,352.69
v1,7,4,581.21,353.21
v1,8,4,655.37,353.99
v1,0,5,78.5,428.65
v1,1,5,147.72,427.89
v1,2,5,217.94,427.32
v1,3,5,289.12,426.94
v1,4,5,361.16,426.75
v1,5,5,433.9,426.77
v1,6,5,507.2,427.0
v1,7,5,580.87,427.43
v1,8,5,654.73,428.06
v2,0,0,1288.07,740.52
v2,1,0,1357.73,736.6
v2,2,0,1424.85,732.81
v2,3,0,1489.48,729.16
v2,4,0,1551.66,725.66
v2,5,0,1611.45,722.32
v2,6,0,1668.95,719.14
v2,7,0,1724.25,716.12
v2,8,0,1777.46,713.27
v2,0,1,1281.3,814.48
v2,1,1,1350.27,809.37
v2,2,1,1416.79,804.39
v2,3,1,1480.89,799.55
v2,4,1,1542.62,794.87
v2,5,1,1602.03,790.36
v2,6,1,1659.21,786.01
v2,7,1,1714.24,781.85
v2,8,1,1767.24,777.88
v2,0,2,1274.62,886.44
v2,1,2,1342.87,880.25
v2,2,2,1408.75,874.17
v2,3,2,1472.29,868.24
v2,4,2,1533.54,862.46
v2,5,2,1592.55,856.85
v2,6,2,1649.38,851.43
v2,7,2,1704.14,846.2
v2,8,2,1756.91,841.18
v2,0,3,1268.03,956.36
v2,1,3,1335.54,949.17
v2,2,3,1400.76,942.09
v2,3,3,1463.72,935.15
v2,4,3,1524.47,928.36
v2,5,3,1583.04,921.75
v2,6,3,1639.52,915.33
v2,7,3,1693.98,909.12
v2,8,3,1746.52,903.13
v2,0,4,1261.57,1024.18
v2,1,4,1328.3,1016.09
v2,2,4,1392.84,1008.1
v2,3,4,1455.21,1000.24
v2,4,4,1515.43,992.54
v2,5,4,1573.56,985.01
v2,6,4,1629.66,977.68
v2,7,4,1683.81,970.56
v2,8,4,1736.1,963.69
v2,2,5,1385.03,1072.18
v2,3,5,1446.78,1063.5
v2,4,5,1506.46,1054.96
v2,5,5,1564.13,1046.61
v2,6,5,1619.84,1038.45
v2,7,5,1673.67,1030.51
v2,8,5,1725.71,1022.83
v3,5,0,1621.0,10.13
v3,6,0,1686.48,21.19
v3,7,0,1749.17,32.13
v3,8,0,1809.29,42.86
v3,0,1,1244.47,43.98
v3,1,1,1325.77,53.01
v3,2,1,1403.79,62.26
v3,3,1,1478.53,71.67
v3,4,1,1550.06,81.16
v3,5,1,1618.47,90.68
v3,6,1,1683.9,100.18
v3,7,1,1746.5,109.58
v3,8,1,1806.46,118.85
v3,0,2,1241.49,133.58
v3,1,2,1322.81,140.91
v3,2,2,1400.83,148.45
v3,3,2,1475.57,156.14
v3,4,2,1547.08,163.94
v3,5,2,1615.46,171.78
v3,6,2,1680.84,179.63
v3,7,2,1743.35,187.43
v3,8,2,1803.19,195.15
v3,0,3,1238.33,223.68
v3,1,3,1319.57,229.27
v3,2,3,1397.51,235.07
v3,3,3,1472.19,241.01
v3,4,3,1543.64,247.07
v3,5,3,1611.96,253.19
v3,6,3,1677.26,259.35
v3,7,3,1739.69,265.51
v3,8,3,1799.42,271.63
v3,0,4,1234.99,313.92
v3,1,4,1316.06,317.77
v3,2,4,1393.86,321.8
v3,3,4,1468.4,325.98
v3,4,4,1539.74,330.29
v3,5,4,1607.96,334.68
v3,6,4,1673.17,339.13
v3,7,4,1735.5,343.62
v3,8,4,1795.13,348.12
v3,0,5,1231.49,403.95
v3,1,5,1312.3,406.05
v3,2,5,1389.88,408.34
v3,3,5,1464.23,410.77
v3,4,5,1535.41,413.33
v3,5,5,1603.49,415.99
v3,6,5,1668.57,418.74
v3,7,5,1730.8,421.56
v3,8,5,1790.31,424.43
v4,0,0,112.73,708.26
v4,1,0,175.23,708.31
v4,2,0,238.49,708.38
v4,3,0,302.47,708.46
v4,4,0,367.09,708.55
v4,5,0,432.26,708.65
v4,6,0,497.86,708.76
v4,7,0,563.79,708.86
v4,8,0,629.91,708.97
v4,0,1,119.1,770.92
v4,1,1,181.05,771.09
v4,2,1,243.73,771.26
v4,3,1,307.09,771.42
v4,4,1,371.07,771.56
v4,5,1,435.58,771.67
v4,6,1,500.5,771.74
v4,7,1,565.74,771.79
v4,8,1,631.17,771.8
v4,0,2,125.82,832.3
v4,1,2,187.21,832.58
v4,2,2,249.29,832.84
v4,3,2,312.03,833.06
v4,4,2,375.36,833.23
v4,5,2,439.19,833.34
v4,6,2,503.42,833.39
v4,7,2,567.95,833.37
v4,8,2,632.67,833.29
v4,0,3,132.85,892.37
v4,1,3,193.69,892.73
v4,2,3,255.17,893.06
v4,3,3,317.26,893.34
v4,4,3,379.92,893.53
v4,5,3,443.07,893.64
v4,6,3,506.59,893.66
v4,7,3,570.41,893.58
v4,8,3,634.41,893.41
v4,0,4,140.15,951.11
v4,1,4,200.43,951.54
v4,2,4,261.3,951.92
v4,3,4,322.76,952.23
v4,4,4,384.74,952.44
v4,5,4,447.19,952.54
v4,6,4,510.0,952.53
v4,7,4,573.09,952.39
v4,8,4,636.35,952.14
v4,0,5,147.68,1008.53
v4,1,5,207.4,1008.99
v4,2,5,267.67,1009.41
v4,3,5,328.48,1009.73
v4,4,5,389.79,1009.95
v4,5,5,451.53,1010.03
v4,6,5,513.62,1009.99
v4,7,5,575.97,1009.79
v4,8,5,638.49,1009.46
v5,0,0,623.01,324.32
v5,1,0,710.62,325.43
v5,2,0,797.31,326.9
v5,3,0,882.79,328.7
v5,4,0,966.83,330.83
v5,5,0,1049.22,333.24
v5,6,0,1129.77,335.93
v5,7,0,1208.35,338.85
v5,8,0,1284.83,341.99
v5,0,1,622.37,411.81
v5,1,1,709.4,412.27
v5,2,1,795.52,413.01
v5,3,1,880.45,414.0
v5,4,1,963.95,415.23
v5,5,1,1045.84,416.68
v5,6,1,1125.92,418.34
v5,7,1,1204.06,420.2
v5,8,1,1280.13,422.23
v5,0,2,622.29,498.3
v5,1,2,708.64,498.13
v5,2,2,794.09,498.14
v5,3,2,878.37,498.33
v5,4,2,961.27,498.69
v5,5,2,1042.57,499.21
v5,6,2,1122.11,499.88
v5,7,2,1199.74,500.7
v5,8,2,1275.36,501.65
v5,0,3,622.73,583.52
v5,1,3,708.31,582.74
v5,2,3,793.01,582.05
v5,3,3,876.58,581.47
v5,4,3,958.78,580.99
v5,5,3,1039.43,580.61
v5,6,3,1118.36,580.33
v5,7,3,1195.43,580.14
v5,8,3,1270.52,580.06
v5,0,4,623.66,667.23
v5,1,4,708.4,665.87
v5,2,4,792.27,664.52
v5,3,4,875.05,663.2
v5,4,4,956.49,661.92
v5,5,4,1036.43,660.67
v5,6,4,1114.68,659.48
v5,7,4,1191.12,658.34
v5,8,4,1265.64,657.26
v5,0,5,625.07,749.25
v5,1,5,708.89,747.33
v5,2,5,791.87,745.35
v5,3,5,873.78,743.33
v5,4,5,954.41,741.29
v5,5,5,1033.56,739.23
v5,6,5,1111.09,737.17
v5,7,5,1186.86,735.13
v5,8,5,1260.75,733.1
