view,column,row,x,y
v1,0,0,108.19,44.57
v1,1,0,155.37,30.14
v1,2,0,205.12,15.29
v1,0,1,98.13,120.29
v1,1,1,145.19,108.21
v1,2,1,195.53,95.32
v1,3,1,248.29,81.2
v1,4,1,304.43,66.26
v1,5,1,364.02,50.75
v1,6,1,427.87,33.72
v1,7,1,495.67,15.41
v1,0,2,87.94,197.11
v1,1,2,134.96,186.85
v1,2,2,185.16,176.27
v1,3,2,238.33,164.68
v1,4,2,294.28,152.35
v1,5,2,353.94,139.53
v1,6,2,417.78,125.3
v1,7,2,486.5,110.33
v1,8,2,559.55,94.09
v1,0,3,76.86,274.44
v1,1,3,124.34,266.7
v1,2,3,174.65,258.49
v1,3,3,227.6,249.35
v1,4,3,283.84,239.36
v1,5,3,343.71,229.39
v1,6,3,408.35,218.33
v1,7,3,476.2,206.37
v1,8,3,549.87,193.8
v1,0,4,66.13,352.82
v1,1,4,113.64,347.31
v1,2,4,163.74,341.1
v1,3,4,216.56,334.7
v1,4,4,273.29,328.09
v1,5,4,332.99,320.49
v1,6,4,397.56,312.66
v1,7,4,466.12,304.07
v1,8,4,539.79,294.82
v1,0,5,54.64,432.59
v1,1,5,102.23,429.03
v1,2,5,152.42,425.19
v1,3,5,205.87,421.51
v1,4,5,262.14,417.12
v1,5,5,322.47,412.8
v1,6,5,386.83,408.02
v1,7,5,456.0,402.6
v1,8,5,529.51,397.42
v2,0,0,1161.65,638.36
v2,1,0,1260.62,641.58
v2,2,0,1366.6,644.99
v2,3,0,1480.92,648.34
v2,4,0,1604.08,652.04
v2,5,0,1737.43,656.45
v2,6,0,1882.93,660.94
v2,0,2,1169.25,728.92
v2,1,2,1266.64,734.84
v2,2,2,1371.02,741.18
v2,3,2,1482.5,748.02
v2,4,2,1603.53,755.77
v2,5,2,1733.82,763.93
v2,6,2,1876.26,772.96
v2,0,4,1176.72,816.11
v2,1,4,1272.51,824.62
v2,2,4,1374.66,833.89
v2,3,4,1484.61,844.15
v2,4,4,1602.85,855.08
v2,5,4,1730.9,867.14
v2,6,4,1869.81,879.87
v2,0,6,1183.98,899.81
v2,1,6,1278.41,911.16
v2,2,6,1378.94,923.07
v2,3,6,1486.93,936.49
v2,4,6,1602.8,950.37
v2,5,6,1728.08,965.61
v2,6,6,1863.84,982.8
v2,0,8,1191.06,981.24
v2,1,8,1283.83,994.92
v2,2,8,1382.98,1010.06
v2,3,8,1488.94,1024.97
v2,4,8,1602.77,1042.25
v2,5,8,1725.74,1061.4
v2,0,10,1198.05,1060.46
v2,1,10,1289.46,1075.78
v3,0,0,1203.56,12.47
v3,0,1,1208.58,105.7
v3,1,1,1297.56,91.19
v3,2,1,1392.45,75.65
v3,3,1,1494.32,59.03
v3,4,1,1604.07,40.36
v3,5,1,1722.63,20.77
v3,0,2,1213.56,195.97
v3,1,2,1301.51,184.73
v3,2,2,1394.95,172.34
v3,3,2,1495.5,159.39
v3,4,2,1602.94,144.96
v3,5,2,1719.63,129.37
v3,6,2,1845.91,112.36
v3,0,3,1218.3,283.55
v3,1,3,1305.23,274.96
v3,2,3,1397.72,266.13
v3,3,3,1496.43,256.76
v3,4,3,1602.46,245.88
v3,5,3,1717.29,234.43
v3,6,3,1840.9,221.76
v3,0,4,1223.3,368.66
v3,1,4,1309.21,363.29
v3,2,4,1400.19,357.2
v3,3,4,1497.78,350.54
v3,4,4,1602.02,343.66
v3,5,4,1714.71,335.93
v3,6,4,1836.47,327.7
v3,0,5,1228.33,451.33
v3,1,5,1312.7,448.74
v3,2,5,1402.74,445.45
v3,3,5,1498.96,442.07
v3,4,5,1602.03,438.09
v3,5,5,1712.87,434.33
v3,6,5,1832.46,429.78
v4,0,0,85.67,648.08
v4,1,0,151.23,650.54
v4,2,0,219.24,652.53
v4,3,0,290.27,654.76
v4,4,0,364.8,657.64
v4,5,0,442.41,660.35
v4,6,0,523.97,663.14
v4,7,0,609.71,665.66
v4,8,0,700.04,669.1
v4,0,1,52.28,734.13
v4,1,1,118.73,738.04
v4,2,1,187.93,742.5
v4,3,1,260.24,746.72
v4,4,1,335.82,751.57
v4,5,1,415.18,756.44
v4,6,1,498.38,762.1
v4,7,1,586.05,767.73
v4,8,1,678.18,773.8
v4,0,2,16.89,824.38
v4,1,2,84.42,830.35
v4,2,2,154.68,837.04
v4,3,2,228.12,843.85
v4,4,2,305.29,851.02
v4,5,2,386.05,858.89
v4,6,2,471.13,867.47
v4,7,2,560.75,875.99
v4,8,2,654.92,885.44
v4,1,3,47.62,928.21
v4,2,3,119.05,937.28
v4,3,3,194.24,946.69
v4,4,3,272.54,956.88
v4,5,3,355.09,967.41
v4,6,3,441.8,979.06
v4,7,3,533.83,991.27
v4,8,3,630.09,1004.31
v4,1,4,8.5,1031.79
v4,2,4,81.18,1043.42
v4,3,4,157.12,1056.08
v4,4,4,237.48,1069.32
v5,0,0,483.97,304.56
v5,1,0,603.73,314.98
v5,2,0,713.41,324.8
v5,3,0,813.97,333.69
v5,4,0,907.37,341.73
v5,5,0,993.41,349.53
v5,6,0,1073.91,356.2
v5,7,0,1148.97,362.8
v5,8,0,1219.43,368.57
v5,0,1,481.59,423.97
v5,1,1,599.95,429.13
v5,2,1,708.75,434.18
v5,3,1,808.66,438.63
v5,4,1,901.04,442.84
v5,5,1,986.75,446.79
v5,6,1,1066.81,450.07
v5,7,1,1141.42,453.57
v5,8,1,1211.71,456.51
v5,0,2,478.73,540.43
v5,1,2,595.99,541.06
v5,2,2,704.13,541.06
v5,3,2,803.28,541.68
v5,4,2,894.84,541.82
v5,5,2,980.08,542.12
v5,6,2,1059.88,542.37
v5,7,2,1134.3,542.56
v5,8,2,1203.62,542.75
v5,0,3,475.88,654.69
v5,1,3,592.25,650.35
v5,2,3,699.33,646.43
v5,3,3,798.29,642.71
v5,4,3,888.95,639.06
v5,5,3,973.86,635.81
v5,6,3,1053.11,633.44
v5,7,3,1126.94,630.72
v5,8,3,1196.47,627.57
v5,0,4,473.2,767.02
v5,1,4,588.7,757.82
v5,2,4,694.52,749.42
v5,3,4,792.55,741.93
v5,4,4,883.26,734.74
v5,5,4,967.72,728.54
v5,6,4,1046.14,722.76
v5,7,4,1119.98,716.98
v5,8,4,1189.02,711.57
v5,0,5,469.98,877.56
v5,1,5,584.57,863.34
v5,2,5,690.21,851.2
v5,3,5,787.57,839.78
v5,4,5,877.59,829.34
v5,5,5,961.53,819.52
v5,6,5,1039.86,810.85
v5,7,5,1113.09,802.23
v5,8,5,1181.81,794.39
