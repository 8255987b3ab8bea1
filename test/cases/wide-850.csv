view,column,row,x,y
v1,0,0,111.23,208.5
v1,1,0,173.4,215.88
v1,2,0,220.96,217.75
v1,3,0,259.07,215.49
v1,4,0,291.74,210.23
v1,5,0,321.95,202.94
v1,6,0,351.9,194.39
v1,7,0,383.13,185.23
v1,8,0,416.66,175.96
v1,0,1,96.16,246.4
v1,1,1,159.99,253.12
v1,2,1,208.07,254.64
v1,3,1,246.05,252.28
v1,4,1,278.26,247.13
v1,5,1,307.96,240.1
v1,6,1,337.51,231.92
v1,7,1,368.55,223.2
v1,8,1,402.16,214.42
v1,0,2,79.73,285.56
v1,1,2,145.96,291.73
v1,2,2,195.05,293.08
v1,3,2,233.19,290.84
v1,4,2,265.12,286.04
v1,5,2,294.38,279.51
v1,6,2,323.54,271.95
v1,7,2,354.38,263.9
v1,8,2,388.05,255.81
v1,0,3,61.63,326.13
v1,1,3,131.22,331.8
v1,2,3,181.95,333.11
v1,3,3,220.64,331.19
v1,4,3,252.51,326.95
v1,5,3,281.44,321.17
v1,6,3,310.25,314.47
v1,7,3,340.86,307.33
v1,8,3,374.55,300.17
v1,0,4,41.41,368.29
v1,1,4,115.58,373.42
v1,2,4,168.75,374.76
v1,3,4,208.5,373.3
v1,4,4,240.62,369.83
v1,5,4,269.38,365.03
v1,6,4,297.88,359.42
v1,7,4,328.27,353.43
v1,8,4,361.93,347.42
v1,0,5,18.41,412.27
v1,1,5,98.7,416.69
v1,2,5,155.35,418.04
v1,3,5,196.84,417.12
v1,4,5,229.61,414.57
v1,5,5,258.42,410.94
v1,6,5,286.72,406.65
v1,7,5,316.89,402.05
v1,8,5,350.46,397.42
v2,0,0,1573.86,592.07
v2,1,0,1613.23,587.87
v2,2,0,1645.02,584.18
v2,3,0,1672.36,581.03
v2,4,0,1698.11,578.4
v2,5,0,1724.75,576.28
v2,6,0,1754.42,574.63
v2,7,0,1788.91,573.43
v2,8,0,1829.66,572.63
v2,0,1,1558.5,687.41
v2,1,1,1599.29,675.92
v2,2,1,1632.37,665.75
v2,3,1,1660.67,656.97
v2,4,1,1686.83,649.57
v2,5,1,1713.21,643.51
v2,6,1,1741.88,638.72
v2,7,1,1774.56,635.12
v2,8,1,1812.69,632.62
v2,0,2,1538.09,776.68
v2,1,2,1580.51,759.14
v2,2,2,1615.34,743.49
v2,3,2,1645.23,729.84
v2,4,2,1672.62,718.22
v2,5,2,1699.71,708.6
v2,6,2,1728.44,700.88
v2,7,2,1760.47,694.97
v2,8,2,1797.19,690.72
v2,0,3,1513.99,858.1
v2,1,3,1558.07,836.03
v2,2,3,1594.88,816.15
v2,3,3,1626.76,798.65
v2,4,3,1655.93,783.62
v2,5,3,1684.4,771.04
v2,6,3,1713.99,760.84
v2,7,3,1746.26,752.91
v2,8,3,1782.56,747.1
v2,0,4,1487.59,930.79
v2,1,4,1533.25,905.76
v2,2,4,1572.09,883.0
v2,3,4,1606.16,862.8
v2,4,4,1637.44,845.29
v2,5,4,1667.75,830.51
v2,6,4,1698.77,818.42
v2,7,4,1731.95,808.91
v2,8,4,1768.55,801.85
v2,0,5,1460.26,994.71
v2,1,5,1507.32,968.22
v2,2,5,1548.12,943.91
v2,3,5,1584.42,922.14
v2,4,5,1617.97,903.13
v2,5,5,1650.4,886.95
v2,6,5,1683.22,873.61
v2,7,5,1717.77,863.03
v2,8,5,1755.23,855.1
v3,0,0,1587.36,170.19
v3,1,0,1609.64,173.83
v3,2,0,1633.47,176.33
v3,3,0,1660.04,177.2
v3,4,0,1690.95,175.85
v3,5,0,1728.21,171.55
v3,6,0,1774.44,163.41
v3,7,0,1832.91,150.38
v3,8,0,1907.76,131.15
v3,0,1,1595.02,195.07
v3,1,1,1616.81,198.88
v3,2,1,1639.96,201.69
v3,3,1,1665.66,203.06
v3,4,1,1695.49,202.43
v3,5,1,1731.48,199.12
v3,6,1,1776.24,192.31
v3,7,1,1833.07,181.02
v3,8,1,1906.14,164.03
v3,0,2,1602.59,220.79
v3,1,2,1623.94,224.66
v3,2,2,1646.48,227.67
v3,3,2,1671.4,229.39
v3,4,2,1700.27,229.32
v3,5,2,1735.13,226.84
v3,6,2,1778.6,221.19
v3,7,2,1834.01,211.44
v3,8,2,1905.57,196.47
v3,0,3,1609.95,247.37
v3,1,3,1630.92,251.21
v3,2,3,1652.93,254.29
v3,3,3,1677.16,256.24
v3,4,3,1705.19,256.6
v3,5,3,1739.07,254.79
v3,6,3,1781.43,250.12
v3,7,3,1835.64,241.74
v3,8,3,1905.98,228.61
v3,0,4,1617.04,274.82
v3,1,4,1637.67,278.53
v3,2,4,1659.22,281.59
v3,3,4,1682.85,283.65
v3,4,4,1710.16,284.31
v3,5,4,1743.2,283.04
v3,6,4,1784.64,279.2
v3,7,4,1837.9,272.02
v3,8,4,1907.31,260.56
v3,0,5,1623.77,303.13
v3,1,5,1644.12,306.63
v3,2,5,1665.26,309.57
v3,3,5,1688.39,311.64
v3,4,5,1715.09,312.48
v3,5,5,1747.45,311.62
v3,6,5,1788.17,308.48
v3,7,5,1840.71,302.37
v3,8,5,1909.49,292.44
v4,0,0,172.4,694.96
v4,1,0,196.55,698.9
v4,2,0,218.48,703.8
v4,3,0,239.05,709.66
v4,4,0,259.14,716.47
v4,5,0,279.65,724.19
v4,6,0,301.5,732.76
v4,7,0,325.61,742.14
v4,8,0,352.87,752.24
v4,0,1,184.84,735.1
v4,1,1,208.64,740.06
v4,2,1,230.57,746.16
v4,3,1,251.44,753.38
v4,4,1,272.06,761.69
v4,5,1,293.27,771.05
v4,6,1,315.92,781.4
v4,7,1,340.85,792.65
v4,8,1,368.89,804.7
v4,0,2,197.35,774.0
v4,1,2,221.11,779.86
v4,2,2,243.29,786.99
v4,3,2,264.65,795.36
v4,4,2,285.95,804.93
v4,5,2,307.97,815.65
v4,6,2,331.47,827.43
v4,7,2,357.25,840.18
v4,8,2,386.03,853.79
v4,0,3,209.94,811.64
v4,1,3,233.89,818.25
v4,2,3,256.52,826.22
v4,3,3,278.52,835.52
v4,4,3,300.6,846.08
v4,5,3,323.47,857.85
v4,6,3,347.85,870.73
v4,7,3,374.43,884.62
v4,8,3,403.9,899.36
v4,0,4,222.57,848.02
v4,1,4,246.89,855.22
v4,2,4,270.1,863.82
v4,3,4,292.83,873.8
v4,4,4,315.74,885.1
v4,5,4,339.49,897.62
v4,6,4,364.72,911.28
v4,7,4,392.08,925.94
v4,8,4,422.17,941.45
v4,0,5,235.16,883.17
v4,1,5,259.98,890.77
v4,2,5,283.85,899.81
v4,3,5,307.37,910.24
v4,4,5,331.14,922.01
v4,5,5,355.75,935.01
v4,6,5,381.81,949.13
v4,7,5,409.88,964.23
v4,8,5,440.52,980.15
v5,0,0,644.88,418.49
v5,1,0,712.5,413.0
v5,2,0,787.45,407.7
v5,3,0,869.46,402.75
v5,4,0,957.87,398.34
v5,5,0,1051.47,394.7
v5,6,0,1148.48,392.07
v5,7,0,1246.42,390.72
v5,8,0,1342.15,390.92
v5,0,1,644.64,499.41
v5,1,1,712.47,497.57
v5,2,1,787.67,495.79
v5,3,1,869.97,494.13
v5,4,1,958.71,492.64
v5,5,1,1052.72,491.41
v5,6,1,1150.21,490.51
v5,7,1,1248.72,490.04
v5,8,1,1345.1,490.08
v5,0,2,646.28,580.58
v5,1,2,714.01,582.4
v5,2,2,789.04,584.17
v5,3,2,871.12,585.82
v5,4,2,959.57,587.3
v5,5,2,1053.24,588.52
v5,6,2,1150.34,589.41
v5,7,2,1248.45,589.88
v5,8,2,1344.47,589.84
v5,0,3,649.72,660.58
v5,1,3,717.04,665.94
v5,2,3,791.52,671.1
v5,3,3,872.87,675.92
v5,4,3,960.42,680.21
v5,5,3,1053.02,683.75
v5,6,3,1148.91,686.31
v5,7,3,1245.7,687.63
v5,8,3,1340.36,687.46
v5,0,4,654.85,738.07
v5,1,4,721.47,746.68
v5,2,4,795.01,754.94
v5,3,4,875.16,762.62
v5,4,4,961.24,769.42
v5,5,4,1052.1,774.99
v5,6,4,1146.0,778.94
v5,7,4,1240.62,780.88
v5,8,4,1333.02,780.43
v5,0,5,661.53,811.84
v5,1,5,727.18,823.3
v5,2,5,799.42,834.24
v5,3,5,877.93,844.35
v5,4,5,962.02,853.21
v5,5,5,1050.52,860.38
v5,6,5,1141.75,865.34
v5,7,5,1233.44,867.57
v5,8,5,1322.83,866.62
v6,0,0,649.62,338.37
v6,1,0,728.65,338.87
v6,2,0,808.26,340.66
v6,3,0,886.89,343.55
v6,4,0,963.26,347.36
v6,5,0,1036.36,351.91
v6,6,0,1105.47,357.03
v6,7,0,1170.08,362.59
v6,8,0,1229.9,368.44
v6,0,1,646.55,418.36
v6,1,1,726.12,418.72
v6,2,1,806.21,419.85
v6,3,1,885.25,421.63
v6,4,1,961.96,423.95
v6,5,1,1035.37,426.72
v6,6,1,1104.75,429.82
v6,7,1,1169.61,433.18
v6,8,1,1229.66,436.71
v6,0,2,645.37,499.48
v6,1,2,724.96,499.61
v6,2,2,805.01,499.99
v6,3,2,884.0,500.59
v6,4,2,960.65,501.36
v6,5,2,1034.01,502.28
v6,6,2,1103.36,503.31
v6,7,2,1168.2,504.43
v6,8,2,1228.26,505.6
v6,0,3,646.06,580.26
v6,1,3,725.14,580.13
v6,2,3,804.67,579.75
v6,3,3,883.15,579.16
v6,4,3,959.35,578.4
v6,5,3,1032.31,577.5
v6,6,3,1101.32,576.48
v6,7,3,1165.9,575.38
v6,8,3,1225.76,574.23
v6,0,4,648.51,659.31
v6,1,4,726.59,658.95
v6,2,4,805.15,657.87
v6,3,4,882.71,656.16
v6,4,4,958.07,653.95
v6,5,4,1030.3,651.31
v6,6,4,1098.68,648.35
v6,7,4,1162.75,645.14
v6,8,4,1222.22,641.76
v6,0,5,652.62,735.39
v6,1,5,729.25,734.87
v6,2,5,806.41,733.19
v6,3,5,882.66,730.51
v6,4,5,956.84,726.98
v6,5,5,1028.02,722.77
v6,6,5,1095.51,718.02
v6,7,5,1158.84,712.86
v6,8,5,1217.71,707.42
