view,column,row,x,y
v1,2,1,59.75,44.64
v1,3,1,149.93,45.25
v1,4,1,240.07,45.07
v1,5,1,329.97,44.92
v1,6,1,420.15,44.99
v1,7,1,510.37,44.64
v1,8,1,600.18,45.09
v1,2,2,59.84,135.03
v1,3,2,149.8,134.85
v1,4,2,239.95,134.98
v1,5,2,330.17,134.89
v1,6,2,419.9,135.07
v1,7,2,509.95,135.26
v1,8,2,599.59,135.21
v1,2,3,60.38,224.91
v1,3,3,149.66,224.83
v1,4,3,240.06,225.07
v1,5,3,330.3,225.01
v1,6,3,420.04,224.87
v1,7,3,510.0,224.85
v1,8,3,600.07,224.9
v1,2,4,59.63,314.99
v1,3,4,150.26,315.12
v1,4,4,240.07,315.03
v1,5,4,329.65,315.2
v1,6,4,419.86,314.72
v1,7,4,510.2,315.42
v1,8,4,600.22,314.85
v1,2,5,59.86,404.93
v1,3,5,149.87,404.79
v1,4,5,240.09,404.5
v1,5,5,330.22,404.81
v1,6,5,419.97,404.9
v1,7,5,510.12,405.01
v1,8,5,599.84,404.92
v2,0,0,1511.85,801.16
v2,1,0,1553.7,769.55
v2,2,0,1586.68,744.99
v2,3,0,1613.3,724.99
v2,4,0,1635.01,708.61
v2,5,0,1653.1,694.85
v2,6,0,1668.65,683.61
v2,7,0,1682.02,673.31
v2,8,0,1693.67,664.69
v2,0,1,1512.04,975.03
v2,1,1,1554.07,922.8
v2,2,1,1586.54,881.67
v2,3,1,1613.38,848.85
v2,4,1,1634.76,821.24
v2,5,1,1652.85,798.62
v2,6,1,1668.96,779.1
v2,7,1,1682.06,762.47
v2,8,1,1693.67,747.38
v2,1,2,1553.94,1076.05
v2,2,2,1586.56,1018.08
v2,3,2,1612.93,972.06
v2,4,2,1634.87,933.78
v2,5,2,1653.32,901.95
v2,6,2,1668.75,874.74
v2,7,2,1682.22,851.12
v2,8,2,1694.04,830.91
v2,4,3,1634.87,1046.14
v2,5,3,1653.35,1005.07
v2,6,3,1668.91,970.31
v2,7,3,1681.9,940.17
v2,8,3,1693.68,914.09
v2,6,4,1668.73,1065.69
v2,7,4,1681.98,1028.95
v2,8,4,1693.78,996.98
v3,0,1,1259.87,90.04
v3,1,1,1359.81,89.79
v3,2,1,1459.93,89.97
v3,3,1,1559.98,90.3
v3,4,1,1660.23,90.06
v3,5,1,1759.85,90.03
v3,6,1,1860.0,89.78
v3,0,2,1259.57,190.13
v3,1,2,1360.19,190.17
v3,2,2,1459.84,189.87
v3,3,2,1559.89,190.08
v3,4,2,1660.13,190.27
v3,5,2,1760.25,190.19
v3,6,2,1859.94,189.92
v3,0,3,1260.21,290.08
v3,1,3,1360.11,289.97
v3,2,3,1460.0,289.93
v3,3,3,1559.98,290.05
v3,4,3,1660.11,290.16
v3,5,3,1759.95,289.97
v3,6,3,1860.0,290.14
v3,0,4,1260.37,389.69
v3,1,4,1360.18,389.8
v3,2,4,1460.34,390.12
v3,3,4,1559.95,390.01
v3,4,4,1659.93,390.25
v3,5,4,1759.67,390.12
v3,6,4,1859.88,389.73
v3,0,5,1260.56,490.14
v3,1,5,1360.34,489.84
v3,2,5,1459.9,490.01
v3,3,5,1559.77,490.03
v3,4,5,1660.33,490.04
v3,5,5,1760.05,490.3
v3,6,5,1860.09,489.88
v4,2,0,80.59,717.93
v4,3,0,232.4,702.88
v4,4,0,359.64,689.88
v4,5,0,469.32,678.87
v4,6,0,563.75,669.43
v4,7,0,646.05,661.34
v4,8,0,718.94,653.98
v4,2,1,80.13,836.47
v4,3,1,231.81,811.23
v4,4,1,360.41,790.02
v4,5,1,469.51,771.88
v4,6,1,563.51,756.05
v4,7,1,646.12,742.45
v4,8,1,718.79,730.6
v4,2,2,79.99,954.95
v4,3,2,231.8,920.0
v4,4,2,360.02,889.92
v4,5,2,469.33,864.47
v4,6,2,563.65,842.51
v4,7,2,646.17,823.24
v4,8,2,718.63,806.3
v4,2,3,80.3,1074.05
v4,3,3,232.32,1028.64
v4,4,3,360.03,989.77
v4,5,3,469.31,957.18
v4,6,3,563.86,929.08
v4,7,3,646.1,904.58
v4,8,3,718.88,882.52
v4,5,4,469.1,1049.93
v4,6,4,563.64,1015.47
v4,7,4,646.06,985.03
v4,8,4,718.55,958.42
v4,7,5,645.81,1066.34
v4,8,5,718.67,1035.06
v5,0,0,585.27,277.4
v5,1,0,659.78,277.57
v5,2,0,735.01,277.7
v5,3,0,810.12,277.8
v5,4,0,884.94,277.4
v5,5,0,959.85,277.81
v5,6,0,1035.28,277.51
v5,7,0,1109.98,277.76
v5,8,0,1185.33,277.28
v5,0,1,584.93,352.8
v5,1,1,660.45,352.59
v5,2,1,734.97,352.38
v5,3,1,810.34,352.6
v5,4,1,884.87,352.56
v5,5,1,960.32,352.55
v5,6,1,1035.26,352.51
v5,7,1,1109.88,352.5
v5,8,1,1185.52,352.72
v5,0,2,584.99,427.84
v5,1,2,659.77,427.3
v5,2,2,735.01,427.51
v5,3,2,810.02,427.17
v5,4,2,885.2,427.64
v5,5,2,959.74,427.63
v5,6,2,1034.97,427.15
v5,7,2,1110.23,427.65
v5,8,2,1184.99,427.61
v5,0,3,584.75,502.65
v5,1,3,660.06,502.78
v5,2,3,735.04,502.42
v5,3,3,809.79,502.4
v5,4,3,885.35,502.08
v5,5,3,959.64,502.3
v5,6,3,1035.32,502.53
v5,7,3,1109.84,502.47
v5,8,3,1185.3,502.36
v5,0,4,584.78,577.54
v5,1,4,659.9,577.48
v5,2,4,735.03,577.8
v5,3,4,809.82,577.4
v5,4,4,885.18,577.65
v5,5,4,959.85,577.57
v5,6,4,1034.96,577.47
v5,7,4,1109.87,577.45
v5,8,4,1184.65,577.43
v5,0,5,584.91,652.61
v5,1,5,659.63,652.71
v5,2,5,734.96,652.38
v5,3,5,809.67,652.6
v5,4,5,885.13,652.39
v5,5,5,960.15,652.62
v5,6,5,1034.6,652.67
v5,7,5,1110.2,652.53
v5,8,5,1185.13,652.45
v6,0,0,479.87,226.4
v6,1,0,603.71,254.5
v6,2,0,706.93,278.38
v6,3,0,794.49,297.57
v6,4,0,869.8,315.11
v6,5,0,935.49,329.52
v6,6,0,992.91,342.99
v6,7,0,1043.08,354.8
v6,8,0,1088.24,364.6
v6,0,1,479.6,351.58
v6,1,1,603.27,368.4
v6,2,1,706.94,382.67
v6,3,1,794.54,394.83
v6,4,1,870.03,404.97
v6,5,1,935.41,414.35
v6,6,1,992.82,421.81
v6,7,1,1043.32,428.59
v6,8,1,1088.28,435.0
v6,0,2,479.49,477.39
v6,1,2,603.49,482.75
v6,2,2,707.05,487.47
v6,3,2,794.84,491.5
v6,4,2,870.01,494.68
v6,5,2,935.66,497.87
v6,6,2,992.73,500.6
v6,7,2,1043.21,502.97
v6,8,2,1088.24,504.65
v6,0,3,479.92,602.77
v6,1,3,603.36,597.35
v6,2,3,706.91,592.32
v6,3,3,794.64,588.1
v6,4,3,870.17,585.24
v6,5,3,935.57,581.99
v6,6,3,992.62,579.51
v6,7,3,1043.57,577.33
v6,8,3,1088.07,575.07
v6,0,4,479.02,728.13
v6,1,4,603.55,711.21
v6,2,4,706.95,697.12
v6,3,4,794.76,685.23
v6,4,4,869.96,675.13
v6,5,4,935.64,666.17
v6,6,4,992.8,658.3
v6,7,4,1043.33,651.32
v6,8,4,1087.99,645.09
v6,0,5,479.55,854.06
v6,1,5,603.63,825.38
v6,2,5,707.0,801.79
v6,3,5,794.74,782.17
v6,4,5,869.76,765.17
v6,5,5,935.44,750.31
v6,6,5,992.44,736.95
v6,7,5,1042.99,725.68
v6,8,5,1088.7,715.48
