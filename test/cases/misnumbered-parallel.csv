view,column,row,x,y
v1,0,0,1007.87,341.81
v1,1,0,1004.29,381.15
v1,2,0,1000.40,423.88
v1,3,0,996.03,469.98
v1,4,0,991.81,520.42
v1,5,0,986.59,575.36
v1,6,0,980.96,635.62
v1,7,0,974.93,702.05
v1,0,1,957.75,326.84
v1,1,1,952.15,364.90
v1,2,1,946.12,406.19
v1,3,1,939.69,451.06
v1,4,1,932.76,499.76
v1,5,1,925.25,552.76
v1,6,1,916.76,610.97
v1,7,1,907.75,675.27
v1,0,2,908.56,311.89
v1,1,2,901.34,349.11
v1,2,2,893.61,388.93
v1,3,2,885.02,432.58
v1,4,2,875.94,479.62
v1,5,2,865.69,531.07
v1,6,2,854.86,586.95
v1,7,2,842.83,648.94
v1,8,2,829.44,716.97
v1,0,3,860.97,297.51
v1,1,3,851.94,333.70
v1,2,3,842.33,372.32
v1,3,3,831.95,414.57
v1,4,3,820.39,460.32
v1,5,3,808.45,509.95
v1,6,3,794.80,564.15
v1,7,3,780.15,623.68
v1,8,3,764.00,689.14
v1,0,4,814.78,283.54
v1,1,4,803.92,318.48
v1,2,4,792.65,356.38
v1,3,4,780.36,397.06
v1,4,4,767.03,441.39
v1,5,4,752.71,489.46
v1,6,4,736.86,541.79
v1,7,4,719.70,599.26
v1,8,4,700.38,662.38
v1,0,5,769.38,269.74
v1,1,5,757.18,303.86
v1,2,5,744.25,340.51
v1,3,5,730.16,380.33
v1,4,5,715.23,423.02
v1,5,5,698.76,469.60
v1,6,5,680.73,520.39
v1,7,5,661.32,575.66
v1,8,5,639.89,636.57
v2,0,0,885.14,154.89
v2,1,0,914.95,135.57
v2,2,0,945.35,116.16
v2,3,0,976.65,95.97
v2,4,0,1008.99,74.99
v2,5,0,1041.67,54.11
v2,6,0,1075.81,32.23
v2,7,0,1110.38,9.95
v2,0,1,902.70,180.65
v2,1,1,933.16,161.81
v2,2,1,964.33,142.03
v2,3,1,996.28,122.17
v2,4,1,1028.79,101.69
v2,5,1,1062.35,80.75
v2,6,1,1096.79,58.94
v2,7,1,1132.38,36.90
v2,8,1,1168.81,14.09
v2,0,2,921.03,207.01
v2,1,2,951.86,188.21
v2,2,2,983.44,168.90
v2,3,2,1016.07,149.06
v2,4,2,1049.32,128.70
v2,5,2,1083.61,107.81
v2,6,2,1118.34,86.25
v2,7,2,1154.63,64.10
v2,8,2,1191.45,41.67
v2,0,3,939.86,233.64
v2,1,3,970.94,215.20
v2,2,3,1003.13,195.91
v2,3,3,1036.18,176.46
v2,4,3,1070.08,156.09
v2,5,3,1104.94,135.42
v2,6,3,1140.47,114.17
v2,7,3,1177.12,92.23
v2,8,3,1214.93,69.85
v2,0,4,958.46,260.99
v2,1,4,990.52,242.56
v2,2,4,1023.02,223.81
v2,3,4,1056.62,204.09
v2,4,4,1091.12,184.15
v2,5,4,1126.40,163.59
v2,6,4,1162.96,142.39
v2,7,4,1200.28,120.97
v2,8,4,1238.92,98.40
v2,0,5,978.03,288.98
v2,1,5,1010.11,270.55
v2,2,5,1043.33,251.67
v2,3,5,1077.84,232.75
v2,4,5,1112.73,212.81
v2,5,5,1148.78,192.40
v2,6,5,1185.81,171.55
v2,7,5,1223.91,149.98
v2,8,5,1263.35,127.80
v3,4,0,595.78,29.78
v3,6,0,647.75,68.82
v3,8,0,700.15,108.42
v3,10,0,752.66,148.32
v3,12,0,805.86,188.62
v3,14,0,859.42,228.79
v3,16,0,913.24,269.60
v3,0,1,469.30,14.71
v3,2,1,517.51,51.71
v3,4,1,566.07,88.57
v3,6,1,615.07,126.03
v3,8,1,664.68,163.47
v3,10,1,714.48,201.58
v3,12,1,764.74,239.95
v3,14,1,815.35,278.41
v3,16,1,866.25,317.25
v3,0,2,447.42,70.94
v3,2,2,493.48,106.13
v3,4,2,539.15,141.61
v3,6,2,586.05,177.26
v3,8,2,632.97,213.23
v3,10,2,680.11,249.47
v3,12,2,727.74,286.16
v3,14,2,775.66,322.82
v3,16,2,823.86,360.16
v3,0,3,427.68,121.84
v3,2,3,471.18,155.53
v3,4,3,515.06,189.58
v3,6,3,559.52,223.97
v3,8,3,603.90,258.32
v3,10,3,648.80,293.21
v3,12,3,693.93,328.23
v3,14,3,739.65,363.41
v3,16,3,785.51,398.85
v3,0,4,409.41,168.43
v3,2,4,451.00,200.92
v3,4,4,493.05,233.41
v3,6,4,534.99,266.36
v3,8,4,577.76,299.52
v3,10,4,620.55,332.75
v3,12,4,663.59,366.30
v3,14,4,706.93,400.12
v3,16,4,750.54,434.06
v3,0,5,392.92,211.13
v3,2,5,432.66,241.90
v3,4,5,472.71,273.62
v3,6,5,513.05,305.21
v3,8,5,553.56,336.91
v3,10,5,594.50,369.00
v3,12,5,635.76,401.33
v3,14,5,677.09,433.72
v3,16,5,718.77,466.14
