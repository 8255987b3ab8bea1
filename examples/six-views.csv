view,column,row,x,y
middle,0,0,428.84,208.66
middle,1,0,485.32,211.81
middle,2,0,539.31,215.45
middle,3,0,590.90,218.76
middle,4,0,640.07,222.52
middle,5,0,686.55,225.84
middle,6,0,730.39,229.38
middle,7,0,771.65,232.82
middle,8,0,811.08,236.35
middle,0,1,427.92,269.09
middle,1,1,484.96,271.16
middle,2,1,539.26,273.13
middle,3,1,590.91,275.39
middle,4,1,640.12,277.29
middle,5,1,686.40,279.36
middle,6,1,730.60,281.38
middle,7,1,772.19,283.38
middle,8,1,811.38,285.13
middle,0,2,427.63,330.08
middle,1,2,484.46,330.70
middle,2,2,539.26,331.30
middle,3,2,590.89,331.95
middle,4,2,639.96,332.16
middle,5,2,686.75,332.86
middle,6,2,730.79,333.25
middle,7,2,772.23,334.14
middle,8,2,811.77,334.26
middle,0,3,427.39,391.49
middle,1,3,484.67,390.55
middle,2,3,539.04,389.40
middle,3,3,590.90,388.74
middle,4,3,639.94,387.38
middle,5,3,686.49,386.75
middle,6,3,730.40,385.68
middle,7,3,772.12,384.74
middle,8,3,811.49,383.87
middle,0,4,428.29,452.59
middle,1,4,485.10,450.06
middle,2,4,539.14,447.66
middle,3,4,590.49,445.11
middle,4,4,640.04,442.46
middle,5,4,686.61,440.11
middle,6,4,730.17,437.77
middle,7,4,771.95,435.37
middle,8,4,811.28,433.35
middle,0,5,428.96,513.00
middle,1,5,485.58,508.84
middle,2,5,539.79,505.01
middle,3,5,591.19,501.05
middle,4,5,639.91,497.22
middle,5,5,686.71,493.49
middle,6,5,730.22,489.52
middle,7,5,771.59,485.81
middle,8,5,810.80,482.27
leaning,0,0,497.62,199.72
leaning,1,0,542.71,212.59
leaning,2,0,589.17,226.13
leaning,3,0,636.49,240.15
leaning,4,0,684.86,254.04
leaning,5,0,733.86,268.64
leaning,6,0,783.48,284.18
leaning,7,0,833.60,299.10
leaning,8,0,884.02,314.64
leaning,0,1,476.77,237.17
leaning,1,1,522.77,251.14
leaning,2,1,569.73,265.25
leaning,3,1,618.22,279.99
leaning,4,1,667.58,294.96
leaning,5,1,717.76,310.08
leaning,6,1,768.69,326.08
leaning,7,1,820.35,341.87
leaning,8,1,871.82,357.98
leaning,0,2,455.07,276.99
leaning,1,2,501.37,291.36
leaning,2,2,549.33,306.24
leaning,3,2,598.94,321.88
leaning,4,2,649.56,337.91
leaning,5,2,701.00,354.08
leaning,6,2,753.01,370.13
leaning,7,2,805.92,387.31
leaning,8,2,858.95,403.46
leaning,0,3,432.06,318.52
leaning,1,3,479.29,333.94
leaning,2,3,528.31,349.97
leaning,3,3,578.87,366.19
leaning,4,3,630.65,382.80
leaning,5,3,682.88,400.13
leaning,6,3,736.33,417.39
leaning,7,3,790.52,434.24
leaning,8,3,844.92,451.80
leaning,0,4,408.42,361.82
leaning,1,4,456.71,378.02
leaning,2,4,506.27,395.28
leaning,3,4,557.94,412.35
leaning,4,4,610.27,430.13
leaning,5,4,664.01,448.28
leaning,6,4,718.88,466.43
leaning,7,4,774.10,484.35
leaning,8,4,830.10,502.50
leaning,0,5,383.94,407.56
leaning,1,5,432.69,425.26
leaning,2,5,483.45,442.99
leaning,3,5,535.70,461.50
leaning,4,5,589.60,479.99
leaning,5,5,644.20,498.92
leaning,6,5,700.05,517.48
leaning,7,5,756.94,536.56
leaning,8,5,814.06,555.21
top-left,0,0,93.69,76.59
top-left,1,0,121.37,68.49
top-left,2,0,150.53,59.60
top-left,3,0,181.70,50.40
top-left,4,0,215.04,40.73
top-left,5,0,250.97,30.89
top-left,6,0,289.33,20.80
top-left,7,0,330.87,9.85
top-left,0,1,104.40,122.53
top-left,1,1,131.61,115.51
top-left,2,1,161.05,108.40
top-left,3,1,192.10,100.44
top-left,4,1,225.43,93.01
top-left,5,1,261.51,84.47
top-left,6,1,299.94,76.03
top-left,7,1,341.53,67.28
top-left,8,1,385.97,57.96
top-left,0,2,114.97,167.77
top-left,1,2,142.20,162.61
top-left,2,2,171.56,156.58
top-left,3,2,202.87,150.54
top-left,4,2,236.73,144.54
top-left,5,2,272.60,137.84
top-left,6,2,311.25,131.03
top-left,7,2,352.55,124.09
top-left,8,2,396.85,117.04
top-left,0,3,126.04,213.01
top-left,1,3,153.02,208.98
top-left,2,3,182.83,204.34
top-left,3,3,214.17,200.09
top-left,4,3,248.01,195.37
top-left,5,3,283.90,190.39
top-left,6,3,322.61,185.33
top-left,7,3,363.70,180.04
top-left,8,3,408.07,174.81
top-left,0,4,137.41,256.96
top-left,1,4,164.80,254.38
top-left,2,4,194.29,251.71
top-left,3,4,225.97,248.47
top-left,4,4,259.42,245.16
top-left,5,4,295.55,242.30
top-left,6,4,334.10,238.84
top-left,7,4,375.51,235.32
top-left,8,4,419.67,231.66
top-left,0,5,148.56,300.60
top-left,1,5,176.59,299.25
top-left,2,5,206.02,297.90
top-left,3,5,237.55,296.44
top-left,4,5,271.52,294.43
top-left,5,5,307.37,292.95
top-left,6,5,345.80,290.91
top-left,7,5,387.11,289.20
top-left,8,5,431.01,287.34
top-right,1,0,949.18,8.96
top-right,2,0,991.18,19.75
top-right,3,0,1030.33,29.78
top-right,4,0,1067.44,39.80
top-right,5,0,1101.58,49.10
top-right,6,0,1133.58,58.24
top-right,7,0,1163.38,66.55
top-right,8,0,1191.25,75.19
top-right,0,1,893.21,57.38
top-right,1,1,938.49,66.25
top-right,2,1,980.73,75.05
top-right,3,1,1020.13,83.58
top-right,4,1,1056.74,92.09
top-right,5,1,1091.29,99.36
top-right,6,1,1123.33,107.01
top-right,7,1,1153.07,114.36
top-right,8,1,1181.00,121.39
top-right,0,2,882.14,115.96
top-right,1,2,927.44,123.39
top-right,2,2,969.97,130.23
top-right,3,2,1008.98,136.97
top-right,4,2,1046.08,143.39
top-right,5,2,1080.25,149.86
top-right,6,2,1112.47,155.81
top-right,7,2,1142.39,161.40
top-right,8,2,1170.51,167.01
top-right,0,3,871.06,174.38
top-right,1,3,916.31,179.72
top-right,2,3,958.50,184.67
top-right,3,3,997.70,189.94
top-right,4,3,1034.73,194.68
top-right,5,3,1068.98,199.29
top-right,6,3,1101.25,203.67
top-right,7,3,1131.37,207.87
top-right,8,3,1159.67,212.39
top-right,0,4,859.79,231.41
top-right,1,4,904.68,235.04
top-right,2,4,947.21,238.21
top-right,3,4,986.28,241.95
top-right,4,4,1023.22,245.00
top-right,5,4,1057.33,248.08
top-right,6,4,1090.03,251.32
top-right,7,4,1120.19,253.91
top-right,8,4,1148.29,256.49
top-right,0,5,848.48,287.31
top-right,1,5,893.32,288.81
top-right,2,5,935.46,290.58
top-right,3,5,974.74,292.55
top-right,4,5,1011.42,294.42
top-right,5,5,1045.89,296.16
top-right,6,5,1078.16,297.52
top-right,7,5,1108.34,298.88
top-right,8,5,1136.74,300.72
bottom-left,0,0,149.00,416.56
bottom-left,1,0,177.05,418.31
bottom-left,2,0,206.33,419.93
bottom-left,3,0,237.82,422.47
bottom-left,4,0,271.68,424.20
bottom-left,5,0,307.69,426.10
bottom-left,6,0,346.02,428.42
bottom-left,7,0,386.94,431.04
bottom-left,8,0,431.28,433.27
bottom-left,0,1,137.47,459.90
bottom-left,1,1,165.14,463.32
bottom-left,2,1,194.82,466.72
bottom-left,3,1,226.20,469.89
bottom-left,4,1,259.71,473.39
bottom-left,5,1,295.98,477.26
bottom-left,6,1,334.45,481.26
bottom-left,7,1,375.78,484.97
bottom-left,8,1,419.73,489.05
bottom-left,0,2,126.13,504.31
bottom-left,1,2,153.87,508.86
bottom-left,2,2,183.19,513.82
bottom-left,3,2,214.65,518.74
bottom-left,4,2,248.33,523.87
bottom-left,5,2,284.43,528.69
bottom-left,6,2,323.13,534.43
bottom-left,7,2,363.97,540.17
bottom-left,8,2,408.50,545.82
bottom-left,0,3,115.41,549.51
bottom-left,1,3,143.14,555.47
bottom-left,2,3,172.42,561.61
bottom-left,3,3,203.22,567.75
bottom-left,4,3,237.20,574.14
bottom-left,5,3,273.27,581.64
bottom-left,6,3,311.61,588.68
bottom-left,7,3,352.93,596.22
bottom-left,8,3,397.36,603.94
bottom-left,0,4,104.96,594.91
bottom-left,1,4,132.39,602.26
bottom-left,2,4,161.69,609.50
bottom-left,3,4,192.69,617.69
bottom-left,4,4,226.33,626.05
bottom-left,5,4,262.44,634.63
bottom-left,6,4,300.60,643.43
bottom-left,7,4,342.27,652.76
bottom-left,8,4,386.68,662.51
bottom-left,0,5,95.22,640.49
bottom-left,1,5,122.37,648.83
bottom-left,2,5,151.47,658.43
bottom-left,3,5,182.54,667.70
bottom-left,4,5,216.08,677.75
bottom-left,5,5,251.80,688.18
bottom-left,6,5,290.14,698.99
bottom-left,7,5,331.47,709.83
bottom-right,0,0,838.95,475.65
bottom-right,1,0,882.36,462.36
bottom-right,2,0,922.84,450.01
bottom-right,3,0,960.56,438.22
bottom-right,4,0,996.20,427.18
bottom-right,5,0,1029.00,416.59
bottom-right,6,0,1059.67,406.72
bottom-right,7,0,1088.24,397.66
bottom-right,8,0,1115.08,388.45
bottom-right,0,1,858.20,531.29
bottom-right,1,1,901.38,516.21
bottom-right,2,1,941.38,502.19
bottom-right,3,1,978.60,488.72
bottom-right,4,1,1013.62,476.07
bottom-right,5,1,1046.27,463.95
bottom-right,6,1,1076.29,452.57
bottom-right,7,1,1104.96,441.69
bottom-right,8,1,1131.44,431.47
bottom-right,0,2,877.27,587.50
bottom-right,1,2,919.99,570.53
bottom-right,2,2,959.92,554.78
bottom-right,3,2,996.57,539.47
bottom-right,4,2,1030.98,525.11
bottom-right,5,2,1063.50,511.71
bottom-right,6,2,1093.32,498.37
bottom-right,7,2,1121.35,486.65
bottom-right,8,2,1147.53,475.11
bottom-right,0,3,896.10,643.84
bottom-right,1,3,938.31,624.90
bottom-right,2,3,977.64,607.65
bottom-right,3,3,1014.14,590.15
bottom-right,4,3,1048.64,574.49
bottom-right,5,3,1080.00,559.17
bottom-right,6,3,1109.48,545.00
bottom-right,7,3,1137.34,531.18
bottom-right,8,3,1163.04,518.32
bottom-right,0,4,914.51,699.57
bottom-right,1,4,956.35,679.11
bottom-right,2,4,994.96,659.73
bottom-right,3,4,1031.18,641.28
bottom-right,4,4,1065.12,623.89
bottom-right,5,4,1096.18,607.21
bottom-right,6,4,1125.58,591.42
bottom-right,7,4,1152.79,576.04
bottom-right,8,4,1178.37,562.03
bottom-right,2,5,1011.78,711.80
bottom-right,3,5,1047.81,691.93
bottom-right,4,5,1081.00,672.51
bottom-right,5,5,1112.26,654.56
bottom-right,6,5,1140.76,637.59
bottom-right,7,5,1167.99,621.13
bottom-right,8,5,1193.05,605.52
