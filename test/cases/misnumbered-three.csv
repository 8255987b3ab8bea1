view,column,row,x,y
v1,0,0,875.43,116.00
v1,1,0,897.95,89.79
v1,2,0,919.63,66.95
v1,3,0,939.16,44.23
v1,4,0,958.43,24.54
v1,5,0,974.88,6.58
v1,0,2,905.10,142.71
v1,1,2,926.82,117.21
v1,2,2,948.69,93.46
v1,3,2,967.74,69.33
v1,4,2,984.76,49.14
v1,5,2,1001.26,29.65
v1,6,2,1014.10,13.97
v1,0,4,933.18,170.74
v1,1,4,956.67,144.26
v1,2,4,976.25,119.51
v1,3,4,995.73,96.19
v1,4,4,1011.47,75.52
v1,5,4,1026.19,55.51
v1,6,4,1039.26,38.84
v1,7,4,1050.08,23.57
v1,8,4,1058.54,9.72
v1,0,6,961.37,198.39
v1,1,6,982.94,172.00
v1,2,6,1003.99,146.45
v1,3,6,1021.04,122.98
v1,4,6,1037.15,101.42
v1,5,6,1050.73,81.33
v1,6,6,1063.17,63.33
v1,7,6,1072.73,47.23
v1,8,6,1080.93,34.26
v1,0,8,987.78,226.23
v1,1,8,1010.05,199.56
v1,2,8,1028.79,173.23
v1,3,8,1045.99,150.18
v1,4,8,1060.81,128.54
v1,5,8,1074.11,107.25
v1,6,8,1085.01,89.52
v1,7,8,1094.04,72.24
v1,8,8,1100.83,58.70
v1,0,10,1013.91,253.61
v1,1,10,1033.97,226.66
v1,2,10,1053.66,200.67
v1,3,10,1069.41,177.42
v1,4,10,1083.83,153.34
v1,5,10,1096.08,134.26
v1,6,10,1106.26,114.60
v1,7,10,1113.39,98.23
v1,8,10,1119.68,83.41
v2,0,0,334.08,63.44
v2,1,0,314.45,88.39
v2,2,0,296.12,113.03
v2,3,0,278.50,139.39
v2,4,0,261.00,165.38
v2,5,0,244.68,193.06
v2,6,0,228.22,218.74
v2,7,0,214.02,245.10
v2,8,0,200.77,272.03
v2,0,1,317.93,54.81
v2,1,1,298.84,77.50
v2,2,1,280.94,103.10
v2,3,1,263.58,128.73
v2,4,1,247.48,153.66
v2,5,1,231.41,179.80
v2,6,1,215.25,206.24
v2,7,1,202.71,232.06
v2,8,1,189.32,257.14
v2,0,2,303.43,45.66
v2,1,2,285.62,69.33
v2,2,2,266.73,93.17
v2,3,2,250.92,118.75
v2,4,2,234.49,142.88
v2,5,2,219.58,168.48
v2,6,2,204.95,192.64
v2,7,2,190.88,217.86
v2,8,2,178.80,243.43
v2,0,3,289.77,38.34
v2,1,3,272.63,60.05
v2,2,3,255.89,84.27
v2,3,3,238.89,109.05
v2,4,3,223.65,133.22
v2,5,3,209.14,156.75
v2,6,3,194.56,182.18
v2,7,3,182.22,206.75
v2,8,3,169.56,230.43
v2,0,4,278.15,32.82
v2,1,4,261.15,53.31
v2,2,4,244.79,76.51
v2,3,4,229.53,100.50
v2,4,4,213.34,123.34
v2,5,4,199.95,146.32
v2,6,4,186.15,170.73
v2,7,4,173.60,195.27
v2,8,4,161.67,218.74
v2,0,5,267.85,26.79
v2,1,5,250.69,48.08
v2,2,5,235.25,69.75
v2,3,5,219.38,92.69
v2,4,5,205.28,115.17
v2,5,5,191.82,138.51
v2,6,5,178.19,162.04
v2,7,5,165.96,184.69
v2,8,5,154.80,207.88
v3,0,0,327.55,440.51
v3,1,0,358.71,436.57
v3,2,0,389.55,432.97
v3,3,0,420.60,428.43
v3,4,0,454.02,424.19
v3,5,0,487.77,419.16
v3,6,0,522.20,415.08
v3,7,0,558.21,409.90
v3,8,0,593.18,405.47
v3,0,1,332.46,473.32
v3,1,1,362.50,470.70
v3,2,1,394.31,466.65
v3,3,1,425.69,463.50
v3,4,1,459.57,458.80
v3,5,1,493.51,454.12
v3,6,1,527.90,449.87
v3,7,1,563.99,445.02
v3,8,1,598.17,439.61
v3,0,2,337.46,506.39
v3,1,2,367.31,503.71
v3,2,2,399.31,501.12
v3,3,2,430.75,497.16
v3,4,2,464.37,493.71
v3,5,2,499.46,488.81
v3,6,2,533.95,484.97
v3,7,2,568.01,479.68
v3,8,2,603.61,475.24
v3,0,3,343.17,539.05
v3,1,3,373.35,538.22
v3,2,3,404.76,534.60
v3,3,3,436.88,532.06
v3,4,3,470.32,528.11
v3,5,3,504.70,524.28
v3,6,3,538.25,519.54
v3,7,3,573.01,514.60
v3,8,3,607.88,509.98
v3,0,4,350.69,571.13
v3,1,4,379.57,569.46
v3,2,4,410.62,567.03
v3,3,4,443.39,564.61
v3,4,4,475.18,560.92
v3,5,4,509.84,557.41
v3,6,4,544.69,553.65
v3,7,4,579.48,548.88
v3,8,4,613.82,543.83
v3,0,5,357.37,602.61
v3,1,5,386.47,601.73
v3,2,5,418.07,599.46
v3,3,5,449.49,597.92
v3,4,5,482.46,594.95
v3,5,5,515.29,590.27
v3,6,5,550.02,586.65
v3,7,5,584.38,582.93
v3,8,5,619.29,577.64
