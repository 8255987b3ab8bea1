view,column,row,x,y
v1,0,0,233.894,241.875
v1,1,0,280.336,248.633
v1,2,0,327.597,255.307
v1,3,0,374.783,262.045
v1,4,0,421.914,269.069
v1,5,0,468.876,275.89
v1,6,0,515.606,283.072
v1,7,0,562.11,290.038
v1,8,0,607.799,296.824
v1,0,1,223.506,285.876
v1,1,1,271.172,292.481
v1,2,1,318.924,299.14
v1,3,1,367.036,305.986
v1,4,1,415.046,313.368
v1,5,1,462.911,320.197
v1,6,1,510.933,326.865
v1,7,1,558.091,333.764
v1,8,1,604.661,340.338
v1,0,2,213.438,331.363
v1,1,2,261.703,338.315
v1,2,2,310.473,345.359
v1,3,2,359.276,351.894
v1,4,2,408.412,358.56
v1,5,2,457.678,365.259
v1,6,2,505.842,372.195
v1,7,2,554.106,378.514
v1,8,2,601.312,385.105
v1,0,3,203.675,378.527
v1,1,3,252.87,385.427
v1,2,3,302.286,392.569
v1,3,3,352.348,398.992
v1,4,3,402.122,406.226
v1,5,3,451.486,412.728
v1,6,3,500.804,419.375
v1,7,3,549.688,425.37
v1,8,3,597.704,431.456
v1,0,4,194.073,427.138
v1,1,4,244.199,434.059
v1,2,4,293.619,441.283
v1,3,4,344.683,448.165
v1,4,4,395.281,454.718
v1,5,4,445.82,461.318
v1,6,4,495.809,467.332
v1,7,4,545.727,473.448
v1,8,4,594.128,479.449
v1,0,5,184.917,477.174
v1,1,5,235.088,484.49
v1,2,5,286.111,491.278
v1,3,5,337.312,498.13
v1,4,5,389.022,504.662
v1,5,5,439.846,511.076
v1,6,5,490.928,517.063
v1,7,5,541.398,522.571
v1,8,5,590.756,527.94
v2,0,0,381.395,254.547
v2,1,0,430.341,260.704
v2,2,0,479.305,266.851
v2,3,0,528.285,273.422
v2,4,0,576.632,279.439
v2,5,0,624.914,286.336
v2,6,0,672.293,292.479
v2,7,0,719.034,299.0
v2,8,0,764.794,305.348
v2,0,1,373.97,302.523
v2,1,1,423.499,308.52
v2,2,1,472.843,314.656
v2,3,1,522.494,321.073
v2,4,1,571.748,327.072
v2,5,1,620.481,333.489
v2,6,1,668.469,339.38
v2,7,1,715.715,345.594
v2,8,1,762.209,351.261
v2,0,2,366.733,351.19
v2,1,2,416.585,357.618
v2,2,2,466.946,363.464
v2,3,2,516.865,369.738
v2,4,2,566.496,375.66
v2,5,2,615.955,381.329
v2,6,2,664.519,387.514
v2,7,2,712.354,392.875
v2,8,2,759.186,398.473
v2,0,3,359.628,401.249
v2,1,3,410.083,407.206
v2,2,3,460.589,413.517
v2,3,3,511.082,419.413
v2,4,3,561.543,425.109
v2,5,3,611.596,430.816
v2,6,3,660.67,435.984
v2,7,3,708.303,441.728
v2,8,3,756.058,446.63
v2,0,4,352.646,451.621
v2,1,4,403.497,457.903
v2,2,4,454.629,464.177
v2,3,4,505.661,469.898
v2,4,4,556.253,475.37
v2,5,4,606.597,480.764
v2,6,4,656.327,485.812
v2,7,4,705.146,490.689
v2,8,4,752.762,495.362
v2,0,5,346.305,503.346
v2,1,5,397.42,509.571
v2,2,5,448.715,515.199
v2,3,5,499.886,521.175
v2,4,5,551.184,526.264
v2,5,5,601.9,531.724
v2,6,5,651.592,536.238
v2,7,5,700.896,540.753
v2,8,5,748.795,544.78
