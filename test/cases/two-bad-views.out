Lens                         value  std. error  first model (Zhang)
  focal length x (px)       998.30        4.15               984.54
  focal length y (px)      1001.83        3.90               944.55
  principal point x (px)    645.29        4.26               605.93
  principal point y (px)    355.42        4.38               386.58
  radial distortion k1    -0.25403     0.00377              0.00000
  radial distortion k2     0.08589     0.00524              0.00000
  overall error (px)         0.636

Views  corners  tilt (deg)  error (px)
  v1        54          30       0.216
  v2        54          30       0.827  over the limit
  v3        54          30       0.223
  v4        54          30       0.206
  v5        54          30       1.251  over the limit
  v6        54          30       0.203

Corners in each part of the frame
      A   B   C   D
  1  25  23  22  24
  2  22  52  52  24
  3  24  16  16  24

Views needed
  1. Retake v5: its error is 1.251 px, over the limit of 0.5. Its worst corner (column 3, row 3) is off by 8.93 px.
  2. Retake v2: its error is 0.827 px, over the limit of 0.5. Its worst corner (column 2, row 2) is off by 5.77 px.
  Start with the first retake, since one bad view raises the others' errors.

FAIL
