Lens                         value  std. error  first model (Zhang)
  focal length x (px)       997.55        2.65               800.50
  focal length y (px)      1000.56        2.39               817.92
  principal point x (px)    648.92        2.37               582.94
  principal point y (px)    351.82        1.72               332.17
  radial distortion k1    -0.24904     0.00318              0.00000
  radial distortion k2     0.08071     0.00883              0.00000
  overall error (px)         0.386

Views  corners  tilt (deg)  error (px)
  v1        54          18       0.198
  v2        54          33       0.222
  v3        53          18       0.808  over the limit
  v4        49          16       0.211
  v5        54          35       0.227
  v6        54          25       0.238

Corners in each part of the frame
      A   B   C   D
  1   3  28  15   8
  2  22  87  53  16
  3  11  42  32   1

Views needed
  1. Retake v3: its error is 0.808 px, over the limit of 0.5. Its worst corner (column 0, row 3) is off by 5.44 px.

FAIL
