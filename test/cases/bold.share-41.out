Lens                         value  std. error  first model (Zhang)
  focal length x (px)      1001.68        0.81              1020.92
  focal length y (px)      1004.25        0.80               984.02
  principal point x (px)    645.32        0.97               675.98
  principal point y (px)    355.47        0.99               393.91
  radial distortion k1    -0.24847     0.00075              0.00000
  radial distortion k2     0.07861     0.00119              0.00000
  overall error (px)         0.193

Views  corners  tilt (deg)  error (px)
  v1        50          40       0.184
  v2        46          26       0.187
  v3        46          22       0.202
  v4        54          38       0.192
  v5        54          25       0.217
  v6        45          17       0.171

Corners in each part of the frame
       A   B   C   D
  1   11  21  32  21
  2   21  44  48  36
  3  [9]  18  21  13
  [n] is a required cell that's under the quota of 10.

Views needed
  1. Add a view with corners in the bottom left of the frame: A3 (x 0-319, y 480-719).

FAIL
