Lens                         value  std. error  first model (Zhang)
  focal length x (px)      1499.20        1.98               526.42
  focal length y (px)      1498.97        1.96               520.73
  principal point x (px)    959.61        1.48               714.78
  principal point y (px)    540.78        0.92               420.55
  radial distortion k1    -0.20103     0.00090              0.00000
  radial distortion k2     0.06122     0.00082              0.00000
  overall error (px)         0.196

Views  corners  tilt (deg)  error (px)
  v1        40           0       0.238
  v2        36          30       0.165
  v3        30           0       0.187
  v4        44          30       0.217
  v5        54           0       0.187
  v6        54          25       0.176

Corners in each part of the frame
      A   B   C   D
  1  17  22  20  21
  2  12  20  25  12
  3  29  33  17  30

PASS
