Lens                         value  std. error  first model (Zhang)
  focal length x (px)      3665.75        0.70              2910.38
  focal length y (px)      3663.73        0.75              2843.19
  principal point x (px)   2744.95        0.63              2499.17
  principal point y (px)   1809.87        0.44              1741.12
  radial distortion k1    -0.26985     0.00026              0.00000
  radial distortion k2     0.10983     0.00054              0.00000
  radial distortion k3    -0.01995     0.00034              0.00000
  tangential p1            0.00097     0.00002              0.00000
  tangential p2           -0.00070     0.00002              0.00000
  overall error (px)         0.213
  worst doubt (px)            0.76

Views  corners  tilt (deg)  error (px)
  v1        54          25       0.219
  v2        54          16       0.201
  v3        52          26       0.213
  v4        38          38       0.212
  v5        38          39       0.175
  v6        54          30       0.213
  v7        54          31       0.228
  v8        54          23       0.226

Corners in each part of the frame
      A   B   C   D
  1  19  28  25   4
  2  21  50  65  37
  3  17  44  40  48

PASS
