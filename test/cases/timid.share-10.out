Lens                         value  std. error  first model (Zhang)
  focal length x (px)       999.42        1.43               909.22
  focal length y (px)      1002.38        1.44               894.21
  principal point x (px)    645.41        1.29               680.22
  principal point y (px)    354.52        1.10               330.85
  radial distortion k1    -0.24851     0.00178              0.00000
  radial distortion k2     0.08025     0.00473              0.00000
  overall error (px)         0.208

Views  corners  tilt (deg)  error (px)
  v1        54          19       0.223
  v2        54          17       0.213
  v3        54          19       0.189
  v4        54          31       0.201
  v5        54          21       0.210
  v6        54          28       0.201
  v7        54          21       0.216

Corners in each part of the frame
       A   B   C    D
  1  [2]  49  35  [1]
  2   25  89  93   32
  3    7  17  21    7
  [n] is a required cell that's under the quota of 3.

Views needed
  1. Add a view with corners in the top left of the frame: A1 (x 0-319, y 0-239).
  2. Add a view with corners in the top right of the frame: D1 (x 960-1279, y 0-239).

FAIL
