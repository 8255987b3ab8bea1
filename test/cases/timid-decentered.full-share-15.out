Lens                         value  std. error  first model (Zhang)
  focal length x (px)      1001.21        1.28               838.27
  focal length y (px)      1004.19        1.42               809.25
  principal point x (px)    648.76        1.13               656.52
  principal point y (px)    353.78        0.85               413.73
  radial distortion k1    -0.25432     0.00277              0.00000
  radial distortion k2     0.10023     0.01358              0.00000
  radial distortion k3    -0.03051     0.02013              0.00000
  tangential p1            0.00114     0.00015              0.00000
  tangential p2           -0.00088     0.00016              0.00000
  overall error (px)         0.210
  worst doubt (px)            2.56

Views  corners  tilt (deg)  error (px)
  v1        54          22       0.215
  v2        54          38       0.221
  v3        54          24       0.216
  v4        54          18       0.202
  v5        54          19       0.206
  v6        54          32       0.200

Corners in each part of the frame
       A   B   C    D
  1   19  23   9  [1]
  2   14  45  71   32
  3  [3]  26  50   31
  [n] is a required cell that's under the quota of 4.

Views needed
  1. Add a view with corners in the top right of the frame: D1 (x 960-1279, y 0-239).
  2. Add a view with corners in the bottom left of the frame: A3 (x 0-319, y 480-719).
  3. Add a view with corners farther out in the top left, where the distortion is uncertain: A1 (x 0-319, y 0-239).
  4. Add a view with corners farther out in the bottom right, where the distortion is uncertain: D3 (x 960-1279, y 480-719).

FAIL
