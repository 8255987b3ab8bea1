Lens                         value  std. error  first model (Zhang)
  focal length x (px)      1000.58        1.47               971.94
  focal length y (px)      1003.68        1.55               988.83
  principal point x (px)    646.03        1.51               623.38
  principal point y (px)    354.60        0.95               357.01
  radial distortion k1    -0.24617     0.00480              0.00000
  radial distortion k2     0.04435     0.03791              0.00000
  radial distortion k3    -0.12535     0.08367              0.00000
  tangential p1            0.00096     0.00013              0.00000
  tangential p2           -0.00075     0.00019              0.00000
  overall error (px)         0.205
  worst doubt (px)            6.49

Views  corners  tilt (deg)  error (px)
  v1        54          25       0.231
  v2        54          18       0.200
  v3        54          25       0.207
  v4        54          22       0.199
  v5        54          37       0.188
  v6        53          17       0.204

Corners in each part of the frame
     A   B   C    D
  1  2  33  44   14
  2  8  95  76    9
  3  1  22  19  [0]
  [0] is a required cell that's empty.

Views needed
  1. Add a view with corners in the bottom right of the frame: D3 (x 960-1279, y 480-719).
  2. Add a view with corners farther out in the top left, where the lens model folds back: A1 (x 0-319, y 0-239).
  3. Add a view with corners farther out in the top right, where the lens model folds back: D1 (x 960-1279, y 0-239).
  4. Add a view with corners farther out in the bottom left, where the lens model folds back: A3 (x 0-319, y 480-719).
  5. Add a view with corners farther out in the bottom right, where the lens model folds back: D3 (x 960-1279, y 480-719).
  6. Add a view with corners farther out in the middle left, where the distortion is uncertain: A2 (x 0-319, y 240-479).
  7. Add a view with corners farther out in the middle right, where the distortion is uncertain: D2 (x 960-1279, y 240-479).

FAIL
