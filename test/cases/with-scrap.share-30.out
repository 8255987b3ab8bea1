Lens                         value  std. error  first model (Zhang)
  focal length x (px)       997.72        1.33              1005.51
  focal length y (px)      1000.85        1.25              1027.49
  principal point x (px)    648.34        1.56               650.72
  principal point y (px)    357.86        1.27               412.77
  radial distortion k1    -0.24813     0.00126              0.00000
  radial distortion k2     0.07709     0.00197              0.00000
  overall error (px)         0.210

Views    corners  tilt (deg)  error (px)
  v1          54          31       0.178
  v2          51          34       0.214
  v3          54          31       0.198
  v4          52          26       0.233
  v5          54          16       0.225
  scrap        9           -           -  unusable: its corners lie along one line of the board

Corners in each part of the frame
       A    B      C
  1  [0]  (3)  [5]+9
  2   28   60     43
  3   27   55     44
  [n] is a required cell that's under the quota of 8.
  (n) is an optional cell.
  +n counts the corners of unusable views, which don't fill a cell.

Views needed
  1. Add a view with corners in the top left of the frame: A1 (x 0-426, y 0-239).
  2. Add a view with corners in the top right of the frame: C1 (x 854-1279, y 0-239).

FAIL
