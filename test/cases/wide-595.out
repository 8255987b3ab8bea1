Lens                         value  std. error  first model (guessed, wide)
  focal length x (px)       594.95        3.62                       826.09
  focal length y (px)       594.44        3.52                       826.09
  principal point x (px)    966.41        0.06                       960.00
  principal point y (px)    560.06        0.12                       540.00
  radial distortion k1    -0.30310     0.00366                     -0.25000
  radial distortion k2     0.05101     0.00123                      0.05500
  overall error (px)         0.202

Views  corners  tilt (deg)  error (px)
  v1        45          30       0.199
  v2        42          30       0.190
  v3        32          30       0.198
  v4        37          30       0.224

Corners in each part of the frame
       A    B   C   D
  1   29    8  14  14
  2  [0]  [0]   2   2
  3   40    2   1  44
  [0] is a required cell that's empty.

Views needed
  1. Add a view with corners in the middle left of the frame: A2 (x 0-479, y 360-719).
  2. Add a view with corners in the center of the frame: B2 (x 480-959, y 360-719).

FAIL
