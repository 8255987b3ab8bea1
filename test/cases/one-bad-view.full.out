Lens                         value  std. error  first model (Zhang)
  focal length x (px)       998.19        2.71               800.50
  focal length y (px)      1001.13        2.48               817.92
  principal point x (px)    648.62        2.38               582.94
  principal point y (px)    354.13        1.78               332.17
  radial distortion k1    -0.25416     0.00744              0.00000
  radial distortion k2     0.10942     0.05007              0.00000
  radial distortion k3    -0.05092     0.09888              0.00000
  tangential p1            0.00105     0.00023              0.00000
  tangential p2           -0.00039     0.00029              0.00000
  overall error (px)         0.379
  worst doubt (px)           18.82

Views  corners  tilt (deg)  error (px)
  v1        54          18       0.203
  v2        54          33       0.208
  v3        53          18       0.806  over the limit
  v4        49          15       0.185
  v5        54          35       0.223
  v6        54          25       0.202

Corners in each part of the frame
      A   B   C   D
  1   3  28  15   8
  2  22  87  53  16
  3  11  42  32   1

Views needed
  1. Retake v3: its error is 0.806 px, over the limit of 0.5. Its worst corner (column 0, row 3) is off by 5.43 px.

FAIL
