Lens                         value  std. error  first model (Zhang)
  focal length x (px)       998.90        2.12               990.20
  focal length y (px)      1002.17        1.88               958.85
  principal point x (px)    648.19        1.04               697.82
  principal point y (px)    354.44        1.45               266.85
  radial distortion k1    -0.24843     0.00296              0.00000
  radial distortion k2     0.08125     0.01401              0.00000
  radial distortion k3    -0.00419     0.02118              0.00000
  tangential p1            0.00074     0.00031              0.00000
  tangential p2           -0.00079     0.00014              0.00000
  overall error (px)         0.209
  worst doubt (px)            2.26

Views  corners  tilt (deg)  error (px)
  v1        54          19       0.210
  v2        50          22       0.215
  v3        54          17       0.212
  v4        54          30       0.195
  v5        54          21       0.206
  v6        54          17       0.212
  v7        54          30       0.214

Corners in each part of the frame
        A   B   C   D
  1   (3)  23  65  34
  2    24  38  90  46
  3  (15)  17  14   5
  (n) is an optional cell.

PASS
