Views  corners  mapping error (px)
  v1        39               0.493
  v2        28               0.619
  v3        32               0.844
  v4        27               0.511
  v5        54               0.913
  v6        54               0.704
  v7        54               0.556

Corners in each part of the frame
      A   B   C   D
  1  24  29  21  16
  2  10  52  53  11
  3  21  17  16  18

Views needed
  1. Retake v7: without it, the other views fit within the limit.

NO CALIBRATION: one view doesn't fit the others
