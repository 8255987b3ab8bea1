Views  corners  mapping error (px)
  v1        35               0.331
  v2        28               0.131
  v3        28               0.219
  v4        38               0.153
  v5        54               0.427
  v6        54               0.127

Corners in each part of the frame
      A   B   C   D
  1  12  19  19  19
  2   8  30  28   9
  3  28  21  18  26

Views needed
  1. Add two views with the board facing new ways: one turned 30 degrees left or right, and one turned 30 degrees up or down.

NO CALIBRATION: the views face fewer than three ways
