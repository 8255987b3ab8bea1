Views  corners  mapping error (px)
  v1        40               2.508
  v2        36               1.597
  v3        30               1.627
  v4        44               1.554
  v5        54               3.802
  v6        54               2.556

Corners in each part of the frame
      A   B   C   D
  1  17  22  20  21
  2  12  20  25  12
  3  29  33  17  30

Views needed
  1. Add two views with the board facing new ways: one turned 30 degrees left or right, and one turned 30 degrees up or down.

NO CALIBRATION: the views face fewer than three ways
