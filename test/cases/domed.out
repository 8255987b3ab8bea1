Views  corners  mapping error (px)
  v1        54               1.682
  v2        52               0.572
  v3        49               1.238
  v4        54               0.952
  v5        54               0.877

Corners in each part of the frame
      A   B   C   D
  1  30  19  17  28
  2  12  24  21   9
  3  30  20  20  33

Views needed
  1. Add two views with the board facing new ways: one turned 30 degrees left or right, and one turned 30 degrees up or down.

NO CALIBRATION: the views face fewer than three ways
