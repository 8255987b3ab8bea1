Views  corners  mapping error (px)
  v1        53               1.112
  v2        54               1.563
  v3        54               1.327
  v4        54               1.391
  v5        54               0.725
  v6        54               0.758

Corners in each part of the frame
      A   B   C   D
  1  25  21  22  24
  2  24  54  53  21
  3  23  14  17  25

Views needed
  1. Add two views with the board facing new ways: one turned 30 degrees left or right, and one turned 30 degrees up or down.

NO CALIBRATION: the views all face the same way
