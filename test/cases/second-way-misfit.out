Views  corners  mapping error (px)
  v1        53               1.112
  v2        54               1.563
  v3        54               1.327
  v4        54               1.391
  v5        54               0.725
  v6        54               1.338

Corners in each part of the frame
      A   B   C   D
  1  25  20  20  24
  2  24  55  55  21
  3  23  14  17  25

Views needed
  1. Retake v6: its error is 1.233 px, over the limit of 0.5. Its worst corner (column 3, row 3) is off by 8.83 px.
  2. Check the corners of v6, which fit too badly to show which way the board faced. Add two views with the board facing new ways: one turned 30 degrees left or right, and one turned 30 degrees up or down.

NO CALIBRATION: the views that fit well don't determine the lens
