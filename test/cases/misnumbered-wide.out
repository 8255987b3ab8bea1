Views  corners  mapping error (px)
  v1        46               9.372
  v2        49               5.274
  v3        53               5.057
  v4        54               1.741
  v5        54               5.994
  v6        54               9.150
  v7        54               5.930

Corners in each part of the frame
       A   B   C   D
  1   34  31  22  54
  2  [0]  47  45   5
  3   54  12  13  47
  [0] is a required cell that's empty.

Views needed
  1. Retake v7: without it, the other views fit within the limit.
  2. Add a view with corners in the middle left of the frame: A2 (x 0-479, y 360-719).

NO CALIBRATION: one view doesn't fit the others
