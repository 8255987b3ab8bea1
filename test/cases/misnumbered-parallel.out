Views  corners  mapping error (px)
  v1        52               0.134
  v2        53               0.149
  v3        52               0.140

Corners in each part of the frame
       A   B   C   D
  1  [0]  18  16  40
  2  [0]  10  42   8
  3  [0]   1  18   4
  [0] is a required cell that's empty.

Views needed
  1. Retake v1: its error is 5.815 px, over the limit of 0.5. Its worst corner (column 0, row 5) is off by 14.02 px.
  2. Retake v3: its error is 2.887 px, over the limit of 0.5. Its worst corner (column 0, row 5) is off by 6.72 px.
  3. Retake v2: its error is 1.336 px, over the limit of 0.5. Its worst corner (column 0, row 0) is off by 3.95 px.
  4. Add two views with the board close to the camera: one turned 30 degrees left or right, and one turned 30 degrees up or down.
  5. Add a view with corners in the top left of the frame: A1 (x 0-319, y 0-239).
  6. Add a view with corners in the middle left of the frame: A2 (x 0-319, y 240-479).
  7. Add a view with corners in the bottom left of the frame: A3 (x 0-319, y 480-719).
  Start with the first retake, since one bad view raises the others' errors.

NO CALIBRATION: the views don't determine the lens
