Views  corners  mapping error (px)
  v1        49               3.485
  v2        54               2.540
  v3        54               1.420

Corners in each part of the frame
       A   B    C    D
  1   49   1   10   38
  2    4  20  [0]    1
  3  [0]  34  [0]  [0]
  [0] is a required cell that's empty.

Views needed
  1. Retake v1: its error is 0.937 px, over the limit of 0.5. Its worst corner (column 5, row 0) is off by 1.75 px.
  2. Retake v2: its error is 0.915 px, over the limit of 0.5. Its worst corner (column 6, row 0) is off by 1.67 px.
  3. Retake v3: its error is 0.795 px, over the limit of 0.5. Its worst corner (column 1, row 0) is off by 1.47 px.
  4. Add two views with the board close to the camera: one turned 30 degrees left or right, and one turned 30 degrees up or down.
  5. Add a view with corners in the center of the frame: C2 (x 640-959, y 240-479).
  6. Add a view with corners in the bottom left of the frame: A3 (x 0-319, y 480-719).
  7. Add a view with corners in the bottom middle of the frame: C3 (x 640-959, y 480-719).
  8. Add a view with corners in the bottom right of the frame: D3 (x 960-1279, y 480-719).
  Start with the first retake, since one bad view raises the others' errors.

NO CALIBRATION: the views don't determine the lens
