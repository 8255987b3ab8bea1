Views  corners  mapping error (px)
  v1        54               0.902
  v2        54               0.700

Corners in each part of the frame
      A     B
  1  37   [6]
  2  53  [12]
  [n] is a required cell that's under the quota of 13.

Views needed
  1. Add 1 usable view, so that there are three with the board tilted different ways, by about 30 degrees.
  2. Add a view with corners in the top right of the frame: B1 (x 640-1279, y 0-359).
  3. Add a view with corners in the bottom right of the frame: B2 (x 640-1279, y 360-719).

NO CALIBRATION: fewer than three views are usable
