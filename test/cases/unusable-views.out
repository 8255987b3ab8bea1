Lens                         value  std. error  first model (Zhang)
  focal length x (px)      1002.34        1.35               999.89
  focal length y (px)      1005.54        1.27               958.28
  principal point x (px)    648.01        1.49               609.84
  principal point y (px)    356.45        1.46               389.89
  radial distortion k1    -0.25002     0.00125              0.00000
  radial distortion k2     0.07977     0.00175              0.00000
  overall error (px)         0.210

Views      corners  tilt (deg)  error (px)
  v1            54          30       0.203
  v2            54          30       0.206
  v3            54          30       0.195
  v4            54          30       0.203
  v5            54          30       0.242
  v6            54          30       0.207
  scrap          5           -           -  unusable: it has fewer than 6 corners
  line           9           -           -  unusable: its corners lie along one line of the board
  jumbled       54           -           -  unusable: its corners don't fit a flat board, so check their columns and rows
  steep         54           -           -  unusable: the board is seen almost edge-on
  again         54           -           -  unusable: it's a copy of an earlier view

Corners in each part of the frame
        A      B      C     D
  1  25+5  27+13  22+10  23+6
  2    20  49+61  53+72    21
  3    26   15+4   17+5    26
  +n counts the corners of unusable views, which don't fill a cell.

PASS
