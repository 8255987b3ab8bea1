Lens                         value  std. error  first model (Zhang)
  focal length x (px)      2635.00       97.06              1072.31
  focal length y (px)      2090.05       64.85              1050.38
  principal point x (px)    696.05       17.97               638.38
  principal point y (px)    464.42       17.28               481.89
  radial distortion k1    -0.39964     0.12409              0.00000
  radial distortion k2     6.10341     0.95062              0.00000
  overall error (px)         6.724

Views  corners  tilt (deg)  error (px)
  v1        47          51       2.333  over the limit
  v2        36          45       8.054  over the limit
  v3        35          26      11.586  over the limit
  v4        39          47       3.580  over the limit
  v5        54          40       5.693  over the limit

Corners in each part of the frame
      A   B   C   D
  1  33  10  13  15
  2  16  17  24   8
  3  25  15  20  15

Views needed
  1. Retake v2: without it, the other views fit within the limit.

FAIL
