Lens                         value  std. error  first model (Zhang)
  focal length x (px)      3653.74        2.24              2910.38
  focal length y (px)      3649.39        2.26              2843.19
  principal point x (px)   2751.22        2.10              2499.17
  principal point y (px)   1810.47        1.57              1741.12
  radial distortion k1    -0.25554     0.00047              0.00000
  radial distortion k2     0.07883     0.00042              0.00000
  overall error (px)         0.780

Views  corners  tilt (deg)  error (px)
  v1        54          25       0.580  over the limit
  v2        54          16       0.551  over the limit
  v3        52          26       0.495
  v4        38          38       0.324
  v5        38          39       1.243  over the limit
  v6        54          30       1.124  over the limit
  v7        54          30       0.728  over the limit
  v8        54          23       0.808  over the limit

Corners in each part of the frame
      A   B   C   D
  1  19  28  25   4
  2  21  50  65  37
  3  17  44  40  48

Views needed
  1. Run again with --distortion full, which fits every view within the limit.

FAIL
