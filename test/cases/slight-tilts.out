Lens                         value  std. error  first model (guessed)
  focal length x (px)      1021.21       16.89                 734.30
  focal length y (px)      1024.13       16.79                 734.30
  principal point x (px)    646.45        3.81                 640.00
  principal point y (px)    354.53        3.26                 360.00
  radial distortion k1    -0.26488     0.00854                0.00000
  radial distortion k2     0.08811     0.00751                0.00000
  overall error (px)         0.275

Views  corners  tilt (deg)  error (px)
  v1        54           9       0.299
  v2        54          10       0.285
  v3        54           9       0.260
  v4        54          10       0.261
  v5        54           9       0.293
  v6        54           9       0.251

Corners in each part of the frame
      A   B   C   D
  1  29  15  17  29
  2  18  59  59  16
  3  28  13  12  29

Views needed
  1. Add two views with the board close to the camera: one turned 30 degrees left or right, and one turned 30 degrees up or down. The focal length is uncertain by 1.65%, over the limit of 1.00%.

FAIL
