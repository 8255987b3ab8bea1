Lens                         value  std. error  first model (Zhang)
  focal length x (px)      1001.45        1.66               993.69
  focal length y (px)      1004.98        1.54               908.31
  principal point x (px)    647.73        1.48               610.70
  principal point y (px)    354.47        1.67               337.33
  radial distortion k1    -0.25325     0.00225              0.00000
  radial distortion k2     0.08527     0.00290              0.00000
  overall error (px)         0.200

Views           corners  tilt (deg)  error (px)
  middle             54          30       0.187
  leaning            54          30       0.211
  top-left           53          32       0.188
  top-right          53          32       0.195
  bottom-left        53          32       0.216
  bottom-right       52          31       0.203

Corners in each part of the frame
      A   B   C   D
  1  27  19  16  27
  2  24  47  45  24
  3  27  16  20  27

PASS
