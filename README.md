# Drone Lens Calibrator

Recovers a camera's focal length and lens distortion from checkerboard corners, and says which extra
views are needed. It estimates each view's perspective mapping, derives a first camera model by
Zhang's method, and refines that together with the radial distortion and the board's poses.

## Running it
    stet build
    tmp/main --frame 1280x720 examples/six-views.csv

The input is a CSV table, from a file or standard input, with a line for each corner. `column` and
`row` number the corner on the board, and `x` and `y` are pixels from the picture's top left. A view
may show just part of the board. The squares' size doesn't matter.

    view,column,row,x,y
    middle,0,0,428.84,208.66
    middle,1,0,485.32,211.81

| Option | Meaning |
|-|-|
| `--frame WIDTHxHEIGHT` | The pictures' size in pixels. It's required. |
| `--grid COLUMNSxROWS` | The coverage cells, 4x3 by default and at most 26x26. |
| `--optional CELL` | A cell that may be empty, such as `A1`. It can be repeated. |
| `--max-error PIXELS` | The most error that any view may have, 0.5 by default. |

The exit code is 0 if the camera passes, 1 if it fails or gets no calibration, 2 for bad input or
options, and 3 if the report couldn't be written. The example passes. Without two of its views it
doesn't, though its error is just as small:

    grep -v right examples/six-views.csv | tmp/main --frame 1280x720

```
Lens                         value  std. error  first model (Zhang)
  focal length x (px)       999.00        1.83              1005.21
  focal length y (px)      1002.92        1.69               954.46
  principal point x (px)    648.81        2.23               534.49
  principal point y (px)    355.50        1.95               339.16
  radial distortion k1    -0.25204     0.00291              0.00000
  radial distortion k2     0.08340     0.00356              0.00000
  overall error (px)         0.200

Views          corners  tilt (deg)  error (px)
  middle            54          30       0.187
  leaning           54          30       0.210
  top-left          53          32       0.187
  bottom-left       53          32       0.216

Corners in each part of the frame
      A   B   C    D
  1  27  19   5  [0]
  2  24  47  39  [0]
  3  27  16  10  [0]
  [0] is a required cell that's empty.

Views needed
  1. Add a view with corners in the top right of the frame: D1 (x 960-1279, y 0-239).
  2. Add a view with corners in the middle right of the frame: D2 (x 960-1279, y 240-479).
  3. Add a view with corners in the bottom right of the frame: D3 (x 960-1279, y 480-719).

FAIL
```

An error is the root mean square distance from the corners to where the model puts them. The model
puts a point (X, Y, Z) at (cx + fx·u·d, cy + fy·v·d), where u = X/Z, v = Y/Z, r² = u² + v² and
d = 1 + k1·r² + k2·r⁴. [NOTES.md](NOTES.md) says exactly what makes a view usable and a camera pass.

## How sure it is
**Proved,** for every set of views that gets a report:
- Each corner is counted in exactly one coverage cell, the one that has its pixel.
- A camera never passes with a required cell that has no usable view's corner, and exactly those
  cells are found to be empty.
- Fewer than three usable views give no calibration.
- There's no calibration unless two of the boards, as they were fitted, are at least 10 degrees
  from parallel.
- A camera never passes with a usable view whose computed error is over the limit.
- After a report, the exit code is 0 only if the camera passes.

**Only tested:** reading the table and the options, deciding which views are usable, the printing of
the report and its advice, and all of the numerical work, including the boards' fitted directions and
the errors. The tests photograph boards through known lenses, and expect those lenses back within
their standard errors, and no calibration from parallel boards. No real camera has been tried.

**Checked at run time:** indexes, integer overflow, and that a corner is inside the frame when it's
counted.
