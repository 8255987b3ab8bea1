# Drone Lens Calibrator

This command measures a camera's lens, so that straight roads look straight in its pictures. You give it
the pixel positions of a checkerboard's corners, seen from several angles. It prints the focal length and
the distortion, says whether the camera passes, and if it doesn't, says which extra views to take.

It estimates each view's perspective mapping, derives a first camera model by Zhang's method, and refines
that together with the distortion and the board's poses. [NOTES.md](NOTES.md) has the exact rules.

## Taking the pictures
- **Lock the focus,** and the zoom, before the first view. Refocusing changes the focal length.
- **Tilt the board three ways,** by about 30 degrees: say to the left, to the right and upward. There's
  no calibration unless three boards are each at least 10 degrees from the other two. Moving the board or
  spinning it in its own plane doesn't count.
- Use a flat, true board, and hold it still. Take six views or more, some near the middle of the frame
  and some out to its corners.

## Running it
`stet build` writes the program to tmp/main. Give it the size of the pictures and a table of corners:

    tmp/main --frame 1280x720 examples/six-views.csv

```
Lens                         value  std. error  first model (Zhang)
  focal length x (px)      1001.45        1.66               993.69
  focal length y (px)      1004.98        1.54               908.31
  principal point x (px)    647.73        1.48               610.70
  principal point y (px)    354.47        1.67               337.33
  radial distortion k1    -0.25325     0.00225              0.00000
  radial distortion k2     0.08527     0.00290              0.00000
  overall error (px)         0.200

Views           corners  tilt (deg)  error (px)
  middle             54          30       0.187
  leaning            54          30       0.211
  top-left           53          32       0.188
  top-right          53          32       0.195
  bottom-left        53          32       0.216
  bottom-right       52          31       0.203

Corners in each part of the frame
      A   B   C   D
  1  27  19  16  27
  2  24  47  45  24
  3  27  16  20  27

PASS
```

An error is the root mean square distance from the corners to where the fitted lens puts them. The map
divides the frame into cells and counts the corners in each, since a lens is only measured where it has seen
corners. Without the two views on the right, the error is just as small, but the camera fails:

    grep -v right examples/six-views.csv | tmp/main --frame 1280x720 | tail -n 13

```
Corners in each part of the frame
      A   B   C    D
  1  27  19   5  [0]
  2  24  47  39  [0]
  3  27  16  10  [0]
  [0] is a required cell that's empty.

Views needed
  1. Add a view with corners in the top right of the frame: D1 (x 960-1279, y 0-239).
  2. Add a view with corners in the middle right of the frame: D2 (x 960-1279, y 240-479).
  3. Add a view with corners in the bottom right of the frame: D3 (x 960-1279, y 480-719).

FAIL
```

The exit code is 0 if the camera passes, 1 if it fails or gets no calibration, 2 for bad input or
options, and 3 if the report couldn't be written.

### The table
The input is a CSV table, from a file or standard input, with a line for each corner. `column` and
`row` number the corner on the board, and `x` and `y` are pixels from the picture's top left. A view
may show just part of the board. The squares' size doesn't matter, and other columns are ignored.

    view,column,row,x,y
    middle,0,0,428.84,208.66
    middle,1,0,485.32,211.81

### Options
| Option | Meaning |
|-|-|
| `--frame WIDTHxHEIGHT` | This is the pictures' size in pixels. It's required. |
| `--grid COLUMNSxROWS` | This sets the map's cells. It's 4x3 by default, and at most 26x26. |
| `--optional CELL` | This cell, such as `A1`, may be empty. Every other cell is required. It can be repeated. |
| `--min-share PERCENT` | Each required cell needs a *quota* of corners, from 1 to 100 percent of an even share. **Start with 10.** Without it, one corner is enough. |
| `--max-error PIXELS` | No view may have a larger error. It's 0.5 by default. |
| `--distortion radial\|full` | `radial`, the default, fits k1 and k2. `full` also fits k3, p1 and p2. |
| `--max-doubt PIXELS` | With `full`, no required cell may have more *doubt*, which is how uncertain the distortion is there. It's 2 by default. |

Choose `full` if your mapping software expects five distortion terms, if the lens sits off center or bends
the picture strongly, or if the report tells you to. It needs board corners near the frame's own corners.

## How sure it is
The rules for passing are proved, but the measurements that they judge are only tested. **So a camera can
pass with the wrong lens,** as [Known gaps](#known-gaps) says. `stet prove` checks the proofs, and
`stet test --scripts` runs the tests.

### What is proved
These hold for every run that prints a whole report. Each says where its proof stops.
- **The report is for your table and options.** The report and the exit code come from the table and the
  options that were read, and the lens is fitted with the chosen terms. Reading the options, and their
  defaults, are only tested.
- **No corner is lost.** If a table is accepted, each line of corners gives one corner, which is inside the
  frame and in the view that the line names. Turning a line's text into a name and numbers is only tested,
  and so is that a good table is accepted.
- **Each corner is counted in exactly one cell,** the one that has its pixel. The printed map is made from
  every cell's counts, including those of unusable views. Its layout, labels and brackets are only tested.
- **Fewer than three usable views give no calibration.** A usable view has at least 6 corners, and isn't an
  exact copy of another. Finding corners that are in line, or a copy that's edited, renumbered or in another
  order, is only tested, and so is that a good view is usable.
- **A camera never passes with an empty required cell,** whatever `--min-share` is. Only the corners of
  usable views fill a cell.
- **The quota is `--min-share` percent of an even share,** rounded down and at least 1, or 1 without the
  option. A required cell is short of corners exactly when it's under the quota, and the quota never changes
  the lens, its errors or a cell's count.
- **A camera passes exactly when all of these hold.** It has a calibration, both focal lengths' standard
  errors are within 1%, and no usable view is over the error limit. No required cell is short, or partly out
  of the fitted lens's reach. With `full`, the doubt at each corner pixel of each required cell is within the
  limit. Working out the errors, the standard errors, the lens's reach, those pixels and their doubts is only
  tested.
- **The last line is `PASS`, and the exit code is 0, exactly when the camera passes.** That no other line
  says `PASS` is only tested.
- **You're told to run again with `full` only if it fits,** so that it calibrates the same usable views with
  each one within the limit. That you're told so when, and only when, `radial` would blame views is only
  tested, and so is that no other run spends time trying `full`.
- **A view is picked as the one that spoils the rest only if it does.** The table without it gets a
  calibration with each usable view within the limit, and that's so of no other usable view. That the advice
  names that view, that the last line says so, and that one is picked whenever it should be, are only tested.

### What is checked on every run
The program checks what comes out of its numerical work, and it's proved that there's no calibration unless
all of these hold:
- Each usable view's mapping misses by at most 10% of its corners' spread, and isn't edge-on. For a
  very wide lens, that may be after its distortion is taken out. Measuring those is only tested.
- Three of the boards, as they were fitted, are each at least 10 degrees from the other two.
- The principal point is in the frame, and both focal lengths' standard errors are within 4%.
- Some of the usable views, fitted by themselves, pass those checks with no misfit among them, though
  they need only two directions. A *misfit* is a view whose error is far above the median view's, or above
  what its noise explains. Working out that median and that noise is only tested.

The program also stops with a panic at a bad index, an integer overflow, or a corner that's outside the
frame when it's counted.

### What is only tested
It's only tested that good views get a calibration, that views which really face fewer than three ways
get none, and that the fitted lens is the true one. So is the rest of what's printed: the lens's numbers, the
views' errors, the lines under the map, and the advice, including that it names every view and cell at fault.

The tests photograph boards through known lenses, long to very wide, and expect those lenses back within
their standard errors. They expect no calibration from boards that face two ways, or from parallel ones, even
with a dome, a misplaced corner, misnumbered rows or a rolling shutter. With `full` they do the same through
decentered lenses, for plain parallel boards and a rolling shutter, and compare the doubts with the scatter
of repeated sessions.

## Known gaps
No real camera has been tried. The figures come from simulations.

### The board and the camera
Standard errors and doubts count only random noise.
- A bowed, misprinted or moving board can pass, with a focal length that's 3% to 5% out. A tighter
  `--max-error` catches more of those.
- A camera that refocuses between views can pass, sometimes over 1.5% out.
- `radial` can pass a decentered or strongly curved lens without a word, though it's several pixels out at
  the frame's edges, or its principal point is 27 px out.
- Without `--min-share`, views that barely reach the outer cells can pass, with a lens that's several pixels
  out there.
- The principal point's standard error has no limit, and with `radial` nor has the distortion's. A long
  lens, of 9,000 px on a frame of 1280, can pass with a principal point that's 250 px out, which its
  standard error may understate. The fit can also miss the best lens if it's long, and then blame good views.
- Pixels that aren't square, by over 10%, can cost good views their calibration. More views help.
- The advice to run again with `full` can clear a bad view, such as one that a rolling shutter has
  sheared. The tangential terms then come out wrong.

### Facing three ways
- The directions are the fitted ones, so a bad view or a rolling shutter can still pass for a tilt. With
  one sheared view among boards that faced two ways, 1 of 500 sessions got a lens, 60% out, and it failed.
  None did of 1,000 domed sessions, or of 500 parallel ones behind a rolling shutter. Behind strong
  barrel distortion, a rolling shutter has passed for a second direction in about 1 of 1,000 sessions.
- A third direction that's barely 10 degrees from another adds little. Through a slightly decentered
  lens, such views have passed 3.4% out.
- A picture that's given again with different rounding counts as another view, and its corners count
  again. It adds no direction.

### Wide lenses
Of 1,500 six-view sessions at 750 to 1,100 px on a frame of 1920x1080, each that had
usable views facing three ways got the true lens.
- The fit is still a search. It missed the best lens in up to 6 of 1,000 harsher sessions, with as few as
  three views, focal lengths down to 550 px, and decentering. It may then blame good views, or give a
  wrong lens with standard errors that are too small.
- The extra search for a wide lens supposes about square pixels.
- A good board at the very edge can be squeezed so much that it's listed as unusable.

### One bad view
A good view can still be the first retake if there are over 20 usable views, if two
are bad, if the table has a copy of the bad one, or if the rest don't face three ways without it. Trying
20 views of a large board can take half a minute.

### Long sessions
On four cores, 2,000 clean views of a 9x6 board take 1 to 8 seconds, which
`PROGRAM=tmp/main slow/speed.py` measures. To keep to that, a long session gives up sooner on a slow
start. That can change which first model is shown, or the reason given for views that barely determine
the lens. Beyond 2,000 views that face just two ways, the time grows with the cube of their number.
