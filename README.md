# Drone Lens Calibrator

Recovers a camera's focal length and lens distortion from checkerboard corners, and says which extra
views are needed. It estimates each view's perspective mapping, derives a first camera model by
Zhang's method, and refines that together with the distortion and the board's poses.

## Taking the pictures
- **Lock the focus,** and the zoom, before the first view. Refocusing changes the focal length.
- **Tilt the board three ways,** by about 30 degrees: say to the left, to the right and upward. There's
  no calibration unless three boards are each at least 10 degrees from the other two. Moving the board or
  spinning it in its own plane doesn't count.
- Use a flat, true board, and hold it still. Take six views or more, some near the middle of the frame
  and some out to its corners.

## Running it
    stet build
    tmp/main --frame 1280x720 examples/six-views.csv

The input is a CSV table, from a file or standard input, with a line for each corner. `column` and
`row` number the corner on the board, and `x` and `y` are pixels from the picture's top left. A view
may show just part of the board. The squares' size doesn't matter. Other columns are ignored, whatever
their names.

    view,column,row,x,y
    middle,0,0,428.84,208.66
    middle,1,0,485.32,211.81

| Option | Meaning |
|-|-|
| `--frame WIDTHxHEIGHT` | The pictures' size in pixels. It's required. |
| `--grid COLUMNSxROWS` | The coverage cells, 4x3 by default and at most 26x26. |
| `--optional CELL` | A cell that may be empty, such as `A1`. It can be repeated. |
| `--min-share PERCENT` | A quota of corners for each required cell, from 1 to 100 percent of an even share. Try 10 first. Without it, one corner is enough. |
| `--max-error PIXELS` | The most error that any view may have, 0.5 by default. |
| `--distortion radial\|full` | The terms to fit: k1 and k2 by default, or with `full` also k3, p1 and p2. |
| `--max-doubt PIXELS` | The most doubt that a required cell may have, 2 by default. It needs `full`. |

The exit code is 0 if the camera passes, 1 if it fails or gets no calibration, 2 for bad input or
options, and 3 if the report couldn't be written. The example passes. Without two of its views it
doesn't, though its error is just as small:

    grep -v right examples/six-views.csv | tmp/main --frame 1280x720

```
Lens                         value  std. error  first model (Zhang)
  focal length x (px)       999.00        1.83              1005.21
  focal length y (px)      1002.92        1.69               954.46
  principal point x (px)    648.81        2.23               534.49
  principal point y (px)    355.50        1.95               339.16
  radial distortion k1    -0.25204     0.00291              0.00000
  radial distortion k2     0.08340     0.00356              0.00000
  overall error (px)         0.200

Views          corners  tilt (deg)  error (px)
  middle            54          30       0.187
  leaning           54          30       0.210
  top-left          53          32       0.187
  bottom-left       53          32       0.216

Corners in each part of the frame
      A   B   C    D
  1  27  19   5  [0]
  2  24  47  39  [0]
  3  27  16  10  [0]
  [0] is a required cell that's empty.

Views needed
  1. Add a view with corners in the top right of the frame: D1 (x 960-1279, y 0-239).
  2. Add a view with corners in the middle right of the frame: D2 (x 960-1279, y 240-479).
  3. Add a view with corners in the bottom right of the frame: D3 (x 960-1279, y 480-719).

FAIL
```

An error is the root mean square distance from the corners to where the model puts them. The model
puts a point (X, Y, Z) at (cx + fx·u·d, cy + fy·v·d), where u = X/Z, v = Y/Z, r² = u² + v² and
d = 1 + k1·r² + k2·r⁴. [NOTES.md](NOTES.md) says exactly what makes a view usable and a camera pass.

## When one view spoils the rest
A misnumbered view can bend the fit until good views have larger errors than its own. So before it
blames any of up to 20 usable views, the command tries the table without each one. If the others fit
without just one, and that isn't already the first retake of a `FAIL`, it's the only retake:

    tmp/main --frame 1920x1080 test/cases/misnumbered.csv

```
Views needed
  1. Retake v7: without it, the other views fit within the limit.

NO CALIBRATION: one view doesn't fit the others
```

## A quota for each cell
Timid views that barely reach the outer cells can pass, with a lens that's several pixels out there.
`--min-share` asks for more than one corner in each required cell. **Start with `--min-share 10`.**

An even share is the usable views' corners divided by the number of cells, optional ones included. The
quota is PERCENT of that, rounded down, and at least 1. So 295 corners in 12 cells give a quota of 9 at
40, and of 10 at 41. A required cell that's under the quota is *short*: it fails the camera, and the
advice asks for a view there. These views pass without the option:

    tmp/main --frame 1280x720 --min-share 10 test/cases/timid.csv

```
Corners in each part of the frame
       A   B   C    D
  1  [2]  49  35  [1]
  2   25  89  93   32
  3    7  17  21    7
  [n] is a required cell that's under the quota of 3.
```

Each usable view adds to the even share, so a new one can leave another cell short. Near 100, the
corners have to be spread almost evenly.

## Decentered and strongly curved lenses
Choose `--distortion full` if your mapping software expects five distortion terms, if the lens sits off
center or bends the picture strongly, or if the report tells you to. It does that when `radial` would
blame views that `full` fits within the limit. But `radial` can also pass such a lens while it's several
pixels out at the frame's edges, and then it says nothing.

With `full`, d = 1 + k1·r² + k2·r⁴ + k3·r⁶, and a point lands at

    x = cx + fx·(u·d + 2·p1·u·v + p2·(r² + 2u²))
    y = cy + fy·(v·d + p1·(r² + 2v²) + 2·p2·u·v)

**`full` needs board corners near the frame's own corners,** since more terms go wilder beyond the last
corner seen. One corner in each cell isn't enough. Each required cell that isn't folded gets a *doubt*:
the largest standard error, in pixels, that the five terms leave at its four corner pixels. The report's
`worst doubt (px)` is the largest of those, or `-` if there's none. A doubt over `--max-doubt` fails the
camera, and the advice says where to add a view. These views fail in all four corners of the frame:

    tmp/main --frame 1280x720 --distortion full test/cases/short-of-corners.csv

## How sure it is
The rules for passing are proved, but the measurements that they judge are only tested. **So a camera can
pass with the wrong lens,** as [Known gaps](#known-gaps) says.

**Proved,** for every run that prints a whole report:

| What's proved | Where the proof stops, and tests take over |
|-|-|
| The report and the exit code are for the table and the options that were read, and the lens is fitted with the chosen distortion terms. | Reading the options, and their defaults. |
| If a table is accepted, each line of corners gives one corner. It's in the view that the line names, and inside the frame. | Turning a line's text into a name and numbers, and that a good table is accepted. |
| Each corner is counted in exactly one coverage cell, the one that has its pixel. The printed map is made from every cell's counts, including the `+n` of unusable views. | Lining up the map's columns, its letters and numbers, and which cells get brackets. |
| A camera never passes with a required cell that has no usable view's corner, whatever `--min-share` is. | |
| The quota is `--min-share` percent of an even share, rounded down and at least 1, or 1 without the option. A required cell is short exactly when it's under the quota. | |
| The quota never changes the lens, its errors or a cell's count. | |
| Fewer than three usable views give no calibration. A usable view has at least 6 corners, and isn't an exact copy of another. | Finding corners that are in line, or a copy that's edited, renumbered or in another order, and that a good view is usable. |
| A camera passes exactly when it has a calibration, both focal lengths' standard errors are within 1%, no usable view is over the error limit, and every required cell is good. A good cell isn't short, and isn't *folded* (partly out of the fitted lens's reach). With `full`, its doubt is within the limit too. | Working out the errors, the standard errors and which cells are folded. |
| With `full`, a camera never passes while the doubt at a corner pixel of a required cell is over the limit. | Finding those pixels, and working out their doubts. |
| The advice says to run again with `full` only if `full` calibrates the same usable views with each one within the limit. | That it says so when, and only when, `radial` would blame views, and that no other run spends time trying `full`. |
| A view is picked as the odd one only if the table without it gets a calibration with each usable view within the limit, and that's so of no other usable view. | That the advice and the last line name that view, and that one is picked whenever it should be. |
| The report's last line is `PASS`, and the exit code is 0, exactly when the camera passes. | That no other line says `PASS`. |

The rest of what's printed is only tested. That's the lens's numbers, the views' errors, the lines under
the map, and the advice, including that it names every view and cell that's at fault.

**Checked on every run.** The program checks what comes out of its numerical work, and it's proved that
there's no calibration unless all of these hold:
- Each usable view's mapping misses by at most 10% of its corners' spread, and isn't edge-on. For a
  very wide lens, that may be after its distortion is taken out. Measuring those is only tested.
- Three of the boards, as they were fitted, are each at least 10 degrees from the other two.
- The principal point is in the frame, and both focal lengths' standard errors are within 4%.
- Some of the usable views, fitted by themselves, pass those checks with no misfit among them, though
  they need only two directions. A *misfit* is a view whose error is far above the median view's, or above
  what its noise explains. Working out that median and that noise is only tested.

**Only tested:** that good views get a calibration, that views which really face fewer than three ways
get none, and that the fitted lens is the true one. The tests photograph boards through known lenses,
long to very wide, and expect those lenses back within their standard errors. They expect no calibration
from boards that face two ways, or from parallel ones, even with a dome, a misplaced corner, misnumbered
rows or a rolling shutter. With `full` they do the same through decentered lenses, for plain parallel
boards and a rolling shutter, and compare the doubts with the scatter of repeated sessions.

**Checked at run time,** by a panic: indexes, integer overflow, and that a corner is inside the frame
when it's counted.

## Known gaps
No real camera has been tried. The figures come from simulations.

**The board and the camera.** Standard errors and doubts count only random noise.
- A bowed, misprinted or moving board can pass, with a focal length that's 3% to 5% out. A tighter
  `--max-error` catches more of those.
- A camera that refocuses between views can pass, sometimes over 1.5% out.
- `radial` can pass a decentered lens without a word, with a principal point that's 27 px out.
- The principal point's standard error has no limit, and with `radial` nor has the distortion's. A long
  lens, of 9,000 px on a frame of 1280, can pass with a principal point that's 250 px out, which its
  standard error may understate. The fit can also miss the best lens if it's long, and then blame good views.
- Pixels that aren't square, by over 10%, can cost good views their calibration. More views help.
- The advice to run again with `full` can clear a bad view, such as one that a rolling shutter has
  sheared. The tangential terms then come out wrong.

**Three ways.**
- The directions are the fitted ones, so a bad view or a rolling shutter can still pass for a tilt. With
  one sheared view among boards that faced two ways, 1 of 500 sessions got a lens, 60% out, and it failed.
  None did of 1,000 domed sessions, or of 500 parallel ones behind a rolling shutter. Behind strong
  barrel distortion, a rolling shutter has passed for a second direction in about 1 of 1,000 sessions.
- A third direction that's barely 10 degrees from another adds little. Through a slightly decentered
  lens, such views have passed 3.4% out.
- A picture that's given again with different rounding counts as another view, and its corners count
  again. It adds no direction.

**Wide lenses.** Of 1,500 six-view sessions at 750 to 1,100 px on a frame of 1920x1080, each that had
usable views facing three ways got the true lens.
- The fit is still a search. It missed the best lens in up to 6 of 1,000 harsher sessions, with as few as
  three views, focal lengths down to 550 px, and decentering. It may then blame good views, or give a
  wrong lens with standard errors that are too small.
- The extra search for a wide lens supposes about square pixels.
- A good board at the very edge can be squeezed so much that it's listed as unusable.

**One bad view.** A good view can still be the first retake if there are over 20 usable views, if two
are bad, if the table has a copy of the bad one, or if the rest don't face three ways without it. Trying
20 views of a large board can take half a minute.

**Long sessions.** On four cores, 2,000 clean views of a 9x6 board take 1 to 8 seconds, which
`PROGRAM=tmp/main slow/speed.py` measures. To keep to that, a long session gives up sooner on a slow
start. That can change which first model is shown, or the reason given for views that barely determine
the lens. Beyond 2,000 views that face just two ways, the time grows with the cube of their number.
