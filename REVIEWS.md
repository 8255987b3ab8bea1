# Reviews

## 2027-01-07, of commit 9ffbd80

**Tried:** about 100,000 simulated sessions, with long to very wide lenses, both distortions, scraps of
boards, and parallel boards with a dozen kinds of fault. Also odd, doubled and cut-off tables, bad
options, and sessions of 1,000 views. The 16 given cases match. So did the map, the quota, the advice
and the exit code in 1,000 runs against a separate model of `--min-share`. Nothing panicked.

The examples below come from this `views.py`, which photographs a 9x6 board with no noise but rounding:

```python
import sys
from math import sin, cos, radians
f, k1, k2, dome, *views = eval(sys.argv[1])
print("view,column,row,x,y")
for n, (yaw, pitch, X, Y, Z, *slip) in enumerate(views, 1):
    a, b, (sx, sy) = radians(yaw), radians(pitch), slip or (0, 0)
    for row in range(6):
        for column in range(9):
            x, y = column - 4, row - 2.5
            z = dome * (x * x + y * y)
            y, z = y * cos(b) - z * sin(b), y * sin(b) + z * cos(b)
            x, z = x * cos(a) - z * sin(a), x * sin(a) + z * cos(a)
            u, v = (x + X) / (z + Z), (y + Y) / (z + Z)
            s = u * u + v * v
            d = f * (1 + k1 * s + k2 * s * s)
            x, y = round(960 + d * (u + sx * v), 2), round(540 + d * v * (1 + sy), 2)
            if 0 <= x < 1920 and 0 <= y < 1080: print(f"v{n},{column},{row},{x},{y}")
```

    python3 views.py 'INPUT' | tmp/main --frame 1920x1080

### Bug 1. Perfect views through a wide lens get the wrong lens, and it can pass
Input: a flat, still board, tilted 15 degrees in six ways, through a lens that sees 124 degrees from
corner to corner.

    850,-.3,.06,0,(7,-13,-15,-5,12),(13,8,10,3,8),(-14,-6,25,-10,18),(-10,11,-14,6,12),(-15,2,0,1,9),(14,4,0,0,11)

- **Right answer:** a focal length of 850, k1 = -0.3 and k2 = 0.06, by rule 6 of NOTES.md. That lens
  fits to 0.004 px, and the program finds it if v2 is left out.
- **It did:** `PASS`, with a focal length of 940.81 ± 3.66, k1 = -0.367 and an error of 0.214 px. That's
  11% out, or 25 standard errors. It passes with `--min-share 10` too.

More often, good views are blamed. These boards are tilted 30 degrees, as the advice asks:

    950,-.3,.05,0,(-3,30,-7,-5,9),(28,-12,9,5,9),(-28,-11,26,-15,19),(-30,-4,-20,9,19),(28,-11,0,0,9),(-29,-7,0,-1,8)

- **Right answer:** the true lens, no retakes, and a view for the empty A2.
- **It did:** gave v3 a tilt of 70 degrees, and asked for five retakes. `full` misses the lens too.

Of 6,000 such sessions, with focal lengths of 750 to 1,100, about 210 got a wrong lens or none. Of the
2,391 that passed, 17 had a focal length over 3% out. It also happens with 0.15 px of noise.

### Bug 2. A domed board that always faces the same way passes
Input: five views with exactly the same tilt. The board's corners stand 0.11 squares off its middle,
which is 3 mm if the squares are 30 mm.

    1500,-.25,.08,-.005,(11,9,-8,-4,19),(11,9,8,5,20),(11,9,7,-4,17),(11,9,-9,5,22),(11,9,0,0,18)

- **Right answer:** no calibration, by SPEC.md and rule 2. That's the answer with `full`, or with a flat
  board (0 for -.005).
- **It did:** `PASS`, with a focal length of 1883.12 ± 5.46 for a true 1500, a principal point that's
  244 px out, and an error of 0.200 px. It passes with `--min-share 10` too.

Of 1,500 sessions with parallel boards domed by 0.02 to 0.13 squares, 51 got a lens and 27 passed, all
12% to 27% out. With `full`, 55 got a lens and none passed. NOTES.md allows that some faults pass for a
tilt, but it names only a rolling shutter, and puts a bowed board's harm at "several percent".

### Bug 3 (minor). Two ignored columns with the same name get the table refused
    sed 's/$/,a,b/;1s/a,b/note,note/' examples/six-views.csv | tmp/main --frame 1280x720

- **Right answer:** `PASS`, since NOTES.md says that other columns are ignored.
- **It did:** exited with 2, saying "two columns have the same name, on line 1".

### Known gaps, for the owner to decide
README.md or NOTES.md names each of these. The first four are of 300 sessions each, at 1280x720, with
six well-tilted views, 0.15 px of noise and the default options.
- **A bowed or misprinted board passes.** Bowed by 0.05 squares, 28 passed, with focal lengths up to
  4.6% out. With squares 1% too wide, 293 passed, up to 3.1% out. Should the default limit be tighter?
- **`radial` passes a decentered lens without a word.** With p1 = 0.002 and p2 = -0.002, 277 passed, with
  principal points up to 27 px out. Should it always try `full`?
- **A long lens passes with a poor principal point.** At 9,000 px, 136 passed, up to 141 px out. Should
  its standard error have a limit?
- **Two pictures are enough to pass,** if one is given again with different rounding. With two views of
  a large board and such a copy in place of the six, 245 passed. Their focal lengths were within 0.7%.
- **A rolling shutter can give parallel boards a lens,** even without strong barrel distortion. This
  prints a focal length of 36987 for a true 1400. It's rare, and I saw no pass. In 2 of some 1,500
  sessions `full` gave such a lens where `radial` gave none, which goes against rule 8.

      1400,-.15,0,0,(0,0,4,-2,10,.03,-.03),(0,0,-2,-1,11),(0,0,4,1,11)

## 2027-01-07, second review, of commit 8485ca7

**Tried,** where the first review didn't look: boards that face just two ways, lenses with little or no
distortion, and one bad view among good ones. Also pincushion lenses, off-center and non-square sensors,
frames of 160x120 to 20 MP, mirrored numbering, spreadsheet quirks, and up to 3,000 views (51 s at
worst). Nothing panicked. In 400 good sessions, the lens, its standard errors and the worst doubt matched
a separate fit, and shuffling the lines changed nothing. None of 6,000 sessions with flat, parallel boards
got a lens. The first review's bugs are still open, so these are numbered on from them.

The examples come from this `shots.py`, which photographs a flat 9x6 board. `p` is both p1 and p2.

```python
import random, sys
from math import sin, cos, radians
f, k1, p, noise, seed, *views = eval(sys.argv[1])
random.seed(seed)
print("view,column,row,x,y")
for n, (yaw, pitch, X, Y, Z) in enumerate(views, 1):
    a, b = radians(yaw), radians(pitch)
    for row in range(6):
        for column in range(9):
            x, y, z = column - 4, (row - 2.5) * cos(b), (row - 2.5) * sin(b)
            x, z = x * cos(a) - z * sin(a), x * sin(a) + z * cos(a)
            u, v = (x + X) / (z + Z), (y + Y) / (z + Z)
            s = u * u + v * v
            d = 1 + k1 * s + 2 * p * (u + v)
            x = round(960 + f * (u * d + p * s) + random.gauss(0, noise), 2)
            y = round(540 + f * (v * d + p * s) + random.gauss(0, noise), 2)
            if 0 <= x < 1920 and 0 <= y < 1080: print(f"v{n},{column},{row},{x},{y}")
```

    python3 shots.py 'INPUT' | tmp/main --frame 1920x1080

### Bug 4. Views that face two ways can pass with a focal length that's 41% out
Input: a lens with no distortion, and 0.2 px of noise. Three boards face the camera, and three are turned
45 degrees.

    900,0,0,.2,133,(0,0,-8,-4,10),(45,0,6,4,8),(0,0,7,-3,9),(45,0,-6,4,9),(0,0,-1,-1,12),(45,0,-1,0,10)

- **Right answer:** no calibration, since the views don't determine the lens, and advice to add views.
  That's the answer with no noise (0 for .2). One more view, `(0,30,0,0,10)`, gives the true 900.
- **It did:** `PASS`, with a focal length of 1272.72 ± 4.54, which is 82 standard errors out and breaks
  rule 6 of NOTES.md. The principal point's x is 1827 for a true 960, and the turned boards' tilts are 88
  and 89 degrees. It passes with `--min-share 10` too. `full` prints the same focal length, but fails it.

With seeds 1 to 400 in place of 133, 25 got a lens and 5 passed. All 25 were over 30% out. Steeper boards
pass more often: 10 of 150 sessions of 20 views at 0 and 55 degrees did, all wrongly. More views of the
same two kinds don't cure it, and sessions of 60 and 400 have passed. At 30 degrees I saw wrong lenses
with small standard errors, but no pass. Nor did I see one with k1 = -0.003, so it takes a lens that's
almost free of distortion, or pictures that the camera has already straightened.

### Bug 5. A slightly decentered lens passes 19% out, if the views face two ways
Input: k1 = -0.02 and p1 = p2 = 0.002, with no noise. Three boards face the camera, and three are tilted
28 degrees.

    1500,-.02,.002,0,0,(0,0,-6,-3,13),(20,20,6,4,13),(0,0,7,-4,14),(20,20,-8,5,18),(0,0,1,0,11),(20,20,0,0,17)

- **Right answer:** a focal length near 1500, by rule 6, or a failure that asks for more tilts. It fails so
  with `full`, or with a centered lens. One more view, `(-30,0,0,0,13)`, gives 1500.81 with `radial`.
- **It did:** `PASS`, with a focal length of 1786.11 ± 14.92, a principal point that's 171 px out, and an
  error of 0.071 px. It passes with `--min-share 10` too.

This is far commoner than bug 4. I ran 1,000 sessions of 5 to 10 views that faced two ways, with 0.15 px of
noise, k1 from 0 to -0.05, and p1 and p2 within ±0.002. Of the 212 that passed, 80 were over 5% out, and
the worst 16%. `full` passed none of those 80. README.md warns that `radial` can pass a decentered lens,
but puts the harm at "several pixels" at the frame's edges.

### Bug 6. One misnumbered view gets the good ones retaken first
Input: seven good views, tilted 30 degrees, which pass with or without v7. Then v7's rows are numbered in
twos, by putting `awk -F, -v OFS=, '$1=="v7"{$3*=2}1'` in the pipe.

    1810,-.1,0,.15,1,(-27,12,-6,-5,21),(-28,-10,8,4,18),(-7,29,6,-4,17),(-29,6,-7,4,16),(6,29,0,0,15),(-17,-25,-1,0,16),(27,-13,0,0,17)

- **Right answer:** advice that starts with v7, the only view that needs retaking.
- **It did:** asked for all seven retakes, with v5 first and v7 last, and said "Start with the first
  retake, since one bad view raises the others' errors". Retaking them (another seed) gives the same
  list. v7 does come first once the two views of step 8 are added.

Of 420 passing sessions that were given one such view, 49 put a good view first. Three were told that
"the views all face the same way", though the boards were tilted 30 degrees in random directions. No camera
passed. A whole view with one misplaced corner was always named first, or set aside.

### Known gaps, for the owner to decide
- **The advice to run again with `full` can clear a bad view.** I added one view that was sheared by up to
  3%, as by a rolling shutter, to good sessions through a centered lens. Of the 116 that then failed, 21 were
  told to run again, and not to retake it. The one that I followed passed, with p1 = -0.0033 ± 0.0003 for
  a true 0. That's as the ticket asked. Should the step also name the view, if only one is over the limit?
- **A camera that refocuses between views can pass.** With one view's focal length changed by 3% or more,
  144 of 420 sessions passed, and 3 of those were over 1.5% out. Should README.md say to lock the focus?
- **Pixels that aren't square can cost good views their calibration.** That's the rule in NOTES.md on
  focal lengths over 1.1 times each other, as in 720x480 video. With three good views and such
  pixels, 169 of 500 sessions were told that the views don't determine the lens, against none with square
  pixels. With five to nine views, 12 of 500 were. Does the factory have such cameras? These views pass
  as they are, but get no calibration after `awk -F, -v OFS=, 'NR>1{$4=960+($4-960)*.889}1'`:

      1500,-.1,0,0,0,(30,0,-1,0,8),(0,30,1,0,8),(30,0,1,0,7)
