# Reviews

## 2027-01-07, of commit 9ffbd80

**Tried:** about 100,000 simulated sessions, with long to very wide lenses, both distortions, scraps of
boards, and parallel boards with a dozen kinds of fault. Also odd, doubled and cut-off tables, bad
options, and sessions of 1,000 views. The 16 given cases match. So did the map, the quota, the advice
and the exit code in 1,000 runs against a separate model of `--min-share`. Nothing panicked.

The examples below come from this `views.py`, which photographs a 9x6 board with no noise but rounding:

```python
import sys
from math import sin, cos, radians
f, k1, k2, dome, *views = eval(sys.argv[1])
print("view,column,row,x,y")
for n, (yaw, pitch, X, Y, Z, *slip) in enumerate(views, 1):
    a, b, (sx, sy) = radians(yaw), radians(pitch), slip or (0, 0)
    for row in range(6):
        for column in range(9):
            x, y = column - 4, row - 2.5
            z = dome * (x * x + y * y)
            y, z = y * cos(b) - z * sin(b), y * sin(b) + z * cos(b)
            x, z = x * cos(a) - z * sin(a), x * sin(a) + z * cos(a)
            u, v = (x + X) / (z + Z), (y + Y) / (z + Z)
            s = u * u + v * v
            d = f * (1 + k1 * s + k2 * s * s)
            x, y = round(960 + d * (u + sx * v), 2), round(540 + d * v * (1 + sy), 2)
            if 0 <= x < 1920 and 0 <= y < 1080: print(f"v{n},{column},{row},{x},{y}")
```

    python3 views.py 'INPUT' | tmp/main --frame 1920x1080

### Bug 1. Perfect views through a wide lens get the wrong lens, and it can pass
Input: a flat, still board, tilted 15 degrees in six ways, through a lens that sees 124 degrees from
corner to corner.

    850,-.3,.06,0,(7,-13,-15,-5,12),(13,8,10,3,8),(-14,-6,25,-10,18),(-10,11,-14,6,12),(-15,2,0,1,9),(14,4,0,0,11)

- **Right answer:** a focal length of 850, k1 = -0.3 and k2 = 0.06, by rule 6 of NOTES.md. That lens
  fits to 0.004 px, and the program finds it if v2 is left out.
- **It did:** `PASS`, with a focal length of 940.81 ± 3.66, k1 = -0.367 and an error of 0.214 px. That's
  11% out, or 25 standard errors. It passes with `--min-share 10` too.

More often, good views are blamed. These boards are tilted 30 degrees, as the advice asks:

    950,-.3,.05,0,(-3,30,-7,-5,9),(28,-12,9,5,9),(-28,-11,26,-15,19),(-30,-4,-20,9,19),(28,-11,0,0,9),(-29,-7,0,-1,8)

- **Right answer:** the true lens, no retakes, and a view for the empty A2.
- **It did:** gave v3 a tilt of 70 degrees, and asked for five retakes. `full` misses the lens too.

Of 6,000 such sessions, with focal lengths of 750 to 1,100, about 210 got a wrong lens or none. Of the
2,391 that passed, 17 had a focal length over 3% out. It also happens with 0.15 px of noise.

### Bug 2. A domed board that always faces the same way passes
Input: five views with exactly the same tilt. The board's corners stand 0.11 squares off its middle,
which is 3 mm if the squares are 30 mm.

    1500,-.25,.08,-.005,(11,9,-8,-4,19),(11,9,8,5,20),(11,9,7,-4,17),(11,9,-9,5,22),(11,9,0,0,18)

- **Right answer:** no calibration, by SPEC.md and rule 2. That's the answer with `full`, or with a flat
  board (0 for -.005).
- **It did:** `PASS`, with a focal length of 1883.12 ± 5.46 for a true 1500, a principal point that's
  244 px out, and an error of 0.200 px. It passes with `--min-share 10` too.

Of 1,500 sessions with parallel boards domed by 0.02 to 0.13 squares, 51 got a lens and 27 passed, all
12% to 27% out. With `full`, 55 got a lens and none passed. NOTES.md allows that some faults pass for a
tilt, but it names only a rolling shutter, and puts a bowed board's harm at "several percent".

### Bug 3 (minor). Two ignored columns with the same name get the table refused
    sed 's/$/,a,b/;1s/a,b/note,note/' examples/six-views.csv | tmp/main --frame 1280x720

- **Right answer:** `PASS`, since NOTES.md says that other columns are ignored.
- **It did:** exited with 2, saying "two columns have the same name, on line 1".

### Known gaps, for the owner to decide
README.md or NOTES.md names each of these. The first four are of 300 sessions each, at 1280x720, with
six well-tilted views, 0.15 px of noise and the default options.
- **A bowed or misprinted board passes.** Bowed by 0.05 squares, 28 passed, with focal lengths up to
  4.6% out. With squares 1% too wide, 293 passed, up to 3.1% out. Should the default limit be tighter?
- **`radial` passes a decentered lens without a word.** With p1 = 0.002 and p2 = -0.002, 277 passed, with
  principal points up to 27 px out. Should it always try `full`?
- **A long lens passes with a poor principal point.** At 9,000 px, 136 passed, up to 141 px out. Should
  its standard error have a limit?
- **Two pictures are enough to pass,** if one is given again with different rounding. With two views of
  a large board and such a copy in place of the six, 245 passed. Their focal lengths were within 0.7%.
- **A rolling shutter can give parallel boards a lens,** even without strong barrel distortion. This
  prints a focal length of 36987 for a true 1400. It's rare, and I saw no pass. In 2 of some 1,500
  sessions `full` gave such a lens where `radial` gave none, which goes against rule 8.

      1400,-.15,0,0,(0,0,4,-2,10,.03,-.03),(0,0,-2,-1,11),(0,0,4,1,11)
