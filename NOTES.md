# Notes

## Rules that must always hold
1. I get no calibration from fewer than three usable views.
2. I get no calibration from views that face fewer than three ways. If they all face the same way,
   that holds even if one of them is bad, and even with the extra terms and a decentered lens.
3. Each of my corners is counted in exactly one coverage cell, the one that it's in.
4. However small its error, a camera never passes with a required cell that's empty or under the quota,
   and I'm told of each such cell. With `full`, nor does it pass while a required cell's doubt is over
   my limit.
5. A camera never passes while one of its usable views is over the error limit.
6. The lens that I'm given is the one that took my pictures, as nearly as their noise allows, if
   the board was flat, square and still. That holds for a wide lens too.
7. I'm told to run again with `full`, or that the other views fit without one, only if that run really
   has every view within the limit.
8. The quota never changes my lens, its errors or a cell's count.

## Other rules

### The table
- A corner has to be in the frame (0 ≤ x < width, 0 ≤ y < height), its view has to have a name, and
  no view may give the same column and row twice. Otherwise the whole table is refused.
- Columns and rows run from 0 to 65535, and a frame's sides from 1 to 1,000,000 pixels.
- The table's columns may come in any order and case, and a view's lines needn't be together. Ignored
  columns may share a name, but one of the five that's named twice refuses the table.

### Usable views
- A view is unusable if it has fewer than 6 corners, all or all but one of them are on one line of
  the board, its mapping misses them by over 10% of their spread, the board is tilted more than about
  84 degrees, or it's a copy of an earlier usable view. That's when over half of the smaller one's
  positions are exactly those of the other.
- A mapping that misses by over 10% is made again with barrel distortion taken out of the corners. If
  it then misses by at most 8%, the view is judged by the new mapping, and that's the one whose error is
  shown.
- An unusable view is listed with its reason, after the usable ones, and doesn't stop a pass. Its corners
  are counted in their cells, but apart from the others, and don't fill a cell.
- A usable view is never dropped from the printed lens for its error.

### The fit
- The model puts a point (X, Y, Z) at the pixel below, where u = X/Z, v = Y/Z, r² = u² + v² and
  d = 1 + k1·r² + k2·r⁴ + k3·r⁶. With `radial`, and in every first model, k3, p1 and p2 are 0.

      x = cx + fx·(u·d + 2·p1·u·v + p2·(r² + 2u²))
      y = cy + fy·(v·d + p1·(r² + 2v²) + 2·p2·u·v)

- The fit starts from Zhang's model, from his with a centered principal point, and from guesses of a
  plain lens and a wide one. The report shows the start that ended best.
- In Zhang's model, a view that's under half as wide as the largest counts for less.
- The lens is also fitted from the middle of the picture outward, from the wide guess and then from the
  best lens so far. Such a fit counts only if it's better and its lens is wide: a focal length of at most
  0.65 of the frame's diagonal, k1 at most -0.02, about square pixels, and the principal point in the
  frame. The report shows the start that it came from.
- Each start gets at most 1,000 steps. Over 12,000 corners it gets fewer, down to 100 at 120,000.
- With `full`, every fit has all nine values: the printed lens, the fits that leave views out, and the
  parallel boards. The noise is estimated with nine values used up.
- Standard errors suppose at least 0.1 px of noise in the corners.

### No calibration
- Views face the same way when no two boards are 10 degrees apart.
- The three ways are those of the boards in the fit of all the views. The fits that leave views out need
  only two, so a bad view can supply the third. Facing just two ways is given as the reason only if there's
  no other, and the advice is as for views that face the same way.
- Views don't determine the lens if noise or a small board's mirrored tilt could explain their differences,
  the principal point is outside the frame, or the focal length's standard error is over 4%.
- Three checks keep a bad view from supplying the second direction:
  - A view is a misfit if its error is over 0.5 px, and is either over three times the median view's, or
    over both the error limit and twice what its corners' noise explains. The worst misfits are left out
    and the rest are fitted afresh, until none is left. Unless that last fit, of two views or more, is a
    calibration too, there's no calibration, and the advice names the misfits.
  - If one focal length is over 1.1 times the other, a view's rows or columns may be numbered in twos. So
    the views that fit well are fitted again without every third one, in each of the three ways. Unless
    each of those fits is a calibration, there's none.
  - The views that fit well are also fitted as parallel boards, each stretched and sheared in its own way.
    If that misses by at most 1.5 times their calibration's error, there's no calibration.
- With no calibration the report has no lens parameters, and its table of views has each mapping's error.
  It has the map and the advice.

### Cells
- A corner on the line between two cells is in the one to the right, or below.
- The quota is PERCENT × the usable views' corners ÷ (100 × the cells), rounded down and at least 1, or 1
  without `--min-share`. Optional cells and their corners count in that. So 295 corners in 12 cells give a
  quota of 9 at 40, and of 10 at 41. Each usable view adds to it, so a new one can leave another cell short.
- A required cell is short if it has fewer usable views' corners than the quota. It has its count in
  brackets and is named in the advice, even with no calibration. With `--min-share`, the line under the map
  gives the quota.
- The fold is where r·d first stops growing, with the tangential terms left out. A cell is folded if one
  of its four corner pixels is at or beyond the fold, or if no direction short of the fold lands on one.
- With `full`, each required cell that isn't folded has a doubt, even if it's empty. It's the largest at
  its four corner pixels. A pixel's doubt is √(variance of x + variance of y) of where its direction
  lands, from the five distortion terms' block of the whole fit's covariance, correlations included. If
  several directions short of the fold land on the pixel, it's the one nearest the axis.
- The report's worst doubt is the largest of those, `-` if there's none, and `unknown` if one can't be
  worked out.
- A doubt fails the camera if, unrounded, it's over `--max-doubt` or can't be worked out. The advice names
  those cells last. It leaves out the short ones, and names none while a view is over the error limit.

### Whom the advice blames
Views that are over the error limit are to be retaken, worst first, and misfits that cost the calibration
are to be checked. If there are any of either, the first of these that applies replaces those steps, and
the line about the first retake.
- **The radial model.** With `radial`, the usable views are calibrated with `full` too. If that gives a
  calibration with each of them within the error limit, the first step is to run again with `full`. No other
  run makes that second calibration.
- **An odd view,** if there are at most 20 usable views. A usable view is odd if the table without it, run
  with the same options, gets a calibration with each usable view within the error limit. That run needn't
  pass. A bad view isn't odd if the table also has a copy of it, since the copy would take its place. If
  exactly one is odd, and there's no calibration or it isn't the first retake, the first step is to retake
  it, and no step asks for two more views. With no calibration, the last line then says that one view
  doesn't fit the others, whatever the reason was.
