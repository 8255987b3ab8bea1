# Notes

## Open questions
Each has the answer that the program uses.

- **Is a bad view odd if the table also has a copy of it?** No. Without that view the copy would be
  usable, and the others still wouldn't fit, so rule 12 forbids saying that they do. The usual retakes
  are listed.

## Rules that must always hold
1. I get no calibration from fewer than three usable views.
2. I get no calibration from views that face fewer than three ways. If they all face the same way,
   that holds even if one of them is bad.
3. Each of my corners is counted in exactly one coverage cell, the one that it's in.
4. A camera never passes with an empty required cell, however small its error, and I'm told of
   each such cell.
5. A camera never passes while one of its usable views is over the error limit.
6. The lens that I'm given is the one that took my pictures, as nearly as their noise allows, if
   the board was flat, square and still. That holds for a wide lens too.
7. With `full`, a camera never passes while a required cell's doubt is over my limit, however small
   its error.
8. The extra terms never get me a calibration from views that all face the same way, even through a
   decentered lens.
9. I'm told to run again with `full` only if that run really has every view within the limit.
10. With `--min-share`, a camera never passes while a required cell is under the quota, however small
    its error.
11. The quota never changes my lens, its errors or a cell's count.
12. I'm told that the other views fit without one only if they really do.

## Other rules
- The corners of an unusable view are counted in their cells, but apart from the others. They don't
  fill a cell.
- Every cell is required, unless the technician names it as optional.
- A required cell is short if it has fewer usable views' corners than the quota, which is 1 without
  `--min-share`. With it, the quota is PERCENT × the usable views' corners ÷ (100 × the cells), rounded
  down, and at least 1. Optional cells and their corners count in that, but are never short.
- A short cell fails the camera, has its count in brackets, and is named in the advice, with either
  distortion and also with no calibration. With `--min-share`, the line under the map gives the quota.
- Views face the same way when no two boards are 10 degrees apart. Moving the board or spinning it in
  its own plane doesn't make a new direction.
- With either distortion, a calibration needs three usable views whose boards, in the fit of all the
  views, are each at least 10 degrees from the other two. Every other reason for no calibration comes
  first, and the advice is as for views that face the same way. The fits that leave views out need only
  two directions, so a bad view can supply the third.
- A bad view can't supply the second direction. The checks for that, below, are statistical: a fault
  that changes a board's perspective can still pass for a tilt. A rolling shutter behind strong barrel
  distortion does so in about 1 of 1,000 simulated sessions.
- Two pictures of a board that hasn't moved are two views, unless their positions are exactly the same.
  So a copy that's rounded differently counts too, though it adds no direction.
- An error that's under the limit doesn't fail a camera, even if it's more than the noise explains. So
  with a board that's slightly bowed, misprinted or moving, a camera can pass with a focal length that's
  several percent out. A tighter `--max-error` catches more of those.
- The principal point's standard error isn't limited, and with `radial` nor is the distortion's. A long
  lens, of 9,000 px on a frame of 1280, can pass with a principal point that's 250 px out.
- A corner has to be in the frame (0 ≤ x < width, 0 ≤ y < height), its view has to have a name, and
  no view may give the same column and row twice. Otherwise the whole table is refused.
- Columns and rows run from 0 to 65535, and a frame's sides from 1 to 1,000,000 pixels.
- The table's columns may come in any order and case, and a view's lines needn't be together. Other
  columns are ignored, even if they share a name. One of the five that's named twice refuses the table.
- A corner on the line between two cells is in the one to the right, or below.
- A view is unusable if it has fewer than 6 corners, all or all but one of them are on one line of
  the board, its mapping misses them by over 10% of their spread, the board is tilted more than about
  84 degrees, or it's a copy of an earlier usable view. That's when over half of the smaller one's
  positions are exactly those of the other.
- A mapping that misses by over 10% is made again with barrel distortion taken out of the corners. If
  it then misses by at most 8%, the view is judged by the new mapping, and that's the one whose error is
  shown.
- An unusable view is listed with its reason, after the usable ones, and doesn't stop a pass.
- A usable view is never dropped from the printed lens for its error. It fails the camera until it's
  retaken.
- A view is a misfit if its error is over 0.5 px, and is either over three times the median view's, or
  over both the error limit and twice what its corners' noise explains. The worst misfits are left out
  and the rest are fitted afresh, until none is left. Unless that last fit, of two views or more, is a
  calibration too, there's no calibration, and the advice names the misfits.
- If one focal length is over 1.1 times the other, a view's rows or columns may be numbered in twos. So
  the views that fit well are fitted again without every third one, in each of the three ways. Unless
  each of those fits is a calibration, there's none.
- The views that fit well are also fitted as parallel boards, each stretched and sheared in its own way.
  If that misses by at most 1.5 times their calibration's error, there's no calibration.
- The fit starts from Zhang's model, from his with a centered principal point, and from guesses of a
  plain lens and a wide one, in case distortion misleads the first two. The report shows the start that
  ended best.
- The lens is also fitted from the middle of the picture outward, from the wide guess and then from the
  best lens so far. Such a fit counts only if it's better and its lens is wide: a focal length of at most
  0.65 of the frame's diagonal, k1 at most -0.02, about square pixels, and the principal point in the
  frame. The report shows the start that it came from.
- Each start gets at most 1,000 steps. Over 12,000 corners it gets fewer, down to 100 at 120,000. So in a
  long session, a start that's slow to settle may lose to a later one.
- Views that don't determine the lens also give no calibration. That's when noise or a small board's
  mirrored tilt could explain their differences, the principal point is outside the frame, or the
  focal length's standard error is over 4%.
- With no calibration there are no lens parameters, and the table of views has each mapping's error.
  The map and the advice are still printed.
- A camera fails if its focal length's standard error is over 1%, or if the fitted distortion folds
  back inside a required cell, so that part of it couldn't be undistorted.
- Standard errors suppose at least 0.1 px of noise in the corners.
- In Zhang's model, a view that's under half as wide as the largest counts for less.
- With `full`, every fit has all nine values: the printed lens, the fits that leave views out, and the
  parallel boards. The noise is estimated with nine values used up. The first models have no k3, p1 or p2.
- The fold is where r·d first stops growing, with the tangential terms left out. A cell is folded if one
  of its four corner pixels is at or beyond the fold, or if no direction short of the fold lands
  on one.
- With `full`, each required cell that isn't folded has a doubt, even if it's empty. It's the largest at
  its four corner pixels. A pixel's doubt is √(variance of x + variance of y) of where its direction
  lands, from the five distortion terms' block of the whole fit's covariance, correlations included. If
  several directions short of the fold land on the pixel, it's the one nearest the axis.
- The worst doubt's row says `unknown` if a doubt can't be worked out.
- A camera fails if a doubt, unrounded, is over `--max-doubt` or can't be worked out. The advice names
  those cells last. It leaves out the short ones, and names none while a view is over the error limit.
- With `radial`, if the advice would name views to retake or to check, the usable views are calibrated
  with `full` too. If that gives a calibration with each of them within the error limit, one first step,
  to run again with `full`, replaces those steps and the line about the first retake. No other run makes
  that second calibration.
- A usable view is odd if the table without it, run with the same options, gets a calibration with each
  usable view within the error limit. That run needn't pass.
- Odd views are looked for if there are at most 20 usable views, and the advice would name views to retake
  or to check, and not say to run again with `full`. If exactly one is odd, and there's no calibration or
  it isn't the first retake, the first step is to retake it. That replaces the retakes, the line about the
  first one, and the step to check corners or add two views. The steps about cells stay.
- If that step is given and there's no calibration, the last line says that one view doesn't fit the
  others, whatever the reason was. A FAIL stays a FAIL, with its tables.
