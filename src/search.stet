// Searches for the lens and the poses that fit the views best, from several first models.
import parallel
import ./camera { Distortion, Lens }
import ./frame { Frame }
import ./outward
import ./refine { Fit }
import ./screening { Usable }
import ./tilt
import ./views { View }
import ./zhang

pub data FirstModel { method: Method, lens: Lens }
pub type Method = zhang | zhang_centered | guess | wide_guess

// Zhang's method knows nothing of distortion, so for a wide lens it may give a poor start or none.
fn first_models(usable: [Usable], frame: Frame) -> List<FirstModel> {
  homographies = usable.map(each => each.homography)
  var models = List<FirstModel>()
  if zhang.estimate(homographies, frame) is some(lens) {
    models.push(FirstModel { method: :zhang, lens })
  }

  if zhang.estimate_centered(homographies, frame) is some(lens) {
    models.push(FirstModel { method: :zhang_centered, lens })
  }

  models + [FirstModel { method: :guess, lens: Lens.plain(frame) }, wide_guess(frame)]
}

// A wide lens squashes the boards at the frame's edge, so from a start with no distortion they
// begin at steep tilts, and can stay there. So this start is a typical wide lens:
// - With these three numbers it sees about 120 degrees from corner to corner, in any frame.
// - k2 is well over 0.45 times the square of k1, so it has no fold, and can undistort any corner.
// The report prints these numbers whenever this start ends best.
pub fn wide_guess(frame: Frame) -> FirstModel {
  focal = frame.diagonal() * 0.375
  lens = Lens { ..Lens.plain(frame), fx: focal, fy: focal, k1: -0.25, k2: 0.055 }
  FirstModel { method: :wide_guess, lens }
}

// Refines each first model. They can all settle on a wrong lens if it's wide, so it's also fitted
// outward: from the wide guess, and again from the best lens so far.
pub fn best_fit(
  usable: [Usable],
  views: [View],
  frame: Frame,
  distortion: Distortion,
) -> (FirstModel, Fit)? {
  claim before refine_each(_, _, terms) { terms == distortion }
  claim before outward.fit(_, _, _, terms) { terms == distortion }

  var best: (FirstModel, Fit)? = none
  models = first_models(usable, frame)
  fits = refine_each(models, views, distortion)
  for at, first in models { keep_better(edit best, first, fits[at]) }

  wide = wide_guess(frame)
  keep_better(edit best, wide, outward.fit(wide.lens, views, frame, distortion))

  // The guess can be too far from a very wide lens, where even a wrong fit is a nearer start.
  (first, fit) = try best
  keep_better(edit best, first, outward.fit(fit.lens, views, frame, distortion))
  best
}

fn refine_each(models: [FirstModel], views: [View], distortion: Distortion) -> List<Fit?> {
  // A claim on calls doesn't see into a parallel loop. So this says that the loop gives just what a
  // plain one would, and `tilt.fit_from` has its own claim that it fits the terms that it's given.
  claim identical(result, models.map(first => tilt.fit_from(first.lens, views, distortion)))

  parallel.map(models, first => tilt.fit_from(first.lens, views, distortion))
}

// A later fit wins only if it's clearly better.
fn keep_better(edit best: (FirstModel, Fit)?, first: FirstModel, take later: Fit?) {
  fit = later else return
  if best is some((_, earlier)) and not fit.is_clearly_better(earlier) { return }
  best = (first, fit)
}
