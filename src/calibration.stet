// Turns the usable views into a calibration, or says why they can't give one.
import math
import vectors { vec2 }
import ./camera { Distortion, Lens, Pose, Vec3 }
import ./directions { has_three_directions, has_two_directions }
import ./frame { Frame }
import ./least_squares
import ./matrix { Matrix }
import ./misfits
import ./parallel_boards
import ./refine
import ./screening { Usable }
import ./search { FirstModel }
import ./tilt
import ./views { Corner, View }

pub const min_views = 3

// Corners are taken to be at least this noisy, in pixels. Otherwise exact corners would make any
// views look precise, even those that don't determine the lens.
const min_noise = 0.1

// A focal length whose standard error is over this share of it hasn't been measured at all.
const max_uncertainty_to_calibrate = 0.04

// Parallel boards have to miss the corners by over this many times a calibration's error. It's more
// than 1 because a stretched board only roughly imitates a rolling shutter.
const parallel_margin = 1.5

// One bad view can be the cause of a refusal, so a refusal keeps the views of any fit that was
// made.
pub type Outcome = calibrated(Calibration) | refused(Refusal, List<FittedView>)

pub type Refusal =
  | too_few_views
  | same_way
  | two_ways  // Nothing else is wrong, but no three boards all face different ways.
  | undetermined
  | rests_on_misfits(List<Text>)  // There's no calibration without the views that have these names.

// All errors in pixels are root mean square distances from a corner to its projection.
pub data Calibration {
  first: FirstModel,
  lens: Lens,
  standard_errors: Lens,
  covariance: Matrix<9>,  // Its rows follow the lens's fields.
  error: F64,
  views: List<FittedView>,
}

// `noise` is the part of the error that the corners' random scatter explains.
pub data FittedView { name: Text, normal: Vec3, error: F64, noise: F64, worst: Miss }
pub data Miss { corner: Corner, distance: F64 }

pub fn Outcome.fitted_views(self) -> List<FittedView> {
  match self {
    :calibrated(calibration) => calibration.views
    :refused(_, views) => views
  }
}

// Returns the focal length's standard error, as a share of it.
pub fn Calibration.focal_uncertainty(self) -> F64 {
  max(@standard_errors.fx / @lens.fx, @standard_errors.fy / @lens.fy)
}

// Whether both focal lengths' standard errors are at most this share of them.
pub spec fn is_focal_within(found: Calibration, share: F64) -> Bool {
  found.standard_errors.fx / found.lens.fx <= share
    and found.standard_errors.fy / found.lens.fy <= share
}

// What's true of any lens that's printed, whether or not the camera passes.
pub spec fn is_believable(found: Calibration, usable: [Usable], frame: Frame) -> Bool {
  found.views.map(view => view.name) == usable.map(each => each.view.name)
    and has_two_directions(found.views)
    and 0.0 <= found.lens.cx < F64(frame.width)
    and 0.0 <= found.lens.cy < F64(frame.height)
    and is_focal_within(found, 0.04)
}

spec fn is_among(some_views: [Usable], usable: [Usable]) -> Bool {
  every view in some_views {
    any other in usable { identical(view, other) }
  }
}

spec fn is_sound(outcome: Outcome, max_error: F64) -> Bool {
  outcome is :calibrated(found)
    and has_two_directions(found.views)
    and every view in found.views { misfits.fits_well(view, found.views, max_error) }
}

// Returns a calibration from all the views, provided that the ones that fit well give one too.
pub fn calibrate(
  usable: [Usable],
  frame: Frame,
  distortion: Distortion,
  max_error: F64,
) -> Outcome {
  claim (result is :refused(:too_few_views, _)) == (usable.size < 3)
  claim if result is :calibrated(found) { is_believable(found, usable, frame) }
  claim if result is :calibrated(found) { has_three_directions(found.views) }
  claim if result is :refused(:two_ways, fitted) { not has_three_directions(fitted) }

  // The second direction never comes from a misfit, or from a fit that one has bent.
  claim if result is :calibrated(_) {
    any fit_and_judge(kept, _, terms) returned outcome {
      is_among(kept, usable) and terms == distortion and is_sound(outcome, max_error)
    }
  }

  // Every fit has the terms that were asked for, or else the extra ones could pass for a tilt.
  claim before fit_and_judge(_, _, terms) { terms == distortion }
  claim before parallel_boards.fits_within(_, _, _, _, terms) { terms == distortion }

  if usable.size < min_views { return :refused(:too_few_views, []) }

  outcome = fit_and_judge(usable, frame, distortion)
  :calibrated(found) = outcome else return outcome

  rest = without_misfits(usable, outcome, frame, distortion, max_error)
  :calibrated(sound) =
    rest.outcome else return :refused(:rests_on_misfits(rest.left_out), found.views)

  if may_rest_on_stretched_view(sound.lens, rest.kept, frame, distortion) {
    return :refused(:undetermined, found.views)
  }

  rival_error = parallel_margin * sound.error
  if parallel_boards.fits_within(rival_error, sound.lens, rest.kept, frame, distortion) {
    return :refused(:undetermined, found.views)
  }

  // Two directions only just determine a lens, so a slight flaw in it or the board can move it far.
  if not directions.face_three_ways(found.views) { return :refused(:two_ways, found.views) }

  outcome
}

// The views that aren't misfits, their outcome by themselves, and the names of those that are.
data Remainder { kept: List<Usable>, outcome: Outcome, left_out: List<Text> }

// `whole` is the outcome of all the views. The misfits have bent its lens, so it takes a fresh fit
// to judge the rest, and that may show up more.
fn without_misfits(
  usable: [Usable],
  whole: Outcome,
  frame: Frame,
  distortion: Distortion,
  max_error: F64,
) -> Remainder {
  // A calibration has no misfit. It's the one that was given, or else a fresh one of some of the
  // views.
  claim if result.outcome is :calibrated(found) {
    every view in found.views { misfits.fits_well(view, found.views, max_error) }
  }

  claim if result.outcome is :calibrated(_) and not identical(result.outcome, whole) {
    any fit_and_judge(kept, _, terms) returned judged {
      is_among(kept, usable) and terms == distortion and is_sound(judged, max_error)
    }
  }

  var kept = copy usable, latest = whole, left_out = List<Text>()
  loop {
    invariant is_among(kept, usable)
    invariant if not identical(latest, whole) {
      any fit_and_judge(views, _, terms) returned judged {
        is_among(views, usable)
          and terms == distortion
          and identical(judged, latest)
          and if judged is :calibrated(found) { has_two_directions(found.views) }
      }
    }

    worst = misfits.worst(latest.fitted_views(), max_error)
    if worst.is_empty() { return Remainder { kept, outcome: latest, left_out } }

    names = Set.of(worst.map(view => view.name))
    left_out += names.keys()
    kept.retain(each => not names.has(each.view.name))

    // It takes two views to have two directions.
    if kept.size < 2 {
      return Remainder { kept, outcome: :refused(:too_few_views, []), left_out }
    }

    latest = fit_and_judge(kept, frame, distortion)
  }
}

// Fits all of these views, and refuses them if they face the same way or don't determine the lens.
fn fit_and_judge(usable: [Usable], frame: Frame, distortion: Distortion) -> Outcome {
  claim result is not :refused(:too_few_views | :two_ways, _)
  claim before search.best_fit(_, _, _, terms) { terms == distortion }
  claim if result is :calibrated(found) { is_believable(found, usable, frame) }

  views = usable.map(each => each.view)
  (first, fit) =
    search.best_fit(usable, views, frame, distortion) else return :refused(:undetermined, [])
  fitted = List.filled_by(views.size, at => measure(views[at], fit.lens, fit.poses[at]))
  if directions.all_face_same_way(fitted) { return :refused(:same_way, fitted) }

  // A principal point outside the picture is a sign that the fit has bent the lens to suit noise.
  if not frame.contains(vec2(fit.lens.cx, fit.lens.cy)) { return :refused(:undetermined, fitted) }

  // Each corner gives two numbers. Each of the lens's parameters uses up one, and each pose six.
  corners = views.sum(view => view.corners.size)
  spare = 2 * corners - Int(distortion.parameters) - 6 * views.size
  noise = max((fit.squared_error / F64(spare)).sqrt(), min_noise)
  if not tilt.surely_differs(fit, views, noise) { return :refused(:undetermined, fitted) }
  covariance = least_squares.lens_covariance(fit, views, distortion, noise)
    else return :refused(:undetermined, fitted)

  standard_errors = refine.standard_errors(covariance)
  error = (fit.squared_error / F64(corners)).sqrt()
  calibration = Calibration {
    first,
    lens: fit.lens,
    standard_errors,
    covariance,
    error,
    views: fitted,
  }

  if calibration.focal_uncertainty() <= max_uncertainty_to_calibrate {
    :calibrated(calibration)
  } else {
    :refused(:undetermined, fitted)
  }
}

// Two directions only just determine a lens. So if one view alone gives the second, the fit can
// take its stretched numbering for a tilt, with little error. The sign is pixels that aren't
// square.
fn may_rest_on_stretched_view(
  lens: Lens,
  usable: [Usable],
  frame: Frame,
  distortion: Distortion,
) -> Bool {
  if lens.has_square_pixels() { return false }

  // Leaving out every third view tries the rest without each one, in just three fits.
  for skipped in 0..3 {
    var rest = List<Usable>()
    for at, each in usable {
      if at % 3 != skipped { rest.push(each) }
    }

    if rest.size < 2 or fit_and_judge(rest, frame, distortion) is :refused(_, _) { return true }
  }

  false
}

fn measure(view: View, lens: Lens, pose: Pose) -> FittedView {
  offsets = view.corners.map(corner => {
    projected =
      lens.project(pose.place(corner)) else panic("a fit's corners are in front of the camera")
    projected - corner.seen
  })

  misses = List.filled_by(offsets.size, at => Miss {
    corner: view.corners[at],
    distance: offsets[at].length(),
  })

  FittedView {
    name: view.name,
    normal: pose.normal(),
    error: (math.sum_of(misses, miss => miss.distance * miss.distance) / F64(misses.size)).sqrt(),
    noise: misfits.noise(view.corners, offsets),
    worst: misses.max_by(miss => miss.distance) else panic("a usable view has corners"),
  }
}
