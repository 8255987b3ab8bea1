// Picks out the views that fit too badly for their tilts to be believed. A misnumbered or misplaced
// corner can make a board look tilted, and can bend the fitted lens so that other boards do too.
import math
import ./calibration { FittedView }
import ./frame { Point }
import ./views { Corner }

// A view whose error is at most this many pixels is never a misfit, however strict the error limit.
const harmless_error = 0.5

const max_times_typical = 3.0
const max_times_noise = 2.0

// A bad view may stand out from the rest. Or the fit may share its error among them, and then they
// miss by more than their noise explains. So do all views through a lens that the model only
// roughly describes, and it's the technician's `max_error` that says how roughly will do.
pub spec fn fits_well(view: FittedView, views: [FittedView], max_error: F64) -> Bool {
  view.error <= 0.5
    or (view.error <= 3.0 * typical_error(views)
      and (view.error <= max_error or view.error <= 2.0 * view.noise))
}

// Returns the misfits that have at least half the error of the worst one. A bad view raises the
// others' errors too, so the lesser misfits may fit well once these are gone.
pub fn worst(views: [FittedView], max_error: F64) -> List<FittedView> {
  claim result.is_empty() == every view in views { fits_well(view, views, max_error) }

  typical = typical_error(views)
  misfits = views.filter(view => not is_tolerable(view, typical, max_error))
  largest = misfits.max_by(view => view.error) else return []
  prove not (largest.error < largest.error / 2.0)
  misfits.filter(view => not (view.error < largest.error / 2.0))
}

fn is_tolerable(view: FittedView, typical: F64, max_error: F64) -> Bool {
  blends_in = view.error <= max_times_typical * typical
  is_explained = view.error <= max_error or view.error <= max_times_noise * view.noise
  view.error <= harmless_error or (blends_in and is_explained)
}

// Returns the median error, or the lower of the two in the middle.
pub fn typical_error(views: [FittedView]) -> F64 {
  if views.is_empty() { return 0.0 }
  views.map(view => view.error).sorted_by(error => error)[(views.size - 1) / 2]
}

// Returns the error that noise alone would give a view, from how far the fit misses each corner. A
// wrong lens, tilt or row number shifts a square's corners nearly alike, or in pairs, so it's noise
// that sets one of its diagonals against the other. Returns 0 if the view has no whole square.
pub fn noise(corners: [Corner], offsets: [Point]) -> F64 {
  require offsets.size == corners.size

  var by_place = Map<(Int, Int), Point>()
  for at, corner in corners {
    by_place[(Int(corner.column), Int(corner.row))] = offsets[at]
  }

  twists = by_place.filter_map(((column, row), offset) => {
    right = try by_place.get((column + 1, row))
    below = try by_place.get((column, row + 1))
    opposite = try by_place.get((column + 1, row + 1))
    some(offset + opposite - right - below)
  })

  if twists.is_empty() { return 0.0 }

  // Each twist has the noise of four corners.
  (math.sum_of(twists, twist => twist.length_squared()) / F64(4 * twists.size)).sqrt()
}
