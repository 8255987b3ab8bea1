// Decides whether a camera passes, and what stands in its way.
import ./calibration { Calibration, FittedView, Outcome, is_believable, is_focal_within }
import ./camera { Distortion, Lens }
import ./coverage { Coverage, Percent, corners_in_cell, exceeds_share, is_quota }
import ./directions
import ./doubt
import ./frame { Frame }
import ./grid { Cell, Grid }
import ./screening { Screened, Usable }
import ./views { View }

// A camera passes only if its focal length's standard error is at most this share of it.
pub const max_uncertainty_to_pass = 0.01

pub const default_max_doubt = 2.0

// It takes a calibration for each usable view to find an odd one, so there may be only this many.
const max_views_to_leave_out = 20

// What a camera is held to. Every cell that isn't optional is required, `max_error` applies to
// each view, and with the full model `max_doubt` applies to each required cell. `min_share` sets
// the quota of corners for each required cell.
pub data Standard {
  frame: Frame,
  grid: Grid,
  optional: List<Cell>,
  max_error: F64,
  distortion: Distortion = :radial,
  max_doubt: F64 = default_max_doubt,
  min_share: Percent? = none,
}

pub fn Standard.allows(self, view: FittedView) -> Bool { view.error <= @max_error }

// How uncertain the distortion is in a cell.
pub data Doubt { cell: Cell, pixels: F64 }

pub data Inspection {
  screened: Screened,
  outcome: Outcome,
  used: Coverage,  // This counts the usable views' corners, which alone can fill a cell.
  unused: Coverage,  // This counts the rest.
  quota: Int,  // A required cell needs this many of the usable views' corners.
  short_cells: List<Cell>,  // These are required, and are under the quota.
  folded_cells: List<Cell>,  // These are required, and the lens model can't undistort all of them.
  retakes: List<FittedView>,  // These are over the error limit.
  doubts: List<Doubt>,  // With the full model, each required cell that isn't folded has one.
  doubtful_cells: List<Cell>,  // These have a doubt that's over its limit.
  needs_full: Bool,  // The radial model blames views that the full one fits.
  odd_view: Text?,  // The others fit without this view, so it's retaken in place of `retakes`.
}

pub fn Inspection.passes(self) -> Bool {
  @outcome is :calibrated(found)
    and found.focal_uncertainty() <= max_uncertainty_to_pass
    and @short_cells.is_empty()
    and @folded_cells.is_empty()
    and @retakes.is_empty()
    and @doubtful_cells.is_empty()
}

pub spec fn is_required(cell: Cell, standard: Standard) -> Bool {
  cell.column < standard.grid.columns
    and cell.row < standard.grid.rows
    and not standard.optional.has(cell)
}

pub spec fn usable_corners(cell: Cell, screened: Screened, standard: Standard) -> Int {
  corners_in_cell(screened.usable.map(each => each.view), cell, standard.grid, standard.frame)
}

spec fn all_usable_corners(screened: Screened) -> Int {
  screened.usable.map(each => each.view).sum(view => view.corners.size)
}

spec fn is_certain(found: Calibration, cell: Cell, standard: Standard) -> Bool {
  every pixel in standard.grid.area(cell, standard.frame).corners() {
    doubt.at_pixel(found, pixel) <= standard.max_doubt
  }
}

// Whether a run on the table without this view gets a calibration with each view within the limit.
spec fn is_odd(name: Str, views: [View], standard: Standard) -> Bool {
  calibration.calibrate(
    screening.screen(views.filter(view => view.name != name), standard.frame).usable,
    standard.frame,
    standard.distortion,
    standard.max_error,
  ) is :calibrated(found) and every view in found.views { view.error <= standard.max_error }
}

pub fn inspect(views: [View], standard: Standard) -> Inspection {
  // What's proved of `screen` and `calibrate` holds for these views, and for this standard.
  claim any screening.screen(given, frame) returned sorted {
    identical(given, views) and frame == standard.frame and identical(sorted, result.screened)
  }

  claim any calibration.calibrate(usable, frame, distortion, max_error) returned judged {
    identical(usable, result.screened.usable)
      and frame == standard.frame
      and distortion == standard.distortion
      and identical(max_error, standard.max_error)
      and identical(judged, result.outcome)
  }

  // Each corner that was supplied is counted in its own cell, as either used or unused.
  claim every cell: Cell {
    result.used.in_cell(cell) + result.unused.in_cell(cell)
      == corners_in_cell(views, cell, standard.grid, standard.frame)
  }

  claim every cell: Cell {
    result.used.in_cell(cell) == usable_corners(cell, result.screened, standard)
  }

  // The quota is worked out from the usable views, and exactly the required cells that are under it
  // are listed.
  claim is_quota(
    result.quota,
    all_usable_corners(result.screened),
    standard.grid,
    standard.min_share,
  )
  claim every cell: Cell {
    result.short_cells.has(cell)
      == (is_required(cell, standard)
        and usable_corners(cell, result.screened, standard) < result.quota)
  }

  // The harms: a calibration from too little, and a pass with a blind spot, a bad view or a doubt.
  claim if result.outcome is :calibrated(found) {
    result.screened.usable.size >= 3
      and directions.has_three_directions(found.views)
      and is_believable(found, result.screened.usable, standard.frame)
  }

  claim if result.passes() {
    every cell: Cell {
      if is_required(cell, standard) { usable_corners(cell, result.screened, standard) != 0 }
    }
  }

  // Rounding lets a cell off by less than one corner.
  claim if result.passes() and standard.min_share is some(percent) {
    every cell: Cell {
      if is_required(cell, standard) {
        exceeds_share(
          usable_corners(cell, result.screened, standard) + 1,
          percent,
          all_usable_corners(result.screened),
          standard.grid,
        )
      }
    }
  }

  claim if result.passes() {
    result.outcome is :calibrated(found)
      and found.views.size == result.screened.usable.size
      and every view in found.views { view.error <= standard.max_error }
  }

  claim if result.passes() and standard.distortion == :full {
    result.outcome is :calibrated(found) and every cell: Cell {
      if is_required(cell, standard) { is_certain(found, cell, standard) }
    }
  }

  // This is all that a camera has to do to pass.
  claim result.passes()
    == (result.outcome is :calibrated(found)
      and is_focal_within(found, 0.01)
      and result.short_cells.is_empty()
      and result.folded_cells.is_empty()
      and result.doubtful_cells.is_empty()
      and every view in found.views { view.error <= standard.max_error })

  claim if result.outcome is :calibrated(found) {
    every cell: Cell {
      result.folded_cells.has(cell)
        == (is_required(cell, standard) and folds_in(found.lens, cell, standard))
    }
  }

  claim if result.outcome is :calibrated(found) {
    every cell: Cell {
      result.doubtful_cells.has(cell)
        == (standard.distortion == :full
          and is_required(cell, standard)
          and not folds_in(found.lens, cell, standard)
          and not is_certain(found, cell, standard))
    }
  }

  // A run with the full model is advised exactly when it would clear the views that are blamed.
  spec blames_views =
    not result.retakes.is_empty() or result.outcome is :refused(:rests_on_misfits(_), _)
  claim result.needs_full
    == (blames_views
      and standard.distortion == :radial
      and calibration.calibrate(result.screened.usable, standard.frame, :full, standard.max_error)
        is :calibrated(found)
      and every view in found.views { view.error <= standard.max_error })

  // The others are said to fit without a view only if they do, and only of the one such view.
  claim if result.odd_view is some(name) {
    is_odd(name, views, standard) and every each in result.screened.usable {
      if is_odd(each.view.name, views, standard) { each.view.name == name }
    }
  }

  claim if result.odd_view is not none {
    blames_views and not result.needs_full and result.screened.usable.size <= 20
  }

  // No other run spends the time to find out.
  claim if not blames_views { calibration.calibrate.calls.size == 1 }
  claim if standard.distortion == :full and result.screened.usable.size > 20 {
    calibration.calibrate.calls.size == 1
  }

  screened = screening.screen(views, standard.frame)
  outcome =
    calibration.calibrate(screened.usable, standard.frame, standard.distortion, standard.max_error)
  used = coverage.count(screened.usable_views(), standard.grid, standard.frame)
  unused = coverage.count(screened.unusable_views(), standard.grid, standard.frame)
  required = standard.grid.cells().filter(cell => not standard.optional.has(cell))
  quota = coverage.quota(used.counts.values().sum(), standard.grid, standard.min_share)
  short_cells = required.filter(cell => used.in_cell(cell) < quota)
  folded_cells =
    required.filter(cell => outcome is :calibrated(found) and folds_in(found.lens, cell, standard))
  retakes = outcome.fitted_views().filter(view => not standard.allows(view))
  unfolded = required.filter(cell => not folded_cells.has(cell))
  (doubts, doubtful_cells) = judge_doubts(unfolded, outcome, standard)
  is_blaming = not retakes.is_empty() or outcome is :refused(:rests_on_misfits(_), _)
  needs_full = standard.distortion == :radial
    and is_blaming
    and all_fit(screened.usable, Standard { ..standard, distortion: :full })

  odd_view = if is_blaming and not needs_full and screened.usable.size <= max_views_to_leave_out {
    first_retake = if outcome is :calibrated(_) { worst_first(retakes).first()?.name } else { none }
    only_odd_view(screened.usable, first_retake, views, standard)
  } else {
    none
  }

  Inspection {
    screened,
    outcome,
    used,
    unused,
    quota,
    short_cells,
    folded_cells,
    retakes,
    doubts,
    doubtful_cells,
    needs_full,
    odd_view,
  }
}

// A bad view raises the other views' errors too, so the worst is the first to retake.
pub fn worst_first(retakes: [FittedView]) -> List<FittedView> {
  retakes.sorted_by(view => -view.error)
}

fn all_fit(usable: [Usable], standard: Standard) -> Bool {
  calibration.calibrate(usable, standard.frame, standard.distortion, standard.max_error)
      is :calibrated(found)
    and found.views.all(view => standard.allows(view))
}

// Returns the usable view without which the others fit, if there's just one and it isn't `known`.
fn only_odd_view(usable: [Usable], known: Text?, views: [View], standard: Standard) -> Text? {
  claim if result is some(name) {
    is_odd(name, views, standard) and every each in usable {
      if is_odd(each.view.name, views, standard) { each.view.name == name }
    }
  }

  // That one is the likeliest, and trying it first saves a calibration for each of the rest.
  if known is some(name) and others_fit(name, views, standard) { return none }

  var odd: Text? = none
  for each in usable {
    if not others_fit(each.view.name, views, standard) { continue }
    if odd is not none { return none }
    odd = each.view.name
  }

  odd
}

// The others are screened afresh, since a copy of this view would then be usable.
fn others_fit(name: Str, views: [View], standard: Standard) -> Bool {
  claim result == is_odd(name, views, standard)

  others = views.filter(view => view.name != name)
  all_fit(screening.screen(others, standard.frame).usable, standard)
}

// Returns these cells' doubts, and the cells whose doubt is over the limit.
fn judge_doubts(cells: [Cell], outcome: Outcome, standard: Standard) -> (List<Doubt>, List<Cell>) {
  claim if outcome is :calibrated(found) {
    every cell: Cell {
      result.1.has(cell)
        == (standard.distortion == :full
          and cells.has(cell)
          and not is_certain(found, cell, standard))
    }
  }

  var doubts = List<Doubt>(), doubtful = List<Cell>()
  if standard.distortion == :full and outcome is :calibrated(found) {
    for cell in cells {
      pixels = doubt.in_area(found, standard.grid.area(cell, standard.frame))
      doubts.push(Doubt { cell, pixels })
      if not (pixels <= standard.max_doubt) { doubtful.push(cell) }
    }
  }

  (doubts, doubtful)
}

// What the lens can undistort is an ellipse, or nearly so with tangential terms. So it has the
// whole cell if it has the cell's corners.
fn folds_in(lens: Lens, cell: Cell, standard: Standard) -> Bool {
  standard.grid.area(cell, standard.frame).corners().any(point => not lens.can_undistort(point))
}
