// Decides whether a camera passes, and what stands in its way.
import ./blame { Blame }
import ./calibration { Calibration, Outcome, is_believable, is_focal_within }
import ./camera { Lens }
import ./coverage { Coverage, corners_in_cell, exceeds_share, is_quota }
import ./directions
import ./doubt
import ./grid { Cell }
import ./screening { Screened }
import ./standard { Standard }
import ./views { View }

// A camera passes only if its focal length's standard error is at most this share of it.
pub const max_uncertainty_to_pass = 0.01

// How uncertain the distortion is in a cell.
pub data Doubt { cell: Cell, pixels: F64 }

pub data Inspection {
  screened: Screened,
  outcome: Outcome,
  used: Coverage,  // This counts the usable views' corners, which alone can fill a cell.
  unused: Coverage,  // This counts the rest.
  quota: Int,  // A required cell needs this many of the usable views' corners.
  short_cells: List<Cell>,  // These are required, and are under the quota.
  folded_cells: List<Cell>,  // These are required, and the lens model can't undistort all of them.
  doubts: List<Doubt>,  // With the full model, each required cell that isn't folded has one.
  doubtful_cells: List<Cell>,  // These have a doubt that's over its limit.
  blame: Blame,
}

pub fn Inspection.passes(self) -> Bool {
  @outcome is :calibrated(found)
    and found.focal_uncertainty() <= max_uncertainty_to_pass
    and @short_cells.is_empty()
    and @folded_cells.is_empty()
    and @blame is :nobody
    and @doubtful_cells.is_empty()
}

pub spec fn is_required(cell: Cell, standard: Standard) -> Bool {
  cell.column < standard.grid.columns
    and cell.row < standard.grid.rows
    and not standard.optional.has(cell)
}

pub spec fn usable_corners(cell: Cell, screened: Screened, standard: Standard) -> Int {
  corners_in_cell(screened.usable.map(each => each.view), cell, standard.grid, standard.frame)
}

spec fn all_usable_corners(screened: Screened) -> Int {
  screened.usable.map(each => each.view).sum(view => view.corners.size)
}

spec fn is_certain(found: Calibration, cell: Cell, standard: Standard) -> Bool {
  every pixel in standard.grid.area(cell, standard.frame).corners() {
    doubt.at_pixel(found, pixel) <= standard.max_doubt
  }
}

pub fn inspect(views: [View], standard: Standard) -> Inspection {
  // What's proved of `screen` and `calibrate` holds for these views, and for this standard.
  claim any screening.screen(given, frame) returned sorted {
    identical(given, views) and frame == standard.frame and identical(sorted, result.screened)
  }

  claim any calibration.calibrate(usable, frame, distortion, max_error) returned judged {
    identical(usable, result.screened.usable)
      and frame == standard.frame
      and distortion == standard.distortion
      and identical(max_error, standard.max_error)
      and identical(judged, result.outcome)
  }

  // Each corner that was supplied is counted in its own cell, as either used or unused.
  claim every cell: Cell {
    result.used.in_cell(cell) + result.unused.in_cell(cell)
      == corners_in_cell(views, cell, standard.grid, standard.frame)
  }

  claim every cell: Cell {
    result.used.in_cell(cell) == usable_corners(cell, result.screened, standard)
  }

  // The quota is worked out from the usable views, and exactly the required cells that are under it
  // are listed.
  claim is_quota(
    result.quota,
    all_usable_corners(result.screened),
    standard.grid,
    standard.min_share,
  )
  claim every cell: Cell {
    result.short_cells.has(cell)
      == (is_required(cell, standard)
        and usable_corners(cell, result.screened, standard) < result.quota)
  }

  // The harms: a calibration from too little, and a pass with a blind spot, a bad view or a doubt.
  claim if result.outcome is :calibrated(found) {
    result.screened.usable.size >= 3
      and directions.has_three_directions(found.views)
      and is_believable(found, result.screened.usable, standard.frame)
  }

  claim if result.passes() {
    every cell: Cell {
      if is_required(cell, standard) { usable_corners(cell, result.screened, standard) != 0 }
    }
  }

  // Rounding lets a cell off by less than one corner.
  claim if result.passes() and standard.min_share is some(percent) {
    every cell: Cell {
      if is_required(cell, standard) {
        exceeds_share(
          usable_corners(cell, result.screened, standard) + 1,
          percent,
          all_usable_corners(result.screened),
          standard.grid,
        )
      }
    }
  }

  claim if result.passes() {
    result.outcome is :calibrated(found)
      and found.views.size == result.screened.usable.size
      and every view in found.views { view.error <= standard.max_error }
  }

  claim if result.passes() and standard.distortion == :full {
    result.outcome is :calibrated(found) and every cell: Cell {
      if is_required(cell, standard) { is_certain(found, cell, standard) }
    }
  }

  // This is all that a camera has to do to pass.
  claim result.passes()
    == (result.outcome is :calibrated(found)
      and is_focal_within(found, 0.01)
      and result.short_cells.is_empty()
      and result.folded_cells.is_empty()
      and result.doubtful_cells.is_empty()
      and every view in found.views { view.error <= standard.max_error })

  claim if result.outcome is :calibrated(found) {
    every cell: Cell {
      result.folded_cells.has(cell)
        == (is_required(cell, standard) and folds_in(found.lens, cell, standard))
    }
  }

  claim if result.outcome is :calibrated(found) {
    every cell: Cell {
      result.doubtful_cells.has(cell)
        == (standard.distortion == :full
          and is_required(cell, standard)
          and not folds_in(found.lens, cell, standard)
          and not is_certain(found, cell, standard))
    }
  }

  // What's proved of `Blame.of` holds for these views too.
  claim any Blame.of(judged, usable, given, held_to) returned chosen {
    identical(judged, result.outcome)
      and identical(usable, result.screened.usable)
      and identical(given, views)
      and identical(held_to, standard)
      and identical(chosen, result.blame)
  }

  // A run calibrates again only if that could change the blame.
  claim if result.blame is :nobody { calibration.calibrate.calls.size == 1 }
  claim if standard.distortion == :full and result.screened.usable.size > 20 {
    calibration.calibrate.calls.size == 1
  }

  screened = screening.screen(views, standard.frame)
  outcome =
    calibration.calibrate(screened.usable, standard.frame, standard.distortion, standard.max_error)
  used = coverage.count(screened.usable_views(), standard.grid, standard.frame)
  unused = coverage.count(screened.unusable_views(), standard.grid, standard.frame)
  required = standard.grid.cells().filter(cell => not standard.optional.has(cell))
  quota = coverage.quota(used.counts.values().sum(), standard.grid, standard.min_share)
  short_cells = required.filter(cell => used.in_cell(cell) < quota)
  folded_cells =
    required.filter(cell => outcome is :calibrated(found) and folds_in(found.lens, cell, standard))
  unfolded = required.filter(cell => not folded_cells.has(cell))
  (doubts, doubtful_cells) = judge_doubts(unfolded, outcome, standard)
  blame = Blame.of(outcome, screened.usable, views, standard)

  Inspection {
    screened,
    outcome,
    used,
    unused,
    quota,
    short_cells,
    folded_cells,
    doubts,
    doubtful_cells,
    blame,
  }
}

// Returns these cells' doubts, and the cells whose doubt is over the limit.
fn judge_doubts(cells: [Cell], outcome: Outcome, standard: Standard) -> (List<Doubt>, List<Cell>) {
  claim if outcome is :calibrated(found) {
    every cell: Cell {
      result.1.has(cell)
        == (standard.distortion == :full
          and cells.has(cell)
          and not is_certain(found, cell, standard))
    }
  }

  var doubts = List<Doubt>(), doubtful = List<Cell>()
  if standard.distortion == :full and outcome is :calibrated(found) {
    for cell in cells {
      pixels = doubt.in_area(found, standard.grid.area(cell, standard.frame))
      doubts.push(Doubt { cell, pixels })
      if not (pixels <= standard.max_doubt) { doubtful.push(cell) }
    }
  }

  (doubts, doubtful)
}

// What the lens can undistort is an ellipse, or nearly so with tangential terms. So it has the
// whole cell if it has the cell's corners.
fn folds_in(lens: Lens, cell: Cell, standard: Standard) -> Bool {
  standard.grid.area(cell, standard.frame).corners().any(point => not lens.can_undistort(point))
}
