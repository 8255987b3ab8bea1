// What a camera is held to.
import ./calibration { FittedView }
import ./camera { Distortion }
import ./coverage { Percent }
import ./frame { Frame }
import ./grid { Cell, Grid }

pub const default_max_doubt = 2.0

// Every cell that isn't optional is required, `max_error` applies to each view, and with the full
// model `max_doubt` applies to each required cell. `min_share` sets the quota of corners for each
// required cell.
pub data Standard {
  frame: Frame,
  grid: Grid,
  optional: List<Cell>,
  max_error: F64,
  distortion: Distortion = :radial,
  max_doubt: F64 = default_max_doubt,
  min_share: Percent? = none,
}

pub fn Standard.allows(self, view: FittedView) -> Bool { view.error <= @max_error }
