// What the tests of several modules start from.
import ./calibration { Calibration, Outcome, calibrate }
import ./camera { Distortion }
import ./grid { Grid }
import ./screening
import ./standard { Standard }
import ./studio { hd }
import ./views { View }

// This is what `--frame 1280x720` asks for, with no other option.
pub const usual = Standard {
  frame: hd,
  grid: Grid { columns: 4, rows: 3 },
  optional: [],
  max_error: 0.5,
}

// This has tables of corners, and the reports that they should get. The report on TABLE.csv is
// TABLE.out, or TABLE.OPTIONS.out if it takes more options than the frame.
const cases = embed "../test/cases/"

pub fn saved(file: Str) -> Text {
  (_, contents) = cases.first_where(((name, _)) => name == file) else panic("there's no such case")
  contents.utf8_lossy()
}

pub fn outcome(views: [View], distortion: Distortion = :radial) -> Outcome {
  calibrate(screening.screen(views, hd).usable, hd, distortion, 0.5)
}

pub fn calibrated(views: [View], distortion: Distortion = :radial) -> Calibration {
  :calibrated(calibration) = outcome(views, distortion) else panic("the views were refused")
  calibration
}
