import vectors { vec2 }
import ./blame { Blame }
import ./coverage { Percent }
import ./fixtures { usual }
import ./studio { Optics, Shot, good_shots, shots_facing }
import ./views { Corner, View }

fn report_on(views: [View], standard: Standard = usual) -> Text {
  render(inspection.inspect(views, standard), standard)
}

type Across = Int where 0 <= it < 1280
type Down = Int where 0 <= it < 720

test "the printed map has each corner in its own cell, usable or not" (
  grid: Grid,
  optional: List<Cell>,
  strays: List<(Across, Down)>,
  min_share: Percent?,
) {
  usable = Optics {}.session(good_shots[1..3])

  // The copy puts unusable corners in cells that have usable ones too.
  unusable = [View { ..usable[0], name: "copy" }] + strays.map(((x, y)) => View {
    name: "stray",
    corners: [Corner { column: 0, row: 0, seen: vec2(F64(x), F64(y)) }],
  })

  standard = Standard { ..usual, grid, optional, min_share }
  lines = report_on(usable + unusable, standard).lines().map(line => "{line}")
  top = lines.find("Corners in each part of the frame") else panic("there's no map")
  quota = quota_by_hand(usable, grid, min_share)
  var is_any_short = false
  for row in 0..grid.rows {
    var expected: List<Text> = ["{row + 1}"]
    for column in 0..grid.columns {
      cell = Cell { column, row }
      (used, unused) = (count_by_hand(usable, cell, grid), count_by_hand(unusable, cell, grid))
      marked: Text = if optional.has(cell) {
        "({used})"
      } else if used < quota {
        is_any_short = true
        "[{used}]"
      } else {
        "{used}"
      }

      expected.push(if unused > 0 { "{marked}+{unused}" } else { marked })
    }

    expect lines[top + 2 + row].words().map(word => "{word}") == expected
  }

  meaning: Text = if min_share is none {
    "  [0] is a required cell that's empty."
  } else {
    "  [n] is a required cell that's under the quota of {quota}."
  }

  expect lines.filter(line => line.contains("is a required cell"))
    == if is_any_short { [meaning] } else { [] }
}

// Counts up from one corner, for as long as the next is within the share.
fn quota_by_hand(usable: [View], grid: Grid, min_share: Percent?) -> Int {
  percent = min_share else return 1
  corners = usable.sum(view => view.corners.size)
  var quota = 1
  while (quota + 1) * grid.cells().size * 100 <= percent * corners { quota += 1 }
  quota
}

fn count_by_hand(views: [View], cell: Cell, grid: Grid) -> Int {
  views.sum(view => view.corners.count(corner => {
    (corner.seen.x.floor() * F64(grid.columns) / 1280.0).floor() == F64(cell.column)
      and (corner.seen.y.floor() * F64(grid.rows) / 720.0).floor() == F64(cell.row)
  }))
}

test "a report has one verdict, and a lens only if there's a calibration" {
  level = shots_facing(yaw: 0.0, pitch: 0.0)
  (shots, expected) = each(
    (copy good_shots[..], "PASS"),
    (copy good_shots[..3], "FAIL"),
    (copy good_shots[..2], "NO CALIBRATION: fewer than three views are usable"),
    (level, "NO CALIBRATION: the views all face the same way"),
    (level + [Shot { yaw: 30.0 }], "NO CALIBRATION: the views don't determine the lens"),
  )

  text = report_on(studio.pinhole.session(shots))
  expect text.ends_with("\n\n{expected}\n")
  expect text.count("PASS") + text.count("FAIL") + text.count("NO CALIBRATION") == 1
  expect text.contains("focal length x") == (expected is "PASS" | "FAIL")
}

test "the first model is named for how it was found" {
  :calibrated(found) = inspection.inspect(Optics {}.session(good_shots), usual).outcome
    else panic("good views are calibrated")
  (method, name) = each(
    (search.Method.zhang, "Zhang"),
    (:zhang_centered, "Zhang, centered"),
    (:guess, "guessed"),
    (:wide_guess, "guessed, wide"),
  )
  expect lens_section(
    Calibration { ..found, first: FirstModel { ..found.first, method } },
    :radial,
    [],
  ).contains("first model ({name})\n")
}

test "the full model's three terms come after k2" {
  lines = report_on(studio.decentered.session(good_shots), Standard { ..usual, distortion: :full })
    .lines()
  expect lines[6].starts_with("  radial distortion k2     0.11000  ")
  expect lines[7].starts_with("  radial distortion k3    -0.02000  ")
  expect lines[8].starts_with("  tangential p1            0.00600  ")
  expect lines[9].starts_with("  tangential p2           -0.00400  ")
  expect lines[7..10].all(line => line.ends_with(" 0.00000"))
}

test "the worst doubt is the largest, if there's one to give" {
  (pixels, shown) = each(
    ([0.5, 2.004, 1.0].list(), "2.00"),
    ([], "-"),
    ([1.0, F64.infinity(), 3.0].list(), "unknown"),
  )
  expect worst_doubt(pixels.map(each => Doubt { cell: Cell { column: 0, row: 0 }, pixels: each }))
    == shown
}

test "the line about the first retake goes with the retakes" {
  inspected =
    inspection.inspect(Optics { ..studio.decentered, p1: 0.02 }.session(good_shots), usual)
  blame = Blame.by_errors(inspected.outcome, usual)
  expect blame is :bad_views(retakes, _) and retakes.size > 1
  expect not render(inspected, usual).contains("retake")
  expect render(Inspection { ..inspected, blame }, usual).contains("the first retake")
}
