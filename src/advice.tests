import ./blame { Blame }
import ./camera { Distortion }
import ./fixtures { usual }
import ./studio {
  Optics, Shot, Slip, good_shots, misnumber, shots_facing, slight_shots, tilted_shots,
}
import ./views { View }

fn advice_for(views: [View], standard: Standard = usual) -> List<Text> {
  needed_views(inspection.inspect(views, standard), standard)
}

// Returns the advice that there would be if neither the radial model nor an odd view were blamed.
fn advice_by_errors(inspected: Inspection, standard: Standard) -> List<Text> {
  needed_views(
    Inspection { ..inspected, blame: Blame.by_errors(inspected.outcome, standard) },
    standard,
  )
}

test "empty cells are grouped by where they are" {
  expect advice_for(Optics {}.session(good_shots[..3] + good_shots[4..5])) == [
    "Add a view with corners in the top right of the frame: D1 (x 960-1279, y 0-239).",
    "Add a view with corners in the middle right of the frame: D2 (x 960-1279, y 240-479).",
    "Add a view with corners in the bottom right of the frame: D3 (x 960-1279, y 480-719).",
  ]

  expect advice_for([])
    .has("Add a view with corners in the center of the frame: B2, C2 (x 320-959, y 240-479).")
}

test "with no views, each required cell of any grid is asked for once" (
  grid: Grid,
  optional: List<Cell>,
) {
  standard = Standard { ..usual, grid, optional }
  text = needed_views(inspection.inspect([], standard), standard).join("\n")
  asked = text.replace(",", "").words().filter_map(word => Cell.read(word))
  expect asked.sorted_by(cell => (cell.row, cell.column))
    == grid.cells().filter(cell => not optional.has(cell))
}

test "it says how many views are missing" {
  (count, wanted) = each((0, "3 usable views"), (2, "1 usable view"))
  expect advice_for(Optics {}.session(good_shots[..count]))[0].starts_with("Add {wanted},")
}

test "following the advice mends views that face one way, or two" {
  optics = Optics { noise: 0.2 }
  var level = shots_facing(yaw: 0.0, pitch: 0.0)
  level[0].yaw = each(0.0, 30.0)
  expect advice_for(optics.session(level))
    == ["Add two views with the board facing new ways: {two_tilts}."]
  expect advice_for(optics.session(level + [Shot { yaw: 30.0 }, Shot { pitch: 30.0 }])) == []
}

test "the view with two corners swapped is the first to retake" {
  var views = Optics { noise: 0.2 }.session(good_shots)
  at = each(0..6)
  edit corners = views[at].corners
  (corners[20].seen, corners[21].seen) = (corners[21].seen, corners[20].seen)
  expect advice_for(views)[0].starts_with("Retake v{at + 1}:")
}

test "there's advice exactly when the camera doesn't pass" {
  optics = Optics { noise: each(0.1, 0.3, 0.6), k2: each(0.08, -0.02) }
  shots = tilted_shots(each(0.0, 0.25, 1.0))
  standard = Standard { ..usual, distortion: each(Distortion.all) }
  inspected = inspection.inspect(optics.session(shots[..each(2, 5, 6)]), standard)
  expect needed_views(inspected, standard).is_empty() == inspected.passes()
}

test "a retake names the corner that's out of place" {
  var views = Optics {}.session(good_shots)
  views[1].corners[2 * 9 + 5].seen.x += 8.0
  [step] = advice_for(views) else panic("one view needs retaking")

  // The fit takes up a little of the 8 px, and the rest is averaged over 54 corners.
  expect step.starts_with("Retake v2: its error is 1.0")
  expect step.contains("over the limit of 0.5. Its worst corner (column 5, row 2) is off by 7.")
}

test "an uncertain focal length is given with its limit" {
  [step] = advice_for(Optics { noise: 0.1 }.session(slight_shots))
    else panic("only the tilts are at fault")
  expect step.ends_with("The focal length is uncertain by 1.21%, over the limit of 1.00%.")
}

test "doubtful cells come last, without the empty ones, and wait for any retake" {
  strict = Standard { ..usual, distortion: :full, max_doubt: 0.001 }
  var views = Optics {}.session(good_shots[..5])
  steps = advice_for(views, strict)
  expect steps.size == 9 and steps[0].starts_with("Add a view with corners in the bottom right")
  expect steps[1..].all(step => step.contains("is uncertain") and not step.contains("D3"))
  expect steps[2]
    == "Add a view with corners farther out in the top middle, "
      + "where the distortion is uncertain: B1, C1 (x 320-959, y 0-239)."

  views[1].corners[20].seen.x += 8.0
  later = advice_for(views, strict)
  expect later[0].starts_with("Retake v2") and not later.any(step => step.contains("is uncertain"))
}

test "running again replaces the retakes and the views to check, and no other step" {
  views =
    Optics { ..studio.decentered, p1: each(0.02, 0.05) }.session(good_shots[..3] + good_shots[4..5])
  inspected = inspection.inspect(views, usual)
  otherwise = advice_by_errors(inspected, usual)
  others =
    otherwise.filter(step => not step.starts_with("Retake") and not step.starts_with("Check"))
  expect 3 <= others.size < otherwise.size
  expect needed_views(inspected, usual) == ["{run_again}"] + others
}

test "running again is advised exactly when it clears the views that would be named" {
  optics = Optics { ..studio.decentered, p1: each(0.0, 0.03), noise: each(0.1, 0.35) }
  var views = optics.session(tilted_shots(each(0.0, 1.0)))
  views[1].corners[20].seen.x += each(0.0, 6.0)
  standard = Standard { ..usual, max_error: each(0.5, 0.9) }

  radial = inspection.inspect(views, standard)
  full = inspection.inspect(views, Standard { ..standard, distortion: :full })
  names_views = advice_by_errors(radial, standard)
    .any(step => step.starts_with("Retake") or step.starts_with("Check"))
  expect needed_views(radial, standard).has(run_again)
    == (names_views and full.outcome is :calibrated(_) and full.blame is :nobody)
  expect full.blame is not :radial_model
}

test "short cells are named as empty ones are, and not again for their doubt" {
  // This view barely reaches the right column.
  without = Optics {}.session(good_shots[..3] + good_shots[4..5])
  views = without + [Optics {}.photograph(Shot { aim: (780.0, 360.0), square: 60.0 }, "timid")]
  lenient = Standard { ..usual, distortion: :full, max_doubt: 0.001 }
  expect advice_for(views, lenient).all(step => step.contains("is uncertain"))

  strict = Standard { ..lenient, min_share: 40 }
  inspected = inspection.inspect(views, strict)
  expect inspected.quota == 8
  expect inspected.short_cells.map(cell => inspected.used.in_cell(cell)) == [1, 4, 1]

  steps = needed_views(inspected, strict)
  expect steps[..3] == advice_for(without)
  expect steps[3..] == advice_for(views, lenient).filter(step => not step.contains(": D"))
}

// Whether a run on just these views gets a calibration, with each within the limit.
fn fit_alone(views: [View], standard: Standard = usual) -> Bool {
  inspection.inspect(views, standard).outcome is :calibrated(found)
    and found.views.all(view => view.error <= standard.max_error)
}

test "whichever view is misnumbered, it's the first to retake" {
  (slip, bad) = (each(Slip.all), each(0..6))
  var views = studio.mild.session(good_shots)
  misnumber(edit views[bad], slip)
  expect fit_alone(views[..bad] + views[bad + 1..])
  expect advice_for(views)[0].starts_with("Retake v{bad + 1}:")
}

// Works out the view to name by hand, from a whole run without each view.
test "a view is named as odd exactly when it's the only one, and the usual advice won't do" {
  (slip, spoiled) = (each(Slip.doubled_columns, :skipped_row), each(1, 2))
  var views = studio.mild.session(good_shots[..each(3, 4, 5)])
  for edit view in views[..spoiled] { misnumber(edit view, slip) }
  standard = Standard { ..usual, distortion: Distortion.all[views.size % 2] }

  inspected = inspection.inspect(views, standard)
  otherwise = advice_by_errors(inspected, standard)
  odd = views.filter(view => fit_alone(views.filter(other => other.name != view.name), standard))
  is_named = odd.size == 1
    and otherwise.any(step => step.starts_with("Retake") or step.starts_with("Check"))
    and (inspected.outcome is :refused(_, _)
      or not otherwise[0].starts_with("Retake {odd[0].name}:"))

  expect needed_views(inspected, standard)
    == if is_named {
      ["Retake {odd[0].name}: without it, the other views fit within the limit."]
        + otherwise.filter(step => step.starts_with("Add a view with corners"))
    } else {
      otherwise
    }
}
