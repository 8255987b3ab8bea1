import vectors { vec2 }
import ./camera { Distortion }
import ./fixtures { usual }
import ./studio { Optics, good_shots, slight_shots }
import ./views { Corner }

const bottom_right = Cell { column: 3, row: 2 }

// These are exact, and miss only the bottom right cell.
fn all_but_one_cell() -> List<View> {
  var views = Optics {}.session(good_shots)
  for edit view in views {
    view.corners.retain(corner => corner.seen.x < 960.0 or corner.seen.y < 480.0)
  }

  views
}

test "good views pass" {
  expect inspect(Optics { noise: each(0.0, 0.1, 0.25) }.session(good_shots), usual).passes()
}

test "an empty required cell fails a camera that has no error" {
  inspection = inspect(all_but_one_cell(), usual)
  expect inspection.outcome is :calibrated(found) and found.error < 1e-9
  expect inspection.short_cells == [bottom_right]
  expect not inspection.passes()
}

test "an optional cell may be empty" {
  expect inspect(all_but_one_cell(), Standard { ..usual, optional: [bottom_right] }).passes()
  expect not inspect(all_but_one_cell(), Standard {
    ..usual,
    optional: [Cell { column: 0, row: 0 }],
  }).passes()
}

test "an unusable view's corner is counted, but doesn't fill its cell" {
  stray = View { name: "stray", corners: [Corner { column: 0, row: 0, seen: vec2(1200.0, 700.0) }] }
  inspection = inspect(all_but_one_cell() + [stray], usual)
  expect inspection.unused.in_cell(bottom_right) == 1
  expect inspection.short_cells == [bottom_right]
  expect inspect(Optics {}.session(good_shots) + [stray], usual).passes()
}

test "one bad view fails a camera whose overall error is small" {
  var views = Optics {}.session(good_shots)
  views[1].corners[20].seen.x += 5.0
  inspection = inspect(views, usual)
  expect inspection.outcome is :calibrated(found) and found.error < 0.5
  expect inspection.blame is :bad_views(retakes, []) and retakes.map(view => view.name) == ["v2"]
  expect not inspection.passes()
  expect inspect(views, Standard { ..usual, max_error: 1.0 }).passes()
}

test "slight tilts give a focal length that's too uncertain to pass" {
  inspection = inspect(Optics { noise: 0.25 }.session(slight_shots), usual)
  expect inspection.outcome is :calibrated(_)
  expect inspection.short_cells == []
    and inspection.folded_cells == []
    and inspection.blame is :nobody
  expect not inspection.passes()
}

test "a model that folds back inside a required cell doesn't pass" {
  // This reaches 703 pixels from the principal point. The frame's corners are over 720 away.
  views = Optics { k1: -0.3, k2: 0.0 }.session(good_shots)
  inspection = inspect(views, usual)
  expect inspection.folded_cells.map(cell => "{cell}") == ["A1", "D1", "A3", "D3"]
  expect not inspection.passes()
  expect inspect(views, Standard { ..usual, optional: inspection.folded_cells }).passes()
}

test "either focal length may be uncertain by 1%, and no more" {
  good = inspect(Optics {}.session(good_shots), usual)
  :calibrated(found) = good.outcome else panic("good views are calibrated")
  (across, down, passes) =
    each((0.0099, 0.0099, true), (0.0101, 0.001, false), (0.001, 0.0101, false))
  var uncertain = copy found
  uncertain.standard_errors.fx = across * found.lens.fx
  uncertain.standard_errors.fy = down * found.lens.fy
  expect Inspection { ..good, outcome: :calibrated(uncertain) }.passes() == passes
}

const full = Standard { ..usual, distortion: :full }

// These are exact, and reach every cell, but stay 150 pixels from the frame's sides.
fn short_of_the_sides() -> List<View> {
  var views = studio.decentered.session(good_shots)
  for edit view in views {
    view.corners.retain(corner => 150.0 < corner.seen.x < 1130.0)
  }

  views
}

test "a doubtful cell fails a camera that has no error, unless it's optional" {
  inspection = inspect(short_of_the_sides(), full)
  expect inspection.outcome is :calibrated(found) and found.error < 1e-9
  expect inspection.short_cells == [] and inspection.folded_cells == []
  expect inspection.doubtful_cells.has(bottom_right) and not inspection.passes()
  expect inspect(short_of_the_sides(), Standard { ..full, optional: inspection.doubtful_cells })
    .passes()
  expect inspect(studio.decentered.session(good_shots), full).passes()
}

test "a doubt may reach its limit, and no more" {
  views = short_of_the_sides()
  worst = inspect(views, full).doubts.max_by(each => each.pixels) else panic("there are doubts")
  expect inspect(views, Standard { ..full, max_doubt: worst.pixels }).passes()
  expect inspect(views, Standard { ..full, max_doubt: worst.pixels - 1e-9 }).doubtful_cells
    == [worst.cell]
}

test "an empty cell has a doubt, and a folded one or a radial fit has none" {
  expect inspect(all_but_one_cell(), full).doubts.map(each => each.cell) == full.grid.cells()
  expect inspect(all_but_one_cell(), usual).doubts == []

  folded = inspect(Optics { k1: -0.3, k2: 0.0 }.session(good_shots), full)
  expect folded.folded_cells.map(cell => "{cell}") == ["A1", "D1", "A3", "D3"]
  expect folded.doubts.map(each => "{each.cell}")
    == ["B1", "C1", "A2", "B2", "C2", "D2", "B3", "C3"]
}

test "a cell under the quota fails a camera that has no error, unless it's optional" {
  // These barely reach the bottom right cell.
  var views = Optics {}.session(good_shots)
  for edit view in views {
    view.corners.retain(corner => corner.seen.x < 1000.0 or corner.seen.y < 480.0)
  }

  lenient = Standard { ..usual, distortion: each(Distortion.all), max_doubt: 100.0 }
  expect inspect(views, lenient).passes()

  strict = Standard { ..lenient, min_share: 30 }
  inspection = inspect(views, strict)
  expect inspection.outcome is :calibrated(found) and found.error < 1e-9
  expect inspection.short_cells == [bottom_right] and not inspection.passes()
  expect inspect(views, Standard { ..strict, optional: [bottom_right] }).passes()
}

test "an empty required cell fails a camera whose quota would round down to 0" {
  // There are under 1,200 corners, so 1% of an even share is less than one.
  inspection = inspect(all_but_one_cell(), Standard { ..usual, min_share: 1 })
  expect inspection.quota == 1
  expect inspection.short_cells == [bottom_right] and not inspection.passes()
}

test "the quota changes nothing but which cells are short" {
  views = Optics { noise: 0.2 }.session(good_shots[..each(2, 6)])
  standard = each(usual, full)
  plain = inspect(views, standard)
  strict = inspect(views, Standard { ..standard, min_share: 100 })
  expect strict.short_cells.size > plain.short_cells.size
  expect Inspection { ..strict, quota: 1, short_cells: plain.short_cells } == plain
}
