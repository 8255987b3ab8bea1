import random
import vectors { vec2, vec3 }
import ./calibration { Miss }
import ./studio { Shot, pinhole }

fn with_errors(errors: [F64], noise: F64) -> List<FittedView> {
  worst = Miss { corner: Corner { column: 0, row: 0, seen: vec2(0.0, 0.0) }, distance: 0.0 }
  errors.map(error => FittedView { name: "a", normal: vec3(0.0, 0.0, 1.0), error, noise, worst })
}

fn worst_errors(errors: [F64], noise: F64, max_error: F64) -> List<F64> {
  worst(with_errors(errors, noise), max_error).map(view => view.error)
}

test "half a pixel is never a misfit" {
  expect worst_errors([], noise: 0.0, max_error: 0.5) == []
  expect worst_errors([0.1, 0.5, 0.1], noise: 0.0, max_error: 0.01) == []
  expect worst_errors([0.1, 0.51, 0.1], noise: 0.0, max_error: 0.01) == [0.51]
}

test "a view stands out at three times the median error" {
  expect worst_errors([3.0, 0.9, 1.0], noise: 9.0, max_error: 9.0) == []
  expect worst_errors([3.1, 0.9, 1.0], noise: 9.0, max_error: 9.0) == [3.1]
  expect worst_errors([1.0, 3.1], noise: 9.0, max_error: 9.0) == [3.1]
}

test "an error is excused by the noise or by the error limit" {
  expect worst_errors([1.0, 1.1, 1.0], noise: 0.5, max_error: 0.5) == [1.1]
  expect worst_errors([1.0, 1.1, 1.0], noise: 0.0, max_error: 1.0) == [1.1]
}

test "lesser misfits get another chance" {
  expect worst_errors([0.2, 3.9, 8.0, 4.0, 0.2], noise: 0.2, max_error: 0.5) == [8.0, 4.0]
}

test "the noise is told apart from a smooth miss and a misnumbered row" {
  corners = pinhole.photograph(Shot {}).corners
  smooth = corners.map(corner => {
    (column, row) = (F64(corner.column), F64(corner.row))
    vec2(column * column, if row < 3.0 { row } else { row - 20.0 })
  })

  expect noise(corners, smooth) == 0.0

  var rng = random.new(1), total = 0.0
  for _ in 0..50 {
    total += noise(corners, smooth.map(offset => offset + vec2(rng.normal(), rng.normal())))
  }

  expect (total / 50.0).is_near(F64(2).sqrt(), 0.07)
}

test "a view with no whole square has no noise to excuse its error" {
  corners = pinhole.photograph(Shot {}).corners.filter(corner => corner.column % 2 == 0)
  expect noise(corners, corners.map(corner => corner.seen)) == 0.0
}
