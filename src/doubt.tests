import math
import vectors { vec2, vec3 }
import ./camera { Lens }
import ./fixtures
import ./matrix { Matrix }
import ./studio { Optics, decentered, good_shots }

fn calibrated(optics: Optics, seed: Int = 0) -> Calibration {
  fixtures.calibrated(optics.session(good_shots, seed), :full)
}

test "a doubt has the distortion's correlations, and nothing of the other four values" {
  var covariance = Matrix<9>.zero()
  together = [9.0, 9.0, 9.0, 9.0, 0.04, -0.08, 0.0, 0.016, 0.0]
  covariance.add_outer(together, together)
  lens = Lens { fx: 1000.0, fy: 500.0, cx: 600.0, cy: 300.0 }
  found = Calibration { ..calibrated(decentered), lens, covariance }

  // At u = 0.5, k1 moves x by 5 px and k2 takes back 2.5 of them. p1 moves y by 2 px.
  expect at_pixel(found, vec2(1100.0, 300.0)).is_near(F64(2.5).hypot(2.0), 1e-9)
  expect at_pixel(found, vec2(600.0, 300.0)) == 0.0
  expect in_area(found, Area { left: 600, right: 1100, top: 300, bottom: 300 })
    == at_pixel(found, vec2(1100.0, 300.0))
}

test "a doubt matches the scatter of repeated sessions" {
  sessions = List.filled_by(40, seed => calibrated(Optics { ..decentered, noise: 0.2 }, seed))
  Optics { fx, fy, cx, cy, k1, k2, k3, p1, p2, .. } = decentered
  for ray in [vec3(-0.7, -0.38, 1.0), vec3(0.3, 0.1, 1.0)] {
    pixel = Lens { fx, fy, cx, cy, k1, k2, k3, p1, p2 }.project(ray) else panic("it's in front")
    squares = math.sum_of(sessions, found => {
      landed = Lens { ..found.lens, fx, fy, cx, cy }.project(ray) else panic("it's in front")
      ((landed - pixel).length() / at_pixel(found, pixel)).powi(2)
    })

    // The scatter of 40 samples is itself uncertain by 11%.
    expect (squares / 40.0).sqrt().is_near(1.0, 0.33)
  }
}

test "a doubt that can't be worked out is infinite" {
  var found = calibrated(decentered)
  expect at_pixel(found, vec2(9000.0, 0.0)) == F64.infinity()

  found.covariance.rows[4][4] = each(-1.0, F64.nan())
  expect in_area(found, Area { left: 0, right: 319, top: 0, bottom: 239 }) == F64.infinity()
}
