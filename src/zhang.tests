import ./studio { Optics, Shot, hd, pinhole }

const three_ways = [
  Shot { yaw: 30.0 },
  Shot { pitch: -25.0, spin: 40.0 },
  Shot { yaw: -20.0, pitch: 30.0 },
]

fn mappings(optics: Optics, shots: [Shot]) -> List<Homography> {
  shots.map(
    shot => homography.estimate(optics.photograph(shot).corners)
      else panic("a real view has a mapping")
  )
}

test "three views give a pinhole camera exactly" (focal: u8, shift_x: i8, shift_y: i8) {
  fx = 600.0 + 10.0 * F64(focal)
  optics = Optics {
    ..pinhole,
    fx,
    fy: 1.02 * fx,
    cx: 640.0 + F64(shift_x),
    cy: 360.0 + F64(shift_y),
  }

  lens = estimate(mappings(optics, three_ways), hd) else panic("the views are enough")
  expect lens.fx.is_near(optics.fx, 1e-5) and lens.fy.is_near(optics.fy, 1e-5)
  expect lens.cx.is_near(optics.cx, 1e-5) and lens.cy.is_near(optics.cy, 1e-5)
}

test "the centered estimate is exact for a centered camera" {
  optics = Optics { ..pinhole, fx: 900.0, fy: 900.0, cx: 640.0, cy: 360.0 }
  expect estimate_centered(mappings(optics, three_ways), hd) is some(lens)
    and lens.fx.is_near(900.0, 1e-6)
}

test "with distortion, both estimates are still close" {
  homographies = mappings(Optics {}, three_ways)
  expect estimate(homographies, hd) is some(lens) and lens.fx.is_near(1000.0, 100.0)
  expect estimate_centered(homographies, hd) is some(centered)
    and centered.fx.is_near(1000.0, 100.0)
}
