import ./studio { Shot, pinhole }

type Tilt = Int where -60 <= it <= 60

const plain = Lens { fx: 1000.0, fy: 1004.0, cx: 650.0, cy: 352.0 }

test "barrel distortion pulls a point toward the principal point" {
  lens = Lens { fx: 1000.0, fy: 500.0, cx: 600.0, cy: 300.0, k1: -0.25, k2: 0.125 }
  expect lens.project(vec3(0.0, 0.0, 3.0)) == vec2(600.0, 300.0)
  expect lens.project(vec3(1.0, -1.0, 2.0)) == vec2(600.0 + 453.125, 300.0 - 226.5625)
  expect lens.project(vec3(1.0, 1.0, each(0.0, -1.0))) is none
}

test "a mapping's pose puts each corner where it was seen" (
  yaw: Tilt,
  pitch: Tilt,
  spin: u8,
  is_mirrored: Bool,
) {
  var corners =
    pinhole.photograph(Shot { yaw: F64(yaw), pitch: F64(pitch), spin: F64(spin) }).corners
  if is_mirrored {
    for edit corner in corners { corner.column = 8 - corner.column }
  }

  mapping = homography.estimate(corners) else panic("a real view has a mapping")
  pose = plain.pose_for(mapping) else panic("a real view has a pose")
  for corner in corners {
    expect plain.project(pose.place(corner)) is some(point)
      and (point - corner.seen).length() < 1e-8
  }

  facing = F64(yaw).to_radians().cos() * F64(pitch).to_radians().cos()
  expect pose.normal().z.abs().is_near(facing, 1e-9)
}

test "a pixel can be undistorted until the radius turns back" {
  lens = Lens {
    ..plain,
    k1: each(-0.4, -0.1, 0.0, 0.2),
    k2: each(-0.2, 0.0, 0.05, 0.2),
    k3: each(0.0, -0.1, -0.01, 0.001, 0.05),
  }

  var farthest = plain.cx, turns_back = false
  for step in 1..4000 {
    point = lens.project(vec3(F64(step) / 1000.0, 0.0, 1.0)) else panic("it's in front")
    turns_back = point.x < farthest
    if turns_back { break }
    farthest = point.x
  }

  expect lens.can_undistort(vec2(farthest - 1.0, plain.cy))
  expect lens.can_undistort(vec2(farthest + 1.0, plain.cy)) == not turns_back
}

test "an undistorted pixel projects back to where it was seen" (x: u8, y: u8) {
  lens = Lens { ..plain, k1: each(-0.6, -0.1, 0.0, 0.2), k2: each(-0.2, 0.0, 0.17) }
  seen = vec2(5.0 * F64(x), 3.0 * F64(y))
  expect (lens.undistort(seen) is not none) == lens.can_undistort(seen)
  ideal = lens.undistort(seen) else return
  ray = vec3((ideal.x - 650.0) / 1000.0, (ideal.y - 352.0) / 1004.0, 1.0)
  expect lens.project(ray) is some(point) and (point - seen).length() < 1e-8
}

test "a k3 that's next to nothing leaves the fold where it was" {
  (k1, k2) = each((-0.4, 0.05), (-0.3, 0.0), (0.2, -0.2))
  fold = Lens { ..plain, k1, k2 }.fold_radius() else panic("these lenses fold")
  expect Lens { ..plain, k1, k2, k3: each(1e-20, -1e-20) }.fold_radius() is some(radius)
    and radius.is_near(fold, 1e-9)
}

test "the tangential terms don't move the fold" {
  // r·d peaks at r = 1, where it's 6/7.
  lens = Lens { ..plain, k3: -1.0 / 7.0, p2: 0.01 }
  expect lens.can_undistort(vec2(650.0 + 857.0, 352.0))
  expect not lens.can_undistort(vec2(650.0 + 858.0, 352.0))
}

test "a pixel inside the fold can't be undistorted if no direction lands on it" {
  // To the left, a direction lands r - r⁷/7 - 0.03·r² away, which peaks at 0.82744.
  lens = Lens { ..plain, k3: -1.0 / 7.0, p2: 0.01 }
  expect lens.can_undistort(vec2(650.0 - 827.4, 352.0))
  expect not lens.can_undistort(vec2(650.0 - 827.5, 352.0))

  // This has no fold. Upward, a direction lands r - 0.6·r² away, which peaks at 5/12.
  leaning = Lens { ..plain, fy: 600.0, p1: 0.2 }
  expect leaning.can_undistort(vec2(650.0, 352.0 - 249.9))
  expect not leaning.can_undistort(vec2(650.0, 352.0 - 250.1))
}

test "with all five terms, undistorting finds the direction that a pixel came from" (u: i8, v: i8) {
  (k1, k2, k3) = each((-0.27, 0.11, -0.02), (0.0, 0.0, 0.0), (0.2, -0.3, 0.4))
  (p1, p2) = each((0.0, 0.0), (0.001, 0.0), (0.0, -0.02), (-0.02, 0.01))
  lens = Lens { ..plain, k1, k2, k3, p1, p2 }
  ray = vec3(F64(u), F64(v), 160.0)
  seen = lens.project(ray) else panic("it's in front")
  ideal = plain.project(ray) else panic("it's in front")
  expect lens.undistort(seen) is some(point) and (point - ideal).length() < 1e-8
}

test "the principal point is where the axis lands" {
  expect Lens { ..plain, k3: 0.1, p1: 0.01 }.undistort(vec2(650.0, 352.0)) == vec2(650.0, 352.0)
}
