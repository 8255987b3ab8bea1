import ./studio { Shot, pinhole }

type Tilt = Int where -60 <= it <= 60

const plain = Lens { fx: 1000.0, fy: 1004.0, cx: 650.0, cy: 352.0 }

test "barrel distortion pulls a point toward the principal point" {
  lens = Lens { fx: 1000.0, fy: 500.0, cx: 600.0, cy: 300.0, k1: -0.25, k2: 0.125 }
  expect lens.project(vec3(0.0, 0.0, 3.0)) == vec2(600.0, 300.0)
  expect lens.project(vec3(1.0, -1.0, 2.0)) == vec2(600.0 + 453.125, 300.0 - 226.5625)
  expect lens.project(vec3(1.0, 1.0, each(0.0, -1.0))) is none
}

test "a mapping's pose puts each corner where it was seen" (
  yaw: Tilt,
  pitch: Tilt,
  spin: u8,
  is_mirrored: Bool,
) {
  var corners =
    pinhole.photograph(Shot { yaw: F64(yaw), pitch: F64(pitch), spin: F64(spin) }).corners
  if is_mirrored {
    for edit corner in corners { corner.column = 8 - corner.column }
  }

  mapping = homography.estimate(corners) else panic("a real view has a mapping")
  pose = plain.pose_for(mapping) else panic("a real view has a pose")
  for corner in corners {
    expect plain.project(pose.place(corner)) is some(point)
      and (point - corner.seen).length() < 1e-8
  }

  facing = F64(yaw).to_radians().cos() * F64(pitch).to_radians().cos()
  expect pose.normal().z.abs().is_near(facing, 1e-9)
}

test "a pixel can be undistorted until the radius turns back" {
  lens = Lens { ..plain, k1: each(-0.4, -0.1, 0.0, 0.2), k2: each(-0.2, 0.0, 0.05, 0.2) }
  var farthest = plain.cx, turns_back = false
  for step in 1..4000 {
    point = lens.project(vec3(F64(step) / 1000.0, 0.0, 1.0)) else panic("it's in front")
    turns_back = point.x < farthest
    if turns_back { break }
    farthest = point.x
  }

  expect lens.can_undistort(vec2(farthest - 1.0, plain.cy))
  expect lens.can_undistort(vec2(farthest + 1.0, plain.cy)) == not turns_back
}

test "an undistorted pixel projects back to where it was seen" (x: u8, y: u8) {
  lens = Lens { ..plain, k1: each(-0.6, -0.1, 0.0, 0.2), k2: each(-0.2, 0.0, 0.17) }
  seen = vec2(5.0 * F64(x), 3.0 * F64(y))
  expect (lens.undistort(seen) is not none) == lens.can_undistort(seen)
  ideal = lens.undistort(seen) else return
  ray = vec3((ideal.x - 650.0) / 1000.0, (ideal.y - 352.0) / 1004.0, 1.0)
  expect lens.project(ray) is some(point) and (point - seen).length() < 1e-8
}
