import ./studio { Optics, Shot, pinhole }

type Tilt = Int where -60 <= it <= 60

fn estimated(optics: Optics, shot: Shot) -> Homography {
  estimate(optics.photograph(shot).corners) else panic("a real view has a mapping")
}

test "four corners of a pinhole view give the mapping of all the rest" (
  yaw: Tilt,
  pitch: Tilt,
  spin: u8,
) {
  corners = pinhole.photograph(Shot { yaw: F64(yaw), pitch: F64(pitch), spin: F64(spin) }).corners
  four = corners.filter(corner => corner.column is 2 | 6 and corner.row is 1 | 4)
  homography = estimate(four) else panic("a real view has a mapping")
  for corner in corners {
    expect homography.matrix.project(corner.on_board()) is some(mapped)
      and (mapped - corner.seen).length() < 1e-8
  }
}

test "the error is the size of the noise" {
  expect estimated(pinhole, Shot { yaw: 30.0 }).error < 1e-9
  expect estimated(Optics { ..pinhole, noise: 1.0 }, Shot { yaw: 30.0 }).error.is_near(1.36, 0.25)
}

test "a steep board looks squashed" {
  expect estimated(pinhole, Shot { spin: 20.0 }).squareness() > 0.999
  expect estimated(pinhole, Shot { yaw: 60.0 }).squareness().is_near(0.8, 0.02)
  expect estimated(pinhole, Shot { pitch: 89.0 }).squareness() < 0.06
}

test "corners that are all seen at one spot have no mapping" {
  corners = pinhole.photograph(Shot {}).corners
  expect estimate(corners.map(corner => Corner { ..corner, seen: vec2(5.0, 5.0) })) is none
}
