import ./homography
import ./studio { Shot, pinhole }

const true_lens = Lens { fx: 1000.0, fy: 1004.0, cx: 650.0, cy: 352.0 }

// Returns the true fit of two views of a board at this distance, but with the second pose mirrored.
fn misread(second: Shot, square: F64) -> (Fit, List<View>) {
  views = pinhole.session([Shot { yaw: 25.0, square }, Shot { ..second, square }])
  var poses = views.map(view => {
    mapping = homography.estimate(view.corners) else panic("a real view has a mapping")
    true_lens.pose_for(mapping) else panic("a real view has a pose")
  })

  poses[1] = poses[1].mirrored() else panic("the board isn't edge-on")
  (Fit.of(true_lens, poses, views) else panic("the corners are in front of the camera"), views)
}

test "a mirrored pose is put right" {
  (fit, views) = misread(Shot { pitch: 30.0, aim: (900.0, 200.0) }, square: 20.0)
  expect fit.squared_error > 1.0
  expect settle(fit, views, :radial).squared_error < 1e-12
}

test "opposite tilts are told apart only if the board is near enough" {
  (square, is_sure) = each((50.0, true), (4.0, false))
  (fit, views) = misread(Shot { yaw: -25.0 }, square)
  expect surely_differs(settle(fit, views, :radial), views, noise: 0.2) == is_sure
}
