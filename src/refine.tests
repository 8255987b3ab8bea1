import ./homography
import ./studio { Optics, Shot, good_shots }

const rough = Lens { fx: 1150.0, fy: 1100.0, cx: 600.0, cy: 380.0 }

fn starting_fit(lens: Lens, views: [View]) -> Fit {
  poses = views.map(view => {
    mapping = homography.estimate(view.corners) else panic("a real view has a mapping")
    lens.pose_for(mapping) else panic("a real view has a pose")
  })

  Fit.of(lens, poses, views) else panic("the corners are in front of the camera")
}

fn linearize_corner(lens: Lens, pose: Pose, corner: Corner) -> [Linearized; 2] {
  Fit { lens, poses: [pose], squared_error: 0.0 }.linearize(0, corner)
}

test "the derivatives match finite differences" {
  lens = Lens { ..rough, k1: -0.3, k2: 0.1 }
  view = Optics {}.photograph(good_shots[2])
  pose = starting_fit(lens, [view]).poses[0]
  (corner, axis, parameter) = (view.corners[3], each(0..2), each(0..6))
  var nudge = [0.0; 6]
  nudge[parameter] = 1e-6

  before = linearize_corner(lens, pose, corner)[axis]
  new_lens = linearize_corner(lens.moved(nudge), pose, corner)[axis]
  new_pose =
    linearize_corner(lens, moved_pose(pose, nudge) else panic("it's a small turn"), corner)[axis]
  expect ((before.miss - new_lens.miss) / 1e-6).is_near(before.by_lens[parameter], 1e-3)
  expect ((before.miss - new_pose.miss) / 1e-6).is_near(before.by_pose[parameter], 1e-3)
}

test "exact corners give the exact lens, from a rough start" {
  (k1, k2) = each((-0.25, 0.08), (0.0, 0.0), (0.15, -0.02))
  views = Optics { k1, k2 }.session(good_shots)
  lens = improve(starting_fit(rough, views), views).lens
  expect lens.fx.is_near(1000.0, 1e-6) and lens.fy.is_near(1004.0, 1e-6)
  expect lens.cx.is_near(650.0, 1e-6) and lens.cy.is_near(352.0, 1e-6)
  expect lens.k1.is_near(k1, 1e-8) and lens.k2.is_near(k2, 1e-8)
}

test "the standard errors match the scatter of repeated sessions" {
  sessions = 40
  var squares = [0.0; 6]
  for seed in 0..sessions {
    views = Optics { noise: 0.3 }.session(good_shots, seed)
    fit = improve(starting_fit(rough, views), views)
    errors = standard_errors(fit, views, 0.3) else panic("the views are enough")
    scores = [
      (fit.lens.fx - 1000.0) / errors.fx,
      (fit.lens.fy - 1004.0) / errors.fy,
      (fit.lens.cx - 650.0) / errors.cx,
      (fit.lens.cy - 352.0) / errors.cy,
      (fit.lens.k1 + 0.25) / errors.k1,
      (fit.lens.k2 - 0.08) / errors.k2,
    ]

    for i, score in scores { squares[i] += score * score }
  }

  // The scatter of 40 samples is itself uncertain by 11%.
  for sum in squares { expect (sum / F64(sessions)).sqrt().is_near(1.0, 0.33) }
}
