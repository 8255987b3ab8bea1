import ./budget { Budget }
import ./camera { Distortion }
import ./homography
import ./matrix
import ./studio { Optics, Shot, decentered, good_shots }

const rough = Lens { fx: 1150.0, fy: 1100.0, cx: 600.0, cy: 380.0 }

fn starting_fit(lens: Lens, views: [View]) -> Fit {
  poses = views.map(view => {
    mapping = homography.estimate(view.corners) else panic("a real view has a mapping")
    lens.pose_for(mapping) else panic("a real view has a pose")
  })

  Fit.of(lens, poses, views) else panic("the corners are in front of the camera")
}

fn from_rough_start(views: [View], distortion: Distortion) -> Fit {
  var budget = Budget.of(views)
  least_squares.improve(starting_fit(rough, views), views, :lens_and_poses(distortion), edit budget)
}

fn linearize_corner(lens: Lens, pose: Pose, corner: Corner) -> [Linearized; 2] {
  Fit { lens, poses: [pose], squared_error: 0.0 }.linearize(0, corner)
}

test "the derivatives match finite differences" {
  lens = Lens { ..rough, k1: -0.3, k2: 0.1, k3: -0.05, p1: 0.02, p2: -0.03 }
  view = Optics {}.photograph(good_shots[2])
  pose = starting_fit(lens, [view]).poses[0]
  (corner, axis, parameter) = (view.corners[3], each(0..2), each(0..9))
  var nudge = [0.0; 9]
  nudge[parameter] = 1e-6

  before = linearize_corner(lens, pose, corner)[axis]
  new_lens = linearize_corner(lens.moved(nudge), pose, corner)[axis]
  expect ((before.miss - new_lens.miss) / 1e-6).is_near(before.by_lens[parameter], 1e-3)

  if parameter >= 6 { return }
  turned = moved_pose(pose, matrix.resized(nudge)) else panic("it's a small turn")
  new_pose = linearize_corner(lens, turned, corner)[axis]
  expect ((before.miss - new_pose.miss) / 1e-6).is_near(before.by_pose[parameter], 1e-3)
}

test "exact corners give the exact lens, from a rough start" {
  (k1, k2) = each((-0.25, 0.08), (0.0, 0.0), (0.15, -0.02))
  views = Optics { k1, k2 }.session(good_shots)
  lens = from_rough_start(views, :radial).lens
  expect lens.fx.is_near(1000.0, 1e-6) and lens.fy.is_near(1004.0, 1e-6)
  expect lens.cx.is_near(650.0, 1e-6) and lens.cy.is_near(352.0, 1e-6)
  expect lens.k1.is_near(k1, 1e-8) and lens.k2.is_near(k2, 1e-8)
}

test "exact corners give all nine values exactly, from a rough start" {
  views = decentered.session(good_shots)
  lens = from_rough_start(views, :full).lens
  expect lens.fx.is_near(1000.0, 1e-6) and lens.fy.is_near(1004.0, 1e-6)
  expect lens.cx.is_near(650.0, 1e-6) and lens.cy.is_near(352.0, 1e-6)
  expect lens.k1.is_near(-0.27, 1e-8) and lens.k2.is_near(0.11, 1e-8)
  expect lens.k3.is_near(-0.02, 1e-8)
  expect lens.p1.is_near(0.006, 1e-8) and lens.p2.is_near(-0.004, 1e-8)
}

test "a radial fit leaves the other terms at 0" {
  views = decentered.session(good_shots)
  lens = from_rough_start(views, :radial).lens
  expect (lens.k3, lens.p1, lens.p2) == (0.0, 0.0, 0.0)
}

test "the standard errors match the scatter of repeated sessions" {
  (optics, distortion) = each((Optics {}, Distortion.radial), (decentered, Distortion.full))
  sessions = 40
  var squares = [0.0; 9]
  for seed in 0..sessions {
    views = Optics { ..optics, noise: 0.3 }.session(good_shots, seed)
    fit = from_rough_start(views, distortion)
    covariance = least_squares.lens_covariance(fit, views, distortion, noise: 0.3)
    errors = standard_errors(covariance else panic("the views are enough"))
    scores = [
      (fit.lens.fx - 1000.0) / errors.fx,
      (fit.lens.fy - 1004.0) / errors.fy,
      (fit.lens.cx - 650.0) / errors.cx,
      (fit.lens.cy - 352.0) / errors.cy,
      (fit.lens.k1 - optics.k1) / errors.k1,
      (fit.lens.k2 - optics.k2) / errors.k2,
      (fit.lens.k3 - optics.k3) / errors.k3,
      (fit.lens.p1 - optics.p1) / errors.p1,
      (fit.lens.p2 - optics.p2) / errors.p2,
    ]

    for i, score in scores { squares[i] += score * score }
  }

  // The scatter of 40 samples is itself uncertain by 11%.
  for sum in squares[..distortion.parameters] {
    expect (sum / F64(sessions)).sqrt().is_near(1.0, 0.33)
  }
}
