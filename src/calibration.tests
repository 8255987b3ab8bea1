import random
import ./draws
import ./fixtures { calibrated, outcome, saved }
import ./studio {
  Optics, Shot, Slip, between, good_shots, hd, misnumber, shots_facing, slight_shots,
}

// Too few views

test "three views are enough, and fewer aren't" {
  views = Optics {}.session(good_shots[..3])
  calibration = calibrated(views)
  expect calibration.first.method == :zhang
  expect calibration.lens.fx.is_near(1000.0, 1e-5) and calibration.lens.k1.is_near(-0.25, 1e-7)
  expect outcome(views[..each(0..3)]) is :refused(:too_few_views, _)
}

test "a copy or a scrap doesn't make a third view" {
  views = Optics {}.session(good_shots[..3])
  third = each(views[0].corners, views[2].corners[..5])
  expect outcome(views[..2] + [View { name: "third", corners: third }])
    is :refused(:too_few_views, _)
}

test "a copy that lacks a corner doesn't make a third view" {
  two = Optics { noise: 0.15 }.session(good_shots[..2])
  expect outcome(two + [View { name: "again", corners: two[0].corners[1..] }])
    is :refused(:too_few_views, _)
}

// The lens, and how sure it is

test "any lens is recovered to within its standard errors" {
  seed = each(0..60)
  var rng = random.new(seed)
  optics = draws.random_optics(edit rng)
  shots = draws.scattered_shots(edit rng)
  Calibration { lens, standard_errors, error, .. } = calibrated(optics.session(shots, seed))
  expect error <= 1.6 * optics.noise
  expect standard_errors.fx < 0.015 * optics.fx and standard_errors.fy < 0.015 * optics.fy
  expect lens.fx.is_near(optics.fx, 4.0 * standard_errors.fx)
  expect lens.fy.is_near(optics.fy, 4.0 * standard_errors.fy)
  expect lens.cx.is_near(optics.cx, 4.0 * standard_errors.cx)
  expect lens.cy.is_near(optics.cy, 4.0 * standard_errors.cy)
  expect lens.k1.is_near(optics.k1, 4.0 * standard_errors.k1)
  expect lens.k2.is_near(optics.k2, 4.0 * standard_errors.k2)
}

test "with all the terms, a decentered lens is recovered to within its standard errors" {
  seed = each(0..40)
  var rng = random.new(seed)
  optics = draws.random_decentered_optics(edit rng)
  shots = draws.scattered_shots(edit rng)
  Calibration { first, lens, standard_errors, error, .. } =
    calibrated(optics.session(shots, seed), :full)
  expect error <= 1.6 * optics.noise
  expect (first.lens.k3, first.lens.p1, first.lens.p2) == (0.0, 0.0, 0.0)
  expect lens.fx.is_near(optics.fx, 4.0 * standard_errors.fx)
  expect lens.fy.is_near(optics.fy, 4.0 * standard_errors.fy)
  expect lens.cx.is_near(optics.cx, 4.0 * standard_errors.cx)
  expect lens.cy.is_near(optics.cy, 4.0 * standard_errors.cy)
  expect lens.k1.is_near(optics.k1, 4.0 * standard_errors.k1)
  expect lens.k2.is_near(optics.k2, 4.0 * standard_errors.k2)
  expect lens.k3.is_near(optics.k3, 4.0 * standard_errors.k3)
  expect lens.p1.is_near(optics.p1, 4.0 * standard_errors.p1)
  expect lens.p2.is_near(optics.p2, 4.0 * standard_errors.p2)
}

test "a scrap of a distant board doesn't spoil good views" {
  // These are four good views, and two more that each have six corners of a distant board.
  found = calibrated(views.parse(saved("distant-scraps.csv"), hd))
  expect found.lens.fx.is_near(2555.5, 25.0) and found.views.all(view => view.error < 0.5)
}

test "standard errors suppose at least a tenth of a pixel of noise" {
  session = Optics { noise: each(0.0, 0.08) }.session(good_shots)
  (_, fit) = search.best_fit(screening.screen(session, hd).usable, session, hd, :radial)
    else panic("good views have a fit")
  expect least_squares.lens_covariance(fit, session, :radial, noise: 0.1) is some(covariance)
    and refine.standard_errors(covariance) == calibrated(session).standard_errors
}

test "with all the terms, the noise allows for nine values" {
  session = Optics { ..studio.decentered, noise: 0.3 }.session(good_shots[..2])
  usable = screening.screen(session, hd).usable
  (_, fit) = search.best_fit(usable, session, hd, :full) else panic("good views have a fit")

  // There are 108 corners, and two poses.
  noise = (fit.squared_error / (216.0 - 9.0 - 12.0)).sqrt()
  expect fit_and_judge(usable, hd, :full) is :calibrated(found)
    and least_squares.lens_covariance(fit, session, :full, noise) == found.covariance
}

test "the focal length is as uncertain as the worse of its two axes" {
  found = calibrated(Optics {}.session(good_shots[..3]))
  lens = Lens { ..found.lens, fx: 1000.0, fy: 2000.0 }
  (fx, fy, share) = each((20.0, 10.0, 0.02), (5.0, 60.0, 0.03))
  expect Calibration { ..found, lens, standard_errors: Lens { ..lens, fx, fy } }.focal_uncertainty()
    == share
}

test "a focal length that's uncertain by over 4% hasn't been measured" {
  // The uncertainty grows in step with the noise.
  expect 0.039 < calibrated(Optics { noise: 0.34 }.session(slight_shots)).focal_uncertainty() < 0.04
  expect outcome(Optics { noise: 0.35 }.session(slight_shots)) is :refused(:undetermined, _)
}

test "a principal point has to be in the frame" {
  (cx, cy, is_inside) = each(
    (-2.0, 352.0, false),
    (2.0, 352.0, true),
    (1282.0, 352.0, false),
    (1278.0, 352.0, true),
    (650.0, -2.0, false),
    (650.0, 2.0, true),
    (650.0, 722.0, false),
    (650.0, 718.0, true),
  )

  views = Optics { ..studio.pinhole, cx, cy }.session(good_shots)
  if is_inside {
    lens = calibrated(views).lens
    expect lens.cx.is_near(cx, 1e-4) and lens.cy.is_near(cy, 1e-4)
  } else {
    expect outcome(views) is :refused(:undetermined, _)
  }
}

test "two directions that leave the focal length free give no calibration" {
  // Without distortion, a tilt about one axis and a board that faces the camera aren't enough.
  shots = [Shot {}, Shot { aim: (400.0, 300.0) }, Shot { yaw: 30.0 }]
  expect outcome(studio.pinhole.session(shots)) is :refused(:undetermined, _)
}

// Parallel boards

// Returns what some parallel boards look like through this lens. With an even seed they face it.
fn parallel_views(optics: Optics, edit rng: random.Rng, seed: Int) -> List<View> {
  steepest = if seed % 2 == 0 { 0.0 } else { 35.0 }
  optics.session(draws.parallel_shots(edit rng, steepest, max_count: 8), seed)
}

test "parallel boards give no calibration, through any lens" {
  seed = each(0..60)
  var rng = random.new(seed)
  optics = draws.random_optics(edit rng)
  expect outcome(parallel_views(optics, edit rng, seed)) is :refused(_, _)
}

test "with all the terms, parallel boards give no calibration through a decentered lens" {
  seed = each(0..40)
  var rng = random.new(seed)
  optics = draws.random_decentered_optics(edit rng)
  expect outcome(parallel_views(optics, edit rng, seed), :full) is :refused(_, _)
}

// Each of these sessions once got a calibration, since some of its boards' tilts were misread.
test "many small or noisy parallel boards give no calibration" {
  // A row has a seed, and factors for the focal length, the noise and the board's distance.
  (seed, zoom, noise, distance) = each(
    (15, 3.0, 1.0, 3.0),
    (101, 1.0, 1.0, 3.0),
    (634, 1.0, 4.0, 1.0),
    (1001, 1.0, 1.0, 3.0),
    (1577, 1.0, 1.0, 3.0),
    (1659, 3.0, 1.0, 3.0),
    (1679, 1.0, 1.0, 3.0),
  )

  var rng = random.new(seed)
  plain = draws.random_optics(edit rng)
  optics = Optics { ..plain, fx: plain.fx * zoom, fy: plain.fy * zoom, noise: plain.noise * noise }
  var shots = draws.parallel_shots(edit rng, steepest: 25.0, max_count: 40)
  for edit shot in shots { shot.square /= distance }
  expect outcome(optics.session(shots, seed)) is :refused(_, _)
}

test "a domed board that always faces the same way gives no calibration" {
  seed = each(0..60)
  var rng = random.new(seed)
  (yaw, pitch) = draws.random_way(edit rng, 15.0)
  dome = between(edit rng, 0.003, 0.006) * [-1.0, 1.0][seed % 2]
  shots =
    good_shots.map(shot => Shot { ..shot, yaw, pitch, dome, square: between(edit rng, 45.0, 60.0) })

  expect outcome(Optics { noise: 0.05 }.session(shots, seed), each(Distortion.all))
    is :refused(_, _)
}

// Parallel boards that are stretched or sheared

test "a stretched view that fits well doesn't give parallel boards a second direction" {
  // In each of these the boards are parallel, and v0 has its rows numbered 0, 2, 4 and so on.
  table = saved(each("doubled-rows-three.csv", "doubled-rows-six.csv"))
  var usable = screening.screen(views.parse(table, hd), hd).usable
  usable.swap(0, each(0..usable.size))
  expect fit_and_judge(usable, hd, :radial) is :calibrated(found)
    and found.views.all(view => view.error < 0.5)
  expect calibrate(usable, hd, :radial, 0.5) is :refused(:undetermined, _)
}

test "pixels that aren't square are believed only if no one view gives the second direction" {
  (fx, fy, is_square) = each(
    (1000.0, 1090.0, true),
    (1090.0, 1000.0, true),
    (1000.0, 1110.0, false),
    (1110.0, 1000.0, false),
  )
  optics = Optics { fx, fy }
  shots = shots_facing(yaw: 20.0, pitch: 20.0) + [Shot { yaw: -25.0, pitch: 10.0 }]

  // Views that face two ways have no calibration anyway, but that reason comes last.
  expect outcome(optics.session(shots)) is :refused(reason, _)
    and reason == if is_square { Refusal.two_ways } else { :undetermined }
  expect calibrated(optics.session(shots + [Shot { pitch: -30.0 }])).lens.fy.is_near(fy, 1e-4)
}

test "a rolling shutter doesn't tilt boards that all face the camera" {
  var views = Optics {}.session(shots_facing(yaw: 0.0, pitch: 0.0))
  studio.smear(edit views[2], across: -0.03, down: 0.01)
  studio.smear(edit views[3], across: -0.02, down: -0.01)
  expect outcome(views) is :refused(_, _)
}

test "a rolling shutter doesn't turn parallel boards apart" {
  var views = Optics {}.session(shots_facing(yaw: 5.0, pitch: 0.0))
  studio.smear(edit views[3], across: 0.01, down: -0.03)
  studio.smear(edit views[5], across: 0.06, down: 0.04)
  expect outcome(views) is :refused(_, _)
}

test "with all the terms, a rolling shutter doesn't turn parallel boards apart" {
  seed = each(0..30)
  var rng = random.new(seed)
  shots = draws.parallel_shots(edit rng, steepest: 25.0, max_count: 8)
  var views = draws.random_decentered_optics(edit rng).session(shots, seed)
  spoiled = rng.between(1, views.size)
  for edit view in views[..spoiled] { draws.smear_at_random(edit view, edit rng) }
  expect calibrate(screening.screen(views, hd).usable, hd, :full, max_error: 20.0) is :refused(_, _)
}

test "parallel boards give no calibration, however many are stretched or sheared" {
  seed = each(0..100)
  var rng = random.new(seed)
  shots = draws.parallel_shots(edit rng, steepest: 25.0, max_count: 8)
  var views = draws.random_optics(edit rng).session(shots, seed)
  spoiled = rng.between(1, views.size)
  for edit view in views[..spoiled] {
    if seed % 4 == 0 {
      misnumber(edit view, :doubled_rows)
    } else {
      draws.smear_at_random(edit view, edit rng)
    }
  }

  expect calibrate(screening.screen(views, hd).usable, hd, :radial, max_error: 20.0)
    is :refused(_, _)
}

// Parallel boards with a bad view

fn noisy_parallel_views(edit rng: random.Rng, seed: Int) -> List<View> {
  shots = draws.parallel_shots(edit rng, steepest: 25.0, max_count: 6)
  Optics { noise: 0.15 }.session(shots, seed)
}

// Returns some views of parallel boards, with this slip in the first `count` of them.
fn misnumbered_parallel_views(slip: Slip, seed: Int, count: Int = 1) -> List<View> {
  var rng = random.new(seed), views = noisy_parallel_views(edit rng, seed)
  for edit view in views[..count] { misnumber(edit view, slip) }
  views
}

test "a misnumbered view or two don't give parallel boards a second direction" {
  (slip, count) = each((Slip.skipped_row, 1), (:doubled_rows, 1), (:skipped_row, 2))
  expect outcome(misnumbered_parallel_views(slip, each(0..8), count)) is :refused(_, _)
}

test "a misplaced corner doesn't give parallel boards a second direction" {
  seed = each(0..8)
  var rng = random.new(seed), views = noisy_parallel_views(edit rng, seed)
  at = rng.below(views[0].corners.size)
  views[0].corners[at].seen.x += between(edit rng, 2.0, 30.0)
  expect outcome(views) is :refused(_, _)
}

// A fit of all the views is taken in by each of these sessions.
test "a bad view that stands out is caught, whatever the error limit" {
  (seed, count) = each((16, 1), (24, 1), (69, 2))
  usable = screening.screen(misnumbered_parallel_views(:skipped_row, seed, count), hd).usable
  expect fit_and_judge(usable, hd, :radial) is :calibrated(_)
  expect calibrate(usable, hd, :radial, each(0.5, 100.0)) is :refused(:rests_on_misfits(names), _)
    and names[0] == "v1"
}

test "a bad view is caught when the fit has shared its error among the others" {
  usable =
    screening.screen(misnumbered_parallel_views(:doubled_rows, each(24, 25, 79, 100)), hd).usable
  expect fit_and_judge(usable, hd, :radial) is :calibrated(_)
  expect calibrate(usable, hd, :radial, 0.5) is :refused(:rests_on_misfits(_), _)
}

// A fit that stops short of the best takes each of these for a calibration.
test "the best fit isn't taken in by a bad view" {
  expect outcome(misnumbered_parallel_views(:doubled_rows, 54)) is :refused(:same_way, _)
  expect outcome(misnumbered_parallel_views(:doubled_rows, 46)) is :refused(:undetermined, _)
}

// Misfits among good views

test "a misplaced corner shows in its own view" {
  var views = Optics {}.session(good_shots)
  views[1].corners[20].seen.x += 8.0
  fitted = calibrated(views).views
  expect fitted[1].worst.corner == views[1].corners[20]
  expect fitted[1].worst.distance.is_near(8.0, 0.5)
  expect fitted.map(view => view.error > 0.5) == [false, true, false, false, false, false]
}

test "a bad view doesn't take the lens from good ones that face different ways" {
  var views = Optics { noise: 0.15 }.session(good_shots[..each(3, 6)])
  views[1].corners[20].seen.x += 15.0
  expect calibrated(views).views.size == views.size
}

test "with all the terms, the fits that leave out a misfit have them too" {
  var views = Optics { ..studio.decentered, p1: 0.05, p2: 0.05 }.session(good_shots)
  views[1].corners[20].seen.x += 8.0
  expect calibrated(views, :full).views.map(view => view.error > 0.5)
    == [false, true, false, false, false, false]
}

test "noise alone makes no misfits, even over the error limit" {
  expect calibrated(Optics { noise: 1.0 }.session(good_shots)).views.all(view => view.error > 1.0)
}

test "a lens that the model only roughly describes is calibrated, if the error limit allows" {
  var views = Optics {}.session(good_shots)
  for edit view in views {
    for edit corner in view.corners { corner.seen.y += 1.5 * (corner.seen.x / 50.0).sin() }
  }

  usable = screening.screen(views, hd).usable
  expect calibrate(usable, hd, :radial, 0.5) is :refused(:rests_on_misfits(_), _)
  expect calibrate(usable, hd, :radial, 1.5) is :calibrated(_)
}
