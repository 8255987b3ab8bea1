import math
import random
import vectors { vec2 }
import ./draws
import ./fixtures { calibrated }
import ./studio { Optics, Shot, between, good_shots, hd }
import ./views { Corner }

test "the fit has four starts, and Zhang's comes first" {
  usable = screening.screen(studio.Optics {}.session(studio.good_shots), studio.hd).usable
  expect first_models(usable, studio.hd).map(model => model.method)
    == [Method.zhang, :zhang_centered, :guess, :wide_guess]
}

// The true lens misses the corners by just their noise, so a fit that misses by more isn't the
// best.
fn expect_as_good_as_true_lens(exact: [View], noise: F64, edit rng: random.Rng) {
  var noisy = List<View>(), squared_noise = Map<Text, F64>()
  for view in exact {
    var corners = List<Corner>()
    for corner in view.corners {
      offset = vec2(rng.normal(), rng.normal()) * noise
      squared_noise.get_or_insert(view.name, 0.0) += offset.length_squared()
      corners.push(Corner { ..corner, seen: corner.seen + offset })
    }

    noisy.push(View { ..view, corners })
  }

  screened = screening.screen(noisy, hd)
  used = screened.usable_views()
  (_, fit) = best_fit(screened.usable, used, hd, :radial) else panic("good views have a fit")
  expect used.size >= 3
  expect fit.squared_error <= math.sum_of(used, view => squared_noise.get(view.name) else 0.0)
}

test "a fit is as good as the true lens, with boards of any size" {
  var rng = random.new(each(0..60))
  plain = draws.random_optics(edit rng)
  zoom = between(edit rng, 1.0, 3.0)
  optics = Optics { ..plain, fx: plain.fx * zoom, fy: plain.fy * zoom, noise: 0.0 }
  var shots = draws.scattered_shots(edit rng)
  for edit shot in shots[4..] { shot.square = between(edit rng, 8.0, 30.0) }
  var session = optics.session(shots)
  for edit view in session[4..] {
    view.corners.retain(corner => corner.column < 3 and corner.row < 2)
  }

  expect_as_good_as_true_lens(session, plain.noise, edit rng)
}

test "a fit is as good as the true lens, out to the edge of a wide one" {
  var rng = random.new(each(0..200))
  focal = between(edit rng, 520.0, 650.0)
  k1 = between(edit rng, -0.3, -0.2)
  optics = Optics { fx: focal, fy: focal, k1, k2: k1 * k1 * between(edit rng, 0.7, 1.0) }
  var shots = good_shots[..4].map(shot => draws.random_shot(edit rng, shot.yaw, shot.pitch))
  shots[rng.below(4)].aim = (between(edit rng, -100.0, 50.0), between(edit rng, 0.0, 150.0))
  expect_as_good_as_true_lens(optics.session(shots), noise: 0.2, edit rng)
}

test "with noise out to the corners of a wide lens, a fit is as good as the true lens" {
  var rng = random.new(each(120..200))
  optics = draws.random_wide_optics(edit rng)
  session = optics.session(draws.shots_to_the_corners(optics, edit rng))
  expect_as_good_as_true_lens(session, noise: 0.15, edit rng)
}

test "exact views out to the edge of a wide lens give the exact lens" {
  views = Optics { fx: 560.0, fy: 560.0, k1: -0.27, k2: 0.06 }.session([
    Shot { yaw: 30.0, pitch: 20.0, aim: (1000.0, 300.0) },
    Shot { yaw: -10.0, pitch: 30.0, aim: (500.0, 500.0) },
    Shot { yaw: 20.0, pitch: -10.0, aim: (0.0, 100.0) },
    Shot { yaw: -30.0, pitch: -30.0, aim: (300.0, 500.0) },
  ])

  expect calibrated(views).lens.fx.is_near(560.0, 1e-5)
}

test "exact views out to the corners of a wide lens give the exact lens" {
  seed = each(0..120)
  var rng = random.new(seed)
  optics = draws.random_wide_optics(edit rng)
  session = optics.session(draws.shots_to_the_corners(optics, edit rng))
  found = calibrated(session, Distortion.all[seed % 2])
  expect found.lens.fx.is_near(optics.fx, 1e-3) and found.lens.fy.is_near(optics.fy, 1e-3)
  expect found.lens.k1.is_near(optics.k1, 1e-5) and found.error < 1e-5
}
