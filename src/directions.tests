import random
import ./camera { Distortion }
import ./draws
import ./fixtures { outcome }
import ./studio { Optics, Shot, shots_facing }

test "a board that's only moved and spun faces the same way" {
  (yaw, pitch) = each((0.0, 0.0), (30.0, 0.0), (-20.0, 25.0))
  shots = shots_facing(yaw, pitch)
  optics = each(Optics {}, Optics { noise: 0.2 }, studio.pinhole)
  expect outcome(optics.session(shots)) is :refused(:same_way, _)
}

test "numbering a board's columns backward doesn't turn it" {
  var views = Optics { noise: 0.2 }.session(shots_facing(yaw: 30.0, pitch: 10.0))
  for edit corner in views[1].corners { corner.column = 8 - corner.column }
  expect outcome(views) is :refused(:same_way, _)
}

test "boards face different ways from 10 degrees apart" {
  (yaw, is_same_way) = each((39.9, true), (40.1, false))
  var shots = shots_facing(yaw: 30.0, pitch: 0.0)
  shots[each(0, 5)].yaw = yaw
  expect (outcome(Optics {}.session(shots)) is :refused(:same_way, _)) == is_same_way
}

test "each of three boards has to be 10 degrees from the other two, in any order" {
  (yaws, is_enough) = each(
    ([10.0, 20.1, 40.0], true),
    ([10.0, 19.9, 40.0], false),
    ([10.0, 29.9, 40.0], true),
    ([10.0, 30.1, 40.0], false),
  )

  var shots = yaws.map(yaw => Shot { yaw })
  shots.swap(0, each(0..3))
  shots.swap(1, each(1..3))
  judged = outcome(Optics {}.session(shots))
  expect if is_enough { judged is :calibrated(_) } else { judged is :refused(:two_ways, _) }
}

test "the first board needn't be one of the three" {
  // The first is within 10 degrees of the next two.
  shots = [16.0, 10.0, 22.0, 40.0].map(yaw => Shot { yaw })
  expect outcome(Optics {}.session(shots)) is :calibrated(_)
  expect outcome(Optics {}.session(shots[..2] + shots[3..])) is :refused(:two_ways, _)
}

test "boards that face two ways give no calibration, through any lens" {
  seed = each(0..40)
  var rng = random.new(seed)
  plain = draws.random_optics(edit rng)
  slight = Optics { ..plain, k1: plain.k1 / 10.0, k2: 0.0, p1: 0.002, p2: -0.002 }
  optics = [plain, slight, Optics { ..plain, k1: 0.0, k2: 0.0 }][seed % 3]
  ways = List.filled_by(2, _ => draws.random_way(edit rng, 35.0))
  shots = List.filled_by(rng.between(3, 10), at => {
    (yaw, pitch) = ways[at % 2]
    draws.random_shot(edit rng, yaw, pitch)
  })

  expect outcome(optics.session(shots, seed), each(Distortion.all)) is :refused(_, _)
}
