// Draws random lenses and shots for the studio. Some tests name seeds that once went wrong, and
// those would mean nothing if the numbers were drawn in another order.
import math
import random
import ./studio { Optics, Shot, between, good_shots }
import ./views { View }

// These run from a wide lens with strong barrel distortion to a long one with some pincushion.
pub fn random_optics(edit rng: random.Rng) -> Optics {
  fx = 600.0 * between(edit rng, 0.0, 1.5).exp()
  k1 = between(edit rng, -0.35, 0.1)
  Optics {
    fx,
    fy: fx * between(edit rng, 0.99, 1.01),
    cx: between(edit rng, 600.0, 680.0),
    cy: between(edit rng, 330.0, 390.0),
    k1,
    k2: k1 * k1 * between(edit rng, 0.6, 1.0),
    noise: between(edit rng, 0.0, 0.5),
  }
}

pub fn random_decentered_optics(edit rng: random.Rng) -> Optics {
  Optics {
    ..random_optics(edit rng),
    k3: between(edit rng, 0.0, 0.04),
    p1: between(edit rng, -0.02, 0.02),
    p2: between(edit rng, -0.02, 0.02),
  }
}

// These see up to 140 degrees from corner to corner, and some squeeze the edges almost to a fold.
pub fn random_wide_optics(edit rng: random.Rng) -> Optics {
  (focal, k1) = (between(edit rng, 480.0, 750.0), between(edit rng, -0.35, -0.22))
  Optics {
    fx: focal,
    fy: focal,
    cx: between(edit rng, 620.0, 660.0),
    cy: between(edit rng, 340.0, 380.0),
    k1,
    k2: k1 * k1 * between(edit rng, 0.5, 0.75),
  }
}

pub fn random_shot(edit rng: random.Rng, yaw: F64, pitch: F64) -> Shot {
  Shot {
    yaw,
    pitch,
    spin: between(edit rng, -180.0, 180.0),
    aim: (between(edit rng, 200.0, 1080.0), between(edit rng, 150.0, 570.0)),
    square: between(edit rng, 30.0, 70.0),
  }
}

// Returns shots that lean as the good ones do, but are anywhere in the frame.
pub fn scattered_shots(edit rng: random.Rng) -> List<Shot> {
  good_shots.map(shot => random_shot(edit rng, shot.yaw, shot.pitch))
}

// Returns a yaw and a pitch, each of at most this many degrees.
pub fn random_way(edit rng: random.Rng, steepest: F64) -> (F64, F64) {
  (between(edit rng, -steepest, steepest), between(edit rng, -steepest, steepest))
}

// Returns from three to `max_count` shots that all face the same way.
pub fn parallel_shots(edit rng: random.Rng, steepest: F64, max_count: Int) -> List<Shot> {
  (yaw, pitch) = random_way(edit rng, steepest)
  List.filled_by(rng.between(3, max_count), _ => random_shot(edit rng, yaw, pitch))
}

// Returns six shots that lean different ways, and four of them are toward the frame's corners.
pub fn shots_to_the_corners(optics: Optics, edit rng: random.Rng) -> List<Shot> {
  (lean, turn) = (between(edit rng, 15.0, 35.0), between(edit rng, 0.0, math.tau))
  sides = [(-1.0, -1.0), (1.0, 1.0), (1.0, -1.0), (-1.0, 1.0), (0.1, 0.0), (0.0, -0.1)]
  List.filled_by(sides.size, at => {
    (toward, reach) = (turn + F64(at), between(edit rng, 0.6, 0.95))
    Shot {
      yaw: lean * toward.cos(),
      pitch: lean * toward.sin(),
      aim: optics.aim_for(640.0 * (1.0 + reach * sides[at].0), 360.0 * (1.0 + reach * sides[at].1)),
      square: optics.fx / between(edit rng, 8.0, if at < 4 { 20.0 } else { 12.0 }),
    }
  })
}

// Smears the view by a few percent each way.
pub fn smear_at_random(edit view: View, edit rng: random.Rng) {
  studio.smear(edit view, across: 0.03 * rng.normal(), down: 0.03 * rng.normal())
}
