// Photographs a board with a known lens. It shares no geometry with the program.
import random
import vectors { vec2 }
import ./frame { Frame }
import ./views { Corner, View }

pub const hd = Frame { width: 1280, height: 720 }

pub data Optics {
  fx: F64 = 1000.0,
  fy: F64 = 1004.0,
  cx: F64 = 650.0,
  cy: F64 = 352.0,
  k1: F64 = -0.25,
  k2: F64 = 0.08,
  k3: F64 = 0.0,
  p1: F64 = 0.0,
  p2: F64 = 0.0,
  noise: F64 = 0.0,  // This is the standard deviation of each coordinate, in pixels.
}

pub const pinhole = Optics { k1: 0.0, k2: 0.0 }

// This lens is longer and bends less.
pub const mild = Optics { fx: 1200.0, fy: 1200.0, k1: -0.1, k2: 0.0, noise: 0.15 }

// It takes all five distortion terms to describe this lens.
pub const decentered = Optics { k1: -0.27, k2: 0.11, k3: -0.02, p1: 0.006, p2: -0.004 }

// How a board of 9 by 6 corners is held. Angles are in degrees.
pub data Shot {
  yaw: F64 = 0.0,  // A positive yaw takes the right edge away from the camera.
  pitch: F64 = 0.0,  // A positive pitch takes the bottom edge away.
  spin: F64 = 0.0,  // This turns the board in its own plane.
  aim: (F64, F64) = (640.0, 360.0),  // This is where its middle is seen, but for distortion.
  square: F64 = 55.0,  // This is about how many pixels wide a square looks.
  dome: F64 = 0.0,  // A corner stands off the plane by this times its radius squared.
}

pub fn between(edit rng: random.Rng, low: F64, high: F64) -> F64 {
  low + (high - low) * rng.float()
}

fn turned(a: F64, b: F64, degrees: F64) -> (F64, F64) {
  angle = degrees.to_radians()
  (a * angle.cos() - b * angle.sin(), a * angle.sin() + b * angle.cos())
}

// Leaves out the corners that miss the frame.
pub fn Optics.photograph(self, shot: Shot, name: Str = "view", seed: Int = 0) -> View {
  var rng = random.new(seed), corners = List<Corner>()
  distance = @fx / shot.square
  for row in 0..6 {
    for column in 0..9 {
      (spun_x, spun_y) = turned(F64(column) - 4.0, F64(row) - 2.5, shot.spin)
      height = shot.dome * (spun_x * spun_x + spun_y * spun_y)
      (y, pitched_z) = turned(spun_y, height, shot.pitch)
      (x, z) = turned(spun_x, pitched_z, shot.yaw)
      u = (x + distance * (shot.aim.0 - @cx) / @fx) / (z + distance)
      v = (y + distance * (shot.aim.1 - @cy) / @fy) / (z + distance)
      r2 = u * u + v * v
      bend = 1.0 + @k1 * r2 + @k2 * r2 * r2 + @k3 * r2 * r2 * r2
      shift_x = 2.0 * @p1 * u * v + @p2 * (r2 + 2.0 * u * u)
      shift_y = @p1 * (r2 + 2.0 * v * v) + 2.0 * @p2 * u * v
      seen = vec2(
        @cx + @fx * u * bend + @fx * shift_x + @noise * rng.normal(),
        @cy + @fy * v * bend + @fy * shift_y + @noise * rng.normal(),
      )
      if hd.contains(seen) {
        corners.push(Corner { column: u16(column), row: u16(row), seen })
      }
    }
  }

  View { name, corners }
}

// Returns the aim that puts a board's middle near this pixel, despite k1 and k2. They mustn't fold.
pub fn Optics.aim_for(self, x: F64, y: F64) -> (F64, F64) {
  seen = ((x - @cx) / @fx).hypot((y - @cy) / @fy)
  var r = 0.01
  while r + @k1 * r.powi(3) + @k2 * r.powi(5) < seen { r += 0.01 }
  (@cx + (x - @cx) * r / seen, @cy + (y - @cy) * r / seen)
}

// These reach every cell of a 4x3 grid, and lean every way.
pub const good_shots = [
  Shot { yaw: 30.0 },
  Shot { pitch: -30.0, spin: 20.0 },
  Shot { yaw: -25.0, pitch: 20.0, aim: (220.0, 160.0) },
  Shot { yaw: 25.0, pitch: 20.0, aim: (1060.0, 160.0) },
  Shot { yaw: -25.0, pitch: -20.0, aim: (220.0, 560.0) },
  Shot { yaw: 25.0, pitch: -20.0, spin: -10.0, aim: (1060.0, 560.0) },
]

// Returns the good shots, with their tilts multiplied by `steepness`.
pub fn tilted_shots(steepness: F64) -> List<Shot> {
  good_shots.map(shot => Shot { ..shot, yaw: shot.yaw * steepness, pitch: shot.pitch * steepness })
}

// These are tilted so slightly, and are so far off, that they barely measure the focal length.
pub const slight_shots = tilted_shots(0.25).map(shot => Shot { ..shot, square: 40.0 })

// Returns the good shots, with every board facing this way.
pub fn shots_facing(yaw: F64, pitch: F64) -> List<Shot> {
  good_shots.map(shot => Shot { ..shot, yaw, pitch })
}

// Names the views v1, v2 and so on, and gives each its own noise.
pub fn Optics.session(self, shots: [Shot], seed: Int = 0) -> List<View> {
  List.filled_by(shots.size, at => @photograph(shots[at], "v{at + 1}", seed * shots.size + at))
}

// The ways that a careless hand or detector might number a board's corners.
pub type Slip =
  | doubled_rows     // 0, 2, 4 and so on
  | doubled_columns  // the same
  | skipped_row      // 0, 1, 2, 4, 5 and 6

pub fn misnumber(edit view: View, slip: Slip) {
  for edit corner in view.corners {
    match slip {
      :doubled_rows => corner.row *= 2
      :doubled_columns => corner.column *= 2
      :skipped_row => if corner.row >= 3 { corner.row += 1 }
    }
  }
}

// Shifts each line of the picture in step with its height, as a rolling shutter does if the board
// is moving.
pub fn smear(edit view: View, across: F64, down: F64) {
  for edit corner in view.corners {
    corner.seen = corner.seen + vec2(across, down) * (corner.seen.y - 360.0)
  }

  view.corners.retain(corner => hd.contains(corner.seen))
}
