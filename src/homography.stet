// Estimates a view's perspective mapping from the board to the picture, by the normalized direct
// linear transform.
import math
import vectors { vec2, vec3 }
import extra/space
import ./frame { Point }
import ./matrix { Matrix }
import ./views { Corner }

pub type Mat3 = space.Mat3<F64>

pub data Homography {
  matrix: Mat3,   // It maps (column, row, 1) to (x, y, 1) times a depth that's positive.
  middle: Point,  // This is the corners' centroid on the board.
  error: F64,     // This is how far it misses the corners, in pixels (root mean square).
  spread: F64,    // This is how far the corners are from their centroid, in the same measure.
}

// A set of points' centroid, and their root mean square distance from it.
data Cloud { center: Point, spread: F64 }

fn Cloud.of(points: [Point]) -> Cloud {
  count = F64(points.size)
  center =
    vec2(math.sum_of(points, point => point.x), math.sum_of(points, point => point.y)) / count
  variance = math.sum_of(points, point => (point - center).length_squared()) / count
  Cloud { center, spread: variance.sqrt() }
}

fn Cloud.normalize(self, point: Point) -> Point { (point - @center) / @spread }

// Returns the matrix that takes `origin` to 0, and then divides by `unit`.
pub fn normalizing(origin: Point, unit: F64) -> Mat3 { scale_and_shift(1.0 / unit, origin / -unit) }

fn scale_and_shift(scale: F64, shift: Point) -> Mat3 {
  Mat3 { x: vec3(scale, 0.0, 0.0), y: vec3(0.0, scale, 0.0), z: vec3(shift.x, shift.y, 1.0) }
}

// Returns none if no camera could see the corners this way, because the best mapping puts some of
// them behind it. Four of the corners should have no three in line.
pub fn estimate(corners: [Corner]) -> Homography? {
  claim if result is some(mapping) { not (mapping.spread < 0.0) }

  board = Cloud.of(corners.map(corner => corner.on_board()))
  picture = Cloud.of(corners.map(corner => corner.seen))

  var equations = Matrix<9>.zero()
  for corner in corners {
    p = board.normalize(corner.on_board())
    q = picture.normalize(corner.seen)
    for_x = [p.x, p.y, 1.0, 0.0, 0.0, 0.0, -q.x * p.x, -q.x * p.y, -q.x]
    for_y = [0.0, 0.0, 0.0, p.x, p.y, 1.0, -q.y * p.x, -q.y * p.y, -q.y]
    equations.add_outer(for_x, for_x)
    equations.add_outer(for_y, for_y)
  }

  // The last entry is the depth of the board's middle, so dividing by it settles the sign.
  h = equations.smallest_eigenvector()
  normalized =
    Mat3 { x: vec3(h[0], h[3], h[6]), y: vec3(h[1], h[4], h[7]), z: vec3(h[2], h[5], h[8]) } / h[8]
  matrix = scale_and_shift(picture.spread, picture.center)
    .times(normalized)
    .times(normalizing(board.center, board.spread))

  var squared_error = 0.0
  for corner in corners {
    mapped = matrix.apply(vectors.Vec3.of(corner.on_board(), 1.0))
    if not (mapped.is_finite() and mapped.z > 0.0) { return none }
    squared_error += (mapped.xy() / mapped.z - corner.seen).length_squared()
  }

  error = (squared_error / F64(corners.size)).sqrt()
  Homography { matrix, middle: board.center, error, spread: picture.spread }
}

// Whether it misses the corners by at most this share of their spread.
pub fn Homography.is_within(self, share: F64) -> Bool { @error <= share * @spread }

// Returns how square the board's middle looks: 1 for a square, and 0 if it's squashed to a line.
pub fn Homography.squareness(self) -> F64 {
  middle = @matrix.apply(vectors.Vec3.of(@middle, 1.0))
  across = @matrix.x.xy() * middle.z - middle.xy() * @matrix.x.z
  down = @matrix.y.xy() * middle.z - middle.xy() * @matrix.y.z
  2.0 * across.cross(down).abs() / (across.length_squared() + down.length_squared())
}
