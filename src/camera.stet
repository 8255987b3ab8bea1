// The camera model: a pinhole with no skew, three terms of radial distortion and two of tangential.
// In the camera's space, x runs right, y down and z forward.
import vectors { vec2, vec3 }
import extra/space
import ./frame { Frame, Point }
import ./homography { Homography }
import ./views { Corner }

pub type Vec3 = vectors.Vec3<F64>

// This is one for each bit of an F64's precision.
const bisections = 53

// The tangential terms can turn a lens back short of its fold, so the search for a pixel's
// direction goes out in this many equal angles. It may miss a pixel that's some 0.01 px from being
// out of reach.
const search_steps = 1024

// Pixels are about square if neither focal length is over this many times the other.
const max_aspect = 1.1

// Which terms are fitted. `parameters` counts a lens's fields from the first, and the rest stay 0.
pub table Distortion | parameters: u8 {
  radial             | 6
  full               | 9
}

// The focal lengths (fx, fy) and the principal point (cx, cy) are in pixels.
pub data Lens {
  fx: F64,
  fy: F64,
  cx: F64,
  cy: F64,
  k1: F64 = 0.0,
  k2: F64 = 0.0,
  k3: F64 = 0.0,
  p1: F64 = 0.0,
  p2: F64 = 0.0,
}

// Returns a centered lens with no distortion, which sees 90 degrees from corner to corner.
pub fn Lens.plain(frame: Frame) -> Lens {
  (focal, center) = (frame.diagonal() / 2.0, frame.center())
  Lens { fx: focal, fy: focal, cx: center.x, cy: center.y }
}

pub fn Lens.has_square_pixels(self) -> Bool { max(@fx, @fy) <= max_aspect * min(@fx, @fy) }

// Returns the factor by which radial distortion scales a point's distance from the principal point.
pub fn Lens.radial_factor(self, radius_squared: F64) -> F64 {
  1.0 + radius_squared * (@k1 + radius_squared * (@k2 + radius_squared * @k3))
}

// The tangential terms move a point w by r²·P + 2·(P·w)·w, where P is this.
fn Lens.decentering(self) -> Point { vec2(@p2, @p1) }

// Returns where a point appears in the picture, or none if it isn't in front of the camera.
pub fn Lens.project(self, point: Vec3) -> Point? {
  if not (point.z > 0.0) { return none }
  ideal = point.xy() / point.z
  r2 = ideal.length_squared()
  bent = ideal * (@radial_factor(r2) + 2.0 * @decentering().dot(ideal)) + @decentering() * r2
  vec2(@cx + @fx * bent.x, @cy + @fy * bent.y)
}

// The x or the y of a point in the picture, and its derivatives. `by_lens` follows Lens's fields.
pub data Coordinate { value: F64, by_lens: [F64; 9], by_point: Vec3 }

pub fn Lens.project_with_slopes(self, point: Vec3) -> [Coordinate; 2] {
  projected = @project(point) else panic("a fit's corners are in front of the camera")
  (u, v) = (point.x / point.z, point.y / point.z)
  r2 = u * u + v * v
  bend = @radial_factor(r2)
  bend_slope = 2.0 * (@k1 + r2 * (2.0 * @k2 + 3.0 * @k3 * r2))
  x_by_point = vec3(bend + u * u * bend_slope, u * v * bend_slope, -u * (bend + r2 * bend_slope))
  y_by_point = vec3(u * v * bend_slope, bend + v * v * bend_slope, -v * (bend + r2 * bend_slope))

  // The tangential terms shift the point by p1 times one of these, and p2 times the other.
  (by_p1, by_p2) = (vec2(2.0 * u * v, r2 + 2.0 * v * v), vec2(r2 + 2.0 * u * u, 2.0 * u * v))
  shift = by_p1 * @p1 + by_p2 * @p2
  shear = 2.0 * (@p1 * u + @p2 * v)
  x_shift_by_point = vec3(2.0 * @p1 * v + 6.0 * @p2 * u, shear, -2.0 * shift.x)
  y_shift_by_point = vec3(shear, 6.0 * @p1 * v + 2.0 * @p2 * u, -2.0 * shift.y)

  [
    Coordinate {
      value: projected.x,
      by_lens: [
        u * bend + shift.x,
        0.0,
        1.0,
        0.0,
        @fx * u * r2,
        @fx * u * r2 * r2,
        @fx * u * r2 * r2 * r2,
        @fx * by_p1.x,
        @fx * by_p2.x,
      ],
      by_point: (x_by_point + x_shift_by_point) * (@fx / point.z),
    },
    Coordinate {
      value: projected.y,
      by_lens: [
        0.0,
        v * bend + shift.y,
        0.0,
        1.0,
        @fy * v * r2,
        @fy * v * r2 * r2,
        @fy * v * r2 * r2 * r2,
        @fy * by_p1.y,
        @fy * by_p2.y,
      ],
      by_point: (y_by_point + y_shift_by_point) * (@fy / point.z),
    },
  ]
}

pub fn Lens.moved(self, by: [F64; 9]) -> Lens {
  Lens {
    fx: @fx + by[0],
    fy: @fy + by[1],
    cx: @cx + by[2],
    cy: @cy + by[3],
    k1: @k1 + by[4],
    k2: @k2 + by[5],
    k3: @k3 + by[6],
    p1: @p1 + by[7],
    p2: @p2 + by[8],
  }
}

// Distortion is a polynomial, which may turn back toward the principal point. Returns the true
// radius at which it first does.
fn Lens.fold_radius(self) -> F64? {
  if @k3 != 0.0 { return @cubic_fold()?.sqrt() }

  // Without k3, `growth` is a quadratic. With no real root, the divisor is NaN.
  divisor = (9.0 * @k1 * @k1 - 20.0 * @k2).sqrt() - 3.0 * @k1
  if divisor > 0.0 { (2.0 / divisor).sqrt() } else { none }
}

// Returns how fast the distorted radius grows with the true one, whose square is s.
fn Lens.growth(self, s: F64) -> F64 { 1.0 + s * (3.0 * @k1 + s * (5.0 * @k2 + s * 7.0 * @k3)) }

// Returns the first positive root of `growth`.
fn Lens.cubic_fold(self) -> F64? {
  // A cubic has at most one dip. Each form of its position loses digits where the other doesn't.
  root = (25.0 * @k2 * @k2 - 63.0 * @k1 * @k3).sqrt()
  dip = if @k2 > 0.0 { -3.0 * @k1 / (5.0 * @k2 + root) } else { (root - 5.0 * @k2) / (21.0 * @k3) }
  dips_to_zero = dip > 0.0 and @growth(dip) <= 0.0
  if not dips_to_zero and @k3 > 0.0 { return none }

  // It crosses 0 just once before `end`, which may be too far out to bisect from.
  end = if dips_to_zero { dip } else { F64.infinity() }
  var beyond = min(1.0, end)
  while @growth(beyond) > 0.0 { beyond = min(2.0 * beyond, end) }
  bisect(0.0, beyond, s => @growth(s) > 0.0)
}

// Returns the place between these two where `is_short` stops being true.
fn bisect(from: F64, to: F64, is_short: fn(F64) -> Bool) -> F64 {
  var low = from, high = to
  for _ in 0..bisections {
    middle = (low + high) / 2.0
    if is_short(middle) { low = middle } else { high = middle }
  }

  low
}

fn Lens.distorted_radius(self, radius: F64) -> F64 { radius * @radial_factor(radius * radius) }

fn Lens.seen_radius(self, point: Point) -> F64 { @unproject(Vec3.of(point, 1.0)).xy().length() }

// Beyond the fold, there's no telling which ray a pixel belongs to.
pub fn Lens.can_undistort(self, point: Point) -> Bool { @undistort(point) is not none }

// Returns where a point would appear if the lens had no distortion, or none if it's beyond the
// fold, or no direction lands on it.
pub fn Lens.undistort(self, point: Point) -> Point? {
  (seen, fold) = (@seen_radius(point), @fold_radius())
  if fold is some(radius) and not (seen < @distorted_radius(radius)) { return none }

  (center, limit) = (vec2(@cx, @cy), fold else F64.infinity())
  if @k3 != 0.0 or @p1 != 0.0 or @p2 != 0.0 {
    return center + (try @search_outward(point, limit)).times(vec2(@fx, @fy))
  }

  // Short of any fold, k1 and k2 leave at least 4/9 of a radius.
  radius = bisect(0.0, min(seen * 9.0 / 4.0, limit), r => @distorted_radius(r) < seen)
  center + (point - center) / @radial_factor(radius * radius)
}

// Returns the (u, v) nearest the axis that lands on this point, if its radius is within `limit`.
fn Lens.search_outward(self, point: Point, limit: F64) -> Point? {
  // All the distortion but r²·P is along the direction's own line. So each radius has just one
  // candidate, and it's only a question of whether that reaches far enough.
  target = @unproject(Vec3.of(point, 1.0)).xy()
  var inner = 0.0
  for step in 1..=search_steps {
    outer = (limit.atan() * (F64(step) / F64(search_steps))).tan()
    if @shortfall(target, outer) <= 0.0 {
      radius = bisect(inner, outer, r => @shortfall(target, r) > 0.0)
      return @aim(target, radius).normalize_or_zero() * radius
    }

    inner = outer
  }

  none
}

// Only a direction along this line can land on the target from this radius.
fn Lens.aim(self, target: Point, radius: F64) -> Point {
  target - @decentering() * (radius * radius)
}

fn Lens.shortfall(self, target: Point, radius: F64) -> F64 {
  aim = @aim(target, radius)
  tangential = 2.0 * radius * radius * @decentering().dot(aim.normalize_or_zero())
  aim.length() - @distorted_radius(radius) - tangential
}

// Returns the mapping that these corners would have if the lens had no distortion.
pub fn Lens.undistorted_mapping(self, corners: [Corner]) -> Homography? {
  claim if result is some(mapping) { not (mapping.spread < 0.0) }

  var undistorted = List<Corner>()
  for corner in corners {
    undistorted.push(Corner { ..corner, seen: try @undistort(corner.seen) })
  }

  homography.estimate(undistorted)
}

// Where the board was in one view. It turns about `pivot`, a point on the board among its corners,
// so that turning it and moving it are nearly independent. `at` is where the camera has that point.
pub data Pose { turn: space.Quat<F64>, pivot: Point, at: Vec3 }

// Returns the corner's position in the camera's space.
pub fn Pose.place(self, corner: Corner) -> Vec3 {
  @turn.rotate(Vec3.of(corner.on_board() - @pivot, 0.0)) + @at
}

// Returns the unit normal of the board's plane.
pub fn Pose.normal(self) -> Vec3 { @turn.rotate(vec3(0.0, 0.0, 1.0)) }

// Returns the pose with the opposite tilt to the line of sight. Only perspective tells the two
// apart, so a small or distant board looks nearly the same in both.
pub fn Pose.mirrored(self) -> Pose? {
  to_sight = try space.Quat.rotation_between(@normal() * @normal().dot(@at), @at)
  Pose { ..self, turn: to_sight.times(to_sight).times(@turn) }
}

// Returns the pose that comes closest to giving this mapping, if the lens had no distortion.
pub fn Lens.pose_for(self, homography: Homography) -> Pose? {
  across = @unproject(homography.matrix.x)
  down = @unproject(homography.matrix.y)
  middle = @unproject(homography.matrix.apply(Vec3.of(homography.middle, 1.0)))

  // The two axes are only roughly at right angles, but their bisectors are exactly so.
  (unit_across, unit_down) = (try across.normalize(), try down.normalize())
  inner = try (unit_across + unit_down).normalize()
  outer = try (unit_across - unit_down).normalize()
  x = try (inner + outer).normalize()
  y = try (inner - outer).normalize()

  Pose {
    turn: try space.Quat.from_mat3(space.Mat3 { x, y, z: x.cross(y) }),
    pivot: homography.middle,
    at: middle * (2.0 / (across.length() + down.length())),
  }
}

// Undoes the focal lengths and the principal point, on homogeneous coordinates.
pub fn Lens.unproject(self, v: Vec3) -> Vec3 {
  vec3((v.x - @cx * v.z) / @fx, (v.y - @cy * v.z) / @fy, v.z)
}
