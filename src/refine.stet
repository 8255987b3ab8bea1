// Refines the lens, its distortion and every view's pose together, by the Levenberg-Marquardt
// method. Each pose affects only its own view, so the poses are eliminated from each step's
// equations one at a time (a Schur complement). A step then takes time in proportion to the number
// of corners.
import vectors { vec3 }
import extra/space
import ./camera { Lens, Pose, Vec3 }
import ./matrix { Matrix, add_scaled }
import ./views { Corner, View }

// Views that determine the lens settle in some 10 to 30 attempts. Others may drift forever.
const max_attempts = 200
const first_damping = 1e-3
const min_damping = 1e-12
const max_damping = 1e9

// The fit has settled when a step removes less than this share of the squared error.
const min_gain = 1e-10

// `poses` has one pose for each view. `squared_error` is in square pixels, summed over all corners.
pub data Fit { lens: Lens, poses: List<Pose>, squared_error: F64 }

// For a lens, these are fx, fy, cx, cy, k1 and k2. For a pose, they're a rotation vector and a
// move.
type Parameters = [F64; 6]

// Returns none if a corner is behind the camera, or the error isn't finite.
pub fn Fit.of(lens: Lens, take poses: List<Pose>, views: [View]) -> Fit? {
  require poses.size == views.size

  var squared_error = 0.0
  for at, view in views {
    for corner in view.corners {
      squared_error += (try lens.project(poses[at].place(corner)) - corner.seen).length_squared()
    }
  }

  if not squared_error.is_finite() { return none }
  Fit { lens, poses, squared_error }
}

// Two fits that reach the same minimum differ only by rounding.
pub fn Fit.is_clearly_better(self, other: Fit) -> Bool {
  @squared_error < other.squared_error * (1.0 - 1e-6) - 1e-9
}

pub type Freedom = lens_and_poses | poses_only

pub fn improve(take start: Fit, views: [View], freedom: Freedom = :lens_and_poses) -> Fit {
  var fit = start, equations = linearize(fit, views), damping = first_damping
  for _ in 0..max_attempts {
    if step(fit, equations, damping, views, freedom) is some(next)
        and next.squared_error < fit.squared_error {
      has_settled = fit.squared_error - next.squared_error < min_gain * fit.squared_error
      fit = next
      if has_settled { break }
      equations = linearize(fit, views)
      damping = max(damping / 10.0, min_damping)
    } else {
      damping *= 10.0
      if damping > max_damping { break }
    }
  }

  fit
}

// Returns each lens parameter's standard error, if the corners' coordinates have independent errors
// whose standard deviation is `noise`. Returns none if the views leave some parameter free.
pub fn standard_errors(fit: Fit, views: [View], noise: F64) -> Lens? {
  reduced = try linearize(fit, views).eliminate_poses(damping: 0.0)
  [fx, fy, cx, cy, k1, k2] = try reduced.lens.standard_errors(noise)
  Lens { fx, fy, cx, cy, k1, k2 }
}

// Returns the standard error of a pose's rotation, in radians, supposing that the lens is right.
pub fn turn_error(lens: Lens, pose: Pose, view: View, noise: F64) -> F64? {
  equations = linearize(try Fit.of(lens, [pose], [view]), [view])
  errors = try equations.views[0].pose.standard_errors(noise)
  vec3(errors[0], errors[1], errors[2]).length()
}

// The normal equations of some parameters: `products` times their step should be `pull`.
data Block { products: Matrix<6> = Matrix<6>.zero(), pull: Parameters = [0.0; 6] }

fn Block.add(edit self, slopes: Parameters, miss: F64) {
  @products.add_outer(slopes, slopes)
  add_scaled(edit @pull, miss, slopes)
}

fn Block.standard_errors(self, noise: F64) -> Parameters? {
  factor = try @products.cholesky()
  units = Matrix<6>.identity().rows
  var errors = [0.0; 6]
  for i in 0..6 { errors[i] = noise * factor.solve(units[i])[i].sqrt() }
  errors
}

fn Block.damped(self, damping: F64) -> Block {
  var block = self
  for i in 0..6 { block.products.rows[i][i] *= 1.0 + damping }
  block
}

// `coupling` has a row for each of the lens's parameters, and a column for each of the pose's.
data ViewEquations { pose: Block = Block {}, coupling: Matrix<6> = Matrix<6>.zero() }
data Equations { lens: Block, views: List<ViewEquations> }

fn linearize(fit: Fit, views: [View]) -> Equations {
  var equations = Equations { lens: Block {}, views: [] }
  for at, view in views {
    var own = ViewEquations {}
    for corner in view.corners {
      for coordinate in linearize_corner(fit.lens, fit.poses[at], corner) {
        equations.lens.add(coordinate.by_lens, coordinate.miss)
        own.pose.add(coordinate.by_pose, coordinate.miss)
        own.coupling.add_outer(coordinate.by_lens, coordinate.by_pose)
      }
    }

    equations.views.push(own)
  }

  equations
}

// How far one coordinate of a corner is from its projection, and the projection's derivatives.
data Linearized { miss: F64, by_lens: Parameters, by_pose: Parameters }

fn linearize_corner(lens: Lens, pose: Pose, corner: Corner) -> [Linearized; 2] {
  point = pose.place(corner)
  miss =
    corner.seen - (lens.project(point) else panic("a fit's corners are in front of the camera"))
  (u, v) = (point.x / point.z, point.y / point.z)
  r2 = u * u + v * v
  bend = lens.distortion(r2)
  bend_slope = 2.0 * (lens.k1 + 2.0 * lens.k2 * r2)
  arm = point - pose.at
  x_by_point = vec3(bend + u * u * bend_slope, u * v * bend_slope, -u * (bend + r2 * bend_slope))
  y_by_point = vec3(u * v * bend_slope, bend + v * v * bend_slope, -v * (bend + r2 * bend_slope))

  [
    Linearized {
      miss: miss.x,
      by_lens: [u * bend, 0.0, 1.0, 0.0, lens.fx * u * r2, lens.fx * u * r2 * r2],
      by_pose: pose_slopes(x_by_point * (lens.fx / point.z), arm),
    },
    Linearized {
      miss: miss.y,
      by_lens: [0.0, v * bend, 0.0, 1.0, lens.fy * v * r2, lens.fy * v * r2 * r2],
      by_pose: pose_slopes(y_by_point * (lens.fy / point.z), arm),
    },
  ]
}

// `arm` runs from the pose's pivot to the point.
fn pose_slopes(by_point: Vec3, arm: Vec3) -> Parameters {
  by_turn = arm.cross(by_point)
  [by_turn.x, by_turn.y, by_turn.z, by_point.x, by_point.y, by_point.z]
}

// A pose's step is `alone`, less `response[i]` for each unit of the step in lens parameter i.
data PoseSolution { alone: Parameters, response: [Parameters; 6] }
data Reduced { lens: Block, poses: List<PoseSolution> }

fn Equations.eliminate_poses(self, damping: F64) -> Reduced? {
  var lens = @lens.damped(damping), poses = List<PoseSolution>()
  for view in @views {
    factor = try view.pose.damped(damping).products.cholesky()
    alone = factor.solve(view.pose.pull)
    var response = [[0.0; 6]; 6]
    for i in 0..6 { response[i] = factor.solve(view.coupling.rows[i]) }
    add_scaled(edit lens.pull, -1.0, view.coupling.apply(alone))
    for i in 0..6 {
      add_scaled(edit lens.products.rows[i], -1.0, view.coupling.apply(response[i]))
    }

    poses.push(PoseSolution { alone, response })
  }

  Reduced { lens, poses }
}

// Returns none if the equations have no solution, or it isn't a camera that could see the corners.
fn step(fit: Fit, equations: Equations, damping: F64, views: [View], freedom: Freedom) -> Fit? {
  reduced = try equations.eliminate_poses(damping)
  lens_step = match freedom {
    :lens_and_poses => (try reduced.lens.products.cholesky()).solve(reduced.lens.pull)
    :poses_only => [0.0; 6]
  }

  lens = moved_lens(fit.lens, lens_step)
  if not (lens.fx > 0.0 and lens.fy > 0.0) { return none }

  var poses = List<Pose>()
  for at, solution in reduced.poses {
    var pose_step = copy solution.alone
    for i in 0..6 {
      add_scaled(edit pose_step, -lens_step[i], solution.response[i])
    }

    poses.push(try moved_pose(fit.poses[at], pose_step))
  }

  Fit.of(lens, poses, views)
}

fn moved_lens(lens: Lens, by: Parameters) -> Lens {
  Lens {
    fx: lens.fx + by[0],
    fy: lens.fy + by[1],
    cx: lens.cx + by[2],
    cy: lens.cy + by[3],
    k1: lens.k1 + by[4],
    k2: lens.k2 + by[5],
  }
}

fn moved_pose(pose: Pose, by: Parameters) -> Pose? {
  turn = space.Quat.from_rotation_vector(vec3(by[0], by[1], by[2])).times(pose.turn)
  Pose { turn: try turn.normalize(), pivot: pose.pivot, at: pose.at + vec3(by[3], by[4], by[5]) }
}
