// The model by which least_squares refines the lens, its distortion and every view's pose together.
// The lens's parameters are its fields, and a pose's are a rotation vector and a move.
import vectors { vec3 }
import extra/space
import ./camera { Coordinate, Lens, Pose, Vec3 }
import ./least_squares { Linearized, Model, PoseParameters, Step }
import ./matrix { Matrix }
import ./views { Corner, View }

// `poses` has one pose for each view. `squared_error` is in square pixels, summed over all corners.
pub data Fit { lens: Lens, poses: List<Pose>, squared_error: F64 }

// Returns none if a corner is behind the camera, or the error isn't finite.
pub fn Fit.of(lens: Lens, take poses: List<Pose>, views: [View]) -> Fit? {
  require poses.size == views.size

  var squared_error = 0.0
  for at, view in views {
    for corner in view.corners {
      squared_error += (try lens.project(poses[at].place(corner)) - corner.seen).length_squared()
    }
  }

  if not squared_error.is_finite() { return none }
  Fit { lens, poses, squared_error }
}

// Two fits that reach the same minimum differ only by rounding.
pub fn Fit.is_clearly_better(self, other: Fit) -> Bool {
  @squared_error < other.squared_error * (1.0 - 1e-6) - 1e-9
}

pub Fit is Model {
  fn cost(self) -> F64 { @squared_error }

  fn linearize(self, at: Int, corner: Corner) -> [Linearized; 2] {
    point = @poses[at].place(corner)
    arm = point - @poses[at].at
    [x, y] = @lens.project_with_slopes(point)
    [linearized(x, corner.seen.x, arm), linearized(y, corner.seen.y, arm)]
  }

  fn moved(self, step: Step, views: [View]) -> Fit? {
    lens = @lens.moved(step.lens)
    if not (lens.fx > 0.0 and lens.fy > 0.0) { return none }

    var poses = List<Pose>()
    for at, pose in @poses { poses.push(try moved_pose(pose, step.poses[at])) }
    Fit.of(lens, poses, views)
  }
}

pub fn standard_errors(of_lens: Matrix<9>) -> Lens {
  var errors = [0.0; 9]
  for i in 0..9 { errors[i] = of_lens.rows[i][i].sqrt() }
  [fx, fy, cx, cy, k1, k2, k3, p1, p2] = errors
  Lens { fx, fy, cx, cy, k1, k2, k3, p1, p2 }
}

// Returns the standard error of a pose's rotation, in radians, supposing that the lens is right.
pub fn turn_error(lens: Lens, pose: Pose, view: View, noise: F64) -> F64? {
  of_pose = try least_squares.pose_covariance(try Fit.of(lens, [pose], [view]), view, noise)
  (of_pose.rows[0][0] + of_pose.rows[1][1] + of_pose.rows[2][2]).sqrt()
}

// `arm` runs from the pose's pivot to the point.
fn linearized(projected: Coordinate, seen: F64, arm: Vec3) -> Linearized {
  (by_turn, by_move) = (arm.cross(projected.by_point), projected.by_point)
  Linearized {
    miss: seen - projected.value,
    by_lens: projected.by_lens,
    by_pose: [by_turn.x, by_turn.y, by_turn.z, by_move.x, by_move.y, by_move.z],
  }
}

fn moved_pose(pose: Pose, by: PoseParameters) -> Pose? {
  turn = space.Quat.from_rotation_vector(vec3(by[0], by[1], by[2])).times(pose.turn)
  Pose { turn: try turn.normalize(), pivot: pose.pivot, at: pose.at + vec3(by[3], by[4], by[5]) }
}
