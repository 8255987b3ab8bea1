// Guards against misreading a board's tilt. A small board looks nearly the same at its mirrored
// tilt, and noise hides a slight tilt altogether. Either can make parallel boards seem to differ.
import ./budget { Budget }
import ./camera { Distortion, Lens, Pose, Vec3 }
import ./least_squares
import ./refine { Fit }
import ./views { View }

// A tilt is ruled out if it's this many standard errors from the best.
const sure = 5.0

// Gives each board the pose that it would have through this lens, and refines the whole fit from
// there. Returns none if some board has no such pose.
pub fn fit_from(lens: Lens, views: [View], distortion: Distortion) -> Fit? {
  claim before least_squares.improve(_, _, freedom, _) {
    freedom == :poses_only or freedom == :lens_and_poses(distortion)
  }

  var poses = List<Pose>()
  for view in views {
    poses.push(try lens.pose_for(try lens.undistorted_mapping(view.corners)))
  }

  start = try Fit.of(lens, poses, views)
  settle(start, views, distortion)
}

// Refines the fit. Then it mirrors each pose that fits its view better that way, and refines again.
fn settle(take start: Fit, views: [View], distortion: Distortion) -> Fit {
  var budget = Budget.of(views)
  var fit = least_squares.improve(start, views, :lens_and_poses(distortion), edit budget)
  while not budget.is_spent() {
    poses = List.filled_by(views.size, at => better_pose(fit.lens, fit.poses[at], views[at]))
    next = Fit.of(fit.lens, poses, views) else break
    if not next.is_clearly_better(fit) { break }
    fit = least_squares.improve(next, views, :lens_and_poses(distortion), edit budget)
  }

  fit
}

fn better_pose(lens: Lens, pose: Pose, view: View) -> Pose {
  if rival(lens, pose, view) is some(other) and other.added_error < 0.0 { other.pose } else { pose }
}

// The best pose near a mirrored one, and how much it adds to the view's squared error.
data Rival { pose: Pose, added_error: F64 }

// Returns none if the mirrored board would reach behind the camera.
fn rival(lens: Lens, pose: Pose, view: View) -> Rival? {
  own = try Fit.of(lens, [pose], [view])
  mirrored = try Fit.of(lens, [try pose.mirrored()], [view])
  var budget = Budget.of([view])
  other = least_squares.improve(mirrored, [view], :poses_only, edit budget)
  Rival { pose: other.poses[0], added_error: other.squared_error - own.squared_error }
}

// Whether some two boards are further from parallel than misreading could explain.
pub fn surely_differs(fit: Fit, views: [View], noise: F64) -> Bool {
  var tilts = List<Tilt>()
  for at, view in views {
    if possible_tilts(fit.lens, fit.poses[at], view, noise) is some(tilt) { tilts.push(tilt) }
  }

  tilts.any(a => tilts.any(b => a.excludes(b)))
}

// The board's true normal is within `slack` radians of one of `normals`.
data Tilt { normals: List<Vec3>, slack: F64 }

// Returns none if the board could face any way.
fn possible_tilts(lens: Lens, pose: Pose, view: View, noise: F64) -> Tilt? {
  var normals: List<Vec3> = [pose.normal()]
  if rival(lens, pose, view) is some(other) and other.added_error < (sure * noise).powi(2) {
    normals.push(other.pose.normal())
  }

  Tilt { normals, slack: sure * try refine.turn_error(lens, pose, view, noise) }
}

fn Tilt.excludes(self, other: Tilt) -> Bool {
  @normals.all(a => other.normals.all(b => angle_between_planes(a, b) > @slack + other.slack))
}

fn angle_between_planes(a: Vec3, b: Vec3) -> F64 { a.cross(b).length().atan2(a.dot(b).abs()) }
