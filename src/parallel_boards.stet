// Fits the rival of a calibration: that the boards were all parallel, and only look tilted because
// something has stretched or sheared them, such as a rolling shutter or rows numbered in twos.
// Parallel boards share a horizon however they're stretched, and tilted ones don't. This fit has as
// many parameters as a calibration, so the two can be compared by their errors.
import parallel
import vectors { vec2 }
import ./budget { Budget }
import ./camera { Coordinate, Distortion, Lens, Vec3 }
import ./frame { Frame, Point }
import ./homography { Homography }
import ./least_squares { Linearized, Model, PoseParameters, Step }
import ./screening { Usable }
import ./views { Corner, View }

// Whether parallel boards can miss the corners by at most `error` pixels (root mean square). The
// calibration's `lens` may be badly bent, so this starts from a plain one too.
pub fn fits_within(
  error: F64,
  lens: Lens,
  usable: [Usable],
  frame: Frame,
  distortion: Distortion,
) -> Bool {
  // A claim on calls doesn't see into a parallel loop. So this says that the loop gives just what a
  // plain one would, and `fits_from` has its own claim that it fits the terms that it's given.
  claim result
    == (fits_from(lens, error, usable, distortion)
      or fits_from(Lens.plain(frame), error, usable, distortion))

  verdicts =
    parallel.map([lens, Lens.plain(frame)], first => fits_from(first, error, usable, distortion))
  verdicts[0] or verdicts[1]
}

fn fits_from(first: Lens, error: F64, usable: [Usable], distortion: Distortion) -> Bool {
  claim before least_squares.improve(_, _, freedom, _) { freedom == :lens_and_poses(distortion) }

  views = usable.map(each => each.view)
  boards = usable.filter_map(each => Board.of(each.homography, first))
  if boards.size < views.size { return false }
  start = Scene.of(first, vec2(0.0, 0.0), boards, views) else return false

  var budget = Budget.of(views)
  scene = least_squares.improve(start, views, :lens_and_poses(distortion), edit budget)
  scene.squared_error <= error * error * F64(views.sum(view => view.corners.size))
}

// Distance and size can't be told apart, so all the boards may as well lie in one plane. A place on
// it is given by its x and y in the camera's space. This has the place of the board's point
// `pivot`, and the moves to the next column and the next row.
data Board { pivot: Point, at: Point, across: Point, down: Point }

// Returns the board that looks like the middle of this mapping, if the plane faces the camera.
fn Board.of(mapping: Homography, lens: Lens) -> Board? {
  pivot = mapping.middle
  at = try sighted(pivot, mapping, lens)
  across = try sighted(pivot + vec2(1.0, 0.0), mapping, lens) - at
  down = try sighted(pivot + vec2(0.0, 1.0), mapping, lens) - at
  Board { pivot, at, across, down }
}

fn sighted(on_board: Point, mapping: Homography, lens: Lens) -> Point? {
  lens.unproject(Vec3.of(try mapping.matrix.project(on_board), 1.0)).xy()
}

// Returns the corner's position in the camera's space.
fn Board.place(self, corner: Corner, slope: Point) -> Vec3 {
  offset = corner.on_board() - @pivot
  on_plane = @at + @across * offset.x + @down * offset.y
  Vec3.of(on_plane, 1.0 + slope.dot(on_plane))
}

fn Board.moved(self, by: PoseParameters) -> Board {
  Board {
    pivot: @pivot,
    at: @at + vec2(by[0], by[1]),
    across: @across + vec2(by[2], by[3]),
    down: @down + vec2(by[4], by[5]),
  }
}

// `slope` is how fast the plane's depth grows with x and y. Parallel boards say nothing of the
// focal lengths, so it takes their place among the lens's parameters.
data Scene { lens: Lens, slope: Point, boards: List<Board>, squared_error: F64 }

// Returns none if a corner is behind the camera.
fn Scene.of(lens: Lens, slope: Point, take boards: List<Board>, views: [View]) -> Scene? {
  var squared_error = 0.0
  for at, view in views {
    for corner in view.corners {
      projected = try lens.project(boards[at].place(corner, slope))
      squared_error += (projected - corner.seen).length_squared()
    }
  }

  Scene { lens, slope, boards, squared_error }
}

Scene is Model {
  fn cost(self) -> F64 { @squared_error }

  fn linearize(self, at: Int, corner: Corner) -> [Linearized; 2] {
    point = @boards[at].place(corner, @slope)
    offset = corner.on_board() - @boards[at].pivot
    [x, y] = @lens.project_with_slopes(point)
    [@linearized(x, corner.seen.x, point, offset), @linearized(y, corner.seen.y, point, offset)]
  }

  fn moved(self, step: Step, views: [View]) -> Scene? {
    [slope_x, slope_y, cx, cy, k1, k2, k3, p1, p2] = step.lens
    boards = List.filled_by(@boards.size, at => @boards[at].moved(step.poses[at]))
    lens = @lens.moved([0.0, 0.0, cx, cy, k1, k2, k3, p1, p2])
    Scene.of(lens, @slope + vec2(slope_x, slope_y), boards, views)
  }
}

// `offset` runs from the board's pivot to the corner, in squares.
fn Scene.linearized(
  self,
  projected: Coordinate,
  seen: F64,
  point: Vec3,
  offset: Point,
) -> Linearized {
  [_, _, cx, cy, k1, k2, k3, p1, p2] = projected.by_lens
  by_slope = point.xy() * projected.by_point.z
  by_place = projected.by_point.xy() + @slope * projected.by_point.z
  (by_across, by_down) = (by_place * offset.x, by_place * offset.y)
  Linearized {
    miss: seen - projected.value,
    by_lens: [by_slope.x, by_slope.y, cx, cy, k1, k2, k3, p1, p2],
    by_pose: [by_place.x, by_place.y, by_across.x, by_across.y, by_down.x, by_down.y],
  }
}
