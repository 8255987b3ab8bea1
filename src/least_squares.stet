// Fits a model to the corners by the Levenberg-Marquardt method. A model has nine parameters that
// all views share, its lens, and six more for each view, its pose. Each pose affects only its own
// view, so the poses are eliminated from each step's equations one at a time (a Schur complement).
// A step then takes time in proportion to the number of corners.
import ./budget { Budget }
import ./camera { Distortion }
import ./matrix { Matrix, add_scaled, dot, resized }
import ./views { Corner, View }

const first_damping = 1e-3
const min_damping = 1e-12
const max_damping = 1e9

// The fit has settled when a step removes less than this share of the squared error.
const min_gain = 1e-10

pub type LensParameters = [F64; 9]
pub type PoseParameters = [F64; 6]

// How far one coordinate of a corner is from its projection, and the projection's derivatives.
pub data Linearized { miss: F64, by_lens: LensParameters, by_pose: PoseParameters }

pub data Step { lens: LensParameters, poses: List<PoseParameters> }

pub trait Model {
  // Returns the squared error, summed over all corners.
  cost(self) -> F64

  // Returns the x and the y of a corner of the view at this position.
  linearize(self, at: Int, corner: Corner) -> [Linearized; 2]

  // Returns none if the step doesn't lead to a camera that could see the corners.
  moved(self, step: Step, views: [View]) -> Self?
}

pub type Freedom = lens_and_poses(Distortion) | poses_only

// Refines the model for one round of the budget.
pub fn improve<M: Model + Owned>(
  take start: M,
  views: [View],
  freedom: Freedom,
  edit budget: Budget,
) -> M {
  match freedom {
    :poses_only => descend<0, M>(start, views, edit budget)
    :lens_and_poses(:radial) => descend<6, M>(start, views, edit budget)
    :lens_and_poses(:full) => descend<9, M>(start, views, edit budget)
  }
}

// Moves the poses and the lens's first n parameters. The others take no time in the equations.
fn descend<n, M: Model + Owned>(take start: M, views: [View], edit budget: Budget) -> M {
  var model = start, equations = Equations<n>.of(model, views), damping = first_damping
  for _ in 0..budget.start_round() {
    budget.count_step()
    if equations.solve(damping) is some(step)
        and model.moved(step, views) is some(next)
        and next.cost() < model.cost() {
      has_settled = model.cost() - next.cost() < min_gain * model.cost()
      model = next
      if has_settled { break }
      equations = Equations<n>.of(model, views)
      damping = max(damping / 10.0, min_damping)
    } else {
      damping *= 10.0
      if damping > max_damping { break }
    }
  }

  model
}

// The normal equations of some parameters: `products` times their step should be `pull`.
data Block<n> { products: Matrix<n>, pull: [F64; n] }

fn Block.zero<n>() -> Block<n> { Block { products: Matrix<n>.zero(), pull: [0.0; n] } }

fn Block.add<n>(edit self, slopes: [F64; n], miss: F64) {
  @products.add_outer(slopes, slopes)
  add_scaled(edit @pull, miss, slopes)
}

// Has zeros for any of the m parameters beyond this block's own.
fn Block.covariance<n, m>(self, noise: F64) -> Matrix<m>? {
  factor = try @products.cholesky()
  units = Matrix<n>.identity().rows
  var covariance = Matrix<m>.zero()
  for i in 0..n {
    add_scaled(edit covariance.rows[i], noise * noise, resized<n, m>(factor.solve(units[i])))
  }

  covariance
}

fn Block.damped<n>(self, damping: F64) -> Block<n> {
  var block = self
  for i in 0..n { block.products.rows[i][i] *= 1.0 + damping }
  block
}

// `coupling` has a row for each of the lens's parameters, and a column for each of the pose's.
data ViewEquations<n> { pose: Block<6>, coupling: [PoseParameters; n] }

// The equations of every pose, and of the lens's first n parameters.
data Equations<n> { lens: Block<n>, views: List<ViewEquations<n>> }

fn Equations.of<n, M: Model>(model: M, views: [View]) -> Equations<n> {
  var equations = Equations<n> { lens: Block<n>.zero(), views: [] }
  for at, view in views {
    var own = ViewEquations<n> { pose: Block<6>.zero(), coupling: [[0.0; 6]; n] }
    for corner in view.corners {
      for coordinate in model.linearize(at, corner) {
        by_lens: [F64; n] = resized(coordinate.by_lens)
        equations.lens.add(by_lens, coordinate.miss)
        own.pose.add(coordinate.by_pose, coordinate.miss)
        for i in 0..n {
          add_scaled(edit own.coupling[i], by_lens[i], coordinate.by_pose)
        }
      }
    }

    equations.views.push(own)
  }

  equations
}

// These two suppose that the corners' coordinates have independent errors whose standard deviation
// is `noise`, and return none if some parameter is left free. One that isn't fitted has a variance
// of 0, and a pose's covariance supposes that the lens is right.
pub fn lens_covariance<M: Model>(
  model: M,
  views: [View],
  distortion: Distortion,
  noise: F64,
) -> Matrix<9>? {
  match distortion {
    :radial =>
      (try Equations<6>.of(model, views).eliminate_poses(damping: 0.0)).lens.covariance(noise)
    :full =>
      (try Equations<9>.of(model, views).eliminate_poses(damping: 0.0)).lens.covariance(noise)
  }
}

pub fn pose_covariance<M: Model>(model: M, view: View, noise: F64) -> Matrix<6>? {
  Equations<0>.of(model, [view]).views[0].pose.covariance(noise)
}

// A pose's step is `alone`, less `response[i]` for each unit of the step in lens parameter i.
data PoseSolution<n> { alone: PoseParameters, response: [PoseParameters; n] }
data Reduced<n> { lens: Block<n>, poses: List<PoseSolution<n>> }

fn Equations.eliminate_poses<n>(self, damping: F64) -> Reduced<n>? {
  var lens = @lens.damped(damping), poses = List<PoseSolution<n>>()
  for view in @views {
    factor = try view.pose.damped(damping).products.cholesky()
    alone = factor.solve(view.pose.pull)
    var response = [[0.0; 6]; n]
    for i in 0..n {
      response[i] = factor.solve(view.coupling[i])
      lens.pull[i] -= dot(view.coupling[i], alone)
      for j in 0..n {
        lens.products.rows[i][j] -= dot(view.coupling[j], response[i])
      }
    }

    poses.push(PoseSolution { alone, response })
  }

  Reduced { lens, poses }
}

fn Equations.solve<n>(self, damping: F64) -> Step? {
  reduced = try @eliminate_poses(damping)
  lens = (try reduced.lens.products.cholesky()).solve(reduced.lens.pull)
  poses = reduced.poses.map(solution => {
    var pose = copy solution.alone
    for i in 0..n { add_scaled(edit pose, -lens[i], solution.response[i]) }
    pose
  })

  Step { lens: resized(lens), poses }
}
