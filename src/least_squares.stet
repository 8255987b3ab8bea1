// Fits a model to the corners by the Levenberg-Marquardt method. A model has six parameters that
// all views share, its lens, and six more for each view, its pose. Each pose affects only its own
// view, so the poses are eliminated from each step's equations one at a time (a Schur complement).
// A step then takes time in proportion to the number of corners.
import ./matrix { Matrix, add_scaled }
import ./views { Corner, View }

// Views that determine the lens settle in some 10 to 30 attempts. Others may drift forever.
const max_attempts = 200
const first_damping = 1e-3
const min_damping = 1e-12
const max_damping = 1e9

// The fit has settled when a step removes less than this share of the squared error.
const min_gain = 1e-10

pub type Parameters = [F64; 6]

// How far one coordinate of a corner is from its projection, and the projection's derivatives.
pub data Linearized { miss: F64, by_lens: Parameters, by_pose: Parameters }

pub data Step { lens: Parameters, poses: List<Parameters> }

pub trait Model {
  // Returns the squared error, summed over all corners.
  cost(self) -> F64

  // Returns the x and the y of a corner of the view at this position.
  linearize(self, at: Int, corner: Corner) -> [Linearized; 2]

  // Returns none if the step doesn't lead to a camera that could see the corners.
  moved(self, step: Step, views: [View]) -> Self?
}

pub type Freedom = lens_and_poses | poses_only

pub fn improve<M: Model + Owned>(take start: M, views: [View], freedom: Freedom) -> M {
  var model = start, equations = Equations.of(model, views), damping = first_damping
  for _ in 0..max_attempts {
    if equations.solve(damping, freedom) is some(step)
        and model.moved(step, views) is some(next)
        and next.cost() < model.cost() {
      has_settled = model.cost() - next.cost() < min_gain * model.cost()
      model = next
      if has_settled { break }
      equations = Equations.of(model, views)
      damping = max(damping / 10.0, min_damping)
    } else {
      damping *= 10.0
      if damping > max_damping { break }
    }
  }

  model
}

// The normal equations of some parameters: `products` times their step should be `pull`.
data Block { products: Matrix<6> = Matrix<6>.zero(), pull: Parameters = [0.0; 6] }

fn Block.add(edit self, slopes: Parameters, miss: F64) {
  @products.add_outer(slopes, slopes)
  add_scaled(edit @pull, miss, slopes)
}

fn Block.standard_errors(self, noise: F64) -> Parameters? {
  factor = try @products.cholesky()
  units = Matrix<6>.identity().rows
  var errors = [0.0; 6]
  for i in 0..6 { errors[i] = noise * factor.solve(units[i])[i].sqrt() }
  errors
}

fn Block.damped(self, damping: F64) -> Block {
  var block = self
  for i in 0..6 { block.products.rows[i][i] *= 1.0 + damping }
  block
}

// `coupling` has a row for each of the lens's parameters, and a column for each of the pose's.
data ViewEquations { pose: Block = Block {}, coupling: Matrix<6> = Matrix<6>.zero() }
pub type Equations { lens: Block, views: List<ViewEquations> }

pub fn Equations.of<M: Model>(model: M, views: [View]) -> Equations {
  var equations = Equations { lens: Block {}, views: [] }
  for at, view in views {
    var own = ViewEquations {}
    for corner in view.corners {
      for coordinate in model.linearize(at, corner) {
        equations.lens.add(coordinate.by_lens, coordinate.miss)
        own.pose.add(coordinate.by_pose, coordinate.miss)
        own.coupling.add_outer(coordinate.by_lens, coordinate.by_pose)
      }
    }

    equations.views.push(own)
  }

  equations
}

// These two return standard errors, or none if some parameter is left free. A pose's suppose that
// the lens is right.
pub fn Equations.lens_errors(self, noise: F64) -> Parameters? {
  (try @eliminate_poses(damping: 0.0)).lens.standard_errors(noise)
}

pub fn Equations.pose_errors(self, at: Int, noise: F64) -> Parameters? {
  @views[at].pose.standard_errors(noise)
}

// A pose's step is `alone`, less `response[i]` for each unit of the step in lens parameter i.
data PoseSolution { alone: Parameters, response: [Parameters; 6] }
data Reduced { lens: Block, poses: List<PoseSolution> }

fn Equations.eliminate_poses(self, damping: F64) -> Reduced? {
  var lens = @lens.damped(damping), poses = List<PoseSolution>()
  for view in @views {
    factor = try view.pose.damped(damping).products.cholesky()
    alone = factor.solve(view.pose.pull)
    var response = [[0.0; 6]; 6]
    for i in 0..6 { response[i] = factor.solve(view.coupling.rows[i]) }
    add_scaled(edit lens.pull, -1.0, view.coupling.apply(alone))
    for i in 0..6 {
      add_scaled(edit lens.products.rows[i], -1.0, view.coupling.apply(response[i]))
    }

    poses.push(PoseSolution { alone, response })
  }

  Reduced { lens, poses }
}

fn Equations.solve(self, damping: F64, freedom: Freedom) -> Step? {
  reduced = try @eliminate_poses(damping)
  lens = match freedom {
    :lens_and_poses => (try reduced.lens.products.cholesky()).solve(reduced.lens.pull)
    :poses_only => [0.0; 6]
  }

  poses = reduced.poses.map(solution => {
    var pose = copy solution.alone
    for i in 0..6 { add_scaled(edit pose, -lens[i], solution.response[i]) }
    pose
  })

  Step { lens, poses }
}
