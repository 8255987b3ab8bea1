import random

fn random_vector(edit rng: random.Rng) -> [F64; 5] {
  var vector = [0.0; 5]
  for edit entry in vector { entry = rng.normal() }
  vector
}

test "solving undoes applying" (seed: u32) {
  var rng = random.new(seed), matrix = Matrix<5>.identity()
  for _ in 0..4 {
    row = random_vector(edit rng)
    matrix.add_outer(row, row)
  }

  x = random_vector(edit rng)
  factor = matrix.cholesky() else panic("the matrix is positive definite")
  solved = factor.solve(matrix.apply(x))
  for i in 0..5 { expect solved[i].is_near(x[i], 1e-10) }
}

test "a matrix that isn't positive definite has no factor" {
  corner = each(1.0, 2.0, F64.nan())
  expect Matrix<2> { rows: [[1.0, corner], [corner, 1.0]] }.cholesky() is none
}

test "the smallest eigenvector satisfies equations that have a solution" (seed: u32) {
  var rng = random.new(seed), matrix = Matrix<5>.zero()
  equations = List.filled_by(4, _ => random_vector(edit rng))
  for equation in equations { matrix.add_outer(equation, equation) }

  solution = matrix.smallest_eigenvector()
  expect dot(solution, solution).is_near(1.0, 1e-12)
  for equation in equations { expect dot(equation, solution).abs() < 1e-9 }
}

test "equal entries on the diagonal are no obstacle" {
  [x, y] = Matrix<2> { rows: [[2.0, 1.0], [1.0, 2.0]] }.smallest_eigenvector()
  expect (x * y).is_near(-0.5, 1e-15)
}
