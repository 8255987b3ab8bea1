// The small dense linear algebra that calibration needs.

// Jacobi's method converges quadratically, so it needs about ten sweeps unless it's given a NaN.
const max_sweeps = 50

pub data Matrix<n> { rows: [[F64; n]; n] }

pub fn dot<n>(a: [F64; n], b: [F64; n]) -> F64 {
  var sum = 0.0
  for i in 0..n { sum += a[i] * b[i] }
  sum
}

// Adds `factor` times `b` to `a`.
pub fn add_scaled<n>(edit a: [F64; n], factor: F64, b: [F64; n]) {
  for i in 0..n { a[i] += factor * b[i] }
}

// Returns the first m items of `a`, with zeros for any that it lacks.
pub fn resized<n, m>(a: [F64; n]) -> [F64; m] {
  var items = [0.0; m]
  for i in 0..min(n, m) { items[i] = a[i] }
  items
}

pub fn Matrix.zero<n>() -> Matrix<n> { Matrix { rows: [[0.0; n]; n] } }

pub fn Matrix.identity<n>() -> Matrix<n> {
  var identity = Matrix<n>.zero()
  for i in 0..n { identity.rows[i][i] = 1.0 }
  identity
}

// Adds the outer product of the column `a` and the row `b`.
pub fn Matrix.add_outer<n>(edit self, a: [F64; n], b: [F64; n]) {
  for i in 0..n { add_scaled(edit @rows[i], a[i], b) }
}

pub fn Matrix.apply<n>(self, x: [F64; n]) -> [F64; n] {
  var product = [0.0; n]
  for i in 0..n { product[i] = dot(@rows[i], x) }
  product
}

// Returns the unit eigenvector of a symmetric matrix's smallest eigenvalue. For the sum of some
// equations' outer products, that's the unit vector that comes closest to satisfying them all.
pub fn Matrix.smallest_eigenvector<n>(self) -> [F64; n] {
  var reduced = self, vectors = Matrix<n>.identity()
  for _ in 0..max_sweeps {
    if not jacobi_sweep(edit reduced, edit vectors) { break }
  }

  var smallest = 0
  for i in 1..n {
    if reduced.rows[i][i] < reduced.rows[smallest][smallest] { smallest = i }
  }

  vectors.rows[smallest]
}

// Rotates away each entry above the diagonal in turn. Returns false if all were negligible.
fn jacobi_sweep<n>(edit reduced: Matrix<n>, edit vectors: Matrix<n>) -> Bool {
  var has_rotated = false
  for p in 0..n {
    for q in p + 1..n {
      (first, shared_entry, second) = (reduced.rows[p][p], reduced.rows[p][q], reduced.rows[q][q])
      if shared_entry.abs() <= F64.epsilon() * (first.abs() + second.abs()) { continue }

      angle = (2.0 * shared_entry / (second - first)).atan() / 2.0
      (cos, sin) = (angle.cos(), angle.sin())
      for edit row in reduced.rows { (row[p], row[q]) = rotated(row[p], row[q], cos, sin) }
      reduced.rotate_rows(p, q, cos, sin)
      vectors.rotate_rows(p, q, cos, sin)
      has_rotated = true
    }
  }

  has_rotated
}

fn Matrix.rotate_rows<n>(edit self, p: Int, q: Int, cos: F64, sin: F64) {
  for i in 0..n {
    (@rows[p][i], @rows[q][i]) = rotated(@rows[p][i], @rows[q][i], cos, sin)
  }
}

fn rotated(a: F64, b: F64, cos: F64, sin: F64) -> (F64, F64) {
  (cos * a - sin * b, sin * a + cos * b)
}

// The Cholesky factor of a symmetric matrix, which solves its equations.
pub type Cholesky<n> { lower: [[F64; n]; n] }

// Returns none unless the matrix is positive definite.
pub fn Matrix.cholesky<n>(self) -> Cholesky<n>? {
  var lower = [[0.0; n]; n]
  for i in 0..n {
    for j in 0..i {
      lower[i][j] = (@rows[i][j] - dot(lower[i], lower[j])) / lower[j][j]
    }

    pivot = @rows[i][i] - dot(lower[i], lower[i])
    if not (pivot > 0.0 and pivot.is_finite()) { return none }
    lower[i][i] = pivot.sqrt()
  }

  Cholesky { lower }
}

// Returns the x that the factored matrix maps to `b`.
pub fn Cholesky.solve<n>(self, b: [F64; n]) -> [F64; n] {
  var x = [0.0; n]
  for i in 0..n { x[i] = (b[i] - dot(@lower[i], x)) / @lower[i][i] }
  for i in reverse 0..n {
    for j in i + 1..n { x[i] -= @lower[j][i] * x[j] }
    x[i] /= @lower[i][i]
  }

  x
}
