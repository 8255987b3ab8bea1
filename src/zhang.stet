// Derives a first camera model from the views' mappings, as in Zhang's "A Flexible New Technique
// for Camera Calibration" (2000). A board's two axes are at right angles and equally long, which
// gives two linear equations for each view in the symmetric matrix B, the inverse of K times its
// transpose.
import vectors { vec2 }
import ./camera { Lens, Vec3 }
import ./frame { Frame, Point }
import ./homography { Homography }
import ./matrix { Matrix }

// The coefficients of B11, B22, B13, B23 and B33. With no skew, B12 is 0.
type Equation = [F64; 5]

// Returns none if the best solution isn't a real camera. That happens when the views are too alike,
// or when distortion outweighs their perspective.
pub fn estimate(homographies: [Homography], frame: Frame) -> Lens? {
  var products = Matrix<5>.zero()
  for equation in equations(homographies, frame) { products.add_outer(equation, equation) }

  [b11, b22, b13, b23, b33] = products.smallest_eigenvector()
  scale = b33 - b13 * b13 / b11 - b23 * b23 / b22
  to_pixels(scale / b11, scale / b22, vec2(-b13 / b11, -b23 / b22), frame)
}

// Solves the same equations for the focal length alone, supposing square pixels and a principal
// point in the middle of the frame. Distortion misleads this much less.
pub fn estimate_centered(homographies: [Homography], frame: Frame) -> Lens? {
  // B is now diagonal, and holds 1, 1 and the square of the focal length.
  var numerator = 0.0, denominator = 0.0
  for [b11, b22, _, _, b33] in equations(homographies, frame) {
    numerator -= (b11 + b22) * b33
    denominator += b33 * b33
  }

  to_pixels(numerator / denominator, numerator / denominator, vec2(0.0, 0.0), frame)
}

// So that their terms are alike in size, the equations measure from the middle of the frame, in
// units of its diagonal.
fn equations(homographies: [Homography], frame: Frame) -> List<Equation> {
  from_pixels = homography.normalizing(frame.center(), frame.diagonal())
  largest = homographies.max_by(each => each.spread) else return []
  var all = List<Equation>()
  for each in homographies {
    mapping = from_pixels.times(each.matrix)
    size = (mapping.x.length_squared() + mapping.y.length_squared()).sqrt()

    // A small view's perspective is mostly noise. So below half the width of the largest, a view
    // counts in proportion to its area.
    scale = min(2.0 * each.spread / largest.spread, 1.0) / size
    (across, down) = (mapping.x * scale, mapping.y * scale)
    all.push(product_under_b(across, down))
    all.push(product_under_b(across + down, (across - down) / 2.0))
  }

  all
}

fn product_under_b(a: Vec3, b: Vec3) -> Equation {
  [a.x * b.x, a.y * b.y, a.x * b.z + a.z * b.x, a.y * b.z + a.z * b.y, a.z * b.z]
}

fn to_pixels(fx_squared: F64, fy_squared: F64, offset: Point, frame: Frame) -> Lens? {
  focal = vec2(fx_squared.sqrt(), fy_squared.sqrt()) * frame.diagonal()
  center = frame.center() + offset * frame.diagonal()
  if not (focal.x > 0.0 and focal.y > 0.0 and focal.is_finite() and center.is_finite()) {
    return none
  }

  Lens { fx: focal.x, fy: focal.y, cx: center.x, cy: center.y }
}
