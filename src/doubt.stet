// Says how far out a calibration's distortion may be, in pixels, at a place in the frame.
import ./calibration { Calibration }
import ./camera { Vec3 }
import ./frame { Point }
import ./grid { Area }
import ./matrix { dot }

// Returns the largest doubt at the area's four corner pixels.
pub fn in_area(found: Calibration, area: Area) -> F64 {
  claim every pixel in area.corners() { at_pixel(found, pixel) <= result }
  claim any pixel in area.corners() { at_pixel(found, pixel) == result }

  area.corners().map(pixel => at_pixel(found, pixel)).max_by(doubt => doubt)
    else panic("an area has corners")
}

// Returns the standard error of where this pixel's direction lands, from the distortion terms
// alone. It's infinite if it can't be worked out, and so over any limit.
pub fn at_pixel(found: Calibration, pixel: Point) -> F64 {
  claim not result.is_nan()

  ideal = found.lens.undistort(pixel) else return F64.infinity()
  var variance = 0.0
  for coordinate in found.lens.project_with_slopes(found.lens.unproject(Vec3.of(ideal, 1.0))) {
    [_, _, _, _, k1, k2, k3, p1, p2] = coordinate.by_lens
    slopes = [0.0, 0.0, 0.0, 0.0, k1, k2, k3, p1, p2]
    variance += dot(slopes, found.covariance.apply(slopes))
  }

  doubt = variance.sqrt()
  if doubt.is_nan() { F64.infinity() } else { doubt }
}
