import random
import ./draws
import ./search { wide_guess }
import ./studio { Optics, good_shots, hd }

test "a wide lens is found from a sample of many views" {
  var rng = random.new(each(1, 2, 3))
  optics = draws.random_wide_optics(edit rng)
  shots = List.filled_by(5, _ => draws.shots_to_the_corners(optics, edit rng)).flat_map(six => six)
  session = screening.screen(optics.session(shots), studio.hd).usable_views()
  expect session.size > 24
  expect fit(wide_guess(studio.hd).lens, session, studio.hd, :radial) is some(found)
    and found.poses.size == session.size
    and found.lens.fx.is_near(optics.fx, 1e-3)
}

test "only a short lens with barrel distortion counts as wide" {
  (focal_share, k1, counts) =
    each((0.649, -0.25, true), (0.651, -0.25, false), (0.6, -0.021, true), (0.6, -0.019, false))
  focal = focal_share * hd.diagonal()
  session = Optics { fx: focal, fy: focal, k1 }.session(good_shots)
  expect (fit(wide_guess(hd).lens, session, hd, :radial) is not none) == counts
}
