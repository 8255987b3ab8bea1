import random
import ./draws
import ./search { wide_guess }
import ./studio { hd }

test "a wide lens is found from a sample of many views" {
  var rng = random.new(each(1, 2, 3))
  optics = draws.random_wide_optics(edit rng)
  shots = List.filled_by(5, _ => draws.shots_to_the_corners(optics, edit rng)).flat_map(six => six)
  session = screening.screen(optics.session(shots), studio.hd).usable_views()
  expect session.size > 24
  expect fit(wide_guess(studio.hd).lens, session, studio.hd, :radial) is some(found)
    and found.poses.size == session.size
    and found.lens.fx.is_near(optics.fx, 1e-3)
}
