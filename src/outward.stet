// Fits a wide lens from the middle of the picture outward. Such a lens squeezes the picture's edges
// so hard that a rough guess at it gives the boards there wrong poses, and a fit from those settles
// on a wrong lens. Near the middle a guess will do, and each fit holds a little beyond its corners.
import math
import vectors { vec2 }
import ./camera { Distortion, Lens }
import ./frame { Frame }
import ./refine { Fit }
import ./screening
import ./tilt
import ./views { Corner, View }

// The corners are split into rings that each have as many. The first fit has several rings.
const rings = 12
const first_rings = 4

// This many views find the lens well enough to start a fit of them all.
const max_sample = 24

// The part of a view that's inside a ring needs this many corners to have a pose.
const min_corners = 8

// A lens has no fold if k2 is over 0.45 times the square of k1.
const min_k2_ratio = 0.46

// A wide lens has barrel distortion, and a focal length of at most this share of the diagonal.
const max_focal_share = 0.65
const max_k1 = -0.02

// Returns none unless it finds a wide lens. Views that suit no one lens have many poor fits, and
// there's nothing to gain by trading one of those for another.
pub fn fit(first: Lens, views: [View], frame: Frame, distortion: Distortion) -> Fit? {
  claim before tilt.fit_from(_, _, terms) { terms == distortion }

  chosen = sample(views, frame)
  radii = chosen
    .flat_map(view => view.corners.map(corner => radius(corner, frame)))
    .sorted_by(each => each)
  var lens = first
  for ring in first_rings..rings {
    parts = chosen.filter_map(view => part_within(radii[radii.size * ring / rings], view, frame))
    if parts.size < 2 { continue }

    // A few parts may leave the lens nearly free, and then it can drift anywhere.
    if fit_afresh(lens, parts, distortion) is some(inner) and is_plausible(inner.lens, frame) {
      lens = inner.lens
    }
  }

  whole = try fit_afresh(lens, chosen, distortion)
  if not is_wide(whole.lens, frame) { return none }
  if chosen.size == views.size { whole } else { fit_afresh(whole.lens, views, distortion) }
}

fn is_plausible(lens: Lens, frame: Frame) -> Bool {
  lens.has_square_pixels() and frame.contains(vec2(lens.cx, lens.cy))
}

fn is_wide(lens: Lens, frame: Frame) -> Bool {
  is_plausible(lens, frame) and lens.fx <= max_focal_share * frame.diagonal() and lens.k1 <= max_k1
}

fn radius(corner: Corner, frame: Frame) -> F64 { (corner.seen - frame.center()).length() }

// Returns all of a few views, as they are, or else some from the innermost to the outermost.
fn sample(views: [View], frame: Frame) -> List<View> {
  if views.size <= max_sample { return copy views }
  ordered = views.sorted_by(
    view => math.sum_of(view.corners, corner => radius(corner, frame)) / F64(view.corners.size)
  )
  List.filled_by(max_sample, at => ordered[at * (views.size - 1) / (max_sample - 1)])
}

fn part_within(limit: F64, view: View, frame: Frame) -> View? {
  corners = view.corners.filter(corner => radius(corner, frame) <= limit)
  if corners.size < min_corners or screening.are_in_line(corners) { return none }
  View { name: view.name, corners }
}

// A lens that was fitted to the inner corners may fold short of the outer ones, which would then
// have no pose. So this starts from one that doesn't.
fn fit_afresh(near: Lens, views: [View], distortion: Distortion) -> Fit? {
  k2 = max(near.k2, min_k2_ratio * near.k1 * near.k1)
  tilt.fit_from(Lens { ..near, k2, k3: 0.0, p1: 0.0, p2: 0.0 }, views, distortion)
}
