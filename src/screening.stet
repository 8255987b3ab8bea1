// Decides which views can be used to calibrate.
import ./camera { Lens }
import ./frame { Frame }
import ./homography { Homography }
import ./views { Corner, View }

// Any four corners have an exact mapping, so it takes a few more for a view's error to mean much.
const min_corners = 6

// This is a tilt of about 84 degrees.
const min_squareness = 0.2

// A mapping may miss the corners by this share of their spread.
const max_relative_error = 0.1

// The share is smaller once distortion is taken out, since the best of many tries flatters a view.
const max_straightened_error = 0.08

pub table Flaw    | message: Str {
  too_few_corners | "it has fewer than 6 corners"
  corners_in_line | "its corners lie along one line of the board"
  not_a_board     | "its corners don't fit a flat board, so check their columns and rows"
  edge_on         | "the board is seen almost edge-on"
  repeat          | "it's a copy of an earlier view"
}

pub data Usable { view: View, homography: Homography }
pub data Unusable { view: View, flaw: Flaw }
pub data Screened { usable: List<Usable>, unusable: List<Unusable> }

pub fn Screened.usable_views(self) -> List<View> { @usable.map(each => each.view) }
pub fn Screened.unusable_views(self) -> List<View> { @unusable.map(each => each.view) }

spec fn is_fit_to_use(each: Usable) -> Bool {
  each.view.corners.size >= 6
    and each.homography.error <= 0.1 * each.homography.spread
    and each.homography.squareness() >= 0.2
}

pub fn screen(views: [View], frame: Frame) -> Screened {
  // Each view goes, unchanged, into exactly one of the two lists.
  claim is_permutation(
    result.usable.map(each => each.view) + result.unusable.map(each => each.view),
    views,
  )

  claim every each in result.usable { is_fit_to_use(each) }

  // A copy can't make up the three views.
  claim every later, each in result.usable {
    every earlier in 0..later {
      not identical(result.usable[earlier].view.corners, each.view.corners)
    }
  }

  var usable = List<Usable>(), unusable = List<Unusable>(), seen_in = SeenIn()
  for view in views {
    invariant every at, each in usable { is_recorded(each.view.corners, at, seen_in) }

    match examine(view, frame) {
      :flawed(flaw) => unusable.push(Unusable { view, flaw })
      :sound(_) if is_copy(view, usable, seen_in) => unusable.push(Unusable { view, flaw: :repeat })
      :sound(homography) => {
        record(view.corners, usable.size, edit seen_in)
        usable.push(Usable { view, homography })
      }
    }
  }

  Screened { usable, unusable }
}

// This has the bits of a corner's x and y.
type Position = (u64, u64)

fn position_of(corner: Corner) -> Position { (corner.seen.x.bits(), corner.seen.y.bits()) }

// For each position, the indexes of the usable views that have a corner there.
type SeenIn = Map<Position, List<Int>>

spec fn is_recorded(corners: [Corner], at: Int, seen_in: SeenIn) -> Bool {
  every corner in corners {
    seen_in.get(position_of(corner)) is some(others) and others.has(at)
  }
}

fn record(corners: [Corner], at: Int, edit seen_in: SeenIn) {
  claim is_recorded(corners, at, seen_in)
  claim every position, others in old seen_in {
    seen_in.get(position) is some(now) and every other in others { now.has(other) }
  }

  for corner in corners { seen_in.get_or_insert(position_of(corner), []).push(at) }
}

// Whether this view and a usable one share over half of the smaller one's positions, whatever their
// order and their labels.
fn is_copy(view: View, usable: [Usable], seen_in: SeenIn) -> Bool {
  // An exact copy shares all of them, so it needs no check of its own.
  claim every at in 0..usable.size {
    if not view.corners.is_empty() and is_recorded(view.corners, at, seen_in) { result }
  }

  var in_common = Map<Int, Int>()
  for done, corner in view.corners {
    invariant every at: Int {
      if is_recorded(view.corners, at, seen_in) { (in_common.get(at) else 0) >= done }
    }

    others = seen_in.get(position_of(corner)) else continue
    spec before = in_common
    for next, other in others {
      invariant every at: Int {
        (in_common.get(at) else 0)
          == (before.get(at) else 0) + others[..next].count(each => each == at)
      }

      in_common.get_or_insert(other, 0) += 1
    }
  }

  in_common.any((at, count) => 2 * count > min(view.corners.size, usable[at].view.corners.size))
}

type Finding = sound(Homography) | flawed(Flaw)

// Judges a view by itself.
fn examine(view: View, frame: Frame) -> Finding {
  if view.corners.size < min_corners { return :flawed(:too_few_corners) }
  if are_in_line(view.corners) { return :flawed(:corners_in_line) }

  mapping = fitting_mapping(view.corners, frame) else return :flawed(:not_a_board)
  if not (mapping.squareness() >= min_squareness) { return :flawed(:edge_on) }
  :sound(mapping)
}

// Returns a mapping that fits the corners well enough, if there's one. A very wide lens can bend a
// close board by more than a mapping may miss. The lens isn't known yet, so such a view is
// straightened by whichever of a range of lenses suits it best.
fn fitting_mapping(corners: [Corner], frame: Frame) -> Homography? {
  claim if result is some(mapping) { mapping.error <= 0.1 * mapping.spread }

  if homography.estimate(corners) is some(plain) and plain.is_within(max_relative_error) {
    return plain
  }

  straightened = wide_lenses(frame).filter_map(lens => lens.undistorted_mapping(corners))
  best = try straightened.min_by(mapping => mapping.error / mapping.spread)
  if not best.is_within(max_straightened_error) { return none }
  proof meets_usual_limit(best.error, best.spread)
  best
}

proof fn meets_usual_limit(error: F64, spread: F64) {
  require not (spread < 0.0), error <= max_straightened_error * spread
  claim error <= max_relative_error * spread
}

// A shorter focal length bends the picture just as a stronger k1 does, so k1 needn't vary. None of
// these lenses has a fold.
fn wide_lenses(frame: Frame) -> List<Lens> {
  var lenses = List<Lens>()
  for percent in 20..60 by 2 {
    focal = frame.diagonal() * F64(percent) / 100.0
    for k2 in [0.035, 0.045, 0.06] {
      lenses.push(Lens { ..Lens.plain(frame), fx: focal, fy: focal, k1: -0.25, k2 })
    }
  }

  lenses
}

// Whether all the corners, or all but one, are on one line of the board. Then they leave the
// mapping open. Such a line has to go through two of the first three.
pub fn are_in_line(corners: [Corner]) -> Bool {
  require corners.size >= 3

  [(0, 1), (0, 2), (1, 2)].any(((first, second)) => {
    start = corners[first].on_board()
    along = corners[second].on_board() - start

    // These are small whole numbers, so the product is exact.
    corners.count(corner => along.cross(corner.on_board() - start) != 0.0) <= 1
  })
}
