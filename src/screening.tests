import random
import ./studio { Optics, Shot, between, hd }

fn flaw_of(corners: [Corner]) -> Flaw? {
  screen([View { name: "a", corners }], hd).unusable.first()?.flaw
}

fn photographed(shot: Shot = Shot { yaw: 20.0 }) -> List<Corner> {
  Optics {}.photograph(shot).corners
}

test "six corners are enough, and five aren't" {
  six = photographed().filter(corner => corner.column < 3 and corner.row < 2)
  expect flaw_of(six) is none
  expect flaw_of(six[..each(0..6)]) == :too_few_corners
}

test "a line of corners needs two more beside it" {
  line = photographed().filter(corner => corner.column == corner.row)
  beside = photographed().filter(corner => corner.column == 8 and corner.row < 2)
  expect flaw_of(line) == :corners_in_line
  at = each(0..=6)
  expect flaw_of(line[..at] + beside[..1] + line[at..]) == :corners_in_line
  expect flaw_of(line[..at] + beside + line[at..]) is none
}

test "shuffled corners aren't a board" (seed: u32) {
  var corners = photographed()
  var positions = corners.map(corner => corner.seen)
  var rng = random.new(seed)
  rng.shuffle(edit positions)
  for at, position in positions { corners[at].seen = position }
  expect flaw_of(corners) == :not_a_board
}

test "a steep board is usable, but not one that's edge-on" {
  expect flaw_of(photographed(Shot { yaw: 70.0 })) is none
  expect flaw_of(photographed(Shot { yaw: 88.0 })) == :edge_on
}

test "a board that fills a very wide lens's frame is usable" {
  wide = Optics { fx: 600.0, fy: 600.0, k1: -0.35, k2: 0.1 }
  expect flaw_of(wide.photograph(Shot { yaw: 10.0, square: 170.0 }).corners) is none
}

test "a close board that a wider lens bends by over a tenth is usable" {
  wide = Optics { fx: 500.0, fy: 500.0, k1: -0.22, k2: 0.033 }
  expect flaw_of(wide.photograph(Shot { square: 170.0 }).corners) is none
}

test "a close board is usable through a wide lens that's off center, and nearly folds" {
  wide = Optics { fx: 460.0, fy: 460.0, cx: 672.0, cy: 388.0, k1: -0.333, k2: 0.0625 }
  corners = wide.photograph(Shot { yaw: each(-25.0, 0.0, 25.0), square: 165.0 }).corners
  expect homography.estimate(corners) is some(plain) and not plain.is_within(0.1)
  expect flaw_of(corners) is none
}

test "a true board is never called misnumbered, however close it is to a wide lens" {
  var rng = random.new(each(0..500))
  focal = between(edit rng, 480.0, 650.0)
  k1 = between(edit rng, -0.3, -0.2)
  wide = Optics { fx: focal, fy: focal, k1, k2: k1 * k1 * between(edit rng, 0.65, 1.0), noise: 0.2 }
  shot = Shot {
    yaw: between(edit rng, -30.0, 30.0),
    pitch: between(edit rng, -30.0, 30.0),
    spin: between(edit rng, -180.0, 180.0),
    aim: (between(edit rng, 300.0, 980.0), between(edit rng, 200.0, 520.0)),
    square: between(edit rng, 50.0, 200.0),
  }

  expect flaw_of(wide.photograph(shot).corners) != :not_a_board
}

test "a copy of a view is left out, even in another order" {
  first = View { name: "first", corners: photographed() }
  screened = screen([first, View { name: "again", corners: first.corners.reversed() }], hd)
  expect screened.usable_views() == [first]
  expect screened.unusable.map(each => each.flaw) == [Flaw.repeat]
}

test "a copy of a view that was left out as a copy is left out too" {
  first = View { name: "first", corners: photographed() }
  cut = View { name: "cut", corners: first.corners[1..] }
  screened = screen([first, cut, View { ..cut, name: "again" }], hd)
  expect screened.usable_views() == [first]
  expect screened.unusable.map(each => each.flaw) == [Flaw.repeat, :repeat]
}

test "a board is edge-on from just over 84 degrees" {
  expect flaw_of(studio.pinhole.photograph(Shot { yaw: 84.0, aim: (650.0, 352.0) }).corners) is none
  expect flaw_of(studio.pinhole.photograph(Shot { yaw: 84.5, aim: (650.0, 352.0) }).corners)
    == :edge_on
}

// Moves the corners left and right by turns, which no mapping can follow, by this share of their
// spread.
fn zigzag(share: F64, square: F64) -> List<Corner> {
  // Numbers from 1 to n have a variance of (n² - 1) / 12, and the board is 9 by 6.
  spread = square * ((80.0 + 35.0) / 12.0).sqrt()
  var corners = studio.pinhole.photograph(Shot { square }).corners
  for edit corner in corners {
    corner.seen.x += share * if (corner.column + corner.row) % 2 == 0 { spread } else { -spread }
  }

  corners
}

test "a mapping may miss its corners by a tenth of their spread, whatever the board's size" {
  square = each(10.0, 90.0)
  expect flaw_of(zigzag(0.098, square)) is none
  expect flaw_of(zigzag(0.103, square)) == :not_a_board
}

test "one picture is one view, though its copy is cut, touched up or renumbered" (seed: u32) {
  var rng = random.new(seed), corners = photographed()
  rng.shuffle(edit corners)
  corners.truncate(rng.between(12, 54))
  touched = rng.below(corners.size / 2)
  for edit corner in corners[..touched] { corner.seen.x += 0.1 }
  shift = u16(rng.below(3))
  for edit corner in corners { corner.row += shift }

  var views: List<View> = [View { name: "a", corners: photographed() }, View { name: "b", corners }]
  rng.shuffle(edit views)
  screened = screen(views, hd)
  expect screened.usable_views() == [views[0]]
  expect screened.unusable.map(each => each.flaw) == [Flaw.repeat]
}

test "a board that's turned about a line of its corners is a new view" {
  turned = Optics {}.session([Shot { yaw: -30.0 }, Shot {}, Shot { yaw: 30.0 }])
  expect turned[0].corners[4] == turned[2].corners[4]

  // In the narrower boards, that line has half of the corners.
  (first, last) = each((0, 8), (4, 5))
  views = turned.map(view => View {
    ..view,
    corners: view.corners.filter(corner => first <= Int(corner.column) <= last),
  })

  expect screen(views, hd).usable.size == 3
}
