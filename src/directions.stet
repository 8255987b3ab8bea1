// Compares the ways that the boards faced, as they were fitted.
import ./calibration { FittedView }
import ./camera { Vec3 }

// The cosine of 10 degrees. Boards that are closer than that to parallel face the same way.
const same_way_cosine = 0.984807753012208

// A normal's sign only depends on which way the board's rows were numbered.
pub spec fn has_two_directions(views: [FittedView]) -> Bool {
  any a in views {
    any b in views { a.normal.dot(b.normal).abs() <= 0.984807753012208 }
  }
}

pub spec fn has_three_directions(views: [FittedView]) -> Bool {
  any a in 0..views.size {
    any b in a + 1..views.size {
      any c in b + 1..views.size {
        views[a].normal.dot(views[b].normal).abs() <= 0.984807753012208
          and views[a].normal.dot(views[c].normal).abs() <= 0.984807753012208
          and views[b].normal.dot(views[c].normal).abs() <= 0.984807753012208
      }
    }
  }
}

// This goes by the refined poses, since distortion makes parallel boards' mappings look tilted.
pub fn all_face_same_way(views: [FittedView]) -> Bool {
  claim result == not has_two_directions(views)

  not views.any(a => views.any(b => are_apart(a.normal, b.normal)))
}

pub fn face_three_ways(views: [FittedView]) -> Bool {
  claim result == has_three_directions(views)

  normals = views.map(view => view.normal)
  for at, first in normals {
    for next in at + 1..normals.size {
      second = normals[next]
      if not are_apart(first, second) { continue }
      for last in next + 1..normals.size {
        if are_apart(first, normals[last]) and are_apart(second, normals[last]) { return true }
      }
    }
  }

  false
}

fn are_apart(a: Vec3, b: Vec3) -> Bool { a.dot(b).abs() <= same_way_cosine }
