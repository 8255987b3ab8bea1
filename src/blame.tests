import ./fixtures { outcome, usual }
import ./inspection { inspect }
import ./studio { Optics, good_shots, hd, misnumber, tilted_shots }

test "a view that spoils the whole fit is still named" {
  var views = Optics {}.session(tilted_shots(0.25))
  views[1].corners[20].seen.x += 90.0
  refused = outcome(views)
  expect refused is :refused(:same_way, _)
  expect Blame.by_errors(refused, usual) is :bad_views(retakes, []) and retakes[0].name == "v2"
}

test "a view isn't odd if a copy would take its place" {
  var views = studio.mild.session(good_shots)
  misnumber(edit views[0], :doubled_columns)
  expect inspect(views, usual).blame == :odd_view("v1")
  expect inspect(views + [View { ..views[1], name: "copy" }], usual).blame == :odd_view("v1")
  expect inspect(views + [View { ..views[0], name: "copy" }], usual).blame is :bad_views(_, _)
}

test "no view is named if either of two could go" {
  var views = Optics {}.session(good_shots)
  views[1].corners[20].seen.x += 8.0
  lenient = Standard { ..usual, max_error: 2.0 }
  usable = screening.screen(views, hd).usable
  expect only_odd_view(usable, views, usual) == "v2"
  expect only_odd_view(usable, views, lenient) is none
}

test "an odd view that's the first retake of a calibration stays a retake" {
  var views = Optics {}.session(good_shots)
  views[1].corners[20].seen.x += 8.0
  expect others_fit("v2", views, usual)
  expect inspect(views, usual).blame is :bad_views([retake], []) and retake.name == "v2"
}
