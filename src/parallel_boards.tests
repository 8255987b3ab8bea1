import ./studio { Optics, hd, misnumber, shots_facing }

test "parallel boards fit exactly, however they're stretched, and tilted ones don't" {
  (turn, error, fits) = each((0.0, 1e-6, true), (10.0, 0.2, false))
  var shots = shots_facing(yaw: 20.0, pitch: -15.0)
  shots[0].yaw += turn
  var views = Optics { fy: 1000.0 }.session(shots)
  misnumber(edit views[1], :doubled_rows)
  for edit corner in views[2].corners { corner.column += corner.row }
  usable = screening.screen(views, hd).usable
  expect usable.size == views.size
  expect fits_within(error, Lens.plain(hd), usable, hd, :radial) == fits
}

test "through a decentered lens, parallel boards fit exactly only with all the terms" {
  shots = shots_facing(yaw: 20.0, pitch: -15.0)
  usable = screening.screen(Optics { ..studio.decentered, fy: 1000.0 }.session(shots), hd).usable
  expect fits_within(1e-6, Lens.plain(hd), usable, hd, :full)
  expect not fits_within(0.01, Lens.plain(hd), usable, hd, :radial)
}
