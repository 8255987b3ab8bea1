const vga = Frame { width: 640, height: 480 }

fn name_at(x: F64, y: F64) -> Text { "{Grid { columns: 4, rows: 3 }.cell_at(vec2(x, y), vga)}" }

test "a point on the line between two cells is in the later one" {
  expect name_at(159.999, 159.999) == "A1"
  expect name_at(160.0, 159.999) == "B1"
  expect name_at(160.0, 160.0) == "B2"
}

test "the ends of the frame are in the grid" {
  expect name_at(0.0, -0.0) == "A1"
  expect name_at(640.0.nextafter(0.0), 480.0.nextafter(0.0)) == "D3"
}

test "a cell's name reads back" (cell: Cell) {
  expect Cell.read("{cell}") == cell
  expect Cell.read("{cell}".lower_ascii()) == cell
}

expect Cell.read(each("", "A", "A0", "A27", "1A", "AA1", "A-1", "é1")) is none
expect Grid.read(each("0x3", "27x3", "4")) is none
expect Grid { columns: 2, rows: 2 }.cells().map(cell => "{cell}") == ["A1", "B1", "A2", "B2"]

test "a cell's area has just its own pixels" (grid: Grid) {
  frame = Frame { width: 101, height: 67 }
  var pixels = 0
  for cell in grid.cells() {
    area = grid.area(cell, frame)
    expect area.corners().all(point => grid.cell_at(point, frame) == cell)
    pixels += (area.right - area.left + 1) * (area.bottom - area.top + 1)
  }

  expect pixels == 101 * 67
}
