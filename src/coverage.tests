import vectors { vec2 }
import ./views { Corner }

type Quarters = Int where 0 <= it < 40

test "the cells' counts match a count by hand" (positions: List<(Quarters, Quarters)>) {
  // Ten pixels don't divide into three: the bands start at pixels 0, 4 and 7.
  grid = Grid { columns: 3, rows: 2 }
  corners =
    positions.map(((x, y)) => Corner { column: 0, row: 0, seen: vec2(F64(x), F64(y)) / 4.0 })
  view = View { name: "a", corners }
  coverage = count([view, view], grid, Frame { width: 10, height: 10 })

  lefts = [0, 16, 28, 40]
  tops = [0, 20, 40]
  for cell in grid.cells() {
    inside = positions.count(((x, y)) => {
      lefts[cell.column] <= x < lefts[cell.column + 1] and tops[cell.row] <= y < tops[cell.row + 1]
    })

    expect coverage.in_cell(cell) == 2 * inside
  }
}

const twelve_cells = Grid { columns: 4, rows: 3 }

test "the quota is rounded down once, at the end" {
  expect quota(295, twelve_cells, 40) == 9
  expect quota(295, twelve_cells, 41) == 10
  expect quota(295, twelve_cells, 100) == 24

  // In floating point, 0.29 * 100 is just under 29.
  expect quota(1200, twelve_cells, 29) == 29
  expect quota(1199, twelve_cells, 29) == 28
}

test "the quota is one corner if there's no share, or the share comes to less" {
  expect quota(each(0, 295, 1_000_000), twelve_cells, none) == 1
  expect quota(each(0, 119, 120, 239), twelve_cells, 10) == 1
}
