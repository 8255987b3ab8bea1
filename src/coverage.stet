// Counts the corners in each cell of the grid, and says how many a cell needs.
import ./frame { Frame }
import ./grid { Cell, Grid, is_in_cell }
import ./views { View }

pub data Coverage { counts: Map<Cell, Int> }

pub fn Coverage.in_cell(self, cell: Cell) -> Int { @counts.get(cell) else 0 }

pub spec fn corners_in_cell(views: [View], cell: Cell, grid: Grid, frame: Frame) -> Int {
  views.sum(view => view.corners.count(corner => is_in_cell(corner.seen, cell, grid, frame)))
}

pub fn count(views: [View], grid: Grid, frame: Frame) -> Coverage {
  claim every cell: Cell {
    result.in_cell(cell) == corners_in_cell(views, cell, grid, frame)
  }

  // No corner is lost, counted twice or counted outside the grid.
  claim result.counts.values().sum() == views.sum(view => view.corners.size)
  claim every cell, _ in result.counts { cell.column < grid.columns and cell.row < grid.rows }

  var counts = Map<Cell, Int>()
  for done, view in views {
    invariant counts.values().sum() == views[..done].sum(each => each.corners.size)

    spec before = counts
    for at, corner in view.corners {
      invariant counts.values().sum() == before.values().sum() + at
      invariant every cell: Cell {
        (counts.get(cell) else 0)
          == (before.get(cell) else 0)
            + view.corners[..at].count(each => is_in_cell(each.seen, cell, grid, frame))
      }

      cell = grid.cell_at(corner.seen, frame)
      counts[cell] = (counts.get(cell) else 0) + 1
    }
  }

  Coverage { counts }
}

pub type Percent = Int where 1 <= it <= 100, "must be from 1 to 100"

// Whether `count` corners are more than this share of an even share, with nothing rounded.
pub spec fn exceeds_share(count: Int, percent: Int, corners: Int, grid: Grid) -> Bool {
  count * (100 * grid.columns * grid.rows) > percent * corners
}

// With a share, the quota is the most corners that don't exceed it, or 1 if that's none.
pub spec fn is_quota(count: Int, corners: Int, grid: Grid, min_share: Percent?) -> Bool {
  match min_share {
    none => count == 1
    some(percent) => count >= 1
      and (count == 1 or not exceeds_share(count, percent, corners, grid))
      and exceeds_share(count + 1, percent, corners, grid)
  }
}

// Returns how many corners a required cell needs: `min_share` of an even share of all the corners.
// It's at least one, even if that rounds down to 0, since an empty cell must never be covered.
pub fn quota(corners: Int, grid: Grid, min_share: Percent?) -> Int {
  claim is_quota(result, corners, grid, min_share)

  percent = min_share else return 1
  max(1, percent * corners / (100 * grid.columns * grid.rows))
}
