// The grid of coverage cells that's laid over the frame. Cells are named as in a spreadsheet.
import vectors { vec2 }
import ./frame { Frame, Point, read_dimensions }

const letters = "ABCDEFGHIJKLMNOPQRSTUVWXYZ"

// A band is one column or one row of cells.
pub type BandCount = Int where 1 <= it <= 26
pub type Band = Int where 0 <= it < 26

pub data Cell { column: Band, row: Band }
pub data Grid { columns: BandCount, rows: BandCount }

pub fn column_name(column: Band) -> Str { letters[column..column + 1] }

pub Cell is Shown {
  fn text(self) -> Text { "{column_name(@column)}{@row + 1}" }
}

pub Cell is FromText {
  misfit = "must be a cell's letter and number, such as A1"

  fn read(text: Str) -> Cell? {
    column = try letters.bytes.find((try text.get(0)).upper_ascii())
    number = try BandCount.of(try text.bytes[1..].parse_digits(10))
    Cell { column, row: number - 1 }
  }
}

pub Grid is Shown {
  fn text(self) -> Text { "{@columns}x{@rows}" }
}

pub Grid is FromText {
  misfit = "must be COLUMNSxROWS, each from 1 to 26, such as 4x3"

  fn read(text: Str) -> Grid? {
    (columns, rows) = try read_dimensions(text)
    Grid { columns: try BandCount.of(columns), rows: try BandCount.of(rows) }
  }
}

pub fn Grid.has(self, cell: Cell) -> Bool { cell.column < @columns and cell.row < @rows }

// Returns the cells in reading order.
pub fn Grid.cells(self) -> List<Cell> {
  claim every cell: Cell {
    result.has(cell) == (cell.column < @columns and cell.row < @rows)
  }

  var cells = List<Cell>()
  for row in 0..@rows {
    for column in 0..@columns {
      invariant every cell: Cell {
        cells.has(cell)
          == (cell.column < @columns and cell.row < row or cell.column < column and cell.row == row)
      }

      cells.push(Cell { column, row })
    }
  }

  cells
}

// Bands divide the frame equally. A position belongs to the band in which its pixel begins, so one
// that's on the line between two bands belongs to the later.
pub spec fn is_in_band(position: F64, band: Int, bands: Int, extent: Int) -> Bool {
  band * extent <= position.to_int_clamped() * bands < (band + 1) * extent
}

pub spec fn is_in_cell(point: Point, cell: Cell, grid: Grid, frame: Frame) -> Bool {
  is_in_band(point.x, cell.column, grid.columns, frame.width)
    and is_in_band(point.y, cell.row, grid.rows, frame.height)
}

pub fn Grid.cell_at(self, point: Point, frame: Frame) -> Cell {
  require frame.contains(point)

  // The point is in this cell of the grid, and in no other.
  claim result.column < @columns and result.row < @rows
  claim every cell: Cell { is_in_cell(point, cell, self, frame) == (cell == result) }

  Cell {
    column: point.x.to_int_clamped() * @columns / frame.width,
    row: point.y.to_int_clamped() * @rows / frame.height,
  }
}

// A rectangle of pixels, from its first to its last each way.
pub data Area { left: Int, right: Int, top: Int, bottom: Int }

pub fn Grid.area(self, cell: Cell, frame: Frame) -> Area {
  Area {
    left: (cell.column * frame.width).ceil_div(@columns),
    right: ((cell.column + 1) * frame.width).ceil_div(@columns) - 1,
    top: (cell.row * frame.height).ceil_div(@rows),
    bottom: ((cell.row + 1) * frame.height).ceil_div(@rows) - 1,
  }
}

pub fn Area.corners(self) -> List<Point> {
  [@top, @bottom].flat_map(y => [@left, @right].map(x => vec2(F64(x), F64(y))))
}

pub fn Area.joined(self, other: Area) -> Area {
  Area {
    left: min(@left, other.left),
    right: max(@right, other.right),
    top: min(@top, other.top),
    bottom: max(@bottom, other.bottom),
  }
}
