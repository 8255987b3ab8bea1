// Words the results for the technician.
import unicode
import ./coverage { Coverage }
import ./grid { Cell, Grid, column_name }

pub fn coverage_map(coverage: Coverage, grid: Grid) -> Text {
  var rows: List<List<Text>> = [
    [""] + List.filled_by(grid.columns, column => "{column_name(column)}"),
  ]
  for row in 0..grid.rows {
    counts = List.filled_by(grid.columns, column => "{coverage.in_cell(Cell { column, row })}")
    rows.push(["{row + 1}"] + counts)
  }

  unicode.format_table(rows, List.filled(grid.columns + 1, unicode.Align.right))
}
