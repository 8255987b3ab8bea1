// Reads the technician's table of corners, and groups them into views.
import csv
import vectors { vec2 }
import ./frame { Frame, Point }

// A checkerboard corner: which one it is on the board, and where it was seen in the picture.
pub data Corner { column: u16, row: u16, seen: Point }

// One picture of the board. It may show only some of the board's corners.
pub data View { name: Text, corners: List<Corner> }

pub data BadLine { line: Int, problem: Problem }

pub table Problem | message: Str {
  bad_header      | "the header must name the columns view, column, row, x and y"
  unnamed_view    | "the view has no name"
  outside_frame   | "the corner is outside the frame"
  repeated_corner | "this view already has a corner with that column and row"
}

pub BadLine is Shown {
  fn text(self) -> Text { "line {@line}: {@problem.message}" }
}

data Record { view: Text, column: u16, row: u16, x: F64, y: F64 }

Record is csv.Csv

// Returns the corner's position on the board, in squares. A square's real size has no effect on the
// lens parameters.
pub fn Corner.on_board(self) -> Point { vec2(F64(@column), F64(@row)) }

// Returns the views in the order in which they first appear. Their lines may be mixed together.
pub fn parse(text: Str, frame: Frame) -> List<View> {
  var reader = csv.named_reader(text, ',')
  reader.rename_columns(name => name.trim().lower_ascii())
  if not csv.column_names<Record>().all(name => reader.names.has(name)) {
    fail BadLine { line: 1, problem: :bad_header }
  }

  var corners_by_view = Map<Text, List<Corner>>(), known = Set<(Text, u16, u16)>()
  while reader.next() {
    line = reader.line
    Record { view, column, row, x, y } =
      reader.decode<Record>(csv.RecordOptions { trim_cells: true })
    seen = vec2(x, y)
    if view.is_empty() { fail BadLine { line, problem: :unnamed_view } }
    if not frame.contains(seen) { fail BadLine { line, problem: :outside_frame } }
    if known.has((view, column, row)) { fail BadLine { line, problem: :repeated_corner } }

    known.add((view, column, row))
    corners_by_view.get_or_insert(view, []).push(Corner { column, row, seen })
  }

  corners_by_view.map((name, corners) => View { name, corners })
}
