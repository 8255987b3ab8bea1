// Reads the technician's table of corners, and groups them into views.
import csv
import vectors { vec2 }
import ./frame { Frame, Point }

// A checkerboard corner: which one it is on the board, and where it was seen in the picture.
pub data Corner { column: u16, row: u16, seen: Point }

// One picture of the board. It may show only some of the board's corners.
pub data View { name: Text, corners: List<Corner> }

pub data BadLine { line: Int, problem: Problem }

pub table Problem | message: Str {
  bad_header      | "the header must name the columns view, column, row, x and y"
  unnamed_view    | "the view has no name"
  outside_frame   | "the corner is outside the frame"
  repeated_corner | "this view already has a corner with that column and row"
}

pub BadLine is Shown {
  fn text(self) -> Text { "line {@line}: {@problem.message}" }
}

data Record { view: Text, column: u16, row: u16, x: F64, y: F64 }

Record is csv.Csv

// `places` says which of the table's `width` columns are read, and `names` is a line of their
// names.
data Header { width: Int, places: List<Int>, names: Text }

fn Header.of(cells: [Text], line: Size) -> Header {
  wanted = csv.column_names<Record>()
  var places = List<Int>(), names = List<Text>()
  for at, cell in cells {
    name = cell.trim().lower_ascii()
    if not wanted.has(name) { continue }
    if names.has(name) { fail csv.ParseError { line, kind: :duplicate_column } }
    places.push(at)
    names.push(name)
  }

  if names.size < wanted.size { fail BadLine { line: 1, problem: :bad_header } }
  Header { width: cells.size, places, names: "{names.join(",")}\n" }
}

// Decodes the cells that are read as a table of their own, so that a bad one's column is named.
fn Header.decode(self, cells: [Text], line: Size) -> Record {
  if cells.size != @width { fail csv.ParseError { line, kind: :wrong_cell_count } }

  var table = copy @names
  csv.add_exact_row(edit table, @places.map(at => cells[at]), ',')
  var reader = csv.named_reader(table, ',')
  if not reader.next() { panic("a row was just written") }
  reader.decode<Record>(csv.RecordOptions { trim_cells: true }) catch e {
    fail csv.RecordError { ..e, line }
  }
}

// Returns the corner's position on the board, in squares. A square's real size has no effect on the
// lens parameters.
pub fn Corner.on_board(self) -> Point { vec2(F64(@column), F64(@row)) }

// The number of lines below the header, by the csv library's own definition of the format. Blank
// lines don't count, and nor does a line break inside quotes.
pub spec fn lines_of_corners(text: [u8]) -> Int {
  csv.table_of(csv.without_bom(text, true), ',').size - 1
}

spec fn has_corner(corners: [Corner], record: Record) -> Bool {
  any corner in corners {
    corner.column == record.column
      and corner.row == record.row
      and corner.seen.x == record.x
      and corner.seen.y == record.y
  }
}

// Returns the views in the order in which they first appear. Their lines may be mixed together.
pub fn parse(text: Str, frame: Frame) -> List<View> {
  // There are as many corners as lines, and each line's corner is in the view that it names.
  claim if succeeds {
    result.sum(view => view.corners.size) == lines_of_corners(text)
  }

  claim if succeeds {
    every csv.Reader.decode<Record>(_, _) returned record {
      any view in result {
        view.name == record.view and has_corner(view.corners, record)
      }
    }
  }

  claim if succeeds {
    every view in result {
      every corner in view.corners { frame.contains(corner.seen) }
    }
  }

  // No view is split in two, so that it counts twice.
  claim if succeeds {
    every later, view in result {
      every earlier in 0..later { result[earlier].name != view.name }
    }
  }

  // A named reader would refuse two ignored columns that have the same name.
  var reader = csv.reader(text, ',')
  if not reader.next() { fail BadLine { line: 1, problem: :bad_header } }
  header = Header.of(reader.row, reader.line)

  var corners_by_view = Map<Text, List<Corner>>(), known = Set<(Text, u16, u16)>()
  while reader.next() {
    invariant reader.separator_byte() == ',' and not reader.is_exact()
    invariant corners_by_view.values().sum(corners => corners.size)
        + csv.table_of(reader.remaining(), ',').size
      == lines_of_corners(text)
    invariant every csv.Reader.decode<Record>(_, _) returned record {
      corners_by_view.get(record.view) is some(corners) and has_corner(corners, record)
    }

    invariant every _, corners in corners_by_view {
      every corner in corners { frame.contains(corner.seen) }
    }

    line = reader.line
    Record { view, column, row, x, y } = header.decode(reader.row, line)
    seen = vec2(x, y)
    if view.is_empty() { fail BadLine { line, problem: :unnamed_view } }
    if not frame.contains(seen) { fail BadLine { line, problem: :outside_frame } }
    if known.has((view, column, row)) { fail BadLine { line, problem: :repeated_corner } }

    known.add((view, column, row))
    corners_by_view.get_or_insert(view, []).push(Corner { column, row, seen })
  }

  corners_by_view.map((name, corners) => View { name, corners })
}
