const vga = Frame { width: 640, height: 480 }

fn parse_rows(rows: Str) -> List<View> { parse("view,column,row,x,y\n{rows}", vga) }

test "a view's lines needn't be together" {
  views = parse_rows("b,0,0,1.5,2\na,0,0,3,4\n\nb,1,0,5,6\n")
  expect views.map(view => view.name) == ["b", "a"]
  expect views[0].corners == [
    Corner { column: 0, row: 0, seen: vec2(1.5, 2.0) },
    Corner { column: 1, row: 0, seen: vec2(5.0, 6.0) },
  ]
}

test "columns are found by name, in a file from a spreadsheet" {
  views = parse("\u{feff}X, Y, score, View, Row, Column\r\n1, 2, 0.9, a, 3, 4\r\n", vga)
  expect views
    == [View { name: "a", corners: [Corner { column: 4, row: 3, seen: vec2(1.0, 2.0) }] }]
}

test "the frame has its top and left edges, but not the other two" {
  expect parse_rows("a,0,0,0,0\na,1,0,639.999,479.999")[0].corners.size == 2
  position = each("640,0", "0,480", "-0.001,0", "0,-0.001", "1e300,0", "NaN,1", "1,inf")
  expect parse_rows("a,0,0,{position}") fails BadLine { line: 2, problem: :outside_frame }
}

test "a corner can't be given twice, or without its view" {
  expect parse_rows("a,1,2,5,5\nb,1,2,5,5\na,1,2,6,6") fails BadLine {
    line: 4,
    problem: :repeated_corner,
  }

  expect parse_rows(" ,1,2,5,5") fails BadLine { line: 2, problem: :unnamed_view }
}

test "a cell that isn't a fitting number is refused" {
  row = each("a,0,0,left,1", "a,0,0,,1", "a,-1,0,1,1", "a,0,0.5,1,1")
  expect parse_rows(row) fails csv.RecordError { line: 2, .. }
}

test "the header is needed" {
  expect parse(each("", "a,0,1,2,3", "view,column,row,x"), vga) fails BadLine {
    line: 1,
    problem: :bad_header,
  }

  expect parse_rows("") == []
}

// With so few choices, lines often share a view, a place on the board or a position.
type Name = a | b | c
type Place = u16 where it < 3 or it == 65535
type Eighths = Int where 0 <= it < 8 * 480
data Line { view: Name, column: Place, row: Place, x: Eighths, y: Eighths }

test "any table reads back, unless it repeats a corner" (lines: List<Line>) {
  var text = "y,row,view,x,column\n", accepted = List<Line>()
  for line in lines {
    longer =
      text + "{F64(line.y) / 8.0},{line.row},{line.view.name},{F64(line.x) / 8.0},{line.column}\n"
    if accepted.any(
      other => (other.view, other.column, other.row) == (line.view, line.column, line.row)
    ) {
      expect parse(longer, vga) fails BadLine { problem: :repeated_corner, .. }
    } else {
      text = longer
      accepted.push(line)
    }
  }

  expect parse(text, vga) == accepted.group_by(line => line.view).map((view, own) => View {
    name: view.name,
    corners: own.map(line => Corner {
      column: line.column,
      row: line.row,
      seen: vec2(F64(line.x), F64(line.y)) / 8.0,
    }),
  })
}

const other_names = ["note", "Note", " note", "", "xy", "\"a,b\"", "view 2"]
type OtherName = Int where 0 <= it < 7

// Returns the views, or the message that refuses the table.
fn reading(rows: [List<Text>]) -> Text {
  text = rows.map(row => row.join(",") + "\n").join("")
  "{parse(text, vga)}" catch e { "{e}" }
}

test "other columns change nothing, whatever their names and places" (
  others: List<(OtherName, u8)>,
) {
  var rows: List<List<Text>> = [
    ["y", "View", "column", "row", "x"],
    ["2", "a", "0", "1", "3.5"],
    ["4", "\"b,\nc\"", "1", "1", each("5", "left", "700")],
  ]

  plain = reading(rows)
  for (name, place) in others {
    at = Int(place) % (rows[0].size + 1)
    rows[0].insert(at, other_names[name])
    for edit row in rows[1..] { row.insert(at, "9") }
  }

  expect reading(rows) == plain
}

test "a column that's read can't be named twice, in any case" {
  name = each("view", "column", "row", "x", "y")
  again = each("{name}", name.upper_ascii(), " {name} ")
  expect parse("view,column,row,x,y,{again}\n", vga) fails csv.ParseError {
    line: 1,
    kind: :duplicate_column,
  }
}

test "a line has to have a cell for each column, even one that's ignored" {
  row = each("a,0,0,1,1", "a,0,0,1,1,n,n", "a")
  expect parse("view,column,row,x,y,note\n{row}\n", vga) fails csv.ParseError {
    line: 2,
    kind: :wrong_cell_count,
  }
}
