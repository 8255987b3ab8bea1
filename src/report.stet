// Words an inspection for the technician.
import printf
import unicode
import ./advice
import ./calibration { Calibration, FittedView }
import ./camera { Distortion, Lens }
import ./grid { Cell, Grid, column_name }
import ./inspection { Doubt, Inspection }
import ./search { FirstModel }
import ./standard { Standard }

pub fn render(inspection: Inspection, standard: Standard) -> Text {
  claim result.ends_with("\nPASS\n") == inspection.passes()
  claim before lens_section(shown, terms, doubts) {
    inspection.outcome is :calibrated(found)
      and identical(shown, found)
      and terms == standard.distortion
      and identical(doubts, inspection.doubts)
  }

  claim any coverage_section(shown, held_to) returned section {
    identical(shown, inspection) and identical(held_to, standard) and result.contains(section)
  }

  var text = ""
  if inspection.outcome is :calibrated(found) {
    text += "{lens_section(found, standard.distortion, inspection.doubts)}\n"
  }

  text += "{views_section(inspection, standard)}\n"
  map = coverage_section(inspection, standard)
  text += "{map}\n"
  if not inspection.passes() { text += "{advice_section(inspection, standard)}\n" }
  text += "{verdict(inspection)}\n"
  text
}

fn verdict(inspection: Inspection) -> Str {
  if inspection.passes() { return "PASS" }
  match inspection.outcome {
    :calibrated(_) => "FAIL"
    :refused(_, _) if inspection.blame is :odd_view(_) =>
      "NO CALIBRATION: one view doesn't fit the others"
    :refused(:too_few_views, _) => "NO CALIBRATION: fewer than three views are usable"
    :refused(:same_way, _) => "NO CALIBRATION: the views all face the same way"
    :refused(:two_ways, _) => "NO CALIBRATION: the views face fewer than three ways"
    :refused(:undetermined, _) => "NO CALIBRATION: the views don't determine the lens"
    :refused(:rests_on_misfits(_), _) =>
      "NO CALIBRATION: the views that fit well don't determine the lens"
  }
}

table Parameter | label: Str               | places: u8 {
  fx            | "focal length x (px)"    | 2
  fy            | "focal length y (px)"    | 2
  cx            | "principal point x (px)" | 2
  cy            | "principal point y (px)" | 2
  k1            | "radial distortion k1"   | 5
  k2            | "radial distortion k2"   | 5
  k3            | "radial distortion k3"   | 5
  p1            | "tangential p1"          | 5
  p2            | "tangential p2"          | 5
}

fn Parameter.of_lens(self, lens: Lens) -> Text {
  value = match self {
    :fx => lens.fx
    :fy => lens.fy
    :cx => lens.cx
    :cy => lens.cy
    :k1 => lens.k1
    :k2 => lens.k2
    :k3 => lens.k3
    :p1 => lens.p1
    :p2 => lens.p2
  }

  value.to_fixed(@places)
}

fn lens_section(found: Calibration, distortion: Distortion, doubts: [Doubt]) -> Text {
  var rows: List<List<Text>> = [["Lens", "value", "std. error", first_heading(found.first)]]
  for parameter in Parameter.all[..distortion.parameters] {
    values =
      [found.lens, found.standard_errors, found.first.lens].map(lens => parameter.of_lens(lens))
    rows.push(["  {parameter.label}"] + values)
  }

  rows.push(["  overall error (px)", found.error.to_fixed(3)])
  if distortion == :full { rows.push(["  worst doubt (px)", worst_doubt(doubts)]) }
  unicode.format_table(rows, [:left, :right, :right, :right])
}

fn worst_doubt(doubts: [Doubt]) -> Text {
  worst = doubts.max_by(each => each.pixels) else return "-"
  if worst.pixels.is_finite() { worst.pixels.to_fixed(2) } else { "unknown" }
}

fn first_heading(first: FirstModel) -> Text {
  match first.method {
    :zhang => "first model (Zhang)"
    :zhang_centered => "first model (Zhang, centered)"
    :guess => "first model (guessed)"
    :wide_guess => "first model (guessed, wide)"
  }
}

// The usable views come first. With no calibration, the only error that a view has is its
// mapping's.
fn views_section(inspection: Inspection, standard: Standard) -> Text {
  is_calibrated = inspection.outcome is :calibrated(_)
  var rows: List<List<Text>> = [["Views", "corners", "tilt (deg)", "error (px)"]]
  if not is_calibrated { rows = [["Views", "corners", "mapping error (px)"]] }

  for at, each in inspection.screened.usable {
    cells = match inspection.outcome {
      :calibrated(found) => fitted_cells(found.views[at], standard)
      :refused(_, _) => [each.homography.error.to_fixed(3)]
    }

    rows.push(["  {each.view.name}", "{each.view.corners.size}"] + cells)
  }

  for each in inspection.screened.unusable {
    blanks: List<Text> = if is_calibrated { ["-", "-"] } else { ["-"] }
    rows.push(
      ["  {each.view.name}", "{each.view.corners.size}"]
        + blanks
        + ["unusable: {each.flaw.message}"]
    )
  }

  numbers = List.filled(rows[0].size - 1, unicode.Align.right)
  unicode.format_table(rows, [unicode.Align.left] + numbers)
}

fn fitted_cells(view: FittedView, standard: Standard) -> List<Text> {
  tilt = view.normal.xy().length().atan2(view.normal.z.abs()).to_degrees()
  cells: List<Text> = [tilt.to_fixed(0), view.error.to_fixed(3)]
  if standard.allows(view) { cells } else { cells + ["over the limit"] }
}

const map_title = "Corners in each part of the frame\n"

// A cell shows both of its counts, whatever marks the first has.
spec fn shows_counts(text: [u8], used: Int, unused: Int) -> Bool {
  count = signed_decimal(used)
  rest = if unused == 0 { [] } else { ['+'] + signed_decimal(unused) }
  text == count + rest
    or text == ['['] + count + [']'] + rest
    or text == ['('] + count + [')'] + rest
}

// The first row and the first column have the cells' letters and numbers.
spec fn is_map_of(rows: [List<Text>], inspection: Inspection, grid: Grid) -> Bool {
  rows.size == grid.rows + 1
    and (every row in rows { row.size == grid.columns + 1 })
    and every cell: Cell {
      if grid.has(cell) {
        shows_counts(
          rows[cell.row + 1][cell.column + 1],
          inspection.used.in_cell(cell),
          inspection.unused.in_cell(cell),
        )
      }
    }
}

fn coverage_section(inspection: Inspection, standard: Standard) -> Text {
  claim any unicode.format_table(rows, _) returned laid_out {
    is_map_of(rows, inspection, standard.grid) and result.starts_with(map_title + laid_out)
  }

  alignments = List.filled(standard.grid.columns + 1, unicode.Align.right)
  var text = map_title + unicode.format_table(map_rows(inspection, standard), alignments)
  if not inspection.short_cells.is_empty() {
    text += if standard.min_share is none {
      "  [0] is a required cell that's empty.\n"
    } else {
      "  [n] is a required cell that's under the quota of {inspection.quota}.\n"
    }
  }

  if not standard.optional.is_empty() { text += "  (n) is an optional cell.\n" }
  if not inspection.screened.unusable.is_empty() {
    text += "  +n counts the corners of unusable views, which don't fill a cell.\n"
  }

  text
}

fn map_rows(inspection: Inspection, standard: Standard) -> List<List<Text>> {
  claim is_map_of(result, inspection, standard.grid)

  columns = standard.grid.columns
  var rows: List<List<Text>> = [[""] + List.filled_by(columns, column => "{column_name(column)}")]
  for row in 0..standard.grid.rows {
    counts =
      List.filled_by(columns, column => cell_text(Cell { column, row }, inspection, standard))
    rows.push(["  {row + 1}"] + counts)
  }

  rows
}

fn cell_text(cell: Cell, inspection: Inspection, standard: Standard) -> Text {
  claim shows_counts(result, inspection.used.in_cell(cell), inspection.unused.in_cell(cell))

  (used, unused) = (inspection.used.in_cell(cell), inspection.unused.in_cell(cell))
  count = if inspection.short_cells.has(cell) {
    "[{used}]"
  } else if standard.optional.has(cell) {
    "({used})"
  } else {
    "{used}"
  }

  if unused == 0 { count } else { "{count}+{unused}" }
}

fn advice_section(inspection: Inspection, standard: Standard) -> Text {
  var text = "Views needed\n"
  for at, step in advice.needed_views(inspection, standard) {
    text += "  {at + 1}. {printf.replace_control_chars(step)}\n"
  }

  if inspection.blame is :bad_views(retakes, _) and retakes.size > 1 {
    text += "  Start with the first retake, since one bad view raises the others' errors.\n"
  }

  text
}
