// Says which extra views a camera needs.
import ./calibration { FittedView, Miss, Outcome, min_views }
import ./grid { Cell, Grid }
import ./inspection { Inspection, max_uncertainty_to_pass }
import ./standard { Standard }

const run_again = "Run again with --distortion full, which fits every view within the limit."

// Returns one instruction for each thing to do.
pub fn needed_views(inspection: Inspection, standard: Standard) -> List<Text> {
  claim result.has(run_again) == (inspection.blame is :radial_model)

  var steps: List<Text> = match inspection.blame {
    :nobody => more_tilts(inspection) + closer_views(inspection.outcome)
    :radial_model => ["{run_again}"] + more_tilts(inspection)
    :odd_view(name) => ["Retake {name}: without it, the other views fit within the limit."]
    :bad_views(retakes, misfits) =>
      retakes.map(view => retake(view, standard)) + check_corners(misfits) + more_tilts(inspection)
  }

  for region, cells in by_region(inspection.short_cells, standard.grid) {
    steps.push("Add a view with corners in the {region} of the frame: {place(cells, standard)}.")
  }

  for region, cells in by_region(inspection.folded_cells, standard.grid) {
    steps.push(
      "Add a view with corners farther out in the {region}, "
        + "where the lens model folds back: {place(cells, standard)}."
    )
  }

  for region, cells in by_region(uncertain_cells(inspection), standard.grid) {
    steps.push(
      "Add a view with corners farther out in the {region}, "
        + "where the distortion is uncertain: {place(cells, standard)}."
    )
  }

  steps
}

// A short cell has its own step. A bad view inflates the doubt, so retaking it may be enough.
fn uncertain_cells(inspection: Inspection) -> List<Cell> {
  if inspection.blame is not :nobody { return [] }
  inspection.doubtful_cells.filter(cell => not inspection.short_cells.has(cell))
}

fn retake(view: FittedView, standard: Standard) -> Text {
  Miss { corner, distance } = view.worst
  "Retake {view.name}: its error is {view.error.to_fixed(3)} px, "
    + "over the limit of {standard.max_error}. Its worst corner "
    + "(column {corner.column}, row {corner.row}) is off by {distance.to_fixed(2)} px."
}

const two_tilts = "one turned 30 degrees left or right, and one turned 30 degrees up or down"

fn check_corners(misfits: [Text]) -> List<Text> {
  if misfits.is_empty() { return [] }
  [
    "Check the corners of {misfits.join(", ")}, which fit too badly to show which way the board faced. "
      + "Add two views with the board facing new ways: {two_tilts}.",
  ]
}

// Asks for the views that a refusal lacks. One that rests on misfits gets its step from the blame.
fn more_tilts(inspection: Inspection) -> List<Text> {
  match inspection.outcome {
    :refused(:too_few_views, _) => {
      missing =
        (min_views - inspection.screened.usable.size).with_noun("usable view", "usable views")
      [
        "Add {missing}, so that there are three "
          + "with the board tilted different ways, by about 30 degrees.",
      ]
    }
    :refused(:same_way | :two_ways, _) => [
      "Add two views with the board facing new ways: {two_tilts}.",
    ]
    :refused(:undetermined, _) => ["Add two views with the board close to the camera: {two_tilts}."]
    :refused(:rests_on_misfits(_), _) | :calibrated(_) => []
  }
}

// A bad view inflates the focal length's uncertainty, so this step waits until nobody is to blame.
fn closer_views(outcome: Outcome) -> List<Text> {
  :calibrated(found) = outcome else return []
  if found.focal_uncertainty() <= max_uncertainty_to_pass { return [] }
  [
    "Add two views with the board close to the camera: {two_tilts}. "
      + "The focal length is uncertain by {percent(found.focal_uncertainty())}, "
      + "over the limit of {percent(max_uncertainty_to_pass)}.",
  ]
}

fn percent(share: F64) -> Text { "{(100.0 * share).to_fixed(2)}%" }

const regions: [[Str; 3]; 3] = [
  ["top left", "top middle", "top right"],
  ["middle left", "center", "middle right"],
  ["bottom left", "bottom middle", "bottom right"],
]

// One board easily covers a ninth of the frame, so this groups cells by the ninth that has their
// centers.
fn by_region(cells: [Cell], grid: Grid) -> Map<Text, List<Cell>> {
  cells.group_by(cell => "{regions[third(cell.row, grid.rows)][third(cell.column, grid.columns)]}")
}

fn third(band: Int, bands: Int) -> Int { 3 * (2 * band + 1) / (2 * bands) }

// Names the cells, and the rectangle of pixels that holds them all.
fn place(cells: [Cell], standard: Standard) -> Text {
  require not cells.is_empty()

  var area = standard.grid.area(cells[0], standard.frame)
  for cell in cells { area = area.joined(standard.grid.area(cell, standard.frame)) }
  names = cells.map(cell => "{cell}").join(", ")
  "{names} (x {area.left}-{area.right}, y {area.top}-{area.bottom})"
}
