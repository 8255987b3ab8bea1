// Limits the work that's spent on one start of a fit. It's refined in rounds, each of which takes
// steps until it settles. A step counts whether or not it makes the fit better.
import ./views { View }

const max_steps = 1000

// Views that determine the lens settle in some 10 to 30 steps. Others may drift forever.
const max_steps_per_round = 200
const max_rounds = max_steps / max_steps_per_round

// Each step visits every corner, so a long session would spend minutes on starts that lead nowhere.
// One with more corners than this gets fewer steps in proportion, down to `min_steps`.
const max_corners_for_all_steps = 12_000
const min_steps = 100

// What's left for one start.
pub type Budget { steps: Int, rounds: Int }

pub fn Budget.of(views: [View]) -> Budget {
  require not views.is_empty()

  corners = views.sum(view => view.corners.size)
  affordable = max_steps * max_corners_for_all_steps / corners
  Budget { steps: affordable.clamp(min_steps, max_steps), rounds: max_rounds }
}

pub fn Budget.is_spent(self) -> Bool { @steps == 0 or @rounds == 0 }

// Returns the most steps that this round may take. Each one that it takes has to be counted.
pub fn Budget.start_round(edit self) -> Int {
  require not @is_spent()

  @rounds -= 1
  min(@steps, max_steps_per_round)
}

pub fn Budget.count_step(edit self) { @steps -= 1 }
