import vectors { vec2 }
import ./views { Corner }

// Returns the steps that each round takes, if it would settle after `wanted` of them.
fn rounds_taken(corners: Int, wanted: Int) -> List<Int> {
  corner = Corner { column: 0, row: 0, seen: vec2(0.0, 0.0) }
  half = View { name: "half", corners: List.filled(corners / 2, corner) }
  var budget = Budget.of([half, half]), rounds = List<Int>()
  while not budget.is_spent() {
    steps = min(budget.start_round(), wanted)
    for _ in 0..steps { budget.count_step() }
    rounds.push(steps)
  }

  rounds
}

test "a start gets five rounds of 200 steps, and no more rounds if they settle sooner" {
  expect rounds_taken(each(12, 12_000), wanted: 9999) == [200, 200, 200, 200, 200]
  expect rounds_taken(12, wanted: 10) == [10, 10, 10, 10, 10]
}

test "over 12,000 corners a start gets fewer steps, down to 100" {
  expect rounds_taken(12_002, wanted: 9999) == [200, 200, 200, 200, 199]
  expect rounds_taken(48_000, wanted: 9999) == [200, 50]
  expect rounds_taken(each(120_000, 240_000), wanted: 9999) == [100]
  expect rounds_taken(120_000, wanted: 40) == [40, 40, 20]
}
