import ./examples { reads }

// A sweep through the score, beside a font that stands still.
fn sweep(from: Int, to: Int, stride: i128, font: Int = 7) -> Step {
  Step { shape: 0, marks: [from, font], sweep: Sweep { last: [to, font], strides: [stride, 0] } }
}

test "two sweeps are one step if their ends are within one and a half of the longer stride" {
  known = sweep(1000, 9000, stride: 100)
  (stride, slack) = each((10, 150), (100, 150), (201, 301))
  sign = each(1, -1)
  expect is_same_sweep(known, sweep(1000 + sign * slack, 9000 - sign * slack, stride))
  expect not is_same_sweep(known, sweep(1000 + sign * (slack + 1), 9000, stride))
  expect not is_same_sweep(known, sweep(1000, 9000 + sign * (slack + 1), stride))
  expect not is_same_sweep(known, sweep(1000, 9000, stride, font: 7 + sign))
}

test "a state has one number, which no other state has" (picks: List<(Bool, Bool, Bool)>) {
  states = picks.map(((is_score, is_at_end, has_helper)) => State {
    files: [reads(if is_score { "/m/score.ly" } else { "/m/font" }, if is_at_end { 9 } else { 0 })],
    helpers: if has_helper { ["gs"] } else { [] },
  })

  var trail = Trail.new()
  for at, state in states {
    expect trail.has_visited(state) == states[..at].has(state)
    trail.visit(state, 1s * at)
    expect trail.visits.find(trail.visits[at]) == states.find(state)
  }

  expect trail.visits.map(number => trail.state(number)) == states
}
