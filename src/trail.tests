import ./examples { reads }

// A sweep through the score, beside a font that stands still.
fn sweep(from: Int, to: Int, stride: i128, font: Int = 7) -> Step {
  Step { shape: 0, marks: [from, font], sweep: Sweep { last: [to, font], strides: [stride, 0] } }
}

test "two sweeps are one step if their ends are within one and a half of the longer stride" {
  known = sweep(1000, 9000, stride: 100)
  (stride, slack) = each((10, 150), (100, 150), (201, 301))
  sign = each(1, -1)
  expect is_same_sweep(known, sweep(1000 + sign * slack, 9000 - sign * slack, stride))
  expect not is_same_sweep(known, sweep(1000 + sign * (slack + 1), 9000, stride))
  expect not is_same_sweep(known, sweep(1000, 9000 + sign * (slack + 1), stride))
  expect not is_same_sweep(known, sweep(1000, 9000, stride, font: 7 + sign))
}

test "a state has one number, which no other state has" (picks: List<(Bool, Bool, Bool)>) {
  states = picks.map(((is_score, is_at_end, has_helper)) => State {
    files: [reads(if is_score { "/m/score.ly" } else { "/m/font" }, if is_at_end { 9 } else { 0 })],
    helpers: if has_helper { ["gs"] } else { [] },
  })

  var trail = Trail.new()
  for at, state in states {
    expect trail.has_visited(state) == states[..at].has(state)
    trail.visit(state, 1s * at)
    expect trail.visits.find(trail.visits[at]) == states.find(state)
  }

  expect trail.visits.map(number => trail.state(number)) == states
}

// Returns the step of each sweep through the score, all with a stride of 100.
fn steps_for(ends: [Int]) -> List<Size> {
  var trail = Trail.new()
  first = State { files: [reads("/m/score.ly", 0)] }
  for end in ends {
    spec source = Source { at: trail.samples.size }
    trail.hold(first, 0s)
    trail.visit_sweep(first, Sweep { last: [end, 0], strides: [100, 0] }, 0s, proof_only(source))
  }

  trail.visits
}

test steps_for {
  // The newest match is taken, and matches don't chain.
  [1000, 1200, 1100]                               => [0, 1, 1]
  [1000, 1100, 1200]                               => [0, 0, 1]

  // From its fifth move the same way, a sweep is on its own, until it stops or turns back.
  [1000, 1001, 1002, 1003, 1004, 1005, 1006, 1006] => [0, 0, 0, 0, 0, 1, 2, 0]
  [1000, 999, 998, 997, 996, 995, 996]             => [0, 0, 0, 0, 0, 1, 0]
}
