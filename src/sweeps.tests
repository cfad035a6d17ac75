import ./examples { reads }

type Offset = Int where 0 <= it <= 40

fn at_offset(offset: Int) -> State { State { files: [reads("/m/score.ly", offset)] } }

// Each rise is a stretch of offsets that never go back. It has a file of its own, so that no two
// are merged.
test "a rise of four samples is one step, with its own ends" (rises: List<List<Offset>>) {
  var sweeps = Sweeps.new(), expected = List<(State, Sweep?, Duration)>(), now = 0s
  for number, rise in rises {
    offsets = rise.sorted()
    for at, offset in offsets {
      state = State { files: [reads("/m/part{number}", offset)] }
      now += 1s
      sweeps.visit(state, now)
      if offsets.size < 4 {
        expected.push((state, none, now))
      } else if at == 0 {
        moves = List.filled_by(offsets.size - 1, from => offsets[from + 1] - offsets[from])
        stride = i128(moves.max() else panic("it has moves"))
        sweep = Sweep { last: [offsets[offsets.size - 1], 0], strides: [stride, 0] }
        expected.push((state, sweep, now))
      }
    }
  }

  sweeps.visit(State {}, now + 1s)
  trail = sweeps.trail
  expect expected == List.filled_by(trail.visits.size, at => {
    (trail.state(trail.visits[at]), trail.step(trail.visits[at]).sweep, trail.times[at])
  })
}

test "going back by a single byte ends a sweep" {
  var sweeps = Sweeps.new()
  for offset in [10, 20, 30, 40, 39, 50, 60, 0] { sweeps.visit(at_offset(offset), 0s) }
  expect sweeps.trail.visits.map(step => (sweeps.trail.state(step), sweeps.trail.last_state(step)))
    == [
      (at_offset(10), at_offset(40)),
      (at_offset(39), none),
      (at_offset(50), none),
      (at_offset(60), none),
    ]
}
