// A process that streams through a file is caught at other offsets in each lap, so its states may
// never repeat. This keeps a second trail, in which such a stretch of samples is a single step.
import ./state { State }
import ./trail { Sweep, Trail }

// Fewer states than this often rise by chance, in a file that's read at random.
pub const shortest_sweep = 4

// States of one shape, in which no offset or size has gone back.
type Run {
  shape: State,
  opening: List<(List<Int>, Duration)>,  // the marks and times of its first few states
  sweep: Sweep,
}

fn Run.new(take shape: State, marks: [Int], time: Duration) -> Run {
  sweep = Sweep { last: marks, strides: List.filled(marks.size, i128(0)) }
  Run { shape, opening: [(marks, time)], sweep }
}

fn Run.goes_on_to(self, shape: State, marks: [Int]) -> Bool {
  if shape != @shape { return false }
  for at, mark in marks {
    if mark < @sweep.last[at] { return false }
  }

  true
}

fn Run.add(edit self, marks: [Int], time: Duration) {
  if @opening.size < shortest_sweep { @opening.push((marks, time)) }
  for at, mark in marks {
    @sweep.strides[at] = max(@sweep.strides[at], i128(mark) - @sweep.last[at])
  }

  @sweep.last = marks
}

pub type Sweeps { pub readonly trail: Trail = Trail.new(), run: Run? = none }

pub fn Sweeps.new() -> Sweeps { Sweeps {} }

// A state reaches the trail when its run is over.
pub fn Sweeps.visit(edit self, state: State, time: Duration) {
  shape = state.shape()
  marks = state.marks()
  if edit @run is some(run) and run.goes_on_to(shape, marks) { return run.add(marks, time) }

  ended = replace(edit @run, Run.new(shape, marks, time)) else return
  if ended.opening.size == shortest_sweep {
    (first, began) = ended.opening[0]
    @trail.visit_sweep(ended.shape.with_marks(first), ended.sweep, began)
  } else {
    for (seen, seen_at) in ended.opening { @trail.visit(ended.shape.with_marks(seen), seen_at) }
  }
}
