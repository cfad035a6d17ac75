// A process that streams through a file is caught at other offsets in each trip, so its states may
// never repeat. This keeps a second trail, in which such a stretch of samples is a single step.
import ./state { State }
import ./trail { Seen, Source, Sweep, Trail }

// Fewer states than this often rise by chance, in a file that's read at random.
pub const shortest_sweep = 4

// States of one shape, in which no offset or size has gone back.
type Run {
  shape: State,
  opening: List<(List<Int>, Duration)>,  // the marks and times of its first few states
  sweep: Sweep,
  start: ProofOnly<Source>,
}

// The run's opening is the samples from its start on.
spec fn Run.is_from(self, samples: [Seen]) -> Bool {
  0 <= @start.at
    and 1 <= @opening.size
    and @start.at + @opening.size <= samples.size
    and (@opening.size >= shortest_sweep or @start.at + @opening.size == samples.size)
    and every at in 0..@opening.size {
      @shape.is_like(samples[@start.at + at].state)
        and samples[@start.at + at].state.has_marks(@opening[at].0)
        and samples[@start.at + at].time == @opening[at].1
    }
}

fn Run.new(take shape: State, marks: [Int], time: Duration, start: ProofOnly<Source>) -> Run {
  sweep = Sweep { last: marks, strides: List.filled(marks.size, i128(0)) }
  Run { shape, opening: [(marks, time)], sweep, start }
}

fn Run.goes_on_to(self, shape: State, marks: [Int]) -> Bool {
  if shape != @shape { return false }
  for at, mark in marks {
    if mark < @sweep.last[at] { return false }
  }

  true
}

fn Run.add(edit self, marks: [Int], time: Duration) {
  if @opening.size < shortest_sweep { @opening.push((marks, time)) }
  for at, mark in marks {
    @sweep.strides[at] = max(@sweep.strides[at], i128(mark) - @sweep.last[at])
  }

  @sweep.last = marks
}

pub type Sweeps { pub readonly trail: Trail = Trail.new(), run: Run? = none }
  // What's held back is made of samples that haven't reached the trail.
  claim if @run is some(held) {
    held.is_from(@trail.samples) and @trail.is_unused(held.start)
  }

pub fn Sweeps.new() -> Sweeps { Sweeps {} }

pub fn Sweeps.of_one(state: State, time: Duration) -> Sweeps {
  var fresh = Sweeps.new()
  fresh.visit(state, time)
  fresh
}

// Notes that the process has stayed at the latest state, which showed something new.
pub fn Sweeps.rest_at_news(edit self) {
  claim identical(@trail, old @trail)

  if edit @run is some(run) { run.sweep.is_progress = true }
}

// A state reaches the trail when its run is over.
pub fn Sweeps.visit(edit self, state: State, time: Duration) {
  claim @trail.samples == old @trail.samples + [Seen { state, time }]
  claim if old @run is none { @trail.visits == old @trail.visits }

  spec source = Source { at: @trail.samples.size }
  @trail.hold(state, time)
  shape = state.shape()
  marks = state.marks()
  if edit @run is some(run) and run.goes_on_to(shape, marks) { return run.add(marks, time) }

  ended = replace(edit @run, Run.new(shape, marks, time, proof_only(source))) else return
  if ended.opening.size == shortest_sweep {
    (first, began) = ended.opening[0]
    @trail.visit_sweep(ended.shape.with_marks(first), ended.sweep, began, ended.start)
  } else {
    for at, (seen, seen_at) in ended.opening {
      held = ended.shape.with_marks(seen)
      @trail.visit_held(held, seen_at, proof_only(Source { at: ended.start.at + at }))
    }
  }
}
