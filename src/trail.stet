// The steps that a process has taken, in order. Each different step is stored once, and numbered.
import ./state { State }
import ./trend { Trend }

// A step is one state, a sweep that begins with that state, or a blur, which has no marks.
pub data Step { shape: Size, marks: List<Int>, sweep: Sweep? = none }

// Where each mark got to, and the furthest that it moved between two samples on the way.
pub data Sweep { last: List<Int>, strides: List<i128> }

// How the sweeps that were taken for one step have moved, at their start and at their end.
data Drift { first: Trend, last: Trend }

// Each end of a sweep that's caught at random moves the same way this often in 1 lap of 360.
const drifting_moves = 5

fn Drift.creeps_to(edit self, first: [Int], last: [Int]) -> Bool {
  has_start_crept = @first.creeps_to(first, drifting_moves)
  @last.creeps_to(last, drifting_moves) or has_start_crept
}

const entry_bytes = 64

pub type Trail {
  shapes: Map<State, ()> = Map(),  // A key's position is its number, here and in `steps`.
  steps: Map<Step, ()> = Map(),
  sweeps: Map<Size, List<Size>> = Map(),             // the numbers of each shape's sweeps
  drifts: Map<Size, Drift> = Map(),                  // one for each of those numbers
  blurs: Map<Size, (List<Int>, List<Int>)> = Map(),  // each blur's lowest and highest marks
  pub readonly bytes: Int = 0,                       // roughly what the different states take up
  pub readonly visits: List<Size> = [],
  pub readonly times: List<Duration> = [],  // when each visit began
}

pub fn Trail.new() -> Trail { Trail {} }

pub fn Trail.visit(edit self, state: State, time: Duration) {
  (shape_count, step_count) = (@shapes.size, @steps.size)
  shape = @shapes.position_or_insert(state.shape(), ())
  @visits.push(@steps.position_or_insert(Step { shape, marks: state.marks() }, ()))
  @times.push(time)

  if @steps.size > step_count { @bytes += entry_bytes + 16 * state.files.size }
  if @shapes.size > shape_count {
    @bytes += state.files.sum(file => entry_bytes + file.name.size)
    @bytes += state.helpers.sum(command => entry_bytes + command.size)
  }
}

pub fn Trail.has_visited(self, state: State) -> Bool {
  @shapes.position(state.shape()) is some(shape)
    and @steps.has(Step { shape, marks: state.marks() })
}

// Each shape has one blur, which stays the same step as it widens.
pub fn Trail.visit_blur(edit self, lowest: State, highest: [Int], time: Duration) {
  shape = @shapes.position_or_insert(lowest.shape(), ())
  number = @steps.position_or_insert(Step { shape, marks: [] }, ())
  @blurs[number] = (lowest.marks(), highest)
  @visits.push(number)
  @times.push(time)
}

pub fn Trail.visit_sweep(edit self, first: State, sweep: Sweep, time: Duration) {
  shape = @shapes.position_or_insert(first.shape(), ())
  step = Step { shape, marks: first.marks(), sweep }

  // The newest match is taken, so that a sweep that was only partly seen stops being used.
  known = @sweeps.get(shape)?.last_where(number => is_same_sweep(@steps.key_at(number), step))
  number = match known {
    none => @add_sweep(step, sweep)

    // Real work may get on by less than a stride in each lap, so such a sweep matches no other.
    some(same) if @drifts[same].creeps_to(step.marks, sweep.last) =>
      @steps.position_or_insert(step, ())
    some(same) => same
  }

  @visits.push(number)
  @times.push(time)
}

fn Trail.add_sweep(edit self, step: Step, sweep: Sweep) -> Size {
  number = @steps.position_or_insert(step, ())
  @sweeps.get_or_insert(step.shape, []).push(number)
  @drifts[number] = Drift { first: Trend.new(step.marks), last: Trend.new(sweep.last) }
  number
}

// A sweep's true ends are within a stride of those that were seen. Half as much again allows for
// uneven samples. So a mark that stood still in both has to match exactly.
fn is_same_sweep(a: Step, b: Step) -> Bool {
  (some(a_sweep), some(b_sweep)) = (a.sweep, b.sweep) else panic("only sweeps are compared")
  for at in 0..a.marks.size {
    slack = max(a_sweep.strides[at], b_sweep.strides[at]) * 3 / 2
    if not -slack <= i128(a.marks[at]) - b.marks[at] <= slack { return false }
    if not -slack <= i128(a_sweep.last[at]) - b_sweep.last[at] <= slack { return false }
  }

  true
}

pub fn Trail.has_moving_steps(self) -> Bool { not @sweeps.is_empty() or not @blurs.is_empty() }

pub fn Trail.step(self, number: Size) -> read Step { @steps.key_at(number) }

pub fn Trail.state(self, number: Size) -> State {
  step = @step(number)
  marks = if @blurs.get(number) is some((lowest, _)) { lowest } else { step.marks }
  @shapes.key_at(step.shape).with_marks(marks)
}

// Returns the state that a sweep or a blur reaches, or none for any other step.
pub fn Trail.last_state(self, number: Size) -> State? {
  step = @step(number)
  marks = if @blurs.get(number) is some((_, highest)) { highest } else { (try step.sweep).last }
  @shapes.key_at(step.shape).with_marks(marks)
}
