// The steps that a process has taken, in order. Each different step is stored once, and numbered.
import ./state { State }

pub data Step { shape: Size, marks: List<Int> }

pub type Trail {
  shapes: Map<State, ()> = Map(),  // A key's position is its number, here and in `steps`.
  steps: Map<Step, ()> = Map(),
  pub readonly visits: List<Size> = [],
  pub readonly times: List<Duration> = [],  // when each visit began
}

pub fn Trail.new() -> Trail { Trail {} }

pub fn Trail.visit(edit self, state: State, time: Duration) {
  shape = @shapes.position_or_insert(state.shape(), ())
  @visits.push(@steps.position_or_insert(Step { shape, marks: state.marks() }, ()))
  @times.push(time)
}

pub fn Trail.step(self, number: Size) -> read Step { @steps.key_at(number) }

pub fn Trail.state(self, number: Size) -> State {
  step = @step(number)
  @shapes.key_at(step.shape).with_marks(step.marks)
}
