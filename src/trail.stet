// The steps that a process has taken, in order. Each different step is stored once, and numbered.
import ./state { State }
import ./trend { Trend }

// A step is one state, a sweep that begins with that state, or a blur, which has no marks.
pub data Step { shape: Size, marks: List<Int>, sweep: Sweep? = none }

// Where each mark got to, and the furthest that it moved between two samples on the way.
// `is_progress` says that the process stayed at something new during it.
pub data Sweep { last: List<Int>, strides: List<i128>, is_progress: Bool = false }

// How the sweeps that were taken for one step have moved, at their start and at their end.
data Drift { first: Trend, last: Trend }

// Each end of a sweep that's caught at random moves the same way this often in 1 trip of 360.
const drifting_moves = 5

fn Drift.creeps_to(edit self, first: [Int], last: [Int]) -> Bool {
  has_start_crept = @first.creeps_to(first, drifting_moves)
  @last.creeps_to(last, drifting_moves) or has_start_crept
}

// A sample that showed a change, and the place of one in a list of them.
pub data Seen { state: State, time: Duration }
pub spec data Source { at: Int }

const entry_bytes = 64

pub type Trail {
  shapes: Map<State, ()> = Map(),  // A key's position is its number, here and in `steps`.
  steps: Map<Step, ()> = Map(),
  sweeps: Map<Size, List<Size>> = Map(),             // the numbers of each shape's sweeps
  drifts: Map<Size, Drift> = Map(),                  // one for each of those numbers
  blurs: Map<Size, (List<Int>, List<Int>)> = Map(),  // each blur's lowest and highest marks
  pub readonly bytes: Int = 0,                       // roughly what the different states take up
  pub readonly visits: List<Size> = [],
  pub readonly times: List<Duration> = [],                         // when each visit began
  pub readonly samples: ProofOnly<List<Seen>> = proof_only([]),    // all that it has been told of
  pub readonly sources: ProofOnly<List<Source>> = proof_only([]),  // the sample behind each visit
}
  claim @times.size == @visits.size and @sources.size == @visits.size

  // Each visit is to a step that a sample really showed, at that time.
  claim every visit in 0..@visits.size {
    0 <= @sources[visit].at < @samples.size
      and @samples[@sources[visit].at].time == @times[visit]
      and @stands_for(@visits[visit], @samples[@sources[visit].at].state)
  }

  // The visits are in the samples' order, and no sample is behind two of them.
  claim every later in 0..@sources.size {
    every earlier in 0..later { @sources[earlier].at < @sources[later].at }
  }

  claim every shape, numbers in @sweeps {
    every number in numbers { @is_sweep_of(number, shape) }
  }

spec fn Trail.is_sweep_of(self, number: Size, shape: Size) -> Bool {
  number < @steps.size
    and @steps.key_at(number).shape == shape
    and @steps.key_at(number).sweep is not none
}

pub spec fn Trail.is_moving(self, number: Size) -> Bool {
  @blurs.has(number) or number < @steps.size and @steps.key_at(number).sweep is not none
}

// The step has the state's files and helpers, and unless it's a sweep or a blur, its marks too.
pub spec fn Trail.stands_for(self, number: Size, state: State) -> Bool {
  number < @steps.size
    and @steps.key_at(number).shape < @shapes.size
    and @shapes.key_at(@steps.key_at(number).shape).is_like(state)
    and (@is_moving(number) or state.has_marks(@steps.key_at(number).marks))
}

// The sample comes after all those that have made visits.
pub spec fn Trail.is_unused(self, source: Source) -> Bool {
  0 <= source.at < @samples.size and every used in @sources { used.at < source.at }
}

pub spec fn Trail.has_added(self, before: Trail, source: Source) -> Bool {
  @samples == before.samples and @sources == before.sources + [source]
}

pub fn Trail.new() -> Trail { Trail {} }

pub fn Trail.of_one(state: State, time: Duration) -> Trail {
  var fresh = Trail.new()
  fresh.visit(state, time)
  fresh
}

// Takes a sample whose step isn't known yet. This only matters to proofs.
pub fn Trail.hold(edit self, state: State, time: Duration) {
  claim identical(self, Trail { ..old self, samples: @samples })
  claim @samples == old @samples + [Seen { state, time }]

  @samples = proof_only(@samples + [Seen { state, time }])
}

// Takes a sample as a step of its own.
pub fn Trail.visit(edit self, state: State, time: Duration) {
  claim @samples == old @samples + [Seen { state, time }]
  claim @visits.size == (old @visits).size + 1

  @hold(state, time)
  @visit_held(state, time, proof_only(Source { at: @samples.size - 1 }))
}

pub fn Trail.visit_held(edit self, state: State, time: Duration, source: ProofOnly<Source>) {
  proved require @is_unused(source) and @samples[source.at] == Seen { state, time }
  claim @has_added(old self, source)

  (shape_count, step_count) = (@shapes.size, @steps.size)
  shape = @shapes.position_or_insert(state.shape(), ())
  @visits.push(@steps.position_or_insert(Step { shape, marks: state.marks() }, ()))
  @times.push(time)
  @sources = proof_only(@sources + [source])

  if @steps.size > step_count {
    @bytes += entry_bytes + 16 * (state.files.size + state.departures.size)
  }

  if @shapes.size > shape_count {
    @bytes += state.files.sum(file => entry_bytes + file.name.size)
    @bytes += state.departures.sum(away => entry_bytes + away.name.size)
    @bytes += state.helpers.sum(command => entry_bytes + command.size)
  }
}

pub fn Trail.has_visited(self, state: State) -> Bool {
  @shapes.position(state.shape()) is some(shape)
    and @steps.has(Step { shape, marks: state.marks() })
}

// Each shape has one blur, which stays the same step as it widens.
pub fn Trail.visit_blur(
  edit self,
  lowest: State,
  highest: [Int],
  time: Duration,
  source: ProofOnly<Source>,
) {
  proved require @is_unused(source) and @samples[source.at].time == time
  proved require lowest.is_like(@samples[source.at].state)
  proved require @samples[source.at].state.is_between(lowest, highest)
  claim @has_added(old self, source)

  shape = @shapes.position_or_insert(lowest.shape(), ())
  number = @steps.position_or_insert(Step { shape, marks: [] }, ())
  @blurs[number] = (lowest.marks(), highest)
  @visits.push(number)
  @times.push(time)
  @sources = proof_only(@sources + [source])
}

pub fn Trail.visit_sweep(
  edit self,
  first: State,
  sweep: Sweep,
  time: Duration,
  source: ProofOnly<Source>,
) {
  proved require @is_unused(source) and @samples[source.at] == Seen { state: first, time }
  claim @has_added(old self, source)

  // It's only counted as an earlier sweep if it covers about the same stretch.
  claim @visits.last() is some(number)
    and number < @steps.size
    and (@step(number).sweep == sweep and first.has_marks(@step(number).marks)
      or covers_same_stretch(@step(number), Step { shape: 0, marks: first.marks(), sweep }))

  shape = @shapes.position_or_insert(first.shape(), ())
  step = Step { shape, marks: first.marks(), sweep }

  // The newest match is taken, so that a sweep that was only partly seen stops being used.
  known = @sweeps.get(shape)?.last_where(number => is_same_sweep(@steps.key_at(number), step))
  number = match known {
    // A seek to a new record is so long a move that it would match any other part of the round.
    _ if sweep.is_progress => @steps.position_or_insert(step, ())
    none => @add_sweep(step, sweep)

    // Real work may get on by less than a stride in each trip, so such a sweep matches no other.
    some(same) if @drifts[same].creeps_to(step.marks, sweep.last) =>
      @steps.position_or_insert(step, ())
    some(same) => same
  }

  @visits.push(number)
  @times.push(time)
  @sources = proof_only(@sources + [source])
}

fn Trail.add_sweep(edit self, step: Step, sweep: Sweep) -> Size {
  proved require step.sweep == sweep

  number = @steps.position_or_insert(step, ())
  @sweeps.get_or_insert(step.shape, []).push(number)
  @drifts[number] = Drift { first: Trend.new(step.marks), last: Trend.new(sweep.last) }
  number
}

// For each mark, the starts and the ends are at most one and a half of the longer stride apart.
pub spec fn covers_same_stretch(a: Step, b: Step) -> Bool {
  a.sweep is some(a_sweep) and b.sweep is some(b_sweep) and every at in 0..a.marks.size {
    any stride in [a_sweep.strides.get(at) else 0, b_sweep.strides.get(at) else 0] {
      is_near(a.marks.get(at), b.marks.get(at), stride)
        and is_near(a_sweep.last.get(at), b_sweep.last.get(at), stride)
    }
  }
}

spec fn is_near(a: Int?, b: Int?, stride: Int) -> Bool {
  a is some(x) and b is some(y) and 2 * (x - y).abs() <= 3 * stride
}

// A sweep's true ends are within a stride of those that were seen. Half as much again allows for
// uneven samples. So a mark that stood still in both has to match exactly.
fn is_same_sweep(a: Step, b: Step) -> Bool {
  claim result == covers_same_stretch(a, b)

  (some(a_sweep), some(b_sweep)) = (a.sweep, b.sweep) else panic("only sweeps are compared")
  for at in 0..a.marks.size {
    slack = max(a_sweep.strides[at], b_sweep.strides[at]) * 3 / 2
    if not -slack <= i128(a.marks[at]) - b.marks[at] <= slack { return false }
    if not -slack <= i128(a_sweep.last[at]) - b_sweep.last[at] <= slack { return false }
  }

  true
}

pub fn Trail.has_moving_steps(self) -> Bool { not @sweeps.is_empty() or not @blurs.is_empty() }

pub fn Trail.step(self, number: Size) -> read Step { @steps.key_at(number) }

pub fn Trail.state(self, number: Size) -> State {
  claim every seen: State {
    if @stands_for(number, seen) {
      seen.is_like(result) and (@is_moving(number) or seen == result)
    }
  }

  step = @step(number)
  marks = if @blurs.get(number) is some((lowest, _)) { lowest } else { step.marks }
  @shapes.key_at(step.shape).with_marks(marks)
}

// Returns the state that a sweep or a blur reaches, or none for any other step.
pub fn Trail.last_state(self, number: Size) -> State? {
  claim (result is not none) == @is_moving(number)

  step = @step(number)
  marks = if @blurs.get(number) is some((_, highest)) { highest } else { (try step.sweep).last }
  @shapes.key_at(step.shape).with_marks(marks)
}
