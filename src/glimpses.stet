// A brief read or write is caught once or twice in a trip, at other offsets each time, and is too
// short to be a sweep. This keeps a trail in which such glimpses of one shape are all the same
// step, as long as nothing in them suggests that the process is getting anywhere.
import ./state { State }
import ./sweeps { shortest_sweep }
import ./trail { Seen, Source, Trail }
import ./trend { Trend }

// All the glimpses of one shape so far. The trend is that of the first in each burst.
data Blur { lowest: List<Int>, highest: List<Int>, trend: Trend }

// Widens the blur to take in the marks, and returns true if it had to.
fn Blur.widen(edit self, marks: [Int]) -> Bool {
  claim @lowest.size == (old @lowest).size and @highest.size == (old @highest).size
  claim every at in 0..marks.size {
    at < @lowest.size and (at >= @highest.size or @lowest[at] <= marks[at] <= @highest[at])
  }

  var has_widened = false
  for at, mark in marks {
    if @lowest[at] <= mark <= @highest[at] { continue }
    @lowest[at] = min(@lowest[at], mark)
    @highest[at] = max(@highest[at], mark)
    has_widened = true
  }

  has_widened
}

// Glimpses of one shape, in consecutive samples.
data Burst { shape: State, last: List<Int>, length: Int }

data Pending { state: State, time: Duration, has_rested: Bool = false }

pub type Glimpses {
  pub readonly trail: Trail = Trail.new(),
  blurs: Map<State, Blur> = Map(),
  burst: Burst? = none,
  pending: Pending? = none,
}
  claim every shape, blur in @blurs {
    blur.lowest.size == shape.mark_count() and blur.highest.size == shape.mark_count()
  }

  // What's held back is the latest sample, which hasn't reached the trail.
  claim if @pending is some(held) {
    @trail.is_unused(Source { at: @trail.samples.size - 1 })
      and @trail.samples.last() == Seen { state: held.state, time: held.time }
  }

pub fn Glimpses.new() -> Glimpses { Glimpses {} }

pub fn Glimpses.of_one(state: State, time: Duration) -> Glimpses {
  var fresh = Glimpses.new()
  fresh.visit(state, time)
  fresh
}

// Notes that a sample showed no change. A state that lasts isn't a glimpse.
pub fn Glimpses.rest(edit self) {
  claim identical(@trail, old @trail)

  if edit @pending is some(pending) { pending.has_rested = true }
}

// A state reaches the trail when the next one comes.
pub fn Glimpses.visit(edit self, state: State, time: Duration) {
  claim @trail.samples == old @trail.samples + [Seen { state, time }]
  claim if old @pending is none { @trail.visits == old @trail.visits }

  spec source = Source { at: @trail.samples.size - 1 }
  @trail.hold(state, time)
  ended = replace(edit @pending, Pending { state, time }) else return
  if ended.has_rested or @trail.has_visited(ended.state) {
    @burst = none
    @trail.visit_held(ended.state, ended.time, proof_only(source))
  } else {
    @add_glimpse(ended.state, ended.time, proof_only(source))
  }
}

fn Glimpses.add_glimpse(edit self, state: State, time: Duration, source: ProofOnly<Source>) {
  proved require @trail.is_unused(source) and source.at < @trail.samples.size - 1
  proved require @trail.samples[source.at] == Seen { state, time }
  claim @trail.samples == old @trail.samples

  shape = state.shape()
  marks = state.marks()
  is_new_shape = not @blurs.has(shape)
  edit blur = @blurs.get_or_insert_by(shape, () => Blur {
    lowest: marks,
    highest: marks,
    trend: Trend.new(marks),
  })

  is_new = blur.widen(marks) or is_new_shape

  if edit @burst is some(burst) and burst.shape == shape {
    // The burst already has its step, which stands for this too if it's still one short move
    // forward.
    burst.length += 1
    is_covered = not is_new
      and burst.length < shortest_sweep
      and state.is_ahead_of(shape.with_marks(burst.last))
    burst.last = marks
    if not is_covered { @trail.visit_held(state, time, source) }
    return
  }

  @burst = Burst { shape, last: marks, length: 1 }
  if blur.trend.creeps_to(marks) or is_new {
    @trail.visit_held(state, time, source)
  } else {
    @trail.visit_blur(shape.with_marks(blur.lowest), blur.highest, time, source)
  }
}
