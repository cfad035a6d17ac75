// Takes in the samples of one process, and says what they add up to. Times are counted from the
// start of the watch.
import ./activity { Activity, Signs }
import ./cycle { Cycle, really_happened }
import ./evidence { describe, trips_were_sampled, turned, was_seen }
import ./glimpses { Glimpses }
import ./growth { Greatest, has_grown }
import ./lives { Life, Lives }
import ./names { Naming }
import ./news { NewsRecord, later, own_growth }
import ./novelty { Familiar, News }
import ./progress
import ./search { Repeats }
import ./state { Sample, State }
import ./sweeps { Sweeps }
import ./trail { Seen, Trail }

pub data Rules {
  naming: Naming = Naming {},
  repeats: Repeats,
  patience: Duration,       // how long a process may show no change before it's called unreadable
  stall: Duration? = none,  // how long it may show nothing new before it's said to be going nowhere
  // A process that keeps reaching new states, with no output, would otherwise use up the memory.
  history_bytes: Int = 64 << 20,
}

// `until` is where the offsets and sizes get to, if they move during the step.
pub data LoopStep { state: State, until: State? = none, trips_seen: Size }

pub data Loop { steps: List<LoopStep>, repeats: Size, began: Duration, trip_time: Duration }
pub type Verdict = looping(Loop) | stalled | unreadable | changing

pub type Watcher {
  pub readonly rules: Rules,
  greatest: Greatest = Greatest.new(),
  lives: Lives = Lives.new(),
  familiar: Familiar = Familiar.new(),
  trail: Trail = Trail.new(),           // what has happened since an output last grew
  sweeps: Sweeps = Sweeps.new(),        // the same, seen less finely
  glimpses: Glimpses = Glimpses.new(),  // and again
  pub readonly state: State? = none,
  pub readonly sampled_at: Duration = 0s,
  pub readonly changed_at: Duration? = none,
  activity: Activity = Activity.new(),
  news: NewsRecord = NewsRecord.new(),
}
  // The three trails are drawn from the same samples.
  claim @sweeps.trail.samples == @trail.samples and @glimpses.trail.samples == @trail.samples

pub fn Watcher.new(rules: Rules) -> Watcher {
  claim identical(result.rules, rules) and result.state is none and result.changed_at is none
  claim result.trail.samples.is_empty()

  Watcher { rules }
}

pub fn Watcher.observe(edit self, sample: Sample, now: Duration) {
  spec seen = State.of(sample, (old @rules).naming)
  spec seen_in_folders = sample.findings((old @rules).naming)
  spec measured = seen_in_folders.map(found => found.file) + seen.files
  spec is_growth = has_grown(measured, old @greatest)

  // Growth leaves nothing but this sample to count against the process.
  claim if is_growth {
    @trail.visits.size == 1
      and @sweeps.trail.visits.is_empty()
      and @glimpses.trail.visits.is_empty()
  }

  // Nor is anything from before held back, such as a run, a burst or the range of a blur.
  claim if is_growth {
    identical(@trail, Trail.of_one(seen, now))
      and identical(@sweeps, Sweeps.of_one(seen, now))
      and identical(@glimpses, Glimpses.of_one(seen, now))
  }

  // Only a full history also wipes the slate, and a sample that shows no change adds nothing to it.
  claim if not is_growth and old (@trail.bytes <= @rules.history_bytes) {
    @trail.visits.size == (old @trail.visits).size + (if old @state == seen { 0 } else { 1 })
  }

  // Each sample that shows a change is taken once, as it was seen.
  claim if not is_growth and old @state == seen {
    @trail.samples == old @trail.samples
  } else if is_growth or old (@trail.bytes > @rules.history_bytes) {
    @trail.samples == [Seen { state: seen, time: now }]
  } else {
    @trail.samples == old @trail.samples + [Seen { state: seen, time: now }]
  }

  // Neither the first sample nor one that's the same as the last, with nothing found in a folder,
  // counts as a change, and every other one does.
  claim if old @state is none
      or (old @state == seen and seen_in_folders.is_empty() and not is_growth) {
    @changed_at == old @changed_at
  } else {
    @changed_at == now
  }

  // After the first sample, growth or an unfamiliar file, offset or helper is news of this moment.
  claim if old @state is some(before)
      and (is_growth or before != seen and not (old @familiar).knows(seen)) {
    @news.last_shown is some((_, time)) and time == now
  }

  // Moving among familiar ones isn't.
  claim if not is_growth and seen_in_folders.is_empty() and (old @familiar).knows(seen) {
    @news.last_shown == old @news.last_shown
  }

  claim @sampled_at == now and identical(@rules, old @rules)
  claim @state == seen and not has_grown(measured, @greatest)
  claim every name: Text { @greatest.size_of(name) >= (old @greatest).size_of(name) }

  state = State.of(sample, @rules.naming)
  findings = sample.findings(@rules.naming)
  grown = @greatest.note(findings.map(found => found.file) + state.files)
  @note_lives(sample, now)
  @sampled_at = now
  @activity.note(sample, @rules.naming, now)
  made = findings.filter(found => @familiar.note_empty(found.file, @greatest))
  is_same = grown is none and @state == state
  if is_same {
    if @news.last_shown is some((_, time)) and @changed_at == time { @sweeps.rest_at_news() }
    @glimpses.rest()
    if findings.is_empty() { return }
  } else if grown is not none or @trail.bytes > @rules.history_bytes {
    @trail = Trail.of_one(state, now)
    @sweeps = Sweeps.of_one(state, now)
    @glimpses = Glimpses.of_one(state, now)
    @news.forget_times()
  } else {
    @trail.visit(state, now)
    @sweeps.visit(state, now)
    @glimpses.visit(state, now)
  }

  novelty = @familiar.note(state)

  // What the first sample shows may have been so for hours.
  if @state is not none {
    @changed_at = now
    @news.note_empty_files(made, now)
    if (grown.map(file => News.grew(file)) else novelty) is some(news) { @news.note(news, now) }
  }

  @state = state
}

// Call this before `sampled_at` moves on to `now`.
fn Watcher.note_lives(edit self, sample: Sample, now: Duration) {
  files = sample.found.map(found => found.file) + sample.files
  @lives.note(files, @rules.naming, now)
  limit = @rules.stall else return
  for file in files {
    if @lives.by_name.get(file.name) is some(life) and life.grew_at == now {
      @news.note_own_growth(file.name, life, limit, previous_sample: @sampled_at)
    }
  }
}

pub fn Watcher.still_for(self) -> Duration { @sampled_at - (@changed_at else 0s) }

// Looks at just the later half of a still spell, since the work before it may have run over.
pub fn Watcher.signs_of_life(self) -> Signs { @activity.since(@sampled_at - @still_for() / 2) }

pub fn Watcher.verdict(self) -> Verdict {
  claim if result is :looping(reported) {
    @rules.repeats
      <= reported.repeats
      <= max(@trail.visits.size, max(@sweeps.trail.visits.size, @glimpses.trail.visits.size))
  }

  // The samples since the last growth went round the loop that's reported, as often as it says.
  claim if result is :looping(reported) { was_seen(reported, @trail.samples) }

  claim if @changed_at is none { result is :unreadable }
  claim if @changed_at is some(changed) {
    if @sampled_at - changed >= @rules.patience {
      result is :unreadable | :looping(_)
    } else {
      result is not :unreadable
    }
  }

  // A loop is only reported while it's turning, so a process that has stopped becomes unreadable.
  claim if result is :looping(reported) {
    any seen in @trail.samples {
      @sampled_at - seen.time < max(reported.trip_time * 3, @rules.patience)
    }
  }

  // A stall takes the whole time, from the last thing that a sample showed to be new and from the
  // one that the report names. It's never given in place of a loop.
  claim if result is :stalled {
    @rules.stall is some(limit)
      and @sampled_at - (@news.last_shown?.1 else 0s) >= limit
      and @sampled_at - (@find_last_news()?.1 else 0s) >= limit
      and @loop_in(@trail) is none
      and @coarse_loop_in(@sweeps.trail) is none
      and @coarse_loop_in(@glimpses.trail) is none
  }

  // Once the time is up, the process isn't let off as changing.
  claim if @find_last_news() returns named {
    if @rules.stall is some(limit) and limit > 0s and @sampled_at >= @news.stall_held_until {
      result is not :changing or @sampled_at - max(named?.1 else 0s, 0s) < limit
    }
  }

  if @changed_at is none { return :unreadable }
  found = @loop_in(@trail) else @coarse_loop_in(@sweeps.trail) else @coarse_loop_in(@glimpses.trail)
  if found is some(current) { return :looping(current) }
  if @still_for() >= @rules.patience { return :unreadable }
  if @has_stalled() { :stalled } else { :changing }
}

// Without moving steps, a coarse trail is only an older copy of the exact one.
fn Watcher.coarse_loop_in(self, trail: Trail) -> Loop? {
  if trail.has_moving_steps() { @loop_in(trail) } else { none }
}

fn Watcher.loop_in(self, trail: Trail) -> Loop? {
  claim if result is some(found) { @rules.repeats <= found.repeats <= trail.visits.size }
  claim if result is some(found) { was_seen(found, trail.samples) }
  claim if result is some(found) {
    any seen in trail.samples {
      @sampled_at - seen.time < max(found.trip_time * 3, @rules.patience)
    }
  }

  claim if result is some(found) {
    @cycle_in(trail) is some(checked) and found.repeats == checked.trips.size
  }

  cycle = try @cycle_in(trail)
  if progress.is_mostly_new(cycle, @rules.repeats, trail.times, @news.times) { return none }
  trip_time = cycle.median_trip_time(trail.times)

  // A loop that has stopped turning is over. But a slow one may stand still for a long time.
  idle_time = @sampled_at - trail.times[cycle.trips[cycle.trips.size - 1].end()]
  if idle_time >= max(trip_time * 3, @rules.patience) { return none }

  // It begins with the step that was seen first, so that it reads the same whenever it's reported.
  steps = loop_steps(cycle, trail)
  first = cycle.steps.find_min_by(step => step) else panic("a loop has steps")
  found = Loop {
    steps: steps[first..] + steps[..first],
    repeats: cycle.trips.size,
    began: trail.times[cycle.trips[0].start()],
    trip_time,
  }

  proof trips_were_sampled(found, steps.size - first, cycle, trail)
  found
}

// Returns the loop that the trail ends in, with just the trips since a lasting file last grew.
fn Watcher.cycle_in(self, trail: Trail) -> Cycle? {
  claim if result is some(found) {
    really_happened(found, trail.visits) and @rules.repeats <= found.trips.size <= trail.visits.size
  }

  claim if result is some(found) {
    search.find_cycle(trail, @rules.repeats) is some(all) and every _, life in @lives.by_name {
      if life.outlasts_trip(all, trail.times, all.median_trip_time(trail.times)) {
        trail.times[found.trips[0].start()] >= life.grew_at
      }
    }
  }

  whole = try search.find_cycle(trail, @rules.repeats)
  (_, life) = @lives.last_growth(whole, trail.times) else return whole
  first = try whole.trips.find_where(trip => trail.times[trip.start()] >= life.grew_at)
  if whole.trips.size - first < @rules.repeats { return none }
  Cycle { ..whole, trips: whole.trips[first..] }
}

fn loop_steps(cycle: Cycle, trail: Trail) -> List<LoopStep> {
  claim describe(result, cycle.steps, trail)

  var steps = cycle.steps.map(step => LoopStep {
    state: trail.state(step),
    until: trail.last_state(step),
    trips_seen: 0,
  })

  for trip in cycle.trips {
    for sighting in trip.sightings { steps[sighting.step].trips_seen += 1 }
  }

  steps
}

fn Watcher.has_stalled(self) -> Bool {
  @rules.stall is some(limit)
    and @is_past_stall_deadline()
    and @sampled_at - @find_last_news_time() >= limit
}

// This only goes by the record, so it takes no search, and one may still show that it's too soon.
pub fn Watcher.stall_deadline(self) -> Duration {
  if @rules.stall is some(limit) { @news.stall_deadline(limit) } else { forever }
}

pub fn Watcher.is_past_stall_deadline(self) -> Bool { @sampled_at >= @stall_deadline() }

// Returns the last new thing, and its time. It may not be on record, if it's growth that only
// counts by the trips of a loop. So this searches for loops, and takes the one that goes furthest
// back.
pub fn Watcher.find_last_news(self) -> (News, Duration)? {
  found = [@growth_by(@trail), @growth_by(@sweeps.trail), @growth_by(@glimpses.trail)]
  some((_, some((name, life)))) = found.min_by(((began, _)) => began) else return @news.last()
  later(@news.last(), own_growth(name, life))
}

// With nothing new so far, it's the start of the watch.
pub fn Watcher.find_last_news_time(self) -> Duration { @find_last_news()?.1 else 0s }

// Once the user has been told of the last new thing, the stall time has to run from it, even if the
// loop by whose trips it counted is lost.
pub fn Watcher.keep_last_news(edit self) {
  if @rules.stall is not none { @news.keep(@find_last_news()) }
}

// Returns when the trail's loop began, if it has one, and the last growth that counts by its trips.
fn Watcher.growth_by(self, trail: Trail) -> (Duration, (Text, Life)?) {
  cycle = search.find_cycle(trail, 2) else return (forever, none)
  (trail.times[cycle.trips[0].start()], @lives.last_growth(cycle, trail.times))
}
