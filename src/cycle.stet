// What it takes for a history to bear out a loop. A history is a list of step numbers, oldest
// first.
//
// The search is a heuristic, so it has to hand over its evidence, which is checked here.

// Step `step` of the loop was seen at position `at` of the history.
pub data Sighting { at: Size, step: Size }

// One trip round the loop.
pub data Lap { sightings: List<Sighting> }

pub data Cycle { steps: List<Size>, laps: List<Lap> }

// More than half of the steps really are in the history where the lap says, and in the loop's
// order.
pub spec fn is_real_lap(lap: Lap, steps: [Size], history: [Size]) -> Bool {
  2 * lap.sightings.size > steps.size
    and (every seen in lap.sightings {
      seen.at < history.size and seen.step < steps.size and history[seen.at] == steps[seen.step]
    })
    and (every i in 1..lap.sightings.size {
      lap.sightings[i - 1].at < lap.sightings[i].at
        and lap.sightings[i - 1].step < lap.sightings[i].step
    })
}

pub spec fn comes_before(earlier: Lap, later: Lap) -> Bool {
  earlier.sightings.last() is some(end)
    and later.sightings.first() is some(start)
    and end.at < start.at
}

// Each lap is real, and is over before the next begins.
pub spec fn really_happened(cycle: Cycle, history: [Size]) -> Bool {
  (every lap in cycle.laps { is_real_lap(lap, cycle.steps, history) })
    and (every i in 1..cycle.laps.size { comes_before(cycle.laps[i - 1], cycle.laps[i]) })
}

pub fn Lap.start(self) -> Size {
  require not @sightings.is_empty()

  @sightings[0].at
}

pub fn Lap.end(self) -> Size {
  require not @sightings.is_empty()

  @sightings[@sightings.size - 1].at
}

// `times` are those of the history's positions.
pub fn Cycle.median_lap_time(self, times: [Duration]) -> Duration {
  require @laps.size >= 2

  ends = @laps.map(lap => times[lap.end()])
  gaps = List.filled_by(ends.size - 1, at => ends[at + 1] - ends[at]).sorted()
  gaps[gaps.size / 2]
}

fn Lap.is_borne_out(self, steps: [Size], history: [Size]) -> Bool {
  claim result == is_real_lap(self, steps, history)

  if 2 * @sightings.size <= steps.size { return false }
  for i, seen in @sightings {
    if seen.at >= history.size or seen.step >= steps.size { return false }
    if history[seen.at] != steps[seen.step] { return false }
    if i > 0 and (@sightings[i - 1].at >= seen.at or @sightings[i - 1].step >= seen.step) {
      return false
    }
  }

  true
}

pub fn Cycle.is_borne_out(self, history: [Size]) -> Bool {
  claim result == really_happened(self, history)

  // No part of the history is counted twice, so a short one can't be passed off as many laps.
  claim if result { @laps.size <= history.size }

  for i, lap in @laps {
    invariant if i > 0 {
      @laps[i - 1].sightings.last() is some(end) and i - 1 <= end.at < history.size
    }

    if not lap.is_borne_out(@steps, history) { return false }
    if i > 0 and @laps[i - 1].end() >= lap.start() { return false }
  }

  true
}

pub spec fn never_returns(history: [Size]) -> Bool {
  every later in 0..history.size {
    every earlier in 0..later { history[earlier] != history[later] }
  }
}

// However many steps are excused as missed, a process that never does the same thing twice isn't
// taken to be in a loop.
pub proof fn a_loop_has_to_return(cycle: Cycle, history: [Size]) {
  require really_happened(cycle, history), cycle.laps.size >= 2
  claim not never_returns(history)

  first = cycle.laps[0]
  second = cycle.laps[1]
  if never_returns(history) {
    use_up_steps(
      first, second, cycle.steps, history, first.sightings.size, second.sightings.size,
      cycle.steps.size,
    )
  }
}

// If nothing happens twice, two laps have no step in common, so their first i and j sightings take
// i + j different steps.
proof fn use_up_steps(a: Lap, b: Lap, steps: [Size], history: [Size], i: Int, j: Int, bound: Int) {
  require is_real_lap(a, steps, history), is_real_lap(b, steps, history)
  require comes_before(a, b), never_returns(history)
  require 0 <= i <= a.sightings.size, 0 <= j <= b.sightings.size, bound >= 0
  require i == 0 or a.sightings[i - 1].step < bound
  require j == 0 or b.sightings[j - 1].step < bound
  claim i + j <= bound
  decreases i + j

  if i > 0 and (j == 0 or a.sightings[i - 1].step > b.sightings[j - 1].step) {
    use_up_steps(a, b, steps, history, i - 1, j, a.sightings[i - 1].step)
  } else if j > 0 {
    use_up_steps(a, b, steps, history, i, j - 1, b.sightings[j - 1].step)
  }
}
