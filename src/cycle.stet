// What it takes for a history to bear out a loop. A history is a list of step numbers, oldest
// first.
//
// The search is a heuristic, so it has to hand over its evidence, which is checked here.

// Step `step` of the loop was seen at position `at` of the history.
pub data Sighting { at: Size, step: Size }

// One trip round the loop.
pub data Trip { sightings: List<Sighting> }

pub data Cycle { steps: List<Size>, trips: List<Trip> }

// More than half of the steps really are in the history where the trip says, and in the loop's
// order.
pub spec fn is_real_trip(trip: Trip, steps: [Size], history: [Size]) -> Bool {
  2 * trip.sightings.size > steps.size
    and (every seen in trip.sightings {
      seen.at < history.size and seen.step < steps.size and history[seen.at] == steps[seen.step]
    })
    and (every i in 1..trip.sightings.size {
      trip.sightings[i - 1].at < trip.sightings[i].at
        and trip.sightings[i - 1].step < trip.sightings[i].step
    })
}

pub spec fn comes_before(earlier: Trip, later: Trip) -> Bool {
  earlier.sightings.last() is some(end)
    and later.sightings.first() is some(start)
    and end.at < start.at
}

// Each trip is real, and is over before the next begins.
pub spec fn really_happened(cycle: Cycle, history: [Size]) -> Bool {
  (every trip in cycle.trips { is_real_trip(trip, cycle.steps, history) })
    and (every i in 1..cycle.trips.size { comes_before(cycle.trips[i - 1], cycle.trips[i]) })
}

pub fn Trip.start(self) -> Size {
  require not @sightings.is_empty()

  @sightings[0].at
}

pub fn Trip.end(self) -> Size {
  require not @sightings.is_empty()

  @sightings[@sightings.size - 1].at
}

// `times` are those of the history's positions.
pub fn Cycle.median_trip_time(self, times: [Duration]) -> Duration {
  require @trips.size >= 2

  ends = @trips.map(trip => times[trip.end()])
  gaps = List.filled_by(ends.size - 1, at => ends[at + 1] - ends[at]).sorted()
  gaps[gaps.size / 2]
}

fn Trip.is_borne_out(self, steps: [Size], history: [Size]) -> Bool {
  claim result == is_real_trip(self, steps, history)

  if 2 * @sightings.size <= steps.size { return false }
  for i, seen in @sightings {
    if seen.at >= history.size or seen.step >= steps.size { return false }
    if history[seen.at] != steps[seen.step] { return false }
    if i > 0 and (@sightings[i - 1].at >= seen.at or @sightings[i - 1].step >= seen.step) {
      return false
    }
  }

  true
}

pub fn Cycle.is_borne_out(self, history: [Size]) -> Bool {
  claim result == really_happened(self, history)

  // No part of the history is counted twice, so a short one can't be passed off as many trips.
  claim if result { @trips.size <= history.size }

  for i, trip in @trips {
    invariant if i > 0 {
      @trips[i - 1].sightings.last() is some(end) and i - 1 <= end.at < history.size
    }

    if not trip.is_borne_out(@steps, history) { return false }
    if i > 0 and @trips[i - 1].end() >= trip.start() { return false }
  }

  true
}

pub spec fn never_returns(history: [Size]) -> Bool {
  every later in 0..history.size {
    every earlier in 0..later { history[earlier] != history[later] }
  }
}

// However many steps are excused as missed, a process that never does the same thing twice isn't
// taken to be in a loop.
pub proof fn a_loop_has_to_return(cycle: Cycle, history: [Size]) {
  require really_happened(cycle, history), cycle.trips.size >= 2
  claim not never_returns(history)

  first = cycle.trips[0]
  second = cycle.trips[1]
  if never_returns(history) {
    use_up_steps(
      first, second, cycle.steps, history, first.sightings.size, second.sightings.size,
      cycle.steps.size,
    )
  }
}

// If nothing happens twice, two trips have no step in common, so their first i and j sightings take
// i + j different steps.
proof fn use_up_steps(
  a: Trip,
  b: Trip,
  steps: [Size],
  history: [Size],
  i: Int,
  j: Int,
  bound: Int,
) {
  require is_real_trip(a, steps, history), is_real_trip(b, steps, history)
  require comes_before(a, b), never_returns(history)
  require 0 <= i <= a.sightings.size, 0 <= j <= b.sightings.size, bound >= 0
  require i == 0 or a.sightings[i - 1].step < bound
  require j == 0 or b.sightings[j - 1].step < bound
  claim i + j <= bound
  decreases i + j

  if i > 0 and (j == 0 or a.sightings[i - 1].step > b.sightings[j - 1].step) {
    use_up_steps(a, b, steps, history, i - 1, j, a.sightings[i - 1].step)
  } else if j > 0 {
    use_up_steps(a, b, steps, history, i, j - 1, b.sightings[j - 1].step)
  }
}
