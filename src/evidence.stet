// What it means for a reported loop to have really been seen. Only proofs use this, and it speaks
// of samples alone, so it doesn't depend on how a trail stores or merges them.
import ./cycle { Cycle, Trip, really_happened }
import ./state { State }
import ./trail { Seen, Source, Trail }
import ./watcher { Loop, LoopStep }

// A step that's shown as a stretch stands for any offsets and sizes. Any other is one exact state.
pub spec fn shows(state: State, step: LoopStep) -> Bool {
  if step.until is none { state == step.state } else { state.is_like(step.state) }
}

spec data Match { sample: Int, step: Int }
spec data SampledTrip { matches: List<Match> }

// Samples showed more than half of the steps, in order.
spec fn is_in_samples(trip: SampledTrip, steps: [LoopStep], samples: [Seen]) -> Bool {
  2 * trip.matches.size > steps.size
    and (every seen in trip.matches {
      0 <= seen.sample < samples.size
        and 0 <= seen.step < steps.size
        and shows(samples[seen.sample].state, steps[seen.step])
    })
    and (every i in 1..trip.matches.size {
      trip.matches[i - 1].sample < trip.matches[i].sample
        and trip.matches[i - 1].step < trip.matches[i].step
    })
}

spec fn is_over_before(earlier: SampledTrip, later: SampledTrip) -> Bool {
  earlier.matches.last() is some(end)
    and later.matches.first() is some(start)
    and end.sample < start.sample
}

// The trips may begin at any one step of the loop, which is `first_step`.
spec data Evidence { trips: List<SampledTrip>, first_step: Int }

spec fn bears_out(evidence: Evidence, found: Loop, samples: [Seen]) -> Bool {
  evidence.trips.size == found.repeats
    and 0 <= evidence.first_step <= found.steps.size
    and (every trip in evidence.trips {
      is_in_samples(trip, turned(found.steps, evidence.first_step), samples)
    })
    and (every i in 1..evidence.trips.size {
      is_over_before(evidence.trips[i - 1], evidence.trips[i])
    })
}

pub spec fn turned(steps: [LoopStep], first: Int) -> [LoopStep] {
  if 0 <= first <= steps.size { steps[first..] + steps[..first] } else { steps }
}

pub spec fn was_seen(found: Loop, samples: [Seen]) -> Bool {
  any evidence: Evidence { bears_out(evidence, found, samples) }
}

// Each of `steps` is shown by all the states that its number in the trail stands for.
pub spec fn describe(steps: [LoopStep], numbers: [Size], trail: Trail) -> Bool {
  steps.size == numbers.size and every at in 0..steps.size {
    every state: State {
      if trail.stands_for(numbers[at], state) { shows(state, steps[at]) }
    }
  }
}

spec fn sampled_trip(trip: Trip, sources: [Source]) -> SampledTrip {
  SampledTrip {
    matches: trip.sightings.map(seen => Match {
      sample: sources.get(seen.at)?.at else -1,
      step: seen.step,
    }),
  }
}

pub proof fn trips_were_sampled(found: Loop, first_step: Int, cycle: Cycle, trail: Trail) {
  require really_happened(cycle, trail.visits), found.repeats == cycle.trips.size
  require 0 <= first_step <= found.steps.size
  require describe(turned(found.steps, first_step), cycle.steps, trail)
  claim was_seen(found, trail.samples)

  evidence = Evidence {
    trips: cycle.trips.map(trip => sampled_trip(trip, trail.sources)),
    first_step,
  }

  prove bears_out(evidence, found, trail.samples)
}
