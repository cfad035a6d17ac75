// Tests that a loop with missed steps is found, as soon as a separate model says that it's clear.
import random
import ./examples { reads, writes }
import ./jobs { LoopSize }
import ./names { Naming, Patterns }
import ./state { State }
import ./watcher { Rules, Watcher, repeats_of, see }

// The least that has to be supposed for `seen` to be this loop: one for each of its steps, one for
// each miss, and two for each stray.
fn suppositions(ring: [Int], seen: [Int]) -> Int {
  var totals = List.filled(ring.size, Int(ring.size))  // by the place in the ring that comes next
  for step in seen {
    var next = totals.map(total => total + 2)
    for place, total in totals {
      missed = (ring[place..] + ring[..place]).find(step) else break
      after = (place + missed + 1) % ring.size
      next[after] = min(next[after], total + missed)
    }

    totals = next
  }

  totals.min() else panic("a loop has steps")
}

// Misses can fall into a pattern: "a b c, b c, a b c, b c" is also two trips of a longer loop. This
// returns true if one, two or three of the trips make a loop that fits as well as the first does.
fn has_rival(trips: [List<Int>]) -> Bool {
  var seen = trips.join([])
  seen.dedup()
  kinds = Set.of(trips).into_list()
  pairs = kinds.flat_map(first => kinds.map(second => first + second))
  triples = pairs.flat_map(pair => kinds.map(third => pair + third))
  (kinds[1..] + pairs + triples).any(
    rival => suppositions(rival, seen) <= suppositions(trips[0], seen)
  )
}

// The steps are drawn at random. About half of the first 13 trips miss one of them. Trips are
// counted back from the latest step, so the count is checked after a whole trip. Returns that
// trip's number.
fn trips_to_find(size: LoopSize, seed: u32) -> Int {
  var watcher = Watcher.new(Rules {
    naming: Naming { logs: Patterns.new(["*.log"]) },
    repeats: 10,
    patience: 30s,
  })

  var rng = random.new(seed)
  steps = List.filled_by(size, step => State {
    files: [reads("/m/part{rng.below(3)}", 100 * rng.below(5) + step)],
    helpers: if rng.below(2) == 0 { ["gs"] } else { [] },
  })

  var countable = 0, previous = size, trips = List<List<Int>>()
  loop {
    trip = trips.size + 1
    missed = if trip == 1 or trip >= 13 { size } else { rng.below(2 * size) }
    trips.push(List.filled_by(size, at => Int(at)).filter(at => at != missed))

    // To an observer, "a b" and then "b c" is a single trip.
    if not (size == 3 and previous == 2 and missed == 0) { countable += 1 }
    previous = missed
    draft = "/tmp/draft-{rng.below(1_000_000)}.ps"
    for at, step in steps {
      if at == missed { continue }
      log = writes("/m/run-{trip}.log", watcher.sampled_at.seconds())
      see(
        edit watcher,
        step.files + [writes(draft, 50), log],
        step.helpers.map(name => "{name} {draft}"),
      )
      expect (repeats_of(watcher) else 0) <= trip
    }

    if trip < 13 { continue }
    if watcher.verdict() is :looping(found)
        and found.steps.map(step => step.state.files[0]) == steps.map(step => step.files[0]) {
      expect found.repeats == countable
      return trip
    }

    // By rule 1, the samples have to show ten trips, whichever loop they came from.
    expect countable < 10 or has_rival(trips)
  }
}

test "any loop is found and counted, despite misses, fresh names and logs" (
  size: LoopSize,
  seed: u32,
) {
  _ = trips_to_find(size, seed)
}

// Its first 13 trips are "a b c" with seven steps missed, or under seven of "a b c b c" with four.
test "a loop whose misses make it look like a longer one is found once they no longer do" {
  expect trips_to_find(3, 468_539_967) == 14
}
