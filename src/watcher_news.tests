// Tests how something new holds a loop back.
import random
import ./examples { closed, reads, writes }
import ./jobs { FewRepeats, LoopSize, Novelty, Rest, Watch, saving, something_new, turn, turns }
import ./state { Finding, Sample }
import ./watcher { last_shown_news, new_watcher, repeats_of, see_findings, see_trips }

// Passes briefly over an index, and then rests at a record.
fn record_round(record: Int) -> List<Rest> {
  index = List.filled_by(10, at => Rest { files: [reads("/m/parts.db", 1000 * at)], length: 50ms })
  index + [Rest { files: [reads("/m/parts.db", record)], length: 200ms }]
}

test "the first trip's news doesn't hold a loop back" {
  repeats = each(2, 3, 10)
  var watch = Watch.new(repeats, seed: 1)
  expect watch.run(turns(repeats))?.repeats == repeats
}

test "a job that reaches a later record in every round isn't a loop, at any --repeats" {
  set_time_limit(120s)
  var watch = Watch.new(each(2, 3, 5, 7, 10), seed: each(0..3))
  for round in 1..=57 {
    expect watch.run(record_round(100_000 + 5000 * round)) is none
  }
}

test "a job that reached a later record in every round is a loop once it stays at one" {
  var watch = Watch.new(each(3, 10), seed: each(0..3))
  for round in 1..=20 {
    expect watch.run(record_round(100_000 + 5000 * round)) is none
  }

  expect watch.run(List.filled(20, record_round(200_000)).join([])) is not none
}

// A round has steps that are sure to be seen and steps that may be missed, and the new thing comes
// anywhere among them. Any minority of the rounds may have nothing new.
test "no job is a loop while most of its latest rounds show something new" (
  repeats: FewRepeats,
  size: LoopSize,
  novelty: Novelty,
  seed: u32,
) {
  var watch = Watch.new(repeats, seed), rng = random.new(seed)
  (place, idle_rounds) = (rng.below(size + 1), rng.below((repeats + 1) / 2))

  // A round that's mostly missed isn't a trip, which could leave the idle ones in the majority.
  brief = if idle_rounds == 0 { 50ms } else { 65ms }
  usual = List.filled_by(size, at => Rest {
    files: [reads("/m/parts.db", 500_000 + 1000 * at)],
    length: if rng.below(3) == 0 { 150ms } else { brief },
  })

  for round in 0..repeats + 8 {
    is_idle = round % repeats >= repeats - idle_rounds
    extra: List<Rest> = if is_idle { [] } else { [something_new(novelty, round)] }
    expect watch.run(usual[..place] + extra + usual[place..]) is none
  }
}

// The seek is so long a move that the two halves of the index would pass for the same stretch.
test "a job that seeks to its next record halfway through its index isn't a loop" {
  var watch = Watch.new(each(2, 3, 10), seed: each(0..3))
  novelty = each(Novelty.higher_offset, Novelty.lower_offset)
  index = List.filled_by(12, at => Rest {
    files: [reads("/m/parts.db", 500_000 + 1000 * at)],
    length: 70ms,
  })

  for round in 0..20 {
    expect watch.run(index[..6] + [something_new(novelty, round)] + index[6..]) is none
  }
}

test "a new empty file is a change and something new, but isn't growth" {
  var watcher = new_watcher()
  see_trips(edit watcher, 4)
  see_findings(edit watcher, [closed("/m/out/a.done", 0)])
  expect last_shown_news(watcher) == (:made(closed("/m/out/a.done", 0)), 13s)
  expect watcher.changed_at == 13s and repeats_of(watcher) == 4
}

test "new empty files hold a loop back if they come in every trip, but not in a third of them" {
  (repeats, period) = (each(2, 3, 10), each(1, 3))
  var watch = Watch.new(repeats, seed: each(0..3))
  rounds = List.filled_by(
    24,
    n => turn() + if n % period == 0 { saving("/m/out/page-{n}.done", 0) } else { [] },
  )

  expect (watch.run(rounds.join([])) is none) == (period == 1)
}

test "empty files that are found together count by the trips that they came in" {
  period = each(1, 3)
  var watcher = new_watcher()
  see_trips(edit watcher, 8)
  found = List.filled_by(3, n => Finding {
    file: closed("/m/out/{n}.done", 0),
    delay: 1s + 3s * period * n,
  })

  watcher.observe(Sample { files: [writes("/m/score.pdf", 900)], found }, watcher.sampled_at)
  expect (repeats_of(watcher) is none) == (period == 1)
}
