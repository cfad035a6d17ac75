// Tests when a job is said to be going nowhere.
import random
import ./examples { closed, reads, writes }
import ./jobs { Disguise, Novelty, Rest, Watch, saving, something_new, turn, wander }
import ./names { Naming, Patterns }
import ./search { Repeats }
import ./state { Sample }
import ./watcher { Rules, Watcher, last_shown_news, repeats_of, see, see_trips }

// Has seen both ends of the score, the second of them at `job_time` - 250ms or soon after.
fn stall_watch(seed: Int, repeats: Repeats = 10, naming: Naming = Naming {}) -> Watch {
  var watch = Watch.new(repeats, seed, naming, stall: 5s)
  _ = watch.run([0, 7800].map(offset => Rest { files: [reads("/m/score.ly", offset)] }))
  watch
}

// Has also seen a large output that's masked as the disguise is, which was the last new thing.
fn masked_stall_watch(disguise: Disguise, seed: Int, repeats: Repeats = 10) -> Watch {
  var watch = stall_watch(seed, repeats, Naming { temporary: Patterns.new(["draft-*"]) })
  _ = watch.run(saving(disguise.file.replace("#", "A"), 90_000) + turn()[..1])
  watch
}

type Rests = Int where 1 <= it <= 18

test "the stall time is up exactly that long after the last new thing" {
  var watcher = Watcher.new(Rules { repeats: 4, patience: 30s, stall: 5s })
  for offset in [0, 1] { see(edit watcher, [reads("/m/score.ly", offset)]) }
  watcher.observe(Sample {}, 7s - 1us)
  expect watcher.verdict() == :changing
  watcher.observe(Sample {}, 7s)
  expect watcher.verdict() == :stalled
}

test "each new thing starts the stall time afresh, and a mere change doesn't" (seed: u32) {
  var watch = stall_watch(seed), rng = random.new(seed), quiet_rests = 0
  for round in 1..=5 {
    for rest in wander(rng.below(30), edit rng) {
      _ = watch.run([rest])
      quiet_rests += 1
      expect watch.watcher.verdict() == if quiet_rests >= 20 { :stalled } else { :changing }
    }

    _ = watch.run(match rng.below(4) {
      0 => saving("/m/out/{round}.pdf", rng.below(2)) + wander(1, edit rng)
      1 => [Rest { files: [writes("/m/score.pdf", round)] }]
      else => [something_new(Novelty.all[rng.below(Novelty.all.size)], round)]
    })

    quiet_rests = 0
    expect watch.watcher.verdict() == :changing
  }
}

test "a full history doesn't start the stall time afresh" {
  var watcher = Watcher.new(Rules { repeats: 10, patience: 30s, stall: 99s, history_bytes: 1000 })
  for offset in [0, 1000] { see(edit watcher, [reads("/m/score.ly", offset)]) }
  for offset in 1..=99 { see(edit watcher, [reads("/m/score.ly", offset)]) }
  expect watcher.trail.visits.size < 20 and watcher.verdict() == :stalled
}

test "a process that shows no change is unreadable, however long nothing has been new" {
  stall = each(5s, 30s, 50s)
  var watcher = Watcher.new(Rules { repeats: 4, patience: 30s, stall })
  for _ in 0..60 {
    see(edit watcher, [reads("/m/score.ly", 0)])
    expect watcher.verdict() == :unreadable
  }

  for second in 0..60 {
    see(edit watcher, [])
    expect watcher.verdict() == if second < 30 { :stalled } else { :unreadable }
  }
}

test "a loop that can be reported comes before a stall" {
  var watcher = Watcher.new(Rules { repeats: 4, patience: 30s, stall: 9s })
  see_trips(edit watcher, 3)
  expect watcher.verdict() == :changing
  see_trips(edit watcher, 1)
  expect watcher.sampled_at - 3s == 9s and repeats_of(watcher) == 4
}

// It's first seen after `delay` rests, and grows at least once before the time is up.
test "whatever an output is called, a job hasn't stalled until that long after its last growth" (
  disguise: Disguise,
  period: Rests,
  seed: u32,
) {
  var watch = masked_stall_watch(disguise, seed), rng = random.new(seed)
  (name, delay) = (disguise.file.replace("#", "B"), rng.below(19 - period))
  _ = watch.run(wander(delay, edit rng))
  last_size = 2 + 24 / period
  for size in 1..=last_size {
    _ = watch.run(saving(name, size))
    for rest in wander(if size < last_size { period } else { 20 }, edit rng) {
      _ = watch.run([rest])
      expect watch.watcher.verdict() == :changing
    }
  }

  _ = watch.run(wander(1, edit rng))
  expect watch.watcher.verdict() == :stalled
  expect watch.watcher.find_last_news()?.0 == :grew(closed(name, last_size))
}

test "scratch files that grow only put a stall off by the life of one, and don't end it" (
  disguise: Disguise,
  life: Rests,
  seed: u32,
) {
  var watch = masked_stall_watch(disguise, seed), rng = random.new(seed), has_stalled = false
  for at, rest in wander(60, edit rng) {
    scratch = saving(disguise.file.replace("#", "{at / life}"), 1 + at % life)
    _ = watch.run(scratch + [rest])

    // A loop can turn up by chance, and then its trips may make a scratch file's growth new.
    if watch.watcher.find_last_news() != last_shown_news(watch.watcher) { return }
    is_stalled = watch.watcher.verdict() == :stalled
    expect is_stalled or not has_stalled and at < 19 + life
    has_stalled = is_stalled
  }
}

test "an output that begins to grow in a stall ends it, once it's as old as the stall time" {
  var watch = masked_stall_watch(:capitals, seed: 1), rng = random.new(1)
  _ = watch.run(wander(20, edit rng))
  for size in 1..=40 {
    _ = watch.run(saving("/m/tmp/B.pdf", size) + wander(1, edit rng))
    if size != 21 {
      expect watch.watcher.verdict() == if size < 21 { :stalled } else { :changing }
    }
  }
}

test "growth that counts by a loop's trips starts the stall time afresh, and can be kept so" {
  is_turning = each(true, false)
  var watch = masked_stall_watch(:capitals, seed: 1, repeats: 100), rng = random.new(1)
  rounds = List.filled(12, [0, 200].map(offset => Rest { files: [reads("/m/score.ly", offset)] }))
  _ = watch.run(rounds.join([]) + saving("/m/tmp/B.pdf", 1) + rounds[..3].join([]))
  expect watch.watcher.verdict() == :stalled

  _ = watch.run(saving("/m/tmp/B.pdf", 2))
  for at, rest in if is_turning { rounds[..10].join([]) } else { wander(20, edit rng) } {
    _ = watch.run([rest])
    if at == 0 and not is_turning { watch.watcher.keep_last_news() }
    expect watch.watcher.verdict() == :changing
  }

  _ = watch.run(rounds[0])
  expect watch.watcher.verdict() == :stalled
}
