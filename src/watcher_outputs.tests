// Tests the verdict on outputs with temporary names, and on those found in folders.
import random
import ./examples { closed, reads, writes }
import ./jobs { Disguise, FewRepeats, Rest, Watch, saving, turn, turns, writing }
import ./names { Naming, Patterns }
import ./state { File }
import ./watcher { last_shown_news, new_watcher, repeats_of, see, see_findings, see_trips }

type Period = Int where 1 <= it <= 6

test "a fresh temporary file in each trip is neither growth nor news" {
  var watcher = new_watcher()
  for trip in 0..6 {
    see(edit watcher, [writes("/tmp/draft-{trip}.ps", 500)])
    see(edit watcher, [], ["gs /tmp/draft-{trip}.ps"])
  }

  expect repeats_of(watcher) == 6
  expect last_shown_news(watcher) == (:started("gs /tmp/draft-*.ps"), 2s)
}

test "a growing output isn't hidden by a larger one whose name is masked alike" {
  temporary = Patterns.new(if each(false, true) { ["tmp/*.pdf"] } else { [] })
  var watch = Watch.new(10, seed: 1, Naming { temporary })
  _ = watch.run(writing("/m/tmp/Score.pdf", 90_000))
  for growth in 1..=12 {
    expect watch.run(turns(4)) is none
    expect watch.run(writing("/m/tmp/Violin.pdf", 100 * growth)) is none
  }

  stopped_at = watch.job_time
  expect watch.watcher.find_last_news()?.0 == :grew(closed("/m/tmp/Violin.pdf", 1200))
  expect watch.run(turns(9)) is none
  found = watch.run(turn() + turn()) else panic("no loop was found")
  expect found.repeats == 10 and found.began >= stopped_at - 250ms
}

test "a scratch file that grows within its trip doesn't hide a loop" {
  var watch = Watch.new(10, seed: each(0..3))
  rounds = List.filled_by(
    11,
    n => writing("/m/tmp/S{n}x.ps", 100) + turn() + writing("/m/tmp/S{n}x.ps", 200),
  )
  expect watch.run(rounds.join([]))?.repeats == 10
  expect watch.watcher.find_last_news() is some((_, time)) and time < 2s
}

test "whatever an old output is called, no trip from before its last growth counts" (
  disguise: Disguise,
  repeats: FewRepeats,
  period: Period,
  is_seen_open: Bool,
  seed: u32,
) {
  var watch = Watch.new(repeats, seed, Naming { temporary: Patterns.new(["draft-*"]) })
  name = disguise.file.replace("#", "B")
  _ = watch.run(
    writing(disguise.file.replace("#", "A"), 90_000) + writing(name, 1) + turn() + turn()
  )
  for size in 2..6 {
    grew_at = watch.job_time
    file = if is_seen_open { writes(name, size) } else { closed(name, size) }
    _ = watch.run([Rest { files: [reads("/m/score.ly", 8192), file] }])
    for _ in 0..period {
      if watch.watcher.verdict() is :looping(found) { expect found.began >= grew_at }
      _ = watch.run(turn())
    }
  }

  _ = watch.run(turns(repeats))
  expect repeats_of(watch.watcher) is not none
}

// A file may last from the start of one round to the start of the next.
test "files that last no more than a trip can't hide a loop, however uneven its trips are" (
  disguise: Disguise,
  seed: u32,
) {
  var watch = Watch.new(10, seed, Naming { temporary: Patterns.new(["draft-*"]) })
  var rng = random.new(seed)
  _ = watch.run(writing(disguise.file.replace("#", "A"), 900))
  (size, has_overlap) = (2 + rng.below(4), rng.below(2) == 0)
  for round in 0..12 {
    pace = 100ms * (1 + rng.below(5))
    for step in 0..size {
      var files: List<File> = [writes(disguise.file.replace("#", "{round + 1}"), 100 * (step + 1))]
      if has_overlap and step == 0 {
        files.push(closed(disguise.file.replace("#", "{round}"), 900))
      }

      _ = watch.run([Rest { files, length: pace }])
    }
  }

  expect repeats_of(watch.watcher) == 12
}

test "what's in a folder at first is neither growth, a change nor news, and sets the sizes to beat" {
  var watcher = new_watcher()
  see_findings(edit watcher, [closed("/m/out/a.pdf", 900), closed("/m/out/a.done", 0)])
  see_findings(edit watcher, [])
  expect watcher.verdict() == :unreadable and last_shown_news(watcher) is none

  see_trips(edit watcher, 4)
  see_findings(edit watcher, [closed("/m/out/a.pdf", each(0, 900)), closed("/m/out/a.done", 0)])
  expect repeats_of(watcher) == 4 and last_shown_news(watcher) is some((:reached(_), _))

  grown = each(closed("/m/out/a.pdf", 901), closed("/m/out/a.done", 1), closed("/m/out/b.pdf", 1))
  see_findings(edit watcher, [grown])
  expect watcher.verdict() == :changing
    and last_shown_news(watcher) == (:grew(grown), watcher.sampled_at)
}

test "a log that's found in a folder is no change" {
  var watcher = new_watcher()
  for size in 0..5 { see_findings(edit watcher, [closed("/m/out/run.log", size)]) }
  expect watcher.verdict() == :unreadable and last_shown_news(watcher) is none
}

test "temporary files that pile up don't hide a loop, whatever their pace and sizes" (seed: u32) {
  var watch = Watch.new(10, seed), rng = random.new(seed)
  _ = watch.run(saving("/m/out/tmp0.ps", 900))
  odds = 1 + rng.below(10)
  for tick in 0..110 {
    if rng.below(odds) == 0 {
      _ = watch.run(saving("/m/out/tmp{tick + 1}.ps", rng.below(901)))
    }

    _ = watch.run([Rest { ..turn()[tick / 5 % 2], length: 50ms }])
  }

  expect repeats_of(watch.watcher) == 11
}

test "an old file's growth counts, though a larger one in its folder is masked alike" {
  var watch = Watch.new(10, seed: 1)
  _ = watch.run(saving("/m/tmp/Score.pdf", 90_000) + saving("/m/tmp/Violin.pdf", 1))
  for size in 2..8 {
    expect watch.run(turns(4) + saving("/m/tmp/Violin.pdf", size)) is none
  }
}
