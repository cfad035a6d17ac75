import ./examples { reads, writes }
import ./state { File, Sample }
import ./watcher { Rules }

data Watch {
  watcher: Watcher = Watcher.new(Rules { repeats: 3, patience: 30s }),
  announcer: Announcer = Announcer.new(),
}

fn Watch.see(edit self, file: File, seconds: Int = 1) {
  for _ in 0..seconds {
    @watcher.observe(Sample { files: [file] }, @watcher.sampled_at + 1s)
  }
}

fn Watch.see_trips(edit self, count: Int) {
  for step in 0..2 * count { @see(reads("/m/score.ly", step % 2)) }
}

fn Watch.prints(edit self, verdict: Verdict) -> Bool {
  is_printed = @announcer.is_due(verdict, @watcher)
  @announcer.note(verdict, @watcher.sampled_at, is_printed)
  is_printed
}

fn Watch.speaks(edit self) -> Bool { @prints(@watcher.verdict()) }

test "each still spell is announced once, even with no verdict between two of them" {
  has_verdict_between = each(false, true)
  var watch = Watch {}
  watch.see(reads("/m/score.ly", 0), seconds: 29)
  expect not watch.speaks()
  for offset in 0..3 {
    watch.see(reads("/m/score.ly", offset))
    if offset > 0 and has_verdict_between { expect not watch.speaks() }
    watch.see(reads("/m/score.ly", offset), seconds: 30)
    expect watch.speaks()
    watch.see(reads("/m/score.ly", offset), seconds: 30)
    expect not watch.speaks()
  }
}

test "a loop that follows growth is announced, even with no verdict between the two loops" {
  var watch = Watch {}
  watch.see_trips(40)
  expect watch.speaks()
  watch.see_trips(39)
  expect not watch.speaks()

  watch.see(writes("/m/score.pdf", 1))
  watch.see_trips(3)
  expect watch.speaks() and not watch.speaks()
}

// The watcher has seen both ends of the score, and its last sample showed something new.
fn stall_watch() -> Watch {
  var watch = Watch { watcher: Watcher.new(Rules { repeats: 3, patience: 30s, stall: 5s }) }
  for offset in [0, 100] { watch.see(reads("/m/score.ly", offset)) }
  watch
}

fn Watch.announces(edit self, verdict: Verdict) -> Bool {
  @watcher.verdict() == verdict and @speaks() and not @speaks()
}

test "each stall is announced once, even with no verdict between two of them" {
  has_verdict_between = each(false, true)
  var watch = stall_watch()
  for offset in 101..104 {
    watch.see(reads("/m/score.ly", 1), seconds: 4)
    if has_verdict_between { expect not watch.speaks() }
    watch.see(reads("/m/score.ly", 2))
    expect watch.announces(:stalled)
    watch.see(reads("/m/score.ly", 3), seconds: 20)
    expect not watch.speaks()
    watch.see(reads("/m/score.ly", offset))
    if has_verdict_between { expect watch.announces(:changing) }
  }
}

test "a still spell in a stall neither ends it nor begins another" {
  has_mere_change = each(false, true)
  var watch = stall_watch()
  watch.see(reads("/m/score.ly", 1), seconds: 5)
  expect watch.announces(:stalled)
  watch.see(reads("/m/score.ly", 1), seconds: 30)
  expect watch.announces(:unreadable)
  if has_mere_change {
    watch.see(reads("/m/score.ly", 2))
    expect watch.watcher.verdict() == :stalled and not watch.speaks()
  }

  watch.see(reads("/m/score.ly", 101))
  expect watch.announces(:changing)
}

test "a loop in a stall is announced, and so is its end" {
  var watch = stall_watch()
  watch.see(reads("/m/score.ly", 2), seconds: 5)
  expect watch.announces(:stalled)
  watch.see_trips(3)
  expect watch.watcher.verdict() is :looping(_) and watch.speaks()
  for offset in 10..50 { watch.see(reads("/m/score.ly", offset * 37 % 97)) }
  expect watch.announces(:stalled)
}

test "a loop that goes on isn't said to be over, whichever step is glimpsed out of its place" {
  (place, glimpsed) = (each(12..20), each(0..4))
  var watch = Watch {}
  for step in 0..24 {
    if step == place {
      watch.see(reads("/m/part{glimpsed}.ly", 0))
      expect not watch.speaks()
    }

    watch.see(reads("/m/part{step % 4}.ly", 0))
    if watch.speaks() { expect watch.watcher.verdict() is :looping(_) }
  }
}

test "a loop is over at once after growth, and otherwise when it has been lost for three trips" {
  var watch = Watch {}
  for offset in [100, 0] { watch.see(reads("/m/score.ly", offset)) }
  watch.see_trips(6)
  expect watch.speaks()
  if each(false, true) {
    watch.see(writes("/m/score.pdf", 1))
  } else {
    for offset in 10..50 { watch.see(reads("/m/score.ly", offset * 37 % 97)) }
  }

  expect watch.announces(:changing)
}

test "a lost loop with nothing new after it is said to be over once, after exactly three trips" {
  var watch = Watch {}
  watch.see_trips(10)
  expect watch.watcher.sampled_at == 20s and watch.speaks()
  for second in 21..=28 {
    watch.see(reads("/m/score.ly", 1))
    expect watch.prints(:changing) == (second == 26)
  }
}
