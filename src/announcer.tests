import ./examples { reads, writes }
import ./state { File, Sample }
import ./watcher { Rules }

data Watch {
  watcher: Watcher = Watcher.new(Rules { repeats: 3, patience: 30s }),
  announcer: Announcer = Announcer.new(),
}

fn Watch.see(edit self, file: File, seconds: Int = 1) {
  for _ in 0..seconds {
    @watcher.observe(Sample { files: [file] }, @watcher.sampled_at + 1s)
  }
}

fn Watch.see_laps(edit self, count: Int) {
  for step in 0..2 * count { @see(reads("/m/score.ly", step % 2)) }
}

fn Watch.speaks(edit self) -> Bool { @announcer.should_print(@watcher.verdict(), @watcher) }

test "each still spell is announced once, even with no verdict between two of them" {
  has_verdict_between = each(false, true)
  var watch = Watch {}
  watch.see(reads("/m/score.ly", 0), seconds: 29)
  expect not watch.speaks()
  for offset in 0..3 {
    watch.see(reads("/m/score.ly", offset))
    if offset > 0 and has_verdict_between { expect not watch.speaks() }
    watch.see(reads("/m/score.ly", offset), seconds: 30)
    expect watch.speaks()
    watch.see(reads("/m/score.ly", offset), seconds: 30)
    expect not watch.speaks()
  }
}

test "a loop that follows growth is announced, even with no verdict between the two loops" {
  var watch = Watch {}
  watch.see_laps(40)
  expect watch.speaks()
  watch.see_laps(39)
  expect not watch.speaks()

  watch.see(writes("/m/score.pdf", 1))
  watch.see_laps(3)
  expect watch.speaks() and not watch.speaks()
}
