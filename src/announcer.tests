import ./examples { reads, writes }
import ./state { File, Sample }
import ./watcher { Rules }

data AnnouncerFixture {
  watcher: Watcher = Watcher.new(Rules { repeats: 3, patience: 30s }),
  announcer: Announcer = Announcer.new(),
}

fn AnnouncerFixture.see(edit self, file: File, seconds: Int = 1) {
  for _ in 0..seconds {
    @watcher.observe(Sample { files: [file] }, @watcher.sampled_at + 1s)
  }
}

fn AnnouncerFixture.see_trips(edit self, count: Int) {
  for step in 0..2 * count { @see(reads("/m/score.ly", step % 2)) }
}

fn AnnouncerFixture.prints(edit self, verdict: Verdict) -> Bool {
  is_printed = @announcer.is_due(verdict, @watcher)
  @announcer.note(verdict, @watcher.sampled_at, is_printed)
  is_printed
}

fn AnnouncerFixture.speaks(edit self) -> Bool { @prints(@watcher.verdict()) }

// The watcher has seen both ends of the score, and its last sample showed something new.
fn AnnouncerFixture.with_stall() -> AnnouncerFixture {
  var fixture = AnnouncerFixture {
    watcher: Watcher.new(Rules { repeats: 3, patience: 30s, stall: 5s }),
  }

  for offset in [0, 100] { fixture.see(reads("/m/score.ly", offset)) }
  fixture
}

fn AnnouncerFixture.announces(edit self, verdict: Verdict) -> Bool {
  @watcher.verdict() == verdict and @speaks() and not @speaks()
}

test "each still spell is announced once, even with no verdict between two of them" {
  has_verdict_between = each(false, true)
  var fixture = AnnouncerFixture {}
  fixture.see(reads("/m/score.ly", 0), seconds: 29)
  expect not fixture.speaks()
  for offset in 0..3 {
    fixture.see(reads("/m/score.ly", offset))
    if offset > 0 and has_verdict_between { expect not fixture.speaks() }
    fixture.see(reads("/m/score.ly", offset), seconds: 30)
    expect fixture.speaks()
    fixture.see(reads("/m/score.ly", offset), seconds: 30)
    expect not fixture.speaks()
  }
}

test "a loop that follows growth is announced, even with no verdict between the two loops" {
  var fixture = AnnouncerFixture {}
  fixture.see_trips(40)
  expect fixture.speaks()
  fixture.see_trips(39)
  expect not fixture.speaks()

  fixture.see(writes("/m/score.pdf", 1))
  fixture.see_trips(3)
  expect fixture.speaks() and not fixture.speaks()
}

test "each stall is announced once, even with no verdict between two of them" {
  has_verdict_between = each(false, true)
  var fixture = AnnouncerFixture.with_stall()
  for offset in 101..104 {
    fixture.see(reads("/m/score.ly", 1), seconds: 4)
    if has_verdict_between { expect not fixture.speaks() }
    fixture.see(reads("/m/score.ly", 2))
    expect fixture.announces(:stalled)
    fixture.see(reads("/m/score.ly", 3), seconds: 20)
    expect not fixture.speaks()
    fixture.see(reads("/m/score.ly", offset))
    if has_verdict_between { expect fixture.announces(:changing) }
  }
}

test "a still spell in a stall neither ends it nor begins another" {
  has_mere_change = each(false, true)
  var fixture = AnnouncerFixture.with_stall()
  fixture.see(reads("/m/score.ly", 1), seconds: 5)
  expect fixture.announces(:stalled)
  fixture.see(reads("/m/score.ly", 1), seconds: 30)
  expect fixture.announces(:unreadable)
  if has_mere_change {
    fixture.see(reads("/m/score.ly", 2))
    expect fixture.watcher.verdict() == :stalled and not fixture.speaks()
  }

  fixture.see(reads("/m/score.ly", 101))
  expect fixture.announces(:changing)
}

test "a loop in a stall is announced, and so is its end" {
  var fixture = AnnouncerFixture.with_stall()
  fixture.see(reads("/m/score.ly", 2), seconds: 5)
  expect fixture.announces(:stalled)
  fixture.see_trips(3)
  expect fixture.watcher.verdict() is :looping(_) and fixture.speaks()
  for offset in 10..50 { fixture.see(reads("/m/score.ly", offset * 37 % 97)) }
  expect fixture.announces(:stalled)
}

test "a loop that goes on isn't said to be over, whichever step is glimpsed out of its place" {
  (place, glimpsed) = (each(12..20), each(0..4))
  var fixture = AnnouncerFixture {}
  for step in 0..24 {
    if step == place {
      fixture.see(reads("/m/part{glimpsed}.ly", 0))
      expect not fixture.speaks()
    }

    fixture.see(reads("/m/part{step % 4}.ly", 0))
    if fixture.speaks() { expect fixture.watcher.verdict() is :looping(_) }
  }
}

test "a loop is over at once after growth, and otherwise when it has been lost for three trips" {
  var fixture = AnnouncerFixture {}
  for offset in [100, 0] { fixture.see(reads("/m/score.ly", offset)) }
  fixture.see_trips(6)
  expect fixture.speaks()
  if each(false, true) {
    fixture.see(writes("/m/score.pdf", 1))
  } else {
    for offset in 10..50 { fixture.see(reads("/m/score.ly", offset * 37 % 97)) }
  }

  expect fixture.announces(:changing)
}

test "a lost loop with nothing new after it is said to be over once, after exactly three trips" {
  var fixture = AnnouncerFixture {}
  fixture.see_trips(10)
  expect fixture.watcher.sampled_at == 20s and fixture.speaks()
  for second in 21..=28 {
    fixture.see(reads("/m/score.ly", 1))
    expect fixture.prints(:changing) == (second == 26)
  }
}
