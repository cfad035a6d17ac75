import ./examples { reads, writes }
import ./names { Patterns }
import ./state { File }

fn new_watcher() -> Watcher {
  Watcher.new(Rules { naming: Naming { logs: Patterns.new(["*.log"]) }, repeats: 4, patience: 30s })
}

// Takes a sample, a second after the last one.
fn Watcher.see(edit self, files: [File], helpers: [Text] = []) {
  @observe(Sample { files, helpers }, @sampled_at + 1s)
}

fn Watcher.see_laps(edit self, count: Int) {
  for _ in 0..count {
    @see([writes("/m/score.pdf", 1200)])
    @see([reads("/m/score.ly", 40)], ["gs"])
    @see([writes("/m/score.pdf", 900)])
  }
}

fn Watcher.repeats(self) -> Int? {
  if @verdict() is :looping(found) { found.repeats } else { none }
}

test "a loop is reported with its steps, its repeats and its timing" {
  var watcher = new_watcher()
  watcher.see_laps(3)
  expect watcher.verdict() == :changing

  watcher.see_laps(1)
  steps = [
    State { files: [writes("/m/score.pdf", 1200)] },
    State { files: [reads("/m/score.ly", 40)], helpers: ["gs"] },
    State { files: [writes("/m/score.pdf", 900)] },
  ].map(state => LoopStep { state, laps_seen: 4 })
  expect watcher.verdict() == :looping(Loop { steps, repeats: 4, began: 1s, lap_time: 3s })
  expect watcher.news == (:reached(writes("/m/score.pdf", 900)), 3s)
}

test "a new greatest size resets the suspicion" {
  var watcher = new_watcher()
  watcher.see_laps(50)
  watcher.see([writes("/m/score.pdf", 1201)])
  expect watcher.verdict() == :changing
  expect watcher.news == (:grew(writes("/m/score.pdf", 1201)), 151s)

  watcher.see_laps(3)
  expect watcher.repeats() is none
  watcher.see_laps(1)
  expect watcher.repeats() == 4
}

test "a growing file hides a loop unless it's marked as a log" {
  name = each("/m/run.log", "/m/run.txt")
  var watcher = new_watcher()
  for step in 0..20 {
    watcher.see([reads("/m/score.ly", step % 2), writes(name, 10 * step)])
  }

  expect watcher.repeats() == if name == "/m/run.log" { 10 } else { none }
}

test "a fresh temporary file in each lap is neither growth nor news" {
  var watcher = new_watcher()
  for lap in 0..6 {
    watcher.see([writes("/tmp/draft-{lap}.ps", 500)])
    watcher.see([], ["gs /tmp/draft-{lap}.ps"])
  }

  expect watcher.repeats() == 6
  expect watcher.news == (:started("gs /tmp/draft-*.ps"), 2s)
}

test "a process that never changes, or only logs, is unreadable" {
  var watcher = new_watcher()
  for step in 0..100 {
    watcher.see([writes("/m/score.pdf", 900), writes("/m/run.log", step)], ["gs"])
    expect watcher.verdict() == :unreadable and watcher.news is none
  }
}

test "a loop that stops turning becomes unreadable" {
  var watcher = new_watcher()
  watcher.see_laps(5)
  for _ in 0..29 { watcher.see([writes("/m/score.pdf", 900)]) }
  expect watcher.repeats() == 5
  watcher.see([writes("/m/score.pdf", 900)])
  expect watcher.verdict() == :unreadable
}

test "a loop whose steps outlast the patience is still a loop" {
  var watcher = new_watcher()
  for second in 0..800 { watcher.see([reads("/m/score.ly", second / 100 % 2)]) }
  expect watcher.repeats() == 4
}

type Small = Int where 0 <= it <= 2
data Glance { offset: Small, pdf_size: Small, log_size: u16 }

test "what a log does never changes the verdict" (glances: List<Glance>) {
  var with_log = new_watcher(), without_log = new_watcher()
  for glance in glances + glances + glances + glances + glances {
    files = [reads("/m/score.ly", glance.offset), writes("/m/score.pdf", glance.pdf_size)]
    with_log.see(files + [writes("/m/run.log", glance.log_size + with_log.sampled_at.seconds())])
    without_log.see(files)
  }

  expect with_log.verdict() == without_log.verdict()
}
