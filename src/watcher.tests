// Tests loops, growth, logs, still spells and memory. The watcher_*.tests files have the other
// subjects, and share these helpers.
import random
import ./examples { closed, reads, writes }
import ./names { Patterns }
import ./state { File, Finding }

pub fn new_watcher() -> Watcher {
  Watcher.new(Rules { naming: Naming { logs: Patterns.new(["*.log"]) }, repeats: 4, patience: 30s })
}

// Takes a sample, a second after the last one.
pub fn see(edit watcher: Watcher, files: [File], helpers: [Text] = []) {
  watcher.observe(Sample { files, helpers }, watcher.sampled_at + 1s)
}

// Takes a sample that has the same files as the last, and finds these in an output folder.
pub fn see_findings(edit watcher: Watcher, files: [File]) {
  found = files.map(file => Finding { file })
  watcher.observe(Sample { files: watcher.state?.files else [], found }, watcher.sampled_at + 1s)
}

pub fn see_trips(edit watcher: Watcher, count: Int) {
  for _ in 0..count {
    see(edit watcher, [writes("/m/score.pdf", 1200)])
    see(edit watcher, [reads("/m/score.ly", 40)], ["gs"])
    see(edit watcher, [writes("/m/score.pdf", 900)])
  }
}

// Streams through part of the score, and is caught at other offsets each time.
pub fn see_sweep(edit watcher: Watcher, from: Int, to: Int, others: [File], edit rng: random.Rng) {
  var offset = from + rng.below(1000)
  while offset < to {
    see(edit watcher, [reads("/m/score.ly", offset)] + others)
    offset += 750 + rng.below(500)
  }
}

// Thinks for a while, and is then caught in the middle of its output at each of these sizes.
pub fn see_burst(edit watcher: Watcher, sizes: [Int]) {
  for _ in 0..3 { see(edit watcher, [closed("/m/score.pdf", 100_000)]) }
  for size in sizes { see(edit watcher, [writes("/m/score.pdf", size)]) }
}

pub type Kind = exact | swept | glimpsed

// Goes once round a loop that only one of the three trails can show.
pub fn see_trip(edit watcher: Watcher, kind: Kind, edit rng: random.Rng) {
  match kind {
    :exact => see_trips(edit watcher, 1)
    :swept => see_sweep(edit watcher, 0, 8000, [], edit rng)
    :glimpsed => see_burst(edit watcher, [rng.below(100_000)])
  }
}

pub fn repeats_of(watcher: Watcher) -> Int? {
  if watcher.verdict() is :looping(found) { found.repeats } else { none }
}

pub fn last_shown_news(watcher: Watcher) -> (News, Duration)? { watcher.news.last_shown }

pub fn make_familiar(edit watcher: Watcher, state: State) { _ = watcher.familiar.note(state) }

type Small = Int where 0 <= it <= 2
data Glance { offset: Small, pdf_size: Small, log_size: u16 }

test "a loop is reported with its steps, its repeats and its timing" {
  var watcher = new_watcher()
  see_trips(edit watcher, 3)
  expect watcher.verdict() == :changing

  see_trips(edit watcher, 1)
  steps = [
    State { files: [writes("/m/score.pdf", 1200)] },
    State { files: [reads("/m/score.ly", 40)], helpers: ["gs"] },
    State { files: [writes("/m/score.pdf", 900)] },
  ].map(state => LoopStep { state, trips_seen: 4 })
  expect watcher.verdict() == :looping(Loop { steps, repeats: 4, began: 1s, trip_time: 3s })
  expect last_shown_news(watcher) == (:reached(writes("/m/score.pdf", 900)), 3s)
}

test "one slow trip doesn't change how often a loop is said to repeat" {
  var watcher = new_watcher()
  see_trips(edit watcher, 3)
  for _ in 0..20 { see(edit watcher, [writes("/m/score.pdf", 900)]) }
  see_trips(edit watcher, 3)
  expect watcher.verdict() is :looping(found) and found.trip_time == 3s
}

test "a new greatest size resets the suspicion" {
  var watcher = new_watcher()
  see_trips(edit watcher, 50)
  see(edit watcher, [writes("/m/score.pdf", 1201)])
  expect watcher.verdict() == :changing
  expect last_shown_news(watcher) == (:grew(writes("/m/score.pdf", 1201)), 151s)

  see_trips(edit watcher, 3)
  expect repeats_of(watcher) is none
  see_trips(edit watcher, 1)
  expect repeats_of(watcher) == 4
}

test "after growth, the verdicts are those of a watch that has just begun" {
  kind = each(Kind.all)
  var veteran = new_watcher(), newcomer = new_watcher(), rng = random.new(each(0..5))
  for _ in 0..20 { see_trip(edit veteran, kind, edit rng) }
  expect repeats_of(veteran) is not none

  // The newcomer knows the same sizes and offsets, and nothing else. The veteran has a sweep or a
  // glimpse pending.
  newcomer.observe(Sample { files: [closed("/m/score.pdf", 100_000)] }, veteran.sampled_at - 1s)
  see(edit newcomer, [])
  newcomer.familiar = veteran.familiar
  grown = [writes("/m/score.pdf", 100_001)]
  see(edit veteran, grown)
  see(edit newcomer, grown)
  for _ in 0..20 {
    expect veteran.verdict() == newcomer.verdict()
    var same_rng = copy rng
    see_trip(edit newcomer, kind, edit same_rng)
    see_trip(edit veteran, kind, edit rng)
  }

  expect repeats_of(veteran) is not none
}

test "a growing file hides a loop unless it's marked as a log" {
  name = each("/m/run.log", "/m/run.txt")
  var watcher = new_watcher()
  for step in 0..20 {
    see(edit watcher, [reads("/m/score.ly", step % 2), writes(name, 10 * step)])
  }

  expect repeats_of(watcher) == if name == "/m/run.log" { 10 } else { none }
}

test "what a log does never changes the verdict" (glances: List<Glance>) {
  var with_log = new_watcher(), without_log = new_watcher()
  for glance in glances + glances + glances + glances + glances {
    files = [reads("/m/score.ly", glance.offset), writes("/m/score.pdf", glance.pdf_size)]
    see(
      edit with_log,
      files + [writes("/m/run.log", glance.log_size + with_log.sampled_at.seconds())],
    )
    see(edit without_log, files)
  }

  expect with_log.verdict() == without_log.verdict()
}

test "a process that never changes, or only logs, is unreadable" {
  var watcher = new_watcher()
  for step in 0..100 {
    see(edit watcher, [writes("/m/score.pdf", 900), writes("/m/run.log", step)], ["gs"])
    expect watcher.verdict() == :unreadable and last_shown_news(watcher) is none
  }
}

test "any one change starts the patience again" {
  files = [reads("/m/score.ly", 7), closed("/m/score.pdf", 900)]
  changed = each(
    Sample { files: [reads("/m/score.ly", 8), files[1]] },
    Sample { files: [reads("/m/other.ly", 7), files[1]] },
    Sample { files: [files[0], closed("/m/score.pdf", 899)] },
    Sample { files: [files[0], closed("/m/score.pdf", 901)] },
    Sample { files: [files[0]] },
    Sample { files: files + [files[0]] },
    Sample { files, helpers: ["gs"] },
  )

  var watcher = new_watcher()
  for sample in [Sample { files }, changed, Sample { files }] {
    is_first = watcher.state is none
    for second in 0..40 {
      see(edit watcher, sample.files, sample.helpers)
      expect watcher.verdict() == if is_first or second >= 30 { :unreadable } else { :changing }
    }
  }
}

test "a slow loop is over after three of its trips, whichever trail showed it" {
  kind = each(Kind.all)
  var watcher = Watcher.new(Rules { repeats: 4, patience: 1s }), rng = random.new(1)
  for _ in 0..20 { see_trip(edit watcher, kind, edit rng) }
  :looping(found) = watcher.verdict() else panic("no loop was found")
  see(edit watcher, [])
  for _ in 0..found.trip_time.seconds() * 3 { see(edit watcher, []) }
  expect watcher.verdict() == :unreadable
}

test "a loop that stops turning becomes unreadable" {
  var watcher = new_watcher()
  see_trips(edit watcher, 5)
  for _ in 0..29 { see(edit watcher, [writes("/m/score.pdf", 900)]) }
  expect repeats_of(watcher) == 5
  see(edit watcher, [writes("/m/score.pdf", 900)])
  expect watcher.verdict() == :unreadable
}

test "a loop whose steps outlast the patience is still a loop" {
  var watcher = new_watcher()
  for second in 0..800 { see(edit watcher, [reads("/m/score.ly", second / 100 % 2)]) }
  expect repeats_of(watcher) == 4

  // Its last step began at 701s, and a trip takes 200s.
  while watcher.sampled_at < 1300s { see(edit watcher, [reads("/m/score.ly", 1)]) }
  expect repeats_of(watcher) == 4
  see(edit watcher, [reads("/m/score.ly", 1)])
  expect watcher.verdict() == :unreadable
}

test "new states can't fill the memory, and a loop after them is still counted in full" {
  var watcher = Watcher.new(Rules { repeats: 4, patience: 30s, history_bytes: 10_000 })
  for page in 0..1000 {
    see(edit watcher, [reads("/m/page{page}", 0)])
    expect watcher.trail.visits.size < 100
  }

  see_trips(edit watcher, 1000)
  expect repeats_of(watcher) == 1000
}

test "new command lines can't fill the memory" {
  var watcher = Watcher.new(Rules { repeats: 4, patience: 30s, history_bytes: 10_000 })
  for page in 0..100 {
    see(edit watcher, [], ["gs {page} " + "x".repeat(1000)])
    expect watcher.trail.visits.size <= 10
  }
}
