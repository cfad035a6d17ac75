import random
import ./examples { closed, reads, writes }
import ./jobs { Rest, Watch, turn, wander }
import ./names { Patterns }
import ./state { File }

fn new_watcher() -> Watcher {
  Watcher.new(Rules { naming: Naming { logs: Patterns.new(["*.log"]) }, repeats: 4, patience: 30s })
}

// Takes a sample, a second after the last one.
fn Watcher.see(edit self, files: [File], helpers: [Text] = []) {
  @observe(Sample { files, helpers }, @sampled_at + 1s)
}

fn Watcher.see_trips(edit self, count: Int) {
  for _ in 0..count {
    @see([writes("/m/score.pdf", 1200)])
    @see([reads("/m/score.ly", 40)], ["gs"])
    @see([writes("/m/score.pdf", 900)])
  }
}

fn Watcher.repeats(self) -> Int? {
  if @verdict() is :looping(found) { found.repeats } else { none }
}

test "a loop is reported with its steps, its repeats and its timing" {
  var watcher = new_watcher()
  watcher.see_trips(3)
  expect watcher.verdict() == :changing

  watcher.see_trips(1)
  steps = [
    State { files: [writes("/m/score.pdf", 1200)] },
    State { files: [reads("/m/score.ly", 40)], helpers: ["gs"] },
    State { files: [writes("/m/score.pdf", 900)] },
  ].map(state => LoopStep { state, trips_seen: 4 })
  expect watcher.verdict() == :looping(Loop { steps, repeats: 4, began: 1s, trip_time: 3s })
  expect watcher.news.last_shown == (:reached(writes("/m/score.pdf", 900)), 3s)
}

test "one slow trip doesn't change how often a loop is said to repeat" {
  var watcher = new_watcher()
  watcher.see_trips(3)
  for _ in 0..20 { watcher.see([writes("/m/score.pdf", 900)]) }
  watcher.see_trips(3)
  expect watcher.verdict() is :looping(found) and found.trip_time == 3s
}

test "a new greatest size resets the suspicion" {
  var watcher = new_watcher()
  watcher.see_trips(50)
  watcher.see([writes("/m/score.pdf", 1201)])
  expect watcher.verdict() == :changing
  expect watcher.news.last_shown == (:grew(writes("/m/score.pdf", 1201)), 151s)

  watcher.see_trips(3)
  expect watcher.repeats() is none
  watcher.see_trips(1)
  expect watcher.repeats() == 4
}

type Kind = exact | swept | glimpsed

// Goes once round a loop that only one of the three trails can show.
fn Watcher.see_trip(edit self, kind: Kind, edit rng: random.Rng) {
  match kind {
    :exact => @see_trips(1)
    :swept => @see_sweep(0, 8000, [], edit rng)
    :glimpsed => @see_burst([rng.below(100_000)])
  }
}

test "after growth, the verdicts are those of a watch that has just begun" {
  kind = each(Kind.all)
  var veteran = new_watcher(), newcomer = new_watcher(), rng = random.new(each(0..5))
  for _ in 0..20 { veteran.see_trip(kind, edit rng) }
  expect veteran.repeats() is not none

  // The newcomer knows the same sizes and offsets, and nothing else. The veteran has a sweep or a
  // glimpse pending.
  newcomer.observe(Sample { files: [closed("/m/score.pdf", 100_000)] }, veteran.sampled_at - 1s)
  newcomer.see([])
  newcomer.familiar = veteran.familiar
  grown = [writes("/m/score.pdf", 100_001)]
  veteran.see(grown)
  newcomer.see(grown)
  for _ in 0..20 {
    expect veteran.verdict() == newcomer.verdict()
    var same_rng = copy rng
    newcomer.see_trip(kind, edit same_rng)
    veteran.see_trip(kind, edit rng)
  }

  expect veteran.repeats() is not none
}

test "a growing file hides a loop unless it's marked as a log" {
  name = each("/m/run.log", "/m/run.txt")
  var watcher = new_watcher()
  for step in 0..20 {
    watcher.see([reads("/m/score.ly", step % 2), writes(name, 10 * step)])
  }

  expect watcher.repeats() == if name == "/m/run.log" { 10 } else { none }
}

test "a fresh temporary file in each trip is neither growth nor news" {
  var watcher = new_watcher()
  for trip in 0..6 {
    watcher.see([writes("/tmp/draft-{trip}.ps", 500)])
    watcher.see([], ["gs /tmp/draft-{trip}.ps"])
  }

  expect watcher.repeats() == 6
  expect watcher.news.last_shown == (:started("gs /tmp/draft-*.ps"), 2s)
}

test "a process that never changes, or only logs, is unreadable" {
  var watcher = new_watcher()
  for step in 0..100 {
    watcher.see([writes("/m/score.pdf", 900), writes("/m/run.log", step)], ["gs"])
    expect watcher.verdict() == :unreadable and watcher.news.last_shown is none
  }
}

test "any one change starts the patience again" {
  files = [reads("/m/score.ly", 7), closed("/m/score.pdf", 900)]
  changed = each(
    Sample { files: [reads("/m/score.ly", 8), files[1]] },
    Sample { files: [reads("/m/other.ly", 7), files[1]] },
    Sample { files: [files[0], closed("/m/score.pdf", 899)] },
    Sample { files: [files[0], closed("/m/score.pdf", 901)] },
    Sample { files: [files[0]] },
    Sample { files: files + [files[0]] },
    Sample { files, helpers: ["gs"] },
  )

  var watcher = new_watcher()
  for sample in [Sample { files }, changed, Sample { files }] {
    is_first = watcher.state is none
    for second in 0..40 {
      watcher.see(sample.files, sample.helpers)
      expect watcher.verdict() == if is_first or second >= 30 { :unreadable } else { :changing }
    }
  }
}

test "a slow loop is over after three of its trips, whichever trail showed it" {
  kind = each(Kind.all)
  var watcher = Watcher.new(Rules { repeats: 4, patience: 1s }), rng = random.new(1)
  for _ in 0..20 { watcher.see_trip(kind, edit rng) }
  :looping(found) = watcher.verdict() else panic("no loop was found")
  watcher.see([])
  for _ in 0..found.trip_time.seconds() * 3 { watcher.see([]) }
  expect watcher.verdict() == :unreadable
}

test "a loop that stops turning becomes unreadable" {
  var watcher = new_watcher()
  watcher.see_trips(5)
  for _ in 0..29 { watcher.see([writes("/m/score.pdf", 900)]) }
  expect watcher.repeats() == 5
  watcher.see([writes("/m/score.pdf", 900)])
  expect watcher.verdict() == :unreadable
}

test "a loop whose steps outlast the patience is still a loop" {
  var watcher = new_watcher()
  for second in 0..800 { watcher.see([reads("/m/score.ly", second / 100 % 2)]) }
  expect watcher.repeats() == 4

  // Its last step began at 701s, and a trip takes 200s.
  while watcher.sampled_at < 1300s { watcher.see([reads("/m/score.ly", 1)]) }
  expect watcher.repeats() == 4
  watcher.see([reads("/m/score.ly", 1)])
  expect watcher.verdict() == :unreadable
}

// Streams through part of the score, and is caught at other offsets each time.
fn Watcher.see_sweep(edit self, from: Int, to: Int, others: [File], edit rng: random.Rng) {
  var offset = from + rng.below(1000)
  while offset < to {
    @see([reads("/m/score.ly", offset)] + others)
    offset += 750 + rng.below(500)
  }
}

test "a loop that streams through a file is found, though no offset repeats" {
  var watcher = new_watcher(), rng = random.new(each(0..10))
  length = each(6000, 50_000)
  has_helper = each(false, true)

  // Until the ends of the file have been seen, a trip may be caught further out than any before.
  knows_ends = each(true, false)
  if knows_ends {
    _ = watcher.familiar.note(State { files: [0, length].map(end => reads("/m/score.ly", end)) })
  }

  for trip in 0..if knows_ends { 8 } else { 16 } {
    expect (watcher.repeats() else 0) <= trip
    watcher.see_sweep(0, length, [], edit rng)
    if has_helper { watcher.see([], ["gs"]) }
    if trip >= 7 and watcher.repeats() is some(repeats) {
      expect repeats == trip
      return
    }
  }

  panic("no loop was found")
}

test "sweeps that move along, or that go with progress in another file, aren't a loop" {
  var sliding = new_watcher(), joining = new_watcher(), rng = random.new(each(0..5))
  for trip in 0..30 {
    sliding.see_sweep(2000 * trip, 2000 * trip + 50_000, [], edit rng)
    joining.see_sweep(0, 10_000, [reads("/m/parts", trip)], edit rng)
    expect sliding.repeats() is none and joining.repeats() is none
  }
}

test "a job that reads an index, and then seeks to its next record, isn't a loop" {
  var watcher = Watcher.new(Rules { repeats: each(7, 10), patience: 30s })
  direction = each(1, -1)
  for trip in 0..60 {
    for offset in [0, 100, 200, 500_000 + direction * 1000 * trip] {
      watcher.see([reads("/m/parts.db", offset)])
    }

    expect watcher.repeats() is none
  }
}

test "a job that seeks to its next record while it streams through a font isn't a loop" {
  var watcher = Watcher.new(Rules { repeats: 10, patience: 30s }), rng = random.new(1)
  for trip in 0..60 {
    for block in 0..6 {
      record = if block < 3 { 0 } else { 500_000 + 1000 * trip }
      watcher.see([
        reads("/m/font.otf", 1000 * block + rng.below(500)),
        reads("/m/parts.db", record),
      ])
    }

    expect watcher.repeats() is none
  }
}

test "sweeps that start or end a little further on each time aren't a loop" {
  var watcher = Watcher.new(Rules { repeats: 10, patience: 30s }), rng = random.new(each(0..3))
  (start_gain, end_gain) = each((50, 0), (0, 50))
  for trip in 0..100 {
    (start, end) = (start_gain * trip, 20_000 + end_gain * trip)
    watcher.see([reads("/m/score.ly", start)])
    watcher.see_sweep(start, end, [], edit rng)
    watcher.see([reads("/m/score.ly", end)])
    expect watcher.repeats() is none
  }
}

test "a job that was creeping along is caught once it sticks" {
  var watcher = Watcher.new(Rules { repeats: 10, patience: 30s }), rng = random.new(each(0..3))
  for trip in 0..=41 {
    end = 20_000 + 10 * min(trip, 30)
    watcher.see_sweep(0, end, [], edit rng)
    watcher.see([reads("/m/score.ly", end)])

    // Trip 30 was the last to get further, and a sweep only counts once the next has begun.
    expect (watcher.repeats() is not none) == (trip == 41)
  }
}

test "reading a file at random isn't a loop" {
  var watcher = Watcher.new(Rules { repeats: 10, patience: 30s }), rng = random.new(each(0..3))
  for _ in 0..1500 {
    watcher.see([reads("/m/fonts.db", rng.below(1_000_000))])
    expect watcher.repeats() is none
  }
}

// Thinks for a while, and is then caught in the middle of its output at each of these sizes.
fn Watcher.see_burst(edit self, sizes: [Int]) {
  for _ in 0..3 { @see([closed("/m/score.pdf", 100_000)]) }
  for size in sizes { @see([writes("/m/score.pdf", size)]) }
}

test "a loop that thinks and then writes briefly is found, however often the write is caught" {
  var watcher = Watcher.new(Rules { repeats: 10, patience: 30s }), rng = random.new(each(0..10))
  gap = each(150_000, 70_000, 40_000, 28_000, 22_000)
  for trip in 1..=80 {
    var sizes = List<Int>(), size = rng.below(gap)
    while size < 100_000 {
      sizes.push(size)
      size += gap
    }

    watcher.see_burst(sizes)
    if watcher.repeats() is some(repeats) {
      expect repeats <= trip
      return
    }
  }

  panic("no loop was found")
}

test "offsets that a process stays at are exact, so visiting them in no order isn't a loop" {
  var watcher = Watcher.new(Rules { repeats: 10, patience: 30s }), rng = random.new(each(0..3))
  for _ in 0..100 {
    record = reads("/m/parts.db", rng.below(1_000_000))
    watcher.see([record])
    watcher.see([record])
    watcher.see([], ["gs"])
    expect watcher.repeats() is none
  }
}

test "brief writes that creep along aren't a loop, even on a second pass" {
  var watcher = Watcher.new(Rules { repeats: 10, patience: 30s })
  direction = each(1, -1)
  for trip in 0..100 {
    size = 50_000 + direction * 100 * (trip % 50) + trip / 50
    watcher.see_burst([size, size + 30])
    expect watcher.repeats() is none
  }
}

// One round of a job with these files open. Each is caught at random offsets, apart from the one
// numbered `steady`, which gets to `record`.
fn Watcher.see_round(
  edit self,
  kind: Kind,
  file_count: Size,
  steady: Size,
  record: Int,
  edit rng: random.Rng,
) {
  for _ in 0..2 { @see([]) }
  blocks = if kind is :swept { 6 } else { 1 }
  for block in 0..blocks {
    @see(List.filled_by(file_count, file => {
      if file != steady { return reads("/m/part{file}", 1000 * block + rng.below(500)) }
      reads("/m/part{file}", if block == blocks - 1 { record } else { 0 })
    }))
  }
}

test "progress in any one file keeps a job from being a loop, until it stops" {
  (kind, direction) = (each(Kind.swept, Kind.glimpsed), each(1, -1))
  file_count = each(1, 2, 3)
  steady = each(0..file_count)
  var watcher = Watcher.new(Rules { repeats: 10, patience: 30s }), rng = random.new(each(0..10))

  // An earlier pass has been to both ends, so no record is new ground.
  for record in [0, 1_000_000] {
    watcher.see_round(kind, file_count, steady, record, edit rng)
  }

  for trip in 0..30 {
    watcher.see_round(kind, file_count, steady, 500_000 + direction * 1000 * trip, edit rng)
    expect watcher.repeats() is none
  }

  for _ in 0..200 {
    watcher.see_round(kind, file_count, steady, 500_000, edit rng)
    if watcher.repeats() is not none { return }
  }

  panic("no loop was found")
}

test "offsets from one end of their range to the other are handled" {
  var watcher = new_watcher()
  for _ in 0..5 {
    for offset in [Int.min_value(), 0, 1, Int.max_value()] {
      watcher.see([reads("/dev/shm/mem", offset)])
    }
  }

  expect watcher.repeats() == 5
}

test "new states can't fill the memory, and a loop after them is still counted in full" {
  var watcher = Watcher.new(Rules { repeats: 4, patience: 30s, history_bytes: 10_000 })
  for page in 0..1000 {
    watcher.see([reads("/m/page{page}", 0)])
    expect watcher.trail.visits.size < 100
  }

  watcher.see_trips(1000)
  expect watcher.repeats() == 1000
}

test "nor can new command lines fill the memory" {
  var watcher = Watcher.new(Rules { repeats: 4, patience: 30s, history_bytes: 10_000 })
  for page in 0..100 {
    watcher.see([], ["gs {page} " + "x".repeat(1000)])
    expect watcher.trail.visits.size <= 10
  }
}

type Small = Int where 0 <= it <= 2
data Glance { offset: Small, pdf_size: Small, log_size: u16 }

test "what a log does never changes the verdict" (glances: List<Glance>) {
  var with_log = new_watcher(), without_log = new_watcher()
  for glance in glances + glances + glances + glances + glances {
    files = [reads("/m/score.ly", glance.offset), writes("/m/score.pdf", glance.pdf_size)]
    with_log.see(files + [writes("/m/run.log", glance.log_size + with_log.sampled_at.seconds())])
    without_log.see(files)
  }

  expect with_log.verdict() == without_log.verdict()
}

type LoopSize = Int where 3 <= it <= 12

// The least that has to be supposed for `seen` to be this loop: one for each of its steps, one for
// each miss, and two for each stray.
fn suppositions(ring: [Int], seen: [Int]) -> Int {
  var totals = List.filled(ring.size, Int(ring.size))  // by the place in the ring that comes next
  for step in seen {
    var next = totals.map(total => total + 2)
    for place, total in totals {
      missed = (ring[place..] + ring[..place]).find(step) else break
      after = (place + missed + 1) % ring.size
      next[after] = min(next[after], total + missed)
    }

    totals = next
  }

  totals.min() else panic("a loop has steps")
}

// Misses can fall into a pattern: "a b c, b c, a b c, b c" is also two trips of a longer loop. This
// returns true if one, two or three of the trips make a loop that fits as well as the first does.
fn has_rival(trips: [List<Int>]) -> Bool {
  var seen = trips.join([])
  seen.dedup()
  kinds = Set.of(trips).into_list()
  pairs = kinds.flat_map(first => kinds.map(second => first + second))
  triples = pairs.flat_map(pair => kinds.map(third => pair + third))
  (kinds[1..] + pairs + triples).any(
    rival => suppositions(rival, seen) <= suppositions(trips[0], seen)
  )
}

// The steps are drawn at random. About half of the first 13 trips miss one of them. Trips are
// counted back from the latest step, so the count is checked after a whole trip. Returns that
// trip's number.
fn trips_to_find(size: LoopSize, seed: u32) -> Int {
  var watcher = Watcher.new(Rules {
    naming: Naming { logs: Patterns.new(["*.log"]) },
    repeats: 10,
    patience: 30s,
  })

  var rng = random.new(seed)
  steps = List.filled_by(size, step => State {
    files: [reads("/m/part{rng.below(3)}", 100 * rng.below(5) + step)],
    helpers: if rng.below(2) == 0 { ["gs"] } else { [] },
  })

  var countable = 0, previous = size, trips = List<List<Int>>()
  loop {
    trip = trips.size + 1
    missed = if trip == 1 or trip >= 13 { size } else { rng.below(2 * size) }
    trips.push(List.filled_by(size, at => Int(at)).filter(at => at != missed))

    // To an observer, "a b" and then "b c" is a single trip.
    if not (size == 3 and previous == 2 and missed == 0) { countable += 1 }
    previous = missed
    draft = "/tmp/draft-{rng.below(1_000_000)}.ps"
    for at, step in steps {
      if at == missed { continue }
      log = writes("/m/run-{trip}.log", watcher.sampled_at.seconds())
      watcher.see(step.files + [writes(draft, 50), log], step.helpers.map(name => "{name} {draft}"))
      expect (watcher.repeats() else 0) <= trip
    }

    if trip < 13 { continue }
    if watcher.verdict() is :looping(found)
        and found.steps.map(step => step.state.files[0]) == steps.map(step => step.files[0]) {
      expect found.repeats == countable
      return trip
    }

    // By rule 1, the samples have to show ten trips, whichever loop they came from.
    expect countable < 10 or has_rival(trips)
  }
}

test "any loop is found and counted, despite misses, fresh names and logs" (
  size: LoopSize,
  seed: u32,
) {
  _ = trips_to_find(size, seed)
}

// Its first 13 trips are "a b c" with seven steps missed, or under seven of "a b c b c" with four.
test "a loop whose misses make it look like a longer one is found once they no longer do" {
  expect trips_to_find(3, 468_539_967) == 14
}

// Passes briefly over an index, and then rests at a record.
fn record_round(record: Int) -> List<Rest> {
  index = List.filled_by(10, at => Rest { files: [reads("/m/parts.db", 1000 * at)], length: 50ms })
  index + [Rest { files: [reads("/m/parts.db", record)], length: 200ms }]
}

test "a job that reaches a later record in every round isn't a loop, at any --repeats" {
  set_time_limit(120s)
  var watch = Watch.new(each(2, 3, 5, 7, 10), seed: each(0..3))
  for round in 1..=57 {
    expect watch.run(record_round(100_000 + 5000 * round)) is none
  }
}

test "that job is a loop once it stays at one record" {
  var watch = Watch.new(each(3, 10), seed: each(0..3))
  for round in 1..=20 {
    expect watch.run(record_round(100_000 + 5000 * round)) is none
  }

  expect watch.run(List.filled(20, record_round(200_000)).join([])) is not none
}

test "the first trip's news doesn't hold a loop back" {
  repeats = each(2, 3, 10)
  var watch = Watch.new(repeats, seed: 1)
  expect watch.run(List.filled(repeats, turn()).join([]))?.repeats == repeats
}

type Novelty = higher_offset | lower_offset | file | helper

fn something_new(novelty: Novelty, round: Int) -> Rest {
  match novelty {
    :higher_offset => Rest { files: [reads("/m/parts.db", 600_000 + 10 * round)] }
    :lower_offset => Rest { files: [reads("/m/parts.db", 400_000 - 10 * round)] }
    :file => Rest { files: [reads("/m/part{round}.ly", 0)] }
    :helper => Rest { files: [], helpers: ["gs page{round}.ps"] }
  }
}

type FewRepeats = Int where 2 <= it <= 10

// A round has steps that are sure to be seen and steps that may be missed, and the new thing comes
// anywhere among them. Any minority of the rounds may have nothing new.
test "no job is a loop while most of its latest rounds show something new" (
  repeats: FewRepeats,
  size: LoopSize,
  novelty: Novelty,
  seed: u32,
) {
  var watch = Watch.new(repeats, seed), rng = random.new(seed)
  (place, idle_rounds) = (rng.below(size + 1), rng.below((repeats + 1) / 2))

  // A round that's mostly missed isn't a trip, which could leave the idle ones in the majority.
  brief = if idle_rounds == 0 { 50ms } else { 65ms }
  usual = List.filled_by(size, at => Rest {
    files: [reads("/m/parts.db", 500_000 + 1000 * at)],
    length: if rng.below(3) == 0 { 150ms } else { brief },
  })

  for round in 0..repeats + 8 {
    is_idle = round % repeats >= repeats - idle_rounds
    extra: List<Rest> = if is_idle { [] } else { [something_new(novelty, round)] }
    expect watch.run(usual[..place] + extra + usual[place..]) is none
  }
}

// The seek is so long a move that the two halves of the index would pass for the same stretch.
test "nor is a job that seeks to its next record halfway through its index" {
  var watch = Watch.new(each(2, 3, 10), seed: each(0..3))
  novelty = each(Novelty.higher_offset, Novelty.lower_offset)
  index = List.filled_by(12, at => Rest {
    files: [reads("/m/parts.db", 500_000 + 1000 * at)],
    length: 70ms,
  })

  for round in 0..20 {
    expect watch.run(index[..6] + [something_new(novelty, round)] + index[6..]) is none
  }
}

// Has an output open at this size, between two turns.
fn writing(name: Str, size: Int) -> List<Rest> {
  [Rest { files: [reads("/m/score.ly", 8192), writes(name, size)] }]
}

test "a growing output isn't hidden by a larger one whose name is masked alike" {
  temporary = Patterns.new(if each(false, true) { ["tmp/*.pdf"] } else { [] })
  var watch = Watch.new(10, seed: 1, Naming { temporary })
  _ = watch.run(writing("/m/tmp/Score.pdf", 90_000))
  for growth in 1..=12 {
    expect watch.run(List.filled(4, turn()).join([])) is none
    expect watch.run(writing("/m/tmp/Violin.pdf", 100 * growth)) is none
  }

  stopped_at = watch.job_time
  expect watch.watcher.find_last_news()?.0 == :grew(closed("/m/tmp/Violin.pdf", 1200))
  expect watch.run(List.filled(9, turn()).join([])) is none
  found = watch.run(turn() + turn()) else panic("no loop was found")
  expect found.repeats == 10 and found.began >= stopped_at - 250ms
}

test "a scratch file that grows within its trip doesn't hide a loop" {
  var watch = Watch.new(10, seed: each(0..3))
  rounds = List.filled_by(
    11,
    n => writing("/m/tmp/S{n}x.ps", 100) + turn() + writing("/m/tmp/S{n}x.ps", 200),
  )
  expect watch.run(rounds.join([]))?.repeats == 10
  expect watch.watcher.find_last_news() is some((_, time)) and time < 2s
}

// Each has a larger neighbor that's masked alike, by the guess or by --temp.
table Disguise | file: Str {
  capitals     | "/m/tmp/#.pdf"
  folder       | "/tmp/job-#/out.pdf"
  unfinished   | "/m/score.#.part"
  by_pattern   | "/m/draft-#.pdf"
}

type Period = Int where 1 <= it <= 6

test "whatever an old output is called, no trip from before its last growth counts" (
  disguise: Disguise,
  repeats: FewRepeats,
  period: Period,
  is_seen_open: Bool,
  seed: u32,
) {
  var watch = Watch.new(repeats, seed, Naming { temporary: Patterns.new(["draft-*"]) })
  name = disguise.file.replace("#", "B")
  _ = watch.run(
    writing(disguise.file.replace("#", "A"), 90_000) + writing(name, 1) + turn() + turn()
  )
  for size in 2..6 {
    grew_at = watch.job_time
    file = if is_seen_open { writes(name, size) } else { closed(name, size) }
    _ = watch.run([Rest { files: [reads("/m/score.ly", 8192), file] }])
    for _ in 0..period {
      if watch.watcher.verdict() is :looping(found) { expect found.began >= grew_at }
      _ = watch.run(turn())
    }
  }

  _ = watch.run(List.filled(repeats, turn()).join([]))
  expect watch.watcher.repeats() is not none
}

// A file may last from the start of one round to the start of the next.
test "files that last no more than a trip can't hide a loop, however uneven its trips are" (
  disguise: Disguise,
  seed: u32,
) {
  var watch = Watch.new(10, seed, Naming { temporary: Patterns.new(["draft-*"]) })
  var rng = random.new(seed)
  _ = watch.run(writing(disguise.file.replace("#", "A"), 900))
  (size, has_overlap) = (2 + rng.below(4), rng.below(2) == 0)
  for round in 0..12 {
    pace = 100ms * (1 + rng.below(5))
    for step in 0..size {
      var files: List<File> = [writes(disguise.file.replace("#", "{round + 1}"), 100 * (step + 1))]
      if has_overlap and step == 0 {
        files.push(closed(disguise.file.replace("#", "{round}"), 900))
      }

      _ = watch.run([Rest { files, length: pace }])
    }
  }

  expect watch.watcher.repeats() == 12
}

fn Watcher.find(edit self, files: [File]) {
  found = files.map(file => Finding { file })
  @observe(Sample { files: @state?.files else [], found }, @sampled_at + 1s)
}

test "what's in a folder at first is neither growth, a change nor news, and sets the sizes to beat" {
  var watcher = new_watcher()
  watcher.find([closed("/m/out/a.pdf", 900), closed("/m/out/a.done", 0)])
  watcher.find([])
  expect watcher.verdict() == :unreadable and watcher.news.last_shown is none

  watcher.see_trips(4)
  watcher.find([closed("/m/out/a.pdf", each(0, 900)), closed("/m/out/a.done", 0)])
  expect watcher.repeats() == 4 and watcher.news.last_shown is some((:reached(_), _))

  grown = each(closed("/m/out/a.pdf", 901), closed("/m/out/a.done", 1), closed("/m/out/b.pdf", 1))
  watcher.find([grown])
  expect watcher.verdict() == :changing
    and watcher.news.last_shown == (:grew(grown), watcher.sampled_at)
}

test "a new empty file is a change and something new, but isn't growth" {
  var watcher = new_watcher()
  watcher.see_trips(4)
  watcher.find([closed("/m/out/a.done", 0)])
  expect watcher.news.last_shown == (:made(closed("/m/out/a.done", 0)), 13s)
  expect watcher.changed_at == 13s and watcher.repeats() == 4
}

test "a log that's found in a folder is no change" {
  var watcher = new_watcher()
  for size in 0..5 { watcher.find([closed("/m/out/run.log", size)]) }
  expect watcher.verdict() == :unreadable and watcher.news.last_shown is none
}

fn put(name: Str, size: Int) -> List<Rest> {
  [Rest { files: [], puts: [closed(name, size)], length: 0s }]
}

test "new empty files hold a loop back if they come in every trip, but not in a third of them" {
  (repeats, period) = (each(2, 3, 10), each(1, 3))
  var watch = Watch.new(repeats, seed: each(0..3))
  rounds = List.filled_by(
    24,
    n => turn() + if n % period == 0 { put("/m/out/page-{n}.done", 0) } else { [] },
  )

  expect (watch.run(rounds.join([])) is none) == (period == 1)
}

test "temporary files that pile up don't hide a loop, whatever their pace and sizes" (seed: u32) {
  var watch = Watch.new(10, seed), rng = random.new(seed)
  _ = watch.run(put("/m/out/tmp0.ps", 900))
  odds = 1 + rng.below(10)
  for tick in 0..110 {
    if rng.below(odds) == 0 {
      _ = watch.run(put("/m/out/tmp{tick + 1}.ps", rng.below(901)))
    }

    _ = watch.run([Rest { ..turn()[tick / 5 % 2], length: 50ms }])
  }

  expect watch.watcher.repeats() == 11
}

test "an old file's growth counts, though a larger one in its folder is masked alike" {
  var watch = Watch.new(10, seed: 1)
  _ = watch.run(put("/m/tmp/Score.pdf", 90_000) + put("/m/tmp/Violin.pdf", 1))
  for size in 2..8 {
    expect watch.run(List.filled(4, turn()).join([]) + put("/m/tmp/Violin.pdf", size)) is none
  }
}

test "empty files that are found together count by the trips that they came in" {
  period = each(1, 3)
  var watcher = new_watcher()
  watcher.see_trips(8)
  found = List.filled_by(3, n => Finding {
    file: closed("/m/out/{n}.done", 0),
    delay: 1s + 3s * period * n,
  })

  watcher.observe(Sample { files: [writes("/m/score.pdf", 900)], found }, watcher.sampled_at)
  expect (watcher.repeats() is none) == (period == 1)
}

// Has seen both ends of the score, the second of them at `job_time` - 250ms or soon after.
fn stall_watch(seed: Int, repeats: Repeats = 10, naming: Naming = Naming {}) -> Watch {
  var watch = Watch.new(repeats, seed, naming, stall: 5s)
  _ = watch.run([0, 7800].map(offset => Rest { files: [reads("/m/score.ly", offset)] }))
  watch
}

test "each new thing starts the stall time afresh, and a mere change doesn't" (seed: u32) {
  var watch = stall_watch(seed), rng = random.new(seed), quiet_rests = 0
  for round in 1..=5 {
    for rest in wander(rng.below(30), edit rng) {
      _ = watch.run([rest])
      quiet_rests += 1
      expect watch.watcher.verdict() == if quiet_rests >= 20 { :stalled } else { :changing }
    }

    _ = watch.run(match rng.below(4) {
      0 => put("/m/out/{round}.pdf", rng.below(2)) + wander(1, edit rng)
      1 => [Rest { files: [writes("/m/score.pdf", round)] }]
      else => [something_new(Novelty.all[rng.below(Novelty.all.size)], round)]
    })

    quiet_rests = 0
    expect watch.watcher.verdict() == :changing
  }
}

test "a process that shows no change is unreadable, however long nothing has been new" {
  stall = each(5s, 30s, 50s)
  var watcher = Watcher.new(Rules { repeats: 4, patience: 30s, stall })
  for _ in 0..60 {
    watcher.see([reads("/m/score.ly", 0)])
    expect watcher.verdict() == :unreadable
  }

  for second in 0..60 {
    watcher.see([])
    expect watcher.verdict() == if second < 30 { :stalled } else { :unreadable }
  }
}

test "the stall time is up exactly that long after the last new thing" {
  var watcher = Watcher.new(Rules { repeats: 4, patience: 30s, stall: 5s })
  for offset in [0, 1] { watcher.see([reads("/m/score.ly", offset)]) }
  watcher.observe(Sample {}, 7s - 1us)
  expect watcher.verdict() == :changing
  watcher.observe(Sample {}, 7s)
  expect watcher.verdict() == :stalled
}

test "a loop that can be reported comes before a stall" {
  var watcher = Watcher.new(Rules { repeats: 4, patience: 30s, stall: 9s })
  watcher.see_trips(3)
  expect watcher.verdict() == :changing
  watcher.see_trips(1)
  expect watcher.sampled_at - 3s == 9s and watcher.repeats() == 4
}

test "a full history doesn't start the stall time afresh" {
  var watcher = Watcher.new(Rules { repeats: 10, patience: 30s, stall: 99s, history_bytes: 1000 })
  for offset in [0, 1000] { watcher.see([reads("/m/score.ly", offset)]) }
  for offset in 1..=99 { watcher.see([reads("/m/score.ly", offset)]) }
  expect watcher.trail.visits.size < 20 and watcher.verdict() == :stalled
}

// Has also seen a large output that's masked as the disguise is, which was the last new thing.
fn masked_stall_watch(disguise: Disguise, seed: Int, repeats: Repeats = 10) -> Watch {
  var watch = stall_watch(seed, repeats, Naming { temporary: Patterns.new(["draft-*"]) })
  _ = watch.run(put(disguise.file.replace("#", "A"), 90_000) + turn()[..1])
  watch
}

type Rests = Int where 1 <= it <= 18

// It's first seen after `delay` rests, and grows at least once before the time is up.
test "whatever an output is called, a job hasn't stalled until that long after its last growth" (
  disguise: Disguise,
  period: Rests,
  seed: u32,
) {
  var watch = masked_stall_watch(disguise, seed), rng = random.new(seed)
  (name, delay) = (disguise.file.replace("#", "B"), rng.below(19 - period))
  _ = watch.run(wander(delay, edit rng))
  last_size = 2 + 24 / period
  for size in 1..=last_size {
    _ = watch.run(put(name, size))
    for rest in wander(if size < last_size { period } else { 20 }, edit rng) {
      _ = watch.run([rest])
      expect watch.watcher.verdict() == :changing
    }
  }

  _ = watch.run(wander(1, edit rng))
  expect watch.watcher.verdict() == :stalled
  expect watch.watcher.find_last_news()?.0 == :grew(closed(name, last_size))
}

test "scratch files that grow only put a stall off by the life of one, and don't end it" (
  disguise: Disguise,
  life: Rests,
  seed: u32,
) {
  var watch = masked_stall_watch(disguise, seed), rng = random.new(seed), has_stalled = false
  for at, rest in wander(60, edit rng) {
    scratch = put(disguise.file.replace("#", "{at / life}"), 1 + at % life)
    _ = watch.run(scratch + [rest])

    // A loop can turn up by chance, and then its trips may make a scratch file's growth new.
    if watch.watcher.find_last_news() != watch.watcher.news.last_shown { return }
    is_stalled = watch.watcher.verdict() == :stalled
    expect is_stalled or not has_stalled and at < 19 + life
    has_stalled = is_stalled
  }
}

test "an output that begins to grow in a stall ends it, once it's as old as the stall time" {
  var watch = masked_stall_watch(:capitals, seed: 1), rng = random.new(1)
  _ = watch.run(wander(20, edit rng))
  for size in 1..=40 {
    _ = watch.run(put("/m/tmp/B.pdf", size) + wander(1, edit rng))
    if size != 21 {
      expect watch.watcher.verdict() == if size < 21 { :stalled } else { :changing }
    }
  }
}

test "growth that counts by a loop's trips starts the stall time afresh, and can be kept so" {
  is_turning = each(true, false)
  var watch = masked_stall_watch(:capitals, seed: 1, repeats: 100), rng = random.new(1)
  turns = List.filled(12, [0, 200].map(offset => Rest { files: [reads("/m/score.ly", offset)] }))
  _ = watch.run(turns.join([]) + put("/m/tmp/B.pdf", 1) + turns[..3].join([]))
  expect watch.watcher.verdict() == :stalled

  _ = watch.run(put("/m/tmp/B.pdf", 2))
  for at, rest in if is_turning { turns[..10].join([]) } else { wander(20, edit rng) } {
    _ = watch.run([rest])
    if at == 0 and not is_turning { watch.watcher.keep_last_news() }
    expect watch.watcher.verdict() == :changing
  }

  _ = watch.run(turns[0])
  expect watch.watcher.verdict() == :stalled
}
