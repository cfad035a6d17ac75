// Tests the verdict on jobs that are caught at other offsets in each round.
import random
import ./examples { reads }
import ./state { State }
import ./watcher {
  Kind, Rules, Watcher, make_familiar, new_watcher, repeats_of, see, see_burst, see_sweep,
}

// One round of a job with these files open. Each is caught at random offsets, apart from the one
// numbered `steady`, which gets to `record`.
fn see_round(
  edit watcher: Watcher,
  kind: Kind,
  file_count: Size,
  steady: Size,
  record: Int,
  edit rng: random.Rng,
) {
  for _ in 0..2 { see(edit watcher, []) }
  blocks = if kind is :swept { 6 } else { 1 }
  for block in 0..blocks {
    see(edit watcher, List.filled_by(file_count, file => {
      if file != steady { return reads("/m/part{file}", 1000 * block + rng.below(500)) }
      reads("/m/part{file}", if block == blocks - 1 { record } else { 0 })
    }))
  }
}

test "a loop that streams through a file is found, though no offset repeats" {
  var watcher = new_watcher(), rng = random.new(each(0..10))
  length = each(6000, 50_000)
  has_helper = each(false, true)

  // Until the ends of the file have been seen, a trip may be caught further out than any before.
  knows_ends = each(true, false)
  if knows_ends {
    make_familiar(edit watcher, State { files: [0, length].map(end => reads("/m/score.ly", end)) })
  }

  for trip in 0..if knows_ends { 8 } else { 16 } {
    expect (repeats_of(watcher) else 0) <= trip
    see_sweep(edit watcher, 0, length, [], edit rng)
    if has_helper { see(edit watcher, [], ["gs"]) }
    if trip >= 7 and repeats_of(watcher) is some(repeats) {
      expect repeats == trip
      return
    }
  }

  panic("no loop was found")
}

test "a loop that thinks and then writes briefly is found, however often the write is caught" {
  var watcher = Watcher.new(Rules { repeats: 10, patience: 30s }), rng = random.new(each(0..10))
  gap = each(150_000, 70_000, 40_000, 28_000, 22_000)
  for trip in 1..=80 {
    var sizes = List<Int>(), size = rng.below(gap)
    while size < 100_000 {
      sizes.push(size)
      size += gap
    }

    see_burst(edit watcher, sizes)
    if repeats_of(watcher) is some(repeats) {
      expect repeats <= trip
      return
    }
  }

  panic("no loop was found")
}

test "sweeps that move along, or that go with progress in another file, aren't a loop" {
  var sliding = new_watcher(), joining = new_watcher(), rng = random.new(each(0..5))
  for trip in 0..30 {
    see_sweep(edit sliding, 2000 * trip, 2000 * trip + 50_000, [], edit rng)
    see_sweep(edit joining, 0, 10_000, [reads("/m/parts", trip)], edit rng)
    expect repeats_of(sliding) is none and repeats_of(joining) is none
  }
}

test "sweeps that start or end a little further on each time aren't a loop" {
  var watcher = Watcher.new(Rules { repeats: 10, patience: 30s }), rng = random.new(each(0..3))
  (start_gain, end_gain) = each((50, 0), (0, 50))
  for trip in 0..100 {
    (start, end) = (start_gain * trip, 20_000 + end_gain * trip)
    see(edit watcher, [reads("/m/score.ly", start)])
    see_sweep(edit watcher, start, end, [], edit rng)
    see(edit watcher, [reads("/m/score.ly", end)])
    expect repeats_of(watcher) is none
  }
}

test "a job that reads an index, and then seeks to its next record, isn't a loop" {
  var watcher = Watcher.new(Rules { repeats: each(7, 10), patience: 30s })
  direction = each(1, -1)
  for trip in 0..60 {
    for offset in [0, 100, 200, 500_000 + direction * 1000 * trip] {
      see(edit watcher, [reads("/m/parts.db", offset)])
    }

    expect repeats_of(watcher) is none
  }
}

test "a job that seeks to its next record while it streams through a font isn't a loop" {
  var watcher = Watcher.new(Rules { repeats: 10, patience: 30s }), rng = random.new(1)
  for trip in 0..60 {
    for block in 0..6 {
      record = if block < 3 { 0 } else { 500_000 + 1000 * trip }
      see(edit watcher, [
        reads("/m/font.otf", 1000 * block + rng.below(500)),
        reads("/m/parts.db", record),
      ])
    }

    expect repeats_of(watcher) is none
  }
}

test "a job that was creeping along is caught once it sticks" {
  var watcher = Watcher.new(Rules { repeats: 10, patience: 30s }), rng = random.new(each(0..3))
  for trip in 0..=41 {
    end = 20_000 + 10 * min(trip, 30)
    see_sweep(edit watcher, 0, end, [], edit rng)
    see(edit watcher, [reads("/m/score.ly", end)])

    // Trip 30 was the last to get further, and a sweep only counts once the next has begun.
    expect (repeats_of(watcher) is not none) == (trip == 41)
  }
}

test "brief writes that creep along aren't a loop, even on a second pass" {
  var watcher = Watcher.new(Rules { repeats: 10, patience: 30s })
  direction = each(1, -1)
  for trip in 0..100 {
    size = 50_000 + direction * 100 * (trip % 50) + trip / 50
    see_burst(edit watcher, [size, size + 30])
    expect repeats_of(watcher) is none
  }
}

test "progress in any one file keeps a job from being a loop, until it stops" {
  (kind, direction) = (each(Kind.swept, Kind.glimpsed), each(1, -1))
  file_count = each(1, 2, 3)
  steady = each(0..file_count)
  var watcher = Watcher.new(Rules { repeats: 10, patience: 30s }), rng = random.new(each(0..10))

  // An earlier pass has been to both ends, so no record is new ground.
  for record in [0, 1_000_000] {
    see_round(edit watcher, kind, file_count, steady, record, edit rng)
  }

  for trip in 0..30 {
    see_round(edit watcher, kind, file_count, steady, 500_000 + direction * 1000 * trip, edit rng)
    expect repeats_of(watcher) is none
  }

  for _ in 0..200 {
    see_round(edit watcher, kind, file_count, steady, 500_000, edit rng)
    if repeats_of(watcher) is not none { return }
  }

  panic("no loop was found")
}

test "reading a file at random isn't a loop" {
  var watcher = Watcher.new(Rules { repeats: 10, patience: 30s }), rng = random.new(each(0..3))
  for _ in 0..1500 {
    see(edit watcher, [reads("/m/fonts.db", rng.below(1_000_000))])
    expect repeats_of(watcher) is none
  }
}

test "offsets that a process stays at are exact, so visiting them in no order isn't a loop" {
  var watcher = Watcher.new(Rules { repeats: 10, patience: 30s }), rng = random.new(each(0..3))
  for _ in 0..100 {
    record = reads("/m/parts.db", rng.below(1_000_000))
    see(edit watcher, [record])
    see(edit watcher, [record])
    see(edit watcher, [], ["gs"])
    expect repeats_of(watcher) is none
  }
}

test "offsets from one end of their range to the other are handled" {
  var watcher = new_watcher()
  for _ in 0..5 {
    for offset in [Int.min_value(), 0, 1, Int.max_value()] {
      see(edit watcher, [reads("/dev/shm/mem", offset)])
    }
  }

  expect repeats_of(watcher) == 5
}
