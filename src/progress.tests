import ./cycle { Sighting }

// Four trips of two steps take seconds 10 and 11, 13 and 14, and so on, with a stray after each.
fn holds_back(count: Size, seconds: [Int]) -> Bool {
  trips = List.filled_by(4, trip => Trip {
    sightings: List.filled_by(2, step => Sighting { at: 3 * trip + step, step }),
  })

  times = List.filled_by(12, at => 10s + 1s * at)
  is_mostly_new(Cycle { steps: [0, 1], trips }, count, times, seconds.map(second => 1s * second))
}

test holds_back {
  // Half isn't enough, a trip counts once, and only the latest trips count.
  4, [10, 13]         => false
  4, [10, 13, 19]     => true
  4, [13, 14, 19, 20] => false
  3, [10, 13]         => false
  3, [13, 20]         => true

  // A stray goes with the trip before it or the one after it, but not with both.
  2, [15, 18]         => true
  2, [18, 20]         => true
  2, [16, 18]         => true
  2, [17, 99]         => true
  2, [18]             => false
}

test "a last trip that lacks a step may still be under way, so it doesn't tip the balance" {
  last_size = each(2, 3)
  trips = List.filled_by(3, trip => Trip {
    sightings: List.filled_by(if trip == 2 { last_size } else { 3 }, step => Sighting {
      at: 3 * trip + step,
      step,
    }),
  })

  times = List.filled_by(9, at => 1s * at)
  expect is_mostly_new(Cycle { steps: [0, 1, 2], trips }, 2, times, [2s, 5s]) == (last_size == 2)
}
