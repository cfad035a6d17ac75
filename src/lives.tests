import ./cycle { Sighting, Trip }
import ./examples { closed, reads, writes }
import ./names { Patterns }

test "each output has its own greatest size, even after it was gone, and a log or an input has none" {
  var lives = Lives.new()
  naming = Naming { logs: Patterns.new(["*.log"]) }
  lives.note([writes("/tmp/A", 900), writes("/tmp/B", 5), writes("/tmp/1.log", 1)], naming, 1s)
  lives.note([reads("/tmp/C", 7)], naming, 2s)
  lives.note([closed("/tmp/A", 900), closed("/tmp/B", 6)], naming, 3s)
  lives.note([writes("/tmp/B", 2)], naming, 4s)
  lives.note([writes("/tmp/B", 6)], naming, 5s)
  expect lives.by_name == Map.of_pairs([
    ("/tmp/A", Life { first_seen: 1s, greatest: 900, grew_at: 1s }),
    ("/tmp/B", Life { first_seen: 1s, greatest: 6, grew_at: 3s }),
  ])
}

// The loop has two steps, and its trips begin at 10s, 14s, 18s and, after a slow one, at 40s.
fn counts(first_seen: Duration, grew_at: Duration) -> Bool {
  trips = List.filled_by(4, trip => Trip {
    sightings: List.filled_by(2, step => Sighting { at: 2 * trip + step, step }),
  })

  lives = Lives { by_name: Map.of_pairs([("/tmp/A", Life { first_seen, greatest: 1, grew_at })]) }
  times = [10s, 12s, 14s, 16s, 18s, 20s, 40s, 42s]
  lives.last_growth(Cycle { steps: [0, 1], trips }, times) is not none
}

test counts {
  10s, 12s => false
  10s, 14s => false
  10s, 15s => true
  11s, 16s => true
  18s, 39s => false
  18s, 99s => true

  // These are older than the loop.
  7s, 11s  => false
  6s, 11s  => true
}
