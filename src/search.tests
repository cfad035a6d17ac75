import random
import ./examples { reads }
import ./state { State }

// Each word is a state. Its letters name an open file, and any digits after a colon are the offset.
fn trail_of(words: Str) -> Trail {
  var trail = Trail.new(), previous = ""
  for word in words.words() {
    if word == previous { continue }
    (name, offset) = word.cut(':')
    trail.visit(
      State { files: [reads(name, (offset else "0").to_int() else panic("an offset"))] },
      0s,
    )
    previous = word
  }

  trail
}

// Returns the loop's files, from the one that was seen first, and its number of trips.
fn found(words: Str, required: Repeats) -> (Text, Int)? {
  trail = trail_of(words)
  cycle = try find_cycle(trail, required)
  (
    from_lowest(cycle.steps).map(step => trail.state(step).files[0].name).join(" "),
    cycle.trips.size,
  )
}

test "a loop is found at its last required step, and not one step sooner" {
  steps = each("a b", "a b c", "a b a c", "x a x b x c x d", "a b c d e f g h i j k l m n")
  required = each(2, 3, 10)
  history = each("", "p q r ") + "{steps} ".repeat(required)
  expect found(history, required)?.1 == required
  expect found(history, required)?.0.size == steps.size
  expect found(history[..history.size - 2], required) is none
}

// Until its second trip ends, this one is also "a c b" with missed steps, so two trips can't tell.
test "a loop in which every step comes twice is found on time" {
  required = each(3, 10)
  history = "a b a c b c ".repeat(required)
  expect found(history, required) == ("a b a c b c", required)
  expect found(history[..history.size - 2], required) is none
}

test "a loop in which every step comes three times is found" {
  steps = "a b a c a d b c b d c d"
  expect found("{steps} ".repeat(10), 10) == (steps, 10)
}

test "a few strays at the very end don't hide a loop" {
  expect found("a b c d e f ".repeat(12) + "x y z", 10) == ("a b c d e f", 12)
}

test "a history with no loop has none" {
  expect found(each("", "a", "a b", "a b a", "a b c d e f g h"), 2) is none
}

test "a loop that the process has left isn't reported" {
  left = List.filled_by(30, n => "other{n}").join(" ")
  expect found("a b c ".repeat(50) + left, 10) is none
}

test "missed steps are tolerated" {
  expect found("a b c d  a c d  a b d  b c d  a b c d  a b c  a b c d", 7) == ("a b c d", 7)
}

test "a loop is pieced together though no trip of it was seen whole" {
  expect found("a b c d e f  " + "a c d e f  a b d e f  a b c e f  a b c d f  ".repeat(3), 12)
    == ("a b c d e f", 13)
}

test "a step that happened once isn't shown as part of the loop" {
  expect found("a b c d e ".repeat(8) + "a b once c d e  a b c d e", 10) == ("a b c d e", 10)
}

// Returns trips of the steps s0, s1 and so on. All but the first miss some steps, and have strays.
fn noisy_trips(size: Int, trips: Int, missed_percent: Int, seed: Int) -> Text {
  var rng = random.new(seed), words = ""
  for trip in 0..trips {
    for step in 0..size {
      if trip == 0 or rng.below(100) >= missed_percent { words.add("s{step} ") }
      if trip > 0 and rng.below(100) < 3 { words.add("glimpse{rng.below(3)} ") }
    }
  }

  words
}

test "with a quarter of the steps missed, the loop is exact and its trips aren't overcounted" {
  size = each(3, 5, 8, 20, 60)
  (steps, trips) = found(noisy_trips(size, 40, 25, each(0..20)), 10) else panic("no loop was found")
  expect steps == List.filled_by(size, step => "s{step}").join(" ")
  expect trips <= 40
}

test "a trip that was mostly missed doesn't count" {
  expect found("a b c d  a b c d  a b c d  a d  a b c d  a b c d", 2) == ("a b c d", 5)
}

test "a step that's glimpsed out of its place doesn't cost a trip" {
  expect found("a b c d e  a b c d e  a b a c d e  a b c d e", 4) == ("a b c d e", 4)
}

test "an inner loop is shown as part of the outer one" {
  expect found("a b a b a b c ".repeat(10), 10) == ("a b a b a b c", 10)
  expect found("a b a b a b c ".repeat(4), 10) is none
}

test "a job that takes up a new file in each round isn't a loop, even on its second pass" {
  var words = ""
  for page in 0..120 {
    words.add("a b c d e page{page % 60} ")
    expect found(words, 10) is none
  }
}

test "a job that gets further into a file in each round isn't a loop" {
  direction = each(1, -1)
  var words = ""
  for round in 0..120 {
    words.add("a b c d e score:{1000 + direction * (round % 60)} ")
    expect found(words, 10) is none
  }
}

test "a job that gets stuck on one of its files is caught there" {
  healthy = List.filled_by(200, page => "a b c page{page} ").join("")
  expect found(healthy + "a b c stuck ".repeat(10), 10) == ("a b c stuck", 10)
}

test "steps in no order aren't a loop" {
  var rng = random.new(each(0..5)), words = ""
  for _ in 0..300 {
    words.add("s{rng.below(12)} ")
    expect found(words, 10) is none
  }
}

type Letter = Int where 0 <= it <= 5

test "any history can be searched, and each trip takes two visits" (letters: List<Letter>) {
  if found(letters.map(letter => "s{letter}").join(" "), 2) is some((_, trips)) {
    expect 2 * trips <= letters.size
  }
}

test "a job that gets further into one of its loop's own files in each round isn't a loop" {
  var words = ""
  for round in 0..12 {
    for part in 0..12 {
      words.add(if part == round { "p{part} p{part}:9 " } else { "p{part} " })
    }

    expect found(words, 10) is none
  }
}

// A shell's child has the shell's command line at first, and then for a moment only a name.
test "helpers that are caught as they start take no trips off a loop" {
  var trail = Trail.new(), rng = random.new(each(0..200)), glimpses = Map<State, Int>()
  for half in 0..48 {
    files = [reads(if half % 2 == 0 { "a.ly" } else { "b.ly" }, 0)]
    trail.visit(State { files }, 0s)
    if half > 5 and rng.below(6) == 0 {
      glimpse = State { files, helpers: [["bash job.sh", "sleep"][rng.below(2)]] }
      glimpses.increment(glimpse)
      trail.visit(glimpse, 0s)
    }

    trail.visit(State { files, helpers: ["/bin/sleep .5"] }, 0s)
  }

  // A glimpse that keeps coming at the same point is rightly taken for a step of a longer loop.
  cycle = find_cycle(trail, 2) else panic("no loop was found")
  has_regular_glimpse = cycle.steps.any(step => (glimpses.get(trail.state(step)) else 0) > 2)
  expect cycle.trips.size == 24 or has_regular_glimpse
}
