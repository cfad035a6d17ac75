import ./examples { departed, reads, writes }
import ./names { Patterns }

test "order, temporary names and logs make no difference to a state" {
  naming = Naming { logs: Patterns.new(["*.log"]) }
  first = Sample {
    files: [reads("/m/score.ly", 7), writes("/tmp/gs_a1B2c3", 90), writes("/m/run.log", 10)],
    helpers: ["gs /tmp/gs_a1B2c3", "cat"],
    cpu_ticks: 5,
  }

  second = Sample {
    files: [writes("/m/run.log", 999), writes("/tmp/gs_Zz9Yy8", 90), reads("/m/score.ly", 7)],
    helpers: ["cat", "gs /tmp/gs_Zz9Yy8"],
    cpu_ticks: 80,
  }

  expect State.of(each(first, second), naming) == State {
    files: [reads("/m/score.ly", 7), writes("/tmp/gs_*", 90)],
    helpers: ["cat", "gs /tmp/gs_*"],
  }
}

test "a state's departures are masked and sorted as its files are, and leave out logs" {
  departures = [departed("/tmp/A/1.pdf", 9), departed("/m/run.log", 5), departed("/tmp/B/1.pdf", 7)]
  expect State.of(Sample { departures }, Naming { logs: Patterns.new(["*.log"]) })
    == State { departures: [departed("/tmp/*/1.pdf", 7), departed("/tmp/*/1.pdf", 9)] }
}

test "the first name whose marks differ decides which state is ahead, even if it's a departure" {
  (name, is_ahead) = each(("/m/a.pdf", false), ("/m/z.pdf", true))
  earlier = State { files: [reads("/m/score.ly", 1)], departures: [departed(name, 9)] }
  later = State { files: [reads("/m/score.ly", 2)], departures: [departed(name, 8)] }
  expect later.is_ahead_of(earlier) == is_ahead and not later.is_ahead_of(later)
}

test "a shape and its marks hold the whole state" (state: State) {
  expect state.shape().with_marks(state.marks()) == state
}

// Descriptor numbers decide the order, and they may differ from trip to trip.
test "copies of one file are in the same order, whichever came first" {
  file = File { name: "/m/score.pdf", access: :writing, offset: 1, size: 1 }
  other =
    each(File { ..file, offset: 2 }, File { ..file, size: 2 }, File { ..file, access: :reading })
  expect State.of(Sample { files: [file, other] }, Naming {})
    == State.of(Sample { files: [other, file] }, Naming {})
}
