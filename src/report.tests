import ./examples { closed, departed, reads, writes }
import ./names { Naming, Patterns }
import ./state { Sample }
import ./watcher { Rules }

// Reports on samples that were taken a second apart, the last at 01:00.
fn report_on(samples: [Sample]) -> Text {
  var watching = Watcher.new(Rules {
    naming: Naming { logs: Patterns.new(["*.log"]) },
    repeats: 3,
    patience: 30s,
  })

  for second, sample in samples { watching.observe(sample, 1s * second) }
  now = Moment.epoch() + 1h
  describe(watching.verdict(), watching, Context {
    pid: 70,
    command: "engrave",
    now,
    zone: Zone.new_utc(),
  })
}

test "a loop shows what changes in each step, and the rest once" {
  score = reads("/m/score.ly", 4096)
  cover = closed("/m/cover.pdf", 50)
  long = Sample { files: [cover, score, writes("/m/score.pdf", 1200)] }
  helping = Sample { files: [cover, score, score], helpers: ["gs", "gs", "lp"] }
  idle = Sample { files: [cover, score] }
  expect report_on([long, helping, idle, long, idle, long, helping, idle]) == """
    Process 70 (engrave) appears to be trapped in this loop:

      1. writing /m/score.pdf, offset 1,200, size 1,200
      2. running 2 of gs
         running lp
         (seen in 2 of 3 repeats)
      3. nothing else open or running

      All the while:
         reading /m/score.ly, offset 4,096

    It has repeated 3 times since 1970-01-01 00:59:53, about once every 3s.
    Something new last happened 6s ago, at 1970-01-01 00:59:54: it started lp.
    """
}

test "a loop shows the files of a folder that change, at their usual sizes too" {
  // These two departed before the loop, and stay so.
  earlier = [departed("/m/out/old.pdf", 5), departed("/m/out/cut.pdf", 7)]
  cut = closed("/m/out/cut.pdf", 6)
  all = earlier[..] + [departed("/m/out/a.pdf", 900)]
  trip: List<Sample> = [
    Sample { files: [cut, writes("/m/out/a.pdf", 900)], departures: earlier },
    Sample { files: [cut, reads("/m/out/a.pdf", 0), reads("/m/score.ly", 0)], departures: earlier },
    Sample { files: [cut, closed("/m/out/a.pdf", 800)], departures: all },
    Sample { files: [cut], departures: all },
  ]

  expect report_on(trip + trip + trip).contains("""
    loop:

      1. writing /m/out/a.pdf, offset 900, size 900
      2. reading /m/out/a.pdf, offset 0
         /m/out/a.pdf has size 900
         reading /m/score.ly, offset 0
      3. /m/out/a.pdf has size 800
      4. nothing else open or running

    It has repeated 3 times
    """)
}

test "a sweep shows the stretch that it covers" {
  var samples = List<Sample>()
  for trip in 0..4 {
    for block in 0..5 {
      samples.push(Sample {
        files: [reads("/m/score.ly", 1000 * block + if block < 4 { trip } else { -trip })],
      })
    }
  }

  expect report_on(samples).contains("\n  1. reading /m/score.ly, offset 0 to 4,000\n")
}

test "a process that shows no change is described as unreadable" {
  expect report_on(List.filled(91, Sample {})) == """
    Process 70 (engrave) is unreadable from outside.
    Its files, offsets, output sizes and helpers have shown no change for 1m 30s.
    It isn't using the CPU.
    Nothing new has happened since the watch began, 1m 30s ago, at 1970-01-01 00:58:30.
    """
}

test "an unreadable process's signs of life are mentioned while they last" {
  busy = List.filled_by(40, second => Sample {
    files: [writes("/m/run.log", second)],
    cpu_ticks: second,
  })

  expect report_on(busy).contains("\nIt is using the CPU, and only its logs are changing.\n")
  expect report_on(busy + List.filled(60, busy[39])).contains("\nIt isn't using the CPU.\n")
}

test "a name can't send escapes or extra lines to the terminal" {
  expect report_on([Sample {}, Sample { files: [writes("/m/\u{1b}[2J\nx", 5)] }]) == """
    Process 70 (engrave) is changing, and no loop has repeated 3 times.
    Something new last happened 0ms ago, at 1970-01-01 01:00:00: /m/�[2J�x reached a new greatest size, 5.
    """
}

expect [999ms, 1s, 59_990ms, 1m, 59m + 59s, 9h + 5m].map(time => rough(time))
  == ["999ms", "1s", "59.9s", "1m 0s", "59m 59s", "9h 5m"]

expect folder_line(Tally { folder: "/m/out", files: 21_412, new_files: 1200, has_gaps: true })
  == "Outputs in /m/out: 21,412 (1,200 new since the watch began). Some folders couldn't be listed."
