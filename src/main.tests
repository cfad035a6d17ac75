// These tests, and those in main_*.tests, run the real main on a simulated machine, whose /proc
// they write themselves. The scripts in test/ watch real processes.
import unix { SignalKind }
import server/scenarios { CommandResult, main_host, run_command, start_command, wait }
import ./engraver { close, end_job, make_folder, open_input, open_output, run_trips }
import ./fake_proc
import ./printed { has_said, steps }

// Process 70 is an engraver, with score.ly open as descriptor 3.
pub fn with_engraver(scene: fn()) {
  scenarios.run(
    main,
    autostart: false,
    files: [("/m/score.ly", "notes"), ("/m/run.log", "")],
    () => {
      main_host().run_function(() => {
        fake_proc.start(70, "engrave score.ly")
        fake_proc.open(70, 3, "/m/score.ly", 0)
      })

      scene()
    },
  )
}

test "a loop is printed after its required repeats, with exit code 3" with scenarios {
  with_engraver(() => {
    watcher = start_command("70 --repeats 5")
    run_trips(4)
    expect watcher.stdout() == ""
    run_trips(1)
    expect watcher.wait_for_exit(1s) == 3
    expect watcher.stdout().starts_with("""
      Process 70 (engrave score.ly) appears to be trapped in this loop:

        1. reading /m/score.ly, offset 0
        2. reading /m/score.ly, offset 4

      It has repeated 5 times since
      """)
  })
}

test "an open folder is a step of a loop, and is new the first time" with scenarios {
  with_engraver(() => {
    make_folder("/m/parts")
    watcher = start_command("70 --every 50ms")
    wait(1s)
    for _ in 0..12 {
      open_input(4, "/m/parts")
      wait(250ms)
      close(4)
      wait(250ms)
    }

    expect watcher.exit_code() == 3
    expect steps(watcher) == [["nothing else open or running"], ["listing /m/parts"]]
    expect watcher.stdout().ends_with(": it began listing /m/parts.\n")
  })
}

test "a loop is found even if a trip takes just as long as --every" with scenarios {
  with_engraver(() => {
    watcher = start_command("70 --every 2s --repeats 3")
    wait(500ms)  // Evenly spaced samples would all fall in the middle of a step.
    run_trips(200)
    expect watcher.exit_code() == 3
  })
}

test "--every and --patience set the pace" with scenarios {
  with_engraver(() => {
    impatient = start_command("70 --patience 5s")
    seldom = start_command("70 --patience 5s --every 1m")
    wait(4.9s)
    expect impatient.stdout() == ""
    wait(0.4s)
    expect has_said(impatient, "is unreadable from outside")
    wait(39s)
    expect seldom.stdout() == ""
    wait(31s)
    expect has_said(seldom, "is unreadable from outside")
  })
}

test "an unreadable process is described once, and the watch goes on" with scenarios {
  with_engraver(() => {
    watcher = start_command("70")
    wait(29s)
    expect watcher.stdout() == ""
    wait(2s)
    expect has_said(watcher, "is unreadable from outside")
    wait(1m)
    expect watcher.stdout().count("is unreadable from outside") == 1
    run_trips(10)
    expect watcher.wait_for_exit(1s) == 3
  })
}

test "the verdict so far is printed when the time is up, or at a signal" with scenarios {
  (signal, code) = each((SignalKind.int, 130), (SignalKind.term, 143), (SignalKind.hup, 129))
  with_engraver(() => {
    result = run_command("70 --for 2s")
    expect result.exit_code == 4 and result.stdout.contains("no change for 2s")

    watcher = start_command("70")
    run_trips(2)
    watcher.signal(signal)
    expect watcher.wait_for_exit(1s) == code and has_said(watcher, "no loop has repeated 10 times")
  })
}

test "--follow goes on counting, and says when growth has ended the loop" with scenarios {
  with_engraver(() => {
    watcher = start_command("70 --follow --repeats 3")
    run_trips(14)
    counts = watcher.stdout()
      .lines()
      .filter_map(line => (try line.strip_prefix("It has repeated ")).cut(' ').0.to_int())
    expect counts == [3, 6, 12] and not has_said(watcher, "is changing")

    open_output(1, "/m/run.log")
    wait(1s)
    expect watcher.stdout().count("is changing") == 1 and watcher.exit_code() is none
    watcher.signal(:term)
    expect watcher.wait_for_exit(1s) == 143
  })
}

test "the watch ends with the process" with scenarios {
  with_engraver(() => {
    watcher = start_command("70")
    wait(1s)
    end_job()
    expect watcher.wait_for_exit(1s) == 0 and has_said(watcher, "(engrave score.ly) has ended.")
  })
}

test "a missing process exits with 1, and a mistake in the options with 2" with scenarios {
  with_engraver(() => {
    expect run_command("71")
      == CommandResult { exit_code: 1, stderr: "nowhere: no process 71 is running\n" }
    for arguments in [
      "", "0", "70 --repeats 1", "70 --every 0s", "70 --log logs/", "70 --stall 0s",
      "70 --stall soon",
    ] {
      expect run_command(arguments).exit_code == 2
    }
  })
}
