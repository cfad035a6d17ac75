// These tests run the real main on a simulated machine, whose /proc they write themselves.
// test/run.sh watches real processes.
import file_details
import io
import random
import server/scenarios {
  CommandResult, HostProcess, main_host, run_command, start_command, wait, write_file,
}
import system
import unix { SignalKind }
import ./fake_proc

// Process 70 is an engraver, with score.ly open as descriptor 3.
fn with_engraver(scene: fn()) {
  scenarios.run(
    main,
    autostart: false,
    files: [("/m/score.ly", "notes"), ("/m/run.log", "")],
    () => {
      main_host().run_function(() => {
        fake_proc.start(70, "engrave score.ly")
        fake_proc.open(70, 3, "/m/score.ly", 0)
      })

      scene()
    },
  )
}

fn seek(offset: Int) {
  write_file("/proc/70/fdinfo/3", "pos:\t{offset}\nflags:\t0100000\n")
}

// Each trip takes two seconds, and adds to the log.
fn run_trips(count: Int) {
  for _ in 0..count {
    for offset in [0, 4] {
      seek(offset)
      write_file(
        "/m/run.log",
        ((scenarios.read_file("/m/run.log") else "").bytes) + "moved the break\n",
      )
      wait(1s)
    }
  }
}

fn has_said(watcher: HostProcess, text: Str) -> Bool { watcher.stdout().contains(text) }

test "a loop is printed after its required repeats, with exit code 3" with scenarios {
  with_engraver(() => {
    watcher = start_command("70 --repeats 5")
    run_trips(4)
    expect watcher.stdout() == ""
    run_trips(1)
    expect watcher.wait_for_exit(1s) == 3
    expect watcher.stdout().starts_with("""
      Process 70 (engrave score.ly) appears to be trapped in this loop:

        1. reading /m/score.ly, offset 0
        2. reading /m/score.ly, offset 4

      It has repeated 5 times since
      """)
  })
}

test "a log only stops counting as progress once it's marked" with scenarios {
  with_engraver(() => {
    main_host().run_function(() => fake_proc.open(70, 1, "/m/run.log", 0, is_output: true))
    unmarked = start_command("70 --for 25s")
    by_pattern = start_command("70 --log *.log")
    by_path = start_command("70 --log ../m/run.log")
    run_trips(13)
    expect unmarked.exit_code() == 0 and has_said(unmarked, "run.log reached a new greatest size")
    expect by_pattern.exit_code() == 3 and by_path.exit_code() == 3
  })
}

test "a log can be marked through a link or by .., before it exists" with scenarios {
  pattern = each("../m/logs/1.log", "/music/logs/1.log", "/music/logs/*.log", "/music/**/?.log")
  with_engraver(() => {
    main_host().run_function(() => file_details.make_symlink("/m", "/music"))
    marked = start_command("70 --repeats 3 --log {pattern}")
    unmarked = start_command("70 --repeats 3 --for 9s --log /music/other/*.log")
    wait(1s)
    write_file("/m/logs/1.log", "")
    main_host().run_function(() => fake_proc.open(70, 1, "/m/logs/1.log", 0, is_output: true))
    for trip in 1..=5 {
      write_file("/m/logs/1.log", "x".repeat(trip))
      run_trips(1)
    }

    expect marked.exit_code() == 3 and unmarked.exit_code() == 0
  })
}

test "an open log stays marked through rotations, but passes the mark to no other output"
    with scenarios {
  cases: List<(Path, Bool, Int)> = [
    ("/m/run.log.1", true, 3),
    ("/m/run.log-20270107", true, 3),
    ("/m/old/run.log", true, 3),
    ("/m/run.log.pdf", false, 0),
    // This is how a new output looks if it gets the inode of a log that has just been removed.
    ("/m/run.pdf", true, 0),
  ]

  (name, is_same_file, code) = cases[each(0..cases.size)]
  with_engraver(() => {
    main_host().run_function(() => fake_proc.open(70, 1, "/m/run.log", 0, is_output: true))
    watcher = start_command("70 --every 500ms --repeats 3 --for 12s --log /m/run.log")
    wait(1s)
    main_host().run_function(() => {
      io.make_folders("/m/old", durable: false)
      if is_same_file { file_details.make_hard_link("/m/run.log", name) } else { io.save(name, "") }
      file_details.make_symlink(name, "/m/next")
      io.rename("/m/next", "/proc/70/fd/1")
      io.remove("/m/run.log")
    })

    for second in 0..12 {
      seek(second % 2)
      main_host().run_function(() => io.append_lines(name, "moved the break\n"))
      wait(1s)
    }

    expect watcher.exit_code() == code
  })
}

test "an output that's never seen open can show a loop, or progress" with scenarios {
  is_growing = each(false, true)
  with_engraver(() => {
    watcher = start_command("70 --output /m/score.pdf --repeats 3 --for 10s")
    for second in 0..11 {
      write_file("/m/score.pdf", "x".repeat(9 - second % 2 + if is_growing { second } else { 0 }))
      wait(1s)
    }

    expect watcher.exit_code() == if is_growing { 0 } else { 3 }
    expect has_said(watcher, "2. /m/score.pdf has size 8") == not is_growing
  })
}

// Each round takes two seconds, and writes a new file of the same size.
fn write_pages(paths: [Path]) {
  for path in paths {
    main_host().run_function(() => {
      io.save(path, "page")
      fake_proc.open(70, 4, path, 4, is_output: true)
    })

    wait(1s)
    main_host().run_function(() => {
      io.remove("/proc/70/fd/4")
      io.remove(path)
    })

    wait(1s)
  }
}

test "--temp makes new names one, so that a loop is found" with scenarios {
  with_engraver(() => {
    plain = start_command("70 --repeats 3 --for 7s")
    told = start_command("70 --repeats 3 --for 7s --temp other-* --temp page-*.ps")
    write_pages(["/m/page-1.ps", "/m/page-2.ps", "/m/page-3.ps", "/m/page-4.ps"])
    expect plain.exit_code() == 0 and has_said(plain, "/m/page-4.ps reached a new greatest size")
    expect told.exit_code() == 3 and has_said(told, "writing page-*.ps, offset 4, size 4")
  })
}

test "--keep tells names apart, so that real work isn't taken for a loop" with scenarios {
  with_engraver(() => {
    plain = start_command("70 --repeats 3 --for 7s")
    told = start_command("70 --repeats 3 --for 7s --keep other-* --keep /tmp/page-*")
    write_pages(["/tmp/page-1.ps", "/tmp/page-2.ps", "/tmp/page-3.ps", "/tmp/page-4.ps"])
    expect plain.exit_code() == 3 and has_said(plain, "writing /tmp/page-*.ps, offset 4, size 4")
    expect told.exit_code() == 0 and has_said(told, "/tmp/page-4.ps reached a new greatest size")
  })
}

test "--temp can name files through a link" with scenarios {
  with_engraver(() => {
    main_host().run_function(() => file_details.make_symlink("/m", "/music"))
    told = start_command("70 --repeats 3 --for 7s --temp /music/page-*.ps")
    write_pages(["/m/page-1.ps", "/m/page-2.ps", "/m/page-3.ps", "/m/page-4.ps"])
    expect told.exit_code() == 3
  })
}

test "every option that takes a pattern means the same, however the folder is spelled"
    with scenarios {
  // Left to the guess, the pages in /m would be progress, and those in /m/tmp a loop.
  (option, is_scratch, code) = each(("--temp", false, 3), ("--keep", true, 0), ("--log", false, 4))
  spelling = each("/m", "/music", "../m", "/m/../m")
  with_engraver(() => {
    main_host().run_function(() => {
      file_details.make_symlink("/m", "/music")
      io.make_folders("/m/tmp")
    })

    pattern = if is_scratch { "{spelling}/tmp/page-*" } else { "{spelling}/page-*" }
    told = start_command("70 --repeats 3 --for 7s {option} {pattern}")
    if is_scratch {
      write_pages(["/m/tmp/page-1.ps", "/m/tmp/page-2.ps", "/m/tmp/page-3.ps", "/m/tmp/page-4.ps"])
    } else {
      write_pages(["/m/page-1.ps", "/m/page-2.ps", "/m/page-3.ps", "/m/page-4.ps"])
    }

    expect told.exit_code() == code
  })
}

test "a loop is found even if a trip takes just as long as --every" with scenarios {
  with_engraver(() => {
    watcher = start_command("70 --every 2s --repeats 3")
    wait(500ms)  // Evenly spaced samples would all fall in the middle of a step.
    run_trips(200)
    expect watcher.exit_code() == 3
  })
}

test "--every and --patience set the pace" with scenarios {
  with_engraver(() => {
    impatient = start_command("70 --patience 5s")
    seldom = start_command("70 --patience 5s --every 1m")
    wait(4.9s)
    expect impatient.stdout() == ""
    wait(0.4s)
    expect has_said(impatient, "is unreadable from outside")
    wait(39s)
    expect seldom.stdout() == ""
    wait(31s)
    expect has_said(seldom, "is unreadable from outside")
  })
}

test "an unreadable process is described once, and the watch goes on" with scenarios {
  with_engraver(() => {
    watcher = start_command("70")
    wait(29s)
    expect watcher.stdout() == ""
    wait(2s)
    expect has_said(watcher, "is unreadable from outside")
    wait(1m)
    expect watcher.stdout().count("is unreadable from outside") == 1
    run_trips(10)
    expect watcher.wait_for_exit(1s) == 3
  })
}

test "the verdict so far is printed when the time is up, or at a signal" with scenarios {
  (signal, code) = each((SignalKind.int, 130), (SignalKind.term, 143), (SignalKind.hup, 129))
  with_engraver(() => {
    result = run_command("70 --for 2s")
    expect result.exit_code == 4 and result.stdout.contains("no change for 2s")

    watcher = start_command("70")
    run_trips(2)
    watcher.signal(signal)
    expect watcher.wait_for_exit(1s) == code and has_said(watcher, "no loop has repeated 10 times")
  })
}

test "--follow goes on counting, and says when growth has ended the loop" with scenarios {
  with_engraver(() => {
    watcher = start_command("70 --follow --repeats 3")
    run_trips(14)
    counts = watcher.stdout()
      .lines()
      .filter_map(line => (try line.strip_prefix("It has repeated ")).cut(' ').0.to_int())
    expect counts == [3, 6, 12] and not has_said(watcher, "is changing")

    main_host().run_function(() => fake_proc.open(70, 1, "/m/run.log", 0, is_output: true))
    wait(1s)
    expect watcher.stdout().count("is changing") == 1 and watcher.exit_code() is none
    watcher.signal(:term)
    expect watcher.wait_for_exit(1s) == 143
  })
}

test "the watch ends with the process" with scenarios {
  with_engraver(() => {
    watcher = start_command("70")
    wait(1s)
    main_host().run_function(() => fake_proc.end(70))
    expect watcher.wait_for_exit(1s) == 0 and has_said(watcher, "(engrave score.ly) has ended.")
  })
}

test "mistakes are reported" with scenarios {
  with_engraver(() => {
    expect run_command("71")
      == CommandResult { exit_code: 1, stderr: "nowhere: no process 71 is running\n" }
    for arguments in [
      "", "0", "70 --repeats 1", "70 --every 0s", "70 --log logs/", "70 --stall 0s",
      "70 --stall soon",
    ] {
      expect run_command(arguments).exit_code == 2
    }
  })
}

test "--temp and --keep apply to a folder, and the names below it stay" with scenarios {
  folder: Path = each("/m/work", "/m/tmp")
  (option, code) = each(("--temp", 3), ("--keep", 0))
  with_engraver(() => {
    told = start_command("70 --repeats 3 --for 7s {option} page-*")
    pages: List<Path> = ["{folder}/page-1", "{folder}/page-2", "{folder}/page-3", "{folder}/page-4"]
    for page in pages {
      main_host().run_function(() => io.make_folders(page))
      write_pages(["{page}/out.pdf"])
    }

    expect told.exit_code() == code and has_said(told, "/out.pdf")
  })
}

test "--log refuses a folder, or a link to one" with scenarios {
  (given, suggested) =
    each(("/m/logs", "/m/logs/*"), ("/m/logs/", "/m/logs/*"), ("/link", "/link/*"))
  with_engraver(() => {
    main_host().run_function(() => {
      io.make_folders("/m/logs")
      file_details.make_symlink("/m/logs", "/link")
    })

    expect run_command("70 --for 1s --log *.log --log {given}") == CommandResult {
      exit_code: 2,
      stderr: "nowhere: --log {given} is a folder (to mark the files in it, pass '{suggested}')\n",
    }

    expect run_command("70 --for 1s --log {suggested}").exit_code == 4
  })
}

// Rests at two offsets, for half a second in all.
fn turn() {
  for offset in [4096, 8192] {
    seek(offset)
    wait(250ms)
  }
}

fn put(path: Str, size: Size) { write_file(path, "x".repeat(size)) }

fn make_folder(path: Path) { main_host().run_function(() => io.make_folders(path)) }

// Returns a watcher of /m/out that has taken its first samples.
fn watch_folder(options: Str) -> HostProcess {
  watcher = start_command("70 --every 50ms --repeats 4 --output /m/out {options}")
  wait(200ms)
  watcher
}

type Layout = flat | nested | made_late | linked | was_a_file

test "a job that puts a new page in its output folder in each round is changing" with scenarios {
  layout = each(Layout.all)
  with_engraver(() => {
    match layout {
      :flat | :nested => make_folder("/m/out")
      :made_late => {}
      :was_a_file => put("/m/out", 5)
      :linked => {
        make_folder("/m/real")
        main_host().run_function(() => file_details.make_symlink("/m/real", "/m/out"))
      }
    }

    watcher = watch_folder("--for 4s")
    if layout is :was_a_file { main_host().run_function(() => io.remove("/m/out")) }
    folder = if layout is :linked { "/m/real" } else { "/m/out" }
    for n in 1..=8 {
      turn()
      put(
        if layout is :nested { "{folder}/part-{n}/page-{n}.pdf" } else { "{folder}/page-{n}.pdf" },
        900,
      )
    }

    expect watcher.exit_code() == 0
    expect has_said(watcher, "/page-7.pdf reached a new greatest size, 900.")
  })
}

test "it's a loop once it only rewrites one page, and the steps show no other" with scenarios {
  with_engraver(() => {
    put("/m/out/cover.pdf", 50)
    watcher = watch_folder("")
    for n in 1..=14 {
      turn()
      expect n > 11 or watcher.exit_code() is none
      put("/m/out/page-{min(n, 4)}.pdf", if n > 4 and n % 2 == 1 { 800 } else { 900 })
    }

    expect watcher.exit_code() == 3
    expect has_said(watcher, "page-4.pdf has size 800")
      and has_said(watcher, "page-4.pdf has size 900")
    expect watcher.stdout().count(".pdf") == watcher.stdout().count("page-4.pdf")
  })
}

test "new files in the folder hide a loop unless they're temporary or logs" with scenarios {
  (stem, size, option, code) = each(
    ("tmpx", 900, "", 3),
    ("tmpx", 900, "--keep out/tmp*", 0),
    ("page-", 900, "--temp out/page-*", 3),
    ("page-", 900, "--log out/page-*", 3),
    ("page-", 0, "", 0),
  )

  with_engraver(() => {
    make_folder("/m/out")
    watcher = watch_folder("--for 4s {option}")
    for n in 1..=8 {
      turn()
      put("/m/out/{stem}{n}.ps", size)
    }

    expect watcher.exit_code() == code
  })
}

test "a file that's removed and made again is a loop, unless it gets larger" with scenarios {
  (gain, code) = each((0, 3), (10, 0))
  removed: Path = each("/m/out/score.pdf", "/m/out")
  with_engraver(() => {
    make_folder("/m/out")
    watcher = watch_folder("--for 6s")
    for n in 1..=6 {
      put("/m/out/score.pdf", 900 + gain * n)
      turn()
      main_host().run_function(() => io.remove_tree(removed))
      turn()
    }

    expect watcher.exit_code() == code
    expect has_said(watcher, "/m/out/score.pdf has size 900") == (gain == 0)
  })
}

test "old files don't make a still process look busy, and losing one is only a change"
    with scenarios {
  is_removed = each(false, true)
  with_engraver(() => {
    for size in 0..3 { put("/m/out/{size}.pdf", size) }
    watcher = watch_folder("--for 2s")
    if is_removed { main_host().run_function(() => io.remove("/m/out/1.pdf")) }
    expect watcher.wait_for_exit(3s) == if is_removed { 0 } else { 4 }
    expect has_said(watcher, "Nothing new has happened")
  })
}

type Ending = looping | unreadable | changing | ended

test "every verdict has a line for each output folder, just before the one on what's new"
    with scenarios {
  ending = each(Ending.all)
  with_engraver(() => {
    put("/m/out/old.pdf", 5)
    make_folder("/m/also")
    watcher = watch_folder("--for 3s --output /m/none --output /m/also --output ../m/out")
    match ending {
      :looping => for _ in 0..5 { turn() }
      :unreadable => {}
      :changing => turn()
      :ended => main_host().run_function(() => fake_proc.end(70))
    }

    _ = watcher.wait_for_exit(3s)
    printed = watcher.stdout()
    expect printed.count("Outputs in") == 2
      and printed.lines().last_items(3)[..2] == [
        "Outputs in /m/out: 1 (0 new since the watch began).",
        "Outputs in /m/also: 0 (0 new since the watch began).",
      ]
  })
}

test "an output that's written just before the process ends is counted, and is the last new thing"
    with scenarios {
  with_engraver(() => {
    watcher = start_command("70 --every 10s --output /m/out")
    wait(1s)
    put("/m/out/last.pdf", 4)
    main_host().run_function(() => fake_proc.end(70))
    expect watcher.wait_for_exit(15s) == 0
    expect has_said(watcher, "has ended.\nOutputs in /m/out: 1 (1 new since the watch began).\n")
    expect has_said(watcher, "/m/out/last.pdf reached a new greatest size, 4.")
  })
}

// At --every 50ms, it takes four samples to go through them.
fn put_old_files() {
  main_host().edit_disk(disk => {
    for page in 0..3500 { disk.files["/m/out/{page}.pdf"] = [0] }
  })
}

test "no loop is reported in a large folder until every file has been measured" with scenarios {
  set_time_limit(120s)
  page = each(0, 2500, 999)
  with_engraver(() => {
    put_old_files()
    watcher = watch_folder("")
    for _ in 0..3 { turn() }
    seek(4096)
    wait(240ms)
    put("/m/out/{page}.pdf", 2)
    seek(8192)
    wait(250ms)
    for _ in 0..3 { turn() }
    expect watcher.exit_code() is none

    for _ in 0..2 { turn() }
    expect watcher.exit_code() == 3
    expect has_said(watcher, "Outputs in /m/out: 3,500 (0 new since the watch began).")
    expect has_said(watcher, "/m/out/{page}.pdf reached a new greatest size, 2.")
  })
}

test "a closed log in an output folder is only a sign of life, and an old one isn't even that"
    with scenarios {
  is_logging = each(false, true)
  with_engraver(() => {
    put("/m/out/run.log", 1)
    watcher = watch_folder("--for 2s --log *.log")
    for size in 2..12 {
      if is_logging { put("/m/out/run.log", size) }
      wait(200ms)
    }

    expect watcher.exit_code() == 4
      and has_said(watcher, "only its logs are changing") == is_logging
  })
}

test "a job that does nothing but pile up temporary files is a loop" with scenarios {
  with_engraver(() => {
    make_folder("/m/out")
    watcher = watch_folder("")
    for n in 1..=16 {
      put("/m/out/tmpx{n}.ps", 900)
      wait(250ms)
    }

    expect watcher.exit_code() == 3 and has_said(watcher, "/m/out/tmp*.ps has size 900")
  })
}

test "the watch goes on if an output folder is shut off, and its line says so" with scenarios {
  (shut, count): (Path, Int) = each(("/o/out/sub", 1), ("/o/out", 0), ("/o", 0))
  with_engraver(() => {
    for name in ["/o/out/1.pdf", "/o/out/sub/2.pdf"] { put(name, 5) }
    watcher = start_command("70 --for 2s --output /o/out")
    wait(1s)
    main_host().run_function(() => file_details.chmod(shut, 0))
    expect watcher.wait_for_exit(2s) == 4
    expect has_said(
      watcher,
      ": {count} (0 new since the watch began). Some folders couldn't be listed.\n",
    )
  })
}

// Returns a watcher that has seen the job wait for a second, and then rest at offset 7,800.
fn watch_wanderer(options: Str) -> HostProcess {
  watcher = start_command("70 --every 50ms {options}")
  wait(1s)
  seek(7800)
  wait(250ms)
  watcher
}

// Rests at offsets in no order, and calls `at_rest` with the number of each rest.
fn wander_and(time: Duration, at_rest: fn(Int)) {
  var rng = random.new(time.ms())
  for rest in 1..=time.ms() / 250 {
    seek(200 * rng.below(40))
    at_rest(rest)
    wait(250ms)
  }
}

fn wander(time: Duration) {
  wander_and(time, _ => {})
}

const going_nowhere =
  "Process 70 (engrave score.ly) appears to be going nowhere, though no loop has repeated"

test "a job that wanders is going nowhere once --stall is up, with exit code 5" with scenarios {
  with_engraver(() => {
    plain = start_command("70 --every 50ms --for 10s")
    watcher = watch_wanderer("--stall 5s")
    wander(4.75s)
    expect watcher.stdout() == ""
    wander(250ms)
    expect watcher.exit_code() == 5
    printed = watcher.stdout()
    expect printed.starts_with("{going_nowhere} 10 times.\nSomething new last happened 5s ago, at ")
    expect printed.ends_with(": it reached offset 7,800 of /m/score.ly.\n")
      and printed.lines().size == 2

    wander(4s)
    expect plain.exit_code() == 0 and has_said(plain, "is changing")
  })
}

test "a growing file hides a stall unless it's marked as a log" with scenarios {
  (option, code) = each(("--log run.log", 5), ("", 0))
  with_engraver(() => {
    main_host().run_function(() => fake_proc.open(70, 1, "/m/run.log", 0, is_output: true))
    watcher = watch_wanderer("--stall 5s --for 12s {option}")
    wander_and(11s, rest => put("/m/run.log", rest))
    expect watcher.exit_code() == code
  })
}

test "each new page in an output folder starts the stall time afresh" with scenarios {
  (pages, code) = each((100, 0), (3, 5))
  with_engraver(() => {
    make_folder("/m/out")
    watcher = watch_wanderer("--output /m/out --stall 5s --for 20s")
    wander_and(19s, rest => {
      if rest % 12 == 0 and rest / 12 <= pages { put("/m/out/page-{rest / 12}.pdf", 900) }
    })

    expect watcher.exit_code() == code
    if code == 0 { return }
    printed = watcher.stdout()
    expect printed.lines()[1] == "Outputs in /m/out: 3 (3 new since the watch began)."
    expect printed.ends_with(": /m/out/page-3.pdf reached a new greatest size, 900.\n")
  })
}

test "a job that turns is a loop or a stall, whichever comes first" with scenarios {
  with_engraver(() => {
    patient = start_command("70 --every 50ms --stall 20s")
    hasty = start_command("70 --every 50ms --stall 2s")
    wait(1s)
    for _ in 0..11 { turn() }
    expect patient.exit_code() == 3 and has_said(patient, "It has repeated 10 times")
    expect hasty.exit_code() == 5 and hasty.stdout().lines().size == 2
  })
}

test "with nothing new at all, the stall time runs from the start of the watch" with scenarios {
  with_engraver(() => {
    watcher = start_command("70 --every 50ms --stall 3s --repeats 100")
    wait(1s)
    for _ in 0..4 {
      expect watcher.stdout() == ""
      main_host().run_function(() => io.remove("/proc/70/fd/3"))
      wait(250ms)
      main_host().run_function(() => fake_proc.open(70, 3, "/m/score.ly", 0))
      wait(240ms)
    }

    expect watcher.wait_for_exit(200ms) == 5
    expect watcher.stdout()
      .starts_with("{going_nowhere} 100 times.\nNothing new has happened since the watch began, 3s")
  })
}

test "a job that exits before --stall is up has ended, and a still one is unreadable"
    with scenarios {
  with_engraver(() => {
    still = run_command("70 --stall 1s --patience 2s --for 5s")
    expect still.exit_code == 4 and not still.stdout.contains("going nowhere")

    watcher = watch_wanderer("--stall 5s")
    wander(1.75s)
    main_host().run_function(() => fake_proc.end(70))
    expect watcher.wait_for_exit(1s) == 0 and has_said(watcher, "has ended")
  })
}

test "no stall is reported in a large folder until every file has been measured" with scenarios {
  set_time_limit(120s)
  page = each(0, 2500, 999)
  with_engraver(() => {
    put_old_files()
    watcher = watch_wanderer("--output /m/out --stall 1s")
    wait(740ms)
    put("/m/out/{page}.pdf", 2)
    wander(1s)
    expect watcher.stdout() == ""
    wander(500ms)
    expect watcher.exit_code() == 5
    expect has_said(watcher, "/m/out/{page}.pdf reached a new greatest size, 2.")
  })
}

// Returns the word that tells each verdict apart, such as "nowhere".
fn verdicts(watcher: HostProcess) -> List<Text> {
  words: List<Text> = ["nowhere", "trapped", "changing", "unreadable", "ended"]
  printed = watcher.stdout()
  printed.lines()
    .filter(line => line.starts_with("Process "))
    .flat_map(line => words.filter(word => line.contains(word)))
}

test "--follow goes on after a stall, and prints a loop that's found later" with scenarios {
  with_engraver(() => {
    watcher = start_command("70 --every 50ms --stall 2s --follow --for 8s")
    wait(1s)
    for _ in 0..15 { turn() }
    expect watcher.exit_code() == 3 and verdicts(watcher) == ["nowhere", "trapped", "trapped"]
    expect has_said(watcher, "It has repeated 10 times")
  })
}

test "--follow says when each stall begins and ends, and the last verdict decides the exit code"
    with scenarios {
  with_engraver(() => {
    short = start_command("70 --every 50ms --stall 4s --follow --for 10s")
    long = watch_wanderer("--stall 4s --follow --for 16s")
    wander(6.75s)
    seek(9000)
    wait(250ms)
    wander(8s)
    expect short.exit_code() == 0 and verdicts(short) == ["nowhere", "changing", "changing"]
    expect long.exit_code() == 5 and verdicts(long) == ["nowhere", "changing", "nowhere", "nowhere"]
    expect long.stdout().count("offset 9,000") == 3
  })
}

test "a stall is reported on time, however long --every is" with scenarios {
  with_engraver(() => {
    watcher = start_command("70 --every 1m --patience 10m --stall 100s")
    wait(1s)
    main_host().run_function(() => io.remove("/proc/70/fd/3"))
    wait(98.9s)
    expect watcher.stdout() == ""
    expect watcher.wait_for_exit(200ms) == 5
  })
}

test "a --stall that's as good as forever is never up" with scenarios {
  with_engraver(() => {
    watcher = watch_wanderer("--stall 9223372036s --for 2s")
    wander(1s)
    expect watcher.exit_code() == 0
  })
}

test "growth that a verdict has called new isn't forgotten when the job stops turning"
    with scenarios {
  with_engraver(() => {
    put("/m/out/tmpx1.pdf", 900)
    watcher = watch_wanderer("--output /m/out --stall 4s --repeats 100 --follow")
    for round in 1..=14 {
      if round is 11 | 14 { put("/m/out/tmpx2.pdf", round) }
      turn()
    }

    expect verdicts(watcher) == ["nowhere", "changing"]
    wander(3.5s)
    expect verdicts(watcher) == ["nowhere", "changing"]
    wander(250ms)
    expect verdicts(watcher) == ["nowhere", "changing", "nowhere"]
    expect watcher.stdout().count("/m/out/tmpx2.pdf reached a new greatest size, 14.") == 2
  })
}

// Writes the file, and holds it open for a while.
fn hold(path: Str, size: Size, time: Duration = 250ms) {
  put(path, size)
  main_host()
    .run_function(() => fake_proc.open(70, 4, system.any_path(path), size, is_output: true))
  wait(time)
  remove("/proc/70/fd/4")
}

fn remove(path: Str) {
  main_host().run_function(() => io.remove(system.any_path(path)))
}

// Turns once. The file is gone for the first half, and is never seen open.
fn remake(path: Str, size: Size) {
  remove(path)
  seek(4096)
  wait(250ms)
  put(path, size)
  seek(8192)
  wait(250ms)
}

test "an output that's made again larger is progress until it stops, though its path looks temporary"
    with scenarios {
  path = each("/m/tmp/job42/score.pdf", "/m/tmp/Violin.pdf")
  with_engraver(() => {
    watcher = start_command("70 --every 50ms")
    impatient = start_command("70 --every 50ms --stall 2s --for 8s")
    wait(1s)
    hold(path, 1000, 500ms)
    for n in 1..=22 { remake(path, 1000 + 1000 * min(n, 14)) }
    expect watcher.exit_code() is none and impatient.exit_code() == 0

    for _ in 0..2 { remake(path, 15_000) }
    expect watcher.exit_code() == 3 and has_said(watcher, "It has repeated 10 times")
    expect has_said(watcher, ".pdf reached a new greatest size, 15,000.")
  })
}

test "old pages in one output folder don't hide the new ones in another" with scenarios {
  (first, second) = each(("Violin", "Viola"), ("Viola", "Violin"))
  with_engraver(() => {
    for n in 1..=50 { put("/m/tmp/Violin/page-{n}.pdf", 1000) }
    make_folder("/m/tmp/Viola")
    watcher = start_command("70 --every 50ms --output /m/tmp/{first} --output /m/tmp/{second}")
    wait(1s)
    for n in 1..=25 {
      if n <= 14 { put("/m/tmp/Viola/page-{n}.pdf", 900) }
      turn()
      expect n > 22 or watcher.exit_code() is none
    }

    expect watcher.exit_code() == 3
    expect has_said(watcher, "Outputs in /m/tmp/Violin: 50 (0 new since the watch began).")
    expect has_said(watcher, "Outputs in /m/tmp/Viola: 14 (14 new since the watch began).")
    expect has_said(watcher, "/m/tmp/Viola/page-14.pdf reached a new greatest size, 900.")
  })
}

test "new pages in a folder named proc are progress" with scenarios {
  option = each("", "--output /m/data/proc")
  with_engraver(() => {
    make_folder("/m/data/proc")
    watcher = start_command("70 --every 50ms --for 7s {option}")
    for n in 1..=15 {
      hold("/m/data/proc/page-{n}.pdf", 900)
      wait(250ms)
    }

    expect watcher.exit_code() == 0
  })
}

// Returns the lines of each step of the loop that was printed.
fn steps(watcher: HostProcess) -> List<List<Text>> {
  printed = watcher.stdout()
  listing = printed.split_text("\n\n").get(1) else panic("no loop was printed")
  var found = List<List<Text>>()
  for line in listing.lines() {
    if not line[..5].is_blank() { found.push([]) }
    found[found.size - 1].push(line[5..])
  }

  found
}

// These are more than can be measured in every sample.
fn write_300_pages() {
  for page in 0..300 { hold("/m/pages/{page}.pdf", 900, 100ms) }
}

fn resize(path: Str, size: Size) {
  put(path, size)
  wait(250ms)
}

test "a loop after 300 pages shows only the page that it resizes, at both sizes" with scenarios {
  set_time_limit(120s)
  with_engraver(() => {
    watcher = start_command("70 --every 50ms")
    wait(1s)
    write_300_pages()
    for _ in 0..12 {
      for size in [800, 900] { resize("/m/pages/299.pdf", size) }
    }

    expect watcher.exit_code() == 3
    expect steps(watcher) == [["/m/pages/299.pdf has size 900"], ["/m/pages/299.pdf has size 800"]]
    expect watcher.stdout().count(".pdf") == watcher.stdout().count("/299.pdf")
  })
}

test "each step gives the sizes of a resized page and of a resized file in an output folder"
    with scenarios {
  set_time_limit(120s)
  (index, page) = ("/m/out/index.pdf", "/m/pages/299.pdf")
  with_engraver(() => {
    for path in [index, "/m/out/cover.pdf"] { put(path, 500) }
    watcher = start_command("70 --every 50ms --output /m/out")
    wait(1s)
    write_300_pages()
    for _ in 0..12 {
      for (path, size) in [(page, 800), (index, 400), (page, 900), (index, 500)] {
        resize(path, size)
      }
    }

    expect watcher.exit_code() == 3
    expect steps(watcher) == [
      ["{index} has size 500", "{page} has size 900"],
      ["{index} has size 500", "{page} has size 800"],
      ["{index} has size 400", "{page} has size 800"],
      ["{index} has size 400", "{page} has size 900"],
    ]

    printed = watcher.stdout()
    expect printed.count(".pdf") == printed.count(index) + printed.count(page)
    expect printed.contains("Outputs in /m/out: 2 (0 new since the watch began).")
  })
}

// Returns a watcher of /m/latest.pdf, which has 99 pages to link to.
fn watch_latest_page() -> HostProcess {
  for page in 1..=99 { put("/m/pages/{page}.pdf", 900) }
  watcher = start_command("70 --every 50ms --output /m/latest.pdf --for 15s")
  wait(1s)
  watcher
}

fn link_latest_to(page: Int) {
  main_host().run_function(() => {
    file_details.make_symlink(system.any_path("/m/pages/{page}.pdf"), "/m/next")
    io.rename("/m/next", "/m/latest.pdf")
  })
}

test "a named output that's linked to a new page in each round is progress" with scenarios {
  with_engraver(() => {
    watcher = watch_latest_page()
    for page in 1..=28 {
      link_latest_to(page)
      turn()
    }

    expect watcher.wait_for_exit(1s) == 0 and verdicts(watcher) == ["changing"]
    expect watcher.stdout().ends_with(": /m/pages/28.pdf reached a new greatest size, 900.\n")
  })
}

test "a named output that's linked to two pages by turns is a loop" with scenarios {
  with_engraver(() => {
    watcher = watch_latest_page()
    for rest in 0..24 {
      link_latest_to(1 + rest % 2)
      wait(250ms)
    }

    expect watcher.exit_code() == 3
    expect steps(watcher) == [["/m/pages/2.pdf has size 900"], ["/m/pages/1.pdf has size 900"]]
  })
}

test "an open folder is a step of a loop, and is new the first time" with scenarios {
  with_engraver(() => {
    make_folder("/m/parts")
    watcher = start_command("70 --every 50ms")
    wait(1s)
    for _ in 0..12 {
      main_host().run_function(() => fake_proc.open(70, 4, "/m/parts", 0))
      wait(250ms)
      remove("/proc/70/fd/4")
      wait(250ms)
    }

    expect watcher.exit_code() == 3
    expect steps(watcher) == [["nothing else open or running"], ["listing /m/parts"]]
    expect watcher.stdout().ends_with(": it began listing /m/parts.\n")
  })
}

test "one empty line parts two verdicts, and each names the empty file that last appeared"
    with scenarios {
  with_engraver(() => {
    make_folder("/m/out")
    watcher = start_command("70 --every 50ms --output /m/out --patience 2s --for 6s")
    wait(1s)
    put("/m/out/all.done", 0)
    expect watcher.wait_for_exit(6s) == 4

    printed = watcher.stdout()
    reports = printed.trim_suffix("\n").split_text("\n\n").list()
    expect reports.size == 2
    for report in reports {
      expect report.starts_with("Process 70 (engrave score.ly) is unreadable from outside.")
      expect report.contains("Outputs in /m/out: 1 (1 new since the watch began).")
      expect report.ends_with(": /m/out/all.done appeared, with nothing in it.")
    }
  })
}

test "it takes two stars to mark the logs in a subfolder" with scenarios {
  with_engraver(() => {
    put("/m/logs/2027/run.txt", 0)
    main_host()
      .run_function(() => fake_proc.open(70, 1, "/m/logs/2027/run.txt", 0, is_output: true))
    deep = start_command("70 --every 50ms --log logs/** --for 15s")
    shallow = start_command("70 --every 50ms --log logs/* --for 15s")
    wait(1s)
    for size in 1..=29 {
      put("/m/logs/2027/run.txt", size)
      turn()
    }

    expect deep.exit_code() == 3 and not has_said(deep, "run.txt")
    expect shallow.exit_code() == 0 and verdicts(shallow) == ["changing"]
  })
}

test "a process number and a --temp path are both masked in one argument of a helper"
    with scenarios {
  with_engraver(() => {
    watcher = start_command("70 --every 50ms --temp work/lily-*/*")
    wait(1s)
    for n in 1..=12 {
      turn()
      command = "gs --in=/proc/{n}/fd/3,/m/work/lily-{n}/p.ps"
      main_host().run_function(() => fake_proc.start(700 + n, command, parent: 70))
      wait(250ms)
      main_host().run_function(() => fake_proc.end(700 + n))
    }

    expect watcher.exit_code() == 3
    expect has_said(watcher, "running gs --in=/proc/*/fd/3,work/lily-*/*\n")
  })
}
