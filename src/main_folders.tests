// Tests the whole program on output folders.
import file_details
import server/scenarios { HostProcess, main_host, start_command, wait }
import ./engraver { end_job, make_folder, make_link, make_old_files, remove, seek, set_size, turn }
import ./main { with_engraver }
import ./printed { has_said }

// Returns a watcher of /m/out that has taken its first samples.
fn watch_folder(options: Str) -> HostProcess {
  watcher = start_command("70 --every 50ms --repeats 4 --output /m/out {options}")
  wait(200ms)
  watcher
}

type Layout = flat | nested | made_late | linked | was_a_file

type Ending = looping | unreadable | changing | ended

test "a job that puts a new page in its output folder in each round is changing" with scenarios {
  layout = each(Layout.all)
  with_engraver(() => {
    match layout {
      :flat | :nested => make_folder("/m/out")
      :made_late => {}
      :was_a_file => set_size("/m/out", 5)
      :linked => {
        make_folder("/m/real")
        make_link("/m/real", "/m/out")
      }
    }

    watcher = watch_folder("--for 4s")
    if layout is :was_a_file { remove("/m/out") }
    folder = if layout is :linked { "/m/real" } else { "/m/out" }
    for n in 1..=8 {
      turn()
      set_size(
        if layout is :nested { "{folder}/part-{n}/page-{n}.pdf" } else { "{folder}/page-{n}.pdf" },
        900,
      )
    }

    expect watcher.exit_code() == 0
    expect has_said(watcher, "/page-7.pdf reached a new greatest size, 900.")
  })
}

test "a job is a loop once it only rewrites one page in its folder, and the steps show no other"
    with scenarios {
  with_engraver(() => {
    set_size("/m/out/cover.pdf", 50)
    watcher = watch_folder("")
    for n in 1..=14 {
      turn()
      expect n > 11 or watcher.exit_code() is none
      set_size("/m/out/page-{min(n, 4)}.pdf", if n > 4 and n % 2 == 1 { 800 } else { 900 })
    }

    expect watcher.exit_code() == 3
    expect has_said(watcher, "page-4.pdf has size 800")
      and has_said(watcher, "page-4.pdf has size 900")
    expect watcher.stdout().count(".pdf") == watcher.stdout().count("page-4.pdf")
  })
}

test "new files in the folder hide a loop unless they're temporary or logs" with scenarios {
  (stem, size, option, code) = each(
    ("tmpx", 900, "", 3),
    ("tmpx", 900, "--keep out/tmp*", 0),
    ("page-", 900, "--temp out/page-*", 3),
    ("page-", 900, "--log out/page-*", 3),
    ("page-", 0, "", 0),
  )

  with_engraver(() => {
    make_folder("/m/out")
    watcher = watch_folder("--for 4s {option}")
    for n in 1..=8 {
      turn()
      set_size("/m/out/{stem}{n}.ps", size)
    }

    expect watcher.exit_code() == code
  })
}

test "a file that's removed and made again is a loop, unless it gets larger" with scenarios {
  (gain, code) = each((0, 3), (10, 0))
  removed = each("/m/out/score.pdf", "/m/out")
  with_engraver(() => {
    make_folder("/m/out")
    watcher = watch_folder("--for 6s")
    for n in 1..=6 {
      set_size("/m/out/score.pdf", 900 + gain * n)
      turn()
      remove(removed)
      turn()
    }

    expect watcher.exit_code() == code
    expect has_said(watcher, "/m/out/score.pdf has size 900") == (gain == 0)
  })
}

test "a job that does nothing but pile up temporary files is a loop" with scenarios {
  with_engraver(() => {
    make_folder("/m/out")
    watcher = watch_folder("")
    for n in 1..=16 {
      set_size("/m/out/tmpx{n}.ps", 900)
      wait(250ms)
    }

    expect watcher.exit_code() == 3 and has_said(watcher, "/m/out/tmp*.ps has size 900")
  })
}

test "a closed log in an output folder is only a sign of life, and an old one isn't even that"
    with scenarios {
  is_logging = each(false, true)
  with_engraver(() => {
    set_size("/m/out/run.log", 1)
    watcher = watch_folder("--for 2s --log *.log")
    for size in 2..12 {
      if is_logging { set_size("/m/out/run.log", size) }
      wait(200ms)
    }

    expect watcher.exit_code() == 4
      and has_said(watcher, "only its logs are changing") == is_logging
  })
}

test "old files don't make a still process look busy, and losing one is only a change"
    with scenarios {
  is_removed = each(false, true)
  with_engraver(() => {
    for size in 0..3 { set_size("/m/out/{size}.pdf", size) }
    watcher = watch_folder("--for 2s")
    if is_removed { remove("/m/out/1.pdf") }
    expect watcher.wait_for_exit(3s) == if is_removed { 0 } else { 4 }
    expect has_said(watcher, "Nothing new has happened")
  })
}

test "old pages in one output folder don't hide the new ones in another" with scenarios {
  (first, second) = each(("Violin", "Viola"), ("Viola", "Violin"))
  with_engraver(() => {
    for n in 1..=50 { set_size("/m/tmp/Violin/page-{n}.pdf", 1000) }
    make_folder("/m/tmp/Viola")
    watcher = start_command("70 --every 50ms --output /m/tmp/{first} --output /m/tmp/{second}")
    wait(1s)
    for n in 1..=25 {
      if n <= 14 { set_size("/m/tmp/Viola/page-{n}.pdf", 900) }
      turn()
      expect n > 22 or watcher.exit_code() is none
    }

    expect watcher.exit_code() == 3
    expect has_said(watcher, "Outputs in /m/tmp/Violin: 50 (0 new since the watch began).")
    expect has_said(watcher, "Outputs in /m/tmp/Viola: 14 (14 new since the watch began).")
    expect has_said(watcher, "/m/tmp/Viola/page-14.pdf reached a new greatest size, 900.")
  })
}

test "no loop is reported in a large folder until every file has been measured" with scenarios {
  set_time_limit(120s)
  page = each(0, 2500, 999)
  with_engraver(() => {
    make_old_files()
    watcher = watch_folder("")
    for _ in 0..3 { turn() }
    seek(4096)
    wait(240ms)
    set_size("/m/out/{page}.pdf", 2)
    seek(8192)
    wait(250ms)
    for _ in 0..3 { turn() }
    expect watcher.exit_code() is none

    for _ in 0..2 { turn() }
    expect watcher.exit_code() == 3
    expect has_said(watcher, "Outputs in /m/out: 3,500 (0 new since the watch began).")
    expect has_said(watcher, "/m/out/{page}.pdf reached a new greatest size, 2.")
  })
}

test "every verdict has a line for each output folder, just before the one on what's new"
    with scenarios {
  ending = each(Ending.all)
  with_engraver(() => {
    set_size("/m/out/old.pdf", 5)
    make_folder("/m/also")
    watcher = watch_folder("--for 3s --output /m/none --output /m/also --output ../m/out")
    match ending {
      :looping => for _ in 0..5 { turn() }
      :unreadable => {}
      :changing => turn()
      :ended => end_job()
    }

    _ = watcher.wait_for_exit(3s)
    printed = watcher.stdout()
    expect printed.count("Outputs in") == 2
      and printed.lines().last_items(3)[..2] == [
        "Outputs in /m/out: 1 (0 new since the watch began).",
        "Outputs in /m/also: 0 (0 new since the watch began).",
      ]
  })
}

test "an output that's written just before the process ends is counted, and is the last new thing"
    with scenarios {
  with_engraver(() => {
    watcher = start_command("70 --every 10s --output /m/out")
    wait(1s)
    set_size("/m/out/last.pdf", 4)
    end_job()
    expect watcher.wait_for_exit(15s) == 0
    expect has_said(watcher, "has ended.\nOutputs in /m/out: 1 (1 new since the watch began).\n")
    expect has_said(watcher, "/m/out/last.pdf reached a new greatest size, 4.")
  })
}

test "the watch goes on if an output folder is shut off, and its line says so" with scenarios {
  (shut, count): (Path, Int) = each(("/o/out/sub", 1), ("/o/out", 0), ("/o", 0))
  with_engraver(() => {
    for name in ["/o/out/1.pdf", "/o/out/sub/2.pdf"] { set_size(name, 5) }
    watcher = start_command("70 --for 2s --output /o/out")
    wait(1s)
    main_host().run_function(() => file_details.chmod(shut, 0))
    expect watcher.wait_for_exit(2s) == 4
    expect has_said(
      watcher,
      ": {count} (0 new since the watch began). Some folders couldn't be listed.\n",
    )
  })
}

test "one empty line parts two verdicts, and each names the empty file that last appeared"
    with scenarios {
  with_engraver(() => {
    make_folder("/m/out")
    watcher = start_command("70 --every 50ms --output /m/out --patience 2s --for 6s")
    wait(1s)
    set_size("/m/out/all.done", 0)
    expect watcher.wait_for_exit(6s) == 4

    printed = watcher.stdout()
    reports = printed.trim_suffix("\n").split_text("\n\n").list()
    expect reports.size == 2
    for report in reports {
      expect report.starts_with("Process 70 (engrave score.ly) is unreadable from outside.")
      expect report.contains("Outputs in /m/out: 1 (1 new since the watch began).")
      expect report.ends_with(": /m/out/all.done appeared, with nothing in it.")
    }
  })
}
