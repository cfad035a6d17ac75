// Tests --log, --temp and --keep on the whole program.
import file_details
import io
import server/scenarios { CommandResult, main_host, run_command, start_command, wait, write_file }
import ./engraver {
  hold, make_folder, make_link, open_output, remove, run_trips, seek, set_size, turn,
}
import ./fake_proc
import ./main { with_engraver }
import ./printed { has_said, verdicts }

// Writes and removes four pages of the same size, two seconds apart. Each has its number for the #.
fn write_pages(paths: Str) {
  for number in 1..=4 {
    path = paths.replace("#", "{number}")
    hold(path, 4, 1s)
    remove(path)
    wait(1s)
  }
}

test "a log only stops counting as progress once it's marked" with scenarios {
  with_engraver(() => {
    open_output(1, "/m/run.log")
    unmarked = start_command("70 --for 25s")
    by_pattern = start_command("70 --log *.log")
    by_path = start_command("70 --log ../m/run.log")
    run_trips(13)
    expect unmarked.exit_code() == 0 and has_said(unmarked, "run.log reached a new greatest size")
    expect by_pattern.exit_code() == 3 and by_path.exit_code() == 3
  })
}

test "a log can be marked through a link or by .., before it exists" with scenarios {
  pattern = each("../m/logs/1.log", "/music/logs/1.log", "/music/logs/*.log", "/music/**/?.log")
  with_engraver(() => {
    make_link("/m", "/music")
    marked = start_command("70 --repeats 3 --log {pattern}")
    unmarked = start_command("70 --repeats 3 --for 9s --log /music/other/*.log")
    wait(1s)
    write_file("/m/logs/1.log", "")
    open_output(1, "/m/logs/1.log")
    for trip in 1..=5 {
      write_file("/m/logs/1.log", "x".repeat(trip))
      run_trips(1)
    }

    expect marked.exit_code() == 3 and unmarked.exit_code() == 0
  })
}

test "it takes two stars to mark the logs in a subfolder" with scenarios {
  with_engraver(() => {
    set_size("/m/logs/2027/run.txt", 0)
    open_output(1, "/m/logs/2027/run.txt")
    deep = start_command("70 --every 50ms --log logs/** --for 15s")
    shallow = start_command("70 --every 50ms --log logs/* --for 15s")
    wait(1s)
    for size in 1..=29 {
      set_size("/m/logs/2027/run.txt", size)
      turn()
    }

    expect deep.exit_code() == 3 and not has_said(deep, "run.txt")
    expect shallow.exit_code() == 0 and verdicts(shallow) == ["changing"]
  })
}

test "an open log stays marked through rotations, but passes the mark to no other output"
    with scenarios {
  cases: List<(Path, Bool, Int)> = [
    ("/m/run.log.1", true, 3),
    ("/m/run.log-20270107", true, 3),
    ("/m/old/run.log", true, 3),
    ("/m/run.log.pdf", false, 0),
    // This is how a new output looks if it gets the inode of a log that has just been removed.
    ("/m/run.pdf", true, 0),
  ]

  (name, is_same_file, code) = cases[each(0..cases.size)]
  with_engraver(() => {
    open_output(1, "/m/run.log")
    watcher = start_command("70 --every 500ms --repeats 3 --for 12s --log /m/run.log")
    wait(1s)
    main_host().run_function(() => {
      io.make_folders("/m/old", durable: false)
      if is_same_file { file_details.make_hard_link("/m/run.log", name) } else { io.save(name, "") }
      file_details.make_symlink(name, "/m/next")
      io.rename("/m/next", "/proc/70/fd/1")
      io.remove("/m/run.log")
    })

    for second in 0..12 {
      seek(second % 2)
      main_host().run_function(() => io.append_lines(name, "moved the break\n"))
      wait(1s)
    }

    expect watcher.exit_code() == code
  })
}

test "--log refuses a folder, or a link to one" with scenarios {
  (given, suggested) =
    each(("/m/logs", "/m/logs/*"), ("/m/logs/", "/m/logs/*"), ("/link", "/link/*"))
  with_engraver(() => {
    main_host().run_function(() => {
      io.make_folders("/m/logs")
      file_details.make_symlink("/m/logs", "/link")
    })

    expect run_command("70 --for 1s --log *.log --log {given}") == CommandResult {
      exit_code: 2,
      stderr: "nowhere: --log {given} is a folder (to mark the files in it, pass '{suggested}')\n",
    }

    expect run_command("70 --for 1s --log {suggested}").exit_code == 4
  })
}

test "--temp makes new names one, so that a loop is found" with scenarios {
  with_engraver(() => {
    plain = start_command("70 --repeats 3 --for 7s")
    told = start_command("70 --repeats 3 --for 7s --temp other-* --temp page-*.ps")
    write_pages("/m/page-#.ps")
    expect plain.exit_code() == 0 and has_said(plain, "/m/page-4.ps reached a new greatest size")
    expect told.exit_code() == 3 and has_said(told, "writing page-*.ps, offset 4, size 4")
  })
}

test "--keep tells names apart, so that real work isn't taken for a loop" with scenarios {
  with_engraver(() => {
    plain = start_command("70 --repeats 3 --for 7s")
    told = start_command("70 --repeats 3 --for 7s --keep other-* --keep /tmp/page-*")
    write_pages("/tmp/page-#.ps")
    expect plain.exit_code() == 3 and has_said(plain, "writing /tmp/page-*.ps, offset 4, size 4")
    expect told.exit_code() == 0 and has_said(told, "/tmp/page-4.ps reached a new greatest size")
  })
}

test "--temp can name files through a link" with scenarios {
  with_engraver(() => {
    make_link("/m", "/music")
    told = start_command("70 --repeats 3 --for 7s --temp /music/page-*.ps")
    write_pages("/m/page-#.ps")
    expect told.exit_code() == 3
  })
}

test "--temp and --keep apply to a folder, and the names below it stay" with scenarios {
  folder = each("/m/work", "/m/tmp")
  (option, code) = each(("--temp", 3), ("--keep", 0))
  with_engraver(() => {
    told = start_command("70 --repeats 3 --for 7s {option} page-*")
    write_pages("{folder}/page-#/out.pdf")
    expect told.exit_code() == code and has_said(told, "/out.pdf")
  })
}

test "every option that takes a pattern means the same, however the folder is spelled"
    with scenarios {
  // Left to the guess, the pages in /m would be progress, and those in /m/tmp a loop.
  (option, is_scratch, code) = each(("--temp", false, 3), ("--keep", true, 0), ("--log", false, 4))
  spelling = each("/m", "/music", "../m", "/m/../m")
  with_engraver(() => {
    make_link("/m", "/music")
    make_folder("/m/tmp")
    pattern = if is_scratch { "{spelling}/tmp/page-*" } else { "{spelling}/page-*" }
    told = start_command("70 --repeats 3 --for 7s {option} {pattern}")
    write_pages(if is_scratch { "/m/tmp/page-#.ps" } else { "/m/page-#.ps" })
    expect told.exit_code() == code
  })
}

test "a process number and a --temp path are both masked in one argument of a helper"
    with scenarios {
  with_engraver(() => {
    watcher = start_command("70 --every 50ms --temp work/lily-*/*")
    wait(1s)
    for n in 1..=12 {
      turn()
      command = "gs --in=/proc/{n}/fd/3,/m/work/lily-{n}/p.ps"
      main_host().run_function(() => fake_proc.start(700 + n, command, parent: 70))
      wait(250ms)
      main_host().run_function(() => fake_proc.end(700 + n))
    }

    expect watcher.exit_code() == 3
    expect has_said(watcher, "running gs --in=/proc/*/fd/3,work/lily-*/*\n")
  })
}

test "new pages in a folder named proc are progress" with scenarios {
  option = each("", "--output /m/data/proc")
  with_engraver(() => {
    make_folder("/m/data/proc")
    watcher = start_command("70 --every 50ms --for 7s {option}")
    for n in 1..=15 {
      hold("/m/data/proc/page-{n}.pdf", 900)
      wait(250ms)
    }

    expect watcher.exit_code() == 0
  })
}
