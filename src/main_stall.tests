// Tests --stall on the whole program.
import server/scenarios { HostProcess, run_command, start_command, wait }
import ./engraver {
  close, end_job, make_folder, make_old_files, open_input, open_output, seek, set_size, turn,
  wander, wander_and,
}
import ./main { with_engraver }
import ./printed { has_said, verdicts }

const going_nowhere =
  "Process 70 (engrave score.ly) appears to be going nowhere, though no loop has repeated"

// Returns a watcher that has seen the job wait for a second, and then rest at offset 7,800.
fn watch_wanderer(options: Str) -> HostProcess {
  watcher = start_command("70 --every 50ms {options}")
  wait(1s)
  seek(7800)
  wait(250ms)
  watcher
}

test "a job that wanders is going nowhere once --stall is up, with exit code 5" with scenarios {
  with_engraver(() => {
    plain = start_command("70 --every 50ms --for 10s")
    watcher = watch_wanderer("--stall 5s")
    wander(4.75s)
    expect watcher.stdout() == ""
    wander(250ms)
    expect watcher.exit_code() == 5
    printed = watcher.stdout()
    expect printed.starts_with("{going_nowhere} 10 times.\nSomething new last happened 5s ago, at ")
    expect printed.ends_with(": it reached offset 7,800 of /m/score.ly.\n")
      and printed.lines().size == 2

    wander(4s)
    expect plain.exit_code() == 0 and has_said(plain, "is changing")
  })
}

test "with nothing new at all, the stall time runs from the start of the watch" with scenarios {
  with_engraver(() => {
    watcher = start_command("70 --every 50ms --stall 3s --repeats 100")
    wait(1s)
    for _ in 0..4 {
      expect watcher.stdout() == ""
      close(3)
      wait(250ms)
      open_input(3, "/m/score.ly")
      wait(240ms)
    }

    expect watcher.wait_for_exit(200ms) == 5
    expect watcher.stdout()
      .starts_with("{going_nowhere} 100 times.\nNothing new has happened since the watch began, 3s")
  })
}

test "a stall is reported on time, however long --every is" with scenarios {
  with_engraver(() => {
    watcher = start_command("70 --every 1m --patience 10m --stall 100s")
    wait(1s)
    close(3)
    wait(98.9s)
    expect watcher.stdout() == ""
    expect watcher.wait_for_exit(200ms) == 5
  })
}

test "a --stall that's as good as forever is never up" with scenarios {
  with_engraver(() => {
    watcher = watch_wanderer("--stall 9223372036s --for 2s")
    wander(1s)
    expect watcher.exit_code() == 0
  })
}

test "a job that exits before --stall is up has ended, and a still one is unreadable"
    with scenarios {
  with_engraver(() => {
    still = run_command("70 --stall 1s --patience 2s --for 5s")
    expect still.exit_code == 4 and not still.stdout.contains("going nowhere")

    watcher = watch_wanderer("--stall 5s")
    wander(1.75s)
    end_job()
    expect watcher.wait_for_exit(1s) == 0 and has_said(watcher, "has ended")
  })
}

test "a job that turns is a loop or a stall, whichever comes first" with scenarios {
  with_engraver(() => {
    patient = start_command("70 --every 50ms --stall 20s")
    hasty = start_command("70 --every 50ms --stall 2s")
    wait(1s)
    for _ in 0..11 { turn() }
    expect patient.exit_code() == 3 and has_said(patient, "It has repeated 10 times")
    expect hasty.exit_code() == 5 and hasty.stdout().lines().size == 2
  })
}

test "a growing file hides a stall unless it's marked as a log" with scenarios {
  (option, code) = each(("--log run.log", 5), ("", 0))
  with_engraver(() => {
    open_output(1, "/m/run.log")
    watcher = watch_wanderer("--stall 5s --for 12s {option}")
    wander_and(11s, rest => set_size("/m/run.log", rest))
    expect watcher.exit_code() == code
  })
}

test "each new page in an output folder starts the stall time afresh" with scenarios {
  (pages, code) = each((100, 0), (3, 5))
  with_engraver(() => {
    make_folder("/m/out")
    watcher = watch_wanderer("--output /m/out --stall 5s --for 20s")
    wander_and(19s, rest => {
      if rest % 12 == 0 and rest / 12 <= pages { set_size("/m/out/page-{rest / 12}.pdf", 900) }
    })

    expect watcher.exit_code() == code
    if code == 0 { return }
    printed = watcher.stdout()
    expect printed.lines()[1] == "Outputs in /m/out: 3 (3 new since the watch began)."
    expect printed.ends_with(": /m/out/page-3.pdf reached a new greatest size, 900.\n")
  })
}

test "no stall is reported in a large folder until every file has been measured" with scenarios {
  set_time_limit(120s)
  page = each(0, 2500, 999)
  with_engraver(() => {
    make_old_files()
    watcher = watch_wanderer("--output /m/out --stall 1s")
    wait(740ms)
    set_size("/m/out/{page}.pdf", 2)
    wander(1s)
    expect watcher.stdout() == ""
    wander(500ms)
    expect watcher.exit_code() == 5
    expect has_said(watcher, "/m/out/{page}.pdf reached a new greatest size, 2.")
  })
}

test "--follow goes on after a stall, and prints a loop that's found later" with scenarios {
  with_engraver(() => {
    watcher = start_command("70 --every 50ms --stall 2s --follow --for 8s")
    wait(1s)
    for _ in 0..15 { turn() }
    expect watcher.exit_code() == 3 and verdicts(watcher) == ["nowhere", "trapped", "trapped"]
    expect has_said(watcher, "It has repeated 10 times")
  })
}

test "--follow says when each stall begins and ends, and the last verdict decides the exit code"
    with scenarios {
  with_engraver(() => {
    short = start_command("70 --every 50ms --stall 4s --follow --for 10s")
    long = watch_wanderer("--stall 4s --follow --for 16s")
    wander(6.75s)
    seek(9000)
    wait(250ms)
    wander(8s)
    expect short.exit_code() == 0 and verdicts(short) == ["nowhere", "changing", "changing"]
    expect long.exit_code() == 5 and verdicts(long) == ["nowhere", "changing", "nowhere", "nowhere"]
    expect long.stdout().count("offset 9,000") == 3
  })
}

test "growth that a verdict has called new isn't forgotten when the job stops turning"
    with scenarios {
  with_engraver(() => {
    set_size("/m/out/tmpx1.pdf", 900)
    watcher = watch_wanderer("--output /m/out --stall 4s --repeats 100 --follow")
    for round in 1..=14 {
      if round is 11 | 14 { set_size("/m/out/tmpx2.pdf", round) }
      turn()
    }

    expect verdicts(watcher) == ["nowhere", "changing"]
    wander(3.5s)
    expect verdicts(watcher) == ["nowhere", "changing"]
    wander(250ms)
    expect verdicts(watcher) == ["nowhere", "changing", "nowhere"]
    expect watcher.stdout().count("/m/out/tmpx2.pdf reached a new greatest size, 14.") == 2
  })
}
