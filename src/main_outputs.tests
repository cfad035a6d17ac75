// Tests the whole program on closed outputs: those that it has seen open, and named files.
import file_details
import io
import system
import server/scenarios { HostProcess, main_host, start_command, wait, write_file }
import ./engraver { hold, remove, seek, set_size, turn }
import ./main { with_engraver }
import ./printed { has_said, steps, verdicts }

fn resize(path: Str, size: Size) {
  set_size(path, size)
  wait(250ms)
}

// Turns once. The file is gone for the first half, and is never seen open.
fn remake(path: Str, size: Size) {
  remove(path)
  seek(4096)
  wait(250ms)
  set_size(path, size)
  seek(8192)
  wait(250ms)
}

// These are more than can be measured in every sample.
fn write_300_pages() {
  for page in 0..300 { hold("/m/pages/{page}.pdf", 900, 100ms) }
}

// Returns a watcher of /m/latest.pdf, which has 99 pages to link to.
fn watch_latest_page() -> HostProcess {
  for page in 1..=99 { set_size("/m/pages/{page}.pdf", 900) }
  watcher = start_command("70 --every 50ms --output /m/latest.pdf --for 15s")
  wait(1s)
  watcher
}

fn link_latest_to(page: Int) {
  main_host().run_function(() => {
    file_details.make_symlink(system.any_path("/m/pages/{page}.pdf"), "/m/next")
    io.rename("/m/next", "/m/latest.pdf")
  })
}

test "an output that's never seen open can show a loop, or progress" with scenarios {
  is_growing = each(false, true)
  with_engraver(() => {
    watcher = start_command("70 --output /m/score.pdf --repeats 3 --for 10s")
    for second in 0..11 {
      write_file("/m/score.pdf", "x".repeat(9 - second % 2 + if is_growing { second } else { 0 }))
      wait(1s)
    }

    expect watcher.exit_code() == if is_growing { 0 } else { 3 }
    expect has_said(watcher, "2. /m/score.pdf has size 8") == not is_growing
  })
}

test "a named output that's linked to a new page in each round is progress" with scenarios {
  with_engraver(() => {
    watcher = watch_latest_page()
    for page in 1..=28 {
      link_latest_to(page)
      turn()
    }

    expect watcher.wait_for_exit(1s) == 0 and verdicts(watcher) == ["changing"]
    expect watcher.stdout().ends_with(": /m/pages/28.pdf reached a new greatest size, 900.\n")
  })
}

test "a named output that's linked to two pages by turns is a loop" with scenarios {
  with_engraver(() => {
    watcher = watch_latest_page()
    for rest in 0..24 {
      link_latest_to(1 + rest % 2)
      wait(250ms)
    }

    expect watcher.exit_code() == 3
    expect steps(watcher) == [["/m/pages/2.pdf has size 900"], ["/m/pages/1.pdf has size 900"]]
  })
}

test "an output that's made again larger is progress until it stops, though its path looks temporary"
    with scenarios {
  path = each("/m/tmp/job42/score.pdf", "/m/tmp/Violin.pdf")
  with_engraver(() => {
    watcher = start_command("70 --every 50ms")
    impatient = start_command("70 --every 50ms --stall 2s --for 8s")
    wait(1s)
    hold(path, 1000, 500ms)
    for n in 1..=22 { remake(path, 1000 + 1000 * min(n, 14)) }
    expect watcher.exit_code() is none and impatient.exit_code() == 0

    for _ in 0..2 { remake(path, 15_000) }
    expect watcher.exit_code() == 3 and has_said(watcher, "It has repeated 10 times")
    expect has_said(watcher, ".pdf reached a new greatest size, 15,000.")
  })
}

test "a loop after 300 pages shows only the page that it resizes, at both sizes" with scenarios {
  set_time_limit(120s)
  with_engraver(() => {
    watcher = start_command("70 --every 50ms")
    wait(1s)
    write_300_pages()
    for _ in 0..12 {
      for size in [800, 900] { resize("/m/pages/299.pdf", size) }
    }

    expect watcher.exit_code() == 3
    expect steps(watcher) == [["/m/pages/299.pdf has size 900"], ["/m/pages/299.pdf has size 800"]]
    expect watcher.stdout().count(".pdf") == watcher.stdout().count("/299.pdf")
  })
}

test "each step gives the sizes of a resized page and of a resized file in an output folder"
    with scenarios {
  set_time_limit(120s)
  (index, page) = ("/m/out/index.pdf", "/m/pages/299.pdf")
  with_engraver(() => {
    for path in [index, "/m/out/cover.pdf"] { set_size(path, 500) }
    watcher = start_command("70 --every 50ms --output /m/out")
    wait(1s)
    write_300_pages()
    for _ in 0..12 {
      for (path, size) in [(page, 800), (index, 400), (page, 900), (index, 500)] {
        resize(path, size)
      }
    }

    expect watcher.exit_code() == 3
    expect steps(watcher) == [
      ["{index} has size 500", "{page} has size 900"],
      ["{index} has size 500", "{page} has size 800"],
      ["{index} has size 400", "{page} has size 800"],
      ["{index} has size 400", "{page} has size 900"],
    ]

    printed = watcher.stdout()
    expect printed.count(".pdf") == printed.count(index) + printed.count(page)
    expect printed.contains("Outputs in /m/out: 2 (0 new since the watch began).")
  })
}
