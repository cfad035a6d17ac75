import system { FakeDisk }
import ./examples { reads, writes }
import ./fake_proc

with Fs, Disk, FileInfo, FileControl = FakeDisk.new()

fn engraver() -> Family {
  fake_proc.start(1, "init", parent: 0)
  fake_proc.start(70, "engrave score.ly")
  fake_proc.start(99, "nowhere 70", parent: 70)
  Family.new(70, watcher: 99)
}

fn Family.look(edit self) -> Sample? {
  var own = OwnWriting.new(none)
  @sample(Naming {}, edit own)
}

fn Family.commands(edit self) -> List<Text> {
  (@look() else panic("it's running")).helpers.sorted()
}

test "helpers are the descendants, apart from the watcher, and their files count too" {
  var family = engraver()
  fake_proc.start(80, "sh convert", parent: 70)
  fake_proc.start(12, "gs page.ps", parent: 80)
  fake_proc.start(81, "unrelated")
  Fs.files["/m/score.pdf"] = "pages".bytes
  fake_proc.open(12, 3, "/m/score.pdf", 5, is_output: true)

  expect family.command == "engrave score.ly"
  expect family.commands() == ["gs page.ps", "sh convert"]
  expect family.look()?.files == [writes("/m/score.pdf", 5)]
}

test "an orphan stays a helper, but a process that gets its id doesn't become one" {
  var family = engraver()
  fake_proc.start(80, "gs", parent: 70)
  expect family.commands() == ["gs"]
  fake_proc.start(80, "gs", parent: 1)
  expect family.commands() == ["gs"]
  fake_proc.start(80, "unrelated", parent: 1, start_time: 900)
  expect family.commands() == []
}

test "a helper may get the id of a stranger that has gone" {
  var family = engraver()
  fake_proc.start(80, "unrelated")
  expect family.commands() == []
  fake_proc.end(80)
  expect family.commands() == []
  fake_proc.start(80, "gs", parent: 70, start_time: 900)
  expect family.commands() == ["gs"]
}

test "the watch ends with the process, even if its id is used again" {
  var family = engraver()
  fake_proc.end(70)
  if each(false, true) { fake_proc.start(70, "unrelated", start_time: 900) }
  expect family.look() is none
}

test "hidden files are an error for the process, but not for a helper" {
  var family = engraver()
  fake_proc.start(80, "sudo gs", parent: 70)
  Fs.denied = ["/proc/80/fd"]
  expect family.commands() == ["sudo gs"]
  Fs.denied = ["/proc/70/fd"]
  expect family.look() fails io.Error { reason: :denied, .. }
}

test "a helper's time on the CPU counts as the process's" {
  var family = engraver()
  fake_proc.start(80, "gs", parent: 70)
  io.save("/proc/70/stat", fake_proc.stat_line(70, "engrave", parent: 1, ticks: 5))
  io.save("/proc/80/stat", fake_proc.stat_line(80, "gs", parent: 70, ticks: 30))
  expect family.look()?.cpu_ticks == 35
}

test "a running helper that can't be read isn't silently left out" {
  var family = engraver()
  fake_proc.start(80, "gs", parent: 70)
  io.remove("/proc/80/cmdline")
  expect family.look() fails io.Error { reason: :missing, .. }
}

test "a process's files are seen once, as long as any of its threads runs" {
  (pid, parent) = each((70, 1), (80, 70))
  (has_main_exited, has_second_exited) = (each(false, true), each(false, true))
  var family = engraver()
  Fs.files["/m/score.ly"] = "notes".bytes
  fake_proc.write_thread("/proc/{pid}", parent, has_main_exited, "/m/score.ly")
  fake_proc.write_thread("/proc/{pid}/task/{pid}", parent, has_main_exited, "/m/score.ly")
  fake_proc.write_thread("/proc/{pid}/task/91", parent, has_second_exited, "/m/score.ly")
  fake_proc.write_thread("/proc/{pid}/task/92", parent, false, "/m/score.ly")

  // Linux gives an exiting thread's entries to root.
  if has_main_exited and each(false, true) { Fs.denied = ["/proc/{pid}/fd"] }
  expect family.look()?.files == [reads("/m/score.ly", 2)]
}
