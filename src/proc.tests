import random
import system { FakeDisk }
import unix
import ./examples { reads, writes }
import ./fake_proc

with Fs, Disk, FileInfo, FileControl = FakeDisk.new()

test "a name can't pose as the fields after it" {
  expect parse_status(fake_proc.stat_line(7, "a) Z 9 (b", parent: 3, ticks: 12))
    == Status { name: "a) Z 9 (b", parent: 3, start_time: 500, cpu_ticks: 12, is_running: true }
}

test "a zombie has ended, unless it has other threads" {
  threads = each(1, 2)
  line = "7 (gs) Z 3 1 1 0 -1 4227084 0 0 0 0 0 0 0 0 20 0 {threads} 0 500 0"
  expect parse_status(line)?.is_running == (threads == 2)
}

test "a process that isn't there has no status, and a garbled one is an error" {
  fake_proc.start(7, "engrave score.ly")
  expect all_ids() == [7] and status(8) is none
  expect command(7, status(7) else panic("it's running")) == "engrave score.ly"

  io.save("/proc/7/stat", "7 (engrave) R 1")
  expect status(7) fails Malformed { .. }
}

test "open files come with their offsets, and outputs with their sizes" {
  Fs.files["/m/score.ly"] = "notes".bytes
  Fs.files["/m/score.pdf"] = "pages".bytes
  fake_proc.start(7, "engrave")
  fake_proc.open(7, 0, "/dev/null", 0)
  fake_proc.open(7, 3, "/m/score.ly", 2)
  fake_proc.open(7, 4, "/m/score.pdf", 5, is_output: true)
  fake_proc.open(7, 5, "/m", 9999)
  expect open_files(7).map(found => found.file)
    == [reads("/m/score.ly", 2), writes("/m/score.pdf", 5), File { name: "/m", access: :listing }]
}

test "a file that's closed during the sample is left out" {
  Fs.files["/m/score.ly"] = "notes".bytes
  fake_proc.start(7, "engrave")
  fake_proc.open(7, 3, "/m/score.ly", 2)
  io.remove("/proc/7/fdinfo/3")
  expect open_files(7) == []
}

test "a file that's open for both reading and writing is an output" {
  Fs.files["/m/score.pdf"] = "pages".bytes
  fake_proc.start(7, "engrave")
  fake_proc.open(7, 3, "/m/score.pdf", 0)
  io.save("/proc/7/fdinfo/3", "pos:\t2\nflags:\t0100002\n")
  expect open_files(7).map(found => found.file)
    == [File { name: "/m/score.pdf", access: :writing, offset: 2, size: 5 }]

  io.save("/proc/7/fdinfo/3", "pos:\t2\n")
  expect open_files(7) fails Malformed { path: "/proc/7/fdinfo/3" }
}

test "a process with no command line goes by its name, and a zombie has no status" {
  fake_proc.start(7, "gs page.ps")
  io.save("/proc/7/cmdline", "")
  expect command(7, status(7) else panic("it's running")) == "gs"

  io.save("/proc/7/stat", "7 (gs) Z 3 1 1 0 -1 4227084 0 0 0 0 0 0 0 0 20 0 1 0 500 0")
  expect status(7) is none
}

test "time on the CPU includes the kernel's, and that of children that have ended" {
  expect parse_status("7 (gs) R 3 1 1 0 -1 4194304 0 0 0 0 1 20 300 4000 20 0 1 0 500 0")?.cpu_ticks
    == 4321
}

test "a log isn't named /dev/null if its descriptor leads there for a moment" {
  Fs.files["/m/run.log"] = "trying".bytes
  fake_proc.start(7, "bash")
  fake_proc.open(7, 1, "/m/run.log", 6, is_output: true)
  Disk.real_path.answer_next(:ok("/dev/null"))
  expect open_files(7).map(found => found.file) == [writes("/m/run.log", 6)]
}

// Each is a file that descriptor 1 of process 7 may lead to, as a sample should show it.
const targets: List<File> = [
  writes("/m/run.log", 5),
  writes("/m/score.pdf", 9),
  reads("/m/score.ly", 2),
  writes("/dev/null", 0),
]

// Redirects that descriptor at random between any two looks at it. Process 8 has each target open.
shared type Shell { rng: random.Rng }

fn redirect(target: Size) {
  _ = Fs.rename(:path("/proc/7/fd/1"), :path("/proc/7/spare"))
  file_details.make_symlink(system.any_path(targets[target].name), "/proc/7/fd/1") catch e {
    panic("the fake disk failed")
  }
}

Shell is FileInfo {
  fn stat(edit self, at: system.At, follow: Bool) -> FileInfo.stat {
    redirect(@pick())
    answer = FileInfo.stat(at, follow)
    redirect(@pick())
    Fs.files["/proc/7/fdinfo/1"] = Fs.files["/proc/8/fdinfo/{@pick()}"]
    answer
  }

  forward stat_of, id_of, open_parent, read_folder, read_names, read_link_in, disk_space
  forward get_attribute, read_attributes, check_access, has_writer_in, real_path_of
  forward take_cause, forget_causes, are_new_files_private
}

// It's the log for most of the time.
fn Shell.pick(edit self) -> Size {
  if @rng.below(2) == 0 { 0 } else { @rng.below(targets.size) }
}

test "however a descriptor is redirected, a name, an offset and a size are those of one file" (
  seed: u32,
) {
  for pid in [7, 8] { fake_proc.start(pid, "bash") }
  for at, target in targets {
    if target.name != "/dev/null" { Fs.files[target.name] = List.filled(target.size, u8(0)) }
    fake_proc.open(8, at, system.any_path(target.name), target.offset, target.is_output())
  }

  fake_proc.open(7, 1, "/m/run.log", 5, is_output: true)
  var seen = List<File>()
  with FileInfo = Shell { rng: random.new(seed) } {
    for _ in 0..60 { seen.extend(open_files(7).map(found => found.file)) }
  }

  expect seen.filter(file => not targets[..3].has(file)) == [] and seen.has(targets[0])
}

test "a file that can't be confirmed is still seen, if it keeps reading the same way" {
  Fs.files["/m/score.pdf"] = "pages".bytes
  fake_proc.start(7, "engrave")
  fake_proc.open(7, 3, "/m/score.pdf", 5, is_output: true)
  inode = io.stat("/m/score.pdf")?.inode else panic("it exists")
  name = each<Text>("/m/score.pdf", "/private/score.pdf", "(inode {inode})")
  if name == "/m/score.pdf" {
    // On an overlay, the descriptor's inode may not be the one that's measured.
    io.save("/proc/7/fdinfo/3", "pos:\t5\nflags:\t01\nmnt_id:\t32\nino:\t18446744073709551615\n")
  } else {
    for _ in 0..reading_tries {
      Disk.real_path.answer_next(if name.starts_with("/") { :ok(name) } else { :failed(:missing) })
    }
  }

  expect open_files(7).map(found => found.file) == [writes(name, 5)]
}

test "a container's file is confirmed at once, by the process's own root" {
  Fs.files["/box/m/score.pdf"] = "pages".bytes
  fake_proc.start(7, "engrave")
  fake_proc.open(7, 3, "/box/m/score.pdf", 5, is_output: true)
  file_details.make_symlink("/box", "/proc/7/root")
  Disk.real_path.answer_next(:ok("/m/score.pdf"))
  expect open_files(7).map(found => found.file) == [writes("/m/score.pdf", 5)]
}

test "a descriptor says whether it's only for writing" {
  (flags, is_write_only) = each(("0100000", false), ("0102001", true), ("0100002", false))
  Fs.files["/m/run.log"] = "trying".bytes
  fake_proc.start(7, "engrave")
  fake_proc.open(7, 3, "/m/run.log", 0)
  io.save("/proc/7/fdinfo/3", "pos:\t0\nflags:\t{flags}\n")
  expect open_files(7).map(found => found.is_write_only) == [is_write_only]
}
