// Writes the entries of made-up processes to a fake disk's /proc.
import file_details
import io

pub fn stat_line(pid: Int, name: Str, parent: Int, start_time: Int = 500, ticks: Int = 0) -> Text {
  "{pid} ({name}) R {parent} 1 1 0 -1 4194304 161 0 0 0 {ticks} 0 0 0 20 0 1 0 {start_time} 2990080\n"
}

pub fn start(pid: Int, command: Str, parent: Int = 1, start_time: Int = 500) {
  io.make_folders("/proc/{pid}/fd")
  io.make_folders("/proc/{pid}/fdinfo")
  io.make_folders("/proc/{pid}/task/{pid}")
  io.save("/proc/{pid}/cmdline", command.replace(" ", "\0") + "\0")
  io.save("/proc/{pid}/stat", stat_line(pid, command.cut(' ').0, parent, start_time))
}

pub fn end(pid: Int) { io.remove_tree("/proc/{pid}") }

pub fn open(pid: Int, descriptor: Int, path: Path, offset: Int, is_output: Bool = false) {
  flags = if is_output { "0102001" } else { "0100000" }
  inode = io.stat(path)?.inode else panic("it has to exist")
  io.save(
    "/proc/{pid}/fdinfo/{descriptor}",
    "pos:\t{offset}\nflags:\t{flags}\nmnt_id:\t32\nino:\t{inode}\n",
    durable: false,
  )
  close(pid, descriptor)
  file_details.make_symlink(path, "/proc/{pid}/fd/{descriptor}")
}

pub fn close(pid: Int, descriptor: Int) { io.remove("/proc/{pid}/fd/{descriptor}", durable: false) }

// A thread that's exiting has let go of the files that it shared with the others.
pub fn write_thread(folder: Path, parent: Int, is_exiting: Bool, file: Path) {
  flags = if is_exiting { 4194308 } else { 4194304 }
  io.make_folders("{folder}/fd")
  io.make_folders("{folder}/fdinfo")
  io.save("{folder}/cmdline", "engrave\0")
  io.save("{folder}/stat", "1 (engrave) R {parent} 1 1 0 -1 {flags} 0 0 0 0 0 0 0 0 20 0 3 0 500 0")
  if is_exiting { return }
  io.save("{folder}/fdinfo/3", "pos:\t2\nflags:\t0100000\n")
  file_details.make_symlink(file, "{folder}/fd/3")
}
