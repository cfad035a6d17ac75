// Reads one process's entries in /proc. It may exit, or close a file, between any two reads.
import file_details
import io
import system
import ./state { Access, File }

pub type Pid = Int where it > 0, "has to be a process id"

pub data Status {
  name: Text,
  parent: Int,
  start_time: Int,  // With the id, this tells a process from a later one that's given the same id.
  cpu_ticks: Int,   // This includes the children that it has waited for.
  is_running: Bool,
  is_exiting: Bool = false,  // This is about one thread, and `is_running` is about them all.
}

pub data FileId { device: Int, inode: Int }
pub data OpenFile { file: File, id: FileId }

pub data Malformed { path: Text }

Malformed is Shown {
  fn text(self) -> Text { "{@path} isn't laid out as Linux lays it out" }
}

const exiting_flag = 0x4

// The fields are numbered as in proc(5). The name may have spaces and parentheses in it.
fn parse_status(line: [u8]) -> Status? {
  (head, tail) = line.cut_last(')')
  name = try head.cut('(').1
  fields = (try tail).words().list()

  // When the main thread exits, the process looks dead though its other threads run on.
  is_exiting = (try number(fields, 9) & exiting_flag) != 0
  Status {
    name: system.decode_file_name(name),
    parent: try number(fields, 4),
    start_time: try number(fields, 22),
    cpu_ticks: try number(fields, 14)
      + try number(fields, 15)
      + try number(fields, 16)
      + try number(fields, 17),
    is_running: not is_exiting or try number(fields, 20) > 1,
    is_exiting,
  }
}

fn number(fields: [[u8]], field: Int) -> Int? { (try fields.get(field - 3)).to_int() }

pub fn all_ids() -> List<Pid> {
  io.list_names("/proc").filter_map(name => Pid.of(try name.parse_digits(10)))
}

fn threads(id: Pid) -> List<Pid> {
  names = io.list_names("/proc/{id}/task") catch io.Error { reason: :missing, .. } { [] }
  names.filter_map(name => Pid.of(try name.parse_digits(10)))
}

// A thread's id works in /proc too, though only its process's is listed there.
pub fn process_of(id: Pid) -> Pid? {
  listed = Set.of(all_ids())
  threads(id).first_where(thread => listed.has(thread))
}

// Returns none if there's no such process, or it has exited.
pub fn status(pid: Pid) -> Status? {
  found = try thread_status("/proc/{pid}")
  if found.is_running { found } else { none }
}

fn thread_status(thread: Path) -> Status? {
  line = io.read("{thread}/stat") catch e {
    // If it goes after the file is opened, the read fails with ESRCH, which has no case of its own.
    if e.reason is :missing or not io.exists(thread) { return none }
    fail e
  }

  parse_status(line) else fail Malformed { path: "{thread}/stat" }
}

// A process has no command line for a moment while it starts a program, and then its name is used.
pub fn command(pid: Pid, status: Status) -> Text {
  line = system.decode_file_name(io.read("/proc/{pid}/cmdline")).replace("\0", " ")
  if line.is_blank() { status.name } else { line.trim() }
}

// Returns the regular files and folders that are open. Pipes, sockets and devices have no offset
// or size to go by.
pub fn open_files(pid: Pid) -> List<OpenFile> {
  if thread_files("/proc/{pid}") is some(files) { return files }
  for thread in threads(pid) {
    if thread_files("/proc/{pid}/task/{thread}") is some(files) { return files }
  }

  []
}

// The threads share their files. Returns none for one that's exiting, since it no longer shows
// them.
fn thread_files(thread: Path) -> List<OpenFile>? {
  files = listed_files(thread) catch e {
    if is_alive(thread) { fail e }
    return none
  }

  if is_alive(thread) { files } else { none }
}

fn is_alive(thread: Path) -> Bool { thread_status(thread)?.is_exiting == false }

fn listed_files(thread: Path) -> List<OpenFile> {
  var files = List<OpenFile>()
  for descriptor in io.list_names("{thread}/fd") {
    file = open_file(thread, descriptor) catch io.Error { reason: :missing, .. } { continue }
    if file is some(found) { files.push(found) }
  }

  files
}

// Returns this program's standard output, if that's a file.
pub fn own_output() -> OpenFile? {
  open_file("/proc/self", "1") catch io.Error { reason: :missing, .. } { none }
}

fn open_file(thread: Path, descriptor: Str) -> OpenFile? {
  entry: Path = "{thread}/fd/{descriptor}"
  link = entry.any_links()
  metadata = try file_details.metadata(link, follow: true)
  if metadata.kind is not :file | :folder { return none }

  (offset, is_writable) = parse_descriptor(descriptor_info(thread, descriptor))
    else fail Malformed { path: "{thread}/fdinfo/{descriptor}" }
  name = try name_of(link, metadata.inode)

  // If the descriptor was closed or reused meanwhile, those facts may be about different files.
  if not (try file_details.metadata(link, follow: true)).is_same_file(metadata) { return none }

  file = if metadata.kind is :folder {
    File { name, access: :listing }
  } else if is_writable {
    File { name, access: :writing, offset, size: metadata.size }
  } else {
    File { name, access: :reading, offset }
  }

  OpenFile { file, id: FileId { device: metadata.device, inode: metadata.inode } }
}

fn descriptor_info(thread: Path, descriptor: Str) -> List<u8> {
  io.read("{thread}/fdinfo/{descriptor}")
}

// Resolving a path can be overtaken by a removal or a rename, and the next file may then get the
// same descriptor and inode. So one failure doesn't show that a file has no path.
const naming_tries = 5

// Returns none if the descriptor has been closed.
fn name_of(link: Path, inode: Int) -> Text? {
  for _ in 0..naming_tries {
    if (try file_details.metadata(link, follow: true)).links == 0 { return "(deleted)" }
    if path_of(link) is some(path) { return path }
  }

  "(inode {inode})"
}

// Returns none for a file that has no path from here, as in a container or a private folder.
pub fn path_of(link: Path) -> Text? {
  io.real_path(link) catch io.Error { reason: :missing | :denied | :not_folder | :invalid, .. } {
    none
  }
}

const access_mode_bits = 0o3

// Returns the offset, and whether the file is open for writing.
fn parse_descriptor(info: [u8]) -> (Int, Bool)? {
  ["pos:", offset, "flags:", flags, ..] = info.utf8_lossy().words().list() else return none
  (try offset.to_int(), (try flags.parse_digits(8) & access_mode_bits) != 0)
}
