// Reads one process's entries in /proc. It may exit, or close a file, between any two reads.
import file_details
import io
import system
import unix { Metadata }
import ./disk { FileId }
import ./state { File }

pub type Pid = Int where it > 0, "has to be a process id"

pub data Status {
  name: Text,
  parent: Int,
  start_time: Int,  // With the id, this tells a process from a later one that's given the same id.
  cpu_ticks: Int,   // This includes the children that it has waited for.
  is_running: Bool,
  is_exiting: Bool = false,  // This is about one thread, and `is_running` is about them all.
}

pub data OpenFile { file: File, id: FileId, is_write_only: Bool = false }

pub data Malformed { path: Text }

Malformed is Shown {
  fn text(self) -> Text { "{@path} isn't laid out as Linux lays it out" }
}

const exiting_flag = 0x4

// The fields are numbered as in proc(5). The name may have spaces and parentheses in it.
fn parse_status(line: [u8]) -> Status? {
  (head, tail) = line.cut_last(')')
  name = try head.cut('(').1
  fields = (try tail).words().list()

  // When the main thread exits, the process looks dead though its other threads run on.
  is_exiting = (try number(fields, 9) & exiting_flag) != 0
  Status {
    name: system.decode_file_name(name),
    parent: try number(fields, 4),
    start_time: try number(fields, 22),
    cpu_ticks: try number(fields, 14)
      + try number(fields, 15)
      + try number(fields, 16)
      + try number(fields, 17),
    is_running: not is_exiting or try number(fields, 20) > 1,
    is_exiting,
  }
}

fn number(fields: [[u8]], field: Int) -> Int? { (try fields.get(field - 3)).to_int() }

pub fn all_ids() -> List<Pid> {
  io.list_names("/proc").filter_map(name => Pid.of(try name.parse_digits(10)))
}

fn threads(id: Pid) -> List<Pid> {
  names = io.list_names("/proc/{id}/task") catch io.Error { reason: :missing, .. } { [] }
  names.filter_map(name => Pid.of(try name.parse_digits(10)))
}

// A thread's id works in /proc too, though only its process's is listed there.
pub fn process_of(id: Pid) -> Pid? {
  listed = Set.of(all_ids())
  threads(id).first_where(thread => listed.has(thread))
}

// Returns none if there's no such process, or it has exited.
pub fn status(pid: Pid) -> Status? {
  found = try thread_status("/proc/{pid}")
  if found.is_running { found } else { none }
}

fn thread_status(thread: Path) -> Status? {
  line = io.read("{thread}/stat") catch e {
    // If it goes after the file is opened, the read fails with ESRCH, which has no case of its own.
    if e.reason is :missing or not io.exists(thread) { return none }
    fail e
  }

  parse_status(line) else fail Malformed { path: "{thread}/stat" }
}

// A process has no command line for a moment while it starts a program, and then its name is used.
pub fn command(pid: Pid, status: Status) -> Text {
  line = system.decode_file_name(io.read("/proc/{pid}/cmdline")).replace("\0", " ")
  if line.is_blank() { status.name } else { line.trim() }
}

// Returns the regular files and folders that are open. Pipes, sockets and devices have no offset
// or size to go by.
pub fn open_files(pid: Pid) -> List<OpenFile> {
  if thread_files("/proc/{pid}") is some(files) { return files }
  for thread in threads(pid) {
    if thread_files("/proc/{pid}/task/{thread}") is some(files) { return files }
  }

  []
}

// The threads share their files. Returns none for one that's exiting, since it no longer shows
// them.
fn thread_files(thread: Path) -> List<OpenFile>? {
  files = listed_files(thread) catch e {
    if is_alive(thread) { fail e }
    return none
  }

  if is_alive(thread) { files } else { none }
}

fn is_alive(thread: Path) -> Bool { thread_status(thread)?.is_exiting == false }

fn listed_files(thread: Path) -> List<OpenFile> {
  var files = List<OpenFile>()
  for descriptor in io.list_names("{thread}/fd") {
    file = open_file(thread, descriptor) catch io.Error { reason: :missing, .. } { continue }
    if file is some(found) { files.push(found) }
  }

  files
}

// Returns this program's standard output, if that's a file.
pub fn own_output() -> OpenFile? {
  open_file("/proc/self", "1") catch io.Error { reason: :missing, .. } { none }
}

// A descriptor's name, size and offset take a look each. Between any two, a shell may point it at
// another file and back, or the file may be renamed or removed. So the name and the offset have to
// be confirmed as those of the file that was measured.
type Reading = confirmed(OpenFile) | unconfirmed(OpenFile) | torn

// Some files can't be confirmed, such as one with no path from here. They're told from a descriptor
// that's on the move by reading the same way this many times in a row.
const reading_tries = 12

fn open_file(thread: Path, descriptor: Str) -> OpenFile? {
  entry: Path = "{thread}/fd/{descriptor}"
  link = entry.any_links()
  var last: OpenFile? = none, is_steady = true
  for _ in 0..reading_tries {
    first = try file_details.metadata(link, follow: true)
    if first.kind is not :file | :folder { return none }
    match try read_descriptor(thread, descriptor, link, first) {
      :confirmed(found) => return found
      :torn => is_steady = false
      :unconfirmed(found) => {
        before = replace(edit last, found) else continue
        if before.id != found.id or before.file.name != found.file.name { is_steady = false }
      }
    }
  }

  if is_steady { last } else { none }
}

// `first` is what `link` has just led to. Returns none if the descriptor has been closed.
fn read_descriptor(thread: Path, descriptor: Str, link: Path, first: Metadata) -> Reading? {
  // The next file may get this one's inode. So the name is taken first, and is checked last.
  is_deleted = first.links == 0
  path = if is_deleted { none } else { disk.visible_real_path(link) }
  measured = try file_details.metadata(link, follow: true)
  info = parse_descriptor(descriptor_info(thread, descriptor))
    else fail Malformed { path: "{thread}/fdinfo/{descriptor}" }
  last = try file_details.metadata(link, follow: true)
  if not [measured, last].all(
    later => later.is_same_file(first) and (later.links == 0) == is_deleted
  ) {
    return :torn
  }

  name: Text = path else if is_deleted { "(deleted)" } else { "(inode {first.inode})" }
  file = if first.kind is :folder {
    File { name, access: :listing }
  } else if info.access_mode != read_only {
    File { name, access: :writing, offset: info.offset, size: measured.size }
  } else {
    File { name, access: :reading, offset: info.offset }
  }

  id = FileId { device: first.device, inode: first.inode }
  found = OpenFile { file, id, is_write_only: info.access_mode == write_only }
  has_own_offset = info.inode is none or info.inode == first.inode
  has_own_name = is_deleted or path is not none and is_name_of(name, first, thread)
  if has_own_offset and has_own_name { :confirmed(found) } else { :unconfirmed(found) }
}

// In a container, a name only leads to its file from the process's own root.
fn is_name_of(name: Str, file: Metadata, thread: Path) -> Bool {
  roots: List<Path> = ["/", "{thread}/root"]
  roots.any(root => {
    path = if name == "/" { root } else { root.inside(name.trim_prefix("/")) else return false }
    found = file_details.metadata(path.any_links(), follow: true) catch _ { none }
    found is some(named) and named.is_same_file(file)
  })
}

fn descriptor_info(thread: Path, descriptor: Str) -> List<u8> {
  io.read("{thread}/fdinfo/{descriptor}")
}

const access_mode_bits = 0o3
const read_only = 0
const write_only = 1

// Linux gives the inode from 5.14 on.
data DescriptorInfo { offset: Int, access_mode: Int, inode: Int? }

fn parse_descriptor(info: [u8]) -> DescriptorInfo? {
  text = info.utf8_lossy()
  words = text.words().list()
  ["pos:", offset, "flags:", flags, ..] = words else return none
  DescriptorInfo {
    offset: try offset.to_int(),
    access_mode: try flags.parse_digits(8) & access_mode_bits,
    inode: if words[4..] is ["mnt_id:", _, "ino:", inode, ..] {
      Int.wrap(try inode.to_u64())
    } else {
      none
    },
  }
}
