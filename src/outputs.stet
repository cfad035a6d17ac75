// Keeps an eye on outputs while they're closed. Many programs open one only for an instant, which
// few samples would catch.
import io
import system
import ./names { Naming }
import ./own_writing { OwnWriting }
import ./proc { FileId }
import ./state { File }
import ./walk { is_inside }

// Each costs a system call in every sample, and a batch job may write any number of files.
const most_followed = 256

pub type Outputs {
  named: List<Path>,  // The user gave these, and they needn't exist yet.
  folders: Map<Size, Text> = Map(),  // the real path of each that's a folder, by its place there
  followed: List<File> = [],  // as each was last seen, with the most recently open at the end
  // Temporary files that have gone, with the latest at the end. Most won't be back, so they have
  // places of their own. But one that only looks temporary may be.
  removed: List<File> = [],
}

pub fn Outputs.new(named: [Path]) -> Outputs { Outputs { named } }

// Returns the real paths of the named outputs that are folders now, each once.
pub fn Outputs.find_folders(edit self) -> List<Text> {
  var folders = Map<Size, Text>()
  for at, path in @named {
    found = real_name(path) catch e {
      // A folder that has been shut off is one that can't be listed, and the watch goes on.
      if e.reason is not :denied { fail e }
      folders[at] = @folders.get(at) else fail e
      continue
    }

    if found is some(name) and stat_of(name)?.kind is some(:folder) { folders[at] = name }
  }

  @folders = folders
  Set.of(folders.values()).into_list()
}

// Notes the outputs among a sample's files, and returns the known outputs that aren't among them.
// Those in the folders that were last found are only followed here if they're named.
pub fn Outputs.closed(
  edit self,
  open_files: [File],
  naming: Naming,
  edit own: OwnWriting,
) -> List<File> {
  open_outputs = open_files.filter(file => file.is_output())
  var accounted_for = Set.of(open_outputs.map(file => file.name))
  var closed = List<File>()
  for at, path in @named {
    if @folders.has(at) { continue }
    name = real_name(path) else continue
    if accounted_for.add(name) and look_at(name, edit own) is some(file) { closed.push(file) }
  }

  var followed = List<File>(), removed = List<File>()
  for before in @removed + @followed {
    if accounted_for.has(before.name) { continue }
    now = look_at(before.name, edit own)
    is_temporary = naming.steady_name(before.name) != before.name
    if now is some(file) {
      // Leftover temporary files would pile up in the state, so only their growth is shown.
      if not is_temporary or file.size > before.size { closed.push(file) }
      followed.push(file)
    } else if not is_temporary {
      followed.push(before)  // It may be written again.
    } else if not naming.is_log(before.name) {
      removed.push(before)
    }
  }

  // One that's back is among the most recent.
  was_removed = Set.of(@removed.map(file => file.name))
  followed.sort_by(file => was_removed.has(file.name))
  @removed = removed.last_items(most_followed)

  var added = Set<Text>()
  for file in open_outputs {
    if @folders.any((_, folder) => is_inside(file.name, folder)) { continue }
    if file.name.starts_with("/") and added.add(file.name) { followed.push(file) }
  }

  // Logs are counted apart, or new ones would push out the other outputs and so change the state.
  var logs = List<File>(), others = List<File>()
  for file in take followed {
    if naming.is_log(file.name) { logs.push(file) } else { others.push(file) }
  }

  @followed = others.last_items(most_followed) + logs.last_items(most_followed)
  closed
}

fn real_name(path: Path) -> Text? {
  io.real_path(path) catch e {
    if leads_nowhere(e) { return none }
    fail e
  }
}

// The name comes from the kernel or the user, and only the file's kind and size are read.
fn stat_of(name: Str) -> io.Stat? {
  io.stat_no_follow(system.any_path(name)) catch e {
    if leads_nowhere(e) or e.reason is :denied { return none }
    fail e
  }
}

fn look_at(name: Str, edit own: OwnWriting) -> File? {
  if stat_of(name) is some(stat) and stat.kind is :file {
    id = FileId { device: stat.device, inode: stat.inode }
    File { name, access: :closed, size: own.size_of(id, stat.size) }
  } else {
    none
  }
}

// A folder on the way may have been replaced, by a file or by links that go round in a circle.
fn leads_nowhere(failure: io.Error) -> Bool { failure.reason is :missing | :not_folder | :invalid }
