// Keeps track of the logs that are open, since one may be rotated or removed during a night's
// watch.
import ./names { Naming, last_part }
import ./proc { FileId, OpenFile }
import ./state { File }

// `open` has the logs in the last sample, under the names by which they were marked.
pub type Logs { open: Map<FileId, File> = Map() }

pub fn Logs.new() -> Logs { Logs {} }

// Returns a sample's files. A log that has been moved aside keeps the name that marks it.
pub fn Logs.follow(edit self, open_files: [OpenFile], naming: Naming) -> List<File> {
  var files = List<File>(), still_open = Map<FileId, File>()
  for found in open_files {
    var file = found.file
    if @open.get(found.id) is some(log) and is_moved_aside(log, file) { file.name = log.name }
    if file.is_output() and naming.is_log(file.name) { still_open[found.id] = file }
    files.push(file)
  }

  @open = still_open
  files
}

// The same inode isn't enough, since a new output often gets that of a log that was just removed.
fn is_moved_aside(log: File, now: File) -> Bool {
  if now.name == "(deleted)" { return not now.is_output() or now.size >= log.size }
  is_rotated(log.name, now.name)
}

fn is_rotated(log: Str, name: Str) -> Bool { last_part(name).starts_with(last_part(log)) }

// The logs that have been seen in output folders. A rotated one stays there under its new name,
// where it would pass for a new output.
pub type FolderLogs { marked_as: Map<FileId, Text> = Map() }

pub fn FolderLogs.new() -> FolderLogs { FolderLogs {} }

// Returns the name that marks the file if it's a log, and otherwise its own.
pub fn FolderLogs.follow(edit self, id: FileId, name: Str, naming: Naming) -> Text {
  if naming.is_log(name) {
    @marked_as[id] = name
  } else if @marked_as.get(id) is some(log) and is_rotated(log, name) {
    return log
  }

  name
}
